// Reads a sheet's numbers, and refuses one that could mean two things.
import csv
import ./sheet { Row }

// Far beyond any measurement or corpus count, and small enough that no sum overflows.
const max_magnitude = 1e15

// The numbers under one heading, which have to be judged together.
pub type Column {
  pub readonly name: Text,
  has_decimal_commas: Bool,
  unclear_mark: Ascii?,  // a mark that could be either a decimal one or a thousands separator here
}

// `rows` are those that have a say in how the column is read.
pub fn Column.new(name: Str, rows: [Row], separator: csv.Separator) -> Column {
  has_decimal_commas = separator != ','
  mark = doubtful_mark(separator)
  var numbers = List<Str>()
  for row in rows {
    if to_number(row.cell(name), has_decimal_commas) is not none { numbers.push(row.cell(name)) }
  }

  Column {
    name,
    has_decimal_commas,
    unclear_mark: if is_clear(mark, numbers) { none } else { mark },
  }
}

pub fn Column.number(self, row: Row) -> F64 {
  cell = row.text(@name)
  number = to_number(cell, @has_decimal_commas)
    else fail row.mistake("the {@name} \"{cell}\" isn't a number")
  if number.abs() > max_magnitude { fail row.mistake("the {@name} {cell} is beyond ±1e15") }
  if @unclear_mark is some(mark) and cell.has(mark) {
    advice = "save the column without one, or with more or fewer decimals"
    fail row.mistake("the {@name} {cell} may have a thousands separator, so {advice}")
  }

  number
}

fn to_number(cell: Str, has_decimal_commas: Bool) -> F64? {
  var digits = cell.replace("\u{2212}", "-")  // Swedish locales write this minus sign.
  if has_decimal_commas { digits = digits.replace(",", ".") }
  digits.to_float()
}

// The mark that may separate thousands. Spreadsheets save semicolons where the comma is decimal,
// and some of those locales group digits with a point. Any other file may be from an English
// locale, where the point is decimal and the comma groups digits.
fn doubtful_mark(separator: csv.Separator) -> Ascii {
  if separator == ';' { '.' } else { ',' }
}

// Beside 950, 12,400 may be twelve thousand or just twelve, unless a number such as 2,5 shows what
// the mark is for. If every number has the mark, only the scale is in doubt, which doesn't matter.
// A cell that isn't a number shows nothing either way, so it isn't among `numbers`.
fn is_clear(mark: Ascii, numbers: [Str]) -> Bool {
  numbers.all(cell => cell.has(mark)) or numbers.any(cell => has_decimals(cell, mark))
}

// Whether `cell` has `mark` where a thousands separator couldn't be.
fn has_decimals(cell: Str, mark: Ascii) -> Bool {
  (signed, some(after)) = cell.cut(mark) else return false
  before = signed.bytes.filter(byte => byte.is_digit())
  is_group = after.size == 3 and after.bytes.all(byte => byte.is_digit())
  not (is_group and 1 <= before.size <= 3 and before[0] != '0')
}
