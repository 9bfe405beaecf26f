// Reads a table that was saved from a spreadsheet, in an English or a Swedish locale.
import csv
import unicode

// Far beyond any measurement or corpus count, and small enough that no sum overflows.
const max_magnitude = 1e15

const usual_separators: List<csv.Separator> = [',', ';', '\t']

// A mistake in an input file.
pub data Mistake { line: Int, message: Text }

pub type Row {
  pub readonly line: Int,
  cells: Map<Text, Text>,
  has_decimal_commas: Bool,
  unclear_columns: List<Text> = [],  // where this row's number may have a thousands separator
}

// Returns the rows under the header, which has to name each of `columns`. Those in `series` are
// read too, up to the first that it lacks. Other columns, and rows with nothing in the ones that
// are read, are ignored. Only a row that `has_numbers` has a say in how a column's are read.
pub fn read_rows(
  bytes: [u8],
  columns: [Str],
  series: [Text] = [],
  has_numbers: fn(Row) -> Bool = any_row,
) -> List<Row> {
  text = bytes.utf8() else fail not_utf8(bytes)
  parse_rows(text, columns, series, has_numbers) catch csv.ParseError(e) {
    fail Mistake { line: e.line, message: "{e.kind.message()}" }
  }
}

pub fn any_row(_row: Row) -> Bool { true }

fn not_utf8(bytes: [u8]) -> Mistake {
  good_lines = bytes.split('\n').list().find_where(line => line.utf8() is none)
    else panic("one of the lines isn't UTF-8")
  Mistake { line: good_lines + 1, message: "this isn't UTF-8, so save the file as CSV UTF-8" }
}

fn parse_rows(
  text: Str,
  required: [Str],
  series: [Text],
  has_numbers: fn(Row) -> Bool,
) -> List<Row> {
  separator = find_separator(text, required)
  var reader = csv.reader(text, separator), rows = List<Row>()
  header = read_header(edit reader)
  present = series.find_where(column => not header.has(column)) else series.size
  columns = required.map(column => Text(column)) + series[..present]
  positions = columns.map(column => {
    if header.count(name => name == column) > 1 {
      fail Mistake { line: reader.line, message: "the header has two columns named {column}" }
    }

    header.find_where(name => name == column)
      else fail Mistake { line: reader.line, message: "the header has no column named {column}" }
  })

  while next_filled_row(edit reader) {
    // A stray or a missing separator would move the cells after it to the wrong columns.
    if reader.row.size != header.size {
      fail Mistake { line: reader.line, message: "{csv.ErrorKind.wrong_cell_count.message()}" }
    }

    var cells = Map<Text, Text>()
    for at, column in columns { cells[column] = unicode.trim(reader.row[positions[at]]) }
    if cells.all((_, cell) => cell.is_empty()) { continue }
    rows.push(Row { line: reader.line, cells, has_decimal_commas: separator != ',' })
  }

  for column in columns {
    mark_unclear(edit rows, column, if separator == ';' { '.' } else { ',' }, has_numbers)
  }

  rows
}

// Goes by the header where it can, since commas in the other columns can mislead a guess.
fn find_separator(text: Str, columns: [Str]) -> csv.Separator {
  for separator in usual_separators {
    var reader = csv.reader(text, separator)
    header = read_header(edit reader) catch csv.ParseError(_) { continue }
    if columns.all(column => header.any(name => name == column)) { return separator }
  }

  csv.guess_separator(text)
}

fn read_header(edit reader: csv.Reader) -> List<Text> {
  if next_filled_row(edit reader) { reader.row.map(name => unicode.name_key(name)) } else { [] }
}

fn next_filled_row(edit reader: csv.Reader) -> Bool {
  while reader.next() {
    if reader.row.any(cell => not unicode.trim(cell).is_empty()) { return true }
  }

  false
}

// Beside 950, 12,400 may be twelve thousand or just twelve, unless a number such as 2,5 shows what
// the mark is for. If every number has the mark, only the scale is in doubt, which doesn't matter.
// A cell that isn't a number shows nothing either way.
fn mark_unclear(edit rows: List<Row>, column: Str, mark: Ascii, has_numbers: fn(Row) -> Bool) {
  var numbers = List<Text>()
  for row in rows {
    if has_numbers(row) and row.as_number(column) is not none { numbers.push(row.cell(column)) }
  }

  if numbers.all(cell => cell.has(mark)) or numbers.any(cell => has_decimals(cell, mark)) { return }
  for edit row in rows {
    if row.cell(column).has(mark) { row.unclear_columns.push(column) }
  }
}

// Whether `cell` has `mark` where a thousands separator couldn't be.
fn has_decimals(cell: Str, mark: Ascii) -> Bool {
  (signed, some(after)) = cell.cut(mark) else return false
  before = signed.bytes.filter(byte => byte.is_digit())
  is_group = after.size == 3 and after.bytes.all(byte => byte.is_digit())
  not (is_group and 1 <= before.size <= 3 and before[0] != '0')
}

pub fn Row.mistake(self, message: Str) -> Mistake { Mistake { line: @line, message } }

// Takes out the ' that this program's tables put before what a spreadsheet would run as a formula.
pub fn Row.without_formula_marks(self) -> Row {
  Row {
    ..self,
    cells: Map.of_pairs(@cells.map((column, cell) => (column, csv.unescape_formula(cell)))),
  }
}

fn Row.cell(self, column: Str) -> Str {
  @cells.get(column) else panic("the column was passed to read_rows")
}

pub fn Row.has(self, column: Str) -> Bool { @cells.has(column) }

pub fn Row.is_blank(self, column: Str) -> Bool { @cell(column).is_empty() }

pub fn Row.says(self, column: Str, text: Str) -> Bool { @cell(column).equals_no_case_ascii(text) }

// Returns a cell that has to be filled in. A line break in one could add a line to a playlist, and
// an invisible character could make one word pass for two.
pub fn Row.text(self, column: Str) -> Str {
  cell = @cell(column)
  if cell.is_empty() { fail @mistake("the {column} cell is empty") }
  if cell.char_list().any(c => c.is_unsafe_to_print() or unicode.is_default_ignorable(c)) {
    fail @mistake("the {column} cell has a line break or an invisible character")
  }

  cell
}

fn Row.as_number(self, column: Str) -> F64? {
  var digits = @cell(column).replace("\u{2212}", "-")  // Swedish locales write this minus sign.
  if @has_decimal_commas { digits = digits.replace(",", ".") }
  digits.to_float()
}

pub fn Row.number(self, column: Str) -> F64 {
  cell = @text(column)
  number = @as_number(column) else fail @mistake("the {column} \"{cell}\" isn't a number")
  if number.abs() > max_magnitude { fail @mistake("the {column} {cell} is beyond ±1e15") }
  if @unclear_columns.has(column) {
    advice = "save the column without one, or with more or fewer decimals"
    fail @mistake("the {column} {cell} may have a thousands separator, so {advice}")
  }

  number
}
