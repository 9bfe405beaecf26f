import ./sheet { Mistake, Sheet }

fn first_value(text: Str) -> F64 {
  Sheet { rows, separator } = Sheet.parse(text, ["name", "value"])
  Column("value", rows, separator).number(rows[0])
}

pub fn values(text: Str) -> List<F64> {
  Sheet { rows, separator } = Sheet.parse(text, ["name", "value"])
  column = Column("value", rows, separator)
  rows.map(row => column.number(row))
}

test "a Swedish spreadsheet's numbers are read" {
  expect first_value("name;value\na;\u{2212}7,25\n") == -7.25
  expect first_value("name\tvalue\na\t7.25\n") == 7.25
}

test "between commas, 1,250 could mean two things and is refused" {
  expect first_value("name,value\na,\"1,250\"\n") fails Mistake { line: 2, .. }
}

test "between tabs, 12,400 beside 950 isn't taken for 12.4" {
  expect first_value("name\tvalue\na\t12,400\nb\t950\n") fails Mistake { line: 2, .. }
}

// How spreadsheets save numbers.
pub table Locale | separator: Str | decimal: Str | thousands: Str {
  english        | ","            | "."          | ","
  english_tabs   | "\t"           | "."          | ","
  swedish        | ";"            | ","          | "\u{a0}"
  swedish_tabs   | "\t"           | ","          | "\u{a0}"
  danish         | ";"            | ","          | "."
}

type Whole = Int where -2_000_000 <= it <= 2_000_000
pub type Digit = Int where 0 <= it <= 9

// Reads a column of whole numbers and tenths, and returns it in tenths.
fn read_back(numbers: [(Whole, Digit)], locale: Locale, has_groups: Bool) -> List<F64> {
  var text = "name{locale.separator}value\n"
  for (whole, tenths) in numbers {
    digits = whole.with_commas().replace(",", if has_groups { locale.thousands } else { "" })
    fraction = if tenths == 0 { "" } else { "{locale.decimal}{tenths}" }
    text.add("a{locale.separator}\"{digits}{fraction}\"\n")
  }

  values(text).map(value => (value * 10.0).round())
}

test "a column is read as it was meant, or else refused for its thousands separators" (
  more: List<(Whole, Digit)>,
  locale: Locale,
  has_groups: Bool,
) {
  numbers = more + [(950, 0)]
  tenths = read_back(numbers, locale, has_groups) catch _ {
    expect has_groups and numbers.any(((whole, _)) => whole.abs() >= 1000)
    return
  }

  expect tenths
    == numbers.map(((whole, tenth)) => F64(whole * 10 + if whole < 0 { -tenth } else { tenth }))
}

test "three decimals are read wherever the separator or the column shows what they are" {
  rows = each(
    "name;value\na;1,250\nb;7",
    "name,value\na,1.250\nb,7",
    "name\tvalue\na\t1.250\nb\t7",
    "name\tvalue\na\t1,250\nb\t7\nc\t0,125",
    "name\tvalue\na\t1,250\nb\t7\nc\t2,5",
    "name\tvalue\na\t1,250\nb\t7,000\nc\t",
    "name;value\na;1.250\nb;7\nc;2.5",
    "name;value\na;1.250\nb;7\nc;2.5e3",
  )
  expect first_value(rows) == 1.25
}

test "a number has to be there, finite and in range" {
  cell = each("", "NA", "nan", "inf", "1e999", "-2e15")
  expect first_value("name,value\na,{cell}\n") fails Mistake { line: 2, .. }
}
