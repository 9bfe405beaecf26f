fn first_row(text: Str) -> Row { read_rows(text, ["name", "value"])[0] }

test "columns are found by name, and other columns and empty rows are ignored" {
  rows = read_rows("\u{feff}Value,note, NAME \r\n,x,\r\n2.5,y, ö \r\n", ["name", "value"])
  expect rows.size == 1
  expect rows[0].line == 3 and rows[0].text("name") == "ö" and rows[0].number("value") == 2.5
}

test "other columns may share a name, and an empty row may be short or come first" {
  text = each("name,note,value,Note\na,x,1,y\n", ",\nname,value\na,1\n", "name,value\n \na,1\n")
  expect first_row(text).text("name") == "a"
}

table Note | text: Str {
  blank    | ""
  space    | " "
  word     | "note"
  prose    | "x, y, z"
  number   | "1"
}

type Notes = List<Note> where it.size <= 4
type EmptyRows = List<Digit> where it.size <= 3  // how many separators each has

test "no other columns or empty rows change what's read" (
  locale: Locale,
  left: Notes,
  right: Notes,
  gaps: [EmptyRows; 3],
) {
  separator = locale.separator
  (before, after) = (note_cells(left, separator), note_cells(right, separator))
  lines = [["name", "value"], ["a", "2{locale.decimal}5"], ["b", "7{locale.decimal}5"]]
  var text = "", line_numbers = List<Int>()
  for at, cells in lines {
    for count in gaps[at] { text.add(" {separator.repeat(count)}\n") }
    text.add("{(before + cells.map(cell => Text(cell)) + after).join(separator)}\n")
    line_numbers.push(text.count("\n"))
  }

  rows = read_rows(text, ["name", "value"])
  expect rows.map(row => row.line) == line_numbers[1..]
  expect rows.map(row => "{row.text("name")} {row.number("value")}") == ["a 2.5", "b 7.5"]
}

fn note_cells(notes: [Note], separator: Str) -> List<Text> {
  notes.map(note => if note.text.contains(separator) { "\"{note.text}\"" } else { Text(note.text) })
}

test "a Swedish spreadsheet's numbers are read" {
  expect first_row("name;value\na;\u{2212}7,25\n").number("value") == -7.25
  expect first_row("name\tvalue\na\t7.25\n").number("value") == 7.25
}

test "between commas, 1,250 could mean two things and is refused" {
  expect first_row("name,value\na,\"1,250\"\n").number("value") fails Mistake { line: 2, .. }
}

test "between tabs, 12,400 beside 950 isn't taken for 12.4" {
  expect first_row("name\tvalue\na\t12,400\nb\t950\n").number("value") fails Mistake { line: 2, .. }
}

// How spreadsheets save numbers.
table Locale   | separator: Str | decimal: Str | thousands: Str {
  english      | ","            | "."          | ","
  english_tabs | "\t"           | "."          | ","
  swedish      | ";"            | ","          | "\u{a0}"
  swedish_tabs | "\t"           | ","          | "\u{a0}"
  danish       | ";"            | ","          | "."
}

type Whole = Int where -2_000_000 <= it <= 2_000_000
type Digit = Int where 0 <= it <= 9

// Reads a column of whole numbers and tenths, and returns it in tenths.
fn read_back(numbers: [(Whole, Digit)], locale: Locale, has_groups: Bool) -> List<F64> {
  var text = "name{locale.separator}value\n"
  for (whole, tenths) in numbers {
    digits = whole.with_commas().replace(",", if has_groups { locale.thousands } else { "" })
    fraction = if tenths == 0 { "" } else { "{locale.decimal}{tenths}" }
    text.add("a{locale.separator}\"{digits}{fraction}\"\n")
  }

  read_rows(text, ["name", "value"]).map(row => (row.number("value") * 10.0).round())
}

test "a column is read as it was meant, or else refused for its thousands separators" (
  more: List<(Whole, Digit)>,
  locale: Locale,
  has_groups: Bool,
) {
  numbers = more + [(950, 0)]
  tenths = read_back(numbers, locale, has_groups) catch _ {
    expect has_groups and numbers.any(((whole, _)) => whole.abs() >= 1000)
    return
  }

  expect tenths
    == numbers.map(((whole, tenth)) => F64(whole * 10 + if whole < 0 { -tenth } else { tenth }))
}

test "three decimals are read wherever the separator or the column shows what they are" {
  rows = each(
    "name;value\na;1,250\nb;7",
    "name,value\na,1.250\nb,7",
    "name\tvalue\na\t1.250\nb\t7",
    "name\tvalue\na\t1,250\nb\t7\nc\t0,125",
    "name\tvalue\na\t1,250\nb\t7\nc\t2,5",
    "name\tvalue\na\t1,250\nb\t7,000\nc\t",
    "name;value\na;1.250\nb;7\nc;2.5",
    "name;value\na;1.250\nb;7\nc;2.5e3",
  )
  expect first_row(rows).number("value") == 1.25
}

test "a number has to be there, finite and in range" {
  cell = each("", "NA", "nan", "inf", "1e999", "-2e15")
  expect first_row("name,value\na,{cell}\n").number("value") fails Mistake { line: 2, .. }
}

test "a cell can't hide a character" {
  cell = each("\"a\nb\"", "a\u{ad}b", "a\u{200b}", "a\u{1b}")
  expect first_row("name,value\n{cell},1\n").text("name") fails Mistake { line: 2, .. }
}

test "a damaged file is refused with its line" {
  expect first_row("") fails Mistake { line: 1, message: "the header has no column named name" }
  expect first_row("name,value\na,1\nb,1,2\n") fails Mistake { line: 3, .. }
  expect first_row("name,value\na,1\nb\n") fails Mistake { line: 3, .. }
  expect first_row("name,value,Value\na,1,2\n") fails Mistake { line: 1, .. }
  expect read_rows(concat(["name\nb", [u8(0xe5)], "t\n"]), ["name"]) fails Mistake { line: 2, .. }
}

test "a series of columns is read up to the first that the header lacks" {
  rows = read_rows("B,name,d,A,d\n2,x,4,1,4\n,,4,,\n", ["name"], ["a", "b", "c", "d"])
  expect rows.size == 1 and rows[0].text("a") == "1" and rows[0].text("b") == "2"
  expect not rows[0].has("c") and not rows[0].has("d")
  expect read_rows("name,a,A\n", ["name"], ["a"]) fails Mistake { line: 1, .. }
}
