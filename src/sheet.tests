import ./numbers { Digit, Locale, values }

fn first_row(text: Str) -> Row { Sheet.parse(text, ["name", "value"]).rows[0] }

test "columns are found by name, and other columns and empty rows are ignored" {
  text = "\u{feff}Value,note, NAME \r\n,x,\r\n2.5,y, ö \r\n"
  rows = Sheet.parse(text, ["name", "value"]).rows
  expect rows.size == 1
  expect rows[0].line == 3 and rows[0].text("name") == "ö" and values(text) == [2.5]
}

test "other columns may share a name, and an empty row may be short or come first" {
  text = each("name,note,value,Note\na,x,1,y\n", ",\nname,value\na,1\n", "name,value\n \na,1\n")
  expect first_row(text).text("name") == "a"
}

table Note | text: Str {
  blank    | ""
  space    | " "
  word     | "note"
  prose    | "x, y, z"
  number   | "1"
}

type Notes = List<Note> where it.size <= 4
type EmptyRows = List<Digit> where it.size <= 3  // how many separators each has

test "no other columns or empty rows change what's read" (
  locale: Locale,
  left: Notes,
  right: Notes,
  gaps: [EmptyRows; 3],
) {
  separator = locale.separator
  (before, after) = (note_cells(left, separator), note_cells(right, separator))
  lines = [["name", "value"], ["a", "2{locale.decimal}5"], ["b", "7{locale.decimal}5"]]
  var text = "", line_numbers = List<Int>()
  for at, cells in lines {
    for count in gaps[at] { text.add(" {separator.repeat(count)}\n") }
    text.add("{(before + cells.map(cell => Text(cell)) + after).join(separator)}\n")
    line_numbers.push(text.count("\n"))
  }

  rows = Sheet.parse(text, ["name", "value"]).rows
  expect rows.map(row => row.line) == line_numbers[1..]
  expect rows.map(row => Text(row.text("name"))) == ["a", "b"] and values(text) == [2.5, 7.5]
}

fn note_cells(notes: [Note], separator: Str) -> List<Text> {
  notes.map(note => if note.text.contains(separator) { "\"{note.text}\"" } else { Text(note.text) })
}

test "a cell can't hide a character" {
  cell = each("\"a\nb\"", "a\u{ad}b", "a\u{200b}", "a\u{1b}")
  expect first_row("name,value\n{cell},1\n").text("name") fails Mistake { line: 2, .. }
}

test "a damaged file is refused with its line" {
  expect first_row("") fails Mistake { line: 1, message: "the header has no column named name" }
  expect first_row("name,value\na,1\nb,1,2\n") fails Mistake { line: 3, .. }
  expect first_row("name,value\na,1\nb\n") fails Mistake { line: 3, .. }
  expect first_row("name,value,Value\na,1,2\n") fails Mistake { line: 1, .. }
  expect Sheet.parse(concat(["name\nb", [u8(0xe5)], "t\n"]), ["name"]) fails Mistake { line: 2, .. }
}

test "a series of columns is read up to the first that the header lacks" {
  rows = Sheet.parse("B,name,d,A,d\n2,x,4,1,4\n,,4,,\n", ["name"], ["a", "b", "c", "d"]).rows
  expect rows.size == 1 and rows[0].text("a") == "1" and rows[0].text("b") == "2"
  expect not rows[0].has("c") and not rows[0].has("d")
  expect Sheet.parse("name,a,A\n", ["name"], ["a"]) fails Mistake { line: 1, .. }
}
