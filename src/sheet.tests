fn first_row(text: Str) -> Row { read_rows(text, ["name", "value"])[0] }

test "columns are found by name, and other columns and empty rows are ignored" {
  rows = read_rows("\u{feff}Value,note, NAME \r\n,x,\r\n2.5,y, ö \r\n", ["name", "value"])
  expect rows.size == 1
  expect rows[0].line == 3 and rows[0].text("name") == "ö" and rows[0].number("value") == 2.5
}

test "a Swedish spreadsheet's numbers are read" {
  expect first_row("name;value\na;\u{2212}7,25\n").number("value") == -7.25
  expect first_row("name\tvalue\na\t7.25\n").number("value") == 7.25
}

test "between commas, 1,250 could mean two things and is refused" {
  expect first_row("name,value\na,\"1,250\"\n").number("value") fails Mistake { line: 2, .. }
}

test "between tabs, 12,400 beside 950 isn't taken for 12.4" {
  expect first_row("name\tvalue\na\t12,400\nb\t950\n").number("value") fails Mistake { line: 2, .. }
}

test "a number has to be there, finite and in range" {
  cell = each("", "NA", "nan", "inf", "1e999", "-2e15")
  expect first_row("name,value\na,{cell}\n").number("value") fails Mistake { line: 2, .. }
}

test "a cell can't hide a character" {
  cell = each("\"a\nb\"", "a\u{ad}b", "a\u{200b}", "a\u{1b}")
  expect first_row("name,value\n{cell},1\n").text("name") fails Mistake { line: 2, .. }
}

test "a damaged file is refused with its line" {
  expect first_row("") fails Mistake { line: 1, message: "the header has no column named name" }
  expect first_row("name,value\na,1\nb,1,2\n") fails Mistake { line: 3, .. }
  expect read_rows(concat(["name\nb", [u8(0xe5)], "t\n"]), ["name"]) fails Mistake { line: 2, .. }
}
