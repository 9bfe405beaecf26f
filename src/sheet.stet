// Reads the rows of a table that was saved from a spreadsheet, in an English or a Swedish locale.
import csv
import unicode

const usual_separators: List<csv.Separator> = [',', ';', '\t']

// A mistake in an input file.
pub data Mistake { line: Int, message: Text }

pub data Sheet { rows: List<Row>, separator: csv.Separator }

pub type Row { pub readonly line: Int, cells: Map<Text, Text> }

// Reads the rows under the header, which has to name each of `columns`. Those in `series` are read
// too, up to the first that it lacks. Other columns, and rows with nothing in the ones that are
// read, are ignored.
pub fn Sheet.parse(bytes: [u8], columns: [Str], series: [Text] = []) -> Sheet {
  text = bytes.utf8() else fail not_utf8(bytes)
  separator = find_separator(text, columns)
  rows = parse_rows(text, separator, columns, series) catch csv.ParseError(e) {
    fail Mistake { line: e.line, message: "{e.kind.message()}" }
  }

  Sheet { rows, separator }
}

fn not_utf8(bytes: [u8]) -> Mistake {
  good_lines = bytes.split('\n').list().find_where(line => line.utf8() is none)
    else panic("one of the lines isn't UTF-8")
  Mistake { line: good_lines + 1, message: "this isn't UTF-8, so save the file as CSV UTF-8" }
}

fn parse_rows(text: Str, separator: csv.Separator, required: [Str], series: [Text]) -> List<Row> {
  var reader = csv.reader(text, separator), rows = List<Row>()
  header = read_header(edit reader)
  present = series.find_where(column => not header.has(column)) else series.size
  columns = required.map(column => Text(column)) + series[..present]
  positions = columns.map(column => {
    if header.count(name => name == column) > 1 {
      fail Mistake { line: reader.line, message: "the header has two columns named {column}" }
    }

    header.find_where(name => name == column)
      else fail Mistake { line: reader.line, message: "the header has no column named {column}" }
  })

  while next_filled_row(edit reader) {
    // A stray or a missing separator would move the cells after it to the wrong columns.
    if reader.row.size != header.size {
      fail Mistake { line: reader.line, message: "{csv.ErrorKind.wrong_cell_count.message()}" }
    }

    var cells = Map<Text, Text>()
    for at, column in columns { cells[column] = unicode.trim(reader.row[positions[at]]) }
    if cells.all((_, cell) => cell.is_empty()) { continue }
    rows.push(Row { line: reader.line, cells })
  }

  rows
}

// Goes by the header where it can, since commas in the other columns can mislead a guess.
fn find_separator(text: Str, columns: [Str]) -> csv.Separator {
  for separator in usual_separators {
    var reader = csv.reader(text, separator)
    header = read_header(edit reader) catch csv.ParseError(_) { continue }
    if columns.all(column => header.any(name => name == column)) { return separator }
  }

  csv.guess_separator(text)
}

fn read_header(edit reader: csv.Reader) -> List<Text> {
  if next_filled_row(edit reader) { reader.row.map(name => unicode.name_key(name)) } else { [] }
}

fn next_filled_row(edit reader: csv.Reader) -> Bool {
  while reader.next() {
    if reader.row.any(cell => not unicode.trim(cell).is_empty()) { return true }
  }

  false
}

pub fn Row.mistake(self, message: Str) -> Mistake { Mistake { line: @line, message } }

// Takes out the ' that this program's tables put before what a spreadsheet would run as a formula.
pub fn Row.without_formula_marks(self) -> Row {
  Row {
    ..self,
    cells: Map.of_pairs(@cells.map((column, cell) => (column, csv.unescape_formula(cell)))),
  }
}

// Returns a cell unchecked. For one that's used in the results, call `text`.
pub fn Row.cell(self, column: Str) -> Str {
  @cells.get(column) else panic("the column was passed to Sheet.parse")
}

pub fn Row.has(self, column: Str) -> Bool { @cells.has(column) }

pub fn Row.is_blank(self, column: Str) -> Bool { @cell(column).is_empty() }

pub fn Row.says(self, column: Str, text: Str) -> Bool { @cell(column).equals_no_case_ascii(text) }

// Returns a cell that has to be filled in. A line break in one could add a line to a playlist, and
// an invisible character could make one word pass for two.
pub fn Row.text(self, column: Str) -> Str {
  cell = @cell(column)
  if cell.is_empty() { fail @mistake("the {column} cell is empty") }
  if cell.char_list().any(c => c.is_unsafe_to_print() or unicode.is_default_ignorable(c)) {
    fail @mistake("the {column} cell has a line break or an invisible character")
  }

  cell
}
