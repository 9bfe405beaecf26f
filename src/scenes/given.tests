// Writes the researcher's files on the simulated machine.
import csv
import server/scenarios { write_file }
import ../samples
import ./readback { Take }

// `rows` go under the header of words.csv, and `matched` under that of sounds.csv. Any other sound
// that the words use is listed with no frequency.
pub fn write_tables(rows: Str, matched: Str, separator: csv.Separator = ',') {
  var sounds = "sound,frequency\n{matched}"
  for cells in csv.rows(rows, separator) {
    [_word, transcription, ..] = cells else panic("a word has sounds")
    for sound in transcription.words() {
      if not sounds.contains("\n{sound},") { sounds.add("{sound},\n") }
    }
  }

  write_file("sounds.csv", sounds)
  write_file("words.csv", samples.words_header.replace(",", "{Char(separator)}") + rows)
}

// Writes the recordings too, so that a run has nothing to warn of.
pub fn write_study(rows: Str, matched: Str, separator: csv.Separator = ',') {
  write_tables(rows, matched, separator)
  for cells in csv.rows(rows, separator) {
    if cells.last() is some(file) and not file.is_empty() { write_file("audio/{file}", "") }
  }
}

// Writes the tables of a study whose results `readback` can check.
pub fn write_takes(takes: [Take]) {
  var writer = csv.Writer.for_programs(',')
  for row in takes { writer.write_row(row.cells()) }
  write_tables(writer.take_text(), readback.sound_rows)
}
