// Writes the researcher's files on the simulated machine.
import csv
import server/scenarios { write_file }
import ../samples
import ./readback { Take }

// `rows` go under the header of words.csv, and `matched` under that of sounds.csv. Any other sound
// that the words use is listed with no frequency.
pub fn write_tables(rows: Str, matched: Str, separator: csv.Separator = ',') {
  var sounds = "sound,frequency\n{matched}"
  for cells in csv.rows(rows, separator) {
    [_word, transcription, ..] = cells else panic("a word has sounds")
    for sound in transcription.words() {
      if not sounds.contains("\n{sound},") { sounds.add("{sound},\n") }
    }
  }

  write_file("sounds.csv", sounds)
  write_file("words.csv", samples.words_header.replace(",", "{Char(separator)}") + rows)
}

// Writes the recordings too, so that a run has nothing to warn of.
pub fn write_study(rows: Str, matched: Str, separator: csv.Separator = ',') {
  write_tables(rows, matched, separator)
  for cells in csv.rows(rows, separator) {
    if cells.last() is some(file) and not file.is_empty() { write_file("audio/{file}", "") }
  }
}

// Writes the tables of a study whose results `readback` can check.
pub fn write_takes(takes: [Take]) {
  var writer = csv.Writer.for_programs(',')
  for row in takes { writer.write_row(row.cells()) }
  write_tables(writer.take_text(), readback.sound_rows)
}

// The headers of a file for --keep.
pub const without_cards = "list,item,word,recording\n"
pub const with_cards = "list,item,word,recording,answer,A,B,C\n"

// No one position can fill the card of dis, and one can fill that of bil.
pub const dis_and_bil = """
  dis,d iː s,5,-6,dis.wav
  bil,b iː l,6,-8,bil.wav
  ris,r iː s,,,
  vis,v iː s,,,
  dit,d iː t,,,
  pil,p iː l,,,
  mil,m iː l,,,
  sil,s iː l,,,

  """

pub const dis_sounds = "iː,2\ns,1\nl,1\nt,1\n"
