// Writes the researcher's files on the simulated machine.
import csv
import server/scenarios { write_file }
import ../samples
import ./readback { Take }

// `rows` go under the header of words.csv, and `matched` under that of sounds.csv. Any other sound
// that the words use is listed with no frequency.
pub fn write_tables(rows: Str, matched: Str, separator: csv.Separator = ',') {
  var sounds = "sound,frequency\n{matched}"
  for cells in csv.rows(rows, separator) {
    [_word, transcription, ..] = cells else panic("a word has sounds")
    for sound in transcription.words() {
      if not sounds.contains("\n{sound},") { sounds.add("{sound},\n") }
    }
  }

  write_file("sounds.csv", sounds)
  write_file("words.csv", samples.words_header.replace(",", "{Char(separator)}") + rows)
}

// Writes the recordings too, so that a run has nothing to warn of.
pub fn write_study(rows: Str, matched: Str, separator: csv.Separator = ',') {
  write_tables(rows, matched, separator)
  for cells in csv.rows(rows, separator) {
    if cells.last() is some(file) and not file.is_empty() { write_file("audio/{file}", "") }
  }
}

// Writes the tables of a study whose results `readback` can check.
pub fn write_takes(takes: [Take]) {
  var writer = csv.Writer.for_programs(',')
  for row in takes { writer.write_row(row.cells()) }
  write_tables(writer.take_text(), readback.sound_rows)
}

// The headers of a file for --keep.
pub const without_cards = "list,item,word,recording\n"
pub const with_cards = "list,item,word,recording,answer,A,B,C\n"

// No one position can fill the card of dis, and one can fill that of bil.
pub const dis_and_bil = """
  dis,d iː s,5,-6,dis.wav
  bil,b iː l,6,-8,bil.wav
  ris,r iː s,,,
  vis,v iː s,,,
  dit,d iː t,,,
  pil,p iː l,,,
  mil,m iː l,,,
  sil,s iː l,,,

  """

pub const dis_sounds = "iː,2\ns,1\nl,1\nt,1\n"

// The words that the examples of --keep choose from.
const keep_rows = """
  dis,d iː s,5,-6,dis.wav
  bil,b iː l,6,-8,bil.wav
  ris,r iː s,4,-5,ris.wav
  pil,p iː l,7,-9,pil.wav
  vis,v iː s,5,-7.5,vis.wav
  mil,m iː l,3,-6.5,mil.wav
  sil,s iː l,6,-7,sil.wav
  dit,d iː t,5,-6,dit.wav
  jul,j ʉː l,7,-7,jul.wav
  hjul,j ʉː l,6,-8,hjul.wav
  kort,k ɔ ʈ,6,-7,kort-1.wav
  kort,k ʊ ʈ,6,-6,kort-2.wav
  kårt,k ɔ ʈ,2,-5,kårt.wav
  """

pub const keep_sounds = "iː,5\ns,2\nl,3\nt,1\n"

// The rows of these words. A name that ends with ? is listed without its recording.
pub fn rows_of(names: Str) -> Text {
  var text = ""
  for name in names.words() {
    for row in keep_rows.lines().filter(row => row.starts_with("{name.trim_suffix("?")},")) {
      [word, sounds, ..] = row.split(',').list() else panic("a word has sounds")
      text.add(if name.ends_with("?") { "{word},{sounds},,,\n" } else { "{row}\n" })
    }
  }

  text
}
