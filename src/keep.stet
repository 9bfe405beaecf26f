// Reads an earlier run's items.csv, and finds what today's words let a run keep of it.
import unicode
import ./cards
import ./inventory { Sound }
import ./lineup { Count, Place }
import ./plan { Kept, Request }
import ./sheet { Row }
import ./words { Recording, Vocabulary }

pub fn parse(bytes: [u8], vocabulary: Vocabulary, request: Request) -> Map<Place, Kept> {
  candidates = cards.unambiguous(vocabulary.words)
  by_file =
    Map.of(vocabulary.recordings, recording => (unicode.name_key(recording.file), recording))
  var kept = Map<Place, Kept>(), lines = Map<Place, Int>(), heard = Heard {}
  for written in sheet.read_rows(bytes, ["list", "item", "word", "recording"]) {
    row = written.without_formula_marks()
    place = Place {
      list: parse_position(row, "list", request.list_count, "--lists"),
      item: parse_position(row, "item", request.list_size, "--size"),
    }

    if lines.get(place) is some(line) {
      fail row.mistake("item {place.item + 1} of list {place.list + 1} is on line {line} too")
    }

    lines[place] = row.line
    if row.is_blank("recording") { continue }
    recording = by_file.get(unicode.name_key(words.parse_file(row))) else continue
    check_spelling(row, recording)
    heard.add(row, recording)
    if not cards.can_fill_card(recording.word, candidates, request.wrong_count) {
      fail row.mistake("the kept word {recording.word.spelling} has too few neighbors for a card")
    }

    kept[place] = Kept { recording }
  }

  kept
}

// The file counts from 1, and the result from 0.
fn parse_position(row: Row, column: Str, count: Count, option: Str) -> Size {
  number = row.number(column)
  if number == number.floor() and number.to_int(1, count) is some(whole) { return whole - 1 }
  fail row.mistake(
    "the {column} {row.text(column)} isn't a whole number from 1 to {count} ({option})"
  )
}

fn check_spelling(row: Row, recording: Recording) {
  spelling = words.parse_spelling(row, "word")
  if unicode.name_key(spelling) != recording.word.key {
    fail row.mistake(
      "the recording {recording.file} is {recording.word.spelling} in today's words, not {spelling}"
    )
  }
}

// The line of each spelling and each pronunciation that has been kept so far.
type Heard { keys: Map<Text, Int> = Map(), sounds: Map<List<Sound>, Int> = Map() }

fn Heard.add(edit self, row: Row, recording: Recording) {
  word = recording.word
  if @keys.get(word.key) is some(line) {
    fail row.mistake("the kept word {word.spelling} is spelled like the one on line {line}")
  }

  if @sounds.get(word.sounds) is some(line) {
    fail row.mistake("the kept word {word.spelling} is pronounced like the one on line {line}")
  }

  @keys[word.key] = row.line
  @sounds[word.sounds] = row.line
}
