// Reads an earlier run's items.csv, and finds what today's words let a run keep of it.
import unicode
import ./answers
import ./cards { Card, is_card_for }
import ./earlier { Earlier, Kept, KeptCard, has_valid_cards }
import ./inventory { Sound }
import ./lineup { Count, Place }
import ./numbers { Column }
import ./pages
import ./request { Request }
import ./sheet { Mistake, Row, Sheet }
import ./study { Part }
import ./words { Recording, Vocabulary, Word }

// As `sheet` names them, in lower case.
const letters = List.filled_by(26, position => pages.letter(position).lower_ascii())

pub fn parse(bytes: [u8], vocabulary: Vocabulary, request: Request) -> Earlier {
  claim if succeeds {
    has_valid_cards(result.kept, cards.unambiguous(vocabulary.words), request.wrong_count)
  }

  candidates = cards.unambiguous(vocabulary.words)
  by_file =
    Map.of(vocabulary.recordings, recording => (unicode.name_key(recording.file), recording))
  var kept = Map<Place, Kept>(), lines = Map<Place, Int>(), heard = Heard {}
  var practiced = List<Word>()
  card_columns = [Text("answer")] + letters
  Sheet { rows, separator } =
    Sheet.parse(bytes, ["list", "item", "word", "recording"], card_columns)

  // Only the recording of a P row matters, so its other cells have no say in how numbers are read.
  placed = rows.filter(row => not is_practice(row))
  (lists, items) = (Column("list", placed, separator), Column("item", placed, separator))
  for written in rows {
    row = written.without_formula_marks()
    if is_practice(row) {
      if find_recording(row, by_file) is some(recording) { practiced.push(recording.word) }
      continue
    }

    place = Place {
      list: parse_position(row, lists, request.list_count, "--lists"),
      item: parse_position(row, items, request.list_size, "--size"),
    }

    if lines.get(place) is some(line) {
      fail row.mistake("item {place.item + 1} of list {place.list + 1} is on line {line} too")
    }

    lines[place] = row.line
    recording = find_recording(row, by_file) else continue
    check_spelling(row, recording)
    heard.add(row, recording)
    if not cards.can_fill_card(recording.word, candidates, request.wrong_count) {
      fail row.mistake("the kept word {recording.word.spelling} has too few neighbors for a card")
    }

    kept[place] = Kept { recording, of_card: parse_card(row, recording.word, candidates, request) }
  }

  check_answers(kept, lines, request)
  Earlier { kept, practiced }
}

fn is_practice(row: Row) -> Bool { row.says("list", Part.practice.tag()) }

// Returns none if the row's recording is blank, or isn't among today's words.
fn find_recording(row: Row, by_file: Map<Text, Recording>) -> Recording? {
  if row.is_blank("recording") { return none }
  by_file.get(unicode.name_key(words.parse_file(row)))
}

// The file counts from 1, and the result from 0.
fn parse_position(row: Row, column: Column, count: Count, option: Str) -> Size {
  number = column.number(row)
  if number == number.floor() and number.to_int(1, count) is some(whole) { return whole - 1 }
  cell = row.text(column.name)
  fail row.mistake("the {column.name} {cell} isn't a whole number from 1 to {count} ({option})")
}

fn check_spelling(row: Row, recording: Recording) {
  spelling = words.parse_spelling(row, "word")
  if unicode.name_key(spelling) != recording.word.key {
    fail row.mistake(
      "the recording {recording.file} is {recording.word.spelling} in today's words, not {spelling}"
    )
  }
}

// Returns none unless the row gives one of today's letters.
fn parse_answer(row: Row, request: Request) -> Size? {
  if not request.has_cards() or not row.has("answer") or row.is_blank("answer") { return none }
  letters[..request.wrong_count + 1].find(row.text("answer").lower_ascii())
}

// A card that's missing or invalid leaves only its answer, if the row gives one.
fn parse_card(row: Row, spoken: Word, candidates: [Word], request: Request) -> KeptCard {
  claim if succeeds {
    if result is :whole(card) {
      parse_answer(row, request) == card.answer
        and is_card_for(card, spoken, candidates, request.wrong_count)
    }
  }

  answer = parse_answer(row, request) else return :nothing
  filled = letters.filter(letter => row.has(letter) and not row.is_blank(letter))
  if filled != letters[..request.wrong_count + 1] { return :only_answer(answer) }
  printed = filled.map(letter => words.parse_spelling(row, letter))
  card = Card.restore(spoken, printed, answer, candidates) else return :only_answer(answer)
  :whole(card)
}

fn check_answers(kept: Map<Place, Kept>, lines: Map<Place, Int>, request: Request) {
  var by_list = Map<Size, List<Int>>()
  for place, item in kept {
    card = item.card() else continue
    edit counts = by_list.get_or_insert(place.list, List.filled(request.wrong_count + 1, 0))
    counts[card.answer] += 1
    if not answers.can_even_out_counts(counts, request.list_size) {
      fail Mistake {
        line: lines.get(place) else panic("a kept item has a row"),
        message: "the kept cards of list {place.list + 1} leave no way to even out its answers, "
          + "since too many have {pages.letter(card.answer)}",
      }
    }
  }
}

// The line of each spelling and each pronunciation that has been kept so far.
type Heard { keys: Map<Text, Int> = Map(), sounds: Map<List<Sound>, Int> = Map() }

fn Heard.add(edit self, row: Row, recording: Recording) {
  word = recording.word
  if @keys.get(word.key) is some(line) {
    fail row.mistake("the kept word {word.spelling} is spelled like the one on line {line}")
  }

  if @sounds.get(word.sounds) is some(line) {
    fail row.mistake("the kept word {word.spelling} is pronounced like the one on line {line}")
  }

  @keys[word.key] = row.line
  @sounds[word.sounds] = row.line
}
