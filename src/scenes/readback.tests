// Reads a run's files as a tester would, and checks them against the rows that were supplied.
import csv

// A row of the words file. Each letter of `sounds` is a sound, from `sound_rows`.
pub data Take { word: Text, sounds: Text, familiarity: Int, difficulty: Int, file: Text }

pub const sound_rows = "a,3\nb,1\nc,\n"

fn Take.transcription(self) -> Text { @sounds.char_list().map(sound => "{sound}").join(" ") }

pub fn Take.cells(self) -> List<Text> {
  [@word, @transcription(), "{@familiarity}", "{@difficulty}", @file]
}

// A list's number, or none for the practice.
type Number = Int?

fn title(number: Number) -> Text {
  if number is some(n) { "List {n}" } else { "Practice" }
}

fn tag(number: Number) -> Text {
  if number is some(n) { "{n}" } else { "P" }
}

// The rows that a playlist plays. Its titles may have nothing but the list and the item.
pub fn read_playlist(text: Str, number: Number, takes: [Take]) -> List<Take> {
  lines = text.lines()
  expect lines[0] == "#EXTM3U"
  var played = List<Take>()
  for at, entry in lines[1..].chunks(2).list() {
    expect entry[0] == "#EXTINF:-1,{title(number)} item {at + 1}"
    played.push(
      takes.first_where(row => entry[1] == "../audio/{row.file}")
        else panic("no row has this recording")
    )
  }

  played
}

// The words on each line of a page that starts with `start`, without the markup.
fn visible(page: Str, start: Str) -> List<Text> {
  page.lines().filter(line => line.starts_with(start)).map(line => {
    line.split('<')
      .filter_map(part => part.cut('>').1)
      .flat_map(text => text.words().list())
      .join(" ")
  })
}

// The cells of items.csv for one item's card: its answer, and then its choices.
pub type CardCells = List<Text>

pub fn read_items(text: Str, number: Number, played: [Take]) -> List<CardCells> {
  rows = csv.rows(text, ',').filter(row => row[0] == tag(number))
  expect rows.size == played.size
  for at, row in rows {
    expect row[1] == "{at + 1}" and row[2..7] == played[at].cells()
  }

  rows.map(row => copy row[7..])
}

pub fn check_scoring_sheet(page: Str, number: Number, played: [Take], cards: [CardCells]) {
  expect visible(page, "<h1>") == ["{title(number)}: scoring sheet"]
  expect visible(page, "<tr><td>") == List.filled_by(played.size, at => {
    answer = cards[at].first_items(1).map(letter => " {letter}").join("")
    "{at + 1} {played[at].word} {played[at].transcription()}{answer} / {played[at].sounds.size} ☐"
  })

  expect visible(page, "<tr><th")
    == ["Total / {played.sum(row => row.sounds.size)} / {played.size}"]
}

pub fn check_cards(page: Str, number: Number, played: [Take], cards: [CardCells], takes: [Take]) {
  expect visible(page, "<h1>") == ["{title(number)}: cards"]
  printed = visible(page, "<section")
  expect printed.size == played.size
  for at, card in cards {
    var expected = "{tag(number)}:{at + 1}", right_count = 0
    for position, choice in card[1..] {
      letter = "{Char(u8('A' + position))}"
      expected.add(" {letter} {choice}")
      if letter == card[0] {
        expect choice == played[at].word
        right_count += 1
      } else {
        expect takes.any(row => row.word == choice)
        readings = takes.filter(row => row.word.equals_no_case_ascii(choice))
        expect readings.all(row => is_one_edit(row.sounds, played[at].sounds))
      }
    }

    expect printed[at] == expected and right_count == 1
  }
}

fn is_one_edit(a: [u8], b: [u8]) -> Bool {
  if a.is_empty() or b.is_empty() { return a.size + b.size == 1 }
  if a[0] == b[0] { return is_one_edit(a[1..], b[1..]) }
  a[1..] == b[1..] or a[1..] == b or a == b[1..]
}

// How many of a list's cards have wrong choices that don't all replace the sound at one position.
pub fn count_mixed(played: [Take], cards: [CardCells], takes: [Take]) -> Int {
  var count = 0
  for at, card in cards {
    spoken = played[at].sounds
    wrong = takes.filter(row => row.word != played[at].word and card[1..].has(row.word))
    changes = wrong.map(row => {
      List.filled_by(row.sounds.size, position => row.sounds.get(position) != spoken.get(position))
    })

    if wrong.any(row => row.sounds.size != spoken.size) or Set.of(changes).size > 1 { count += 1 }
  }

  count
}

// `mixed` is none if mixed cards shouldn't be a measure.
pub fn check_summary(text: Str, number: Int, mixed: Int?) {
  rows = text.lines().map(line => line.words().list())
  expect rows[5][3..5].join(" ") == if mixed is none { "Sounds Score" } else { "Sounds Mixed" }
  if mixed is some(count) { expect rows[6 + number][4] == "{count}.00" }
}

pub fn check_imbalance(text: Str, number: Int, played: [Take], mixed: Int?) {
  heard = played.map(row => row.sounds).join("")
  var actuals: List<(Str, F64)> = [
    ("mean difficulty", F64(played.sum(row => row.difficulty)) / F64(played.size)),
    ("mean familiarity", F64(played.sum(row => row.familiarity)) / F64(played.size)),
    ("number of sounds", F64(heard.size)),
    ("sound a", F64(heard.count("a"))),
    ("sound b", F64(heard.count("b"))),
  ]

  if mixed is some(count) { actuals.insert(3, ("mixed cards", F64(count))) }
  rows = csv.rows(text, ',').filter(row => row[0] == "{number}")
  expect rows.size == actuals.size
  for at, (measure, actual) in actuals {
    expect rows[at][1] == measure and rows[at][3] == actual.to_fixed(4)
  }

  matched = F64(heard.count("a") + heard.count("b"))
  expect rows.last_items(2).map(row => row[2])
    == [(0.75 * matched).to_fixed(4), (0.25 * matched).to_fixed(4)]
}
