// Reads a run's files as a tester would, and checks them against the rows that were supplied.
import server/scenarios { read_file }
import ./output { ItemRow, saved, saved_imbalance, saved_items }

// A row of the words file. Each letter of `sounds` is a sound, from `sound_rows`.
pub data Take { word: Text, sounds: Text, familiarity: Int, difficulty: Int, file: Text }

pub const sound_rows = "a,3\nb,1\nc,\n"

fn Take.transcription(self) -> Text { @sounds.char_list().map(sound => "{sound}").join(" ") }

pub fn Take.cells(self) -> List<Text> {
  [@word, @transcription(), "{@familiarity}", "{@difficulty}", @file]
}

// A list's number, or none for the practice.
type Number = Int?

fn title(number: Number) -> Text {
  if number is some(n) { "List {n}" } else { "Practice" }
}

fn tag(number: Number) -> Text {
  if number is some(n) { "{n}" } else { "P" }
}

fn file_name(number: Number, ending: Str) -> Text {
  if number is some(n) { "list-{n}{ending}" } else { "practice{ending}" }
}

// The rows that a playlist plays. Its titles may have nothing but the list and the item.
pub fn read_playlist(number: Number, takes: [Take], folder: Str = "out") -> List<Take> {
  text = saved(file_name(number, ".m3u8"), folder)
  lines = text.lines()
  expect lines[0] == "#EXTM3U"
  var played = List<Take>()
  for at, entry in lines[1..].chunks(2).list() {
    expect entry[0] == "#EXTINF:-1,{title(number)} item {at + 1}"
    played.push(
      takes.first_where(row => entry[1] == "../audio/{row.file}")
        else panic("no row has this recording")
    )
  }

  played
}

// The words on each line of a page that starts with `start`, without the markup.
fn visible(page: Str, start: Str) -> List<Text> {
  page.lines().filter(line => line.starts_with(start)).map(line => {
    line.split('<')
      .filter_map(part => part.cut('>').1)
      .flat_map(text => text.words().list())
      .join(" ")
  })
}

// The rows of items.csv for one list, which have to describe what it plays.
pub fn read_items(number: Number, played: [Take]) -> List<ItemRow> {
  rows = saved_items().filter(row => row.list == tag(number))
  expect rows.size == played.size
  for at, row in rows {
    expect row.item == "{at + 1}"
    expect played[at].cells()
      == [row.word, row.sounds, row.familiarity, row.difficulty, row.recording]
  }

  rows
}

pub fn check_scoring_sheet(number: Number, played: [Take], items: [ItemRow]) {
  page = saved(file_name(number, "-scoring.html"))
  expect visible(page, "<h1>") == ["{title(number)}: scoring sheet"]
  expect visible(page, "<tr><td>") == List.filled_by(played.size, at => {
    answer = items[at].answer.map(letter => " {letter}") else ""
    "{at + 1} {played[at].word} {played[at].transcription()}{answer} / {played[at].sounds.size} ☐"
  })

  expect visible(page, "<tr><th")
    == ["Total / {played.sum(row => row.sounds.size)} / {played.size}"]
}

pub fn check_cards(number: Number, played: [Take], items: [ItemRow], takes: [Take]) {
  page = saved(file_name(number, "-cards.html"))
  expect visible(page, "<h1>") == ["{title(number)}: cards"]
  printed = visible(page, "<section")
  expect printed.size == played.size
  for at, item in items {
    var expected = "{tag(number)}:{at + 1}", right_count = 0
    for position, choice in item.choices {
      letter = "{Char(u8('A' + position))}"
      expected.add(" {letter} {choice}")
      if item.answer == letter {
        expect choice == played[at].word
        right_count += 1
      } else {
        expect takes.any(row => row.word == choice)
        readings = takes.filter(row => row.word.equals_no_case_ascii(choice))
        expect readings.all(row => is_one_edit(row.sounds, played[at].sounds))
      }
    }

    expect printed[at] == expected and right_count == 1
  }
}

fn is_one_edit(a: [u8], b: [u8]) -> Bool {
  if a.is_empty() or b.is_empty() { return a.size + b.size == 1 }
  if a[0] == b[0] { return is_one_edit(a[1..], b[1..]) }
  a[1..] == b[1..] or a[1..] == b or a == b[1..]
}

// How many of a list's cards have wrong choices that don't all replace the sound at one position.
pub fn count_mixed(played: [Take], items: [ItemRow], takes: [Take]) -> Int {
  var count = 0
  for at, item in items {
    spoken = played[at].sounds
    wrong = takes.filter(row => row.word != played[at].word and item.choices.has(row.word))
    changes = wrong.map(row => {
      List.filled_by(row.sounds.size, position => row.sounds.get(position) != spoken.get(position))
    })

    if wrong.any(row => row.sounds.size != spoken.size) or Set.of(changes).size > 1 { count += 1 }
  }

  count
}

// `mixed` is none if mixed cards shouldn't be a measure.
pub fn check_summary(text: Str, number: Int, mixed: Int?) {
  lines = text.lines().map(line => line.words().list())
  (header_line, mixed_column) = (5, 4)
  expect lines[header_line][mixed_column - 1..=mixed_column].join(" ")
    == if mixed is none { "Sounds Score" } else { "Sounds Mixed" }

  // The targets come between the header and the first list.
  if mixed is some(count) {
    expect lines[header_line + 1 + number][mixed_column] == "{count}.00"
  }
}

pub fn check_imbalance(number: Int, played: [Take], mixed: Int?) {
  heard = played.map(row => row.sounds).join("")
  var actuals: List<(Str, F64)> = [
    ("mean difficulty", F64(played.sum(row => row.difficulty)) / F64(played.size)),
    ("mean familiarity", F64(played.sum(row => row.familiarity)) / F64(played.size)),
    ("number of sounds", F64(heard.size)),
    ("sound a", F64(heard.count("a"))),
    ("sound b", F64(heard.count("b"))),
  ]

  if mixed is some(count) { actuals.insert(3, ("mixed cards", F64(count))) }
  rows = saved_imbalance().filter(row => row.list == "{number}")
  expect rows.size == actuals.size
  for at, (measure, actual) in actuals {
    expect rows[at].measure == measure and rows[at].actual == actual.to_fixed(4)
  }

  matched = F64(heard.count("a") + heard.count("b"))
  expect rows.last_items(2).map(row => row.target)
    == [(0.75 * matched).to_fixed(4), (0.25 * matched).to_fixed(4)]
}

pub fn repeats(a: Take, b: Take) -> Bool {
  a.word.equals_no_case_ascii(b.word) or a.sounds == b.sounds
}

pub fn check_files(summary: Str, takes: [Take], list_count: Int, list_size: Int, wrong_count: Int) {
  var spoken = List<Take>()
  for number in 1..=list_count {
    list = read_playlist(number, takes)
    items = read_items(number, list)
    expect list.size == list_size
    check_scoring_sheet(number, list, items)
    mixed: Int? = if wrong_count > 1 { count_mixed(list, items, takes) } else { none }
    check_imbalance(number, list, mixed)
    check_summary(summary, number, mixed)
    if wrong_count > 0 {
      expect items.all(item => item.choices.size == wrong_count + 1)
      check_cards(number, list, items, takes)
    }

    spoken.extend(list)
  }

  expect read_file("out/list-{list_count + 1}.m3u8") is none
  expect Set.of(spoken.map(row => row.word.lower_ascii())).size == spoken.size
  expect Set.of(spoken.map(row => row.sounds)).size == spoken.size
}
