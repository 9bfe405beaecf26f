import ./sheet { Mistake }

fn parse(rows: Str) -> Vocabulary {
  inventory = Inventory.parse("sound,frequency\nj,1\nʉː,1\nl,1\n")
  Vocabulary.parse("word,sounds,familiarity,difficulty,recording\n{rows}", inventory)
}

test "a row with no recording is a word, but can't be spoken" {
  vocabulary = parse("jul,j  ʉː l,6.5,-7,anna/jul.wav\nju,j ʉː,,,\n")
  jul = Word("jul", [0, 1, 2])
  expect vocabulary.words == [jul, Word("ju", [0, 1])]
  expect vocabulary.recordings
    == [Recording { word: jul, file: "anna/jul.wav", familiarity: 6.5, difficulty: -7.0 }]
}

test "a word repeats another that's spelled the same or sounds the same" {
  expect Word("jul", [0, 1, 2]).repeats(Word("hjul", [0, 1, 2]))
  expect Word("Kör", [3, 4, 5]).repeats(Word("ko\u{308}r", [6, 4, 5]))
  expect not Word("kör", [3, 4, 5]).repeats(Word("kor", [3, 7, 5]))
}

test "spellings that differ only in their spacing print alike, so they're one word" {
  space = each("  ", "\u{a0}")
  words = parse("i jul,j,,,\ni{space}jul,l,,,\n").words
  expect words[1].spelling == "i jul" and words[1].repeats(words[0])
}

expect parse("jul,j u: l,1,1,a.wav\n") fails Mistake {
  line: 2,
  message: "the sound u: isn't in the table of sounds",
}

expect parse("jul,,1,1,a.wav\n") fails Mistake { line: 2, message: "the sounds cell is empty" }
expect parse("jul,j,1,,a.wav\n") fails Mistake { line: 2, message: "the difficulty cell is empty" }

expect parse("jul,j ʉː l,1,1,a.wav\nju,j ʉː,1,1,a.wav\n") fails Mistake {
  line: 3,
  message: "the recording a.wav is on line 2 too",
}

test "a recording is named by a plain path" {
  file = each("/a.wav", "./a.wav", "../a.wav", "b//a.wav", "b/", `b\a.wav`)
  expect parse("jul,j,1,1,{file}\n") fails Mistake { line: 2, .. }
}

test "names that a Mac or Windows takes for one file are one recording" {
  file = each("Å.wav", "a\u{30a}.wav")
  expect parse("jul,j ʉː l,1,1,å.wav\nju,j ʉː,1,1,{file}\n") fails Mistake { line: 3, .. }
}

expect parse("jul,j ʉː l,1,1,a.wav\nju,j ʉː,1,1,A.wav\n") fails Mistake {
  line: 3,
  message: "the recording A.wav is on line 2 too, as a.wav, which some disks take for the same",
}

// What a spreadsheet may hold where nothing was measured.
table NonNumber | text: Str {
  na            | "NA"
  abbreviation  | "n.a."
  point         | "."
  comma         | ","
  dash          | "-"
  prose         | "rare, see note"
  points        | "1.250.000"
  commas        | "1,250,000"
  both          | "1.250,5"
  percentage    | "2.5%"
  not_a_number  | "NaN"
  hidden        | "2\u{200b}5"
}

table Number    | text: Str {
  whole         | "950"
  point_group   | "12.400"
  comma_group   | "12,400"
  point_decimal | "2.5"
  comma_decimal | "2,5"
}

// A row's familiarity and difficulty. Only one with two numbers has a recording.
type Cell = number(Number) | other(NonNumber)
type FewRows = List<[Cell; 2]> where it.size <= 4

// The recordings that are read, or the reason that they aren't.
fn outcome(rows: FewRows, separator: Str, shows_non_numbers: Bool) -> (List<Recording>, Mistake?) {
  var text = "word,sounds,familiarity,difficulty,recording\n".replace(",", separator)
  for at, row in rows {
    cells = row.map(cell => match cell {
      :number(number) => "\"{number.text}\""
      :other(other) => if shows_non_numbers { "\"{other.text}\"" } else { "" }
    })

    file = if row.all(cell => cell is :number(_)) { "{at}.wav" } else { "" }
    text.add("jul{separator}j{separator}{cells.join(separator)}{separator}{file}\n")
  }

  vocabulary = Vocabulary.parse(text, Inventory.parse("sound,frequency\nj,1\n")) catch e {
    return ([], e)
  }

  (vocabulary.recordings, none)
}

test "an unrecorded word's familiarity or difficulty that isn't a number acts as a blank" (
  rows: FewRows,
) {
  separator = each(",", ";", "\t")
  expect outcome(rows, separator, true) == outcome(rows, separator, false)
}
