// The researcher's words: how each is spelled, how it sounds, and what was measured about it.
import unicode
import ./inventory { Inventory, Sound }
import ./numbers { Column }
import ./sheet { Row, Sheet }

// `key` is the spelling without regard to case, or to how its accents were typed.
pub type Word {
  pub readonly spelling: Text,
  pub readonly key: Text,
  pub readonly sounds: List<Sound>,
}
  claim @key == unicode.name_key(@spelling)

pub fn Word.new(spelling: Str, take sounds: List<Sound>) -> Word {
  Word { spelling, key: unicode.name_key(spelling), sounds }
}

// What the claims mean when they say that one word doesn't repeat another.
pub spec fn are_unlike(a: Word, b: Word) -> Bool { a.key != b.key and a.sounds != b.sounds }

pub spec fn is_unlike_all(word: Word, others: [Word]) -> Bool {
  every other in others { are_unlike(word, other) }
}

// Whether a listener who has had one of these words would meet it again in the other.
pub fn Word.repeats(self, other: Word) -> Bool {
  claim result == not are_unlike(self, other)

  @key == other.key or @sounds == other.sounds
}

// `file` is a path inside the folder of recordings.
pub data Recording { word: Word, file: Text, familiarity: F64, difficulty: F64 }

// Each spelling once, in order, as the first of these recordings to have it writes it.
pub fn spellings(recordings: [Recording]) -> List<Text> {
  var by_key = Map<Text, Text>()
  for recording in recordings {
    _ = by_key.get_or_insert(recording.word.key, recording.word.spelling)
  }

  by_key.values()
}

// `words` has every row's word, including those that have no recording.
pub data Vocabulary { words: List<Word>, recordings: List<Recording> }

pub fn Vocabulary.parse(bytes: [u8], inventory: Inventory) -> Vocabulary {
  var words = List<Word>(), recordings = List<Recording>(), by_file = Map<Text, (Int, Text)>()
  Sheet { rows, separator } =
    Sheet.parse(bytes, ["word", "sounds", "familiarity", "difficulty", "recording"])
  familiarities = Column("familiarity", rows, separator)
  difficulties = Column("difficulty", rows, separator)
  for row in rows {
    word = Word(parse_spelling(row, "word"), parse_sounds(row, inventory))
    words.push(word)
    if row.is_blank("recording") { continue }

    // The playlists may be played on a Mac or Windows, where a.wav and A.wav are one file.
    file = parse_file(row)
    file_key = unicode.name_key(file)
    if by_file.get(file_key) is some((line, earlier)) {
      how = if earlier == file { "" } else { ", as {earlier}, which some disks take for the same" }
      fail row.mistake("the recording {file} is on line {line} too{how}")
    }

    by_file[file_key] = (row.line, file)
    recordings.push(Recording {
      word,
      file,
      familiarity: familiarities.number(row),
      difficulty: difficulties.number(row),
    })
  }

  Vocabulary { words, recordings }
}

// A page shows any run of spaces as one, so a stray space could make one word pass for two.
pub fn parse_spelling(row: Row, column: Str) -> Text { unicode.words(row.text(column)).join(" ") }

// An unknown sound is refused, since a slip such as : for ː would hide that two words sound alike.
fn parse_sounds(row: Row, inventory: Inventory) -> List<Sound> {
  var sounds = List<Sound>()
  for symbol in unicode.words(row.text("sounds")) {
    sound = inventory.find(symbol)
      else fail row.mistake("the sound {symbol} isn't in the table of sounds")
    sounds.push(sound)
  }

  sounds
}

// Each file has only one way to be written, so that ./a.wav can't pass for another than a.wav.
pub fn parse_file(row: Row) -> Text {
  file = row.text("recording")
  if file.contains("\\") or file.split('/').any(name => name is "" | "." | "..") {
    fail row.mistake("the recording {file} isn't a plain path, such as bil.wav or anna/bil.wav")
  }

  file
}
