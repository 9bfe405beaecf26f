// Small vocabularies for the other modules' tests.
import ./words { Recording, Word }

// There are few letters and sounds, so that generated words often repeat or neighbor each other.
pub type Letter = Int where 0 <= it <= 7
pub type FewSounds = Int where 0 <= it <= 2
pub type Rating = Int where -9 <= it <= 9
pub type Sounds = List<FewSounds> where 1 <= it.size <= 3

pub data Sample { letter: Letter, sounds: Sounds, familiarity: Rating, difficulty: Rating }

pub fn Sample.word(self) -> Word { Word("w{@letter}", @sounds.map(sound => Size(sound))) }

pub fn recordings(samples: [Sample]) -> List<Recording> {
  List.filled_by(samples.size, at => Recording {
    word: samples[at].word(),
    file: "{at}.wav",
    familiarity: F64(samples[at].familiarity),
    difficulty: F64(samples[at].difficulty),
  })
}

pub fn has_repeats(words: [Word]) -> Bool {
  Set.of(words.map(word => word.spelling)).size < words.size
    or Set.of(words.map(word => word.sounds)).size < words.size
}

// Whether there are `kinds` different outcomes, each within a third of its even share. With 200
// draws for each kind, that's more than 4 standard deviations.
pub fn are_even_odds<T: Key + Copy>(outcomes: [T], kinds: Size) -> Bool {
  var counts = Map<T, Int>()
  for outcome in outcomes { counts.increment(outcome) }
  counts.size == kinds
    and counts.all((_, count) => 3 * (count * kinds - outcomes.size).abs() <= outcomes.size)
}

pub const sound_rows = """
  b,1
  p,1
  s,1
  m,1
  j,1
  k,1
  g,1
  f,1
  t,
  iː,4
  ʉː,4
  ɑː,
  l,8

  """

pub const sounds_file = "sound,frequency\n{sound_rows}"
pub const words_header = "word,sounds,familiarity,difficulty,recording\n"

// Two sets of rhymes, in which jul and hjul sound alike, with a word that has no neighbors and one
// that has no recording.
pub const word_rows = """
  bil,b iː l,6,-8,bil.wav
  pil,p iː l,6,-8,pil.wav
  sil,s iː l,6,-8,sil.wav
  mil,m iː l,6,-8,mil.wav
  jul,j ʉː l,6,-4,jul.wav
  hjul,j ʉː l,6,-4,hjul.wav
  kul,k ʉː l,6,-4,kul.wav
  gul,g ʉː l,6,-4,gul.wav
  ful,f ʉː l,6,-4,ful.wav
  tak,t ɑː k,6,-6,tak.wav
  fil,f iː l,,,
  """

pub const words_file = "{words_header}{word_rows}"
