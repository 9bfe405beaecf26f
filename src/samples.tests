// Small vocabularies for the other modules' tests.
import ./words { Recording, Word }

// There are few letters and sounds, so that generated words often repeat or neighbor each other.
pub type Letter = Int where 0 <= it <= 7
pub type FewSounds = Int where 0 <= it <= 2
pub type Rating = Int where -9 <= it <= 9
pub type Sounds = List<FewSounds> where 1 <= it.size <= 3

pub data Sample { letter: Letter, sounds: Sounds, familiarity: Rating, difficulty: Rating }

pub fn Sample.word(self) -> Word { Word("w{@letter}", @sounds.map(sound => Size(sound))) }

pub fn recordings(samples: [Sample]) -> List<Recording> {
  List.filled_by(samples.size, at => Recording {
    word: samples[at].word(),
    file: "{at}.wav",
    familiarity: F64(samples[at].familiarity),
    difficulty: F64(samples[at].difficulty),
  })
}

pub fn has_repeats(words: [Word]) -> Bool {
  Set.of(words.map(word => word.spelling)).size < words.size
    or Set.of(words.map(word => word.sounds)).size < words.size
}
