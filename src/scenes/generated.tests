// Studies that are made from a test's generated inputs.
import ../samples { Sample }
import ./readback { Take }

pub type FewLists = Int where 1 <= it <= 3
pub type FewItems = Int where 1 <= it <= 6
pub type FewChoices = Int where 0 <= it <= 5
pub type UpToThree = Int where 0 <= it <= 3
pub type FewPractice = Int where 1 <= it <= 9

// Every word of three sounds out of a, b and c, recorded twice. The samples add homophones, and
// other readings of W0 to W7, but at least 18 words can always be used with up to 5 wrong choices.
pub fn takes_with(more: [Sample]) -> List<Take> {
  var takes = List<Take>()
  for n in 0..54 {
    sounds = spelled([n / 9 % 3, n / 3 % 3, n % 3])
    file = "Anna/Take {n}.wav"
    takes.push(Take { word: "W{n % 27}", sounds, familiarity: n % 7, difficulty: n % 11 - 9, file })
  }

  for n, sample in more {
    takes.push(Take {
      word: sample.word().spelling,
      sounds: spelled(sample.sounds.map(sound => Int(sound))),
      familiarity: sample.familiarity,
      difficulty: sample.difficulty,
      file: "{n}.wav",
    })
  }

  takes
}

fn spelled(sounds: [Int]) -> Text { sounds.map(sound => "abc"[sound..sound + 1]).join("") }

pub type Triple = Int where 0 <= it < 27
pub type FewTriples = List<Triple> where it.size <= 3

// Of the 27 words of three sounds, these 18 have one neighbor at each position, so their cards are
// mixed. A word that's added gives six of them a second one.
pub fn takes_with_mixed_cards(added: [Triple]) -> List<Take> {
  var takes = List<Take>()
  for n in 0..27 {
    sounds = [n / 9, n / 3 % 3, n % 3]
    if sounds.sum() % 3 == 0 and not added.has(n) { continue }
    word = spelled(sounds)
    takes.push(Take { word, sounds: word, familiarity: 0, difficulty: 0, file: "{n}.wav" })
  }

  takes
}
