import ./balance { Weights }
import ./inventory { Inventory }
import ./request { Request, WrongCount }
import ./samples { Sample, are_even_odds, has_repeats }

// Each row has a spelling, a word's only sound, and its familiarity.
fn pool_of(rows: [(Str, Size, F64)]) -> List<Recording> {
  rows.map(((spelling, sound, familiarity)) => {
    Recording { word: Word(spelling, [sound]), file: "a.wav", familiarity, difficulty: 0.0 }
  })
}

test "the most familiar come first, and a tie goes to the earlier row, even between -0 and 0" {
  (first, second) = each((0.0, -0.0), (-0.0, 0.0))
  pool = pool_of([("a", 0, -2.0), ("b", 1, first), ("c", 2, second), ("d", 3, 1e-300)])
  expect choose(pool, [], 4) == [3, 1, 2, 0]
}

test "a spare is passed over if it repeats a list's word or an earlier practice word" {
  pool = pool_of([("jul", 0, 7.0), ("hjul", 0, 6.0), ("Jul", 1, 5.0), ("bil", 2, 4.0)])
  expect choose(pool, [], 2) == [0, 3]
  expect choose(pool, [pool[0].word], 1) == [3]
  expect choose(pool, [pool[0].word], 2) fails TooFewWords { available: 1 }
}

test "a spare that shuts out two others is passed over only if both are needed" {
  pool = pool_of([("kör", 0, 7.0), ("tjör", 0, 6.0), ("kör", 1, 5.0), ("bil", 2, 4.0)])
  expect choose(pool, [], 2) == [0, 3]
  expect choose(pool, [], 3) == [1, 2, 3]
  expect choose(pool, [], 4) fails TooFewWords { available: 3 }
}

// Every choice of rows that can be played before `listed`. A row is given as its familiarity,
// negated, and its position, so the choice that's wanted is the least of its size.
fn playable(pool: [Recording], listed: Word) -> List<List<(F64, Int)>> {
  var all: List<List<(F64, Int)>> = [[]]
  for at, recording in pool {
    all.append(all.map(rows => (rows + [(0.0 - recording.familiarity, at)]).sorted()))
    all.retain(rows => not has_repeats([listed] + rows.map(row => pool[row.1].word)))
  }

  all
}

// With only five spellings and five sounds, one word often shuts out two.
type Few = Int where 0 <= it < 5
type FewRows = List<(Few, Few, Few)> where it.size <= 10

test "no other choice of as many spares is more familiar, and a shortage is real" (rows: FewRows) {
  pool = samples.recordings(rows.map(((letter, sound, familiarity)) => {
    Sample { letter, sounds: [sound / 3, sound % 3], familiarity, difficulty: 0 }
  }))

  listed = Word(each("w0", "other"), [0, each(0, 3)])
  all = playable(pool, listed)
  most = all.map(choice => choice.size).sorted()[all.size - 1]
  for count in 0..=most {
    best = all.filter(choice => choice.size == count).sorted()[0]
    expect choose(pool, [listed], count) == best.map(row => Pick(row.1))
  }

  expect choose(pool, [listed], most + 1) fails TooFewWords(shortage) and shortage.available == most
}

// The words of one list, and then the practice's items. The first `recorded` of 40 rhymes have
// recordings, and nothing tells them apart but their order.
fn rhymes(
  recorded: Size,
  list_size: Size,
  count: Size,
  wrong_count: WrongCount,
  seed: Int,
) -> (List<Word>, List<Item>) {
  all = List.filled_by(40, at => Word("w{at}", [at, 0]))
  recordings = all[..recorded].map(word => {
    Recording { word, file: "{word.spelling}.wav", familiarity: 0.0, difficulty: 0.0 }
  })

  onsets = List.filled_by(39, at => "s{at},\n").join("")
  inventory = Inventory.parse("sound,frequency\na,1\n{onsets}")
  vocabulary = Vocabulary { words: all, recordings }
  weights = Weights { sounds: 0 }
  plan =
    Plan(vocabulary, inventory, Request { list_count: 1, list_size, wrong_count, weights, seed })
  (plan.lists[0].map(item => item.recording.word), items(plan, vocabulary, count))
}

test "practice cards avoid the lists' words and the practice's, while there are others" (
  seed: Int,
) {
  (listed, practice) = rhymes(recorded: 40, list_size: 27, count: 10, wrong_count: 3, seed)
  spoken = listed + practice.map(item => item.recording.word)
  expect practice.size == 10
  for item in practice {
    expect item.card.wrong.size == 3 and not item.card.wrong.any(word => spoken.has(word))
  }
}

test "over many studies, the practice's answers come in every order equally often" {
  answers_by_seed = List.filled_by(1200, seed => {
    rhymes(recorded: 12, list_size: 6, count: 3, wrong_count: 2, seed).1
      .map(item => item.card.answer)
  })

  expect are_even_odds(answers_by_seed, kinds: 6)
}
