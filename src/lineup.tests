import ./samples { Sample, are_even_odds, has_repeats, recordings }

type Few = Int where 1 <= it <= 3

fn pool_of(words: [Word]) -> List<Recording> {
  words.map(word => Recording { word, file: "", familiarity: 0.0, difficulty: 0.0 })
}

test "lists are dealt whenever there are enough words" (
  samples: List<Sample>,
  list_count: Few,
  list_size: Few,
  seed: u8,
) {
  pool = recordings(samples)
  available = distinct.largest_set(pool.map(recording => recording.word)).size
  var rng = random.new(seed)
  lineup = Lineup.deal(pool, list_count, list_size, edit rng) catch e {
    expect e.available == available and available < list_count * list_size
    return
  }

  expect lineup.lists.map(list => list.size) == List.filled(list_count, Size(list_size))
  expect not has_repeats(lineup.lists.flat_map(list => list.map(pick => pool[pick].word)))
}

test "every deal is as likely as another, whatever the order of the rows" {
  pool = pool_of([Word("bil", [0]), Word("pil", [1]), Word("sil", [2])])
  deals = List.filled_by(1200, seed => {
    var rng = random.new(seed)
    Lineup.deal(pool, 2, 1, edit rng).lists
  })

  expect are_even_odds(deals, kinds: 6)
}

test "of two takes or two sound-alike words, either is as likely to be dealt" {
  pool = pool_of([Word("jul", [0]), Word(each("jul", "hjul"), [0])])
  deals = List.filled_by(400, seed => {
    var rng = random.new(seed)
    Lineup.deal(pool, 1, 1, edit rng).lists
  })

  expect are_even_odds(deals, kinds: 2)
}

test "a word with many takes is dealt no more often than a word with one" {
  pool = pool_of([Word("bil", [0])] + List.filled(9, Word("pil", [1])))
  is_bil = List.filled_by(400, seed => {
    var rng = random.new(seed)
    Lineup.deal(pool, 1, 1, edit rng).lists == [[0]]
  })

  expect are_even_odds(is_bil, kinds: 2)
}

test "a huge request is refused" {
  var rng = random.new(1)
  expect Lineup.deal([], Int.max_value(), Int.max_value(), edit rng) fails TooFewWords {
    available: 0,
  }
}

// A measure on which each word has the given gap.
fn only(gaps: [Int]) -> List<Measure> {
  [Measure { kind: :difficulty, weight: 1, amounts: [], targets: [], gaps }]
}

test "an exchange is kept if it's better, and not if it's only as good" {
  words = List.filled_by(4, n => Word("w{n}", [Size(n)]))
  var lineup = Lineup { pool: pool_of(words), list_size: 2, lists: [[0, 1], [2, 3]] }
  (a, b) = (Place { list: 0, item: 0 }, Place { list: 1, item: 0 })
  expect not lineup.try_exchange(only([1, 1, 1, -3]), a, b)
  expect lineup.try_exchange(only([1, 1, -1, -1]), a, b)
  expect not lineup.try_exchange(only([1, 1, -1, -1]), a, b)
  expect lineup.lists == [[2, 1], [0, 3]]
}

test "a better spare may only take the place of the word that it sounds like" {
  pool = pool_of([Word("jul", [0]), Word("bil", [1]), Word("hjul", [0])])
  var lineup = Lineup { pool, list_size: 1, lists: [[0], [1]] }
  expect not lineup.try_spare(only([5, 5, 0]), Place { list: 1, item: 0 }, 2)
  expect not lineup.try_spare(only([5, 5, -5]), Place { list: 0, item: 0 }, 2)
  expect lineup.try_spare(only([5, 5, 0]), Place { list: 0, item: 0 }, 2)
  expect lineup.lists == [[2], [1]]
}

test "open places are dealt from the words that repeat no kept word" (seed: u8) {
  // Without the first word, the next two could both be used.
  pool = pool_of([Word("kort", [0]), Word("kort", [1]), Word("kårt", [0]), Word("dis", [2])])
  kept = Map.of_pairs([(Place { list: 0, item: 1 }, Pick(0))])
  var rng = random.new(seed)
  expect Lineup.deal(pool, 1, 2, edit rng, kept).lists == [[3, 0]]
  expect Lineup.deal(pool, 1, 3, edit rng, kept) fails TooFewWords { available: 2 }
}

test "a kept word isn't swapped, however much that would help" {
  pool = pool_of(List.filled_by(5, n => Word("w{n}", [Size(n)])))
  (a, b) = (Place { list: 0, item: 0 }, Place { list: 1, item: 0 })
  kept = Map.of_pairs([(a, Pick(0))])
  var lineup = Lineup { pool, list_size: 2, lists: [[0, 1], [2, 3]], kept }
  measures = only([1, 1, -1, -1, -1])
  expect not lineup.try_exchange(measures, a, b) and not lineup.try_exchange(measures, b, a)
  expect not lineup.try_spare(measures, a, 4)
  expect lineup.try_exchange(measures, Place { list: 0, item: 1 }, b)
}

test "a practiced word stays where it's kept, but it and its like fill no open place" (seed: u8) {
  pool = pool_of([
    Word("jul", [0]),
    Word("hjul", [0]),
    Word("kör", [1]),
    Word("Kör", [2]),
    Word("dis", [3]),
  ])
  kept = Map.of_pairs([(Place { list: 0, item: 0 }, Pick(0))])
  practiced = [pool[0].word, pool[2].word]
  var rng = random.new(seed)
  expect Lineup.deal(pool, 1, 3, edit rng, kept, practiced) fails TooFewWords { available: 2 }

  var lineup = Lineup.deal(pool, 1, 2, edit rng, kept, practiced)
  for spare in 1..=3 {
    expect not lineup.try_spare(only([0, 0, 0, 0, 5]), Place { list: 0, item: 1 }, spare)
  }

  expect lineup.lists == [[0, 4]]
}
