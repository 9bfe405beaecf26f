import ./balance { Weights, score }
import ./inventory { Inventory }
import ./words { Recording, Word }
import ./samples { Sample, are_even_odds, has_repeats, recordings }

type Few = Int where 1 <= it <= 3

// Ten words that can all be used, for generated words to compete with and to repeat.
fn with_basics(samples: [Sample]) -> List<Recording> {
  var pool = recordings(samples)
  for n in 0..10 {
    word = Word("w{n}", [Size(n % 3), Size(n / 3 % 3), Size(n / 9)])
    pool.push(Recording { word, file: "", familiarity: F64(n % 4), difficulty: F64(n) })
  }

  pool
}

// Every way to swap one word, with a word of any list or with a spare.
fn neighbors(lists: [List<Pick>], pool_size: Size) -> List<List<List<Pick>>> {
  var all = List<List<List<Pick>>>()
  for a in lists.flat_map(list => list) {
    for b in 0..pool_size {
      all.push(lists.map(list => list.map(pick => {
        Pick(if pick == a { b } else if pick == b { a } else { pick })
      })))
    }
  }

  all
}

fn measures_of(pool: [Recording], weights: Weights) -> List<Measure> {
  balance.measures(pool, pool, none, Inventory.parse("sound,frequency\na,5\nb,2\nc,3\n"), weights)
}

test "the search ends where no allowed swap would lower the score" (
  samples: List<Sample>,
  list_count: Few,
  list_size: Few,
  weights: Weights,
  seed: u8,
) {
  pool = with_basics(samples)
  measures = measures_of(pool, weights)
  var rng = random.new(seed)
  var dealt = Lineup.deal(pool, list_count, list_size, edit rng)
  before = score(measures, dealt.lists)
  swap_count = improve(edit dealt, measures, edit rng)
  after = score(measures, dealt.lists)

  expect if swap_count == 0 { after == before } else { after < before }
  expect not has_repeats(dealt.lists.flat_map(list => list.map(pick => pool[pick].word)))
  for lists in neighbors(dealt.lists, pool.size) {
    expect score(measures, lists) >= after
      or has_repeats(lists.flat_map(list => list.map(pick => pool[pick].word)))
  }
}

test "around kept words, it ends where no swap of the others would lower the score" (
  samples: List<Sample>,
  is_kept: [[Bool; 3]; 2],
  weights: Weights,
  seed: u8,
) {
  pool = with_basics(samples)
  measures = measures_of(pool, weights)
  var rng = random.new(seed), kept = Map<Place, Pick>()
  for list, picks in Lineup.deal(pool, 2, 3, edit rng).lists {
    for item, pick in picks {
      if is_kept[list][item] { kept[Place { list, item }] = pick }
    }
  }

  var dealt = Lineup.deal(pool, 2, 3, edit rng, kept)
  _ = improve(edit dealt, measures, edit rng)
  expect kept.all((place, pick) => dealt.at(place) == pick)
  for lists in neighbors(dealt.lists, pool.size) {
    expect score(measures, lists) >= score(measures, dealt.lists)
      or has_repeats(lists.flat_map(list => list.map(pick => pool[pick].word)))
      or kept.any((place, pick) => lists[place.list][place.item] != pick)
  }
}

type FewSamples = List<Sample> where it.size <= 2

test "after a practice, it ends where only a practiced word would lower the score" (
  samples: List<Sample>,
  practice: FewSamples,
  weights: Weights,
  seed: u8,
) {
  pool = with_basics(samples)
  practiced = practice.map(sample => sample.word())
  is_practiced = pool.map(recording => practiced.any(word => has_repeats([word, recording.word])))
  measures = measures_of(pool, weights)
  var rng = random.new(seed)
  var dealt = Lineup.deal(pool, 2, 3, edit rng, practiced: practiced)
  _ = improve(edit dealt, measures, edit rng)
  expect not dealt.lists.any(list => list.any(pick => is_practiced[pick]))
  for lists in neighbors(dealt.lists, pool.size) {
    expect score(measures, lists) >= score(measures, dealt.lists)
      or has_repeats(lists.flat_map(list => list.map(pick => pool[pick].word)))
      or lists.any(list => list.any(pick => is_practiced[pick]))
  }
}

test "a word that mends a list is as likely to end up at one place as at another" {
  // Only a list with the last word is balanced, so it's swapped in whenever it wasn't dealt.
  measure = Measure {
    kind: :difficulty,
    weight: 1,
    amounts: [],
    targets: [],
    gaps: [1, 1, 1, 1, -3],
  }

  places = List.filled_by(800, seed => {
    var rng = random.new(seed)
    var dealt = Lineup.deal(with_basics([]).first_items(5), 1, 4, edit rng)
    _ = improve(edit dealt, [measure], edit rng)
    dealt.lists[0].find(4) else panic("the search missed the only good swap")
  })

  expect are_even_odds(places, kinds: 4)
}

// The lineup goes through every list to refuse one, and the search would ask again on each round.
test "a spare that's another take of a word in use isn't proposed" {
  words = [Word("bil", [0]), Word("pil", [1]), Word("bil", [0])]
  pool = words.map(word => Recording { word, file: "", familiarity: 0.0, difficulty: 0.0 })
  measure = Measure { kind: :difficulty, weight: 1, amounts: [], targets: [], gaps: [0, 5, 0] }
  var rng = random.new(1)
  tally = Tally(Lineup.deal(pool, 1, 2, edit rng), [measure])
  spare = tally.places.find(none) else panic("only one take can be dealt")
  expect not tally.proposes(0, outgoing: 1, incoming: spare)
}

test "the tally proposes just the swaps that the lineup keeps" (
  samples: List<Sample>,
  list_count: Few,
  list_size: Few,
  weights: Weights,
  seed: u8,
) {
  pool = with_basics(samples)
  measures = measures_of(pool, weights)
  var rng = random.new(seed)
  var dealt = Lineup.deal(pool, list_count, list_size, edit rng)
  var tally = Tally(dealt, measures)
  for _ in 0..200 {
    place = Place { list: rng.below(list_count), item: rng.below(list_size) }
    (outgoing, incoming) = (dealt.at(place), Pick(rng.below(pool.size)))
    is_swapped = match tally.places[incoming] {
      some(other) => other.list != place.list and dealt.try_exchange(measures, place, other)
      none => dealt.try_spare(measures, place, incoming)
    }

    expect tally.proposes(place.list, outgoing, incoming) == is_swapped
    if is_swapped { tally.record_swap(outgoing, incoming) }
  }
}
