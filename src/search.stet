// Looks for swaps that improve the balance. This only proposes them: the Lineup works out the score
// afresh and decides, so a slip here could miss a good swap but never keep a bad one.
import random
import ./balance { Measure, stated_score }
import ./inventory { Sound }
import ./lineup { Lineup, Pick, Place, unheard }
import ./words { Word }

// Swaps words among open places and spares until no single swap lowers the score, and returns how
// many swaps it made.
pub fn improve(edit lineup: Lineup, measures: [Measure], edit rng: random.Rng) -> Int {
  claim result >= 0
  claim stated_score(measures, lineup.lists) + result <= stated_score(measures, old lineup.lists)
  claim result > 0 or lineup.lists == old lineup.lists
  claim terminates
  claim lineup.lists.size == old lineup.lists.size

  var tally = Tally(lineup, measures), swap_count = 0

  var picks = unheard(lineup.pool, lineup.practiced)
  picks.retain(pick => tally.places[pick].map(place => lineup.is_open(place)) else true)
  var places = picks.filter_map(pick => tally.places[pick])

  // In a fixed order, the words that mend the most would gather at the start of each list.
  rng.shuffle(edit places)
  rng.shuffle(edit picks)

  loop {
    // Each swap takes at least 1 off the score, which is never negative.
    invariant stated_score(measures, lineup.lists) + swap_count
      <= stated_score(measures, old lineup.lists)
    decreases stated_score(measures, old lineup.lists) - swap_count

    count_before = swap_count
    for place in places {
      for incoming in picks {
        outgoing = lineup.at(place)
        if not tally.proposes(place.list, outgoing, incoming) { continue }
        is_swapped = match tally.places[incoming] {
          some(other) => lineup.try_exchange(measures, place, other)
          none => lineup.try_spare(measures, place, incoming)
        }

        if is_swapped {
          tally.record_swap(outgoing, incoming)
          swap_count += 1
        }
      }
    }

    if swap_count == count_before { return swap_count }
  }
}

// Running totals, from which a swap's effect follows without going through the lists.
type Tally {
  words: List<Word>,
  weights: List<Int>,       // by measure
  gaps: List<List<Int>>,    // by word, and then by measure
  totals: List<List<Int>>,  // by list, and then by measure
  places: List<Place?>,     // by word, with none for a spare
  spoken_keys: Set<Text>,
  spoken_sounds: Set<List<Sound>>,
}

fn Tally.new(lineup: Lineup, measures: [Measure]) -> Tally {
  var places = List<Place?>.filled(lineup.pool.size, none)
  for list, picks in lineup.lists {
    for item, pick in picks { places[pick] = Place { list, item } }
  }

  spoken = lineup.lists.flat_map(list => list.map(pick => lineup.pool[pick].word))
  Tally {
    words: lineup.pool.map(recording => recording.word),
    weights: measures.map(measure => Int(measure.weight)),
    gaps: List.filled_by(lineup.pool.size, pick => measures.map(measure => measure.gaps[pick])),
    totals: lineup.lists.map(list => measures.map(measure => list.sum(pick => measure.gaps[pick]))),
    places,
    spoken_keys: Set.of(spoken.map(word => word.key)),
    spoken_sounds: Set.of(spoken.map(word => word.sounds)),
  }
}

fn Tally.proposes(self, list: Size, outgoing: Pick, incoming: Pick) -> Bool {
  @would_gain(list, outgoing, incoming) and not @would_repeat(outgoing, incoming)
}

// Only a spare can bring in a repeat, and it may take the place of the word that it repeats.
fn Tally.would_repeat(self, outgoing: Pick, incoming: Pick) -> Bool {
  if @places[incoming] is not none { return false }
  lost = @words[outgoing]
  gained = @words[incoming]
  (gained.key != lost.key and @spoken_keys.has(gained.key))
    or (gained.sounds != lost.sounds and @spoken_sounds.has(gained.sounds))
}

// When a list's total t moves by d, its square moves by d(2t + d). If another list's total u moves
// back by as much, the two squares together move by 2d(t - u + d).
fn Tally.would_gain(self, list: Size, outgoing: Pick, incoming: Pick) -> Bool {
  (totals, lost, gained) = (@totals[list][..], @gaps[outgoing][..], @gaps[incoming][..])
  var change: i128 = 0
  if @places[incoming] is some(other) {
    if other.list == list { return false }
    other_totals = @totals[other.list]
    for at, weight in @weights {
      step = gained[at] - lost[at]
      change += product(weight * step, totals[at] - other_totals[at] + step)
    }
  } else {
    for at, weight in @weights {
      step = gained[at] - lost[at]
      change += product(weight * step, 2 * totals[at] + step)
    }
  }

  change < 0
}

fn product(a: Int, b: Int) -> i128 { i128(a) * i128(b) }

// `first` was in a list, and `second` may have been a spare.
fn Tally.record_swap(edit self, first: Pick, second: Pick) {
  if @places[second] is none {
    _ = @spoken_keys.swap_remove(@words[first].key)
    _ = @spoken_keys.add(@words[second].key)
    _ = @spoken_sounds.swap_remove(@words[first].sounds)
    _ = @spoken_sounds.add(@words[second].sounds)
  }

  for (outgoing, incoming) in [(first, second), (second, first)] {
    place = @places[outgoing] else continue
    for at in 0..@weights.size {
      @totals[place.list][at] += @gaps[incoming][at] - @gaps[outgoing][at]
    }
  }

  @places.swap(first, second)
}
