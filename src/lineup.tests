import ./samples { Sample, has_repeats, recordings }

type Few = Int where 1 <= it <= 3

test "lists are dealt whenever there are enough words" (
  samples: List<Sample>,
  list_count: Few,
  list_size: Few,
  seed: u8,
) {
  pool = recordings(samples)
  available = distinct.largest_set(pool.map(recording => recording.word)).size
  var rng = random.new(seed)
  lineup = Lineup.deal(pool, list_count, list_size, edit rng) catch e {
    expect e.available == available and available < list_count * list_size
    return
  }

  expect lineup.lists.map(list => list.size) == List.filled(list_count, Size(list_size))
  expect not has_repeats(lineup.lists.flat_map(list => list.map(pick => pool[pick].word)))
}

test "a huge request is refused" {
  var rng = random.new(1)
  expect Lineup.deal([], Int.max_value(), Int.max_value(), edit rng) fails TooFewWords {
    available: 0,
  }
}
