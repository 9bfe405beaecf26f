import ./samples { Sample, recordings }
import ./words { Word }

fn three_sounds() -> Inventory { Inventory.parse("sound,frequency\na,3\nb,1\nc,\n") }

fn with_difficulties(difficulties: [F64]) -> List<Recording> {
  difficulties.map(difficulty => {
    Recording { word: Word("a", [0]), file: "a.wav", familiarity: 1.0, difficulty }
  })
}

test "a score that was worked out by hand" {
  pool = [
    Recording { word: Word("aac", [0, 0, 2]), file: "1", familiarity: 5.0, difficulty: -8.0 },
    Recording { word: Word("b", [1]), file: "2", familiarity: 5.0, difficulty: -4.0 },
  ]

  all = measures(pool, pool, none, three_sounds(), Weights { sounds: 2, length: 3, difficulty: 5 })

  // The first word is one deviation easy and one sound long, with half an a too many and half a b
  // too few. The second is as hard and as short, with three quarters of a b in place of an a.
  expect all.map(measure => points(measure.cost([0]))) == [5.0, 0.0, 3.0, 0.5, 0.5]
  expect all.map(measure => points(measure.cost([1]))) == [5.0, 0.0, 3.0, 1.125, 1.125]
  expect points(score(all, [[0], [1]])) == 19.25
  expect points(score(all, [[0, 1]])) == 0.25
}

test "the scale that difficulty was measured on makes no difference" {
  factor = each(1.0, 1e-200, 1e14)
  pool = with_difficulties([1.0 * factor, 2.0 * factor, 3.0 * factor])
  expect measures(pool, pool, none, three_sounds(), Weights {})[0].gaps
    == [-1_224_745, 0, 1_224_745]
}

test "words that are equally hard have no gap, however their mean would round" {
  pool = with_difficulties([0.1, 0.1, 0.1])
  expect measures(pool, pool, none, three_sounds(), Weights {})[0].gaps == [0, 0, 0]
}

fn is_mixed(sample: Sample) -> Bool { sample.letter % 2 == 1 }

// README.md's formula, in floats and from the list's totals.
fn plain_score(pool: [Sample], list: [Sample], weights: Weights) -> F64 {
  heard = list.flat_map(sample => sample.sounds)
  a = F64(heard.count(sound => sound == 0))
  b = F64(heard.count(sound => sound == 1))
  usual_length = F64(pool.sum(sample => sample.sounds.size) * list.size) / F64(pool.size)
  F64(weights.sounds) * ((a - 0.75 * (a + b)).powi(2) + (b - 0.25 * (a + b)).powi(2))
    + F64(weights.length) * (F64(heard.size) - usual_length).powi(2)
    + F64(weights.mixed) * F64(list.count(is_mixed)).powi(2)
    + F64(weights.difficulty) * squared_gap(pool, list, sample => sample.difficulty)
    + F64(weights.familiarity) * squared_gap(pool, list, sample => sample.familiarity)
}

fn squared_gap(pool: [Sample], list: [Sample], value: fn(Sample) -> Int) -> F64 {
  center = F64(pool.sum(sample => value(sample))) / F64(pool.size)
  variance = pool.map(sample => (F64(value(sample)) - center).powi(2)).sum() / F64(pool.size)
  if variance == 0.0 { return 0.0 }
  (F64(list.sum(sample => value(sample))) - center * F64(list.size)).powi(2) / variance
}

test "the score follows README's formula" (
  first: Sample,
  more: List<Sample>,
  spare: List<Sample>,
  weights: Weights,
) {
  list = [first] + more
  pool = list + spare
  recorded = recordings(pool)
  all = measures(recorded, recorded, pool.map(is_mixed), three_sounds(), weights)
  actual = points(list_score(all, List.filled_by(list.size, at => Size(at))))
  expected = plain_score(pool, list, weights)

  // Rounding moves each word's gap by at most half a millionth, on each measure but mixed cards.
  rounding = F64(list.size) * 0.5e-6 * (5.0 * 1000.0).sqrt()
  expect (actual.sqrt() - expected.sqrt()).abs() <= rounding
}
