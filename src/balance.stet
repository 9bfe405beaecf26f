// The balance score, which README.md states. Lower is better, and 0 is a perfect match.
import ./inventory { Inventory, Sound }
import ./words { Recording }

// A word's gap is a whole number of millionths, so that scores are added and compared exactly.
pub const gap_unit = 1_000_000

pub type Weight = Int where 0 <= it <= 1000

pub data Weights {
  sounds: Weight = 1,
  length: Weight = 1,
  difficulty: Weight = 1,
  familiarity: Weight = 1,
  mixed: Weight = 1,
}

pub type Kind = sound(Sound) | length | difficulty | familiarity | mixed

// One thing to match. Each list here has an item for each word of the pool: how much the word has,
// how much it would have if it were on target, and the gap between those. `step` is the difference
// that counts as a gap of 1, or 0 if no word differs from the others.
pub data Measure {
  kind: Kind,
  weight: Weight,
  step: F64 = 1.0,
  amounts: List<F64>,
  targets: List<F64>,
  gaps: List<Int>,
}

// `mixed` says which of the pool's words have mixed cards, or is none if that isn't a measure.
// Difficulty, familiarity and length aim at the means of `model`.
pub fn measures(
  pool: [Recording],
  model: [Recording],
  mixed: List<Bool>?,
  inventory: Inventory,
  weights: Weights,
) -> List<Measure> {
  claim result.count(measure => measure.kind is :mixed) == Int(mixed is not none)
  claim every measure in result {
    if measure.kind is :mixed and mixed is some(flags) {
      measure.weight == weights.mixed
        and measure.gaps == flags.map(is_mixed => gap_unit * Int(is_mixed))
    }
  }

  lengths = pool.map(recording => F64(recording.word.sounds.size))
  usual_length = mean(model.map(recording => F64(recording.word.sounds.size)))
  var all: List<Measure> = [
    standardized(:difficulty, weights.difficulty, pool, model, recording => recording.difficulty),
    standardized(
      :familiarity,
      weights.familiarity,
      pool,
      model,
      recording => recording.familiarity,
    ),
    measure(:length, weights.length, lengths, List.filled(pool.size, usual_length), 1.0),
  ]

  if mixed is some(flags) { all.push(mixed_measure(weights.mixed, flags)) }

  matched_counts = pool.map(recording => {
    F64(recording.word.sounds.count(sound => inventory.targets[sound].share is not none))
  })

  for sound, target in inventory.targets {
    share = target.share else continue
    counts = pool.map(recording => F64(recording.word.sounds.count(other => other == sound)))
    all.push(
      measure(:sound(sound), weights.sounds, counts, matched_counts.map(n => n * share), 1.0)
    )
  }

  all
}

// The target is 0, so each mixed card adds a whole gap.
fn mixed_measure(weight: Weight, flags: [Bool]) -> Measure {
  Measure {
    kind: :mixed,
    weight,
    amounts: flags.map(is_mixed => F64(Int(is_mixed))),
    targets: List.filled(flags.size, 0.0),
    gaps: flags.map(is_mixed => gap_unit * Int(is_mixed)),
  }
}

// Counts gaps in the pool's standard deviations, so that the researcher's scale doesn't matter.
fn standardized(
  kind: Kind,
  weight: Weight,
  pool: [Recording],
  model: [Recording],
  value: fn(Recording) -> F64,
) -> Measure {
  amounts = pool.map(value)
  measure(kind, weight, amounts, List.filled(pool.size, mean(model.map(value))), deviation(amounts))
}

fn measure(kind: Kind, weight: Weight, amounts: [F64], targets: [F64], step: F64) -> Measure {
  gaps = List.filled_by(amounts.size, at => {
    if step == 0.0 { return 0 }
    ((amounts[at] - targets[at]) / step * F64(gap_unit)).round().to_int()
      else panic("a gap is at most the size of a word or of the pool")
  })

  Measure { kind, weight, step, amounts, targets, gaps }
}

// Starts from the first value, so that equal values have exactly that mean.
fn mean(values: [F64]) -> F64 {
  first = values.first() else panic("there are words to deal")
  first + values.map(value => value - first).sum() / F64(values.size)
}

// Scales the values before it squares them, so that tiny ones don't vanish.
fn deviation(values: [F64]) -> F64 {
  center = mean(values)
  widest = values.map(value => (value - center).abs()).max() else panic("there are words to deal")
  if widest == 0.0 { return 0.0 }
  widest * mean(values.map(value => ((value - center) / widest).powi(2))).sqrt()
}

// The score as it's stated: over every list and measure, the weight times the squared total gap.
pub spec fn stated_score(measures: [Measure], lists: [List<Size>]) -> Int {
  claim result >= 0

  lists.sum(list => stated_list_score(measures, list))
}

pub spec fn stated_list_score(measures: [Measure], list: [Size]) -> Int {
  measures.sum(measure => stated_cost(measure, list))
}

pub spec fn stated_cost(measure: Measure, list: [Size]) -> Int {
  gap = stated_gap(measure, list)
  measure.weight * gap * gap
}

pub spec fn stated_gap(measure: Measure, list: [Size]) -> Int {
  list.sum(pick => measure.gaps.get(pick) else 0)
}

// This measure's part of a list's score.
pub fn Measure.cost(self, list: [Size]) -> i128 {
  claim result == stated_cost(self, list)

  var gap: i128 = 0
  for pick in list { gap += @gaps[pick] }
  i128(@weight) * gap * gap
}

pub fn list_score(measures: [Measure], list: [Size]) -> i128 {
  claim result == stated_list_score(measures, list)

  var total: i128 = 0
  for measure in measures { total += measure.cost(list) }
  total
}

pub fn score(measures: [Measure], lists: [List<Size>]) -> i128 {
  claim result == stated_score(measures, lists)

  var total: i128 = 0
  for list in lists { total += list_score(measures, list) }
  total
}

// Converts a score from squared millionths to the unit that people see.
pub fn points(score: i128) -> F64 { F64(score) / F64(gap_unit * gap_unit) }
