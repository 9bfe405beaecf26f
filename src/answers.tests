import ./samples { are_even_odds }

fn counts_of(answers: [Size], choice_count: Count) -> List<Int> {
  List.filled_by(choice_count, position => answers.count(answer => answer == position))
}

fn is_level(counts: [Int]) -> Bool { counts.all(a => counts.all(b => a <= b + 1)) }

// Tries every answer for every new card.
fn has_even_ending(answers: [Size], new_count: Size, choice_count: Count) -> Bool {
  if new_count == 0 { return is_level(counts_of(answers, choice_count)) }
  List
    .filled_by(choice_count, position => Size(position))
    .any(position => has_even_ending(answers + [position], new_count - 1, choice_count))
}

test "in every short list, answers are evened out around the kept ones just when that can be done" {
  choice_count = Count(each(1..=4))
  var all: List<List<Size?>> = [[]], rng = random.new(1)
  for _ in 0..5 {
    choices = List<Size?>.filled_by(choice_count + 1, n => Size.of(n - 1))
    all = all.flat_map(start => choices.map(choice => start + [choice]))
    for kept in all {
      taken = kept.filter_map(answer => answer)
      is_possible = has_even_ending(taken, kept.size - taken.size, choice_count)
      expect can_even_out_counts(counts_of(taken, choice_count), kept.size) == is_possible
      if not is_possible { continue }

      answers = deal(kept, choice_count, edit rng)
      expect is_level(counts_of(answers, choice_count))
      for at, answer in kept { expect answer is none or answer == answers[at] }
    }
  }
}

expect can_even_out_counts([1], Size.largest())

fn deals(kept: [Size?], choice_count: Count, seed_count: Size) -> List<List<Size>> {
  List.filled_by(seed_count, seed => {
    var rng = random.new(seed)
    deal(kept, choice_count, edit rng)
  })
}

test "beside a kept card, any other letter may get the extra answer" {
  expect are_even_odds(deals([0, none], 4, seed_count: 600), kinds: 3)
}

test "around a kept card, the new answers come in every order equally often" {
  expect are_even_odds(deals([none, 2, none, none], 4, seed_count: 1200), kinds: 6)
}
