// Which letter is right on each of a list's cards. Each is right as often as the others, to within
// one, so a favorite letter helps on no list.
import random
import ./lineup { Count }

spec fn times(answers: [Size], position: Int) -> Int { answers.count(answer => answer == position) }

pub spec fn are_even(answers: [Size], choice_count: Int) -> Bool {
  every a in 0..choice_count {
    every b in 0..choice_count { times(answers, a) <= times(answers, b) + 1 }
  }
}

// Whether a list can be even if its kept cards have each position right this many times. Every
// position gets an equal share, and the items that are left over go to different ones.
pub fn can_even_out_counts(counts: [Int], item_count: Size) -> Bool {
  share = item_count / counts.size
  counts.all(count => count - 1 <= share)
    and counts.count(count => count > share) <= item_count % counts.size
}

// Whether a list can be even if its items have these answers, or none where any will do.
pub fn can_even_out_answers(given: [Size?], choice_count: Count) -> Bool {
  counts = List.filled_by(choice_count, position => given.count(answer => answer == position))
  can_even_out_counts(counts, given.size)
}

// A scoring sheet that's in use has the answers `on_rows`, so a list keeps them all if it can.
// Otherwise it keeps those `on_cards`, which stay as they're printed.
pub fn deal_to_match(
  on_rows: [Size?],
  on_cards: [Size?],
  choice_count: Count,
  edit rng: random.Rng,
) -> List<Size> {
  proved require on_rows.size == on_cards.size
  proved require every at, answer in on_cards { answer is none or answer == on_rows[at] }
  claim result.size == on_cards.size and are_even(result, choice_count)
  claim every at, answer in on_cards { answer is none or answer == result[at] }
  claim if can_even_out_answers(on_rows, choice_count) {
    every at, answer in on_rows { answer is none or answer == result[at] }
  }

  kept = if can_even_out_answers(on_rows, choice_count) { on_rows } else { on_cards }
  deal(kept, choice_count, edit rng)
}

// Returns an answer for each item of `kept`, which is none where any will do. The kept answers
// have to pass `can_even_out_answers`.
pub fn deal(kept: [Size?], choice_count: Count, edit rng: random.Rng) -> List<Size> {
  claim result.size == kept.size and are_even(result, choice_count)
  claim every at, answer in kept { answer is none or answer == result[at] }

  even = in_turns(extras_first(kept, choice_count, edit rng), kept.size)

  // The kept answers sit out the shuffle, and then go back in at their own places.
  var answers = copy even
  for at, answer in kept {
    invariant answers.size + kept_count(kept[..at]) == kept.size
    invariant every a in 0..choice_count {
      times(answers, a) + times_kept(kept[..at], a) == times(even, a)
    }

    position = answer else continue
    _ = answers.remove(answers.find(position) else panic("the kept answers can be evened out"))
  }

  rng.shuffle(edit answers)
  for at, answer in kept {
    invariant answers.size + kept_count(kept) == kept.size + kept_count(kept[..at])
    invariant every a in 0..choice_count {
      times(answers, a) + times_kept(kept, a) == times(even, a) + times_kept(kept[..at], a)
    }

    invariant every done in 0..at {
      kept[done] is none or (done < answers.size and kept[done] == answers[done])
    }

    if answer is some(position) { answers.insert(at, position) }
  }

  answers
}

spec fn kept_count(kept: [Size?]) -> Int { kept.count(answer => answer is not none) }

spec fn times_kept(kept: [Size?], position: Int) -> Int {
  kept.count(answer => answer is some(letter) and letter == position)
}

fn in_turns(order: [Size], item_count: Size) -> List<Size> {
  proved require order.size > 0 and every a in 0..order.size { times(order, a) == 1 }
  claim result.size == item_count and are_even(result, order.size)

  answers = List.filled_by(item_count, at => order[at % order.size])
  proof counts_in_turns(answers, order)
  answers
}

// A position has come up once for each whole round, and again if the last round has reached it.
proof fn counts_in_turns(answers: [Size], order: [Size]) {
  require order.size > 0, every a in 0..order.size { times(order, a) == 1 }
  require every at, answer in answers { answer == order[at % order.size] }
  claim every a in 0..order.size {
    times(answers, a) == answers.size / order.size + times(order[..answers.size % order.size], a)
  }

  if answers.size > 0 { counts_in_turns(answers[..answers.size - 1], order) }
}

// Every position once, in the order in which they get an answer beyond their share. Those that
// kept answers have already given one come first, and any of the others is as likely to be next.
fn extras_first(kept: [Size?], choice_count: Count, edit rng: random.Rng) -> List<Size> {
  claim result.size == choice_count and every a in 0..choice_count { times(result, a) == 1 }

  var ahead = List<Size>(), others = List<Size>()
  for position in 0..choice_count {
    invariant ahead.size + others.size == position
    invariant every a in 0..choice_count { times(ahead, a) + times(others, a) == Int(a < position) }

    is_ahead = kept.count(answer => answer == position) > kept.size / choice_count
    if is_ahead { ahead.push(position) } else { others.push(position) }
  }

  start = rng.below(others.size)
  ahead + others[start..] + others[..start]
}
