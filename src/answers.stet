// Which letter is right on each of a list's cards. Each is right as often as the others, to within
// one, so a favorite letter helps on no list.
import random
import ./lineup { Count }

spec fn times(answers: [Size], position: Int) -> Int { answers.count(answer => answer == position) }

pub spec fn are_even(answers: [Size], choice_count: Int) -> Bool {
  every a in 0..choice_count {
    every b in 0..choice_count { times(answers, a) <= times(answers, b) + 1 }
  }
}

// Whether a list can be even if its kept cards have each position right this many times. Every
// position gets an equal share, and the items that are left over go to different ones.
pub fn can_even_out(counts: [Int], item_count: Size) -> Bool {
  share = item_count / counts.size
  counts.all(count => count - 1 <= share)
    and counts.count(count => count > share) <= item_count % counts.size
}

// Returns an answer for each item of `kept`, which is none where the card is new. The kept answers
// have to pass `can_even_out`.
pub fn deal(kept: [Size?], choice_count: Count, edit rng: random.Rng) -> List<Size> {
  claim result.size == kept.size and are_even(result, choice_count)
  claim every at, answer in kept { answer is none or answer == result[at] }

  taken = kept.filter_map(answer => answer)
  order = extras_first(taken, kept.size / choice_count, choice_count, edit rng)
  var left = List.filled_by(kept.size, at => order[at % choice_count])
  for answer in taken {
    _ = left.remove(left.find(answer) else panic("the kept answers can be evened out"))
  }

  rng.shuffle(edit left)
  var answers = List<Size>(), next = 0
  for answer in kept {
    if answer is some(position) {
      answers.push(position)
    } else {
      answers.push(left[next])
      next += 1
    }
  }

  answers
}

// Every position once, in the order in which they get an answer beyond their `share`. Those that
// kept cards have already given one come first, and any of the others is as likely to be next.
fn extras_first(
  taken: [Size],
  share: Int,
  choice_count: Count,
  edit rng: random.Rng,
) -> List<Size> {
  var ahead = List<Size>(), others = List<Size>()
  for position in 0..choice_count {
    is_ahead = taken.count(answer => answer == position) > share
    if is_ahead { ahead.push(position) } else { others.push(position) }
  }

  start = rng.below(others.size)
  ahead + others[start..] + others[..start]
}
