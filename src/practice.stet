// A few words to learn the task on, which are picked from the spares once the lists are finished.
import random
import ./answers
import ./cards { Card }
import ./distinct
import ./lineup { Pick, TooFewWords }
import ./plan { Item, Plan }
import ./words { Recording, Vocabulary, Word }

// Returns the practice's items in playing order. `plan` was made from `vocabulary`.
pub fn items(plan: Plan, vocabulary: Vocabulary, count: Int) -> List<Item> {
  if count == 0 { return [] }
  pool = plan.lineup.pool
  listed = plan.lists.flat_map(list => list.map(item => item.recording.word))
  picks = choose(pool, listed, count)

  candidates = cards.unambiguous(vocabulary.words)
  spoken = Set.of(listed.map(word => word.sounds) + picks.map(pick => pool[pick].word.sounds))
  wrong_count = plan.request.wrong_count
  var rng = rng_for(plan.lineup.lists), result = List<Item>()
  letters = answers.deal(List<Size?>.filled(count, none), wrong_count + 1, edit rng)
  for at, pick in picks {
    card = Card(pool[pick].word, candidates, spoken, wrong_count, letters[at], edit rng)
    result.push(Item { recording: pool[pick], card })
  }

  result
}

// Keeping a run's own items.csv has to give the same cards whatever the seed, and that file doesn't
// have the practice's. So they're drawn from what it does have.
fn rng_for(lists: [List<Pick>]) -> random.Rng {
  var seed: u64 = 0
  for list in lists {
    for pick in list { seed = random.stream(seed, pick).next() }
  }

  random.new(seed)
}

// Returns the `count` most familiar recordings that repeat neither the lists' words nor each other,
// from the highest down. `listed` has the lists' words.
fn choose(pool: [Recording], listed: [Word], count: Int) -> List<Pick> {
  listed_keys = Set.of(listed.map(word => word.key))
  listed_sounds = Set.of(listed.map(word => word.sounds))
  var left = List.filled_by(pool.size, at => Pick(at))
  left.retain(pick => {
    not listed_keys.has(pool[pick].word.key) and not listed_sounds.has(pool[pick].word.sounds)
  })

  // The sort is stable, so a tie goes to the earlier row.
  left.sort_by(pick => -pool[pick].familiarity)

  // One word can shut out two, as `distinct` explains. So it's taken only if the practice can still
  // be filled, and `reserve` always holds enough of `left` to do that without a repeat.
  var chosen = List<Pick>(), reserve = largest_set(pool, left)
  if reserve.size < count { fail TooFewWords { available: reserve.size } }

  while chosen.size < count {
    next = left.remove(0)
    needed = count - chosen.size - 1
    rest = unlike(pool, left, next)
    var rest_reserve = unlike(pool, reserve, next)
    if rest_reserve.size < needed { rest_reserve = largest_set(pool, rest) }
    if rest_reserve.size < needed { continue }

    chosen.push(next)
    left = rest
    reserve = rest_reserve
  }

  chosen
}

fn unlike(pool: [Recording], picks: [Pick], other: Pick) -> List<Pick> {
  picks.filter(pick => not pool[pick].word.repeats(pool[other].word))
}

fn largest_set(pool: [Recording], picks: [Pick]) -> List<Pick> {
  distinct.largest_set(picks.map(pick => pool[pick].word)).map(at => picks[at])
}
