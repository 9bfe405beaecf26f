// A few words to learn the task on, which are picked from the spares once the lists are finished.
import random
import ./answers { are_even }
import ./cards { Card }
import ./distinct
import ./lineup { Pick, TooFewWords, unheard }
import ./list_items { Item, answers_of }
import ./plan { Plan, has_one_reading }
import ./words { Recording, Vocabulary, Word, are_unlike, is_unlike_all }

// Returns the practice's items in playing order. `plan` was made from `vocabulary`.
pub fn items(plan: Plan, vocabulary: Vocabulary, count: Int) -> List<Item> {
  require count >= 0
  claim count > 0 or succeeds
  claim if succeeds { result.size == count }

  // Each item is a recording that could have been dealt, with a full card of the researcher's
  // words.
  claim if succeeds {
    every item in result {
      (any recording in plan.lineup.pool { identical(item.recording, recording) })
        and item.card.spoken == item.recording.word
        and item.card.wrong.size == plan.request.wrong_count
        and every word in item.card.wrong { has_one_reading(word, vocabulary.words) }
    }
  }

  claim if succeeds { are_even(answers_of(result), plan.request.wrong_count + 1) }

  // No word is more familiar than one that's played before it.
  claim if succeeds {
    every i, item in result {
      every j in 0..i {
        not (item.recording.familiarity > result[j].recording.familiarity)
      }
    }
  }

  // Nobody practices a word that they'll be tested on, or hears one twice, under any spelling.
  claim if succeeds {
    every item in result {
      every list in plan.lists {
        every other in list { are_unlike(item.recording.word, other.recording.word) }
      }
    }
  }

  claim if succeeds {
    every i, item in result {
      every j in 0..i { are_unlike(item.recording.word, result[j].recording.word) }
    }
  }

  if count == 0 { return [] }
  pool = plan.lineup.pool
  listed = plan.lists.flat_map(list => list.map(item => item.recording.word))
  picks = choose(pool, listed, count)

  candidates = cards.unambiguous(vocabulary.words)
  spoken = Set.of(listed.map(word => word.sounds) + picks.map(pick => pool[pick].word.sounds))
  wrong_count = plan.request.wrong_count
  var rng = rng_for(plan.lineup.lists), made = List<Item>()
  letters = answers.deal(List<Size?>.filled(count, none), wrong_count + 1, edit rng)
  for at, pick in picks {
    invariant made.size == at and every i, item in made {
      identical(item.recording, pool[picks[i]]) and item.card.answer == letters[i]
    }

    card = Card(pool[pick].word, candidates, spoken, wrong_count, letters[at], edit rng)
    made.push(Item { recording: pool[pick], card })
  }

  made
}

// Keeping a run's own items.csv has to give the same cards whatever the seed, and the practice's
// aren't read from that file. So they're drawn from the lists, which are.
fn rng_for(lists: [List<Pick>]) -> random.Rng {
  var seed: u64 = 0
  for list in lists {
    for pick in list { seed = random.stream(seed, pick).next() }
  }

  random.new(seed)
}

// Returns the `count` most familiar recordings that repeat neither the lists' words nor each other,
// from the highest down. `listed` has the lists' words.
fn choose(pool: [Recording], listed: [Word], count: Int) -> List<Pick> {
  require count >= 0
  claim if succeeds { result.size == count }
  claim if succeeds { are_unlike_listed(pool, result, listed) }
  claim if succeeds { are_all_unlike(pool, result) and are_in_order(pool, result) }

  var left = unheard(pool, listed)

  // The sort is stable, so a tie goes to the earlier row.
  left.sort_by(pick => -pool[pick].familiarity)

  // One word can shut out two, as `distinct` explains. So it's taken only if the practice can still
  // be filled, and `reserve` always holds enough of `left` to do that without a repeat.
  var chosen = List<Pick>(), reserve = distinct.largest_among(pool, left)
  if reserve.size < count { fail TooFewWords { available: reserve.size } }

  while chosen.size < count {
    invariant are_unlike_listed(pool, chosen, listed) and are_unlike_listed(pool, left, listed)
    invariant are_all_unlike(pool, chosen)  // since no word in `left` repeats a chosen one
    invariant are_in_order(pool, chosen) and are_in_order(pool, left)
    invariant every pick in left {
      every earlier in chosen {
        are_unlike(pool[pick].word, pool[earlier].word)
          and not (pool[pick].familiarity > pool[earlier].familiarity)
      }
    }

    next = left.remove(0)
    needed = count - chosen.size - 1
    rest = unlike(pool, left, next)
    var rest_reserve = unlike(pool, reserve, next)
    if rest_reserve.size < needed { rest_reserve = distinct.largest_among(pool, rest) }
    if rest_reserve.size < needed { continue }

    chosen.push(next)
    left = rest
    reserve = rest_reserve
  }

  chosen
}

spec fn are_unlike_listed(pool: [Recording], picks: [Pick], listed: [Word]) -> Bool {
  every pick in picks { pick < pool.size and is_unlike_all(pool[pick].word, listed) }
}

spec fn are_all_unlike(pool: [Recording], picks: [Pick]) -> Bool {
  every i, pick in picks {
    every j in 0..i { are_unlike(pool[pick].word, pool[picks[j]].word) }
  }
}

spec fn are_in_order(pool: [Recording], picks: [Pick]) -> Bool {
  every i, pick in picks {
    every j in 0..i { not (pool[pick].familiarity > pool[picks[j]].familiarity) }
  }
}

fn unlike(pool: [Recording], picks: [Pick], other: Pick) -> List<Pick> {
  picks.filter(pick => not pool[pick].word.repeats(pool[other].word))
}
