// Which word is at which place of which list. Only this module can change that.
import random
import ./balance { Measure, list_score, stated_score }
import ./distinct
import ./words { Recording, Word }

pub type Count = Int where 1 <= it, "has to be at least 1"

// A recording's position in the pool.
pub type Pick = Size

pub data Place { list: Size, item: Size }

// No more than `available` words can be used together.
pub data TooFewWords { available: Size }

pub type Lineup {
  pub readonly pool: List<Recording>,
  pub readonly list_size: Count,
  pub readonly lists: List<List<Pick>>,
}
  claim every list in @lists { list.size == @list_size }
  claim every list in @lists {
    every pick in list { pick < @pool.size }
  }

  // No two places have the same spelling or the same sounds.
  claim every l, list in @lists {
    every i, pick in list { is_new_at(@pool, @lists, l, i, @pool[pick].word) }
  }

// Whether `word` is spelled and sounds unlike the word at every place but item `i` of list `l`.
pub spec fn is_new_at(pool: [Recording], lists: [List<Pick>], l: Int, i: Int, word: Word) -> Bool {
  every m, list in lists {
    every j, pick in list {
      (m == l and j == i)
        or (pick < pool.size
          and pool[pick].word.key != word.key
          and pool[pick].word.sounds != word.sounds)
    }
  }
}

fn fits(pool: [Recording], lists: [List<Pick>], place: Place, word: Word) -> Bool {
  claim if result { is_new_at(pool, lists, place.list, place.item, word) }

  for l, list in lists {
    for i, pick in list {
      if not (l == place.list and i == place.item) and pool[pick].word.repeats(word) {
        return false
      }
    }
  }

  true
}

// Deals out lists at random.
pub fn Lineup.deal(
  take pool: List<Recording>,
  list_count: Count,
  list_size: Count,
  edit rng: random.Rng,
) -> Lineup {
  claim if succeeds {
    result.lists.size == list_count and result.list_size == list_size
  }

  claim if succeeds { identical(result.pool, old pool) }

  // Of words that repeat each other, the largest set favors the one that it meets first.
  var order = List.filled_by(pool.size, at => Pick(at))
  rng.shuffle(edit order)
  var picks = distinct.largest_set(order.map(pick => pool[pick].word)).map(at => order[at])
  if picks.size / list_count < list_size { fail TooFewWords { available: picks.size } }

  // Otherwise a word with many takes would tend to come first, and be dealt more often.
  rng.shuffle(edit picks)

  lists = List.filled_by(list_count, l => List.filled_by(list_size, i => picks[l * list_size + i]))
  for l, list in lists {
    for i, pick in list {
      if not fits(pool, lists, Place { list: l, item: i }, pool[pick].word) {
        panic("no word of a distinct set repeats another")
      }
    }
  }

  Lineup { pool, list_size, lists }
}

pub fn Lineup.at(self, place: Place) -> Pick { @lists[place.list][place.item] }

// Swaps two lists' words if that lowers the score, and returns whether it did.
pub fn Lineup.try_exchange(edit self, measures: [Measure], a: Place, b: Place) -> Bool {
  require a.list != b.list
  claim if result {
    stated_score(measures, @lists) < stated_score(measures, old @lists)
  }

  claim result or @lists == old @lists
  claim @lists.size == old @lists.size

  var first = copy @lists[a.list], second = copy @lists[b.list]
  before = list_score(measures, first) + list_score(measures, second)
  swap(edit first[a.item], edit second[b.item])
  if list_score(measures, first) + list_score(measures, second) >= before { return false }

  @lists[a.list] = first
  @lists[b.list] = second
  true
}

// Swaps a list's word for a spare one if that lowers the score and repeats nothing, and returns
// whether it did.
pub fn Lineup.try_spare(edit self, measures: [Measure], place: Place, spare: Pick) -> Bool {
  claim if result {
    stated_score(measures, @lists) < stated_score(measures, old @lists)
  }

  claim result or @lists == old @lists
  claim @lists.size == old @lists.size

  if not fits(@pool, @lists, place, @pool[spare].word) { return false }
  var list = copy @lists[place.list]
  before = list_score(measures, list)
  list[place.item] = spare
  if list_score(measures, list) >= before { return false }

  @lists[place.list] = list
  true
}
