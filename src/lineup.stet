// Which word is at which place of which list. Only this module can change that.
import random
import ./balance { Measure, list_score, stated_score }
import ./distinct
import ./words { Recording, Word, are_unlike, is_unlike_all }

pub type Count = Int where 1 <= it, "has to be at least 1"

// A recording's position in the pool.
pub type Pick = Size

pub data Place { list: Size, item: Size }

// No more than `available` words can be used together.
pub data TooFewWords { available: Size }

pub type Lineup {
  pub readonly pool: List<Recording>,
  pub readonly list_size: Count,
  pub readonly lists: List<List<Pick>>,
  pub readonly kept: Map<Place, Pick> = Map(),  // Every other place is open.
  pub readonly practiced: List<Word> = [],      // what listeners heard in an earlier run's practice
}
  claim every list in @lists { list.size == @list_size }
  claim every list in @lists {
    every pick in list { pick < @pool.size }
  }

  // A kept recording never moves.
  claim every place, pick in @kept {
    place.list < @lists.size and place.item < @list_size and @lists[place.list][place.item] == pick
  }

  // No two places have the same spelling or the same sounds.
  claim every l, list in @lists {
    every i, pick in list { is_new_at(@pool, @lists, l, i, @pool[pick].word) }
  }

  // No open place has the spelling or the sounds of a word that was practiced.
  claim every l, list in @lists {
    every i, pick in list {
      @kept.has(Place { list: l, item: i }) or is_unlike_all(@pool[pick].word, @practiced)
    }
  }

// The recordings that repeat none of `heard`, in the pool's order.
pub fn unheard(pool: [Recording], heard: [Word]) -> List<Pick> {
  claim every pick in result { pick < pool.size and is_unlike_all(pool[pick].word, heard) }

  keys = Set.of(heard.map(word => word.key))
  sounds = Set.of(heard.map(word => word.sounds))
  var picks = List.filled_by(pool.size, at => Pick(at))
  picks.retain(pick => not keys.has(pool[pick].word.key) and not sounds.has(pool[pick].word.sounds))
  picks
}

// Whether `word` is spelled and sounds unlike the word at every place but item `i` of list `l`.
pub spec fn is_new_at(pool: [Recording], lists: [List<Pick>], l: Int, i: Int, word: Word) -> Bool {
  every m, list in lists {
    every j, pick in list {
      (m == l and j == i) or (pick < pool.size and are_unlike(pool[pick].word, word))
    }
  }
}

fn fits(pool: [Recording], lists: [List<Pick>], place: Place, word: Word) -> Bool {
  claim if result { is_new_at(pool, lists, place.list, place.item, word) }

  for l, list in lists {
    for i, pick in list {
      if not (l == place.list and i == place.item) and pool[pick].word.repeats(word) {
        return false
      }
    }
  }

  true
}

// Deals out the open places at random. No word in `kept` may repeat another.
pub fn Lineup.deal(
  take pool: List<Recording>,
  list_count: Count,
  list_size: Count,
  edit rng: random.Rng,
  kept: Map<Place, Pick> = Map(),
  practiced: [Word] = [],
) -> Lineup {
  require every place, _ in kept { place.list < list_count and place.item < list_size }
  claim if succeeds {
    result.lists.size == list_count and result.list_size == list_size
  }

  claim if succeeds {
    identical(result.pool, old pool)
      and identical(result.kept, kept)
      and result.practiced == practiced
  }

  var order = unheard(pool, kept.map((_, pick) => pool[pick].word) + practiced)

  // Of words that repeat each other, the largest set favors the one that it meets first.
  rng.shuffle(edit order)
  var picks = distinct.largest_among(pool, order)
  available = kept.size + picks.size
  if available / list_count < list_size { fail TooFewWords { available } }

  // Otherwise a word with many takes would tend to come first, and be dealt more often.
  rng.shuffle(edit picks)

  prove every pick in picks {
    pick < pool.size and is_unlike_all(pool[pick].word, practiced)
  }

  lists = lay_out(kept, picks, list_count, list_size)
  for l, list in lists {
    for i, pick in list {
      if not fits(pool, lists, Place { list: l, item: i }, pool[pick].word) {
        panic("no word that's kept or dealt repeats another")
      }
    }
  }

  Lineup { pool, list_size, lists, kept, practiced }
}

// Puts `dealt` in the open places, in order.
fn lay_out(
  kept: Map<Place, Pick>,
  dealt: [Pick],
  list_count: Count,
  list_size: Count,
) -> List<List<Pick>> {
  claim result.size == list_count and every list in result { list.size == list_size }
  claim every l, list in result {
    every i, pick in list { (kept.get(Place { list: l, item: i }) else pick) == pick }
  }

  claim every l, list in result {
    every i, pick in list { kept.has(Place { list: l, item: i }) or dealt.has(pick) }
  }

  var lists = List<List<Pick>>(), next = 0
  for l in 0..list_count {
    var list = List<Pick>()
    for i in 0..list_size {
      if kept.get(Place { list: l, item: i }) is some(pick) {
        list.push(pick)
      } else {
        list.push(dealt[next])
        next += 1
      }
    }

    lists.push(list)
  }

  lists
}

pub fn Lineup.at(self, place: Place) -> Pick { @lists[place.list][place.item] }

pub fn Lineup.is_open(self, place: Place) -> Bool { not @kept.has(place) }

// Swaps two lists' words if neither is kept and that lowers the score, and returns whether it did.
pub fn Lineup.try_exchange(edit self, measures: [Measure], a: Place, b: Place) -> Bool {
  require a.list != b.list
  claim if result {
    stated_score(measures, @lists) < stated_score(measures, old @lists)
  }

  claim result or @lists == old @lists
  claim @lists.size == old @lists.size

  if not @is_open(a) or not @is_open(b) { return false }
  var first = copy @lists[a.list], second = copy @lists[b.list]
  before = list_score(measures, first) + list_score(measures, second)
  swap(edit first[a.item], edit second[b.item])
  if list_score(measures, first) + list_score(measures, second) >= before { return false }

  @lists[a.list] = first
  @lists[b.list] = second
  true
}

// Swaps an open place's word for a spare one if that lowers the score and repeats nothing, and
// returns whether it did.
pub fn Lineup.try_spare(edit self, measures: [Measure], place: Place, spare: Pick) -> Bool {
  claim if result {
    stated_score(measures, @lists) < stated_score(measures, old @lists)
  }

  claim result or @lists == old @lists
  claim @lists.size == old @lists.size

  if not @is_open(place) or not fits(@pool, @lists, place, @pool[spare].word) { return false }
  if @practiced.any(word => word.repeats(@pool[spare].word)) { return false }
  var list = copy @lists[place.list]
  before = list_score(measures, list)
  list[place.item] = spare
  if list_score(measures, list) >= before { return false }

  @lists[place.list] = list
  true
}
