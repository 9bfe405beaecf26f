// Makes a study's lists, from the researcher's words to each item's card.
import random
import ./answers { are_even }
import ./balance { Measure, Weights, stated_score }
import ./cards { Card, is_card_for }
import ./earlier { Earlier, Kept, card_at, has_valid_cards }
import ./inventory { Inventory, Sound }
import ./lineup { Count, Lineup, Pick, Place, is_new_at, unheard }
import ./mixing { has_one_reading_each, is_mixed, no_position_fills }
import ./search
import ./words { Recording, Vocabulary, Word }

// A card's choices are lettered from A to Z.
pub type WrongCount = Int where 0 <= it <= 25

pub data Request {
  list_count: Count,
  list_size: Count,
  wrong_count: WrongCount,
  weights: Weights,
  seed: Int,
}

pub fn Request.has_cards(self) -> Bool { @wrong_count > 0 }

// A single wrong choice is as far from the answer as the answer is from it, so it gives no hint.
pub fn Request.counts_mixed_cards(self) -> Bool { @wrong_count > 1 }

pub data Item { recording: Recording, card: Card }

// `lists` has the lineup's recordings, with their cards, in the order in which they're played.
pub type Plan {
  pub readonly request: Request,
  pub readonly lists: List<List<Item>>,
  pub readonly earlier: Earlier?,  // none unless there was a file to keep
  pub readonly lineup: Lineup,
  pub readonly measures: List<Measure>,
  pub readonly without_card: List<Recording>,
  pub readonly dealt_score: i128,
  pub readonly swap_count: Int,
}
  claim @lists.size == @request.list_count
  claim every list in @lists { list.size == @request.list_size }
  claim every list in @lists {
    every item in list {
      item.card.spoken == item.recording.word and item.card.wrong.size == @request.wrong_count
    }
  }

  // Within a list, each letter is the right answer equally often, to within one.
  claim every list in @lists { are_even(answers_of(list), @request.wrong_count + 1) }

  // What's played is what was balanced, and not just another recording of the same word.
  claim @lists.size == @lineup.lists.size
  claim every l, items in @lists {
    are_items_of(items, @lineup.pool, @lineup.lists[l], @request.wrong_count)
  }

  // A kept recording never moves, and a kept card never changes.
  claim if @earlier is some(earlier) {
    every place, kept in earlier.kept {
      place.list < @lists.size
        and place.item < @lists[place.list].size
        and @lists[place.list][place.item].recording == kept.recording
        and (kept.card() is none or kept.card() == @lists[place.list][place.item].card)
    }
  }

  // Each swap that's reported took something off the score, and nothing else changed it.
  claim 0 <= @swap_count <= @dealt_score - stated_score(@measures, @lineup.lists)
  claim @swap_count > 0 or @dealt_score == stated_score(@measures, @lineup.lists)

  // A list is charged for just the mixed cards that it has, once, and at the weight asked for.
  claim @measures.count(measure => measure.kind is :mixed) == Int(@request.wrong_count >= 2)
  claim every measure in @measures {
    measure.kind is not :mixed
      or (measure.weight == @request.weights.mixed and every l, items in @lists {
        balance.stated_gap(measure, @lineup.lists[l]) == balance.gap_unit * mixed_count(items)
      })
  }

  // Nobody hears a word twice, under any spelling.
  claim every l, list in @lists {
    every m, other in @lists {
      every i, a in list {
        every j, b in other {
          (l == m and i == j) or are_unlike(a.recording.word, b.recording.word)
        }
      }
    }
  }

pub spec fn are_unlike(a: Word, b: Word) -> Bool { a.key != b.key and a.sounds != b.sounds }

pub spec fn answers_of(items: [Item]) -> [Size] { items.map(item => item.card.answer) }

spec fn mixed_count(items: [Item]) -> Int {
  items.count(item => is_mixed(item.card.spoken, item.card.wrong))
}

// Whether `word` is one of `words`, and they give its spelling no other pronunciation.
pub spec fn has_one_reading(word: Word, words: [Word]) -> Bool {
  words.has(word) and every other in words { other.key != word.key or other.sounds == word.sounds }
}

// Of `recorded` words, `without_card` can't fill a card, and `available` can be used together.
// `like_practice` are shut out only by the earlier practice.
pub data Shortage {
  recorded: Size,
  without_card: List<Recording>,
  available: Size,
  like_practice: Size,
}

// `earlier` comes from `keep.parse`, for the same words and request.
pub fn Plan.new(
  vocabulary: Vocabulary,
  inventory: Inventory,
  request: Request,
  earlier: Earlier? = none,
) -> Plan {
  spec given = earlier else Earlier {}
  proved require has_valid_cards(
    given.kept,
    cards.unambiguous(vocabulary.words),
    request.wrong_count,
  )

  claim if succeeds {
    result.request == request and identical(result.earlier, earlier)
  }

  // Nobody is tested on a new word that they've practiced, under any spelling.
  claim if succeeds {
    every list, items in result.lists {
      every item, played in items {
        given.kept.has(Place { list, item })
          or every word in given.practiced { are_unlike(played.recording.word, word) }
      }
    }
  }

  // The scoring sheet that's in use stays right for kept items, even where their cards are new.
  claim if succeeds {
    every l, items in result.lists { keeps_answers(items, given.kept, l, request.wrong_count) }
  }

  // The researcher's own recordings are balanced, by their own numbers and the weights asked for.
  claim if succeeds {
    every recording in result.lineup.pool {
      any supplied in vocabulary.recordings { identical(recording, supplied) }
    }
  }

  // No recording goes missing, and one is set aside only if no full card was found for it.
  claim if succeeds {
    result.lineup.pool.size + result.without_card.size == vocabulary.recordings.size
  }

  claim if succeeds {
    every recording in result.without_card {
      not cards.can_fill_card(
        recording.word,
        cards.unambiguous(vocabulary.words),
        request.wrong_count,
      )
    }
  }

  claim if succeeds {
    identical(
      result.measures,
      balance.measures(
        result.lineup.pool,
        recordings_to_match(result.lineup.pool, given.kept, request),
        mixed_cards(
          result.lineup.pool,
          result.lineup.kept,
          given.kept,
          cards.unambiguous(vocabulary.words),
          request,
        ),
        inventory,
        request.weights,
      ),
    )
  }

  // The score to beat is that of the real deal.
  claim if succeeds {
    any Lineup.deal(_, _, _, _, _, _) returned dealt {
      result.dealt_score == stated_score(result.measures, dealt.lists)
    }
  }

  // Each wrong choice is one of the researcher's words, and can only be said in one way.
  claim if succeeds {
    every list in result.lists {
      every item in list {
        every word in item.card.wrong { has_one_reading(word, vocabulary.words) }
      }
    }
  }

  // So nobody who heard the word correctly can take a wrong choice for it, however they read that.
  claim if succeeds {
    every list in result.lists {
      every item in list {
        every word in item.card.wrong {
          every reading in vocabulary.words {
            reading.key != word.key or reading.sounds != item.recording.word.sounds
          }
        }
      }
    }
  }

  candidates = cards.unambiguous(vocabulary.words)
  var pool = List<Recording>(), without_card = List<Recording>()
  for recording in vocabulary.recordings {
    if cards.can_fill_card(recording.word, candidates, request.wrong_count) {
      pool.push(recording)
    } else {
      without_card.push(recording)
    }
  }

  var rng = random.new(request.seed)
  taken = earlier else Earlier {}
  kept = taken.kept
  picks = kept_picks(pool, kept)
  var lineup = Lineup.deal(
    pool,
    request.list_count,
    request.list_size,
    edit rng,
    picks,
    taken.practiced,
  ) catch e {
    fail Shortage {
      recorded: vocabulary.recordings.size,
      without_card,
      available: e.available,
      like_practice: count_like_practice(pool, taken),
    }
  }

  mixed = mixed_cards(lineup.pool, lineup.kept, kept, candidates, request)
  model = recordings_to_match(lineup.pool, kept, request)
  measures = balance.measures(lineup.pool, model, mixed, inventory, request.weights)
  dealt_score = balance.score(measures, lineup.lists)
  swap_count = search.improve(edit lineup, measures, edit rng)
  lists = add_cards(lineup, kept, candidates, request.wrong_count, edit rng)
  prove every measure in measures {
    measure.kind is not :mixed or every l, items in lists {
      balance.stated_gap(measure, lineup.lists[l]) == balance.gap_unit * mixed_count(items)
    }
  } by {
    if measure.kind is :mixed {
      prove every l, items in lists {
        balance.stated_gap(measure, lineup.lists[l]) == balance.gap_unit * mixed_count(items)
      } by {
        gaps_add_up(measure, lineup.lists[l], items)
      }
    }
  }

  Plan { request, lists, earlier, lineup, measures, without_card, dealt_score, swap_count }
}

fn count_like_practice(pool: [Recording], earlier: Earlier) -> Size {
  kept_words = earlier.kept.map((_, item) => item.recording.word)
  unheard(pool, kept_words).size - unheard(pool, kept_words + earlier.practiced).size
}

// The recordings whose means the lists aim at. Open places are matched to the lists that are kept
// whole, and a run that lacks one or the other is matched to the whole pool.
fn recordings_to_match(
  pool: [Recording],
  kept: Map<Place, Kept>,
  request: Request,
) -> List<Recording> {
  var whole = List<Recording>(), has_open_place = false
  for list in 0..request.list_count {
    items = List
      .filled_by(request.list_size, item => Place { list, item })
      .filter_map(place => kept.get(place)?.recording)
    if items.size == request.list_size { whole.append(items) } else { has_open_place = true }
  }

  if has_open_place and not whole.is_empty() { whole } else { pool }
}

fn kept_picks(pool: [Recording], kept: Map<Place, Kept>) -> Map<Place, Pick> {
  claim every place, _ in kept { result.has(place) }
  claim every place, pick in result {
    pick < pool.size and kept.get(place) is some(item) and pool[pick] == item.recording
  }

  var picks = Map<Place, Pick>()
  for place, item in kept {
    picks[place] = pool.find(item.recording) else panic("a kept recording can fill a card")
  }

  picks
}

proof fn gaps_add_up(measure: Measure, picks: [Size], items: [Item]) {
  require picks.size == items.size,
    every at, item in items {
      measure.gaps.get(picks[at])
        == balance.gap_unit * Int(is_mixed(item.card.spoken, item.card.wrong))
    }

  claim balance.stated_gap(measure, picks) == balance.gap_unit * mixed_count(items)

  if items.size > 0 {
    gaps_add_up(measure, picks[..items.size - 1], items[..items.size - 1])
  }
}

// A kept card counts as it is, even if a better one could be made.
spec fn gets_mixed_card(word: Word, kept: Card?, candidates: [Word], wrong_count: Int) -> Bool {
  match kept {
    some(card) => is_mixed(card.spoken, card.wrong)
    none => no_position_fills(word, candidates, wrong_count)
  }
}

// New cards are made after the swaps, so the score has to know beforehand which will be mixed.
fn mixed_cards(
  pool: [Recording],
  picks: Map<Place, Pick>,
  kept: Map<Place, Kept>,
  candidates: [Word],
  request: Request,
) -> List<Bool>? {
  proved require has_one_reading_each(candidates)
  claim (result is not none) == request.counts_mixed_cards()
  claim if result is some(flags) { flags.size == pool.size }

  // A recording is counted by its kept card if it has one, and otherwise by the one that it'll get.
  claim if result is some(flags) {
    every pick, recording in pool {
      has_kept_card = any place, other in picks {
        other == pick and card_at(kept, place) is not none
      }

      if has_kept_card {
        any place, other in picks {
          other == pick
            and card_at(kept, place) is some(card)
            and flags[pick] == is_mixed(card.spoken, card.wrong)
        }
      } else {
        flags[pick] == no_position_fills(recording.word, candidates, request.wrong_count)
      }
    }
  }

  if not request.counts_mixed_cards() { return none }
  var flags =
    cards.need_mixed_cards(pool.map(recording => recording.word), candidates, request.wrong_count)
  for place, pick in picks {
    if card_at(kept, place) is some(card) { flags[pick] = card.mixes_positions() }
  }

  flags
}

// `lineup` was dealt around the items that are `kept`.
fn add_cards(
  lineup: Lineup,
  kept: Map<Place, Kept>,
  candidates: [Word],
  wrong_count: WrongCount,
  edit rng: random.Rng,
) -> List<List<Item>> {
  proved require has_one_reading_each(candidates) and has_valid_cards(kept, candidates, wrong_count)
  proved require every place, item in kept {
    lineup.kept.get(place) is some(pick) and lineup.pool.get(pick) == item.recording
  }

  claim result.size == lineup.lists.size
  claim every l, items in result {
    are_items_of(items, lineup.pool, lineup.lists[l], wrong_count)
  }

  claim every items in result {
    every item in items {
      every word in item.card.wrong { candidates.has(word) }
    }
  }

  claim every l, items in result {
    every at, item in items {
      is_mixed(item.card.spoken, item.card.wrong) == gets_mixed_card(
        item.card.spoken,
        card_at(kept, Place { list: l, item: at }),
        candidates,
        wrong_count,
      )
    }
  }

  claim every l, items in result {
    every at, item in items {
      (card_at(kept, Place { list: l, item: at }) else item.card) == item.card
    }
  }

  claim every items in result { are_even(answers_of(items), wrong_count + 1) }
  claim every l, items in result { keeps_answers(items, kept, l, wrong_count) }

  spoken = Set.of(lineup.lists.flat_map(list => list.map(pick => lineup.pool[pick].word.sounds)))
  var lists = List<List<Item>>()
  for l, list in lineup.lists {
    on_cards = List.filled_by(list.size, item => card_at(kept, Place { list: l, item })?.answer)
    letters =
      answers.deal_to_match(row_answers(kept, l, list.size), on_cards, wrong_count + 1, edit rng)
    items =
      make_items(lineup.pool, l, list, letters, kept, candidates, spoken, wrong_count, edit rng)
    prove answers_of(items) == letters
    prove keeps_answers(items, kept, l, wrong_count)
    lists.push(items)
  }

  lists
}

// The items of list `l`, whose answers are `letters`.
fn make_items(
  pool: [Recording],
  l: Size,
  list: [Pick],
  letters: [Size],
  kept: Map<Place, Kept>,
  candidates: [Word],
  spoken: Set<List<Sound>>,
  wrong_count: WrongCount,
  edit rng: random.Rng,
) -> List<Item> {
  proved require has_one_reading_each(candidates) and letters.size == list.size
  proved require every pick in list { pick < pool.size }
  proved require every at, pick in list {
    if card_at(kept, Place { list: l, item: at }) is some(card) {
      card.answer == letters[at] and is_card_for(card, pool[pick].word, candidates, wrong_count)
    }
  }

  claim are_items_of(result, pool, list, wrong_count)
  claim every at, item in result {
    item.card.answer == letters[at]
      and (card_at(kept, Place { list: l, item: at }) else item.card) == item.card
      and every word in item.card.wrong { candidates.has(word) }
  }

  claim every at, item in result {
    is_mixed(item.card.spoken, item.card.wrong) == gets_mixed_card(
      item.card.spoken,
      card_at(kept, Place { list: l, item: at }),
      candidates,
      wrong_count,
    )
  }

  var items = List<Item>()
  for at, pick in list {
    recording = pool[pick]
    card = card_at(kept, Place { list: l, item: at })
      else Card(recording.word, candidates, spoken, wrong_count, letters[at], edit rng)
    items.push(Item { recording, card })
  }

  items
}

fn row_answers(kept: Map<Place, Kept>, list: Size, list_size: Size) -> List<Size?> {
  List.filled_by(list_size, item => kept.get(Place { list, item })?.answer())
}

// Whether each kept item of this list has its row's answer, unless those answers can't be even.
spec fn keeps_answers(
  items: [Item],
  kept: Map<Place, Kept>,
  list: Size,
  wrong_count: WrongCount,
) -> Bool {
  not answers.can_even_out_answers(row_answers(kept, list, items.size), wrong_count + 1)
    or every at, item in items {
      (kept.get(Place { list, item: at })?.answer() else item.card.answer) == item.card.answer
    }
}

spec fn are_items_of(items: [Item], pool: [Recording], picks: [Size], wrong_count: Int) -> Bool {
  items.size == picks.size and every at, item in items {
    picks[at] < pool.size
      and identical(item.recording, pool[picks[at]])
      and item.card.spoken == item.recording.word
      and item.card.wrong.size == wrong_count
  }
}
