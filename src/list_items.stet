// Gives each place of a finished lineup its card, which is either kept or new.
import random
import ./answers { are_even }
import ./balance { Measure }
import ./cards { Card, is_card_for }
import ./earlier { Kept, card_at, has_valid_cards }
import ./inventory { Sound }
import ./lineup { Lineup, Pick, Place }
import ./mixing { has_one_reading_each, is_mixed, no_position_fills }
import ./request { Request, WrongCount }
import ./words { Recording, Word }

pub data Item { recording: Recording, card: Card }

// `lineup` was dealt around the items that are `kept`.
pub fn add_cards(
  lineup: Lineup,
  kept: Map<Place, Kept>,
  candidates: [Word],
  wrong_count: WrongCount,
  edit rng: random.Rng,
) -> List<List<Item>> {
  proved require has_one_reading_each(candidates) and has_valid_cards(kept, candidates, wrong_count)
  proved require every place, item in kept {
    lineup.kept.get(place) is some(pick) and lineup.pool.get(pick) == item.recording
  }

  claim result.size == lineup.lists.size
  claim every l, items in result {
    are_items_of(items, lineup.pool, lineup.lists[l], wrong_count)
  }

  claim every items in result {
    every item in items {
      every word in item.card.wrong { candidates.has(word) }
    }
  }

  claim every l, items in result {
    every at, item in items {
      is_mixed(item.card.spoken, item.card.wrong) == gets_mixed_card(
        item.card.spoken,
        card_at(kept, Place { list: l, item: at }),
        candidates,
        wrong_count,
      )
    }
  }

  claim every l, items in result {
    every at, item in items {
      (card_at(kept, Place { list: l, item: at }) else item.card) == item.card
    }
  }

  claim every items in result { are_even(answers_of(items), wrong_count + 1) }
  claim every l, items in result { keeps_answers(items, kept, l, wrong_count) }

  spoken = Set.of(lineup.lists.flat_map(list => list.map(pick => lineup.pool[pick].word.sounds)))
  var lists = List<List<Item>>()
  for l, list in lineup.lists {
    on_cards = List.filled_by(list.size, item => card_at(kept, Place { list: l, item })?.answer)
    letters =
      answers.deal_to_match(row_answers(kept, l, list.size), on_cards, wrong_count + 1, edit rng)
    items =
      make_items(lineup.pool, l, list, letters, kept, candidates, spoken, wrong_count, edit rng)
    prove answers_of(items) == letters
    prove keeps_answers(items, kept, l, wrong_count)
    lists.push(items)
  }

  lists
}

// The items of list `l`, whose answers are `letters`.
fn make_items(
  pool: [Recording],
  l: Size,
  list: [Pick],
  letters: [Size],
  kept: Map<Place, Kept>,
  candidates: [Word],
  spoken: Set<List<Sound>>,
  wrong_count: WrongCount,
  edit rng: random.Rng,
) -> List<Item> {
  proved require has_one_reading_each(candidates) and letters.size == list.size
  proved require every pick in list { pick < pool.size }
  proved require every at, pick in list {
    if card_at(kept, Place { list: l, item: at }) is some(card) {
      card.answer == letters[at] and is_card_for(card, pool[pick].word, candidates, wrong_count)
    }
  }

  claim are_items_of(result, pool, list, wrong_count)
  claim every at, item in result {
    item.card.answer == letters[at]
      and (card_at(kept, Place { list: l, item: at }) else item.card) == item.card
      and every word in item.card.wrong { candidates.has(word) }
  }

  claim every at, item in result {
    is_mixed(item.card.spoken, item.card.wrong) == gets_mixed_card(
      item.card.spoken,
      card_at(kept, Place { list: l, item: at }),
      candidates,
      wrong_count,
    )
  }

  var items = List<Item>()
  for at, pick in list {
    recording = pool[pick]
    card = card_at(kept, Place { list: l, item: at })
      else Card(recording.word, candidates, spoken, wrong_count, letters[at], edit rng)
    items.push(Item { recording, card })
  }

  items
}

fn row_answers(kept: Map<Place, Kept>, list: Size, list_size: Size) -> List<Size?> {
  List.filled_by(list_size, item => kept.get(Place { list, item })?.answer())
}

// New cards are made after the swaps, so the score has to know beforehand which will be mixed.
pub fn mixed_cards(
  pool: [Recording],
  picks: Map<Place, Pick>,
  kept: Map<Place, Kept>,
  candidates: [Word],
  request: Request,
) -> List<Bool>? {
  proved require has_one_reading_each(candidates)
  claim (result is not none) == request.counts_mixed_cards()
  claim if result is some(flags) { flags.size == pool.size }

  // A recording is counted by its kept card if it has one, and otherwise by the one that it'll get.
  claim if result is some(flags) {
    every pick, recording in pool {
      has_kept_card = any place, other in picks {
        other == pick and card_at(kept, place) is not none
      }

      if has_kept_card {
        any place, other in picks {
          other == pick
            and card_at(kept, place) is some(card)
            and flags[pick] == is_mixed(card.spoken, card.wrong)
        }
      } else {
        flags[pick] == no_position_fills(recording.word, candidates, request.wrong_count)
      }
    }
  }

  if not request.counts_mixed_cards() { return none }
  var flags =
    cards.need_mixed_cards(pool.map(recording => recording.word), candidates, request.wrong_count)
  for place, pick in picks {
    if card_at(kept, place) is some(card) { flags[pick] = card.mixes_positions() }
  }

  flags
}

pub spec fn answers_of(items: [Item]) -> [Size] { items.map(item => item.card.answer) }

pub spec fn mixed_count(items: [Item]) -> Int {
  items.count(item => is_mixed(item.card.spoken, item.card.wrong))
}

// A kept card counts as it is, even if a better one could be made.
spec fn gets_mixed_card(word: Word, kept: Card?, candidates: [Word], wrong_count: Int) -> Bool {
  match kept {
    some(card) => is_mixed(card.spoken, card.wrong)
    none => no_position_fills(word, candidates, wrong_count)
  }
}

// Whether each kept item of this list has its row's answer, unless those answers can't be even.
pub spec fn keeps_answers(
  items: [Item],
  kept: Map<Place, Kept>,
  list: Size,
  wrong_count: WrongCount,
) -> Bool {
  not answers.can_even_out_answers(row_answers(kept, list, items.size), wrong_count + 1)
    or every at, item in items {
      (kept.get(Place { list, item: at })?.answer() else item.card.answer) == item.card.answer
    }
}

pub spec fn are_items_of(
  items: [Item],
  pool: [Recording],
  picks: [Size],
  wrong_count: Int,
) -> Bool {
  items.size == picks.size and every at, item in items {
    picks[at] < pool.size
      and identical(item.recording, pool[picks[at]])
      and item.card.spoken == item.recording.word
      and item.card.wrong.size == wrong_count
  }
}

// `mixed_cards` is right about every place, wherever the swaps have left the open ones.
pub proof fn flags_fit_places(
  lineup: Lineup,
  kept: Map<Place, Kept>,
  candidates: [Word],
  request: Request,
) {
  require has_one_reading_each(candidates) and every place, _ in kept { lineup.kept.has(place) }
  claim if mixed_cards(lineup.pool, lineup.kept, kept, candidates, request) is some(flags) {
    every l, list in lineup.lists {
      every at, pick in list {
        card = card_at(kept, Place { list: l, item: at })
        flags[pick]
          == gets_mixed_card(lineup.pool[pick].word, card, candidates, request.wrong_count)
      }
    }
  }

  // No recording is at two places, so none is counted by another place's card.
  prove every place, pick in lineup.kept {
    every l, list in lineup.lists {
      every at, other in list { other != pick or place == Place { list: l, item: at } }
    }
  }
}

// If each item's gap says whether its card is mixed, a list's gap counts its mixed cards.
pub proof fn mixed_cards_add_up(measures: [Measure], picks: [List<Size>], lists: [List<Item>]) {
  require picks.size == lists.size
  require every measure in measures {
    measure.kind is not :mixed or every l, items in lists { marks_mixed(measure, picks[l], items) }
  }

  claim every measure in measures {
    measure.kind is not :mixed or every l, items in lists {
      balance.stated_gap(measure, picks[l]) == balance.gap_unit * mixed_count(items)
    }
  }
}

spec fn marks_mixed(measure: Measure, picks: [Size], items: [Item]) -> Bool {
  picks.size == items.size and every at, item in items {
    measure.gaps.get(picks[at])
      == balance.gap_unit * Int(is_mixed(item.card.spoken, item.card.wrong))
  }
}
