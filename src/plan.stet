// Makes a study's lists, from the researcher's words to each item's card.
import random
import ./answers { are_even }
import ./balance { Measure, stated_score }
import ./cards
import ./earlier { Earlier, Kept, has_valid_cards }
import ./inventory { Inventory }
import ./lineup { Lineup, Pick, Place, unheard }
import ./list_items { Item, answers_of, are_items_of, keeps_answers, mixed_count }
import ./mixing { has_one_reading_each }
import ./request { Request, WrongCount }
import ./search
import ./words { Recording, Vocabulary, Word, are_unlike, is_unlike_all }

// `lists` has the lineup's recordings, with their cards, in the order in which they're played.
pub type Plan {
  pub readonly request: Request,
  pub readonly lists: List<List<Item>>,
  pub readonly earlier: Earlier?,  // none unless there was a file to keep
  pub readonly lineup: Lineup,
  pub readonly measures: List<Measure>,
  pub readonly without_card: List<Recording>,
  pub readonly dealt_score: i128,
  pub readonly swap_count: Int,
}
  claim @lists.size == @request.list_count
  claim every list in @lists { list.size == @request.list_size }
  claim every list in @lists {
    every item in list {
      item.card.spoken == item.recording.word and item.card.wrong.size == @request.wrong_count
    }
  }

  // Within a list, each letter is the right answer equally often, to within one.
  claim every list in @lists { are_even(answers_of(list), @request.wrong_count + 1) }

  // What's played is what was balanced, and not just another recording of the same word.
  claim @lists.size == @lineup.lists.size
  claim every l, items in @lists {
    are_items_of(items, @lineup.pool, @lineup.lists[l], @request.wrong_count)
  }

  // A kept recording never moves, and a kept card never changes.
  claim if @earlier is some(earlier) {
    every place, kept in earlier.kept {
      place.list < @lists.size
        and place.item < @lists[place.list].size
        and @lists[place.list][place.item].recording == kept.recording
        and (kept.card() is none or kept.card() == @lists[place.list][place.item].card)
    }
  }

  // Each swap that's reported took something off the score, and nothing else changed it.
  claim 0 <= @swap_count <= @dealt_score - stated_score(@measures, @lineup.lists)
  claim @swap_count > 0 or @dealt_score == stated_score(@measures, @lineup.lists)

  // A list is charged for just the mixed cards that it has, once, and at the weight asked for.
  claim @measures.count(measure => measure.kind is :mixed) == Int(@request.wrong_count >= 2)
  claim every measure in @measures {
    measure.kind is not :mixed
      or (measure.weight == @request.weights.mixed and every l, items in @lists {
        balance.stated_gap(measure, @lineup.lists[l]) == balance.gap_unit * mixed_count(items)
      })
  }

  // Nobody hears a word twice, under any spelling.
  claim every l, list in @lists {
    every m, other in @lists {
      every i, a in list {
        every j, b in other {
          (l == m and i == j) or are_unlike(a.recording.word, b.recording.word)
        }
      }
    }
  }

// Whether `word` is one of `words`, and they give its spelling no other pronunciation.
pub spec fn has_one_reading(word: Word, words: [Word]) -> Bool {
  words.has(word) and every other in words { other.key != word.key or other.sounds == word.sounds }
}

// Of `recorded` words, `without_card` can't fill a card, and `available` can be used together.
// `like_practice` are shut out only by the earlier practice.
pub data Shortage {
  recorded: Size,
  without_card: List<Recording>,
  available: Size,
  like_practice: Size,
}

// `earlier` comes from `keep.parse`, for the same words and request.
pub fn Plan.new(
  vocabulary: Vocabulary,
  inventory: Inventory,
  request: Request,
  earlier: Earlier? = none,
) -> Plan {
  spec given = earlier else Earlier {}
  spec allowed = cards.unambiguous(vocabulary.words)
  proved require has_valid_cards(given.kept, allowed, request.wrong_count)
  claim if succeeds {
    result.request == request and identical(result.earlier, earlier)
  }

  // Nobody is tested on a new word that they've practiced, under any spelling.
  claim if succeeds {
    every list, items in result.lists {
      every item, played in items {
        given.kept.has(Place { list, item })
          or is_unlike_all(played.recording.word, given.practiced)
      }
    }
  }

  // The scoring sheet that's in use stays right for kept items, even where their cards are new.
  claim if succeeds {
    every l, items in result.lists { keeps_answers(items, given.kept, l, request.wrong_count) }
  }

  // The researcher's own recordings are balanced, by their own numbers and the weights asked for.
  claim if succeeds {
    every recording in result.lineup.pool {
      any supplied in vocabulary.recordings { identical(recording, supplied) }
    }
  }

  // No recording goes missing, and one is set aside only if no full card was found for it.
  claim if succeeds {
    result.lineup.pool.size + result.without_card.size == vocabulary.recordings.size
  }

  claim if succeeds {
    every recording in result.without_card {
      not cards.can_fill_card(recording.word, allowed, request.wrong_count)
    }
  }

  claim if succeeds {
    pool = result.lineup.pool
    model = recordings_to_match(pool, given.kept, request)
    mixed = list_items.mixed_cards(pool, result.lineup.kept, given.kept, allowed, request)
    identical(result.measures, balance.measures(pool, model, mixed, inventory, request.weights))
  }

  // The score to beat is that of the real deal.
  claim if succeeds {
    any Lineup.deal(_, _, _, _, _, _) returned dealt {
      result.dealt_score == stated_score(result.measures, dealt.lists)
    }
  }

  // Each wrong choice is one of the researcher's words, and can only be said in one way.
  claim if succeeds {
    every list in result.lists {
      every item in list {
        every word in item.card.wrong { has_one_reading(word, vocabulary.words) }
      }
    }
  }

  // So nobody who heard the word correctly can take a wrong choice for it, however they read that.
  claim if succeeds {
    every list in result.lists {
      every item in list {
        every word in item.card.wrong {
          every reading in vocabulary.words {
            reading.key != word.key or reading.sounds != item.recording.word.sounds
          }
        }
      }
    }
  }

  Earlier { kept, practiced } = (earlier else Earlier {})
  candidates = cards.unambiguous(vocabulary.words)
  (pool, without_card) = set_aside(vocabulary.recordings, candidates, request.wrong_count)
  var rng = random.new(request.seed)
  var lineup = deal(pool, without_card, kept, practiced, request, edit rng)
  measures = measures_for(lineup, kept, candidates, inventory, request)
  dealt_score = balance.score(measures, lineup.lists)
  swap_count = search.improve(edit lineup, measures, edit rng)
  lists = list_items.add_cards(lineup, kept, candidates, request.wrong_count, edit rng)

  proof list_items.flags_fit_places(lineup, kept, candidates, request)
  proof list_items.mixed_cards_add_up(measures, lineup.lists, lists)
  Plan { request, lists, earlier, lineup, measures, without_card, dealt_score, swap_count }
}

pub fn Plan.used_count(self) -> Int { @request.list_count * @request.list_size }

// The recordings that could have been dealt and weren't. Those of the practice are among them.
pub fn Plan.spare_count(self) -> Int { @lineup.pool.size - @used_count() }

// Returns the recordings that can fill a card, and then those that can't.
fn set_aside(
  recordings: [Recording],
  candidates: [Word],
  wrong_count: WrongCount,
) -> (List<Recording>, List<Recording>) {
  claim result.0.size + result.1.size == recordings.size
  claim every recording in result.0 {
    any supplied in recordings { identical(recording, supplied) }
  }

  claim every recording in result.1 {
    not cards.can_fill_card(recording.word, candidates, wrong_count)
  }

  var pool = List<Recording>(), without_card = List<Recording>()
  for recording in recordings {
    if cards.can_fill_card(recording.word, candidates, wrong_count) {
      pool.push(recording)
    } else {
      without_card.push(recording)
    }
  }

  (pool, without_card)
}

// Deals out the places that aren't kept, or fails with a count of where the words went.
fn deal(
  pool: [Recording],
  without_card: [Recording],
  kept: Map<Place, Kept>,
  practiced: [Word],
  request: Request,
  edit rng: random.Rng,
) -> Lineup {
  picks = kept_picks(pool, kept)
  Lineup.deal(pool, request.list_count, request.list_size, edit rng, picks, practiced) catch e {
    kept_words = kept.map((_, item) => item.recording.word)
    fail Shortage {
      recorded: pool.size + without_card.size,
      without_card,
      available: e.available,
      like_practice: unheard(pool, kept_words).size - unheard(pool, kept_words + practiced).size,
    }
  }
}

fn kept_picks(pool: [Recording], kept: Map<Place, Kept>) -> Map<Place, Pick> {
  claim every place, _ in kept { result.has(place) }
  claim every place, pick in result {
    pick < pool.size and kept.get(place) is some(item) and pool[pick] == item.recording
  }

  var picks = Map<Place, Pick>()
  for place, item in kept {
    picks[place] = pool.find(item.recording) else panic("a kept recording can fill a card")
  }

  picks
}

fn measures_for(
  lineup: Lineup,
  kept: Map<Place, Kept>,
  candidates: [Word],
  inventory: Inventory,
  request: Request,
) -> List<Measure> {
  proved require has_one_reading_each(candidates)

  model = recordings_to_match(lineup.pool, kept, request)
  mixed = list_items.mixed_cards(lineup.pool, lineup.kept, kept, candidates, request)
  balance.measures(lineup.pool, model, mixed, inventory, request.weights)
}

// The recordings whose means the lists aim at. Open places are matched to the lists that are kept
// whole, and a run that lacks one or the other is matched to the whole pool.
fn recordings_to_match(
  pool: [Recording],
  kept: Map<Place, Kept>,
  request: Request,
) -> List<Recording> {
  var whole = List<Recording>(), has_open_place = false
  for list in 0..request.list_count {
    items = List
      .filled_by(request.list_size, item => Place { list, item })
      .filter_map(place => kept.get(place)?.recording)
    if items.size == request.list_size { whole.append(items) } else { has_open_place = true }
  }

  if has_open_place and not whole.is_empty() { whole } else { pool }
}
