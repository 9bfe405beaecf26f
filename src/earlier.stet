// What a run takes from an earlier one, as `keep` has read it.
import ./cards { Card, is_card_for }
import ./lineup { Place }
import ./words { Recording, Word }

// How much stays of an earlier item's card. If it needs a new one, its answer may still stay.
pub type KeptCard = whole(Card) | only_answer(Size) | nothing

pub data Kept { recording: Recording, of_card: KeptCard }

// Returns none if the item needs a new card.
pub fn Kept.card(self) -> read Card? {
  claim if @of_card is :whole(card) { result == card } else { result is none }

  if @of_card is :whole(card) { card } else { none }
}

// Returns none if the item's row gives none of today's letters.
pub fn Kept.answer(self) -> Size? {
  claim (result is none) == (@of_card is :nothing)
  claim if @of_card is :whole(card) { result == card.answer }
  claim if @of_card is :only_answer(answer) { result == answer }

  match @of_card {
    :whole(card) => card.answer
    :only_answer(answer) => answer
    :nothing => none
  }
}

// The items that stay, and the words of the earlier practice.
pub data Earlier { kept: Map<Place, Kept> = Map(), practiced: List<Word> = [] }

// Returns none if this place needs a new card.
pub fn card_at(kept: Map<Place, Kept>, place: Place) -> read Card? { kept.get(place)?.card() }

// Whether each card that's kept is a full card for its item's word, from these candidates.
pub spec fn has_valid_cards(kept: Map<Place, Kept>, candidates: [Word], wrong_count: Int) -> Bool {
  every _, item in kept {
    if item.of_card is :whole(card) {
      is_card_for(card, item.recording.word, candidates, wrong_count)
    }
  }
}
