// What the researcher asks of the lists.
import ./balance { Weights }
import ./lineup { Count }

// A card's choices are lettered from A to Z.
pub type WrongCount = Int where 0 <= it <= 25

pub data Request {
  list_count: Count,
  list_size: Count,
  wrong_count: WrongCount,
  weights: Weights,
  seed: Int,
}

pub fn Request.has_cards(self) -> Bool { @wrong_count > 0 }

// A single wrong choice is as far from the answer as the answer is from it, so it gives no hint.
pub fn Request.counts_mixed_cards(self) -> Bool { @wrong_count > 1 }
