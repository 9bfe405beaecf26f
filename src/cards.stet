// Multiple-choice cards, whose wrong choices are one sound from the spoken word.
import random
import unicode
import ./inventory { Sound }
import ./mixing { has_one_reading_each, is_mixed, no_position_fills, replacements, replaces_only }
import ./words { Word, are_unlike }

// One sound is replaced, dropped or added, and the others stay as they are.
pub spec fn one_sound_apart(a: [Sound], b: [Sound]) -> Bool {
  (any at in 0..min(a.size, b.size) { a[at] != b[at] and a.without(at) == b.without(at) })
    or (any at in 0..a.size { a.without(at) == b })
    or (any at in 0..b.size { b.without(at) == a })
}

fn are_neighbors(a: [Sound], b: [Sound]) -> Bool {
  claim result == one_sound_apart(a, b)

  var at = 0
  while at < a.size and at < b.size and a[at] == b[at] { at += 1 }

  if a.size == b.size { return at < a.size and a[at + 1..] == b[at + 1..] }
  if a.size == b.size + 1 { return a[at + 1..] == b[at..] }
  b.size == a.size + 1 and b[at + 1..] == a[at..]
}

// The words that can be wrong choices. A card shows only a spelling, so one that can be said in two
// ways is left out: a listener might read it as the very word that was spoken.
pub fn unambiguous(words: [Word]) -> List<Word> {
  claim every word in result { words.has(word) }
  claim every word in result {
    every other in words { other.key != word.key or other.sounds == word.sounds }
  }

  var first_sounds = Map<Text, List<Sound>>(), ambiguous = Set<Text>()
  for at, word in words {
    invariant every seen in words[..at] {
      ambiguous.has(seen.key) or first_sounds.get(seen.key) == seen.sounds
    }

    if first_sounds.get(word.key) is some(sounds) {
      if sounds != word.sounds { _ = ambiguous.add(word.key) }
    } else {
      first_sounds[word.key] = word.sounds
    }
  }

  words.filter(word => not ambiguous.has(word.key))
}

// Returns the first `count` of `candidates` that can be on a card together, or all that there are.
fn wrong_choices(spoken: Word, candidates: [Word], count: Size) -> List<Word> {
  claim result.size <= count
  claim every word in result {
    one_sound_apart(spoken.sounds, word.sounds) and word.key != spoken.key
  }

  claim every word in result { candidates.has(word) }
  claim result.all_distinct(word => word.key) and result.all_distinct(word => word.sounds)
  claim result.size == count or every word in candidates {
    not one_sound_apart(spoken.sounds, word.sounds)
      or word.key == spoken.key
      or any other in result { other.repeats(word) }
  }

  var chosen = List<Word>()
  for word in candidates {
    if chosen.size == count { break }
    if not are_neighbors(spoken.sounds, word.sounds) or word.repeats(spoken) { continue }
    if not chosen.any(other => other.repeats(word)) { chosen.push(word) }
  }

  chosen
}

pub fn can_fill_card(spoken: Word, candidates: [Word], wrong_count: Size) -> Bool {
  wrong_choices(spoken, candidates, wrong_count).size == wrong_count
}

// A position in a word, and the word's other sounds. Dis, ris and vis all have the frame _is.
type Frame = (Size, List<Sound>)

fn frame(word: Word, at: Size) -> Frame { (at, word.sounds[..at] + word.sounds[at + 1..]) }

// Finds the words that differ from another at one position, without going through them all.
type Frames { groups: Map<Frame, List<Word>>, words: ProofOnly<List<Word>> }
  claim every key, group in @groups {
    every word in group {
      @words.has(word) and key.0 < word.sounds.size and key == frame(word, key.0)
    }
  }

  claim every word in @words {
    every at in 0..word.sounds.size {
      @groups.get(frame(word, at)) is some(group) and group.has(word)
    }
  }

fn Frames.new(words: [Word]) -> Frames {
  claim result.words == words

  var groups = Map<Frame, List<Word>>()
  for word in words {
    for at in 0..word.sounds.size { groups.get_or_insert(frame(word, at), []).push(word) }
  }

  Frames { groups, words: proof_only(words) }
}

fn Frames.can_fill_card(self, spoken: Word, wrong_count: Size) -> Bool {
  proved require has_one_reading_each(@words) and wrong_count > 0
  claim result == not no_position_fills(spoken, @words, wrong_count)

  for at in 0..spoken.sounds.size {
    invariant every done in 0..at { replacements(spoken, @words, done).size < wrong_count }

    group = @groups.get(frame(spoken, at)) else continue
    proof mixing.counts_choices(spoken, @words, at, wrong_choices(spoken, group, wrong_count))
    if can_fill_card(spoken, group, wrong_count) { return true }
  }

  false
}

// Says of each of `words` whether its card will be mixed, because no one position can fill it.
pub fn need_mixed_cards(words: [Word], candidates: [Word], wrong_count: Size) -> List<Bool> {
  proved require has_one_reading_each(candidates) and wrong_count > 0
  claim result.size == words.size
  claim every at, word in words {
    result[at] == no_position_fills(word, candidates, wrong_count)
  }

  frames = Frames(candidates)
  words.map(word => not frames.can_fill_card(word, wrong_count))
}

// `answer` is the position of the spoken word among the choices.
pub type Card {
  pub readonly spoken: Word,
  pub readonly wrong: List<Word>,
  pub readonly answer: Size,
}
  claim @answer <= @wrong.size
  claim every word in @wrong { one_sound_apart(@spoken.sounds, word.sounds) }

  // Hearing the word correctly leaves one right answer, and no two choices cancel each other out.
  claim every word in @wrong { are_unlike(word, @spoken) }
  claim @wrong.all_distinct(word => word.key) and @wrong.all_distinct(word => word.sounds)

// Whether `card` is a full card for this word, from these candidates.
pub spec fn is_card_for(card: Card, word: Word, candidates: [Word], wrong_count: Int) -> Bool {
  card.spoken == word
    and card.wrong.size == wrong_count
    and every choice in card.wrong { candidates.has(choice) }
}

// `candidates` come from `unambiguous`, and `can_fill_card` has to be true of them. `spoken_sounds`
// has the pronunciations in every list, which a card avoids if it can so as not to give them away.
pub fn Card.new(
  spoken: Word,
  candidates: [Word],
  spoken_sounds: Set<List<Sound>>,
  wrong_count: Size,
  answer: Size,
  edit rng: random.Rng,
) -> Card {
  require answer <= wrong_count
  proved require has_one_reading_each(candidates)
  claim result.spoken == spoken and result.wrong.size == wrong_count and result.answer == answer
  claim every word in result.wrong { candidates.has(word) }
  claim is_mixed(spoken, result.wrong) == no_position_fills(spoken, candidates, wrong_count)

  var neighbors = candidates.filter(word => are_neighbors(spoken.sounds, word.sounds))
  rng.shuffle(edit neighbors)
  neighbors.sort_by(
    word => (spoken_sounds.has(word.sounds), word.sounds.size != spoken.sounds.size)
  )

  // Each position has as many choices among the shuffled neighbors as among all the candidates.
  prove every at in 0..spoken.sounds.size {
    replacements(spoken, neighbors, at).size == replacements(spoken, candidates, at).size
  } by {
    mixing.same_replacements(spoken, neighbors, candidates, at)
  }

  narrow_to_one_position(edit neighbors, spoken, spoken_sounds, wrong_count, edit rng)
  var wrong = wrong_choices(spoken, neighbors, wrong_count)

  // If the card keeps to one position, that position had enough choices to fill it.
  prove every at in 0..spoken.sounds.size {
    if every word in wrong { replaces_only(word, spoken, at) } {
      wrong.size <= replacements(spoken, candidates, at).size
    }
  } by {
    if every word in wrong { replaces_only(word, spoken, at) } {
      mixing.counts_choices(spoken, candidates, at, wrong)
    }
  }

  if wrong.size != wrong_count { panic("only words that can fill a card are dealt") }

  // Otherwise the preferred choices would come first, which hints at where the answer is.
  rng.shuffle(edit wrong)
  Card { spoken, wrong, answer }
}

// Returns the card that prints these spellings in this order, if it's valid with today's words.
// `candidates` come from `unambiguous`.
pub fn Card.restore(spoken: Word, printed: [Text], answer: Size, candidates: [Word]) -> Card? {
  claim if result is some(card) {
    card.spoken == spoken
      and card.answer == answer
      and card.wrong.size + 1 == printed.size
      and every word in card.wrong { candidates.has(word) }
  }

  // Every choice is still at its letter.
  claim if result is some(card) {
    every at, word in card.choices() { word.key == unicode.name_key(printed[at]) }
  }

  if unicode.name_key(try printed.get(answer)) != spoken.key { return none }
  neighbors = candidates.filter(word => are_neighbors(spoken.sounds, word.sounds))
  var wrong = List<Word>()
  for at, spelling in printed {
    invariant wrong.size == at - Int(at > answer)
    invariant every i, word in wrong {
      neighbors.has(word) and word.key == unicode.name_key(printed[i + Int(i >= answer)])
    }

    if at == answer { continue }
    word = try find_spelling(neighbors, spelling)
    if word.repeats(spoken) or wrong.any(other => other.repeats(word)) { return none }
    wrong.push(word)
  }

  Card { spoken, wrong, answer }
}

// If the words have both Sten and sten, a card goes on showing the one that it showed.
fn find_spelling(words: [Word], spelling: Str) -> Word? {
  claim if result is some(word) { words.has(word) and word.key == unicode.name_key(spelling) }

  key = unicode.name_key(spelling)
  matches = words.filter(word => word.key == key)
  matches.first_where(word => word.spelling == spelling) else matches.first()
}

// Among bok, bak, rock and bock, only bock is one sound from all the others, so a listener could
// pick it unheard. Choices that all differ at the same position give no such hint. Of the positions
// that can fill the card, this takes one whose first neighbors give away the fewest spoken words.
fn narrow_to_one_position(
  edit neighbors: List<Word>,
  spoken: Word,
  spoken_sounds: Set<List<Sound>>,
  wrong_count: Size,
  edit rng: random.Rng,
) {
  proved require has_one_reading_each(neighbors)
  claim every word in neighbors { (old neighbors).has(word) }
  claim no_position_fills(spoken, old neighbors, wrong_count) or not is_mixed(spoken, neighbors)

  var groups =
    List.filled_by(spoken.sounds.size, at => choices_at(spoken, neighbors, at, wrong_count))
  groups.retain(group => group.size == wrong_count)
  rng.shuffle(edit groups)
  best = groups.min_by(group => group.count(word => spoken_sounds.has(word.sounds))) else return
  neighbors = copy best
}

fn choices_at(spoken: Word, neighbors: [Word], at: Size, count: Size) -> List<Word> {
  proved require has_one_reading_each(neighbors)
  claim every word in result { neighbors.has(word) and replaces_only(word, spoken, at) }
  claim result.size == min(count, replacements(spoken, neighbors, at).size)

  chosen = wrong_choices(spoken, neighbors.filter(word => replaces(word, spoken, at)), count)
  proof mixing.counts_choices(spoken, neighbors, at, chosen)
  chosen
}

fn replaces(neighbor: Word, spoken: Word, at: Size) -> Bool {
  neighbor.sounds.size == spoken.sounds.size and neighbor.sounds[at] != spoken.sounds[at]
}

// The choices in the order in which they're printed.
pub fn Card.choices(self) -> List<Word> {
  claim result.size == @wrong.size + 1
  claim result[@answer] == @spoken and result.without(@answer) == @wrong

  var choices = copy @wrong
  choices.insert(@answer, @spoken)
  choices
}

pub fn Card.mixes_positions(self) -> Bool {
  claim result == is_mixed(@spoken, @wrong)

  for at in 0..@spoken.sounds.size {
    if @wrong.all(word => replaces(word, @spoken, at)) { return false }
  }

  true
}
