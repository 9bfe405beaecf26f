import ./samples { Sample, are_even_odds, has_repeats }

// Each letter of `sounds` is a sound.
fn said(spelling: Str, sounds: Str) -> Word {
  Word(spelling, sounds.bytes.map(byte => Sound(byte)))
}

fn plain(spelling: Str) -> Word { said(spelling, spelling) }

fn edit_distance(a: [Sound], b: [Sound]) -> Int {
  if a.is_empty() or b.is_empty() { return a.size + b.size }
  replaced = edit_distance(a[1..], b[1..]) + if a[0] == b[0] { 0 } else { 1 }
  min(replaced, 1 + min(edit_distance(a[1..], b), edit_distance(a, b[1..])))
}

test "neighbors are exactly the words at an edit distance of 1" {
  var all: List<List<Sound>> = [[]]
  for at in 0..40 {  // This makes every word of up to four sounds, out of three.
    for sound in 0..3 { all.push(all[at] + [Sound(sound)]) }
  }

  for a in all {
    for b in all { expect are_neighbors(a, b) == (edit_distance(a, b) == 1) }
  }
}

test "a spelling with two pronunciations is never a wrong choice" {
  words = [said("kör", "Cor"), said("tjör", "Cor"), said("Kör", "kor"), said("tjör", "Cor")]
  expect unambiguous(words).map(word => word.spelling) == ["tjör", "tjör"]
}

test "sound-alike choices count as one, and the spoken word's own as none" {
  candidates = [said("jul", "jul"), said("hjul", "jul"), said("kul", "kul"), said("cool", "kul")]
  expect can_fill_card(plain("kul"), candidates, 1)
  expect not can_fill_card(plain("kul"), candidates, 2)
}

// The wrong choices for bil as they're printed, in a study that also speaks pil.
fn printed_for_bil(candidates: Str, count: Size, seed: Int) -> List<Text> {
  spoken_sounds = Set.of([plain("bil").sounds, plain("pil").sounds])
  words = candidates.words().map(spelling => plain(spelling))
  var rng = random.new(seed)
  card = Card(plain("bil"), words, spoken_sounds, count, 0, edit rng)
  card.wrong.map(word => word.spelling)
}

fn choices_for_bil(candidates: Str, count: Size, seed: Int) -> Text {
  printed_for_bil(candidates, count, seed).sorted().join(" ")
}

test "a card prefers one position, then unspoken words, and then replaced sounds" (seed: u8) {
  expect choices_for_bil("pil bil bild sil sal", 0, seed) == ""
  expect choices_for_bil("pil bil bild sil sal", 1, seed) == "sil"
  expect choices_for_bil("pil bil bild sil sal bal", 2, seed) == "pil sil"
  expect choices_for_bil("pil bil bild sil sal", 3, seed) == "bild pil sil"
  expect choices_for_bil("pil bild bal", 2, seed) == "bal bild"
  expect choices_for_bil("bild bal bit", 2, seed) == "bal bit"
}

test "of two positions that fill a card, the one with unspoken words is chosen" (seed: u8) {
  expect choices_for_bil("pil sil bal bul", 2, seed) == "bal bul"
}

test "the order of the wrong choices doesn't show which were preferred" {
  orders = List.filled_by(1200, seed => printed_for_bil("sil bild pil", 3, seed))
  expect are_even_odds(orders, kinds: 6)
}

// A listener would learn to pass over a word that was a wrong choice on card after card.
test "equally good neighbors are chosen equally often, wherever they differ" {
  expect are_even_odds(List.filled_by(600, seed => choices_for_bil("sil mil fil", 1, seed)), 3)
  expect are_even_odds(List.filled_by(600, seed => choices_for_bil("sil bal bit", 1, seed)), 3)
}

test "a longer word doesn't count as differing at one position" (seed: u8) {
  expect choices_for_bil("sil abil bal bul", 2, seed) == "bal bul"
}

type WrongCount = Int where 0 <= it <= 3

test "a card can be made whenever the word has enough neighbors" (
  first: Sample,
  more: List<Sample>,
  count: WrongCount,
  seed: u8,
) {
  spoken = first.word()
  words = ([first] + more).map(sample => sample.word())
  usable = words.filter(word => {
    edit_distance(word.sounds, spoken.sounds) == 1
      and words.all(other => other.spelling != word.spelling or other.sounds == word.sounds)
  })

  has_enough = Set.of(usable.map(word => word.sounds)).size >= count
  expect can_fill_card(spoken, unambiguous(words), count) == has_enough
  if not has_enough { return }

  var rng = random.new(seed)
  card = Card(spoken, unambiguous(words), Set(), count, rng.below(count + 1), edit rng)
  expect not has_repeats(card.choices())
  for at, choice in card.choices() {
    expect if at == card.answer { choice == spoken } else { usable.has(choice) }
  }
}

// How far wrong choices are from NOTES.md's preferences, in their order. Less is better.
fn drawbacks(spoken: Word, wrong: [Word], in_lists: Set<List<Sound>>) -> (Bool, Int, Int) {
  replaced = wrong.filter(word => word.sounds.size == spoken.sounds.size)
  positions = replaced.map(word => {
    List.filled_by(spoken.sounds.size, at => word.sounds[at] == spoken.sounds[at])
  })

  (
    replaced.size < wrong.size or Set.of(positions).size > 1,
    wrong.count(word => in_lists.has(word.sounds)),
    wrong.size - replaced.size,
  )
}

fn subsets(words: [Word], size: Size) -> List<List<Word>> {
  if size == 0 { return [[]] }
  if words.size < size { return [] }
  subsets(words[1..], size - 1).map(rest => [words[0]] + rest) + subsets(words[1..], size)
}

type Role = absent | unspoken | spoken

test "no other wrong choices would meet the preferences better" (
  roles: [Role; 10],
  count: WrongCount,
  seed: u8,
) {
  bil = plain("bil")
  var words = List<Word>(), in_lists = Set.of([bil.sounds])
  for at, spelling in "pil sil mil bal bul bit bik il bild abil".words().list() {
    if roles[at] != :absent { words.push(plain(spelling)) }
    if roles[at] == :spoken { _ = in_lists.add(plain(spelling).sounds) }
  }

  best = subsets(words, count).map(wrong => drawbacks(bil, wrong, in_lists)).min() else return
  var rng = random.new(seed)
  card = Card(bil, words, in_lists, count, 0, edit rng)
  expect drawbacks(bil, card.wrong, in_lists) == best
}

test "a card is mixed just when that was foreseen, among homophones and second readings too" (
  samples: List<Sample>,
  seed: u8,
) {
  words = samples.map(sample => sample.word())
  candidates = unambiguous(words)
  var rng = random.new(seed)
  for count in 1..=3 {
    usable = words.filter(word => can_fill_card(word, candidates, count))
    expect need_mixed_cards(usable, candidates, count) == usable.map(word => {
      drawbacks(word, Card(word, candidates, Set(), count, 0, edit rng).wrong, Set()).0
    })
  }
}

// The choices of a card for bil that was printed so, or "" if it's no longer valid.
fn restored(printed: Str, answer: Size) -> Text {
  words = "bil pil sil bal bild sal".words().map(spelling => plain(spelling))
    + [said("Sil", "sil"), said("pihl", "pil"), said("mil", "mil"), said("mil", "mul")]
  spellings = printed.words().map(spelling => Text(spelling))
  card = Card.restore(plain("bil"), spellings, answer, unambiguous(words)) else return ""
  card.choices().map(word => word.spelling).join(" ")
}

test restored {
  "pil bil sil", 1  => "pil bil sil"
  "bild bal bil", 2 => "bild bal bil"
  "BIL PIL Sil", 0  => "bil pil Sil"
  "pil bil sil", 0  => ""
  "pil bil sil", 3  => ""
  "bil pil bil", 0  => ""
  "bil pil pil", 0  => ""
  "bil pil pihl", 0 => ""
  "bil pil kil", 0  => ""
  "bil pil sal", 0  => ""
  "bil pil mil", 0  => ""
}

test "any card is restored just when it's valid, and is mixed just when it looks so" (
  first: Sample,
  more: List<Sample>,
  chosen: [u8; 3],
  count: WrongCount,
  position: u8,
) {
  spoken = first.word()
  words = ([first] + more).map(sample => sample.word())
  near = words.filter(word => edit_distance(word.sounds, spoken.sounds) <= 1)
  wrong = chosen[..count].map(n => near[Int(n) % near.size])
  answer = Int(position) % (count + 1)
  choices = wrong[..answer] + [spoken] + wrong[answer..]
  is_valid = not has_repeats(choices) and wrong.all(word => {
    words.all(other => other.spelling != word.spelling or other.sounds == word.sounds)
  })

  card = Card.restore(spoken, choices.map(word => word.spelling), answer, unambiguous(words))
  expect card.map(made => made.choices()) == if is_valid { choices } else { none }
  if card is some(made) {
    expect made.mixes_positions() == drawbacks(spoken, wrong, Set()).0
  }
}
