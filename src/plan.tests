import ./balance { Weights }
import ./lineup { Count }
import ./samples { Sample, are_even_odds }

fn request(list_count: Count, list_size: Count, wrong_count: WrongCount, seed: Int = 1) -> Request {
  Request { list_count, list_size, wrong_count, weights: Weights {}, seed }
}

fn plan_for(request: Request, words_file: Str = samples.words_file) -> Plan {
  inventory = Inventory.parse(samples.sounds_file)
  Plan(Vocabulary.parse(words_file, inventory), inventory, request)
}

// How many words were recorded, those that can't fill a card, and how many can be used.
fn shortage_for(request: Request, words_file: Str = samples.words_file) -> (Size, Text, Size) {
  _ = plan_for(request, words_file) catch Shortage(shortage) {
    names = shortage.without_card.map(recording => recording.word.spelling).join(" ")
    return (shortage.recorded, names, shortage.available)
  }

  panic("there were enough words")
}

fn spellings(plan: Plan) -> List<List<Text>> {
  plan.lists.map(list => list.map(item => item.recording.word.spelling))
}

fn wrong_spellings(item: Item) -> List<Text> { item.card.wrong.map(word => word.spelling) }

test "an unrecorded word can be a wrong choice, unless it can be said in two ways" (seed: Int) {
  file = """
    word,sounds,familiarity,difficulty,recording
    bil,b iː l,6,-8,bil.wav
    pil,p iː l,,,
    sil,s iː l,,,
    Sil,b iː l,,,
    """
  expect wrong_spellings(plan_for(request(1, 1, 1, seed), file).lists[0][0]) == ["pil"]
  expect shortage_for(request(1, 1, 2, seed), file) == (1, "bil", 0)
}

test "a word with too few neighbors is left out, unless there are no cards" {
  plan = plan_for(request(2, 4, 3))
  expect plan.without_card.map(recording => recording.word.spelling) == ["tak"]
  expect not spellings(plan).any(list => list.has("tak"))
  expect spellings(plan_for(request(1, 9, 0)))[0].has("tak")
}

test "a shortage says where the words went" {
  expect shortage_for(request(3, 3, 3)) == (10, "tak", 8)
  expect shortage_for(request(1, 1, 25)) == (10, "bil pil sil mil jul hjul kul gul ful tak", 0)
}

test "lists that can be matched exactly are" (seed: Int) {
  plan = plan_for(request(2, 4, 3, seed))
  for list in plan.lists {
    expect list.count(item => item.recording.word.spelling.ends_with("il")) == 2
  }
}

test "whatever is asked for, the search has nothing left to improve" (seed: Int, weights: Weights) {
  for list_count in 1..=2 {
    for wrong_count in 0..=3 {
      plan = plan_for(Request { ..request(list_count, 3, wrong_count, seed), weights })
      var lineup = copy plan.lineup, rng = random.new(seed)
      expect search.improve(edit lineup, plan.measures, edit rng) == 0
    }
  }
}

test "each letter is the answer equally often in each list" (seed: Int) {
  for list in plan_for(request(2, 4, 3, seed)).lists {
    expect list.map(item => item.card.answer).sorted() == [0, 1, 2, 3]
  }
}

// The right answers of each list, for each seed below `seed_count`.
fn answers_by_seed(
  list_count: Count,
  list_size: Count,
  wrong_count: WrongCount,
  seed_count: Size,
) -> List<List<List<Size>>> {
  inventory = Inventory.parse(samples.sounds_file)
  vocabulary = Vocabulary.parse(samples.words_file, inventory)
  List.filled_by(seed_count, seed => {
    plan = Plan(vocabulary, inventory, request(list_count, list_size, wrong_count, seed))
    plan.lists.map(list => list.map(item => item.card.answer))
  })
}

test "a list's answers come in every order equally often, so there's no pattern to follow" {
  // There are 6 ways to order A, B and C, and 6 to order A, A, B and B.
  expect are_even_odds(answers_by_seed(1, 3, 2, seed_count: 1200), kinds: 6)
  expect are_even_odds(answers_by_seed(1, 4, 1, seed_count: 1200), kinds: 6)
}

test "one list's answers say nothing about another's" {
  expect are_even_odds(answers_by_seed(2, 2, 1, seed_count: 800), kinds: 4)
}

test "when the letters don't come out even, any of them may get the extra answer" {
  expect are_even_odds(answers_by_seed(1, 1, 3, seed_count: 800), kinds: 4)
}

type FewSamples = List<Sample> where 1 <= it.size <= 6

test "of two speakers who are alike, the one that's listed first is heard no more often" (
  said: FewSamples,
  weights: Weights,
) {
  inventory = Inventory.parse(samples.sounds_file)
  recordings = samples.recordings(said + said)
  vocabulary = Vocabulary { words: recordings.map(recording => recording.word), recordings }
  first_speaker = recordings[..said.size].map(recording => recording.file)
  heard = List.filled_by(400, seed => {
    plan = Plan(vocabulary, inventory, Request { ..request(1, 1, 0, seed), weights })
    first_speaker.has(plan.lists[0][0].recording.file)
  })

  expect are_even_odds(heard, kinds: 2)
}

test "cards avoid the words of every list, as long as there are others" (seed: Int) {
  file = """
    word,sounds,familiarity,difficulty,recording
    bil,b iː l,6,-8,bil.wav
    pil,p iː l,6,-7,pil.wav
    sil,s iː l,6,-6,sil.wav
    mil,m iː l,6,-5,mil.wav
    fil,f iː l,6,-4,fil.wav
    kil,k iː l,6,-3,kil.wav
    gil,g iː l,6,-2,gil.wav
    till,t iː l,,,
    """

  // That leaves two words unspoken: a spare, which depends on the swaps, and the unrecorded one.
  plan = plan_for(request(3, 2, 2, seed), file)
  spoken = spellings(plan).flat_map(list => list)
  for item in plan.lists.flat_map(list => list) {
    expect not wrong_spellings(item).any(spelling => spoken.has(spelling))
  }
}

test "a seed always gives the same lists, and another gives others" {
  expect plan_for(request(2, 4, 3)).lists == plan_for(request(2, 4, 3)).lists
  expect plan_for(request(2, 4, 3)).lists != plan_for(request(2, 4, 3, seed: 2)).lists
}

// Damages one byte of an input, or cuts the input off there. Returns none if it's then refused.
fn plan_after_damage(is_in_words: Bool, position: Size, new_byte: u8?) -> Plan? {
  var words = copy samples.words_file.bytes, sounds = copy samples.sounds_file.bytes
  edit damaged = if is_in_words { words } else { sounds }
  at = position % damaged.size
  if new_byte is some(byte) { damaged[at] = byte } else { damaged.truncate(at) }

  inventory = Inventory.parse(sounds) catch _ { return none }
  vocabulary = Vocabulary.parse(words, inventory) catch _ { return none }
  Plan(vocabulary, inventory, request(2, 3, 2)) catch _ { return none }
}

test "a damaged input gives lists or a refusal, and never a panic" (
  is_in_words: Bool,
  position: u16,
  new_byte: u8?,
) {
  plan = plan_after_damage(is_in_words, Size(position), new_byte)
  expect plan.map(made => made.lists.map(list => list.size) == [3, 3]) != false
}

test "so does a likely typing slip at any position" {
  is_in_words = each(true, false)
  var plans = List<Plan>()
  for at in 0..samples.words_file.size {
    for new_byte in "0l -".bytes {
      if plan_after_damage(is_in_words, at, new_byte) is some(plan) { plans.push(plan) }
    }
  }

  expect not plans.is_empty()
  expect plans.all(plan => plan.lists.map(list => list.size) == [3, 3])
}
