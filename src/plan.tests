import ./samples

fn request(list_count: Count, list_size: Count, wrong_count: WrongCount, seed: Int = 1) -> Request {
  Request { list_count, list_size, wrong_count, weights: Weights {}, seed }
}

fn plan_for(request: Request, words_file: Str = samples.words_file) -> Plan {
  inventory = Inventory.parse(samples.sounds_file)
  Plan(Vocabulary.parse(words_file, inventory), inventory, request)
}

fn spellings(plan: Plan) -> List<List<Text>> {
  plan.lists.map(list => list.map(item => item.recording.word.spelling))
}

fn wrong_spellings(item: Item) -> List<Text> { item.card.wrong.map(word => word.spelling) }

test "an unrecorded word can be a wrong choice, unless it can be said in two ways" (seed: Int) {
  file = """
    word,sounds,familiarity,difficulty,recording
    bil,b iː l,6,-8,bil.wav
    pil,p iː l,,,
    sil,s iː l,,,
    Sil,b iː l,,,
    """
  expect wrong_spellings(plan_for(request(1, 1, 1, seed), file).lists[0][0]) == ["pil"]
  expect plan_for(request(1, 1, 2, seed), file) fails Shortage { without_card: 1, .. }
}

test "a word with too few neighbors is left out, unless there are no cards" {
  plan = plan_for(request(2, 4, 3))
  expect plan.without_card.map(recording => recording.word.spelling) == ["tak"]
  expect not spellings(plan).any(list => list.has("tak"))
  expect spellings(plan_for(request(1, 9, 0)))[0].has("tak")
}

test "a shortage says where the words went" {
  expect plan_for(request(3, 3, 3)) fails Shortage { recorded: 10, without_card: 1, available: 8 }
  expect plan_for(request(1, 1, 25)) fails Shortage { recorded: 10, without_card: 10, available: 0 }
}

test "lists that can be matched exactly are" (seed: Int) {
  plan = plan_for(request(2, 4, 3, seed))
  for list in plan.lists {
    expect list.count(item => item.recording.word.spelling.ends_with("il")) == 2
  }
}

test "each letter is the answer equally often in each list" (seed: Int) {
  for list in plan_for(request(2, 4, 3, seed)).lists {
    expect list.map(item => item.card.answer).sorted() == [0, 1, 2, 3]
  }
}

test "a seed always gives the same lists, and another gives others" {
  expect plan_for(request(2, 4, 3)).lists == plan_for(request(2, 4, 3)).lists
  expect plan_for(request(2, 4, 3)).lists != plan_for(request(2, 4, 3, seed: 2)).lists
}

// Damages one byte of an input, or cuts the input off there. Returns none if it's then refused.
fn plan_after_damage(is_in_words: Bool, position: Size, new_byte: u8?) -> Plan? {
  var words = copy samples.words_file.bytes, sounds = copy samples.sounds_file.bytes
  edit damaged = if is_in_words { words } else { sounds }
  at = position % damaged.size
  if new_byte is some(byte) { damaged[at] = byte } else { damaged.truncate(at) }

  inventory = Inventory.parse(sounds) catch _ { return none }
  vocabulary = Vocabulary.parse(words, inventory) catch _ { return none }
  Plan(vocabulary, inventory, request(2, 3, 2)) catch _ { return none }
}

test "a damaged input gives lists or a refusal, and never a panic" (
  is_in_words: Bool,
  position: u16,
  new_byte: u8?,
) {
  plan = plan_after_damage(is_in_words, Size(position), new_byte)
  expect plan.map(made => made.lists.map(list => list.size) == [3, 3]) != false
}

test "so does a likely typing slip at any position" {
  is_in_words = each(true, false)
  var plans = List<Plan>()
  for at in 0..samples.words_file.size {
    for new_byte in "0l -".bytes {
      if plan_after_damage(is_in_words, at, new_byte) is some(plan) { plans.push(plan) }
    }
  }

  expect not plans.is_empty()
  expect plans.all(plan => plan.lists.map(list => list.size) == [3, 3])
}
