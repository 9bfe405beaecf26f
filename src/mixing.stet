// What a mixed card is, and which words need one. These terms are only for claims.
import ./inventory { Sound }
import ./words { Word }

pub spec fn has_one_reading_each(words: [Word]) -> Bool {
  every a in words {
    every b in words { a.key != b.key or a.sounds == b.sounds }
  }
}

// Whether `word` is a wrong choice that has another sound at this position, and no other change.
pub spec fn replaces_only(word: Word, spoken: Word, at: Int) -> Bool {
  word.key != spoken.key
    and word.sounds.size == spoken.sounds.size
    and 0 <= at < spoken.sounds.size
    and word.sounds[at] != spoken.sounds[at]
    and word.sounds.without(at) == spoken.sounds.without(at)
}

// A card is mixed unless its wrong choices all replace the sound at the same position.
pub spec fn is_mixed(spoken: Word, wrong: [Word]) -> Bool {
  every at in 0..spoken.sounds.size {
    any word in wrong { not replaces_only(word, spoken, at) }
  }
}

// The different pronunciations among the words that replace the sound at this position.
pub spec fn replacements(spoken: Word, words: [Word], at: Int) -> [List<Sound>] {
  claim result.all_distinct(sounds => sounds)
  claim every word in words {
    not replaces_only(word, spoken, at) or result.has(word.sounds)
  }

  claim every sounds in result {
    any word in words { replaces_only(word, spoken, at) and word.sounds == sounds }
  }

  last = words.last() else return []
  earlier = replacements(spoken, words[..words.size - 1], at)
  if not replaces_only(last, spoken, at) or earlier.has(last.sounds) { return earlier }
  earlier + [last.sounds]
}

pub spec fn no_position_fills(spoken: Word, words: [Word], count: Int) -> Bool {
  every at in 0..spoken.sounds.size { replacements(spoken, words, at).size < count }
}

pub proof fn same_replacements(spoken: Word, part: [Word], whole: [Word], at: Int) {
  require every word in part { whole.has(word) }
  require every word in whole { not replaces_only(word, spoken, at) or part.has(word) }
  claim replacements(spoken, part, at).size == replacements(spoken, whole, at).size

  pigeonhole(replacements(spoken, part, at), sounds => sounds, replacements(spoken, whole, at))
  pigeonhole(replacements(spoken, whole, at), sounds => sounds, replacements(spoken, part, at))
}

spec fn leaves_none_out(spoken: Word, words: [Word], at: Int, chosen: [Word]) -> Bool {
  every word in words {
    not replaces_only(word, spoken, at) or any other in chosen { other.repeats(word) }
  }
}

// With one reading for each spelling, the order in which choices were taken can't change their
// number.
pub proof fn counts_choices(spoken: Word, words: [Word], at: Int, chosen: [Word]) {
  require has_one_reading_each(words) and chosen.all_distinct(word => word.sounds)
  require every word in chosen { words.has(word) and replaces_only(word, spoken, at) }
  claim chosen.size <= replacements(spoken, words, at).size
  claim if leaves_none_out(spoken, words, at, chosen) {
    chosen.size == replacements(spoken, words, at).size
  }

  pigeonhole(chosen, word => word.sounds, replacements(spoken, words, at))
  if leaves_none_out(spoken, words, at, chosen) {
    pigeonhole(replacements(spoken, words, at), sounds => sounds, chosen.map(word => word.sounds))
  }
}
