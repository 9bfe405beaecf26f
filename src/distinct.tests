import ./samples { Sample, has_repeats }

expect largest_set([]) == []
expect largest_set([Word("jul", [0]), Word("hjul", [0]), Word("Jul", [0])]).size == 1
expect largest_set([Word("kör", [0]), Word("tjör", [0]), Word("kör", [1])]) == [1, 2]

type FewSamples = List<Sample> where it.size <= 9

test "no subset without repeats is larger" (samples: FewSamples) {
  all = samples.map(sample => sample.word())
  chosen = largest_set(all)
  expect not has_repeats(chosen.map(at => all[at]))
  for members in 0..(1 << all.size) {
    var subset = List<Word>()
    for at, word in all {
      if ((members >> at) & 1) == 1 { subset.push(word) }
    }

    expect subset.size <= chosen.size or has_repeats(subset)
  }
}
