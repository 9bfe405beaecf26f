// How mixed cards are counted, scored and spread.
import server/scenarios { CommandResult, run_command }
import ../main { inputs, with_tool }
import ./generated { FewItems, FewLists, FewTriples, takes_with_mixed_cards }
import ./given { dis_and_bil, dis_sounds, write_study, write_takes }
import ./output { saved, saved_imbalance }
import ./readback { Take }

// With three wrong choices, the card of gris needs ris, which has a sound dropped.
const gris = "gris,g r iː s,4,-7,gris.wav\npris,p r iː s,,,\nkris,k r iː s,,,\n"

test "a card that no one position can fill is counted as mixed" with scenarios {
  // Neither a sound-alike nor a spelling with two pronunciations helps to fill a position.
  more_rows = each("", "wis,v iː s,,,\nkis,ɕ iː s,,,\nkis,k ɪ s,,,\n")
  with_tool(() => {
    write_study(dis_and_bil + more_rows, dis_sounds)
    expect run_command("{inputs} --out out --lists 1 --size 2") == CommandResult {
      stdout: """
        1 list of 2 words, from seed 1.
        Recordings: 2 used, 0 spare, 0 with too few neighbors for a card.
        Weights: sounds 1, length 1, difficulty 1, familiarity 1, mixed 1.
        Balance score: 1.88 as dealt, 1.88 after 0 swaps.

        List    Difficulty  Familiarity  Sounds  Mixed  Score  Furthest sound
        target       -7.00         5.50    6.00   0.00
        1            -7.00         5.50    6.00   1.00   1.88  sound t: 0 for 0.80

        """,
    }

    expect saved_imbalance()[2..4].map(row => row.joined()) == [
      "1|number of sounds|6.0000|6.0000|0.0000|0.0000",
      "1|mixed cards|0.0000|1.0000|1.0000|1.0000",
    ]
  })
}

test "mixed cards cost their weight times the square of their number" with scenarios {
  (option, weight, mixed, score) = each(
    ("--mixed-weight 3", 3, "2.00", "14.48"),
    ("--mixed-weight 0", 0, "2.00", "2.48"),
    ("--wrong-choices 2", 1, "0.00", "2.48"),
  )
  with_tool(() => {
    write_study(dis_and_bil + gris, dis_sounds)
    expect run_command("{inputs} --out out --lists 1 --size 3 {option}") == CommandResult {
      stdout: """
        1 list of 3 words, from seed 1.
        Recordings: 3 used, 0 spare, 0 with too few neighbors for a card.
        Weights: sounds 1, length 1, difficulty 1, familiarity 1, mixed {weight}.
        Balance score: {score} as dealt, {score} after 0 swaps.

        List    Difficulty  Familiarity  Sounds  Mixed  Score  Furthest sound
        target       -7.00         5.00   10.00   0.00
        1            -7.00         5.00   10.00   {mixed}  {score.pad_start(5)}  sound t: 0 for 1.20

        """,
    }
  })
}

test "with fewer than two wrong choices, mixed cards are no measure" with scenarios {
  options = "--wrong-choices {each(0, 1)} --mixed-weight 3"
  with_tool(() => {
    write_study(dis_and_bil + gris, dis_sounds)
    expect run_command("{inputs} --out out --lists 1 --size 3 {options}") == CommandResult {
      stdout: """
        1 list of 3 words, from seed 1.
        Recordings: 3 used, 0 spare, 0 with too few neighbors for a card.
        Weights: sounds 1, length 1, difficulty 1, familiarity 1.
        Balance score: 2.48 as dealt, 2.48 after 0 swaps.

        List    Difficulty  Familiarity  Sounds  Score  Furthest sound
        target       -7.00         5.00   10.00
        1            -7.00         5.00   10.00   2.48  sound t: 0 for 1.20

        """,
    }

    expect not saved("imbalance.csv").contains("mixed")
  })
}

test "each list's mixed cards are counted by themselves" with scenarios {
  rows = """
    dis,d iː s,5,-6,dis.wav
    mos,m uː s,5,-6,mos.wav
    ris,r iː s,,,
    vis,v iː s,,,
    dit,d iː t,,,
    mot,m uː t,,,
    mus,m ʉː s,,,
    mås,m oː s,,,
    """
  with_tool(() => {
    write_study(rows, "s,1\n")
    expect run_command("{inputs} --out out --lists 2 --size 1") == CommandResult {
      stdout: """
        2 lists of 1 word, from seed 1.
        Recordings: 2 used, 0 spare, 0 with too few neighbors for a card.
        Weights: sounds 1, length 1, difficulty 1, familiarity 1, mixed 1.
        Balance score: 2.00 as dealt, 2.00 after 0 swaps.

        List    Difficulty  Familiarity  Sounds  Mixed  Score  Furthest sound
        target       -6.00         5.00    3.00   0.00
        1            -6.00         5.00    3.00   1.00   1.00  sound s: 1 for 1.00
        2            -6.00         5.00    3.00   1.00   1.00  sound s: 1 for 1.00

        """,
    }
  })
}

fn has_two_neighbors_at(word: Str, at: Size, takes: [Take]) -> Bool {
  takes.count(row => row.word.starts_with(word[..at]) and row.word.ends_with(word[at + 1..])) == 3
}

test "where nothing else counts, mixed cards are as few as can be, and evenly spread" (
  added: FewTriples,
  list_count: FewLists,
  list_size: FewItems,
  seed: Int,
) with scenarios {
  takes = takes_with_mixed_cards(added)
  unmixed = takes.count(row => [0, 1, 2].any(at => has_two_neighbors_at(row.word, at, takes)))
  with_tool(() => {
    write_takes(takes)
    shape = "--lists {list_count} --size {list_size} --wrong-choices 2"
    expect run_command("{inputs} --out out {shape} --sounds-weight 0 --seed {seed}").exit_code == 0

    var counts = List<Int>()
    for number in 1..=list_count {
      list = readback.read_playlist(number, takes)
      items = readback.read_items(number, list)
      readback.check_cards(number, list, items, takes)
      counts.push(readback.count_mixed(list, items, takes))
    }

    expect counts.sum() == max(list_count * list_size - unmixed, 0)
    expect counts.all(count => counts.all(other => count <= other + 1))
  })
}
