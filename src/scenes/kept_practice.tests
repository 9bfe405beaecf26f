// What --keep does about the earlier run's practice.
import server/scenarios { CommandResult, read_file, run_command, write_file }
import ../main { inputs, refusal, with_keep, with_tool }
import ../samples { Sample }
import ./generated { FewChoices, FewLists, FewPractice, takes_with }
import ./given { with_cards, without_cards, write_study, write_takes }
import ./output { endings, saved }
import ./readback

test "a new list doesn't get the practice words of the run that's kept" with scenarios {
  rows = """
    ris,r iː s,5,-7,ris.wav
    vis,v iː s,7,-6,vis.wav
    dis,d iː s,2,-9,dis.wav
    tal,t ɑː l,6,-7.5,tal.wav
    sal,s ɑː l,3,-10,sal.wav
    val,v ɑː l,6.5,-8,val.wav
    """
  shape = "--size 2 --wrong-choices 2 --practice 2"
  with_tool(() => {
    write_study(rows, "s,4\nl,2\nv,1\n")
    write_file(
      "keep.csv",
      "{with_cards}1,1,ris,ris.wav,A,ris,vis,dis\n1,2,tal,tal.wav,C,sal,val,tal\n",
    )
    expect run_command("{with_keep} --lists 1 {shape}") == CommandResult {
      stdout: """
        1 list of 2 words, from seed 1.
        Recordings: 2 used, 4 spare, 0 with too few neighbors for a card.
        Items kept: 2 of 2.
        Practice: vis, val.
        Weights: sounds 1, length 1, difficulty 1, familiarity 1, mixed 1.
        Balance score: 1.73 as dealt, 1.73 after 0 swaps.

        List    Difficulty  Familiarity  Sounds  Mixed  Score  Furthest sound
        target       -7.92         4.92    6.00   0.00
        1            -7.25         5.50    6.00   0.00   1.73  sound l: 1 for 0.57

        """,
    }

    expect run_command("{inputs} --out more --lists 2 {shape} --keep out/items.csv")
      == CommandResult {
        stdout: """
          2 lists of 2 words, from seed 1.
          Recordings: 4 used, 2 spare, 0 with too few neighbors for a card.
          Items kept: 2 of 4.
          List 2: new words at 1-2.
          Practice: vis, val.
          Weights: sounds 1, length 1, difficulty 1, familiarity 1, mixed 1.
          Balance score: 23.16 as dealt, 23.16 after 0 swaps.

          List    Difficulty  Familiarity  Sounds  Mixed  Score  Furthest sound
          target       -7.25         5.50    6.00   0.00
          1            -7.25         5.50    6.00   0.00   0.29  sound l: 1 for 0.57
          2            -9.50         2.50    6.00   0.00  22.88  sound v: 0 for 0.43

          """,
      }
  })
}

test "a shortage doesn't count practice words or their sound-alikes, and says so" with scenarios {
  rows = """
    bil,b iː l,6,-8,bil.wav
    jul,j ʉː l,7,-7,jul.wav
    hjul,j ʉː l,5,-6,hjul.wav
    jul,j ʉː l,7,-5,jul2.wav
    sol,s uː l,4,-9,sol.wav
    """
  with_tool(() => {
    write_study(rows, "s,1\nl,3\n")
    write_file("keep.csv", "{without_cards}P,1,jul,jul.wav\n1,1,bil,bil.wav\nP,2,sol,old-sol.wav\n")
    expect run_command("{with_keep} --lists 1 --size 3 --wrong-choices 0") == refusal(
      "too few words: the lists need 3, but 2 of the 5 recorded can be used. "
        + "Spelled or pronounced like a practice word in the --keep file: 3."
    )
  })
}

test "no open place repeats a word of the earlier run's practice" (
  more: List<Sample>,
  wrong_count: FewChoices,
  count: FewPractice,
  practices_again: Bool,
  seeds: (Int, Int),
) with scenarios {
  takes = takes_with(more)
  cards = "--wrong-choices {wrong_count}"
  with_tool(() => {
    write_takes(takes)
    first = "--lists 1 --size 3 {cards} --practice {count} --seed {seeds.0}"
    expect run_command("{inputs} --out first {first}").exit_code == 0
    warm_up = readback.read_playlist(none, takes, "first")

    second = "--lists 2 --size 4 {cards} --practice {Int(practices_again)} --seed {seeds.1}"
    run = run_command("{inputs} --out out {second} --keep first/items.csv")
    expect run.stdout.contains("\nItems kept: 3 of 8.\n")
    for number in 1..=2 {
      list = readback.read_playlist(number, takes)
      expect not list.any(row => warm_up.any(heard => readback.repeats(row, heard)))
    }
  })
}

test "keeping a run's own items.csv gives the same practice too, whatever the seed" (
  more: List<Sample>,
  list_count: FewLists,
  wrong_count: FewChoices,
  count: FewPractice,
  seeds: (Int, Int),
) with scenarios {
  shape = "--lists {list_count} --size 3 --wrong-choices {wrong_count} --practice {count}"
  with_tool(() => {
    write_takes(takes_with(more))
    first = run_command("{inputs} --out first {shape} --seed {seeds.0}")
    run = run_command("{inputs} --out out {shape} --seed {seeds.1} --keep first/items.csv")
    expect first.exit_code == 0 and run.exit_code == 0
    expect saved("items.csv") == read_file("first/items.csv")
    for end in endings {
      expect read_file("out/practice{end}") == read_file("first/practice{end}")
    }
  })
}

test "a p row shuts out its word's sound-alike, and a P row leaves a kept word in place"
    with scenarios {
  rows = """
    bil,b iː l,6,-8,bil.wav
    gris,g r iː s,4,-7,gris.wav
    jul,j ʉː l,7,-6,jul.wav
    hjul,j ʉː l,5,-6.5,hjul.wav
    is,iː s,2,-3,is.wav
    """
  with_tool(() => {
    write_study(rows, "s,5\nl,3\nb,1\n")
    write_file(
      "keep.csv",
      "{without_cards}1,1,bil,bil.wav\n1,2,gris,gris.wav\np,,,jul.wav\nP,1,bil,bil.wav\n",
    )
    expect run_command("{with_keep} --lists 1 --size 3 --wrong-choices 0") == CommandResult {
      stdout: """
        1 list of 3 words, from seed 1.
        Recordings: 3 used, 2 spare, 0 with too few neighbors for a card.
        Items kept: 2 of 3.
        List 1: new words at 3.
        Weights: sounds 1, length 1, difficulty 1, familiarity 1.
        Balance score: 2.45 as dealt, 2.45 after 0 swaps.

        List    Difficulty  Familiarity  Sounds  Score  Furthest sound
        target       -6.10         4.80    9.00
        1            -6.00         4.00    9.00   2.45  sound b: 1 for 0.44

        """,
    }
  })
}
