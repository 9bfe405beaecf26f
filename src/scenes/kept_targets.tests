// What open places aim at, beside the lists that are kept.
import server/scenarios { CommandResult, read_file, run_command, write_file }
import ../main { inputs, with_keep, with_tool }
import ../samples { Sample }
import ./generated { FewLists, takes_with }
import ./given { without_cards, write_study, write_takes }
import ./output { ImbalanceRow, saved, saved_imbalance, saved_items }
import ./readback { Take }

test "a new list aims at the kept one, and not at the second takes" with scenarios {
  rows = """
    bil,b iː l,6,-8,bil.wav
    gris,g r iː s,4,-7,gris.wav
    bil,b iː l,6,-4,bil2.wav
    gris,g r iː s,4,-3,gris2.wav
    sol,s uː l,6.5,-8.5,sol.wav
    tal,t ɑː l,5,-6,tal.wav
    """
  with_tool(() => {
    write_study(rows, "s,5\nl,3\nt,1\n")
    write_file("keep.csv", "{without_cards}1,1,bil,bil.wav\n1,2,gris,gris.wav\n")
    expect run_command("{with_keep} --lists 2 --size 2 --wrong-choices 0") == CommandResult {
      stdout: """
        2 lists of 2 words, from seed 1.
        Recordings: 4 used, 2 spare, 0 with too few neighbors for a card.
        Items kept: 2 of 4.
        List 2: new words at 1-2.
        Weights: sounds 1, length 1, difficulty 1, familiarity 1.
        Balance score: 5.78 as dealt, 5.78 after 0 swaps.

        List    Difficulty  Familiarity  Sounds  Score  Furthest sound
        target       -7.50         5.00    7.00
        1            -7.50         5.00    7.00   0.17  sound l: 1 for 0.67
        2            -7.25         5.75    6.00   5.61  sound s: 1 for 2.22

        """,
    }
  })
}

test "a list that's only partly kept has no say in the targets" with scenarios {
  rows = """
    bil,b iː l,6,-8,bil.wav
    gris,g r iː s,4,-7,gris.wav
    sol,s uː l,7,-9,sol.wav
    tal,t ɑː l,5,-6,tal.wav
    is,iː s,2,-3,is.wav
    hus,h ʉː s,,,
    stol,s t uː l,3,-5,stol.wav
    """
  keep_file = """
    list,item,word,recording
    1,1,bil,bil.wav
    1,2,gris,gris.wav
    2,1,is,is.wav
    2,2,hus,hus.wav
    3,1,sol,sol.wav
    3,2,tal,tal.wav
    """
  with_tool(() => {
    write_study(rows, "s,5\nl,3\nt,1\n")
    write_file("keep.csv", keep_file)
    expect run_command("{with_keep} --lists 3 --size 2 --wrong-choices 0") == CommandResult {
      stdout: """
        3 lists of 2 words, from seed 1.
        Recordings: 6 used, 0 spare, 0 with too few neighbors for a card.
        Items kept: 5 of 6.
        List 2: new words at 2.
        Weights: sounds 1, length 1, difficulty 1, familiarity 1.
        Balance score: 29.27 as dealt, 29.27 after 0 swaps.

        List    Difficulty  Familiarity  Sounds  Score  Furthest sound
        target       -7.50         5.50    6.50
        1            -7.50         5.00    7.00   0.77  sound l: 1 for 0.67
        2            -4.00         2.50    6.00  25.66  sound t: 1 for 0.44
        3            -7.50         6.00    6.00   2.84  sound s: 1 for 2.22

        """,
    }
  })
}

fn mean_of(takes: [Take], value: fn(Take) -> F64) -> F64 {
  takes.map(value).sum() / F64(takes.size)
}

fn deviation_of(takes: [Take], value: fn(Take) -> F64) -> F64 {
  center = mean_of(takes, value)
  mean_of(takes, row => (value(row) - center).powi(2)).sqrt()
}

// Checks one list's row of imbalance.csv, to the rounding of its cells and of each word's gap.
fn check_standing(row: ImbalanceRow, target: F64, gap: F64) {
  expect row.target.to_float() is some(shown) and (shown - target).abs() <= 1e-4
  expect row.score.to_float() is some(score)
    and (score - gap * gap).abs() <= 1e-4 + 1e-5 * gap.abs()
}

test "the targets are the whole kept lists' means just when there's a list to match to them" (
  more: List<Sample>,
  list_count: FewLists,
  is_kept: [[Bool; 2]; 3],
  seed: Int,
) with scenarios {
  takes = takes_with(more)
  shape = "--lists {list_count} --size 2 --wrong-choices 0"
  with_tool(() => {
    write_takes(takes)

    // With no weights, the earlier lists may have any means.
    unweighted = "--length-weight 0 --difficulty-weight 0 --familiarity-weight 0"
    expect run_command("{inputs} --out first {shape} {unweighted} --seed {seed}").exit_code == 0
    var keep_file = Text(without_cards), whole = List<Take>()
    for at, row in saved_items("first") {
      if is_kept[at / 2][at % 2] {
        keep_file.add("{row.list},{row.item},{row.word},{row.recording}\n")
      }

      if is_kept[at / 2] == [true, true] {
        whole.append(takes.filter(one => one.file == row.recording))
      }
    }

    write_file("keep.csv", keep_file)
    expect run_command("{with_keep} {shape}").exit_code == 0
    model = if 0 < whole.size < 2 * list_count { whole } else { takes }
    for number in 1..=list_count {
      list = readback.read_playlist(number, takes)
      rows = saved_imbalance().filter(row => row.list == "{number}")
      for at in 0..2 {
        target = mean_of(model, row => F64([row.difficulty, row.familiarity][at]))
        actual = mean_of(list, row => F64([row.difficulty, row.familiarity][at]))
        deviation = deviation_of(takes, row => F64([row.difficulty, row.familiarity][at]))
        check_standing(rows[at], target, 2.0 * (actual - target) / deviation)
      }

      length = 2.0 * mean_of(model, row => F64(row.sounds.size))
      check_standing(rows[2], length, F64(list.sum(row => row.sounds.size)) - length)
      readback.check_imbalance(number, list, none)
    }

    // With nothing left open, only those three measures' targets, differences and scores change.
    expect run_command("{inputs} --out again {shape} --keep out/items.csv").exit_code == 0
    expect read_file("again/items.csv") == saved("items.csv")
    again = saved_imbalance("again")
    for at, row in saved_imbalance() {
      expect (row.list, row.measure, row.actual)
        == (again[at].list, again[at].measure, again[at].actual)
      if row.measure.starts_with("sound ") { expect row == again[at] }
    }
  })
}
