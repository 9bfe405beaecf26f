// Which cards and answers --keep leaves as they are.
import server/scenarios { CommandResult, read_file, run_command, write_file }
import ../main { inputs, refusal, with_keep, with_tool }
import ../pages
import ./generated { UpToThree, takes_with }
import ./given { keep_sounds, rows_of, with_cards, without_cards, write_study, write_takes }
import ./output { entry_count, saved, saved_items }

test "a valid card stays though it's mixed, and one with a deleted choice is made anew"
    with scenarios {
  rows = """
    1,1,dis,dis.wav,A,dis,ris,dit
    1,3,bil,bil.wav,B,pil,bil,kil
    1,4,pil,pil.wav,C,mil,bil,pil
    """
  with_tool(() => {
    write_study(rows_of("dis bil ris pil vis? mil? sil dit?"), keep_sounds.replace("t,1", "t,2"))
    write_file("keep.csv", with_cards + rows)
    expect run_command("{with_keep} --lists 1 --size 5 --wrong-choices 2") == CommandResult {
      stdout: """
        1 list of 5 words, from seed 1.
        Recordings: 5 used, 0 spare, 0 with too few neighbors for a card.
        Items kept: 3 of 5.
        List 1: new words at 2, 5; new cards at 3.
        Weights: sounds 1, length 1, difficulty 1, familiarity 1, mixed 1.
        Balance score: 5.96 as dealt, 5.96 after 0 swaps.

        List    Difficulty  Familiarity  Sounds  Mixed  Score  Furthest sound
        target       -7.00         5.60   15.00   0.00
        1            -7.00         5.60   15.00   1.00   5.96  sound t: 0 for 1.83

        """,
    }

    items = saved_items()
    expect items[0].answer == "A" and items[0].choices == ["dis", "ris", "dit"]
    expect items[3].answer == "C" and items[3].choices == ["mil", "bil", "pil"]
    expect items[2].choices.has("bil") and not items[2].choices.has("kil")
  })
}

test "kept cards whose answers can't be evened out are refused" with scenarios {
  rows = """
    1,1,dis,dis.wav,A,dis,ris,vis
    2,1,bil,bil.wav,A,bil,pil,mil
    2,3,pil,pil.wav,A,pil,bil,mil
    """
  with_tool(() => {
    write_study(rows_of("dis bil ris pil vis mil"), keep_sounds)
    write_file("keep.csv", with_cards + rows)
    before = entry_count()
    expect run_command("{with_keep} --lists 2 --size 3 --wrong-choices 2") == refusal(
      "keep.csv, line 4: the kept cards of list 2 leave no way to even out its answers, "
        + "since too many have A"
    )

    expect entry_count() == before
  })
}

test "a study is extended from a file that has no cards" with scenarios {
  rows = "1,1,dis,dis.wav\n1,2,bil,bil.wav\n1,3,ris,ris.wav\n"
  with_tool(() => {
    write_study(rows_of("dis bil ris pil vis mil"), keep_sounds)
    write_file("keep.csv", without_cards + rows)
    run = run_command("{with_keep} --lists 2 --size 3 --wrong-choices 2")
    expect saved("summary.txt") == run.stdout
    expect run == CommandResult {
      stdout: """
        2 lists of 3 words, from seed 1.
        Recordings: 6 used, 0 spare, 0 with too few neighbors for a card.
        Items kept: 3 of 6.
        List 1: new cards at 1-3.
        List 2: new words at 1-3.
        Weights: sounds 1, length 1, difficulty 1, familiarity 1, mixed 1.
        Balance score: 11.26 as dealt, 11.26 after 0 swaps.

        List    Difficulty  Familiarity  Sounds  Mixed  Score  Furthest sound
        target       -6.33         5.00    9.00   0.00
        1            -6.33         5.00    9.00   0.00   1.60  sound s: 2 for 1.09
        2            -7.67         5.00    9.00   0.00   9.66  sound t: 0 for 0.55

        """,
    }
  })
}

test "a remade card has the answer that its row gives" with scenarios {
  rows = """
    1,1,ris,ris.wav,C,fis,vis,ris
    1,2,vis,vis.wav,A,vis,vid,dis
    1,3,dis,dis.wav,B,ris,dis,fis
    """
  seed = each(1..=6)
  with_tool(() => {
    write_study(
      "ris,r iː s,5,-7,ris.wav\nvis,v iː s,7,-6,vis.wav\ndis,d iː s,3,-9,dis.wav\n",
      "s,4\nr,2\nv,1\n",
    )
    write_file("keep.csv", with_cards + rows)
    expect run_command("{with_keep} --lists 1 --size 3 --wrong-choices 2 --seed {seed}")
      == CommandResult {
        stdout: """
          1 list of 3 words, from seed {seed}.
          Recordings: 3 used, 0 spare, 0 with too few neighbors for a card.
          Items kept: 3 of 3.
          List 1: new cards at 1-3.
          Weights: sounds 1, length 1, difficulty 1, familiarity 1, mixed 1.
          Balance score: 0.29 as dealt, 0.29 after 0 swaps.

          List    Difficulty  Familiarity  Sounds  Mixed  Score  Furthest sound
          target       -7.33         5.00    9.00   0.00
          1            -7.33         5.00    9.00   0.00   0.29  sound r: 1 for 1.43

          """,
      }

    expect saved_items().map(row => row.answer) == ["C", "A", "B"]
  })
}

// What a handwritten row has under `answer`, and whether a valid card stands beside that.
type Letter = Int where 0 <= it <= 3
data Answered { letter: Letter?, is_lower_case: Bool, has_card: Bool }
type FewAnswered = List<Answered> where 1 <= it.size <= 5

// Whether some letters for the other items would make A, B and C even.
fn can_be_even(letters: [Int], size: Int) -> Bool {
  if letters.size < size {
    return [0, 1, 2].any(letter => can_be_even(letters + [letter], size))
  }

  times = [0, 1, 2].map(letter => letters.count(other => other == letter))
  times.all(a => times.all(b => a <= b + 1))
}

test "a list's rows give its answers if those can be even, and else only its valid cards do" (
  rows: FewAnswered,
  open_count: UpToThree,
  seed: Int,
) with scenarios {
  size = rows.size + open_count
  var keep_file = Text(with_cards), cards_only = Text(with_cards), given = List<(Int, Int)>()
  for at, row in rows {
    // W0 is aaa, W1 is aab and W2 is aac, so each word here has the next two as its neighbors.
    start = "1,{at + 1},W{3 * at},Anna/Take {3 * at}.wav"
    answer = row.letter.map(letter => Text(pages.letter(letter))) else ""
    var cells = "{if row.is_lower_case { answer.lower_ascii() } else { answer }},,,", valid = ",,,"
    if row.letter is some(letter) and letter < 3 {
      given.push((at, letter))
      if row.has_card {
        var choices: List<Text> = ["W{3 * at + 1}", "W{3 * at + 2}"]
        choices.insert(letter, "W{3 * at}")
        cells = "{cells[..2]}{choices.join(",")}"
        valid = cells
      }
    }

    keep_file.add("{start},{cells}\n")
    cards_only.add("{start},{valid}\n")
  }

  shape = "--lists 1 --size {size} --wrong-choices 2 --seed {seed}"
  with_tool(() => {
    write_takes(takes_with([]))
    write_file("keep.csv", cards_only)
    plain = run_command("{inputs} --out plain {shape} --keep keep.csv")
    write_file("keep.csv", keep_file)
    expect run_command("{with_keep} {shape}") == plain
    if can_be_even(given.map(pair => pair.1), size) {
      items = saved_items()
      for (at, letter) in given { expect items[at].answer == pages.letter(letter) }
    } else {
      expect read_file("out/items.csv") == read_file("plain/items.csv")
    }
  })
}
