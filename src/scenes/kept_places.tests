// Which items --keep leaves in their places, and what it calls new.
import server/scenarios { CommandResult, read_file, run_command, write_file }
import ../main { inputs, refusal, usual, with_keep, with_tool }
import ../report { Dialect }
import ../samples { Sample }
import ./generated {
  FewChoices, FewItems, FewLists, FewTriples, UpToThree, takes_with, takes_with_mixed_cards,
}
import ./given { keep_sounds, rows_of, with_cards, without_cards, write_study, write_takes }
import ./output { endings, entry_count, played, saved, saved_items }
import ./readback

test "a withdrawn recording's place gets a word that repeats no kept one" with scenarios {
  with_tool(() => {
    write_study(rows_of("dis bil? jul hjul pil vis"), keep_sounds)
    write_file(
      "keep.csv",
      "{without_cards}1,1,dis,dis.wav\n1,2,Jul,jul.wav\n2,1,bil,bil.wav\n2,2,pil,pil.wav\n",
    )
    expect run_command("{with_keep} --lists 2 --size 2 --wrong-choices 0") == CommandResult {
      stdout: """
        2 lists of 2 words, from seed 1.
        Recordings: 4 used, 1 spare, 0 with too few neighbors for a card.
        Items kept: 3 of 4.
        List 2: new words at 1.
        Weights: sounds 1, length 1, difficulty 1, familiarity 1.
        Balance score: 12.94 as dealt, 12.94 after 0 swaps.

        List    Difficulty  Familiarity  Sounds  Score  Furthest sound
        target       -6.50         6.00    6.00
        1            -6.50         6.00    6.00   0.45  sound s: 1 for 0.55
        2            -8.25         6.00    6.00  12.50  sound t: 0 for 0.36

        """,
    }

    expect played(1) == ["dis", "jul"] and played(2) == ["vis", "pil"]
  })
}

test "two kept words that sound alike are refused at the later line" with scenarios {
  with_tool(() => {
    write_study(rows_of("dis jul hjul pil vis"), keep_sounds)
    write_file("keep.csv", "{without_cards}1,1,jul,jul.wav\n1,2,dis,dis.wav\n2,1,hjul,hjul.wav\n")
    before = entry_count()
    expect run_command("{with_keep} --lists 2 --size 2 --wrong-choices 0")
      == refusal("keep.csv, line 4: the kept word hjul is pronounced like the one on line 2")
    expect entry_count() == before
  })
}

test "a shortage counts the kept words, and not those that they shut out" with scenarios {
  (count, needed) = each((1, "3"), (Int.max_value(), "27670116110564327421"))
  with_tool(() => {
    write_study(rows_of("kort kårt dis"), keep_sounds)
    write_file("keep.csv", "{without_cards}1,1,kort,kort-1.wav\n")
    expect run_command("{with_keep} --lists {count} --size 3 --wrong-choices 0") == refusal(
      "too few words: the lists need {needed}, but 2 of the 4 recorded can be used. "
        + "Spelled or pronounced like another: 2."
    )
  })
}

test "a --keep file that's missing isn't taken for one that keeps nothing" with scenarios {
  with_tool(() => {
    expect run_command("{usual} --keep x") == refusal("x: no such file or folder")
  })
}

test "handwritten lists are kept, and so is the Swedish items.csv that they give" with scenarios {
  rows = """
    2,2,pil,pil.wav,A,pil,sil,mil
    1,1,dis,-dis.wav,B,ris,dis,vis
    2,1,bil,bil.wav,C,mil,pil,bil
    1,2,ris,ris.wav,A,ris,vis,dis
    """
  summary = """
    2 lists of 2 words, from seed 1.
    Recordings: 4 used, 1 spare, 0 with too few neighbors for a card.
    Items kept: 4 of 4.
    Weights: sounds 1, length 1, difficulty 1, familiarity 1, mixed 1.
    Balance score: 21.13 as dealt, 21.13 after 0 swaps.

    List    Difficulty  Familiarity  Sounds  Mixed  Score  Furthest sound
    target       -7.10         5.40    6.00   0.00
    1            -5.50         4.50    6.00   0.00  11.11  sound s: 2 for 0.73
    2            -8.50         6.50    6.00   0.00  10.02  sound l: 2 for 1.09

    """
  shape = "--lists 2 --size 2 --wrong-choices 2"
  with_tool(() => {
    write_study(
      rows_of("dis bil ris pil vis mil? sil?").replace("dis.wav", "-dis.wav"),
      keep_sounds,
    )
    write_file("keep.csv", with_cards + rows)
    expect run_command("{with_keep} {shape} --csv swedish") == CommandResult { stdout: summary }
    expect run_command("{inputs} --out again {shape} --seed 9 --keep out/items.csv")
      == CommandResult { stdout: summary.replace("seed 1", "seed 9") }
  })
}

test "a file that keeps nothing gives the seed's usual lists, and calls them new" with scenarios {
  rows = each("", "2,4,fil,fil.wav,,,,\n")
  with_tool(() => {
    write_file("keep.csv", with_cards + rows)
    plain = run_command(usual.replace("--out out", "--out plain")).stdout
    news = "Items kept: 0 of 8.\nList 1: new words at 1-4.\nList 2: new words at 1-4.\n"
    expect run_command("{usual} --keep keep.csv").stdout
      == plain.replace("Weights", "{news}Weights")
    expect saved("items.csv") == read_file("plain/items.csv")
  })
}

// What a spreadsheet could take for a formula, a number or the end of a cell.
table Prefix | text: Str {
  nothing    | ""
  minus      | "-"
  marked     | "'-"
  quote      | "'"
  formula    | "="
  inner      | "a,+;@"
  quoted     | "\"a\" "
}

test "keeping a run's own items.csv gives the same files, whatever the seed" (
  more: List<Sample>,
  prefixes: [Prefix; 3],
  list_count: FewLists,
  list_size: FewItems,
  wrong_count: FewChoices,
  dialect: Dialect,
  seeds: (Int, Int),
) with scenarios {
  var takes = takes_with(more)
  for at in 0..takes.size {
    edit row = takes[at]

    // A word's two takes differ in case, and its cards may show either.
    if at < 27 { row.word = row.word.lower_ascii() }
    row.word.insert(0, prefixes[at % 27 % 3].text)
    row.file.insert(0, prefixes[at % 2].text)
  }

  shape =
    "--lists {list_count} --size {list_size} --wrong-choices {wrong_count} --csv {dialect.name}"
  with_tool(() => {
    write_takes(takes)
    expect run_command("{inputs} --out first {shape} --seed {seeds.0}").exit_code == 0
    run = run_command("{inputs} --out out {shape} --seed {seeds.1} --keep first/items.csv")
    count = list_count * list_size
    expect run.stdout.contains("\nItems kept: {count} of {count}.\nWeights")

    var names: List<Text> = ["items.csv", "imbalance.csv"]
    for number in 1..=list_count {
      for end in endings { names.push("list-{number}{end}") }
    }

    for name in names { expect read_file("out/{name}") == read_file("first/{name}") }
  })
}

// The item numbers that a summary lists after `label`, on this list's line.
fn called_new(summary: Str, number: Int, label: Str) -> List<Int> {
  line = summary.lines().first_where(line => line.starts_with("List {number}: ")) else return []
  (_, some(rest)) = line.cut_text(label) else return []
  rest.cut(';').0.trim_suffix(".").split(',').list().flat_map(range => {
    ends = range.trim().split('-').map(end => end.to_int() else panic("it's a number"))
    List.filled_by(ends[ends.size - 1] - ends[0] + 1, n => ends[0] + n)
  })
}

// Words come and go between two runs, so some cards lose a choice and others could be bettered.
data Study { added: FewTriples, list_count: FewLists, list_size: FewItems }

test "when words change and a study grows, just what the summary calls new is new" (
  first: Study,
  second: Study,
  recorded_again: FewTriples,
  wrong_count: UpToThree,
  other_wrong_count: UpToThree?,
  seed: Int,
) with scenarios {
  (list_count, list_size) =
    (max(first.list_count, second.list_count), max(first.list_size, second.list_size))
  earlier_wrong_count = other_wrong_count else wrong_count
  var takes = takes_with_mixed_cards(second.added)
  for edit row in takes {
    if recorded_again.any(n => row.file == "{n}.wav") { row.file = "new-{row.file}" }
  }

  with_tool(() => {
    write_takes(takes_with_mixed_cards(first.added))
    earlier_shape =
      "--lists {first.list_count} --size {first.list_size} --wrong-choices {earlier_wrong_count}"
    expect run_command("{inputs} --out first {earlier_shape}").exit_code == 0
    kept = saved_items("first").filter(row => takes.any(today => today.file == row.recording))

    write_takes(takes)
    shape = "--lists {list_count} --size {list_size} --wrong-choices {wrong_count}"
    run = run_command("{inputs} --out out {shape} --seed {seed} --keep first/items.csv")
    expect run.stdout.contains("\nItems kept: {kept.size} of {list_count * list_size}.\n")
    usual_lines = run.stdout.lines()
      .filter(line => not line.contains(" kept: ") and not line.contains(": new "))
    readback.check_files(usual_lines.join("\n"), takes, list_count, list_size, wrong_count)

    for number in 1..=list_count {
      var new_words = List<Int>(), new_cards = List<Int>()
      for at, row in saved_items().filter(row => row.list == "{number}") {
        before = kept.first_where(other => other.list == row.list and other.item == row.item) else {
          new_words.push(at + 1)
          continue
        }

        expect row.without_card() == before.without_card()
        if wrong_count == 0 { continue }

        // The scoring sheet that's in use stays right, even if the card doesn't.
        if earlier_wrong_count == wrong_count {
          expect row.answer is not none and row.answer == before.answer
        }

        is_valid = earlier_wrong_count == wrong_count
          and before.choices.all(choice => takes.any(today => today.word == choice))
        if is_valid { expect row == before } else { new_cards.push(at + 1) }
      }

      expect called_new(run.stdout, number, "new words at ") == new_words
      expect called_new(run.stdout, number, "new cards at ") == new_cards
    }
  })
}

test "a place that's given twice is refused, even if one of its rows isn't kept" with scenarios {
  rows = """
    bil,b iː l,6,-8,bil.wav
    sol,s uː l,5,-6,sol.wav
    """
  with_tool(() => {
    write_study(rows, "s,1\nl,3\n")
    write_file("keep.csv", "{without_cards}1,2,pil,pil.wav\n1,2,bil,bil.wav\n")
    expect run_command("{with_keep} --lists 1 --size 2 --wrong-choices 0")
      == refusal("keep.csv, line 3: item 2 of list 1 is on line 2 too")
  })
}
