// The practice before the first list.
import server/scenarios { CommandResult, read_file, run_command, write_file }
import ../main { inputs, refusal, usual, with_keep, with_tool }
import ../pages
import ../samples { Sample }
import ./generated { FewChoices, FewLists, FewPractice, takes_with }
import ./given { without_cards, write_study, write_tables, write_takes }
import ./output { endings, entry_count, saved }
import ./readback { Take }

// The words that the examples of --practice choose from.
const is_rows = """
  ris,r iː s,5.5,-7,ris.wav
  vis,v iː s,4,-6,vis.wav
  dis,d iː s,3,-8.5,dis.wav
  pris,p r iː s,,,
  fis,f iː s,2,-5,fis.wav
  kis,k iː s,1,-9,kis.wav

  """

const al_rows = """
  tal,t ɑː l,6,-7.5,tal.wav
  sal,s ɑː l,5,-6.5,sal.wav
  val,v ɑː l,6.5,-8,val.wav
  dal,d ɑː l,4.5,-7,dal.wav
  mal,m ɑː l,5,-4,mal.wav
  hal,h ɑː l,3.5,-6,hal.wav

  """

const apa_row = "apa,ɑː p a,7,-7,apa.wav\n"

test "the most familiar spares are the practice, and --practice 0 has none" with scenarios {
  summary = """
    2 lists of 3 words, from seed 1.
    Recordings: 6 used, 5 spare, 0 with too few neighbors for a card.
    Practice: val, mal.
    Weights: sounds 1, length 1, difficulty 1, familiarity 1, mixed 1.
    Balance score: 21.65 as dealt, 1.60 after 5 swaps.

    List    Difficulty  Familiarity  Sounds  Mixed  Score  Furthest sound
    target       -6.77         4.18    9.00   0.00
    1            -7.00         4.00    9.00   0.00   0.63  sound l: 1 for 1.43
    2            -6.50         4.50    9.00   0.00   0.97  sound v: 0 for 0.43

    """
  shape = "--lists 2 --size 3"
  with_tool(() => {
    write_study("{is_rows}{al_rows}", "s,4\nl,2\nv,1\n")
    expect run_command("{inputs} --out out {shape} --practice 2")
      == CommandResult { stdout: summary }
    expect saved("summary.txt") == summary
    expect saved("practice.m3u8") == """
      #EXTM3U
      #EXTINF:-1,Practice item 1
      ../audio/val.wav
      #EXTINF:-1,Practice item 2
      ../audio/mal.wav

      """

    expect run_command("{inputs} --out plain {shape} --practice 0")
      == CommandResult { stdout: summary.replace("Practice: val, mal.\n", "") }
    for end in endings {
      expect read_file("out/practice{end}") is not none and read_file("plain/practice{end}") is none
    }
  })
}

test "with --keep, the practice comes from the run's own spares" with scenarios {
  with_tool(() => {
    write_study("{al_rows}{is_rows}", "s,4\nl,2\nv,1\n")
    write_file("keep.csv", "{without_cards}1,1,val,val.wav\n1,2,dis,dis.wav\n")
    expect run_command("{with_keep} --lists 1 --size 2 --practice 4") == CommandResult {
      stdout: """
        1 list of 2 words, from seed 1.
        Recordings: 2 used, 9 spare, 0 with too few neighbors for a card.
        Items kept: 2 of 2.
        List 1: new cards at 1-2.
        Practice: tal, ris, sal, mal.
        Weights: sounds 1, length 1, difficulty 1, familiarity 1, mixed 1.
        Balance score: 5.68 as dealt, 5.68 after 0 swaps.

        List    Difficulty  Familiarity  Sounds  Mixed  Score  Furthest sound
        target       -6.77         4.18    6.00   0.00
        1            -8.25         4.75    6.00   0.00   5.68  sound s: 1 for 1.71

        """,
    }
  })
}

test "a word that's left out or unrecorded isn't practiced, however familiar" with scenarios {
  with_tool(() => {
    write_study("{apa_row}bal,b ɑː l,7,-7,\n{al_rows}", "l,3\ns,3\nt,2\nh,1\n")
    write_file("keep.csv", "{without_cards}1,1,tal,tal.wav\n1,2,hal,hal.wav\n")
    expect run_command("{with_keep} --lists 1 --size 2 --practice 1") == CommandResult {
      stdout: """
        1 list of 2 words, from seed 1.
        Recordings: 2 used, 4 spare, 1 with too few neighbors for a card.
        Items kept: 2 of 2.
        List 1: new cards at 1-2.
        Practice: val.
        Weights: sounds 1, length 1, difficulty 1, familiarity 1, mixed 1.
        Balance score: 3.16 as dealt, 3.16 after 0 swaps.

        List    Difficulty  Familiarity  Sounds  Mixed  Score  Furthest sound
        target       -6.50         5.08    6.00   0.00
        1            -6.75         4.75    6.00   0.00   3.16  sound s: 0 for 1.33

        """,
    }
  })
}

test "the practice needs no cards, and no familiarity above 0" with scenarios {
  rows = """
    bil,b iː l,-2,-7,bil.wav
    hus,h ʉː s,-0.4,-6,hus.wav
    sol,s uː l,-10,-8,sol.wav
    apa,ɑː p a,-1,-9,apa.wav
    """
  with_tool(() => {
    write_study(rows, "l,3\ns,2\np,1\n")
    write_file("keep.csv", "{without_cards}1,1,apa,apa.wav\n")
    run = run_command("{with_keep} --lists 1 --size 1 --wrong-choices 0 --practice 3")
    expect run == CommandResult {
      stdout: """
        1 list of 1 word, from seed 1.
        Recordings: 1 used, 3 spare, 0 with too few neighbors for a card.
        Items kept: 1 of 1.
        Practice: hus, bil, sol.
        Weights: sounds 1, length 1, difficulty 1, familiarity 1.
        Balance score: 3.22 as dealt, 3.22 after 0 swaps.

        List    Difficulty  Familiarity  Sounds  Score  Furthest sound
        target       -7.50        -3.35    3.00
        1            -9.00        -1.00    3.00   3.22  sound p: 1 for 0.17

        """,
    }

    expect read_file("out/practice-cards.html") is none
    expect not saved("practice-scoring.html").contains("Card answer")
  })
}

test "a shortage of practice words is explained, and nothing is saved" with scenarios {
  count = each(3, Int.max_value())
  with_tool(() => {
    write_study("{apa_row}{al_rows}", "l,3\ns,1\n")
    before = entry_count()
    expect run_command("{inputs} --out out --lists 2 --size 2 --practice {count}")
      == refusal("too few practice words: you asked for {count}, but 2 of the 2 spare can be used.")
    expect entry_count() == before
  })
}

test "a spare that sounds like a list's word can't be practiced" with scenarios {
  with_tool(() => {
    expect run_command("{usual} --practice 1") == refusal(
      "too few practice words: you asked for 1, but 0 of the 1 spare can be used. "
        + "Spelled or pronounced like another: 1."
    )
  })
}

test "a shortage for the lists comes before one for the practice" with scenarios {
  with_tool(() => {
    write_study(al_rows, "l,3\ns,1\n")
    expect run_command("{usual} --practice 1")
      == refusal("too few words: the lists need 8, but 6 of the 6 recorded can be used.")
  })
}

test "--practice takes only a whole number from 0" with scenarios {
  wrong = each("-1", "1.5", "two", "''")
  with_tool(() => {
    write_study(al_rows, "l,3\ns,1\n")
    run = run_command("{inputs} --out out --lists 2 --size 2 --practice {wrong}")
    expect run.exit_code == 2 and run.stdout == "" and run.stderr.contains("--practice")
  })
}

test "missing practice recordings are named after the lists'" with scenarios {
  with_tool(() => {
    write_tables(al_rows.replace(".wav", ".flac"), "l,3\ns,1\n")
    write_file("keep.csv", "{without_cards}1,1,hal,hal.flac\n")
    warning =
      "wordlists: warning: 3 recordings are missing from audio: hal.flac, val.flac, tal.flac\n"
    command = "{with_keep} --lists 1 --size 1 --practice 2"
    expect run_command(command).stderr == warning

    unprinted = scenarios.start_command(command.replace("--out out", "--out unprinted"))
    unprinted.close_output()
    expect unprinted.wait_for_exit(1m) == 1 and unprinted.stderr().starts_with(warning)
  })
}

test "the practice's files have the words that the summary names, and no list changes" (
  more: List<Sample>,
  list_count: FewLists,
  wrong_count: FewChoices,
  count: FewPractice,
  seed: Int,
) with scenarios {
  takes = takes_with(more)
  shape = "--lists {list_count} --size 3 --wrong-choices {wrong_count} --seed {seed}"
  with_tool(() => {
    write_takes(takes)
    plain = run_command("{inputs} --out plain {shape}")
    run = run_command("{inputs} --out out {shape} --practice {count}")
    expect run.exit_code == 0

    var names: List<Text> = ["imbalance.csv"], heard = List<Take>()
    for number in 1..=list_count {
      names.append(endings.map(end => "list-{number}{end}"))
      heard.append(readback.read_playlist(number, takes))
    }

    for name in names { expect read_file("out/{name}") == read_file("plain/{name}") }
    plain_items = saved("items.csv", "plain")
    expect saved("items.csv").strip_prefix(plain_items) is some(rest) and rest.lines().size == count

    warm_up = readback.read_playlist(none, takes)
    line = "Practice: {warm_up.map(row => row.word).join(", ")}.\n"
    expect warm_up.size == count and run.stdout == plain.stdout.replace("Weights", "{line}Weights")
    expect warm_up.map(row => -row.familiarity).is_sorted()
    for row in warm_up {
      expect not heard.any(other => readback.repeats(row, other))
      heard.push(row)
    }

    items = readback.read_items(none, warm_up)
    if wrong_count > 0 {
      readback.check_cards(none, warm_up, items, takes)
      expect items.all(item => item.choices.size == wrong_count + 1)
      times =
        List.filled_by(wrong_count + 1, at => items.count(item => item.answer == pages.letter(at)))
      expect times.all(a => times.all(b => a <= b + 1))
    }

    readback.check_scoring_sheet(none, warm_up, items)
  })
}

test "another take of a list's word is passed over, and so is hjul after jul" with scenarios {
  rows = """
    bil,b iː l,6,-8,bil.wav
    bil,b iː l,7,-5,bil2.wav
    jul,j ʉː l,6.5,-7,jul.wav
    hjul,j ʉː l,6.2,-6,hjul.wav
    tal,t ɑː l,5,-9,tal.wav
    sol,s uː l,5,-4,sol.wav
    """
  with_tool(() => {
    write_study(rows, "l,5\ns,1\nb,2\n")
    write_file("keep.csv", "{without_cards}1,1,bil,bil.wav\n")
    expect run_command("{with_keep} --lists 1 --size 1 --wrong-choices 0 --practice 2")
      == CommandResult {
        stdout: """
          1 list of 1 word, from seed 1.
          Recordings: 1 used, 5 spare, 0 with too few neighbors for a card.
          Items kept: 1 of 1.
          Practice: jul, tal.
          Weights: sounds 1, length 1, difficulty 1, familiarity 1.
          Balance score: 1.15 as dealt, 1.15 after 0 swaps.

          List    Difficulty  Familiarity  Sounds  Score  Furthest sound
          target       -6.50         5.95    3.00
          1            -8.00         6.00    3.00   1.15  sound b: 1 for 0.50

          """,
      }
  })
}

test "the most familiar spare is passed over if it would leave too few" with scenarios {
  rows = """
    bil,b iː l,4,-8,bil.wav
    kör,ɕ øː r,7,-7,kör-1.wav
    tjör,ɕ øː r,2,-6,tjör.wav
    kör,k øː r,5,-9,kör-2.wav
    """
  with_tool(() => {
    write_study(rows, "l,1\nr,4\nb,2\n")
    write_file("keep.csv", "{without_cards}1,1,bil,bil.wav\n")
    expect run_command("{with_keep} --lists 1 --size 1 --wrong-choices 0 --practice 2")
      == CommandResult {
        stdout: """
          1 list of 1 word, from seed 1.
          Recordings: 1 used, 3 spare, 0 with too few neighbors for a card.
          Items kept: 1 of 1.
          Practice: kör, tjör.
          Weights: sounds 1, length 1, difficulty 1, familiarity 1.
          Balance score: 2.28 as dealt, 2.28 after 0 swaps.

          List    Difficulty  Familiarity  Sounds  Score  Furthest sound
          target       -7.50         4.50    3.00
          1            -8.00         4.00    3.00   2.28  sound r: 0 for 1.14

          """,
      }
  })
}
