// The lists that a run makes, their files, and the words that it leaves out.
import server/scenarios { CommandResult, run_command, write_file }
import ../balance { Weight }
import ../main { inputs, refusal, usual, with_keep, with_tool }
import ../samples { Sample }
import ./generated { FewChoices, FewItems, FewLists, takes_with }
import ./given { dis_and_bil, dis_sounds, without_cards, write_study, write_takes }
import ./output { played, saved, saved_imbalance, saved_items }
import ./readback

test "the playlists have each usable word once, and only one of jul and hjul" with scenarios {
  with_tool(() => {
    run = run_command(usual)
    expect run.exit_code == 0 and run.stderr == ""
    expect saved("list-2.m3u8").starts_with("#EXTM3U\n#EXTINF:-1,List 2 item 1\n../audio/")
    expect played(1).size == 4 and played(2).size == 4
    expect (played(1) + played(2)).map(word => word.replace("hjul", "jul")).sorted().join(" ")
      == "bil ful gul jul kul mil pil sil"
  })
}

test "a list's playlist, scoring sheet and cards agree" with scenarios {
  with_tool(() => {
    expect run_command(usual).exit_code == 0
    for number in 1..=2 {
      rows = saved("list-{number}-scoring.html")
        .lines()
        .filter_map(line => { Text(try line.strip_prefix("<tr><td>")) })

      cards = saved("list-{number}-cards.html")
        .lines()
        .filter_map(line => { Text(try line.strip_prefix("<section")) })

      expect rows.size == 4 and cards.size == 4
      for at, word in played(number) {
        expect rows[at].starts_with("{at + 1}</td><th>{word}</th>")
        answer = ["A", "B", "C", "D"].first_where(letter => rows[at].contains("<td>{letter}</td>"))
        expect answer is some(letter) and cards[at].contains("<b>{letter}</b> {word}</li>")
      }
    }
  })
}

test "the tables describe the lists that are played" with scenarios {
  with_tool(() => {
    run = run_command("{inputs} --out out --lists 2 --size 3")
    expect saved("summary.txt") == "{run.stdout}\nToo few neighbors for a card: tak\n"
    items = saved_items()
    imbalance = saved_imbalance()
    for number in 1..=2 {
      words = played(number)
      expect items.filter(row => row.list == "{number}").map(row => row.word) == words
      difficulty = F64(words.sum(word => if word.ends_with("il") { -8 } else { -4 })) / 3.0
      expect imbalance
          .filter(row => row.list == "{number}" and row.measure == "mean difficulty")
          .map(row => row.actual)
        == [difficulty.to_fixed(4)]
    }
  })
}

test "of two recordings of a word, the one that was balanced is played" with scenarios {
  // Either take may come first. The mean is 5.25, and the take at 0 brings the list nearer to it.
  takes = each(
    "bil,b iː l,6,0,easy.wav\nbil,b iː l,6,9,hard.wav",
    "bil,b iː l,6,9,hard.wav\nbil,b iː l,6,0,easy.wav",
  )
  with_tool(() => {
    others = "pil,p iː l,6,6,pil.wav\nsil,s iː l,6,6,sil.wav"
    write_file("words.csv", "{samples.words_header}{takes}\n{others}\n")
    expect run_command("{inputs} --out out --lists 1 --size 3 --wrong-choices 0").exit_code == 0
    expect played(1).sorted() == ["easy", "pil", "sil"]
    expect saved("imbalance.csv").contains(`"mean difficulty","5.2500","4.0000"`)
  })
}

test "every file describes the recordings that its list's playlist plays" (
  more: List<Sample>,
  list_count: FewLists,
  list_size: FewItems,
  wrong_count: FewChoices,
  sounds_weight: Weight,
  seed: Int,
) with scenarios {
  takes = takes_with(more)
  with_tool(() => {
    write_takes(takes)
    shape = "--lists {list_count} --size {list_size} --wrong-choices {wrong_count}"
    run = run_command("{inputs} --out out {shape} --sounds-weight {sounds_weight} --seed {seed}")
    expect run.exit_code == 0
    readback.check_files(run.stdout, takes, list_count, list_size, wrong_count)
  })
}

test "a shortage of words is explained" with scenarios {
  with_tool(() => {
    expect run_command("{inputs} --out out --lists 3 --size 3") == refusal(
      "too few words: the lists need 9, but 8 of the 10 recorded can be used. "
        + "Spelled or pronounced like another: 1. Too few neighbors to fill a card: 1 (tak). "
        + "Add unrecorded words that are one sound from those, or lower --wrong-choices."
    )
  })
}

test "a word that's left out is named once, however many recordings it has" with scenarios {
  rows = """
    spik,s p iː k,5,-7,spik-1.wav
    duk,d ʉː k,6,-5,duk.wav
    spik,s p iː k,5,-8,spik-2.wav
    """
  with_tool(() => {
    write_study(dis_and_bil + rows, dis_sounds)
    expect run_command("{inputs} --out out --lists 1 --size 3") == refusal(
      "too few words: the lists need 3, but 2 of the 5 recorded can be used. "
        + "Too few neighbors to fill a card: 3 (spik, duk). "
        + "Add unrecorded words that are one sound from those, or lower --wrong-choices."
    )

    expect run_command("{inputs} --out out --lists 1 --size 2").exit_code == 0
    expect saved("summary.txt").ends_with("\nToo few neighbors for a card: spik, duk\n")
  })
}

// A row that's left out, unless it's said like bil, which has the neighbors for a card.
data Stray { spelling: StraySpelling, is_capital: Bool, is_said_like_bil: Bool }

type StraySpelling = Int where 0 <= it < 30

test "every spelling that's left out is named once, and a message has up to 20" (
  strays: List<Stray>,
) with scenarios {
  // These take the number of names to the limit, and past it.
  more = List.filled_by(each(1, 19, 20, 21), spelling => {
    Stray { spelling, is_capital: false, is_said_like_bil: false }
  })

  var rows = "", row_count = 0, seen = Set<Int>(), names = List<Text>()
  for at, stray in strays + more {
    name = "{if stray.is_capital { "Ö" } else { "ö" }}verraskning {stray.spelling}"
    rows.add("{name},{if stray.is_said_like_bil { "b iː l" } else { "t" }},5,-6,{at}.wav\n")
    if stray.is_said_like_bil { continue }
    row_count += 1
    if seen.add(stray.spelling) { names.push(name) }
  }

  with_tool(() => {
    write_study(dis_and_bil + rows, dis_sounds)
    rest = if names.size > 20 { " and {names.size - 20} more" } else { "" }
    expect run_command("{inputs} --out out --lists 1 --size 3").stderr
      .contains(" fill a card: {row_count} ({names.first_items(20).join(", ")}{rest}). Add ")

    expect run_command("{inputs} --out out --lists 1 --size 2").exit_code == 0
    expect saved("summary.txt").ends_with(" for a card: {names.join(", ")}\n")
  })
}

test "the summary gives a fine scale more decimals" with scenarios {
  rows = """
    bil,b iː l,0.0007,-8,bil.wav
    gris,g r iː s,0.0001,-7,gris.wav
    sol,s uː l,0.0004,-4,sol.wav
    """
  with_tool(() => {
    write_study(rows, "s,5\nl,3\nb,1\n")
    write_file("keep.csv", "{without_cards}1,1,bil,bil.wav\n")
    expect run_command("{with_keep} --lists 1 --size 1 --wrong-choices 0") == CommandResult {
      stdout: """
        1 list of 1 word, from seed 1.
        Recordings: 1 used, 2 spare, 0 with too few neighbors for a card.
        Items kept: 1 of 1.
        Weights: sounds 1, length 1, difficulty 1, familiarity 1.
        Balance score: 4.52 as dealt, 4.52 after 0 swaps.

        List    Difficulty  Familiarity  Sounds  Score  Furthest sound
        target       -6.33      0.00040    3.33
        1            -8.00      0.00070    3.00   4.52  sound s: 0 for 1.11

        """,
    }
  })
}
