// These tests run the real main on a simulated machine.
import server/scenarios { CommandResult, read_file, run_command, write_file }
import ./samples { Sample }
import ./scenes/generated {
  FewChoices, FewItems, FewLists, FewTriples, takes_with, takes_with_mixed_cards,
}
import ./scenes/given { dis_and_bil, dis_sounds, write_study, write_takes }
import ./scenes/output { played, saved, saved_imbalance, saved_items }
import ./scenes/readback { Take }

pub const inputs = "--words words.csv --sounds sounds.csv --recordings audio"
pub const usual = "{inputs} --out out --lists 2 --size 4"
pub const with_keep = "{inputs} --out out --keep keep.csv"

// Runs `scene` on a machine that has the program and the sample study.
pub fn with_tool(scene: fn()) {
  scenarios.run(main, autostart: false, () => {
    write_study(samples.word_rows, samples.sound_rows)
    scene()
  })
}

pub fn refusal(message: Str) -> CommandResult {
  CommandResult { exit_code: 1, stderr: "wordlists: {message}\n" }
}

test "the playlists have each usable word once, and only one of jul and hjul" with scenarios {
  with_tool(() => {
    run = run_command(usual)
    expect run.exit_code == 0 and run.stderr == ""
    expect saved("list-2.m3u8").starts_with("#EXTM3U\n#EXTINF:-1,List 2 item 1\n../audio/")
    expect played(1).size == 4 and played(2).size == 4
    expect (played(1) + played(2)).map(word => word.replace("hjul", "jul")).sorted().join(" ")
      == "bil ful gul jul kul mil pil sil"
  })
}

test "a list's playlist, scoring sheet and cards agree" with scenarios {
  with_tool(() => {
    expect run_command(usual).exit_code == 0
    for number in 1..=2 {
      rows = saved("list-{number}-scoring.html")
        .lines()
        .filter_map(line => { Text(try line.strip_prefix("<tr><td>")) })

      cards = saved("list-{number}-cards.html")
        .lines()
        .filter_map(line => { Text(try line.strip_prefix("<section")) })

      expect rows.size == 4 and cards.size == 4
      for at, word in played(number) {
        expect rows[at].starts_with("{at + 1}</td><th>{word}</th>")
        answer = ["A", "B", "C", "D"].first_where(letter => rows[at].contains("<td>{letter}</td>"))
        expect answer is some(letter) and cards[at].contains("<b>{letter}</b> {word}</li>")
      }
    }
  })
}

test "the tables describe the lists that are played" with scenarios {
  with_tool(() => {
    run = run_command("{inputs} --out out --lists 2 --size 3")
    expect saved("summary.txt") == "{run.stdout}\nToo few neighbors for a card: tak\n"
    items = saved_items()
    imbalance = saved_imbalance()
    for number in 1..=2 {
      words = played(number)
      expect items.filter(row => row.list == "{number}").map(row => row.word) == words
      difficulty = F64(words.sum(word => if word.ends_with("il") { -8 } else { -4 })) / 3.0
      expect imbalance
          .filter(row => row.list == "{number}" and row.measure == "mean difficulty")
          .map(row => row.actual)
        == [difficulty.to_fixed(4)]
    }
  })
}

test "of two recordings of a word, the one that was balanced is played" with scenarios {
  // Either take may come first. The mean is 5.25, and the take at 0 brings the list nearer to it.
  takes = each(
    "bil,b iː l,6,0,easy.wav\nbil,b iː l,6,9,hard.wav",
    "bil,b iː l,6,9,hard.wav\nbil,b iː l,6,0,easy.wav",
  )
  with_tool(() => {
    others = "pil,p iː l,6,6,pil.wav\nsil,s iː l,6,6,sil.wav"
    write_file("words.csv", "{samples.words_header}{takes}\n{others}\n")
    expect run_command("{inputs} --out out --lists 1 --size 3 --wrong-choices 0").exit_code == 0
    expect played(1).sorted() == ["easy", "pil", "sil"]
    expect saved("imbalance.csv").contains(`"mean difficulty","5.2500","4.0000"`)
  })
}

test "every file describes the recordings that its list's playlist plays" (
  more: List<Sample>,
  list_count: FewLists,
  list_size: FewItems,
  wrong_count: FewChoices,
  sounds_weight: Weight,
  seed: Int,
) with scenarios {
  takes = takes_with(more)
  with_tool(() => {
    write_takes(takes)
    shape = "--lists {list_count} --size {list_size} --wrong-choices {wrong_count}"
    run = run_command("{inputs} --out out {shape} --sounds-weight {sounds_weight} --seed {seed}")
    expect run.exit_code == 0
    readback.check_files(run.stdout, takes, list_count, list_size, wrong_count)
  })
}

fn has_two_neighbors_at(word: Str, at: Size, takes: [Take]) -> Bool {
  takes.count(row => row.word.starts_with(word[..at]) and row.word.ends_with(word[at + 1..])) == 3
}

test "where nothing else counts, mixed cards are as few as can be, and evenly spread" (
  added: FewTriples,
  list_count: FewLists,
  list_size: FewItems,
  seed: Int,
) with scenarios {
  takes = takes_with_mixed_cards(added)
  unmixed = takes.count(row => [0, 1, 2].any(at => has_two_neighbors_at(row.word, at, takes)))
  with_tool(() => {
    write_takes(takes)
    shape = "--lists {list_count} --size {list_size} --wrong-choices 2"
    expect run_command("{inputs} --out out {shape} --sounds-weight 0 --seed {seed}").exit_code == 0

    var counts = List<Int>()
    for number in 1..=list_count {
      list = readback.read_playlist(number, takes)
      items = readback.read_items(number, list)
      readback.check_cards(number, list, items, takes)
      counts.push(readback.count_mixed(list, items, takes))
    }

    expect counts.sum() == max(list_count * list_size - unmixed, 0)
    expect counts.all(count => counts.all(other => count <= other + 1))
  })
}

// With three wrong choices, the card of gris needs ris, which has a sound dropped.
const gris = "gris,g r iː s,4,-7,gris.wav\npris,p r iː s,,,\nkris,k r iː s,,,\n"

test "a card that no one position can fill is counted as mixed" with scenarios {
  // Neither a sound-alike nor a spelling with two pronunciations helps to fill a position.
  more_rows = each("", "wis,v iː s,,,\nkis,ɕ iː s,,,\nkis,k ɪ s,,,\n")
  with_tool(() => {
    write_study(dis_and_bil + more_rows, dis_sounds)
    expect run_command("{inputs} --out out --lists 1 --size 2") == CommandResult {
      stdout: """
        1 list of 2 words, from seed 1.
        Recordings: 2 used, 0 spare, 0 with too few neighbors for a card.
        Weights: sounds 1, length 1, difficulty 1, familiarity 1, mixed 1.
        Balance score: 1.88 as dealt, 1.88 after 0 swaps.

        List    Difficulty  Familiarity  Sounds  Mixed  Score  Furthest sound
        target       -7.00         5.50    6.00   0.00
        1            -7.00         5.50    6.00   1.00   1.88  sound t: 0 for 0.80

        """,
    }

    expect saved_imbalance()[2..4].map(row => row.joined()) == [
      "1|number of sounds|6.0000|6.0000|0.0000|0.0000",
      "1|mixed cards|0.0000|1.0000|1.0000|1.0000",
    ]
  })
}

test "mixed cards cost their weight times the square of their number" with scenarios {
  (option, weight, mixed, score) = each(
    ("--mixed-weight 3", 3, "2.00", "14.48"),
    ("--mixed-weight 0", 0, "2.00", "2.48"),
    ("--wrong-choices 2", 1, "0.00", "2.48"),
  )
  with_tool(() => {
    write_study(dis_and_bil + gris, dis_sounds)
    expect run_command("{inputs} --out out --lists 1 --size 3 {option}") == CommandResult {
      stdout: """
        1 list of 3 words, from seed 1.
        Recordings: 3 used, 0 spare, 0 with too few neighbors for a card.
        Weights: sounds 1, length 1, difficulty 1, familiarity 1, mixed {weight}.
        Balance score: {score} as dealt, {score} after 0 swaps.

        List    Difficulty  Familiarity  Sounds  Mixed  Score  Furthest sound
        target       -7.00         5.00   10.00   0.00
        1            -7.00         5.00   10.00   {mixed}  {score.pad_start(5)}  sound t: 0 for 1.20

        """,
    }
  })
}

test "with fewer than two wrong choices, mixed cards are no measure" with scenarios {
  options = "--wrong-choices {each(0, 1)} --mixed-weight 3"
  with_tool(() => {
    write_study(dis_and_bil + gris, dis_sounds)
    expect run_command("{inputs} --out out --lists 1 --size 3 {options}") == CommandResult {
      stdout: """
        1 list of 3 words, from seed 1.
        Recordings: 3 used, 0 spare, 0 with too few neighbors for a card.
        Weights: sounds 1, length 1, difficulty 1, familiarity 1.
        Balance score: 2.48 as dealt, 2.48 after 0 swaps.

        List    Difficulty  Familiarity  Sounds  Score  Furthest sound
        target       -7.00         5.00   10.00
        1            -7.00         5.00   10.00   2.48  sound t: 0 for 1.20

        """,
    }

    expect not saved("imbalance.csv").contains("mixed")
  })
}

test "each list's mixed cards are counted by themselves" with scenarios {
  rows = """
    dis,d iː s,5,-6,dis.wav
    mos,m uː s,5,-6,mos.wav
    ris,r iː s,,,
    vis,v iː s,,,
    dit,d iː t,,,
    mot,m uː t,,,
    mus,m ʉː s,,,
    mås,m oː s,,,
    """
  with_tool(() => {
    write_study(rows, "s,1\n")
    expect run_command("{inputs} --out out --lists 2 --size 1") == CommandResult {
      stdout: """
        2 lists of 1 word, from seed 1.
        Recordings: 2 used, 0 spare, 0 with too few neighbors for a card.
        Weights: sounds 1, length 1, difficulty 1, familiarity 1, mixed 1.
        Balance score: 2.00 as dealt, 2.00 after 0 swaps.

        List    Difficulty  Familiarity  Sounds  Mixed  Score  Furthest sound
        target       -6.00         5.00    3.00   0.00
        1            -6.00         5.00    3.00   1.00   1.00  sound s: 1 for 1.00
        2            -6.00         5.00    3.00   1.00   1.00  sound s: 1 for 1.00

        """,
    }
  })
}

test "each option reaches the results" with scenarios {
  with_tool(() => {
    weights = "--sounds-weight 2 --length-weight 3 --difficulty-weight 4 --familiarity-weight 5"
    run = run_command("{usual} --seed 7 --csv swedish {weights} --mixed-weight 6")
    expect run.stdout.starts_with("2 lists of 4 words, from seed 7.\n")
    expect run.stdout.contains("sounds 2, length 3, difficulty 4, familiarity 5, mixed 6.")
    expect saved_imbalance(separator: ';')[0].joined()
      == "1|mean difficulty|-5,7778|-6,0000|-0,2222|0,8000"
  })
}

test "with no wrong choices there are no cards" with scenarios {
  with_tool(() => {
    expect run_command("{inputs} --out out --lists 1 --size 9 --wrong-choices 0").exit_code == 0
    expect played(1).has("tak") and read_file("out/list-1-cards.html") is none
  })
}

test "a shortage of words is explained" with scenarios {
  with_tool(() => {
    expect run_command("{inputs} --out out --lists 3 --size 3") == refusal(
      "too few words: the lists need 9, but 8 of the 10 recorded can be used. "
        + "Spelled or pronounced like another: 1. Too few neighbors to fill a card: 1 (tak). "
        + "Add unrecorded words that are one sound from those, or lower --wrong-choices."
    )
  })
}

test "a word that's left out is named once, however many recordings it has" with scenarios {
  rows = """
    spik,s p iː k,5,-7,spik-1.wav
    duk,d ʉː k,6,-5,duk.wav
    spik,s p iː k,5,-8,spik-2.wav
    """
  with_tool(() => {
    write_study(dis_and_bil + rows, dis_sounds)
    expect run_command("{inputs} --out out --lists 1 --size 3") == refusal(
      "too few words: the lists need 3, but 2 of the 5 recorded can be used. "
        + "Too few neighbors to fill a card: 3 (spik, duk). "
        + "Add unrecorded words that are one sound from those, or lower --wrong-choices."
    )

    expect run_command("{inputs} --out out --lists 1 --size 2").exit_code == 0
    expect saved("summary.txt").ends_with("\nToo few neighbors for a card: spik, duk\n")
  })
}

// A row that's left out, unless it's said like bil, which has the neighbors for a card.
data Stray { spelling: StraySpelling, is_capital: Bool, is_said_like_bil: Bool }

type StraySpelling = Int where 0 <= it < 30

test "every spelling that's left out is named once, and a message has up to 20" (
  strays: List<Stray>,
) with scenarios {
  // These take the number of names to the limit, and past it.
  more = List.filled_by(each(1, 19, 20, 21), spelling => {
    Stray { spelling, is_capital: false, is_said_like_bil: false }
  })

  var rows = "", row_count = 0, seen = Set<Int>(), names = List<Text>()
  for at, stray in strays + more {
    name = "{if stray.is_capital { "Ö" } else { "ö" }}verraskning {stray.spelling}"
    rows.add("{name},{if stray.is_said_like_bil { "b iː l" } else { "t" }},5,-6,{at}.wav\n")
    if stray.is_said_like_bil { continue }
    row_count += 1
    if seen.add(stray.spelling) { names.push(name) }
  }

  with_tool(() => {
    write_study(dis_and_bil + rows, dis_sounds)
    rest = if names.size > 20 { " and {names.size - 20} more" } else { "" }
    expect run_command("{inputs} --out out --lists 1 --size 3").stderr
      .contains(" fill a card: {row_count} ({names.first_items(20).join(", ")}{rest}). Add ")

    expect run_command("{inputs} --out out --lists 1 --size 2").exit_code == 0
    expect saved("summary.txt").ends_with(" for a card: {names.join(", ")}\n")
  })
}

test "a number that's out of range is a usage error" with scenarios {
  wrong = each(
    "--lists 0 --size 1",
    "--lists 1 --size -1",
    "--lists 1 --size 1 --wrong-choices 26",
    "--lists 1 --size 1 --sounds-weight 1001",
    "--lists 1 --size 1 --mixed-weight 1001",
    "--lists 1 --size 1 --mixed-weight -1",
  )
  with_tool(() => {
    expect run_command("{inputs} --out out {wrong}").exit_code == 2
  })
}
