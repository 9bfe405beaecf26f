// Mistakes and odd cells in the words and the sounds, and recordings that can't be found.
import csv
import server/scenarios { CommandResult, read_file, run_command, write_file }
import ../main { inputs, refusal, usual, with_keep, with_tool }
import ../samples
import ./given { without_cards, write_study }

test "an input's mistake is reported with its file and line" with scenarios {
  with_tool(() => {
    expect run_command(usual.replace("words.csv", "x")) == refusal("x: no such file or folder")
    expect run_command(usual.replace("audio", "x")) == refusal("x: no such file or folder")
    write_file("words.csv", samples.words_file.replace("-6", "hard"))
    expect run_command(usual)
      == refusal("words.csv, line 11: the difficulty \"hard\" isn't a number")
    write_file("sounds.csv", "sound,frequency\na,many\n")
    expect run_command(usual)
      == refusal("sounds.csv, line 2: the frequency \"many\" isn't a number")
  })
}

// Three recorded words with these familiarities, and an unrecorded one with these cells.
fn rows_with_numbers(
  separator: csv.Separator,
  recorded: [Str],
  familiarity: Str,
  difficulty: Str = "",
) -> Text {
  rows = """
    bil|b iː l|{recorded[0]}|-7|bil.wav
    pil|p iː l|{recorded[1]}|-6|pil.wav
    sil|s iː l|{recorded[2]}|-8|sil.wav
    mil|m iː l|{familiarity}|{difficulty}|
    """
  rows.replace("|", "{Char(separator)}")
}

const bil_sounds = "b,1\np,2\ns,3\nl,8\n"

test "an unrecorded word's non-number doesn't get 12.400 read as 12.4" with scenarios {
  (separator, number, other): (csv.Separator, Str, Str) = each(
    (';', "12.400", "1.250.000"),
    (';', "12.400", "n.a."),
    (';', "12.400", "."),
    ('\t', "12,400", "1,250,000"),
  )
  with_tool(() => {
    write_study(rows_with_numbers(separator, [number, "950", "300"], other), bil_sounds, separator)
    expect run_command("{inputs} --out out --lists 1 --size 3") == refusal(
      "words.csv, line 2: the familiarity {number} may have a thousands separator, "
        + "so save the column without one, or with more or fewer decimals"
    )
  })
}

test "an unrecorded word's NA doesn't get a good column refused" with scenarios {
  last = each("3.015", "3.000")
  with_tool(() => {
    write_study(rows_with_numbers(';', ["5.125", "4.250", last], "NA", "NA"), bil_sounds, ';')
    expect run_command("{inputs} --out out --lists 1 --size 3") == CommandResult {
      stdout: """
        1 list of 3 words, from seed 1.
        Recordings: 3 used, 0 spare, 0 with too few neighbors for a card.
        Weights: sounds 1, length 1, difficulty 1, familiarity 1, mixed 1.
        Balance score: 0.61 as dealt, 0.61 after 0 swaps.

        List    Difficulty  Familiarity  Sounds  Mixed  Score  Furthest sound
        target       -7.00         4.13    9.00   0.00
        1            -7.00         4.13    9.00   0.00   0.61  sound b: 1 for 0.43

        """,
    }
  })
}

table Name      | text: Str {
  small         | "å"
  capital       | "Å"
  decomposed    | "a\u{30a}"
  plain         | "a"
  plain_capital | "A"
}

test "a run is refused just when two rows have one file on a disk that ignores case" (
  names: [(Name, Name); 3],
) with scenarios {
  rows = [("bil", "b iː l"), ("pil", "p iː l"), ("sil", "s iː l")]
  files = names.map(((folder, name)) => "{folder.text}/{name.text}.wav")
  with_tool(() => {
    scenarios.main_host().edit_disk(disk => disk.ignores_case = true)
    var text = Text(samples.words_header)
    for at, (word, sounds) in rows {
      text.add("{word},{sounds},6,-8,{files[at]}\n")
      write_file("audio/{files[at]}", word)
    }

    write_file("words.csv", text)
    heard = Set.of(files.filter_map(file => read_file("audio/{file}")))
    run = run_command("{inputs} --out out --lists 1 --size 3 --wrong-choices 0")
    expect run.exit_code == if heard.size == 3 { 0 } else { 1 }
  })
}

test "a missing recording gets a warning" with scenarios {
  with_tool(() => {
    write_file("words.csv", samples.words_file.replace("bil.wav", "anna/bil.wav"))
    run = run_command(usual)
    expect run.exit_code == 0
    expect run.stderr == "wordlists: warning: 1 recording is missing from audio: anna/bil.wav\n"

    write_file("words.csv", samples.words_file.replace(".wav", ".flac"))
    warning = run_command(usual.replace("--out out", "--out other")).stderr
    expect warning.starts_with("wordlists: warning: 8 recordings are missing from audio: ")
    expect warning.count(".flac") == 5 and warning.ends_with(" and more\n")
  })
}

test "a folder doesn't pass for a recording" with scenarios {
  with_tool(() => {
    write_file("audio/anna/bil.wav", "")
    write_file("words.csv", samples.words_file.replace("bil.wav", "anna"))
    expect run_command(usual).stderr
      == "wordlists: warning: 1 recording is missing from audio: anna\n"
  })
}

test "a file doesn't pass for the folder of recordings" with scenarios {
  with_tool(() => {
    expect run_command(usual.replace("audio", "audio/bil.wav"))
      == refusal("audio/bil.wav: it isn't a folder")
    expect read_file("out/list-1.m3u8") is none
  })
}

test "a sound that the table of sounds lacks is refused" with scenarios {
  rows = "bil,b iː l,6,-8,bil.wav\nsol,s uː l,5,-6,sol.wav\n"
  with_tool(() => {
    write_study(rows, "s,1\nl,3\n")
    write_file("words.csv", samples.words_header + rows.replace("uː", "u:"))
    expect run_command("{inputs} --out out --lists 1 --size 2 --wrong-choices 0")
      == refusal("words.csv, line 3: the sound u: isn't in the table of sounds")
  })
}

test "a Swedish spreadsheet's files are read, with their columns in any order" with scenarios {
  words = """
    Recording;Word;Note;Sounds;Difficulty;Familiarity
    bil.wav;bil;ja, bra;b iː l;−8,5;6,5
    gris.wav;gris;ja, bra;g r iː s;−7;4
    sol.wav;sol;ja, bra;s uː l;−6,5;5,5
    is.wav;is;ja, bra;iː s;−3;2
    """
  weights = "--sounds-weight 2 --length-weight 3 --difficulty-weight 4 --familiarity-weight 5"
  with_tool(() => {
    write_file("words.csv", words)
    write_file("sounds.csv", "sound;frequency\ns;5\nl;3,5\nb;1\niː;\ng;\nr;\nuː;\n")
    for word in ["bil", "gris"] { write_file("audio/{word}.wav", "") }
    write_file("keep.csv", "{without_cards}1,1,bil,bil.wav\n1,2,gris,gris.wav\n")
    expect run_command("{with_keep} --lists 1 --size 2 --wrong-choices 0 {weights}")
      == CommandResult {
        stdout: """
          1 list of 2 words, from seed 1.
          Recordings: 2 used, 2 spare, 0 with too few neighbors for a card.
          Items kept: 2 of 2.
          Weights: sounds 2, length 3, difficulty 4, familiarity 5.
          Balance score: 17.40 as dealt, 17.40 after 0 swaps.

          List    Difficulty  Familiarity  Sounds  Score  Furthest sound
          target       -6.25         4.50    6.00
          1            -7.75         5.25    7.00  17.40  sound b: 1 for 0.32

          """,
      }
  })
}
