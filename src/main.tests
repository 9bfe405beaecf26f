// Runs the real main on a simulated machine. The options are tested here, and each other topic has
// a file in scenes/.
import server/scenarios { CommandResult, read_file, run_command }
import ./samples
import ./scenes/given { write_study }
import ./scenes/output { played, saved_imbalance }

pub const inputs = "--words words.csv --sounds sounds.csv --recordings audio"
pub const usual = "{inputs} --out out --lists 2 --size 4"
pub const with_keep = "{inputs} --out out --keep keep.csv"

// Runs `scene` on a machine that has the program and the sample study.
pub fn with_tool(scene: fn()) {
  scenarios.run(main, autostart: false, () => {
    write_study(samples.word_rows, samples.sound_rows)
    scene()
  })
}

pub fn refusal(message: Str) -> CommandResult {
  CommandResult { exit_code: 1, stderr: "wordlists: {message}\n" }
}

test "each option reaches the results" with scenarios {
  with_tool(() => {
    weights = "--sounds-weight 2 --length-weight 3 --difficulty-weight 4 --familiarity-weight 5"
    run = run_command("{usual} --seed 7 --csv swedish {weights} --mixed-weight 6")
    expect run.stdout.starts_with("2 lists of 4 words, from seed 7.\n")
    expect run.stdout.contains("sounds 2, length 3, difficulty 4, familiarity 5, mixed 6.")
    expect saved_imbalance(separator: ';')[0].joined()
      == "1|mean difficulty|-5,7778|-6,0000|-0,2222|0,8000"
  })
}

test "with no wrong choices there are no cards" with scenarios {
  with_tool(() => {
    expect run_command("{inputs} --out out --lists 1 --size 9 --wrong-choices 0").exit_code == 0
    expect played(1).has("tak") and read_file("out/list-1-cards.html") is none
  })
}

test "a number that's out of range is a usage error" with scenarios {
  wrong = each(
    "--lists 0 --size 1",
    "--lists 1 --size -1",
    "--lists 1 --size 1 --wrong-choices 26",
    "--lists 1 --size 1 --sounds-weight 1001",
    "--lists 1 --size 1 --mixed-weight 1001",
    "--lists 1 --size 1 --mixed-weight -1",
  )
  with_tool(() => {
    expect run_command("{inputs} --out out {wrong}").exit_code == 2
  })
}
