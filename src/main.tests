// These tests run the real main on a simulated machine.
import server/scenarios { CommandResult, run_command, write_file }

const words_header = "word,sounds,familiarity,difficulty,recording"
const inputs = "--words words.csv --sounds sounds.csv"

fn with_tool(scene: fn()) {
  scenarios.run(main, autostart: false, () => {
    write_file("sounds.csv", "sound,frequency\na,1\n")
    write_file("words.csv", "{words_header}\na,a,1,1,a.wav\n")
    scene()
  })
}

fn refusal(message: Str) -> CommandResult {
  CommandResult { exit_code: 1, stderr: "wordlists: {message}\n" }
}

test "an input's mistake is reported with its file and line" with scenarios {
  with_tool(() => {
    expect run_command(inputs) == CommandResult { stdout: "1 recording\n" }
    expect run_command("--words x --sounds sounds.csv") == refusal("x: no such file or folder")
    write_file("words.csv", "{words_header}\na,a,1,hard,a.wav\n")
    expect run_command(inputs)
      == refusal("words.csv, line 2: the difficulty \"hard\" isn't a number")
    write_file("sounds.csv", "sound,frequency\na,many\n")
    expect run_command(inputs)
      == refusal("sounds.csv, line 2: the frequency \"many\" isn't a number")
  })
}
