// These tests run the real main on a simulated machine.
import server/scenarios { CommandResult, run_command, write_file }

fn with_tool(scene: fn()) {
  scenarios.run(main, autostart: false, files: [("sounds.csv", "sound,frequency\na,1\n")], scene)
}

fn refusal(message: Str) -> CommandResult {
  CommandResult { exit_code: 1, stderr: "wordlists: {message}\n" }
}

test "an input's mistake is reported with its file and line" with scenarios {
  with_tool(() => {
    expect run_command("--sounds sounds.csv") == CommandResult { stdout: "1 sound\n" }
    expect run_command("--sounds x") == refusal("x: no such file or folder")
    write_file("sounds.csv", "sound,frequency\na,many\n")
    expect run_command("--sounds sounds.csv")
      == refusal("sounds.csv, line 2: the frequency \"many\" isn't a number")
  })
}
