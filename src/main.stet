// The command: it reads the researcher's files, and reports on them.
import cli
import io
import system
import ./inventory { Inventory }
import ./sheet { Mistake }
import ./words { Vocabulary }

// Divides recorded words into balanced lists for listening tests.
data Options {
  words: cli.File,   // CSV with the columns word, sounds, familiarity, difficulty and recording
  sounds: cli.File,  // CSV with the columns sound and frequency
}

Options is cli.Cli { words as "--words FILE", sounds as "--sounds FILE" }

// Why a run stopped, in words for the user.
type Failure { message: Text }

fn read_input<T: Owned>(file: cli.File, parse: fn([u8]) -> T fails Mistake) -> T {
  bytes = io.read(file.path()) catch e { fail Failure { message: "{e.unquoted()}" } }
  parse(bytes) catch e {
    fail Failure { message: "{file.text()}, line {e.line}: {e.message}" }
  }
}

fn run(options: Options) {
  inventory = read_input(options.sounds, bytes => Inventory.parse(bytes))
  vocabulary = read_input(options.words, bytes => Vocabulary.parse(bytes, inventory))
  Console.print(vocabulary.recordings.size.with_noun("recording", "recordings"))
}

fn main() -> u8 {
  options = cli.read<Options>("wordlists") catch e { return cli.report(e) }
  run(options) catch e {
    return io.report(1, "wordlists: {system.unquoted_line(e.message)}")
  }

  0
}
