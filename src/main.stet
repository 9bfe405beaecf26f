// The command: it reads the researcher's files, makes a plan and saves it as a new folder.
import cli
import file_details
import file_trees
import io
import system
import ./balance { Weight, Weights }
import ./earlier { Earlier }
import ./inventory { Inventory }
import ./keep
import ./lineup { Count }
import ./pages
import ./plan { Plan, Shortage }
import ./playlist
import ./practice
import ./report { Dialect }
import ./request { Request, WrongCount }
import ./sheet { Mistake }
import ./study { Study }
import ./words { Vocabulary }

// A run writes its files in one durable save of a whole folder, which never asks to replace one.
claim never uses files except [
  files.read,
  io.make_folders,
  file_trees.save_tree_with,
  file_trees.TreeWriter.add_file,
]

claim before file_trees.save_tree_with(_, options, _) {
  options.durable and not options.replace_target and file_trees.save_tree_with never called
}

type PracticeCount = Int where 0 <= it, "has to be at least 0"

// Divides recorded words into balanced lists for listening tests.
data Options {
  words: cli.File,  // CSV with the columns word, sounds, familiarity, difficulty and recording
  sounds: cli.File,  // CSV with the columns sound and frequency
  recordings: cli.File,  // the folder that holds the recordings
  out: cli.File,  // a new or empty folder for the results
  lists: Count,  // how many lists to make
  size: Count,  // how many words each list has
  keep: cli.File?,  // an earlier run's items.csv, whose items stay where they are
  practice: PracticeCount = 0,  // how many familiar spare words to play before the first list
  wrong_choices: WrongCount = 3,  // wrong choices on each card, or 0 for no cards
  seed: Int = 1,  // another number gives other lists
  csv: Dialect = :english,  // swedish writes semicolons and decimal commas
  sounds_weight: Weight = 1,  // how much the sounds count in the score
  length_weight: Weight = 1,  // how much word length counts
  difficulty_weight: Weight = 1,  // how much difficulty counts
  familiarity_weight: Weight = 1,  // how much familiarity counts
  mixed_weight: Weight = 1,  // how much cards count whose wrong choices mix positions
}

Options is cli.Cli {
  words as "--words FILE",
  sounds as "--sounds FILE",
  recordings as "--recordings FOLDER",
  out as "--out FOLDER",
  keep as "--keep FILE",
  csv as "--csv"
}

fn Options.request(self) -> Request {
  Request {
    list_count: @lists,
    list_size: @size,
    wrong_count: @wrong_choices,
    seed: @seed,
    weights: Weights {
      sounds: @sounds_weight,
      length: @length_weight,
      difficulty: @difficulty_weight,
      familiarity: @familiarity_weight,
      mixed: @mixed_weight,
    },
  }
}

// Why a run stopped, in words for the user.
type Failure { message: Text }

fn read_input<T: Owned>(file: Path, parse: fn([u8]) -> T fails Mistake) -> T {
  bytes = io.read(file)
  parse(bytes) catch e {
    fail Failure { message: "{file.display()}, line {e.line}: {e.message}" }
  }
}

fn real_folder(path: Path) -> Text {
  if io.stat(path) is some(stat) and stat.kind != :folder { fail io.error(path, :not_folder) }
  io.real_path(path)
}

fn explain(shortage: Shortage, request: Request) -> Failure {
  needed = i128(request.list_count) * i128(request.list_size)
  repeats =
    shortage.recorded - shortage.without_card.size - shortage.like_practice - shortage.available
  var message = "too few words: the lists need {needed}, but {shortage.available} of the "
    + "{shortage.recorded} recorded can be used."
  if repeats > 0 {
    message.add(" Spelled or pronounced like another: {repeats}.")
  }

  if shortage.like_practice > 0 {
    message.add(
      " Spelled or pronounced like a practice word in the --keep file: {shortage.like_practice}."
    )
  }

  if not shortage.without_card.is_empty() {
    names = first_names(words.spellings(shortage.without_card), 20)
    message.add(" Too few neighbors to fill a card: {shortage.without_card.size} ({names}).")
    message.add(" Add unrecorded words that are one sound from those, or lower --wrong-choices.")
  }

  Failure { message }
}

fn explain_practice(available: Size, asked: PracticeCount, plan: Plan) -> Failure {
  spare_count = plan.spare_count()
  var message = "too few practice words: you asked for {asked}, but {available} of the "
    + "{spare_count} spare can be used."
  if spare_count > available {
    message.add(" Spelled or pronounced like another: {spare_count - available}.")
  }

  Failure { message }
}

fn first_names(names: [Text], limit: Size) -> Text {
  rest = if names.size > limit { " and {names.size - limit} more" } else { "" }
  names.first_items(limit).join(", ") + rest
}

fn make_study(options: Options, vocabulary: Vocabulary, inventory: Inventory) -> Study {
  request = options.request()
  earlier: Earlier? = if options.keep is some(file) {
    read_input(file.path(), bytes => keep.parse(bytes, vocabulary, request))
  } else {
    none
  }

  plan = Plan(vocabulary, inventory, request, earlier) catch e { fail explain(e, request) }
  practice_items = practice.items(plan, vocabulary, options.practice) catch e {
    fail explain_practice(e.available, options.practice, plan)
  }

  Study { plan, practice: practice_items }
}

// Returns each file's name and text.
fn results(
  study: Study,
  inventory: Inventory,
  recordings_folder: Str,
  dialect: Dialect,
) -> List<(Text, Text)> {
  plan = study.plan
  has_cards = plan.request.has_cards()
  var files: List<(Text, Text)> = [
    ("summary.txt", report.summary(study, inventory) + report.left_out(plan)),
    ("imbalance.csv", report.imbalance_csv(plan, inventory, dialect)),
    ("items.csv", report.items_csv(study, inventory, dialect)),
  ]

  for (part, items) in study.parts() {
    name: Text = match part {
      :list(number) => "list-{number.zero_pad("{plan.lists.size}".size)}"
      :practice => "practice"
    }

    files.push(("{name}.m3u8", playlist.m3u(part, items, recordings_folder)))
    files.push(("{name}-scoring.html", pages.scoring_sheet(part, items, inventory, has_cards)))
    if has_cards {
      files.push(("{name}-cards.html", pages.card_sheet(part, items)))
    }
  }

  files
}

// Makes the folder for the results, or says why it won't do. Returns the way from there to the
// recordings, for the playlists.
fn prepare_out(out: Path, as_typed: Str, recordings: Str) -> Text {
  check_out_name(out, as_typed)
  io.make_folders(out)
  if not io.list_names(out).is_empty() {
    fail Failure { message: "{as_typed} isn't empty, so choose another folder" }
  }

  way_to_recordings = playlist.path_between(io.real_path(out), recordings)
  if not playlist.can_hold(way_to_recordings) {
    fail Failure {
      message: "a playlist can't lead to the recordings, since a folder on the way has a line "
        + "break, a control character or something other than UTF-8 in its name",
    }
  }

  way_to_recordings
}

// The finished folder is renamed to `out`, so that has to end with a folder's own name.
fn check_out_name(out: Path, as_typed: Str) {
  names = as_typed.split('/').filter(name => not name.is_empty())
  problem = if names.last() == "." {
    is_current = names.all(name => name == ".") and not as_typed.starts_with("/")
    if is_current { "be the current folder" } else { "end with /." }
  } else if file_details.metadata(out, follow: false)?.kind is some(:link) {
    "be a link"
  } else {
    return
  }

  fail Failure { message: "--out can't {problem}, so name a new folder" }
}

// The folder appears whole or not at all, and only where there's nothing to lose. Otherwise one
// run's scoring sheet could end up beside another's playlist.
fn save(out: Path, files: [(Text, Text)]) {
  options = system.TreeOptions {
    max_total_bytes: Size.largest(),
    max_entries: Size.largest(),
    mode: 0o666,
    allow_empty_target: true,
  }

  file_trees.save_tree_with(out, options, (edit tree) => {
    for (name, text) in files { tree.add_file(name, fill: add => add(text)) }
  }) catch e {
    fail Failure { message: "couldn't save {out.display()}: {e}" }
  }
}

// A player skips a missing file, which puts the scoring sheet out of step. It's only a warning,
// since lists are often planned before the recordings have been copied into place.
fn warn_of_missing(study: Study, folder: Path) {
  var missing = List<Text>()
  for file in study.parts().flat_map(((_, items)) => items.map(item => item.recording.file)) {
    path = folder.inside(file) else panic("a recording has a plain path")
    stat = io.stat(path) catch e {
      io.print_error("wordlists: warning: couldn't check {e.unquoted()}")
      continue
    }

    if stat?.kind is not some(:file) { missing.push(file) }
  }

  if missing.is_empty() { return }
  count = missing.size.with_noun("recording is", "recordings are")
  names = missing.first_items(5).join(", ") + if missing.size > 5 { " and more" } else { "" }
  io.print_error("wordlists: warning: {count} missing from {folder.display()}: {names}")
}

// Prints the summary of a study that's been saved, and then any warnings, even if that failed.
fn announce(study: Study, inventory: Inventory, options: Options) {
  io.write_stdout(report.summary(study, inventory)) catch e {
    warn_of_missing(study, options.recordings.path())
    fail Failure {
      message: "the lists were saved in {options.out.text()}, but the summary couldn't be printed: "
        + "{e.unquoted()}",
    }
  }

  warn_of_missing(study, options.recordings.path())
}

fn run(options: Options) {
  claim if succeeds { file_trees.save_tree_with returned _ }

  // Lists that were saved may be played, so their recordings are checked whatever else goes wrong.
  claim after file_trees.save_tree_with(_, _, _) returned _ { warn_of_missing called }

  inventory = read_input(options.sounds.path(), bytes => Inventory.parse(bytes))
  vocabulary = read_input(options.words.path(), bytes => Vocabulary.parse(bytes, inventory))
  recordings = real_folder(options.recordings.path())
  study = make_study(options, vocabulary, inventory)
  way_to_recordings = prepare_out(options.out.path(), options.out.text(), recordings)
  save(options.out.path(), results(study, inventory, way_to_recordings, options.csv))
  announce(study, inventory, options)
}

fn main() -> u8 {
  options = cli.read<Options>("wordlists") catch e { return cli.report(e) }
  run(options) catch e {
    message = match e {
      Failure(failure) => failure.message
      io.Error(error) => "{error.unquoted()}"
    }

    return io.report(1, "wordlists: {system.unquoted_line(message)}")
  }

  0
}
