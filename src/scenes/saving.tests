// The --out folder, which gets a whole set of files or none, and never loses anything.
import file_details
import io
import server/scenarios {
  check_all_or_nothing, check_concurrent, read_file, run_command, write_file,
}
import ../main { inputs, refusal, usual, with_tool }
import ../samples
import ./output { entry_count, saved }

test "earlier lists are never overwritten" with scenarios {
  with_tool(() => {
    expect run_command(usual).exit_code == 0
    before = saved("list-1.m3u8")
    expect run_command("{usual} --seed 2") == refusal("out isn't empty, so choose another folder")
    expect saved("list-1.m3u8") == before
  })
}

test "nothing else that's at --out is overwritten either" with scenarios {
  (file, message) = each(
    ("out", "out: it isn't a folder"),
    ("out/notes.txt", "out isn't empty, so choose another folder"),
    ("out/.notes", "out isn't empty, so choose another folder"),
    ("out/old/summary.txt", "out isn't empty, so choose another folder"),
  )
  with_tool(() => {
    write_file(file, "mine")
    expect run_command(usual) == refusal(message)
    expect read_file(file) == "mine" and read_file("out/summary.txt") is none
  })
}

// What --out may name, and what's wrong with it however it's spelled.
table Out       | path: Str      | refused_as: Str? {
  current       | "."            | "the current folder"
  new_folder    | "new"          | none
  empty_folder  | "empty"        | none
  beyond_link   | "to-empty/new" | none
  link_to_empty | "to-empty"     | "a link"
  link_to_full  | "to-audio"     | "a link"
  link_to_file  | "to-words"     | "a link"
  broken_link   | "to-nothing"   | "a link"
  circular_link | "to-itself"    | "a link"
}

fn make_links() {
  io.make_folders("empty")
  file_details.make_symlink("empty", "to-empty")
  file_details.make_symlink("audio", "to-audio")
  file_details.make_symlink("words.csv", "to-words")
  file_details.make_symlink("nothing", "to-nothing")
  file_details.make_symlink("to-itself", "to-itself")
}

test "any --out gets the lists, or else is left alone with a reason and advice" with scenarios {
  (out, start, end) = (each(Out.all), each("", "./"), each("", "/", "//", "/.", "/./"))
  reason: Text? = if end.has('.') and out != :current {
    "end with /."
  } else {
    out.refused_as.map(what => "be {what}")
  }

  with_tool(() => {
    scenarios.main_host().run_function(() => make_links() catch e { panic("{e}") })
    before = entry_count()
    run = run_command("{inputs} --out {start}{out.path}{end} --lists 2 --size 4")
    if reason is some(why) {
      expect run == refusal("--out can't {why}, so name a new folder") and entry_count() == before
    } else {
      folder = out.path.trim_prefix("to-")  // read_file follows no links.
      expect run.exit_code == 0 and read_file("{folder}/list-2.m3u8") is not none
    }
  })
}

test "a folder of recordings that a playlist can't name is refused" with scenarios {
  folder = each("two\nlines", "two\rlines")
  with_tool(() => {
    write_file("{folder}/bil.wav", "")
    expect run_command(usual.replace("audio", "'{folder}'")) == refusal(
      "a playlist can't lead to the recordings, since a folder on the way has a line break, "
        + "a control character or something other than UTF-8 in its name"
    )

    expect read_file("out/list-1.m3u8") is none
  })
}

test "two runs into one folder don't mix their lists" with scenarios {
  with_tool(() => check_concurrent(usual, "{usual} --seed 2", busy: ["in progress"]))
}

test "whatever fails, there's a whole set of files or none" with scenarios {
  with_tool(() => check_all_or_nothing(usual))
}

test "the practice is part of that whole set" with scenarios {
  with_tool(() => check_all_or_nothing("{inputs} --out out --lists 1 --size 1 --practice 2"))
}

test "losing the summary changes only the exit code and a last message" with scenarios {
  extension = each(".wav", ".flac")
  with_tool(() => {
    write_file("words.csv", samples.words_file.replace(".wav", extension))
    printed = run_command(usual.replace("--out out", "--out printed"))
    run = scenarios.start_command(usual)
    run.close_output()
    expect run.wait_for_exit(1m) == 1
    expect run.stderr().starts_with("{printed.stderr}wordlists: the lists were saved in out, but ")
    expect saved("items.csv") == read_file("printed/items.csv")
  })
}
