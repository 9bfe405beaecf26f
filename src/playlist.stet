// Playlists in the M3U format, which most audio players read.
import ./list_items { Item }
import ./study { Part }

// `folder` leads from the playlist to the recordings, and ends with a slash. An item's title is
// only its number, in case the listener can see the player.
pub fn m3u(part: Part, items: [Item], folder: Str) -> Text {
  var text = "#EXTM3U\n"
  for at, item in items {
    text.add("#EXTINF:-1,{part.title()} item {at + 1}\n{folder}{item.recording.file}\n")
  }

  text
}

// A line break would split a path in two, and a name that isn't UTF-8 would be saved as another.
pub fn can_hold(path: Str) -> Bool { not path.char_list().any(c => c.is_unsafe_to_print()) }

expect can_hold("../Inspelningar från Örebro/")
expect not can_hold("../two\nlines/")

// Returns the way from one absolute folder to another. A relative path keeps the playlists working
// when the study's folder is copied to the computer in the test booth.
pub fn path_between(from: Str, to: Str) -> Text {
  start = from.split('/').filter(name => not name.is_empty())
  goal = to.split('/').filter(name => not name.is_empty())
  var common = 0
  while common < start.size and common < goal.size and start[common] == goal[common] { common += 1 }

  // A line that began with a name could begin with #, and be taken for a comment.
  var path = if common == start.size { "./" } else { "../".repeat(start.size - common) }
  for name in goal[common..] { path.add("{name}/") }
  path
}

expect path_between("/study/lists", "/study/audio") == "../audio/"
expect path_between("/study/lists", "/study") == "../"
expect path_between("/study/a/b", "/study/ab/b") == "../../ab/b/"
expect path_between("/study", "/study/#1") == "./#1/"
expect path_between("/lists", "/") == "../"
