// Reads what a run saved on the simulated machine.
import csv
import io
import server/scenarios { read_file }

pub fn saved(name: Str, folder: Str = "out") -> Text {
  read_file("{folder}/{name}") else panic("{folder}/{name} wasn't saved")
}

// The names of the recordings in a list's playlist, without their folder or their extension.
pub fn played(number: Int) -> List<Text> {
  saved("list-{number}.m3u8").lines().filter_map(line => {
    Text(try (try line.strip_prefix("../audio/")).strip_suffix(".wav"))
  })
}

// A row of items.csv. If the run made no cards, it has no answer and no choices.
pub data ItemRow {
  list: Text,
  item: Text,
  word: Text,
  sounds: Text,
  familiarity: Text,
  difficulty: Text,
  recording: Text,
  answer: Text?,
  choices: List<Text>,
}

pub fn ItemRow.without_card(self) -> ItemRow { ItemRow { ..self, answer: none, choices: [] } }

pub fn saved_items(folder: Str = "out") -> List<ItemRow> {
  csv.rows(saved("items.csv", folder), ',')[1..].map(cells => {
    [list, item, word, sounds, familiarity, difficulty, recording, ..] =
      cells else panic("a row of items.csv is too short")
    card = cells[7..]
    ItemRow {
      list,
      item,
      word,
      sounds,
      familiarity,
      difficulty,
      recording,
      answer: card.first(),
      choices: if card.is_empty() { [] } else { copy card[1..] },
    }
  })
}

// A row of imbalance.csv.
pub data ImbalanceRow {
  list: Text,
  measure: Text,
  target: Text,
  actual: Text,
  difference: Text,
  score: Text,
}

pub fn ImbalanceRow.joined(self) -> Text {
  "{@list}|{@measure}|{@target}|{@actual}|{@difference}|{@score}"
}

pub fn saved_imbalance(folder: Str = "out", separator: csv.Separator = ',') -> List<ImbalanceRow> {
  csv.rows(saved("imbalance.csv", folder), separator)[1..].map(cells => {
    [list, measure, target, actual, difference, score] =
      cells else panic("a row of imbalance.csv has six cells")
    ImbalanceRow { list, measure, target, actual, difference, score }
  })
}

// How the names of a list's three files end.
pub const endings: List<Text> = [".m3u8", "-scoring.html", "-cards.html"]

// How many files, folders and links the machine has.
pub fn entry_count() -> Size {
  scenarios.main_host().run_function(() => io.walk(".", _ => true).size catch e { panic("{e}") })
}
