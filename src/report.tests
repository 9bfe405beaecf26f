import ./balance { Weights }
import ./lineup { Count }
import ./request { WrongCount }
import ./samples { Rating }
import ./words { Vocabulary }

fn inventory() -> Inventory { Inventory.parse("sound,frequency\nb,1\np,3\niː,\nl,\n") }

// Both words go in one list, so every number can be worked out by hand.
fn tiny_plan(wrong_count: WrongCount, spelling: Str = "pil") -> Plan {
  file = "word,sounds,familiarity,difficulty,recording\nbil,b iː l,6,-8.5,b.wav\n{spelling},p iː l,3,-4,p.wav\n"
  request = Request {
    list_count: 1,
    list_size: 2,
    wrong_count,
    weights: Weights { sounds: 3 },
    seed: 1,
  }

  Plan(Vocabulary.parse(file, inventory()), inventory(), request)
}

fn without_practice(take plan: Plan) -> Study { Study { plan, practice: [] } }

fn cells(text: Str, separator: csv.Separator) -> List<Text> {
  csv.rows(text, separator).map(row => row.join("|"))
}

test "the table of imbalance" {
  expect cells(imbalance_csv(tiny_plan(1), inventory(), :english), ',') == [
    "list|measure|target|actual|difference|score",
    "1|mean difficulty|-6.2500|-6.2500|0.0000|0.0000",
    "1|mean familiarity|4.5000|4.5000|0.0000|0.0000",
    "1|number of sounds|6.0000|6.0000|0.0000|0.0000",
    "1|sound b|0.5000|1.0000|0.5000|0.7500",
    "1|sound p|1.5000|1.0000|-0.5000|0.7500",
  ]
}

test "a Swedish table has semicolons and decimal commas" {
  expect cells(imbalance_csv(tiny_plan(1), inventory(), :swedish), ';')
    .has("1|sound p|1,5000|1,0000|-0,5000|0,7500")
  expect cells(items_csv(without_practice(tiny_plan(0)), inventory(), :swedish), ';')
    .any(row => row.ends_with("|bil|b iː l|6|-8,5|b.wav"))
}

test "a table begins with the mark that makes Excel read it as UTF-8" {
  dialect = each(Dialect.all)
  expect imbalance_csv(tiny_plan(1), inventory(), dialect).starts_with("\u{feff}list")
  expect items_csv(without_practice(tiny_plan(1)), inventory(), dialect).starts_with("\u{feff}list")
}

test "an item's row has its card" {
  rows = cells(items_csv(without_practice(tiny_plan(1)), inventory(), :english), ',')
  expect rows[0] == "list|item|word|sounds|familiarity|difficulty|recording|answer|A|B"
  expect rows.any(row => row.ends_with("|b.wav|A|bil|pil") or row.ends_with("|b.wav|B|pil|bil"))
}

expect items_csv(without_practice(tiny_plan(0, "=1+1")), inventory(), :english).contains("'=1+1")

test "the summary" {
  expect summary(without_practice(tiny_plan(1)), inventory()) == """
    1 list of 2 words, from seed 1.
    Recordings: 2 used, 0 spare, 0 with too few neighbors for a card.
    Weights: sounds 3, length 1, difficulty 1, familiarity 1.
    Balance score: 1.50 as dealt, 1.50 after 0 swaps.

    List    Difficulty  Familiarity  Sounds  Score  Furthest sound
    target       -6.25         4.50    6.00
    1            -6.25         4.50    6.00   1.50  sound b: 1 for 0.50

    """
}

fn plan_of_two_lists(words_file: Str, list_size: Count) -> Plan {
  request = Request { list_count: 2, list_size, wrong_count: 0, weights: Weights {}, seed: 1 }
  file = "word,sounds,familiarity,difficulty,recording\n{words_file}"
  Plan(Vocabulary.parse(file, inventory()), inventory(), request)
}

test "familiarity that's a share of a corpus isn't rounded away" {
  plan = plan_of_two_lists("bil,b iː l,0.00001,1,b.wav\npil,p iː l,0.00004,1,p.wav\n", 1)
  expect cells(imbalance_csv(plan, inventory(), :english), ',')
    .any(row => row.ends_with("|mean familiarity|0.00002500|0.00004000|0.00001500|1.0000"))
  expect summary(without_practice(plan), inventory()).contains(" 0.000040 ")
}

type Exponent = Int where -40 <= it <= 12

fn is_within(shown: Str, value: F64, tolerance: F64) -> Bool {
  shown.to_float() is some(number) and (number - value).abs() <= tolerance
}

test "on any scale, the tables show a list's means to a small part of the words' spread" (
  ratings: [Rating; 4],
  exponent: Exponent,
) {
  var file = ""
  for at, rating in ratings {
    file.add("w{at},{"b ".repeat(at + 1)},{rating}e{exponent},{rating}e{exponent},{at}.wav\n")
  }

  plan = plan_of_two_lists(file, 2)
  rows = csv.rows(imbalance_csv(plan, inventory(), :english), ',')
  lines = summary(without_practice(plan), inventory())
    .lines()
    .last_items(3)
    .map(line => line.words().list())
  values = plan.lineup.pool.map(recording => recording.difficulty)
  target = values.sum() / 4.0
  spread = values.sorted()[3] - values.sorted()[0]
  if spread == 0.0 { return }

  for at, list in plan.lists {
    actual = list.map(item => item.recording.difficulty).sum() / 2.0
    for column, measure in ["mean difficulty", "mean familiarity"] {
      row = rows.filter(row => row[0] == "{at + 1}" and row[1] == measure)[0]
      expect is_within(row[2], target, spread / 4000.0)
      expect is_within(row[3], actual, spread / 4000.0)
      expect is_within(row[4], actual - target, spread / 4000.0)
      expect is_within(lines[0][column + 1], target, spread / 40.0)
      expect is_within(lines[at + 1][column + 1], actual, spread / 40.0)
    }
  }
}

test ranges {
  [3]                         => "3"
  [1, 2]                      => "1-2"
  [1, 3]                      => "1, 3"
  [7, 20, 21, 22, 23, 24, 25] => "7, 20-25"
  [1, 2, 4, 5, 6, 8]          => "1-2, 4-6, 8"
}
