// Tables of what the lists hold, and of the imbalance that remains.
import csv
import unicode
import ./balance { Kind, Measure, points }
import ./earlier { Earlier }
import ./inventory { Inventory }
import ./lineup { Place }
import ./list_items { Item }
import ./pages
import ./plan { Plan }
import ./request { Request }
import ./study { Study }
import ./words

// How a spreadsheet expects its CSV.
pub table Dialect | separator: csv.Separator | decimal_mark: Str {
  english         | ','                      | "."
  swedish         | ';'                      | ","
}

fn Dialect.localize(self, number: Str) -> Text { number.replace(".", @decimal_mark) }

// Excel needs the byte-order mark to show å, ä and ö.
fn Dialect.write(self, rows: [List<Text>]) -> Text {
  var writer = csv.Writer.for_people(@separator)
  for row in rows { writer.write_row(row) }
  "\u{feff}{writer.take_text()}"
}

// Rounds first, so that a tiny negative number doesn't show as -0.00. A number that needs more
// places than can be rounded to is written in full, as in 2.5e-20.
fn fixed(number: F64, places: Int) -> Text {
  if places > 15 { "{number}" } else { number.round_to(places).to_fixed(places) }
}

// How a list stands on one measure: in means for difficulty and familiarity, and otherwise in
// sounds or cards.
data Standing { kind: Kind, step: F64, target: F64, actual: F64 }

fn Standing.new(measure: Measure, list: [Size]) -> Standing {
  divisor = match measure.kind {
    :difficulty | :familiarity => F64(list.size)
    :length | :mixed | :sound(_) => 1.0
  }

  Standing {
    kind: measure.kind,
    step: measure.step,
    target: list.map(pick => measure.targets[pick]).sum() / divisor,
    actual: list.map(pick => measure.amounts[pick]).sum() / divisor,
  }
}

fn Standing.difference(self) -> F64 { @actual - @target }

// Writes one of this standing's numbers. A fine scale gets more places, or every list would seem
// to be on target.
fn Standing.show(self, number: F64, places: Int) -> Text {
  if @step == 0.0 or @step > 0.1 { return fixed(number, places) }
  more = (-@step.log10()).floor().to_int() else panic("a step is finite and above 0")
  fixed(number, places + more)
}

fn label(kind: Kind, inventory: Inventory) -> Text {
  match kind {
    :difficulty => "mean difficulty"
    :familiarity => "mean familiarity"
    :length => "number of sounds"
    :mixed => "mixed cards"
    :sound(sound) => "sound {inventory.targets[sound].symbol}"
  }
}

// A row for each list and measure. The last column adds up to the balance score.
pub fn imbalance_csv(plan: Plan, inventory: Inventory, dialect: Dialect) -> Text {
  var rows: List<List<Text>> = [["list", "measure", "target", "actual", "difference", "score"]]
  for at, list in plan.lineup.lists {
    for measure in plan.measures {
      standing = Standing(measure, list)
      var row: List<Text> = ["{at + 1}", label(measure.kind, inventory)]
      for number in [standing.target, standing.actual, standing.difference()] {
        row.push(dialect.localize(standing.show(number, 4)))
      }

      row.push(dialect.localize(fixed(points(measure.cost(list)), 4)))
      rows.push(row)
    }
  }

  dialect.write(rows)
}

// A row for each word that's played, to join with the listeners' results. The practice is last.
pub fn items_csv(study: Study, inventory: Inventory, dialect: Dialect) -> Text {
  request = study.plan.request
  var header: List<Text> = [
    "list", "item", "word", "sounds", "familiarity", "difficulty", "recording",
  ]
  if request.has_cards() {
    header.push("answer")
    for position in 0..=request.wrong_count { header.push(pages.letter(position)) }
  }

  var rows: List<List<Text>> = [header]
  for (part, items) in study.parts() {
    for i, item in items {
      recording = item.recording
      var row: List<Text> = [
        part.tag(),
        "{i + 1}",
        recording.word.spelling,
        inventory.transcribe(recording.word.sounds),
        dialect.localize("{recording.familiarity}"),
        dialect.localize("{recording.difficulty}"),
        recording.file,
      ]

      if request.has_cards() {
        row.push(pages.letter(item.card.answer))
        for choice in item.card.choices() { row.push(choice.spelling) }
      }

      rows.push(row)
    }
  }

  dialect.write(rows)
}

pub fn summary(study: Study, inventory: Inventory) -> Text {
  plan = study.plan
  var lines: List<Text> = [request_line(plan.request), recordings_line(plan)]
  if plan.earlier is some(earlier) { lines.append(kept_lines(plan, earlier)) }
  if not study.practice.is_empty() { lines.push(practice_line(study.practice)) }
  lines.append([weights_line(plan.request), score_line(plan)])
  "{lines.join("\n")}\n\n{overview(plan, inventory)}"
}

fn request_line(request: Request) -> Text {
  lists = request.list_count.with_noun("list", "lists")
  "{lists} of {request.list_size.with_noun("word", "words")}, from seed {request.seed}."
}

fn recordings_line(plan: Plan) -> Text {
  "Recordings: {plan.used_count()} used, {plan.spare_count()} spare, "
    + "{plan.without_card.size} with too few neighbors for a card."
}

fn practice_line(items: [Item]) -> Text {
  "Practice: {items.map(item => item.recording.word.spelling).join(", ")}."
}

fn weights_line(request: Request) -> Text {
  weights = request.weights
  mixed = if request.counts_mixed_cards() { ", mixed {weights.mixed}" } else { "" }
  "Weights: sounds {weights.sounds}, length {weights.length}, difficulty {weights.difficulty}, "
    + "familiarity {weights.familiarity}{mixed}."
}

fn score_line(plan: Plan) -> Text {
  dealt = fixed(points(plan.dealt_score), 2)
  final = fixed(points(balance.score(plan.measures, plan.lineup.lists)), 2)
  "Balance score: {dealt} as dealt, {final} after {plan.swap_count.with_noun("swap", "swaps")}."
}

// Says what to reprint.
fn kept_lines(plan: Plan, earlier: Earlier) -> List<Text> {
  var lines: List<Text> = ["Items kept: {earlier.kept.size} of {plan.used_count()}."]
  for list in 0..plan.lists.size {
    (new_words, new_cards) = whats_new(earlier, plan.request, list)
    var halves = List<Text>()
    if not new_words.is_empty() { halves.push("new words at {ranges(new_words)}") }
    if not new_cards.is_empty() { halves.push("new cards at {ranges(new_cards)}") }
    if not halves.is_empty() { lines.push("List {list + 1}: {halves.join("; ")}.") }
  }

  lines
}

// The numbers of a list's items that have new words, and of the kept ones that have new cards.
fn whats_new(earlier: Earlier, request: Request, list: Size) -> (List<Int>, List<Int>) {
  claim every item in 0..request.list_size {
    result.0.has(item + 1) == not earlier.kept.has(Place { list, item })
  }

  claim every item in 0..request.list_size {
    result.1.has(item + 1)
      == (request.wrong_count > 0
        and earlier.kept.get(Place { list, item }) is some(kept)
        and kept.card() is none)
  }

  numbers = List.filled_by(request.list_size, item => item + 1)
  new_words = numbers.filter(number => not earlier.kept.has(Place { list, item: number - 1 }))
  new_cards = numbers.filter(number => {
    request.has_cards()
      and earlier.kept.get(Place { list, item: number - 1 }) is some(kept)
      and kept.card() is none
  })

  (new_words, new_cards)
}

// Writes rising numbers as in 7, 20-25.
fn ranges(numbers: [Int]) -> Text {
  var parts = List<Text>(), start = 0
  for at, number in numbers {
    if numbers.get(at + 1) == number + 1 { continue }
    parts.push(if start == at { "{number}" } else { "{numbers[start]}-{number}" })
    start = at + 1
  }

  parts.join(", ")
}

fn overview(plan: Plan, inventory: Inventory) -> Text {
  var header: List<Text> = ["List", "Difficulty", "Familiarity", "Sounds"]
  if plan.request.counts_mixed_cards() { header.push("Mixed") }
  header.append(["Score", "Furthest sound"])

  var rows: List<List<Text>> = [header]
  for at, list in plan.lineup.lists {
    standings = plan.measures.map(measure => Standing(measure, list))
    overall = standings.filter(standing => standing.kind is not :sound(_))
    if at == 0 {
      rows.push([Text("target")] + overall.map(standing => standing.show(standing.target, 2)))
    }

    sounds = standings.filter(standing => standing.kind is :sound(_))
    furthest = sounds.max_by(standing => standing.difference().abs())
      else panic("an inventory has a sound to match")
    rows.push(
      [Text("{at + 1}")] + overall.map(standing => standing.show(standing.actual, 2)) + [
        fixed(points(balance.list_score(plan.measures, list)), 2),
        "{label(furthest.kind, inventory)}: {fixed(furthest.actual, 0)} for {fixed(furthest.target, 2)}",
      ]
    )
  }

  unicode.format_table(rows, List.filled_by(header.size, column => {
    if 0 < column < header.size - 1 { :right } else { :left }
  }))
}

// Names the words that were left out, so that the researcher can add neighbors for them.
pub fn left_out(plan: Plan) -> Text {
  if plan.without_card.is_empty() { return "" }
  names = words.spellings(plan.without_card).join(", ")
  "\nToo few neighbors for a card: {names}\n"
}
