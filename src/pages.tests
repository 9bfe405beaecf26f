import random
import ./cards { Card }
import ./words { Recording, Word }

fn inventory() -> Inventory { Inventory.parse("sound,frequency\nb,1\np,1\niː,1\nl,1\n") }

fn item(spelling: Str, wrong_count: Size, answer: Size) -> Item {
  var rng = random.new(1)
  word = Word(spelling, [0, 2, 3])
  Item {
    recording: Recording { word, file: "a.wav", familiarity: 0.0, difficulty: 0.0 },
    card: Card(word, [Word("pil", [1, 2, 3])], Set(), wrong_count, answer, edit rng),
  }
}

test "a scoring sheet has each word's sounds and answer, and the totals" {
  sheet =
    scoring_sheet(:list(2), [item("bil", 1, 1), item("Bill", 1, 0)], inventory(), has_cards: true)
  expect sheet.contains("<h1>List 2: scoring sheet</h1>")
  expect sheet.contains("<td>1</td><th>bil</th><td>b iː l</td><td>B</td>")
  expect sheet.contains("<td>2</td><th>Bill</th><td>b iː l</td><td>A</td>")
  expect sheet.contains(`Total</th><td class="mark">/ 6</td><td class="mark">/ 2</td>`)
}

test "without cards, a scoring sheet has no column for their answers" {
  sheet = scoring_sheet(:list(1), [item("bil", 0, 0)], inventory(), has_cards: false)
  expect not sheet.contains("Card answer") and not sheet.contains("<td>A</td>")
}

test "a card shows its choices all alike" {
  expect card_sheet(:list(2), [item("bil", 1, 1)])
    .contains("<h2>2:1</h2><ol><li><b>A</b> pil</li><li><b>B</b> bil</li></ol>")
}

test "the practice's pages are a list's, under another name" {
  items = [item("bil", 1, 1)]
  expect scoring_sheet(:practice, items, inventory(), has_cards: true)
    == scoring_sheet(:list(2), items, inventory(), has_cards: true).replace("List 2", "Practice")
  expect card_sheet(:practice, items)
    == card_sheet(:list(2), items).replace("List 2", "Practice").replace("2:1", "P:1")
}

test "the largest card has a letter of its own for each choice" {
  position = each(0..26)
  expect letter(position) == "{Char(u8('A' + position))}"
}

test "a spelling can't add markup" {
  items = [item("<i>&", 1, 0)]
  expect card_sheet(:list(1), items).contains("&lt;i&gt;&amp;")
  expect scoring_sheet(:list(1), items, inventory(), has_cards: true).contains("&lt;i&gt;&amp;")
}
