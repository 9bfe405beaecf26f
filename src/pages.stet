// The pages to print: a scoring sheet for the tester, and cards for the listener.
import markup
import ./inventory { Inventory }
import ./list_items { Item }
import ./study { Part }

const style: Html = embed "style.html"
const letters = "ABCDEFGHIJKLMNOPQRSTUVWXYZ"

// The label of a card's choice.
pub fn letter(position: Size) -> Str { letters[position..position + 1] }

fn page(title: Str, body: Html) -> Text {
  html: Html = """
    <!doctype html>
    <html lang="en">
    <head><meta charset="utf-8"><title>{title}</title>
    {style}</head>
    <body>
    <h1>{title}</h1>
    {body}
    </body>
    </html>

    """
  html.text()
}

pub fn scoring_sheet(part: Part, items: [Item], inventory: Inventory, has_cards: Bool) -> Text {
  var rows = List<Html>()
  for at, item in items {
    word = item.recording.word
    answer: Html = if has_cards { "<td>{letter(item.card.answer)}</td>" } else { "" }
    rows.push("""
      <tr><td>{at + 1}</td><th>{word.spelling}</th><td>{inventory.transcribe(word.sounds)}</td>{answer}<td></td><td class="mark">/ {word.sounds.size}</td><td class="mark">☐</td></tr>

      """)
  }

  answer_heading: Html = if has_cards { "<th>Card answer</th>" } else { "" }
  sound_count = items.sum(item => item.recording.word.sounds.size)
  page(
    "{part.title()}: scoring sheet",
    """
      <p class="fields"><span>Listener</span><span>Date</span><span>Setting</span><span>Tester</span></p>
      <table>
      <thead><tr><th>Item</th><th>Word</th><th>Sounds</th>{answer_heading}<th class="wide">Response</th><th>Sounds right</th><th>Word right</th></tr></thead>
      <tbody>
      {rows}<tr><th colspan="{if has_cards { 5 } else { 4 }}">Total</th><td class="mark">/ {sound_count}</td><td class="mark">/ {items.size}</td></tr>
      </tbody>
      </table>
      """,
  )
}

// Only `Card.choices` is used here, so that nothing on the page can give the answer away.
pub fn card_sheet(part: Part, items: [Item]) -> Text {
  var sections = List<Html>()
  for at, item in items {
    var choices = List<Html>()
    for position, word in item.card.choices() {
      choices.push("<li><b>{letter(position)}</b> {word.spelling}</li>")
    }

    sections.push(
      "<section class='card'><h2>{part.tag()}:{at + 1}</h2><ol>{choices}</ol></section>\n"
    )
  }

  page("{part.title()}: cards", "{sections}")
}
