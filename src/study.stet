// All that a run has made for listeners to hear: the lists, and the practice before them.
import ./list_items { Item }
import ./plan { Plan }

// `practice` is empty if none was asked for.
pub data Study { plan: Plan, practice: List<Item> }

// What a playlist, its scoring sheet and its cards are for. Lists are numbered from 1.
pub type Part = list(Int) | practice

pub fn Part.title(self) -> Text {
  match self {
    :list(number) => "List {number}"
    :practice => "Practice"
  }
}

// What comes before the colon in a card's number, and under `list` in items.csv.
pub fn Part.tag(self) -> Text {
  match self {
    :list(number) => "{number}"
    :practice => "P"
  }
}

// Each list with its items, and then the practice if there is one.
pub fn Study.parts(self) -> List<(Part, [Item])> {
  var all = List<(Part, [Item])>()
  for at, items in @plan.lists { all.push((:list(at + 1), items)) }
  if not @practice.is_empty() { all.push((:practice, @practice)) }
  all
}
