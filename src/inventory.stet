// The speech sounds that words may use, and how often the researcher wants to hear each.
import unicode
import ./numbers { Column }
import ./sheet { Mistake, Sheet }

// A sound's position in its inventory.
pub type Sound = Size

// `share` is the wanted part of all the matched sounds. It's none if this one isn't matched.
pub data Target { symbol: Text, share: F64? }

pub type Inventory { pub readonly targets: List<Target>, by_symbol: Map<Text, Sound> }

pub fn Inventory.parse(bytes: [u8]) -> Inventory {
  var frequencies = List<F64?>(), by_symbol = Map<Text, Sound>()
  Sheet { rows, separator } = Sheet.parse(bytes, ["sound", "frequency"])
  wanted = Column("frequency", rows, separator)
  for row in rows {
    symbol = unicode.nfc(row.text("sound"))
    if unicode.words(symbol).size > 1 { fail row.mistake("the sound \"{symbol}\" has a space") }
    if by_symbol.has(symbol) { fail row.mistake("the sound {symbol} is listed twice") }
    frequency: F64? = if row.is_blank("frequency") { none } else { wanted.number(row) }
    if frequency is some(number) and number < 0.0 { fail row.mistake("the frequency is negative") }
    by_symbol[symbol] = frequencies.size
    frequencies.push(frequency)
  }

  total = frequencies.filter_map(frequency => frequency).sum()
  if total == 0.0 {
    fail Mistake { line: 1, message: "no sound has a frequency above 0" }
  }

  var targets = List<Target>()
  for symbol, sound in by_symbol {
    targets.push(Target { symbol, share: frequencies[sound].map(frequency => frequency / total) })
  }

  Inventory { targets, by_symbol }
}

// Case matters, since transcriptions such as SAMPA use s and S for different sounds.
pub fn Inventory.find(self, symbol: Str) -> Sound? { @by_symbol.get(unicode.nfc(symbol)) }

pub fn Inventory.transcribe(self, sounds: [Sound]) -> Text {
  sounds.map(sound => @targets[sound].symbol).join(" ")
}
