import ./balance { Weights }
import ./inventory { Inventory }
import ./request { WrongCount }
import ./samples

const more_words = """
  Bil,p ʉː,6,-8,Å.wav
  -i fil,f iː,6,-8,-i.wav
  """

// Reads a file for two lists of three words.
fn read_earlier(text: Str, wrong_count: WrongCount) -> Earlier {
  inventory = Inventory.parse(samples.sounds_file)
  vocabulary = Vocabulary.parse("{samples.words_file}\n{more_words}", inventory)
  request = Request { list_count: 2, list_size: 3, wrong_count, weights: Weights {}, seed: 1 }
  parse(text, vocabulary, request)
}

fn read_file(text: Str, wrong_count: WrongCount) -> Map<Place, Kept> {
  read_earlier(text, wrong_count).kept
}

fn kept_files(rows: Str, wrong_count: WrongCount = 0) -> List<Text> {
  read_file("list,item,word,recording\n{rows}", wrong_count)
    .map((place, kept) => "{place.list + 1}:{place.item + 1} {kept.recording.file}")
}

test kept_files {
  "", 0                                         => []
  "2,3,pil,pil.wav\n1,1,sil,sil.wav", 0         => ["2:3 pil.wav", "1:1 sil.wav"]
  "1,1,fil,fil.wav\n1,2,pil,\n1,3,,gone.wav", 0 => []
  "1,1,pil,gone.wav\n2.0,01,PIL,Pil.WAV", 0     => ["2:1 pil.wav"]
  "1,1,bil,a\u{30a}.wav", 0                     => ["1:1 Å.wav"]
  "1,1,'-i fil,'-i.wav", 0                      => ["1:1 -i.wav"]
  "1,1,-i \u{a0}fil,-i.wav", 0                  => ["1:1 -i.wav"]
  "1,1,tak,tak.wav", 0                          => ["1:1 tak.wav"]
  "1,1,jul,gone.wav\n1,2,hjul,hjul.wav\n1,3,tak,x", 2 => ["1:2 hjul.wav"]
}

// Why a row is refused, after one that keeps jul.
fn refusal(row: Str) -> Text {
  _ = kept_files("1,1,jul,jul.wav\n{row}", 1) catch e { return "{e.line}: {e.message}" }
  "accepted"
}

test refusal {
  "3,1,pil,pil.wav"   => "3: the list 3 isn't a whole number from 1 to 2 (--lists)"
  "0,1,pil,pil.wav"   => "3: the list 0 isn't a whole number from 1 to 2 (--lists)"
  "1,4,pil,gone.wav"  => "3: the item 4 isn't a whole number from 1 to 3 (--size)"
  "1,2.5,pil,pil.wav" => "3: the item 2.5 isn't a whole number from 1 to 3 (--size)"
  "1,two,pil,pil.wav" => "3: the item \"two\" isn't a number"
  ",2,pil,pil.wav"    => "3: the list cell is empty"
  "1,1,pil,gone.wav"  => "3: item 1 of list 1 is on line 2 too"
  "1,2,sil,pil.wav"   => "3: the recording pil.wav is pil in today's words, not sil"
  "1,2,,pil.wav"      => "3: the word cell is empty"
  "2,1,jul,jul.wav"   => "3: the kept word jul is spelled like the one on line 2"
  "2,1,hjul,hjul.wav" => "3: the kept word hjul is pronounced like the one on line 2"
  "2,1,tak,tak.wav"   => "3: the kept word tak has too few neighbors for a card"
}

expect kept_files("1,1,bil,bil.wav\n1,2,bil,Å.wav") fails Mistake { line: 3, .. }
expect kept_files("1,1,pil,gone.wav\n1,1,pil,pil.wav") fails Mistake { line: 3, .. }
expect kept_files("1,1,pil,./pil.wav") fails Mistake { line: 2, .. }
expect read_file("list,item,word\n", 0) fails Mistake { line: 1, .. }

// The card that pil keeps, of these cells under answer, A, B, C and D.
fn kept_card(cells: Str, wrong_count: WrongCount) -> Text {
  kept = read_file("list,item,word,recording,answer,A,B,C,D\n1,1,pil,pil.wav,{cells}", wrong_count)
  card = kept.values()[0].card() else return ""
  card.choices().map(word => word.spelling).join(" ")
}

test kept_card {
  "B,sil,pil,mil,fil", 3 => "sil pil mil fil"
  "c,FIL,mil,Pil,", 2    => "fil mil pil"
  "B,sil,pil,mil,fil", 2 => ""
  "B,sil,pil,mil,", 3    => ""
  "B,sil,pil,,mil", 2    => ""
  "A,sil,pil,mil,", 2    => ""
  "D,sil,pil,mil,", 2    => ""
  "2,sil,pil,mil,", 2    => ""
  ",pil,sil,mil,", 2     => ""
  "A,pil,bil,mil,", 2    => ""
  ",,,,", 2              => ""
  "A,pil,,,", 0          => ""
}

// The answer that pil keeps, from a file that has no choices.
fn kept_answer(cell: Str, wrong_count: WrongCount) -> Size? {
  read_file("list,item,word,recording,answer\n1,1,pil,pil.wav,{cell}", wrong_count)
    .values()[0]
    .answer()
}

test kept_answer {
  "A", 2  => 0
  "c", 2  => 2
  "D", 2  => none
  "D", 3  => 3
  "AB", 2 => none
  "", 2   => none
  "A", 0  => none
}

test "only valid cards in one list count against its answers" {
  start = "list,item,word,recording,answer,A,B,C\n2,1,pil,pil.wav,A,pil,sil,mil\n"
  expect read_file("{start}1,2,sil,sil.wav,A,sil,pil,mil", 2).size == 2
  expect read_file("{start}2,2,sil,sil.wav,A,sil,pil,kul", 2).size == 2
  expect read_file("{start}2,2,fil,fil.wav,A,fil,pil,mil", 2).size == 1
  expect read_file("{start}2,2,sil,sil.wav,A,sil,pil,mil", 2) fails Mistake { line: 3, .. }
}

fn practiced(rows: Str) -> List<Text> {
  read_earlier("list,item,word,recording\n{rows}", 1).practiced.map(word => word.spelling)
}

test practiced {
  "P,1,pil,pil.wav\n1,1,sil,sil.wav\np,1,jul,JUL.wav" => ["pil", "jul"]
  "P,1,pil,\nP,2,sil,gone.wav\nP,3,fil,fil.wav"       => []
  "P,1,tak,tak.wav"                                   => ["tak"]
  "P,1,'-i fil,'-i.wav"                               => ["-i fil"]
}

expect practiced("P,1,pil,./pil.wav") fails Mistake { line: 2, .. }
expect kept_files("P,1,jul,jul.wav\n1,1,jul,jul.wav\nP,2,hjul,hjul.wav") == ["1:1 jul.wav"]

test "only the recording of a P row matters" {
  cell = each("", "1", "99", "2.5", "A", "pil", "a\u{200b}")
  (first, second) = each(("1", "2"), ("1.000", "2.000"), ("1.000", "2"))
  start = "list;item;word;recording;answer;A;B\n1;{first};pil;pil.wav;A;pil;sil\n1;{second};;;;;\n"
  text = "{start}P;{cell};{cell};kul.wav;{cell};{cell};{cell}\n"
  kept = read_file(start, 1) catch e {
    expect read_earlier(text, 1) fails Mistake(mistake) and mistake == e
    return
  }

  earlier = read_earlier(text, 1)
  expect earlier.kept == kept and earlier.practiced.map(word => word.spelling) == ["kul"]
}
