fn parse(rows: Str) -> Inventory { Inventory.parse("sound,frequency\n{rows}") }

test "frequencies become shares, and a blank one isn't matched" {
  inventory = parse("s,30\nS,10\nɑː,\nk,0\n")
  expect inventory.targets.map(target => target.share) == [0.75, 0.25, none, 0.0]
  expect inventory.find("S") == 1 and inventory.find("x") is none
  expect inventory.transcribe([0, 2, 3]) == "s ɑː k"
}

expect parse("å,1\n").find("a\u{30a}") == 0
expect parse("å,1\na\u{30a},2\n") fails Mistake { line: 3, .. }
expect parse("a,1\na,2\n") fails Mistake { line: 3, message: "the sound a is listed twice" }
expect parse("a b,1\n") fails Mistake { line: 2, .. }
expect parse("a,-1\n") fails Mistake { line: 2, message: "the frequency is negative" }
expect parse("a,0\nb,\n") fails Mistake { message: "no sound has a frequency above 0", .. }
