const half = Terms { sport: :football, from_minute: 0, to_minute: 45, tolerance: 3 }

test "a kind can be given by its name, its code or its key" {
  reading = read_events("12:05\tShot\t9\r\n\n 1310, co, 7\n14.00;F;4", half)
  expect reading.events.map(event => event.describe())
    == ["Shot by 9 at 12:05", "Corner by 7 at 13:10", "Foul by 4 at 14:00"]
  expect reading.problems.is_empty()
}

test "each bad line is named by its number" {
  expect read_events(
    "1:00 shot\n\n1:7 shot 9\n1:00 try 9\n1:00 shot 0\n50:00 shot 9",
    half,
  ).problems
    == [
      "Line 1: Give a time, a kind and a shirt, in that order.",
      "Line 3: “1:7” isn't a clock time.",
      "Line 4: Football has no “try” to log.",
      "Line 5: “0” isn't a shirt from 1 to 99.",
      "Line 6: 50:00 is outside this match's clock, which runs from 0:00 to 45:00.",
    ]
}

test "no line is dropped without a word" (text: Text) {
  reading = read_events(text, half)
  expect reading.events.size + reading.problems.size
    == text.lines().count(line => not line.is_blank())
}
