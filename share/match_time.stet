// A reading of the match clock, such as 67:05.

pub type Seconds = Int where 0 <= it < 60_000

pub data MatchTime { seconds: Seconds }

pub MatchTime is Shown {
  fn text(self) -> Text { "{@seconds / 60}:{(@seconds % 60).zero_pad(2)}" }
}

pub MatchTime is FromText {
  misfit = "must be a clock time, such as 12:05"

  fn read(text: Str) -> MatchTime? { parse(text) }
}

// Reads 12:05, and also 12.05 and 1205, which are quicker on a number pad. The seconds always take
// two digits, so that nobody's "12" is taken for twelve seconds when they meant minutes.
pub fn parse(text: Str) -> MatchTime? {
  typed = text.trim().bytes
  if typed.size < 3 { return none }
  (head, tail) = (typed[..typed.size - 2], typed[typed.size - 2..])
  minutes = try (head.strip_suffix(":") else head.strip_suffix(".") else head).parse_digits(10)
  seconds = try tail.parse_digits(10)
  if minutes > 999 or seconds > 59 { return none }
  MatchTime { seconds: minutes * 60 + seconds }
}

test "a time can be typed with a colon, a dot or neither" {
  expect parse(each("12:05", "12.05", "1205", " 012:05 ")) == MatchTime { seconds: 725 }
  expect parse("007") == MatchTime { seconds: 7 }
}

test "what isn't clearly a time is refused" {
  expect parse(each("", "12", "12:5", "12:60", ":05", "-1:05", "1:2:05", "1000:00", "é05")) is none
}

test "a time reads back as it's shown" (time: MatchTime) { expect parse("{time}") == time }
