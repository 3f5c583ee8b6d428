// The sports that the desk covers, and the kinds of event that are logged in each.

// `code` marks an event on a timeline, and `hotkey` picks its kind from the keyboard.
pub table Kind | label: Str     | code: Str | hotkey: Str {
  goal         | "Goal"         | "GL"      | "g"
  shot         | "Shot"         | "SH"      | "s"
  save         | "Save"         | "SV"      | "v"
  cross        | "Cross"        | "CR"      | "x"
  corner       | "Corner"       | "CO"      | "c"
  tackle       | "Tackle"       | "TK"      | "t"
  foul         | "Foul"         | "FL"      | "f"
  offside      | "Offside"      | "OF"      | "o"
  card         | "Card"         | "CD"      | "d"
  substitution | "Substitution" | "SB"      | "u"
  try_scored   | "Try"          | "TR"      | "y"
  carry        | "Carry"        | "CA"      | "c"
  kick         | "Kick"         | "KI"      | "k"
  lineout      | "Lineout"      | "LO"      | "l"
  turnover     | "Turnover"     | "TO"      | "o"
  penalty      | "Penalty"      | "PN"      | "p"
  block        | "Block"        | "BL"      | "b"
}

pub fn Kind.is_called(self, word: Str) -> Bool {
  [@label, @code, @hotkey].any(name => name.equals_no_case_ascii(word))
}

pub table Sport | label: Str {
  football      | "Football"
  rugby         | "Rugby"
  handball      | "Handball"
}

pub fn Sport.kinds(self) -> List<Kind> {
  match self {
    :football => [
      :goal, :shot, :save, :cross, :corner, :tackle, :foul, :offside, :card, :substitution,
    ]
    :rugby => [
      :try_scored, :carry, :tackle, :kick, :lineout, :turnover, :penalty, :card, :substitution,
    ]
    :handball => [:goal, :shot, :save, :block, :turnover, :foul, :penalty, :card]
  }
}

test "no two of a sport's kinds share a key or a code" {
  kinds = each(Sport.football, Sport.rugby, Sport.handball).kinds()
  expect kinds.all(kind => kinds.count(other => other.hotkey == kind.hotkey) == 1)
  expect kinds.all(kind => kinds.count(other => other.code == kind.code) == 1)
}
