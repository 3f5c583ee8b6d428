// What comes of lining a log up against the reference list, and how it's added up.
import ./events { Event }
import ./sports { Kind }

pub table Outcome | label: Str {
  correct         | "Correct"
  wrong_player    | "Wrong player"
  missed          | "Missed"
  extra           | "Extra"
  excused         | "Excused"
}

// One line of a report.
pub type Line = paired(expected: Event, logged: Event) | missed(Event) | extra(Event)

// What the pairing makes of it, before any appeal.
pub fn Line.outcome(self) -> Outcome {
  claim (result is :correct) == (self is :paired(event, entry) and event.shirt == entry.shirt)
  claim (result is :wrong_player) == (self is :paired(event, entry) and event.shirt != entry.shirt)
  claim (result is :missed) == (self is :missed(_))
  claim (result is :extra) == (self is :extra(_))

  match self {
    :paired(expected, logged) => if expected.shirt == logged.shirt {
      :correct
    } else {
      :wrong_player
    }
    :missed(_) => :missed
    :extra(_) => :extra
  }
}

// The reference event, which an extra doesn't have.
pub fn Line.expected(self) -> Event? {
  match self {
    :paired(event, _) | :missed(event) => event
    :extra(_) => none
  }
}

// The trainee's entry, which a miss doesn't have.
pub fn Line.logged(self) -> Event? {
  match self {
    :paired(_, event) | :extra(event) => event
    :missed(_) => none
  }
}

// The event that gives this line its place in the match.
pub fn Line.event(self) -> Event {
  match self {
    :paired(event, _) | :missed(event) | :extra(event) => event
  }
}

// How many seconds late a pair's entry is. It's negative if that's early.
pub fn Line.lateness(self) -> Int? {
  if self is :paired(expected, logged) { logged.at.seconds - expected.at.seconds } else { none }
}

pub table AppealState | label: Str {
  waiting             | "Waiting"
  upheld              | "Upheld"
  rejected            | "Rejected"
}

// A line, with the state of the appeal that applies to it, if one does.
pub data MarkedLine { line: Line, appeal: AppealState? = none }

pub fn MarkedLine.outcome(self) -> Outcome {
  if @appeal == :upheld { :excused } else { @line.outcome() }
}

pub data Tally {
  correct: Size = 0,
  wrong_player: Size = 0,
  missed: Size = 0,
  extra: Size = 0,
  excused: Size = 0,
}

pub fn tally(lines: [MarkedLine]) -> Tally {
  claim result.correct == lines.count(
    it => it.appeal != :upheld and it.line is :paired(event, entry) and event.shirt == entry.shirt
  )
  claim result.wrong_player == lines.count(
    it => it.appeal != :upheld and it.line is :paired(event, entry) and event.shirt != entry.shirt
  )
  claim result.missed == lines.count(it => it.appeal != :upheld and it.line is :missed(_))
  claim result.extra == lines.count(it => it.appeal != :upheld and it.line is :extra(_))
  claim result.excused == lines.count(it => it.appeal == :upheld)

  // Every line is counted once. So is every reference event, and every entry.
  claim result.correct + result.wrong_player + result.missed + result.extra + result.excused
    == lines.size
  claim result.correct + result.wrong_player + result.missed
    == lines.count(it => it.appeal != :upheld and it.line is not :extra(_))
  claim result.correct + result.wrong_player + result.extra
    == lines.count(it => it.appeal != :upheld and it.line is not :missed(_))

  Tally {
    correct: lines.count(line => line.outcome() is :correct),
    wrong_player: lines.count(line => line.outcome() is :wrong_player),
    missed: lines.count(line => line.outcome() is :missed),
    extra: lines.count(line => line.outcome() is :extra),
    excused: lines.count(line => line.outcome() is :excused),
  }
}

pub fn Tally.count(self, outcome: Outcome) -> Size {
  match outcome {
    :correct => @correct
    :wrong_player => @wrong_player
    :missed => @missed
    :extra => @extra
    :excused => @excused
  }
}

// The mistakes that stand.
pub fn Tally.mistakes(self) -> Int { Int(@wrong_player) + @missed + @extra }

pub fn Tally.total(self) -> Int { @mistakes() + @correct + @excused }

// A percentage of the lines that aren't excused, or none if they all are. Extras count against it,
// or a trainee could do well by logging everything.
pub fn Tally.score(self) -> Int? {
  spec out_of = @correct + @wrong_player + @missed + @extra
  claim (result is none) == (out_of == 0)
  claim if result is some(percent) {
    percent * out_of <= 100 * @correct < (percent + 1) * out_of
      and 0 <= percent <= 100
      and (percent == 100) == (@wrong_player == 0 and @missed == 0 and @extra == 0)
  }

  counted = @mistakes() + @correct
  if counted == 0 { none } else { Int(@correct) * 100 / counted }
}

pub data KindTally { key kind: Kind, tally: Tally }

// Leaves out the kinds that have no lines.
pub fn tally_by_kind(lines: [MarkedLine]) -> List<KindTally> {
  Kind.all
    .map(kind => KindTally { kind, tally: tally(lines.filter(it => it.line.event().kind == kind)) })
    .filter(it => it.tally.total() > 0)
}

// The kind with the most mistakes, or none if no mistake stands.
pub fn weakest_kind(kinds: [KindTally]) -> Kind? {
  kinds.filter(it => it.tally.mistakes() > 0).max_by(it => it.tally.mistakes())?.kind
}

// In seconds, over the pairs, excused or not. It's none if there aren't any.
pub fn average_lateness(lines: [MarkedLine]) -> F64? {
  gaps = lines.filter_map(it => it.line.lateness())
  if gaps.is_empty() { none } else { F64(gaps.sum()) / F64(gaps.size) }
}

test "the score is rounded down, so that one slip in a thousand still shows" {
  expect Tally { correct: 999, extra: 1 }.score() == 99
  expect Tally { correct: 4, wrong_player: 1, missed: 2, extra: 2 }.score() == 44
}

test "an excused line counts neither for the score nor against it" {
  expect Tally { correct: 5, extra: 1, excused: 1 }.score() == 83
  expect Tally { correct: 1, excused: 9 }.score() == 100
  expect Tally { missed: 1, excused: 9 }.score() == 0
  expect Tally { excused: 6 }.score() is none
}

test "the weakest kind goes by the mistakes that stand" {
  tackles = KindTally { kind: :tackle, tally: Tally { missed: 1, excused: 5 } }
  expect weakest_kind([tackles, KindTally { kind: :kick, tally: Tally { extra: 2 } }]) == :kick
  expect weakest_kind([KindTally { kind: :tackle, tally: Tally { excused: 5 } }]) is none
}
