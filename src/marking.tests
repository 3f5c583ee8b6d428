import ../share/marks { Outcome, Tally, average_lateness, tally_by_kind }
import ../share/sample_events { Crowded, crowded, event_at }

fn unappealed(lines: [Line]) -> List<MarkedLine> { lines.map(line => MarkedLine { line }) }

test "a log in any order is sorted into correct, wrong player, missed and extra" {
  reference = [event_at(90, :foul), event_at(30), event_at(60, :corner, 7), event_at(120)]
  log = [event_at(119), event_at(45, :cross), event_at(33), event_at(61, :corner, 17)]
  lines = mark(reference, log, 3)
  expect lines == [
    :paired(event_at(30), event_at(33)),
    :extra(event_at(45, :cross)),
    :paired(event_at(60, :corner, 7), event_at(61, :corner, 17)),
    :missed(event_at(90, :foul)),
    :paired(event_at(120), event_at(119)),
  ]

  expect tally(unappealed(lines)) == Tally { correct: 2, wrong_player: 1, missed: 1, extra: 1 }
  expect average_lateness(unappealed(lines)) == 1.0
  expect tally_by_kind(unappealed(lines)).map(it => (it.kind.name, it.tally.score()))
    == [("shot", 100), ("cross", 0), ("corner", 0), ("foul", 0)]
}

test "a double substitution is correct whichever player is typed first" {
  (seven, nine) = (event_at(3_600, :substitution, 7), event_at(3_600, :substitution, 9))
  expect tally(unappealed(mark([seven, nine], [nine, seven], 3))) == Tally { correct: 2 }
}

test "an entry that's typed twice is correct once and extra once" {
  expect tally(unappealed(mark([event_at(5)], [event_at(5), event_at(5)], 3)))
    == Tally { correct: 1, extra: 1 }
}

test "with no pairs there's no average lateness" {
  expect average_lateness(unappealed(mark([event_at(5)], [], 3))) is none
}

test "the lines hold both lists, whatever their order" (
  wanted: List<Crowded>,
  typed: List<Crowded>,
) {
  (reference, log) = (crowded(wanted), crowded(typed))
  lines = mark(reference, log, 2)
  expect in_time_order(lines.filter_map(line => line.expected())) == in_time_order(reference)
  expect in_time_order(lines.filter_map(line => line.logged())) == in_time_order(log)
  expect lines == mark(reference.reversed(), log.reversed(), 2)
}

test "within a second, the lower shirt is taken first in both lists" {
  (four, nine) = (event_at(60, shirt: 4), event_at(60, shirt: 9))
  expect mark([nine, four], [nine], 3) == [:paired(four, nine), :missed(nine)]
  expect mark([nine], [nine, four], 3) == [:paired(nine, four), :extra(nine)]
}

test "the counts of each kind add up to the whole log's" (
  wanted: List<Crowded>,
  typed: List<Crowded>,
) {
  lines = mark(crowded(wanted), crowded(typed), 2)
  for outcome in Outcome.all {
    expect tally_by_kind(unappealed(lines)).sum(it => it.tally.count(outcome))
      == lines.count(line => line.outcome() == outcome)
  }
}
