import ../share/sample_events { event_at }

test "an appeal applies only to a line with the same time, kind and shirt on each side" {
  (expected, logged) = (event_at(60, :tackle, 6), event_at(61, :tackle, 7))
  appealed = Line.paired(expected, logged)
  others: List<Line> = [
    :paired(event_at(59, :tackle, 6), logged),
    :paired(event_at(60, :tackle, 5), logged),
    :paired(expected, event_at(62, :tackle, 7)),
    :paired(expected, event_at(61, :tackle, 8)),
    :paired(event_at(60, :carry, 6), event_at(61, :carry, 7)),
    :paired(logged, expected),
    :missed(expected),
    :extra(logged),
  ]

  expect place([appealed], others) == [none]
  expect place([appealed], others + [appealed]) == [some(8)]
}

test "identical lines each take one appeal, and the oldest come first" {
  (card, kick) = (Line.extra(event_at(300, :card)), Line.missed(event_at(120, :kick)))
  expect place([card, kick, card, card], [kick, card, card]) == [some(1), some(0), some(2), none]
}
