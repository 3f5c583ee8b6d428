import ../../../share/sample_events { event_at }

const second_half = Terms { sport: :football, from_minute: 45, to_minute: 57, tolerance: 10 }

test "staves share one scale, and the last may be short" {
  drawn = staves([], second_half, 5)
  expect drawn.map(it => (it.scale.from, it.scale.to))
    == [(2_700, 3_000), (3_000, 3_300), (3_300, 3_420)]
  expect drawn[2].scale.ticks() == [3_300, 3_360, 3_420]
  expect drawn[2].scale.x(3_450) == 50.0
}

test "a pair across the end of a stave stays together" {
  drawn = staves([MarkedLine { line: :paired(event_at(2_999), event_at(3_006)) }], second_half, 5)
  expect drawn[0].links == [Link { reference_x: 96.5625, logged_x: 98.75, outcome: :correct }]
  expect drawn[1].logged.is_empty()
}

test "every event is drawn once, in view, and clear of the others" (offsets: List<u16>) {
  times = [2_700, 3_000, 3_420] + offsets.map(offset => 2_700 + Int(offset) % 721)
  drawn =
    staves(times.map(at => MarkedLine { line: :missed(event_at(at)) }), second_half, each(2, 5, 15))
  expect drawn.flat_map(it => it.reference.map(chip => chip.event.at.seconds)) == times.sorted()
  for it in drawn {
    for a in it.reference {
      expect 0.0 <= a.x <= 100.0
      expect it.reference.count(b => a.level == b.level and (a.x - b.x).abs() < chip_width) == 1
    }
  }
}
