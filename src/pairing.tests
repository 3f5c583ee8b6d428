import ../share/events { in_time_order }
import ../share/sample_events { Crowded, crowded, event_at }

test "the tolerance includes its ends, on both sides" {
  expect pair([event_at(60)], [event_at(each(57, 60, 63))], 3) == [some(0)]
  expect pair([event_at(60)], [event_at(each(56, 64))], 3) == [none]
}

test "an entry of another kind doesn't pair" {
  expect pair([event_at(60)], [event_at(59, :cross), event_at(62)], 3) == [some(1)]
}

test "the earliest entry wins, even over a nearer one with the right shirt" {
  expect pair([event_at(60)], [event_at(57, shirt: 4), event_at(60)], 3) == [some(0)]
}

test "one entry between two events goes to the first" {
  expect pair([event_at(60), event_at(63)], [event_at(63)], 3) == [some(0), none]
}

test "either list may be empty" {
  expect pair([], [event_at(60)], 3) == []
  expect pair([event_at(60)], [], 3) == [none]
}

test "it agrees with crossing entries off by hand" (wanted: List<Crowded>, typed: List<Crowded>) {
  (reference, entries) = (in_time_order(crowded(wanted)), in_time_order(crowded(typed)))
  var unused = List.filled_by(entries.size, j => j)
  for i, partner in pair(reference, entries, 3) {
    near = unused.filter(j => (entries[j].at.seconds - reference[i].at.seconds).abs() <= 3)
    by_hand = near.filter(j => entries[j].kind == reference[i].kind).min()
    expect partner == by_hand
    unused.retain(j => by_hand != j)
  }
}
