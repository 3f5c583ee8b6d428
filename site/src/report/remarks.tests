import ../../../share/sample_events { event_at }

// What's said of a missed foul by 4 at 1:00, if this is the only extra.
fn remark_beside(extra: Event) -> Text {
  missed = Line.missed(event_at(60, :foul, 4))
  remark(missed, [missed, :extra(extra)], 3)
}

test "a miss is linked only to a nearby extra for the same player" {
  expect remark_beside(event_at(63, :tackle, 4)) == "Perhaps logged as Tackle"
  expect remark_beside(event_at(47, :foul, 4)) == "Perhaps logged 13 s early"
  expect remark_beside(
    each(event_at(60, :tackle, 5), event_at(64, :tackle, 4), event_at(74, :foul, 4))
  ) == ""
}

// What's said of a tackle by 6 at 1:00 that was logged as by 7 at 1:02, beside these other lines.
fn wrong_player_beside(others: [Line]) -> Text {
  wrong = Line.paired(event_at(60, :tackle, 6), event_at(62, :tackle, 7))
  remark(wrong, [wrong] + others, 3)
}

fn missed_tackle(seconds: Int) -> Line { :missed(event_at(seconds, :tackle, 7)) }

test "a wrong player is linked to a miss or another wrong player, inside the entry's tolerance" {
  expect wrong_player_beside([missed_tackle(65)]) == "2 s late. Perhaps the Tackle by 7 at 1:05"
  expect wrong_player_beside([:paired(event_at(59, :tackle, 7), event_at(56, :tackle, 6))])
    == "2 s late. Perhaps the Tackle by 7 at 0:59"
  expect wrong_player_beside([
    missed_tackle(58),
    missed_tackle(66),
    :missed(event_at(62, :carry, 7)),
    :missed(event_at(62, :tackle, 8)),
    :extra(event_at(62, :tackle, 7)),
    :paired(event_at(62, :tackle, 7), event_at(63, :tackle, 7)),
  ]) == "2 s late"
}

test "a wrong player is linked to the event nearest its entry, and then to the earlier" {
  expect wrong_player_beside([missed_tackle(60), missed_tackle(63)]).ends_with("at 1:03")
  expect wrong_player_beside([missed_tackle(63), missed_tackle(61)]).ends_with("at 1:01")
}
