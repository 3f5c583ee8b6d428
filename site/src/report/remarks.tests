import ../../../share/match_time { MatchTime }
import ../../../share/sports { Kind }

fn event_at(seconds: Int, kind: Kind, shirt: Int) -> Event {
  Event { at: MatchTime { seconds }, kind, shirt }
}

// What's said of a missed foul by 4 at 1:00, if this is the only extra.
fn remark_beside(extra: Event) -> Text {
  missed = Line.missed(event_at(60, :foul, 4))
  remark(missed, [missed, :extra(extra)], 3)
}

test "a miss is linked only to a nearby extra for the same player" {
  expect remark_beside(event_at(63, :tackle, 4)) == "Perhaps logged as Tackle"
  expect remark_beside(event_at(47, :foul, 4)) == "Perhaps logged 13 s early"
  expect remark_beside(
    each(event_at(60, :tackle, 5), event_at(64, :tackle, 4), event_at(74, :foul, 4))
  ) == ""
}
