// Events for the tests of both the server and the page.
import ./events { Entry, Event }
import ./match_time { MatchTime }
import ./sports { Kind }

pub fn event_at(seconds: Int, kind: Kind = :shot, shirt: Int = 9) -> Event {
  Event { at: MatchTime { seconds }, kind, shirt }
}

pub fn numbered(events: [Event], from: Int = 1) -> List<Entry> {
  List.filled_by(events.size, i => Entry { id: from + i, event: events[i] })
}

// Drawn events are crowded into half a minute, so that they compete for entries.
pub data Crowded { second: u8, is_shot: Bool, is_nine: Bool }

pub fn crowded(drawn: [Crowded]) -> List<Event> {
  drawn.map(
    it => event_at(
      it.second % 30,
      if it.is_shot { :shot } else { :foul },
      if it.is_nine { 9 } else { 4 },
    )
  )
}
