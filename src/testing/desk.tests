// Setting up matches and logs. A match is the derby, unless the scene gives other details or
// events.
import calls { Seen }
import time
import server/scenarios { TestClient }
import ../../share/events { Event }
import ../../share/sample_events { event_at, numbered }
import ../../share/terms { Terms }
import ../advice { Note }
import ../logs
import ../matches { Details, ShownMatch }
import ../references
import ./cast { id_of, joined }

// ## The derby

pub fn derby() -> Details {
  terms = Terms { sport: :football, from_minute: 0, to_minute: 10, tolerance: 3 }
  Details { title: "Derby", terms }
}

// A match like the derby, under another title.
pub fn titled(title: Str, due: Str = "") -> Details {
  Details { ..derby(), title, due: time.Date.parse(due) }
}

pub fn derby_events() -> List<Event> {
  [
    event_at(30, :shot, 9),
    event_at(75, :corner, 7),
    event_at(150, :foul, 4),
    event_at(299, :shot, 10),
    event_at(420, :goal, 9),
    event_at(500, :tackle, 5),
  ]
}

// Against the derby's six events, this has 3 correct, 1 wrong player, 2 missed and 4 extra.
pub fn shaky_log() -> List<Event> {
  [
    event_at(32, :shot, 9),
    event_at(74, :corner, 17),
    event_at(151, :tackle, 4),
    event_at(302, :shot, 10),
    event_at(360, :cross, 2),
    event_at(421, :goal, 9),
    event_at(504, :tackle, 5),
    event_at(600, :foul, 3),
  ]
}

// ## Matches

// Returns the match's id.
pub fn drafted(
  author: TestClient,
  details: Details = derby(),
  events: List<Event> = derby_events(),
) -> Text {
  id = author.send(Server.matches.create(details))
  author.send(Server.references.add(id, numbered(events)))
  id
}

pub fn opened(
  author: TestClient,
  details: Details = derby(),
  events: List<Event> = derby_events(),
) -> Text {
  id = drafted(author, details, events)
  author.send(Server.matches.open(seen_match(author, id)))
  id
}

pub fn seen_match(reader: TestClient, id: Str) -> Seen<ShownMatch> {
  Seen.of(reader.send(Server.matches.one(id)))
}

pub fn delete_draft(author: TestClient, id: Str) {
  list = author.send(Server.references.list(id))
  author.send(Server.matches.delete(seen_match(author, id), Seen.of(list)))
}

// ## Logs

pub fn started(trainee: TestClient, match_id: Str, events: [Event]) {
  trainee.send(Server.logs.start(match_id))
  trainee.send(Server.logs.add(match_id, numbered(events)))
}

pub fn handed_in(trainee: TestClient, match_id: Str, events: [Event]) {
  started(trainee, match_id, events)
  trainee.send(Server.logs.hand_in(match_id, Seen.of(numbered(events))))
}

// Ann hands in a shaky log and gets advice, Bo misses only the last event, Cy has started and Di
// hasn't. Returns the match's id and Ann.
pub fn busy_match(author: TestClient) -> (Text, TestClient) {
  (id, ann, _) = (opened(author), joined("ann"), joined("di"))
  handed_in(ann, id, shaky_log())
  handed_in(joined("bo"), id, derby_events()[..5])
  started(joined("cy"), id, shaky_log())
  author.send(Server.advice.give(id, id_of(ann), Note { text: "Look up." }))
  (id, ann)
}
