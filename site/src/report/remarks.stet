// Puts a report's lines into words.
import ../../../share/events { Event }
import ../../../share/marks { Line }

// How far past the tolerance an entry can be, and still look like a try at the same event.
const near_miss_seconds = 10

pub fn timing(lateness: Int) -> Text {
  if lateness == 0 { return "On time" }
  "{lateness.abs()} s {if lateness > 0 { "late" } else { "early" }}"
}

// A miss beside an extra for the same player is often one slip, so its remark says so. And a wrong
// player is often the right one for an event close by.
pub fn remark(line: Line, lines: [Line], tolerance: Int) -> Text {
  match line {
    :paired(expected, entry) => {
      how_late = timing(line.lateness() else 0)
      if entry.shirt == expected.shirt { return how_late }
      event = event_meant_by(entry, lines, tolerance) else return how_late
      "{how_late}. Perhaps the {event.describe()}"
    }
    :missed(event) => {
      entry = lookalike(event, lines.filter(it => it is :extra(_)), tolerance) else return ""
      if entry.kind != event.kind { return "Perhaps logged as {entry.kind.label}" }
      "Perhaps logged {timing(entry.at.seconds - event.at.seconds)}"
    }
    :extra(entry) => {
      event = lookalike(entry, lines.filter(it => it is :missed(_)), tolerance) else return ""
      "Perhaps the {event.kind.label} at {event.at}"
    }
  }
}

fn event_meant_by(entry: Event, lines: [Line], tolerance: Int) -> Event? {
  lines
    .filter(line => line.outcome() is :missed | :wrong_player)
    .map(line => line.event())
    .filter(it => it.kind == entry.kind and it.shirt == entry.shirt and gap(entry, it) <= tolerance)
    .min_by(it => (gap(entry, it), it.at.seconds))
}

fn lookalike(event: Event, others: [Line], tolerance: Int) -> Event? {
  others
    .map(line => line.event())
    .filter(
      other => other.shirt == event.shirt and gap(event, other) <= reach(event, other, tolerance)
    )
    .min_by(other => gap(event, other))
}

fn gap(a: Event, b: Event) -> Int { (a.at.seconds - b.at.seconds).abs() }

fn reach(a: Event, b: Event, tolerance: Int) -> Int {
  if a.kind == b.kind { tolerance + near_miss_seconds } else { tolerance }
}
