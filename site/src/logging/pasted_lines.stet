// Reads events from text, such as rows copied from a spreadsheet. Each line has a time, a kind and
// a shirt, with spaces, tabs, commas or semicolons between them.
import ../../../share/events { Event, misfit, parse_shirt }
import ../../../share/match_time
import ../../../share/terms { Terms }

pub data Reading { events: List<Event> = [], problems: List<Text> = [] }

data BadLine { reason: Text }

pub fn read_events(text: Str, terms: Terms) -> Reading {
  var reading = Reading {}
  for index, line in text.lines() {
    if line.is_blank() { continue }
    event = read_line(line, terms) catch bad {
      reading.problems.push("Line {index + 1}: {bad.reason}")
      continue
    }

    reading.events.push(event)
  }

  reading
}

fn read_line(line: Str, terms: Terms) -> Event {
  spaced = line.replace(",", " ").replace(";", " ")
  [time, name, shirt] = spaced.words().list()
    else fail BadLine { reason: "Give a time, a kind and a shirt, in that order." }
  event = Event {
    at: match_time.parse(time) else fail BadLine { reason: "“{time}” isn't a clock time." },
    kind: terms.sport.kinds().first_where(kind => kind.is_called(name))
      else fail BadLine { reason: "{terms.sport.label} has no “{name}” to log." },
    shirt: parse_shirt(shirt) else fail BadLine { reason: "“{shirt}” isn't a shirt from 1 to 99." },
  }

  if misfit(event, terms) is some(reason) { fail BadLine { reason } }
  event
}
