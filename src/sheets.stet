// A sheet is one person's list of events: either a reference list or a trainee's log.
import calls { Edit, Seen }
import ../share/events { Entry, Event, fits, misfit }
import ../share/terms { Terms }

const max_entries = 1_000

// The entries are in the order that they were added.
pub data Sheet { entries: List<Entry> = [] }

pub fn Sheet.events(self) -> List<Event> {
  claim result.size == @entries.size and every i, entry in @entries { result[i] == entry.event }

  @entries.map(entry => entry.event)
}

pub fn Sheet.first_misfit(self, terms: Terms) -> Text? {
  @entries.filter_map(entry => misfit(entry.event, terms)).first()
}

// Skips any entry that's already there, since the page may be sending it again.
pub fn Sheet.add(edit self, entries: [Entry], terms: Terms) {
  // What was there stays, and only what was sent is added.
  claim @entries.size >= old @entries.size and @entries[..old @entries.size] == old @entries
  claim every i in old @entries.size..@entries.size {
    entries.has(@entries[i]) and fits(@entries[i].event, terms)
  }

  // Nothing that was sent is dropped without a word.
  claim if succeeds {
    every sent in entries { @entries.has(sent) }
  }

  claim @entries.size <= max(old @entries.size, 1_000)

  for entry in entries {
    if @position_of(entry.id) is some(position) {
      check_same(@entries[position], entry)
      continue
    }

    check_fits(entry.event, terms)
    if @entries.size >= max_entries {
      fail calls.invalid("A list can hold up to {max_entries.with_commas()} events.")
    }

    @entries.push(entry)
  }
}

pub fn Sheet.change(edit self, id: Int, change: Edit<Event>, terms: Terms) -> Event {
  // No other entry changes.
  claim @entries.size == old @entries.size
  claim every i, entry in old @entries {
    @entries[i] == entry or (entry.id == id and @entries[i].id == id)
  }

  claim if succeeds {
    @entries.has(Entry { id, event: result }) and fits(result, terms)
  }

  position = @position_of(id) else fail calls.not_found("That event has been removed.")
  event = change.over(@entries[position].event)
  check_fits(event, terms)
  @entries[position].event = event
  event
}

pub fn Sheet.remove(edit self, seen: Seen<Entry>) {
  // Every other entry stays.
  claim @entries.filter(it => it.id != seen.value.id)
    == (old @entries).filter(it => it.id != seen.value.id)

  position = @position_of(seen.value.id) else return
  seen.check_unchanged(@entries[position])
  _ = @entries.remove(position)
}

fn Sheet.position_of(self, id: Int) -> Size? { @entries.find_where(entry => entry.id == id) }

fn check_same(saved: Entry, resent: Entry) {
  if saved != resent {
    fail calls.invalid(
      "An earlier try saved “{saved.event.describe()}”, which isn't what was sent this time. Check the list, and add what it lacks afresh."
    )
  }
}

fn check_fits(event: Event, terms: Terms) {
  if misfit(event, terms) is some(reason) { fail calls.invalid(reason) }
}
