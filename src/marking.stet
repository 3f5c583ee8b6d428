// Lines a log up against the reference list. Either may be in any order.
import ../share/events { Event, in_time_order }
import ../share/marks { Line }
import ../share/terms { Tolerance }
import ./pairing

// Returns the lines in time order.
pub fn mark(reference: [Event], log: [Event], tolerance: Tolerance) -> List<Line> {
  // No event and no entry is lost, and none is counted twice.
  claim result.count(line => line is not :extra(_)) == reference.size
  claim result.count(line => line is not :missed(_)) == log.size

  // What's shown as a pair is of one kind, and inside the tolerance.
  claim every line in result {
    if line is :paired(event, entry) { pairing.are_alike(event, entry, tolerance) }
  }

  // Nobody is told that they missed an event, while an entry that suits it is called an extra.
  claim leaves_no_pair(result, tolerance)

  // A trainee who logs exactly what the senior did has no mistakes.
  claim if log == reference {
    every line in result { line.outcome() is :correct }
  }

  (events, entries) = (in_time_order(reference), in_time_order(log))
  partners = pairing.pair(events, entries, tolerance)
  var lines = List<Line>(), is_used = List.filled(entries.size, false)
  for i, partner in partners {
    invariant is_used.size == entries.size
    invariant every j in 0..entries.size { is_used[j] == partners[..i].has(some(j)) }
    invariant lines.count(line => line is not :extra(_)) == i
    invariant lines.count(line => line is not :missed(_)) == is_used.count(it => it)
    invariant every line in lines { line is not :extra(_) }
    invariant misses_had_no_choice(lines, entries, is_used, tolerance)

    if partner is some(j) {
      lines.push(:paired(events[i], entries[j]))
      is_used[j] = true
    } else {
      lines.push(:missed(events[i]))
    }
  }

  for j, entry in entries {
    invariant misses_had_no_choice(lines, entries, is_used, tolerance)
    invariant leaves_no_pair(lines, tolerance)

    if not is_used[j] { lines.push(:extra(entry)) }
  }

  lines.sort_by(line => line.event().at.seconds)
  lines
}

// ## For the proof

spec fn leaves_no_pair(lines: [Line], tolerance: Int) -> Bool {
  every first in lines {
    every second in lines {
      if first is :missed(event) and second is :extra(entry) {
        not pairing.are_alike(event, entry, tolerance)
      }
    }
  }
}

// Every entry that suits a missed event has been used.
spec fn misses_had_no_choice(
  lines: [Line],
  entries: [Event],
  is_used: [Bool],
  tolerance: Int,
) -> Bool {
  is_used.size == entries.size and every line in lines {
    every j in 0..entries.size {
      if line is :missed(event) and pairing.are_alike(event, entries[j], tolerance) { is_used[j] }
    }
  }
}
