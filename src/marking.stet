// Lines a log up against the reference list. Either may be in any order.
import ../share/events { Event, in_time_order }
import ../share/marks { Line }
import ../share/terms { Tolerance }
import ./pairing

// Returns the lines in time order.
pub fn mark(reference: [Event], log: [Event], tolerance: Tolerance) -> List<Line> {
  // No event and no entry is lost, and none is counted twice.
  claim result.count(line => line is not :extra(_)) == reference.size
  claim result.count(line => line is not :missed(_)) == log.size

  // A trainee who logs exactly what the senior did has no mistakes.
  claim if log == reference {
    every line in result { line.outcome() is :correct }
  }

  (events, entries) = (in_time_order(reference), in_time_order(log))
  partners = pairing.pair(events, entries, tolerance)
  var lines = List<Line>(), is_used = List.filled(entries.size, false)
  for i, partner in partners {
    invariant is_used.size == entries.size
    invariant every j in 0..entries.size { is_used[j] == partners[..i].has(some(j)) }
    invariant lines.count(line => line is not :extra(_)) == i
    invariant lines.count(line => line is not :missed(_)) == is_used.count(it => it)

    if partner is some(j) {
      lines.push(:paired(events[i], entries[j]))
      is_used[j] = true
    } else {
      lines.push(:missed(events[i]))
    }
  }

  for j, entry in entries {
    if not is_used[j] { lines.push(:extra(entry)) }
  }

  lines.sort_by(line => line.event().at.seconds)
  lines
}
