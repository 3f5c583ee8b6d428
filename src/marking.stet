// Lines a log up against the reference list. Either may be in any order.
import ../share/events { Event, in_time_order }
import ../share/marks { Line, MarkedLine, tally }
import ../share/terms { Tolerance }
import ./pairing

// Returns the lines in time order.
pub fn mark(reference: [Event], log: [Event], tolerance: Tolerance) -> List<Line> {
  spec sorted_reference = in_time_order(reference)
  spec sorted_log = in_time_order(log)
  spec pairs = pairing.pair(sorted_reference, sorted_log, tolerance)

  // The pairs and the misses are just those of the brief's rule, which `pairing.pair` claims.
  claim is_permutation(
    result.filter(line => line is not :extra(_)),
    pairs_and_misses(pairs, sorted_reference, sorted_log, reference.size),
  )

  // The lines follow the clock.
  claim every i in 1..result.size {
    result[i - 1].event().at.seconds <= result[i].event().at.seconds
  }

  // No event and no entry is lost, altered, made up or counted twice.
  claim every event: Event {
    result.count(line => line.expected() == event) == reference.count_of(event)
  }

  claim every entry: Event {
    result.count(line => line.logged() == entry) == log.count_of(entry)
  }

  claim result.count(line => line is not :extra(_)) == reference.size
  claim result.count(line => line is not :missed(_)) == log.size

  // What's shown as a pair is of one kind, and inside the tolerance.
  claim every line in result {
    if line is :paired(event, entry) { pairing.are_alike(event, entry, tolerance) }
  }

  // Nobody is told that they missed an event, while an entry that suits it is called an extra.
  claim leaves_no_pair(result, tolerance)

  // A trainee who logs exactly what the senior did has no mistakes.
  claim if log == reference {
    every line in result { line.outcome() is :correct }
  }

  (events, entries) = (in_time_order(reference), in_time_order(log))
  partners = pairing.pair(events, entries, tolerance)
  var lines = List<Line>(), unused = entries.map(entry => some(entry))

  // An entry is either in a line or still unused, so none is lost or counted twice.
  for i, partner in partners {
    invariant unused.size == entries.size
    invariant every j in 0..entries.size {
      unused[j] == if partners[..i].has(some(j)) { none } else { some(entries[j]) }
    }

    invariant lines.count(line => line is not :extra(_)) == i
    invariant lines.count(line => line is not :missed(_)) + unused.count(it => it is not none)
      == entries.size
    invariant every line in lines { line is not :extra(_) }
    invariant misses_had_no_choice(lines, unused, tolerance)
    invariant if log == reference {
      every line in lines { line.outcome() is :correct }
    }

    invariant lines == pairs_and_misses(partners, events, entries, i)
    invariant every event: Event {
      lines.count(line => line.expected() == event) == events[..i].count_of(event)
    }

    invariant every entry: Event {
      lines.count(line => line.logged() == entry) + unused.count(it => it == entry)
        == entries.count_of(entry)
    }

    if partner is some(j) {
      lines.push(:paired(events[i], entries[j]))
      unused[j] = none
    } else {
      lines.push(:missed(events[i]))
    }
  }

  for j, left in unused {
    invariant misses_had_no_choice(lines, unused, tolerance)
    invariant leaves_no_pair(lines, tolerance)
    invariant if log == reference {
      every line in lines { line.outcome() is :correct }
    }

    invariant lines.filter(line => line is not :extra(_))
      == pairs_and_misses(partners, events, entries, events.size)
    invariant every event: Event {
      lines.count(line => line.expected() == event) == events.count_of(event)
    }

    invariant every entry: Event {
      lines.count(line => line.logged() == entry) + unused[j..].count(it => it == entry)
        == entries.count_of(entry)
    }

    if left is some(entry) { lines.push(:extra(entry)) }
  }

  lines.sort_by(line => line.event().at.seconds)
  lines
}

// Before any appeal, the counts that a trainee is shown add up to the lengths of the two lists.
pub proof fn counts_add_up(reference: [Event], log: [Event], tolerance: Tolerance) {
  spec counts = tally(mark(reference, log, tolerance).map(line => MarkedLine { line }))
  claim counts.correct + counts.wrong_player + counts.missed == reference.size
  claim counts.correct + counts.wrong_player + counts.extra == log.size

  // An exact copy gets full marks, and a log that's longer or shorter than the list never does.
  claim if log == reference {
    counts.score() == if log.is_empty() { none } else { some(100) }
  }

  claim if log.size != reference.size { counts.score() is some(percent) and percent < 100 }
}

// ## For the proof

// A line for each of the first `count` events: with its partner, or else as a miss.
spec fn pairs_and_misses(
  partners: [Size?],
  events: [Event],
  entries: [Event],
  count: Int,
) -> List<Line> {
  require 0 <= count <= partners.size and partners.size == events.size
  require every partner in partners {
    if partner is some(j) { j < entries.size }
  }

  claim result.size == count

  range_list(0, count).map(i => if partners[i] is some(j) {
    Line.paired(events[i], entries[j])
  } else {
    Line.missed(events[i])
  })
}

spec fn leaves_no_pair(lines: [Line], tolerance: Int) -> Bool {
  every first in lines {
    every second in lines {
      if first is :missed(event) and second is :extra(entry) {
        not pairing.are_alike(event, entry, tolerance)
      }
    }
  }
}

// Every entry that suits a missed event has been used.
spec fn misses_had_no_choice(lines: [Line], unused: [Event?], tolerance: Int) -> Bool {
  every line in lines {
    every left in unused {
      if line is :missed(event) and left is some(entry) {
        not pairing.are_alike(event, entry, tolerance)
      }
    }
  }
}
