// The rule that pairs a trainee's entries with the reference list.
import ../share/events { Event, is_in_time_order }

// For each reference event, returns the position of the entry that it pairs with, if any.
pub fn pair(reference: [Event], entries: [Event], tolerance: Int) -> List<Size?> {
  proved require 0 <= tolerance <= 10
  proved require is_in_time_order(reference) and is_in_time_order(entries)
  claim result.size == reference.size
  claim are_all_alike(result, reference, entries, tolerance)
  claim are_all_different(result)
  claim are_all_earliest(result, reference, entries, tolerance)

  // A trainee who logs exactly what the senior did never has one event taken for another.
  claim if entries == reference {
    every i in 0..result.size { result[i] == some(i) }
  }

  var partners = List<Size?>(), is_used = List.filled(entries.size, false)
  for done, event in reference {
    invariant partners.size == done and is_used.size == entries.size
    invariant every j in 0..entries.size { is_used[j] == partners.has(some(j)) }

    // The rule holds of the events so far, since a later event never takes an entry back.
    invariant are_all_alike(partners, reference, entries, tolerance)
      and are_all_different(partners)
      and are_all_earliest(partners, reference, entries, tolerance)

    partner = earliest_unused(event, entries, is_used, tolerance)
    if partner is some(j) { is_used[j] = true }
    partners.push(partner)
  }

  partners
}

// This looks only at the entries inside the tolerance, since a senior's screens mark every log.
fn earliest_unused(event: Event, entries: [Event], is_used: [Bool], tolerance: Int) -> Size? {
  proved require 0 <= tolerance <= 10 and is_used.size == entries.size and is_in_time_order(entries)
  claim if result is some(j) {
    j < entries.size and not is_used[j] and are_alike(event, entries[j], tolerance)
  }

  claim every j in 0..(result else entries.size) {
    is_used[j] or not are_alike(event, entries[j], tolerance)
  }

  first = entries.partition_point(entry => entry.at.seconds < event.at.seconds - tolerance)
  for j in first..entries.size {
    if entries[j].at.seconds > event.at.seconds + tolerance { break }
    if entries[j].kind == event.kind and not is_used[j] { return j }
  }

  none
}

// ## The brief's rule, for the proof

pub spec fn are_alike(event: Event, entry: Event, tolerance: Int) -> Bool {
  entry.kind == event.kind and (entry.at.seconds - event.at.seconds).abs() <= tolerance
}

// A pair is always of one kind, and inside the tolerance.
spec fn are_all_alike(
  partners: [Size?],
  reference: [Event],
  entries: [Event],
  tolerance: Int,
) -> Bool {
  partners.size <= reference.size and every i in 0..partners.size {
    if partners[i] is some(j) {
      j < entries.size and are_alike(reference[i], entries[j], tolerance)
    }
  }
}

// Nothing is matched twice.
spec fn are_all_different(partners: [Size?]) -> Bool {
  every later in 0..partners.size {
    every earlier in 0..later {
      partners[later] is none or partners[later] != partners[earlier]
    }
  }
}

// An event never passes over an entry that suits it, unless an earlier event has used that entry.
spec fn are_all_earliest(
  partners: [Size?],
  reference: [Event],
  entries: [Event],
  tolerance: Int,
) -> Bool {
  partners.size <= reference.size and every i in 0..partners.size {
    every j in 0..min(partners[i] else entries.size, entries.size) {
      if are_alike(reference[i], entries[j], tolerance) { partners[..i].has(some(j)) }
    }
  }
}
