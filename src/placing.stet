// The rule that says which line of a report each appeal applies to. An appeal is saved with just
// its line's contents, since a correction to the reference list may move that line or take it away.
import ../share/marks { AppealState, Line, MarkedLine }
import ./state { Appeal }

// `appealed` has each appeal's line, oldest first. For each, this returns the position of the line
// that it applies to, if any.
pub fn place(appealed: [Line], lines: [Line]) -> List<Size?> {
  claim result.size == appealed.size
  claim are_their_own(result, appealed, lines)
  claim are_oldest_first(result, appealed, lines)

  if appealed.is_empty() { return [] }  // Most logs have none, and some screens mark every log.
  var places = List<Size?>(), free = lines.map(line => some(line))

  // A line is free until an appeal takes it.
  for done, wanted in appealed {
    invariant places.size == done and free.size == lines.size
    invariant every i in 0..lines.size {
      free[i] == if places.has(some(i)) { none } else { some(lines[i]) }
    }

    found = free.find(some(wanted))
    if found is some(i) { free[i] = none }
    places.push(found)
  }

  places
}

// `place` is the position of the line that the appeal applies to, if any.
pub data PlacedAppeal { id: Text, saved: Appeal, place: Size? }

// This is none while the appeal doesn't apply.
pub fn PlacedAppeal.state(self) -> AppealState? { @place.map(_ => @saved.state()) }

pub fn PlacedAppeal.is_waiting(self) -> Bool { @state() == :waiting }

// A log's lines and its appeals, oldest first. Both come of one placing, so a line is waiting just
// when the appeal on it is.
pub data Marks { lines: List<MarkedLine>, appeals: List<PlacedAppeal> }

// `appeals` has each with its id, oldest first.
pub fn with_appeals(lines: [Line], take appeals: List<(Text, Appeal)>) -> Marks {
  // Each appeal is kept as it's saved, with its place.
  spec given = old appeals
  spec places = place(given.map(it => it.1.line), lines)
  claim result.appeals.size == given.size
  claim every j, (id, saved) in given {
    result.appeals[j] == PlacedAppeal { id, saved, place: places[j] }
  }

  // A line has the state of the appeal that applies to it, and otherwise none.
  claim result.lines.map(it => it.line) == lines
  claim every j in 0..given.size {
    if places[j] is some(i) { result.lines[i].appeal == given[j].1.state() }
  }

  claim every i in 0..lines.size { result.lines[i].appeal is none or places.has(some(i)) }

  // Each excused line has an upheld appeal of its own, on that very line.
  claim every line: Line {
    result.lines.count(it => it.line == line and it.appeal == :upheld)
      <= given.count(it => it.1.line == line and it.1.state() == :upheld)
  }

  found = place(appeals.map(it => it.1.line), lines)
  var marked = lines.map(line => MarkedLine { line }), placed = List<PlacedAppeal>()
  for j, (id, saved) in take appeals {
    if found[j] is some(i) { marked[i].appeal = saved.state() }
    placed.push(PlacedAppeal { id, saved, place: found[j] })
  }

  Marks { lines: marked, appeals: placed }
}

// ## The rule, for the proof

// An appeal applies only to its very line, and no line has two.
spec fn are_their_own(places: [Size?], appealed: [Line], lines: [Line]) -> Bool {
  places.size <= appealed.size and every j in 0..places.size {
    if places[j] is some(i) {
      i < lines.size and lines[i] == appealed[j] and not places[..j].has(some(i))
    }
  }
}

// An appeal passes over a line like its own only if an older appeal has that one.
spec fn are_oldest_first(places: [Size?], appealed: [Line], lines: [Line]) -> Bool {
  places.size <= appealed.size and every j in 0..places.size {
    every i in 0..min(places[j] else lines.size, lines.size) {
      if lines[i] == appealed[j] { places[..j].has(some(i)) }
    }
  }
}
