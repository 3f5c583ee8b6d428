// The rule that says which line of a report each appeal applies to. An appeal is saved with just
// its line's contents, since a correction to the reference list may move that line or take it away.
import ../share/marks { AppealState, Line, MarkedLine }

// `appealed` has each appeal's line, oldest first. For each, this returns the position of the line
// that it applies to, if any.
pub fn place(appealed: [Line], lines: [Line]) -> List<Size?> {
  claim result.size == appealed.size
  claim are_their_own(result, appealed, lines)
  claim are_oldest_first(result, appealed, lines)

  if appealed.is_empty() { return [] }  // Most logs have none, and some screens mark every log.
  var places = List<Size?>(), free = lines.map(line => some(line))

  // A line is free until an appeal takes it.
  for done, wanted in appealed {
    invariant places.size == done and free.size == lines.size
    invariant every i in 0..lines.size {
      free[i] == if places.has(some(i)) { none } else { some(lines[i]) }
    }

    found = free.find(some(wanted))
    if found is some(i) { free[i] = none }
    places.push(found)
  }

  places
}

// `appeals` has each appeal's line and state, oldest first.
pub fn with_appeals(lines: [Line], appeals: [(Line, AppealState)]) -> List<MarkedLine> {
  // A line has the state of the appeal that applies to it, and otherwise none.
  spec places = place(appeals.map(it => it.0), lines)
  claim result.map(it => it.line) == lines
  claim every j in 0..appeals.size {
    if places[j] is some(i) { result[i].appeal == appeals[j].1 }
  }

  claim every i in 0..lines.size { result[i].appeal is none or places.has(some(i)) }

  // Each excused line has an upheld appeal of its own, on that very line.
  claim every line: Line {
    result.count(it => it.line == line and it.appeal == :upheld)
      <= appeals.count(it => it.0 == line and it.1 == :upheld)
  }

  var marked = lines.map(line => MarkedLine { line })
  for j, found in place(appeals.map(it => it.0), lines) {
    if found is some(i) { marked[i].appeal = appeals[j].1 }
  }

  marked
}

// ## The rule, for the proof

// An appeal applies only to its very line, and no line has two.
spec fn are_their_own(places: [Size?], appealed: [Line], lines: [Line]) -> Bool {
  places.size <= appealed.size and every j in 0..places.size {
    if places[j] is some(i) {
      i < lines.size and lines[i] == appealed[j] and not places[..j].has(some(i))
    }
  }
}

// An appeal passes over a line like its own only if an older appeal has that one.
spec fn are_oldest_first(places: [Size?], appealed: [Line], lines: [Line]) -> Bool {
  places.size <= appealed.size and every j in 0..places.size {
    every i in 0..min(places[j] else lines.size, lines.size) {
      if lines[i] == appealed[j] { places[..j].has(some(i)) }
    }
  }
}
