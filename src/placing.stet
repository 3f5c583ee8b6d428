// The rule that says which line of a report each appeal applies to. An appeal is saved with just
// its line's contents, since a correction to the reference list may move that line or take it away.
import ../share/marks { AppealState, Line, MarkedLine }

// `appealed` has each appeal's line, oldest first. For each, this returns the position of the line
// that it applies to, if any.
pub fn place(appealed: [Line], lines: [Line]) -> List<Size?> {
  if appealed.is_empty() { return [] }  // Most logs have none, and some screens mark every log.
  var places = List<Size?>(), free = lines.map(line => some(line))
  for wanted in appealed {
    found = free.find(some(wanted))
    if found is some(i) { free[i] = none }
    places.push(found)
  }

  places
}

// `appeals` has each appeal's line and state, oldest first.
pub fn with_appeals(lines: [Line], appeals: [(Line, AppealState)]) -> List<MarkedLine> {
  var marked = lines.map(line => MarkedLine { line })
  for j, found in place(appeals.map(it => it.0), lines) {
    if found is some(i) { marked[i].appeal = appeals[j].1 }
  }

  marked
}
