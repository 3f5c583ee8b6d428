// Where everything goes on the two timelines. They wrap, as a musical score does, into staves of a
// few minutes each. Positions across a stave are percentages of its width.
import ../../../share/events { Event }
import ../../../share/marks { MarkedLine, Outcome }
import ../../../share/terms { Terms }

// How much of the narrowest stave one chip covers.
const chip_width = 4.2

// An event's marker. Chips that would overlap are stacked, and level 0 is nearest to the rail.
pub data Chip { event: Event, outcome: Outcome, x: F64, level: Size }

// A line between the rails, which joins a pair.
pub data Link { reference_x: F64, logged_x: F64, outcome: Outcome }

// A stave shows the seconds from `from` to `to`, on a scale that has room for `span` of them. A
// pair stays on its reference event's stave, so `margin` more seconds fit at each end.
pub data Scale { from: Int, to: Int, span: Int, margin: Int }

pub fn Scale.x(self, seconds: Int) -> F64 {
  100.0 * F64(seconds - @from + @margin) / F64(@span + 2 * @margin)
}

// The seconds that get a label.
pub fn Scale.ticks(self) -> List<Int> {
  step = if @span <= 120 { 20 } else if @span <= 600 { 60 } else { 180 }
  List.filled_by((@to - @from) / step + 1, i => @from + i * step)
}

pub data Stave { scale: Scale, reference: List<Chip>, logged: List<Chip>, links: List<Link> }

pub fn staves(lines: [MarkedLine], terms: Terms, minutes_each: Int) -> List<Stave> {
  (start, end) = (terms.from_minute * 60, terms.to_minute * 60)
  span = min(minutes_each * 60, end - start)
  List.filled_by((end - start).ceil_div(span), i => {
    from = start + i * span
    scale = Scale { from, to: min(from + span, end), span, margin: terms.tolerance }
    stave(scale, lines.filter(it => scale.holds(it.line.event().at.seconds, terms)))
  })
}

// The second on which two staves meet belongs to the later one.
pub fn Scale.holds(self, seconds: Int, terms: Terms) -> Bool {
  @from <= seconds < @to or seconds == @to == terms.to_minute * 60
}

fn stave(scale: Scale, lines: [MarkedLine]) -> Stave {
  Stave {
    scale,
    reference: stacked(lines.filter_map(it => chip(scale, try it.line.expected(), it))),
    logged: stacked(lines.filter_map(it => chip(scale, try it.line.logged(), it))),
    links: lines.filter_map(line => link(scale, line)),
  }
}

fn chip(scale: Scale, event: Event, line: MarkedLine) -> Chip? {
  Chip { event, outcome: line.outcome(), x: scale.x(event.at.seconds), level: 0 }
}

fn link(scale: Scale, marked: MarkedLine) -> Link? {
  :paired(expected, logged) = marked.line else return none
  Link {
    reference_x: scale.x(expected.at.seconds),
    logged_x: scale.x(logged.at.seconds),
    outcome: marked.outcome(),
  }
}

// Puts each chip on the lowest level that has room for it.
fn stacked(chips: [Chip]) -> List<Chip> {
  var placed = List<Chip>(), last_on_level = List<F64>()
  for next in chips.sorted_by(it => it.event.at.seconds) {
    level = last_on_level.find_where(x => next.x - x >= chip_width) else last_on_level.size
    if level == last_on_level.size {
      last_on_level.push(next.x)
    } else {
      last_on_level[level] = next.x
    }

    placed.push(Chip { ..next, level })
  }

  placed
}

pub fn level_count(chips: [Chip]) -> Int { (chips.map(it => it.level).max() else 0) + 1 }
