// Draws the reference list above the trainee's log, with a line between each pair.
import ../../../share/marks { MarkedLine, Outcome }
import ../../../share/match_time { MatchTime }
import ../../../share/terms { Terms }
import ../../../src/advice { Note }
import ./timeline_layout { Chip, Stave, level_count, staves }

// In pixels.
const level_height = 36
const rail_gap = 30
const ruler_height = 18

pub view Timelines(lines: List<MarkedLine>, terms: Terms, notes: List<Note>, log_name: Text) {
  var minutes_each = if terms.to_minute - terms.from_minute > 30 { 15 } else { 5 }
  var is_mistakes_only = false
  live shown = lines.filter(it => not (@is_mistakes_only and it.outcome() is :correct | :excused))
  live drawn = staves(@shown, terms, @minutes_each)

  <header>
    <h2>"Both timelines"</h2>
    <ul class="legend">
      for outcome in Outcome.all { <li class={outcome.name}>{outcome.label}</li> }
    </ul>
    <label>
      <input type="checkbox" role="switch" checked={edit @is_mistakes_only}/>"Mistakes only"
    </label>
    <div class="segmented" role="group" aria-label="Minutes to a row">
      for minutes in [2, 5, 15] {
        <button aria-pressed={minutes == @minutes_each} on.click={@minutes_each = minutes}>
          "{minutes} min"
        </button>
      }
    </div>
  </header>
  <small class="muted narrow-only">"Swipe sideways to see the rest of each row."</small>
  <div class="timelines" tabindex="0" role="group" aria-label="Both timelines">
    for stave in @drawn key stave.scale.from {
      <StaveRow
        stave={stave}
        notes={notes.filter(note => note.at is some(at) and stave.scale.holds(at.seconds, terms))}
        log_name={log_name}
      />
    }
  </div>
  <p class="codes">
    for kind in terms.sport.kinds() { <span><b>{kind.code}</b> " {kind.label}"</span> }
  </p>
}

view StaveRow(stave: Stave, notes: List<Note>, log_name: Text) {
  live scale = stave.scale
  live top_rail = ruler_height + level_count(stave.reference) * level_height + 8
  live bottom_rail = @top_rail + rail_gap
  live height = @bottom_rail + level_count(stave.logged) * level_height + 8

  <div class="stave">
    <div class="lane-names">
      <span style.top="{@top_rail}px">"Reference"</span>
      <span style.top="{@bottom_rail}px">{log_name}</span>
    </div>
    <svg
      height={@height}
      role="img"
      aria-label="From {MatchTime { seconds: @scale.from }}: {stave.reference.size} in the reference list and {stave.logged.size} in the log"
    >
      for seconds in @scale.ticks() {
        x = @scale.x(seconds)
        <line class="tick" x1="{x}%" x2="{x}%" y1={ruler_height} y2={@height}/>
        <text class="tick-label" x="{x}%" y="11">"{MatchTime { seconds }}"</text>
      }
      for i, note in notes key i {
        at = note.at else continue
        <svg class="flag" x="{@scale.x(at.seconds)}%" data-tip={note.text}>
          <rect class="band" x="-22" y="-2" width="44" height={@height + 2} rx="6"/>
          <rect x="-22" y="-2" width="44" height="17" rx="6"/>
          <text y="10">"Advice"</text>
        </svg>
      }
      for y in [@top_rail, @bottom_rail] {
        <line class="rail" x1="{@scale.x(@scale.from)}%" x2="{@scale.x(@scale.to)}%" y1={y} y2={y}/>
      }
      for i, link in stave.links key i {
        <line
          class="pair {link.outcome.name}"
          x1="{link.reference_x}%"
          x2="{link.logged_x}%"
          y1={@top_rail}
          y2={@bottom_rail}
        />
      }
      <g class="reference-lane"><Lane chips={stave.reference} rail={@top_rail} direction={-1}/></g>
      <g class="logged-lane"><Lane chips={stave.logged} rail={@bottom_rail} direction={1}/></g>
    </svg>
  </div>
}

// The chips stand above the rail if `direction` is -1, and hang below it if that's 1. All the stems
// are drawn first, so that none crosses a chip.
view Lane(chips: List<Chip>, rail: Int, direction: Int) {
  fn middle_of(chip: Chip) -> Int { rail + direction * (26 + chip.level * level_height) }

  for i, chip in chips key i {
    <g class="stem {chip.outcome.name}">
      <line x1="{chip.x}%" x2="{chip.x}%" y1={rail} y2={middle_of(chip)}/>
      <circle cx="{chip.x}%" cy={rail} r="3.5"/>
    </g>
  }
  for i, chip in chips key i {
    <svg
      class="marker {chip.outcome.name}"
      x="{chip.x}%"
      y={middle_of(chip)}
      data-tip="{chip.outcome.label}: {chip.event.describe()}"
    >
      <rect x="-14" y="-16" width="28" height="32" rx="6"/>
      <text class="code" y="-4">{chip.event.kind.code}</text>
      <text class="number" y="10">"{chip.event.shirt}"</text>
    </svg>
  }
}
