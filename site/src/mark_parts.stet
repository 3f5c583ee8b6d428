// How marks are shown, in a report and in the lists that lead to one.
import ../../share/marks { AppealState, KindTally, Outcome, Tally }

pub view OutcomeBadge(outcome: Outcome) {
  <span class="badge outcome {outcome.name}">{outcome.label}</span>
}

// An appeal has no state while its line is gone.
pub fn appeal_label(state: AppealState?) -> Text { state?.label else "No longer applies" }

pub view AppealBadge(state: AppealState?) {
  <span
    class="badge"
    class.primary={state == :waiting}
    class.success={state == :upheld}
    class.danger={state == :rejected}
  >
    {appeal_label(state)}
  </span>
}

// A bar whose green matches the score. So it leaves out excused lines, unless there are no others.
pub view TallyBar(tally: Tally, ...span) {
  live present = Outcome.all.filter(outcome => tally.count(outcome) > 0)
  live words = @present.map(it => "{tally.count(it)} {it.label.lower_ascii()}").join(", ")

  <span class="tally-bar" role="img" aria-label={@words} data-tip={@words} ...>
    for outcome in @present if outcome != :excused or tally.score() is none {
      <span class={outcome.name} style.flex-grow="{tally.count(outcome)}"></span>
    }
  </span>
}

// There's no score where every line is excused.
pub fn percent_or_dash(score: Int?) -> Text {
  if score is some(percent) { "{percent}%" } else { "—" }
}

pub view ScoreBar(tally: Tally) {
  <span class="score-bar">
    <strong>{percent_or_dash(tally.score())}</strong><TallyBar tally={tally}/>
  </span>
}

pub view Scoreboard(tally: Tally, lateness: F64?) {
  <div class="scoreboard">
    <p class="score" tabindex="0" data-tip="Correct events, out of the lines that aren't excused">
      <span>"Score"</span>
      <strong>{percent_or_dash(tally.score())}</strong>
    </p>
    <dl>
      for outcome in Outcome.all {
        <div class={outcome.name}><dt>{outcome.label}</dt><dd>"{tally.count(outcome)}"</dd></div>
      }
      <div class="timing"><dt>"Average timing"</dt><dd>{average_timing(lateness)}</dd></div>
    </dl>
    <TallyBar tally={tally}/>
  </div>
}

fn average_timing(lateness: F64?) -> Text {
  seconds = lateness else return "—"
  if seconds.abs() < 0.05 { return "On time" }
  "{seconds.abs().to_fixed(1)} s {if seconds > 0.0 { "late" } else { "early" }}"
}

pub view KindBars(kinds: List<KindTally>) {
  <ul class="kind-bars">
    for row in kinds {
      <li>
        <span>{row.kind.label}</span>
        <TallyBar tally={row.tally} tabindex="0"/>
        <span>{percent_or_dash(row.tally.score())}</span>
      </li>
    }
  </ul>
}
