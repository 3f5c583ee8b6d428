// A trainee's matches: those still to log, and those that they've handed in.
import ../../src/overview { Assignment }
import ./mark_parts { ScoreBar }
import ./match_parts { MatchFacts, is_past_due }

pub view TraineeHome(trainee_id: Text, assignments: List<Assignment>) {
  live to_log = assignments.filter(is_to_log).sorted_by(urgency)
  live finished = assignments.filter(it => it.status is :handed_in(_))

  <hgroup>
    <h1>"Practice matches"</h1>
    <p>"Log a match as you watch it, hand in, and see how your log compares with the senior's."</p>
  </hgroup>
  <section>
    <h2>"To log"</h2>
    if @to_log.is_empty() {
      <p class="empty">
        if assignments.is_empty() { "No matches yet" } else { "You're up to date." }
      </p>
    }
    <ul class="match-cards to-log">
      for it in @to_log key it.game.id { <ToLogCard assignment={it}/> }
    </ul>
  </section>
  if not @finished.is_empty() {
    <section>
      <h2>"Handed in"</h2>
      <ul class="match-cards finished">
        for it in @finished key it.game.id {
          <FinishedCard trainee_id={trainee_id} assignment={it}/>
        }
      </ul>
    </section>
  }
}

fn is_to_log(assignment: Assignment) -> Bool {
  match assignment.status {
    :not_started => assignment.game.stage is :open
    :started(_) => true
    :handed_in(_) | :barred => false
  }
}

// The soonest due date comes first, and matches with none come last.
fn urgency(assignment: Assignment) -> Int {
  if assignment.game.details.due is some(day) { day.day_number() } else { Int.max_value() }
}

view ToLogCard(assignment: Assignment) {
  live details = assignment.game.details
  var opened_at = Clock.now()

  <li class="card match-card">
    <div>
      <h3>
        <a class="cover" href="/log/{assignment.game.id}">{@details.title}</a>
        if is_past_due(@details, @opened_at) { <span class="badge danger">"Overdue"</span> }
      </h3>
      <MatchFacts details={@details}/>
    </div>
    if assignment.status is :started(_) {
      <span class="button primary">"Carry on"</span>
    } else {
      <span class="button">"Begin"</span>
    }
  </li>
}

view FinishedCard(trainee_id: Text, assignment: Assignment) {
  live game = assignment.game

  <li class="card match-card">
    <div>
      <h3>
        <a class="cover" href="/reports/{@game.id}/{trainee_id}">{@game.details.title}</a>
        if assignment.advice_count > 0 {
          <span class="badge primary">
            "{assignment.advice_count.with_noun("note", "notes")} of advice"
          </span>
        }
        for (state, count) in assignment.appeal_counts if count > 0 key state {
          <span class="badge">"{count.with_noun("appeal", "appeals")} {state.name}"</span>
        }
      </h3>
      <MatchFacts details={@game.details}/>
    </div>
    if assignment.tally is some(tally) { <ScoreBar tally={tally}/> }
  </li>
}
