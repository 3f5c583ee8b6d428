// One log against the reference list, as its trainee and the seniors see it.
import locale
import ../../../share/marks
import ../../../src/account
import ../../../src/advice
import ../../../src/reports
import ../layout { Shell }
import ../mark_parts { KindBars, Scoreboard }
import ../match_parts { BackLink, MatchFacts, is_past_due }
import ./advice_panel { AdviceDialog, AdvicePanel, Topic }
import ./appeal_table { AppealTable }
import ./line_table { LineTable }
import ./timeline { Timelines }

view ReportScreen(match_id: Text, trainee_id: Text) at "/reports/{match_id}/{trainee_id}" in Shell {
  live report = await Server.reports.one(match_id, trainee_id)
  live notes = await Server.advice.list(match_id, trainee_id)
  live me = await Server.account.me()
  live details = @report.game.details
  var topic: Topic? = none

  <title>"{@report.trainee}: {@details.title}"</title>
  if @me.is_senior {
    <BackLink to="/matches/{match_id}" label="All logs of this match"/>
  } else {
    <BackLink to="/" label="All matches"/>
  }
  <header>
    <hgroup><h1>{@details.title}</h1><MatchFacts details={@details}/></hgroup>
    <p class="byline">
      <strong>{@report.trainee}</strong>
      <span class="muted">
        "Handed in {locale.date_time(@report.handed_in_at)}"
        if is_past_due(@details, @report.handed_in_at) {
          " " <span class="badge warning">"Late"</span>
        }
      </span>
    </p>
  </header>
  if @report.corrected_at is some(at) {
    <p class="alert">
      "The reference list was corrected on {locale.date_time(at)}, after this log was handed in. These marks use the corrected list."
    </p>
  }
  <Scoreboard tally={marks.tally(@report.lines)} lateness={marks.average_lateness(@report.lines)}/>
  <div class="main-and-side">
    <section>
      <AdvicePanel
        match_id={match_id}
        trainee_id={trainee_id}
        notes={@notes}
        may_advise={@me.is_senior}
        on.advise={@topic = :whole_log}
      />
    </section>
    <section>
      <header><h2>"By kind of event"</h2></header>
      <KindBars kinds={marks.tally_by_kind(@report.lines)}/>
    </section>
  </div>
  if not @report.appeals.is_empty() {
    <section>
      <AppealTable
        match_id={match_id}
        trainee_id={trainee_id}
        listed={@report.appeals}
        may_rule={@report.may_rule}
        may_appeal={@report.may_appeal}
      />
    </section>
  }
  <section>
    <Timelines
      lines={@report.lines}
      terms={@details.terms}
      notes={@notes.map(it => it.note)}
      log_name={if @me.id == trainee_id { "You" } else { @report.trainee }}
    />
  </section>
  <section>
    <LineTable
      match_id={match_id}
      trainee_id={trainee_id}
      lines={@report.lines}
      tolerance={@details.terms.tolerance}
      may_appeal={@report.may_appeal}
      may_advise={@me.is_senior}
      on.advise={@topic = :line(value)}
    />
  </section>
  if @topic is some(topic) {
    <AdviceDialog
      match_id={match_id}
      trainee_id={trainee_id}
      topic={topic}
      on.close={@topic = none}
    />
  }
}
