// Progress over all matches: everyone's for a senior, and one trainee's in detail.
import fields
import locale
import extra/data_table
import ../../share/marks { Tally, weakest_kind }
import ../../src/progress { MatchResult, Progress }
import ./layout { Shell }
import ./mark_parts { KindBars, ScoreBar, Scoreboard, TallyBar, percent_or_dash }

pub data Row {
  id: Text,
  name: Text,
  logs: Int,
  score: Int?,
  latest: Int?,
  weakest: Text,
  overall: Tally,
}

pub Row is fields.Fields

fn Row.new(trainee: Progress) -> Row {
  Row {
    id: trainee.trainee_id,
    name: trainee.name,
    logs: trainee.results.size,
    score: trainee.overall.score(),
    latest: trainee.results.last()?.tally.score(),
    weakest: weakest_kind(trainee.kinds)?.label else "",
    overall: trainee.overall,
  }
}

view EveryonesProgress() at "/progress" in Shell {
  live everyone = await Server.progress.of_everyone()
  live rows = @everyone.map(trainee => Row(trainee))
  live columns = [
    data_table.column("name", "Trainee"),
    data_table.column("weakest", "Most mistakes on"),
    data_table.column("logs", "Logs"),
    data_table.column("latest", "Latest score"),
    data_table.column("score", "Overall"),
  ]
  live table = data_table.table(@rows, row => row.id, @columns, default_sort: "name")

  <title>"Progress"</title>
  <hgroup>
    <h1>"Progress"</h1><p>"Every log that's been handed in, added up for each trainee."</p>
  </hgroup>
  <data_table.Table
    table={@table}
    label="Trainees"
    empty="Nobody has handed in a log yet."
    class="everyone"
  >
    view cell(row, field) {
      match field {
        "name" => <a class="row-link" href="/progress/{row.id}">{row.name}</a>
        "latest" => "{percent_or_dash(row.latest)}"
        "score" => <ScoreBar tally={row.overall}/>
        else => "{@table.cell_text(row, field)}"
      }
    }
  </data_table.Table>
  if @table.page_count > 1 { <data_table.Footer table={@table}/> }
}

view TraineesProgress(trainee_id: Text) at "/progress/{trainee_id}" in Shell {
  live trainee = await Server.progress.of_trainee(trainee_id)

  <title>"{@trainee.name}'s progress"</title>
  <hgroup>
    <h1>"{@trainee.name}'s progress"</h1>
    <p>
      "{@trainee.results.size.with_noun("log", "logs")} handed in."
      if weakest_kind(@trainee.kinds) is some(kind) {
        " The kind with the most mistakes is {kind.label}."
      }
    </p>
  </hgroup>
  if @trainee.results.is_empty() {
    <p class="empty">"Scores will appear here once a log has been handed in."</p>
  } else {
    <Scoreboard tally={@trainee.overall} lateness={@trainee.lateness}/>
    <div class="main-and-side">
      <section>
        <h2>"Match by match"</h2>
        <ol class="trend">
          for result in @trainee.results { <ResultColumn trainee_id={trainee_id} result={result}/> }
        </ol>
      </section>
      <section><h2>"By kind of event"</h2><KindBars kinds={@trainee.kinds}/></section>
    </div>
  }
}

// The green at the foot of a column is as tall as the score.
view ResultColumn(trainee_id: Text, result: MatchResult) {
  <li>
    <strong>{percent_or_dash(result.tally.score())}</strong>
    <TallyBar tally={result.tally}/>
    <a class="cover" href="/reports/{result.match_id}/{trainee_id}">{result.title}</a>
    <small class="muted">{locale.moment_date(result.handed_in_at, :month_and_day)}</small>
  </li>
}
