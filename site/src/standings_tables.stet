// How the trainees have done on a match: by trainee, and by event.
import fields
import locale
import extra/data_table
import ../../share/events { Event }
import ../../share/marks { Tally }
import ../../src/logs { Status }
import ../../src/matches { Details, ShownMatch }
import ../../src/people { Trainee }
import ../../src/standings { EventResult, Standing, Standings }
import ./event_parts { ShirtNumber }
import ./mark_parts { ScoreBar }
import ./match_parts { is_past_due }
import ./uphold_dialog { PickedRow, UpholdDialog }

pub data LogRow {
  id: Text,
  name: Text,
  score: Int?,
  wrong_player: Int?,
  missed: Int?,
  extra: Int?,
  excused: Int?,
}

pub LogRow is fields.Fields

fn LogRow.new(standing: Standing) -> LogRow {
  LogRow {
    id: standing.trainee_id,
    name: standing.name,
    score: standing.tally?.score(),
    wrong_player: standing.tally?.wrong_player,
    missed: standing.tally?.missed,
    extra: standing.tally?.extra,
    excused: standing.tally?.excused,
  }
}

pub view LogTable(game: ShownMatch, results: Standings, trainees: List<Trainee>) {
  live logs = results.logs
    + trainees
      .filter(trainee => not results.logs.any(it => it.trainee_id == trainee.id))
      .map(trainee => Standing {
        trainee_id: trainee.id,
        name: trainee.name,
        status: if results.barred.has(trainee.id) { :barred } else { :not_started },
      })

  live columns = [
    data_table.column("name", "Trainee"),
    data_table.column("status", "Log", has_data: false),
    data_table.column("score", "Score"),
    data_table.column("wrong_player", "Wrong player"),
    data_table.column("missed", "Missed"),
    data_table.column("extra", "Extra"),
    data_table.column("excused", "Excused"),
    data_table.column("advice", "Advice", has_data: false),
  ]
  live rows = @logs.map(standing => LogRow(standing)).sorted_by(row => row.name[..])
  live table = data_table.table(@rows, row => row.id, @columns, default_sort: "-score")

  <data_table.Table
    table={@table}
    label="Trainees' logs"
    empty="There are no trainees yet. Invite some from People."
    class="standings"
  >
    view cell(row, field) {
      standing = @logs.first_where(it => it.trainee_id == row.id) else return
      match (field, standing.tally) {
        ("name", some(_)) => <a class="row-link" href="/reports/{game.id}/{row.id}">{row.name}</a>
        ("status", _) => <LogStatus status={standing.status} details={game.details}/>
        ("score", some(tally)) => <ScoreBar tally={tally}/>
        ("advice", some(_)) => if standing.advice_count == 0 {
          <span class="badge primary">"Waiting"</span>
        } else {
          "{standing.advice_count.with_noun("note", "notes")}"
        }
        ("advice", none) => ""
        else => "{@table.cell_text(row, field)}"
      }
    }
  </data_table.Table>
  if @table.page_count > 1 { <data_table.Footer table={@table}/> }
}

view LogStatus(status: Status, details: Details) {
  match status {
    :not_started => <span class="status muted">"Not started"</span>
    :barred => <span class="status muted">"Was a senior"</span>
    :started(at) => <span class="status warning">
      "Started {locale.moment_date(at, :month_and_day)}"
    </span>
    :handed_in(at) => <span class="status success">
      "Handed in {locale.moment_date(at, :month_and_day)}"
      if is_past_due(details, at) { ", late" }
    </span>
  }
}

pub data EventRow {
  position: Size,
  kind: Text,
  seconds: Int,
  score: Int?,
  tally: Tally,
  waiting: Size,
}

pub EventRow is fields.Fields

pub view EventTable(match_id: Text, events: List<EventResult>) {
  live columns = [
    data_table.column("kind", "Event"),
    data_table.column("seconds", "Clock"),
    data_table.column("score", "Logged correctly"),
    data_table.column("tally.wrong_player", "Wrong player"),
    data_table.column("tally.missed", "Missed"),
    data_table.column("tally.excused", "Excused"),
    data_table.column("waiting", "Appeals waiting"),
    data_table.actions_column("Uphold", width: 112),
  ]
  live rows = List.filled_by(events.size, position => {
    EventResult { event, copy_number: _, tally, waiting } = events[position]
    EventRow {
      position,
      kind: event.kind.label,
      seconds: event.at.seconds,
      score: tally.score(),
      tally,
      waiting,
    }
  })

  live table = data_table.table(@rows, row => "{row.position}", @columns)
  var picked: PickedRow? = none

  fn pick(event: Event, copy_number: Int) {
    waiting = await Server.standings.waiting_on(match_id, event, copy_number)

    // A slow answer for another row mustn't replace the dialog that's being read.
    if @picked is none { @picked = PickedRow { event, copy_number, waiting } }
  }

  <p class="muted">
    "If nobody got an event right, check it against the recording. The slip may be in the reference list."
  </p>
  <data_table.Table
    table={@table}
    label="Hardest events"
    empty="Nobody has handed in yet."
    class="hardest"
  >
    view cell(row, field) {
      EventResult { event: logged, copy_number, .. } = events.get(row.position) else return
      match field {
        "kind" => <span><ShirtNumber shirt={logged.shirt}/> " {row.kind}"</span>
        "seconds" => <span class="clock">"{logged.at}"</span>
        "score" => <ScoreBar tally={row.tally}/>
        "actions" => if row.waiting > 0 {
          <button
            class="small"
            aria-label="Uphold all appeals of the {logged.describe()}"
            on.click={await pick(logged, copy_number)}
          >
            "Uphold all"
          </button>
        }
        else => "{@table.cell_text(row, field)}"
      }
    }
  </data_table.Table>
  if @table.page_count > 1 { <data_table.Footer table={@table}/> }
  if @picked is some(picked) {
    <UpholdDialog match_id={match_id} row={picked} on.close={@picked = none}/>
  }
}
