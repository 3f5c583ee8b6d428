// Every line of a report, with what the senior and the trainee each logged.
import fields
import icons { Icon }
import extra/data_table
import ../../../share/marks { Line, MarkedLine }
import ../event_parts { TimeAndShirt }
import ../mark_parts { AppealBadge, OutcomeBadge }
import ./appeal_dialog { AppealDialog }
import ./remarks { remark }
import ./tick { Tick }

// `id` comes from the line's contents, so that a correction can't move a tick to another line.
pub data Row { position: Size, id: Text, result: Text, kind: Text }

pub Row is fields.Fields

fn rows_of(lines: [MarkedLine]) -> List<Row> {
  var rows = List<Row>(), copies = Map<Line, Int>()
  for position, marked in lines {
    edit copy_number = copies.get_or_insert(marked.line, 0)
    copy_number += 1
    rows.push(Row {
      position,
      id: "{marked.line} {copy_number}",
      result: marked.outcome().label,
      kind: marked.line.event().kind.label,
    })
  }

  rows
}

fn can_be_appealed(marked: MarkedLine) -> Bool {
  marked.outcome() != :correct and marked.appeal is none
}

pub view LineTable(
  match_id: Text,
  trainee_id: Text,
  lines: List<MarkedLine>,
  tolerance: Int,
  may_appeal: Bool,
  may_advise: Bool,
  on.advise: MarkedLine,
) {
  // Remarks go by the pairing, so an appeal changes none.
  live pairing = lines.map(it => it.line)
  live rows = rows_of(lines)
  live may_pick = may_appeal and lines.any(can_be_appealed)
  live has_appeals = lines.any(it => it.appeal is not none)
  live columns: List<data_table.Column> = [
    data_table.column("kind", "Event", sortable: false, filter: true),
    data_table.column("result", "Result", sortable: false, filter: true, cell_class: "card-top"),
    data_table.column("reference", "Reference", has_data: false),
    data_table.column("logged", "Logged", has_data: false),
    data_table.column("remark", "Remark", cell_class: "wrap", has_data: false),
  ]
    + (if @may_pick or @has_appeals {
      [data_table.column("appeal", "Appeal", has_data: false)]
    } else {
      []
    })
    + (if may_advise { [data_table.actions_column("Advise")] } else { [] })
  live table = data_table.table(@rows, row => row.id, @columns)
  var ticked = Set<Text>()
  live picked = @rows
    .filter(row => @ticked.has(row.id))
    .filter_map(row => lines.get(row.position))
    .filter(can_be_appealed)
  var appealing: List<Line>? = none

  <header>
    <h2>"Line by line"</h2>
    <data_table.Filter table={@table} field="result"/>
    <data_table.Filter table={@table} field="kind"/>
    if @may_pick {
      <button disabled={@picked.is_empty()} on.click={@appealing = @picked.map(it => it.line)}>
        if @picked.is_empty() {
          "Tick lines to appeal"
        } else {
          "Appeal {@picked.size.with_noun("line", "lines")}"
        }
      </button>
    }
  </header>
  <data_table.Table table={@table} label="Line by line" class="lines">
    view cell(row, field) {
      marked = lines.get(row.position) else return
      line = marked.line
      match field {
        "kind" => "{row.kind}"
        "result" => <OutcomeBadge outcome={marked.outcome()}/>
        "reference" => <TimeAndShirt logged={line.expected()} is_wrong={false}/>
        "logged" => <TimeAndShirt
          logged={line.logged()}
          is_wrong={marked.outcome() is :wrong_player}
        />
        "appeal" => if marked.appeal is some(state) {
          <AppealBadge state={state}/>
        } else if may_appeal and can_be_appealed(marked) {
          <Tick ticked={edit @ticked} id={row.id} label="Pick {line.event().describe()}"/>
        }
        "actions" => <button
          class="ghost icon small"
          aria-label="Advise on {line.event().describe()}"
          data-tip="Advise on this"
          on.click={on.advise(marked)}
        >
          <Icon name={icons.message_square_plus}/>
        </button>
        else => <span class="muted">{remark(line, @pairing, tolerance)}</span>
      }
    }
  </data_table.Table>
  if @table.page_count > 1 { <data_table.Footer table={@table}/> }
  if @appealing is some(appealing) {
    <AppealDialog
      match_id={match_id}
      trainee_id={trainee_id}
      lines={appealing}
      on.sent={
        @appealing = none
        @ticked = Set()
      }
      on.cancel={@appealing = none}
    />
  }
}
