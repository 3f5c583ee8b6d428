// Every line of a report, with what the senior and the trainee each logged.
import fields
import icons { Icon }
import extra/data_table
import ../../../share/events { Event }
import ../../../share/marks { MarkedLine }
import ../event_parts { ShirtNumber }
import ../mark_parts { OutcomeBadge }
import ./remarks { remark }

pub data Row { position: Size, result: Text, kind: Text }

pub Row is fields.Fields

pub view LineTable(lines: List<MarkedLine>, tolerance: Int, may_advise: Bool, on.advise: MarkedLine) {
  // Remarks go by the pairing, so an appeal changes none.
  live pairing = lines.map(it => it.line)
  live rows = List.filled_by(lines.size, position => Row {
    position,
    result: lines[position].outcome().label,
    kind: lines[position].line.event().kind.label,
  })

  live columns: List<data_table.Column> = [
    data_table.column("kind", "Event", sortable: false, filter: true),
    data_table.column("result", "Result", sortable: false, filter: true, cell_class: "card-top"),
    data_table.column("reference", "Reference", has_data: false),
    data_table.column("logged", "Logged", has_data: false),
    data_table.column("remark", "Remark", cell_class: "wrap", has_data: false),
  ] + if may_advise { [data_table.actions_column("Advise")] } else { [] }
  live table = data_table.table(@rows, row => "{row.position}", @columns)

  <header>
    <h2>"Line by line"</h2>
    <data_table.Filter table={@table} field="result"/>
    <data_table.Filter table={@table} field="kind"/>
  </header>
  <data_table.Table table={@table} label="Line by line" class="lines">
    view cell(row, field) {
      marked = lines.get(row.position) else return
      line = marked.line
      match field {
        "kind" => "{row.kind}"
        "result" => <OutcomeBadge outcome={marked.outcome()}/>
        "reference" => <TimeAndShirt logged={line.expected()} is_wrong={false}/>
        "logged" => <TimeAndShirt
          logged={line.logged()}
          is_wrong={marked.outcome() is :wrong_player}
        />
        "actions" => <button
          class="ghost icon small"
          aria-label="Advise on {line.event().describe()}"
          data-tip="Advise on this"
          on.click={on.advise(marked)}
        >
          <Icon name={icons.message_square_plus}/>
        </button>
        else => <span class="muted">{remark(line, @pairing, tolerance)}</span>
      }
    }
  </data_table.Table>
  if @table.page_count > 1 { <data_table.Footer table={@table}/> }
}

view TimeAndShirt(logged: Event?, is_wrong: Bool) {
  if logged is some(event) {
    <span class="time-and-shirt" class.wrong_player={is_wrong}>
      <span class="clock">"{event.at}"</span>
      " "
      <ShirtNumber shirt={event.shirt}/>
    </span>
  } else {
    <span class="muted">"—"</span>
  }
}
