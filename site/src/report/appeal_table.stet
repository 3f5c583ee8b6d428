// The appeals on a report, oldest first, with what has become of each.
import fields
import locale
import extra/data_table
import ../../../src/appeals
import ../../../src/reports { ShownAppeal }
import ../event_parts { TimeAndShirt }
import ../mark_parts { AppealBadge }
import ./ruling_form { RulingForm }
import ./tick { Tick }

pub data AppealRow { position: Size, id: Text, kind: Text }

pub AppealRow is fields.Fields

pub view AppealTable(
  match_id: Text,
  trainee_id: Text,
  listed: List<ShownAppeal>,
  may_appeal: Bool,
  may_rule: Bool,
) {
  live rows = List.filled_by(listed.size, position => AppealRow {
    position,
    id: listed[position].id,
    kind: listed[position].line.event().kind.label,
  })

  live columns: List<data_table.Column> = [
    data_table.column("kind", "Event", sortable: false),
    data_table.column("reference", "Reference", has_data: false),
    data_table.column("logged", "Logged", has_data: false),
    data_table.column("reason", "Reason", cell_class: "wrap", has_data: false),
    data_table.column("state", "State", cell_class: "card-top", has_data: false),
    data_table.column("ruling", "Ruling", cell_class: "wrap", has_data: false),
  ] + if may_rule { [data_table.actions_column("Rule on")] } else { [] }
  live table = data_table.table(@rows, row => row.id, @columns)
  live waiting = listed.filter(it => it.state == :waiting).map(it => it.id)
  var ticked = Set<Text>()
  live picked = listed.filter(it => @ticked.has(it.id) and it.state is not none)

  <header>
    <h2>"Appeals"</h2>
    if may_rule and not @waiting.is_empty() {
      <button on.click={@ticked = Set.of(@waiting)}>"Tick the {@waiting.size} waiting"</button>
    }
  </header>
  <data_table.Table table={@table} label="Appeals" class="appeals">
    view cell(row, field) {
      appeal = listed.get(row.position) else return
      line = appeal.line
      match field {
        "kind" => <span>"{row.kind} " <small class="muted">{line.outcome().label}</small></span>
        "reference" => <TimeAndShirt logged={line.expected()} is_wrong={false}/>
        "logged" => <TimeAndShirt
          logged={line.logged()}
          is_wrong={line.outcome() is :wrong_player}
        />
        "reason" => <p class="appeal-text">{appeal.reason}</p>
        "state" => <AppealBadge state={appeal.state}/>
        "actions" => if appeal.state is not none {
          <Tick ticked={edit @ticked} id={appeal.id} label="Rule on {line.event().describe()}"/>
        }
        else => if appeal.ruling is some(ruling) {
          <p class="appeal-text">
            if ruling.reply is some(reply) { "{reply} " }
            <small class="muted">"{ruling.senior} · {locale.date_time(ruling.ruled_at)}"</small>
          </p>
        } else if may_appeal and appeal.state == :waiting {
          <button
            class="small"
            aria-label="Withdraw the appeal of {line.event().describe()}"
            on.click={await Server.appeals.withdraw(match_id, trainee_id, appeal.id)}
          >
            "Withdraw"
          </button>
        }
      }
    }
  </data_table.Table>
  if @table.page_count > 1 {
    <data_table.Footer table={@table} label="Pages of appeals"/>
  }
  if may_rule and not @picked.is_empty() {
    <RulingForm
      match_id={match_id}
      trainee_id={trainee_id}
      picked={@picked}
      on.ruled={@ticked = Set()}
    />
  }
}
