// The events that have been logged so far, each of which can be changed or removed.
import calls { Seen }
import editing { Draft }
import fields
import icons { Icon }
import extra/data_table
import widgets/dialog
import widgets/toasts
import ../../../share/events { Entry }
import ../../../share/terms { Terms }
import ../event_parts { KindName, ShirtNumber }
import ../form_parts { Field }
import ./keys { AsideButton }
import ./outbox
import ./sheet_calls { SheetId }

pub data Row { entry: Entry, kind: Text, is_saved: Bool }

pub Row is fields.Fields

fn Row.new(entry: Entry, is_saved: Bool) -> Row {
  Row { entry, kind: entry.event.kind.label, is_saved }
}

pub view EntryTable(sheet: SheetId, terms: Terms, entries: List<Entry>) {
  live unsaved = outbox.waiting(sheet).filter(entry => not entries.any(it => it.id == entry.id))
  live rows = (entries.map(it => Row(it, true)) + @unsaved.map(it => Row(it, false))).sorted_by(
    row => -row.entry.event.at.seconds
  )
  live columns = [
    data_table.column("clock", "Clock", width: 90, has_data: false),
    data_table.column("kind", "Event", sortable: false),
    data_table.column("shirt", "Shirt", width: 70, has_data: false),
    data_table.actions_column("Change", width: 104),
  ]
  live table = data_table.table(@rows, row => "{row.entry.id}", @columns)
  var editing_id: Int? = none

  // This is here and not in the row, since Undo has to outlast that.
  action remove(seen: Seen<Entry>) {
    overlap if running

    await sheet_calls.remove(sheet, seen)
    entry = seen.value
    if await toasts.show_with_button("Removed: {entry.event.describe()}", "Undo") {
      outbox.send(sheet, entry)
      keys.give_back()
    }
  }

  <data_table.Table
    table={@table}
    label="Events"
    empty="Nothing has been logged yet."
    cards={false}
    class="entries"
  >
    view cell(row, field) {
      logged = row.entry.event
      match field {
        "clock" => <span class="clock">"{logged.at}"</span>
        "kind" => <KindName kind={logged.kind}/>
        "shirt" => <ShirtNumber shirt={logged.shirt}/>
        else => if row.is_saved {
          <EntryButtons
            entry={row.entry}
            on.edit={@editing_id = row.entry.id}
            on.remove={remove(value)}
          />
        } else {
          <small class="muted">"Not saved yet"</small>
        }
      }
    }
  </data_table.Table>
  if @table.page_count > 1 { <data_table.Footer table={@table}/> }
  if entries.first_where(it => @editing_id == it.id) is some(entry) {
    <EntryEditor
      key={entry.id}
      sheet={sheet}
      terms={terms}
      entry={entry}
      on.close={@editing_id = none}
    />
  }
}

view EntryButtons(entry: Entry, on.edit, on.remove: Seen<Entry>) {
  live decision = calls.deciding_on(entry)
  live name = entry.event.describe()

  <AsideButton class="ghost icon small" aria-label="Edit {@name}" on.press={on.edit()}>
    <Icon name={icons.pencil}/>
  </AsideButton>
  <AsideButton
    class="ghost icon small"
    aria-label="Remove {@name}"
    on.press={on.remove(@decision.seen)}
  >
    <Icon name={icons.x}/>
  </AsideButton>
}

view EntryEditor(sheet: SheetId, terms: Terms, entry: Entry, on.close) {
  var draft = Draft.of(entry.event)

  <dialog.AlertDialog aria-label="Edit an event" on.close={on.close()}>
    <h2>"Edit an event"</h2>
    <form
      edits={edit @draft}
      key={entry.id}
      on.submit={
        await sheet_calls.change(sheet, entry.id, form)
        on.close()
      }
    >
      <Field
        label="Time on the clock"
        inputmode="numeric"
        value={edit @draft.at}
        required
        autofocus
      />
      <label>
        "Kind of event"
        <select value={edit @draft.kind}>
          for kind in terms.sport.kinds() { <option value={kind.name}>{kind.label}</option> }
        </select>
      </label>
      <Field label="Shirt number" inputmode="numeric" value={edit @draft.shirt} required/>
      <footer>
        <button class="primary">"Save"</button>
        <button type="button" on.click={on.close()}>"Cancel"</button>
      </footer>
    </form>
  </dialog.AlertDialog>
}
