// Where a list of events is typed in. Seniors and trainees use the same one.
import icons { Icon }
import ../../../share/events { Entry }
import ../../../share/terms { Terms }
import ./entry_table { EntryTable }
import ./keys { AsideButton }
import ./outbox { SheetId }
import ./pad { Pad }
import ./paste_dialog { PasteDialog }

pub view Workbench(sheet: SheetId, terms: Terms, entries: List<Entry>) {
  var is_pasting = false

  if @is_pasting {
    <PasteDialog sheet={sheet} terms={terms} on.close={@is_pasting = false}/>
  }
  <Pad terms={terms} on.log={outbox.send(sheet, outbox.new_entry(value))}>
    <div class="stack">
      <div class="row">
        <h2>{entries.size.with_noun("event", "events")}</h2>
        <span class="muted">"Latest first"</span>
        <AsideButton class="ghost small end" on.press={@is_pasting = true}>
          <Icon name={icons.clipboard_paste}/>"Paste a list"
        </AsideButton>
      </div>
      <EntryTable sheet={sheet} terms={terms} entries={entries}/>
    </div>
  </Pad>
}
