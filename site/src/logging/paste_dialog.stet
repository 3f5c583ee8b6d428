// Adds a list that was typed somewhere else. It takes all of the lines or none.
import widgets/dialog
import ../../../share/events { Entry }
import ../../../share/terms { Terms }
import ../form_parts { TextArea }
import ./outbox
import ./pasted_lines { read_events }
import ./sheet_calls { SheetId }

const problems_shown = 4

pub view PasteDialog(sheet: SheetId, terms: Terms, on.close) {
  var text = ""
  live reading = read_events(@text, terms)
  live count = @reading.events.size

  // The ids last as long as the dialog, so that pressing again after a failure adds nothing twice.
  var first_id = outbox.new_id()
  live entries = List.filled_by(@count, i => Entry { id: @first_id + i, event: @reading.events[i] })

  <dialog.AlertDialog aria-label="Paste a list" on.close={on.close()}>
    <h2>"Paste a list"</h2>
    <form
      on.submit={
        await sheet_calls.add(sheet, @entries)
        @text = ""
        on.close()
      }
    >
      <TextArea
        label="Events, one to a line"
        class="pasted"
        placeholder="12:05 {terms.sport.kinds()[0].label} 9"
        value={edit @text}
        autofocus
      >
        <small class="muted">
          "Give the time, the kind and the shirt. Three columns from a spreadsheet will do."
        </small>
      </TextArea>
      <ul class="problems danger" role="status">
        for i, problem in @reading.problems if i < problems_shown key i { <li>{problem}</li> }
        if @reading.problems.size > problems_shown {
          <li>"And {@reading.problems.size - problems_shown} more."</li>
        }
      </ul>
      <footer>
        <button class="primary" disabled={@count == 0 or not @reading.problems.is_empty()}>
          "Add {@count.with_noun("event", "events")}"
        </button>
        <button type="button" on.click={on.close()}>"Cancel"</button>
      </footer>
    </form>
  </dialog.AlertDialog>
}
