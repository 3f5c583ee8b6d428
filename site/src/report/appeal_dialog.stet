// Asks a log's owner for their reason, and appeals the lines that they've picked.
import widgets/dialog
import ../../../share/marks { Line }
import ../../../src/appeals
import ../form_parts { TextArea }
import ../mark_parts { OutcomeBadge }

pub view AppealDialog(match_id: Text, trainee_id: Text, lines: List<Line>, on.sent, on.cancel) {
  <dialog.AlertDialog aria-label="New appeal" on.close={on.cancel()}>
    <h2>"New appeal"</h2>
    <ul class="picked-lines" tabindex="0" aria-label="The lines that you picked">
      for i, line in lines key i {
        <li><OutcomeBadge outcome={line.outcome()}/> " {line.event().describe()}"</li>
      }
    </ul>
    <form
      on.submit={
        await Server.appeals.make(match_id, trainee_id, lines, form)
        on.sent()
      }
    >
      <TextArea label="Your reason" name="reason" rows="4" required autofocus/>
      <footer>
        <button class="primary">"Send appeal"</button>
        <button type="button" on.click={on.cancel()}>"Cancel"</button>
      </footer>
    </form>
  </dialog.AlertDialog>
}
