// Lists the appeals that are waiting on one row of Hardest events, and upholds them all.
import widgets/dialog
import widgets/toasts
import ../../share/events { Event }
import ../../share/refusals { no_longer_waiting }
import ../../src/appeals { ReplyText }
import ../../src/standings { WaitingAppeal }
import ./event_parts { TimeAndShirt }
import ./form_parts { TextArea }

// A row as it was when its button was pressed.
pub data PickedRow { event: Event, copy_number: Int, waiting: List<WaitingAppeal> }

pub view UpholdDialog(match_id: Text, row: PickedRow, on.close) {
  // This doesn't follow the server, or a press could take in an appeal that hadn't been read.
  var listed = row.waiting
  live to_uphold = @listed.filter(it => it.may_rule)

  fn uphold(reply: ReplyText?) {
    shown = Map.of(@to_uphold, it => (it.trainee_id, it.id))
    count = await Server.appeals.uphold_all(match_id, shown, reply) catch refusal {
      if refusal.code == no_longer_waiting {
        @listed = await Server.standings.waiting_on(match_id, row.event, row.copy_number)
      }

      fail refusal
    }

    toasts.show("{count.with_noun("appeal was", "appeals were")} upheld.", kind: :success)
  }

  <dialog.AlertDialog aria-label="Uphold all" on.close={on.close()}>
    <h2>"Appeals of the {row.event.describe()}"</h2>
    if @listed.is_empty() {
      <p class="empty">"No appeals are waiting on this event now."</p>
    } else {
      <ol class="listed-appeals" tabindex="0" aria-label="The appeals that are waiting">
        for appeal in @listed { <ListedAppeal appeal={appeal}/> }
      </ol>
    }
    <form
      key={"{match_id} {row.event.describe()} {row.copy_number}"}
      on.submit={
        await uphold(form)
        on.close()
      }
    >
      <TextArea label="Your reply, if any" name="reply" rows="2" autofocus/>
      <footer>
        <button class="primary" disabled={@to_uphold.is_empty()}>
          "Uphold {@to_uphold.size.with_noun("appeal", "appeals")}"
        </button>
        <button type="button" on.click={on.close()}>"Cancel"</button>
      </footer>
    </form>
  </dialog.AlertDialog>
}

view ListedAppeal(appeal: WaitingAppeal) {
  <li>
    <div class="row">
      <strong>{appeal.trainee}</strong>
      if appeal.logged is none {
        <span class="muted end">"Logged nothing"</span>
      } else {
        <span class="end">
          <span class="muted">"Logged "</span>
          <TimeAndShirt logged={appeal.logged} is_wrong={true}/>
        </span>
      }
    </div>
    <p class="appeal-text">{appeal.reason}</p>
    if not appeal.may_rule {
      <small class="warning">"This is your own, so it stays waiting for another senior."</small>
    }
  </li>
}
