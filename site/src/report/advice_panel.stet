// The advice on a report, and the forms that seniors write it in.
import calls
import editing { Draft }
import widgets/dialog
import widgets/relative_time { RelativeTime }
import ../../../share/marks { MarkedLine }
import ../../../src/advice { Note, ShownAdvice }
import ../form_parts { Field, TextArea }
import ../mark_parts { OutcomeBadge }

pub view AdvicePanel(
  match_id: Text,
  trainee_id: Text,
  notes: List<ShownAdvice>,
  may_advise: Bool,
  on.advise,
) {
  <header>
    <h2>"Advice"</h2>
    if notes.is_empty() { <p class="no-advice muted">"None yet"</p> }
    if may_advise {
      <button class="primary" on.click={on.advise()}>"Add advice"</button>
    }
  </header>
  <ul class="advice" tabindex="-1">
    for given in notes {
      <AdviceItem match_id={match_id} trainee_id={trainee_id} given={given}/>
    }
  </ul>
}

view AdviceItem(match_id: Text, trainee_id: Text, given: ShownAdvice) {
  live decision = calls.deciding_on(given.note)
  var is_editing = false

  action remove() {
    skip if running

    if await dialog.confirm("Remove this advice?", accept: "Remove it", is_destructive: true) {
      await Server.advice.remove(match_id, trainee_id, given.id, @decision.seen)
    }
  }

  <li>
    if @is_editing {
      <AdviceEditor
        match_id={match_id}
        trainee_id={trainee_id}
        given={given}
        on.close={@is_editing = false}
      />
    } else {
      <p class="advice-text">
        if given.note.at is some(at) { <span class="badge primary clock">"{at}"</span> " " }
        {given.note.text}
      </p>
      <div class="row">
        <small class="muted">
          "{given.author} · " <RelativeTime at={given.given_at} is_past={true}/>
        </small>
        if given.may_change {
          <button class="ghost small end" on.click={@is_editing = true}>"Edit"</button>
          <button class="ghost small" on.click={remove()}>"Remove"</button>
        }
      </div>
    }
  </li>
}

view AdviceEditor(match_id: Text, trainee_id: Text, given: ShownAdvice, on.close) {
  var draft = Draft.of(given.note)

  <form
    edits={edit @draft}
    key={given.id}
    on.submit={
      await Server.advice.change(match_id, trainee_id, given.id, form)
      on.close()
    }
  >
    <NoteFields note={edit @draft} on.cancel={on.close()}/>
  </form>
}

// What a new piece of advice is about.
pub type Topic = whole_log | line(MarkedLine)

pub view AdviceDialog(match_id: Text, trainee_id: Text, topic: Topic, on.close) {
  var draft = Draft<Note>.blank().preset((edit new) => {
    if topic is :line(marked) { new.at.set(marked.line.event().at) }
  })

  <dialog.AlertDialog aria-label="New advice" on.close={on.close()}>
    <h2>"New advice"</h2>
    if topic is :line(marked) {
      <p><OutcomeBadge outcome={marked.outcome()}/> " {marked.line.event().describe()}"</p>
    }
    <form
      edits={edit @draft}
      key={"{trainee_id} {topic}"}
      on.submit={
        await Server.advice.give(match_id, trainee_id, form)
        on.close()
      }
    >
      <NoteFields note={edit @draft} on.cancel={on.close()}/>
    </form>
  </dialog.AlertDialog>
}

view NoteFields(edit note: Draft<Note>, on.cancel) {
  <TextArea label="Your advice" rows="4" value={edit @note.text} required autofocus/>
  <Field
    label="Clock time, if it's about one moment"
    inputmode="numeric"
    placeholder="mm:ss"
    value={edit @note.at}
  />
  <footer>
    <button class="primary">"Save advice"</button>
    <button type="button" on.click={on.cancel()}>"Cancel"</button>
  </footer>
}
