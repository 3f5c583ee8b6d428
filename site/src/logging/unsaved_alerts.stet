// The warning about events that couldn't be saved. The layout draws it, so no screen has to.
import ./keys { AsideButton }
import ./outbox { Failure }

pub view UnsavedAlerts() {
  live failures = outbox.failures()

  if not @failures.is_empty() {
    <div class="unsaved">
      for failure in @failures { <UnsavedAlert failure={failure}/> }
    </div>
  }
}

view UnsavedAlert(failure: Failure) {
  // The title is left out once the session has ended, since it may be private.
  live whose = if failure.title is some(title) and not Server.session_ended {
    " of {title}"
  } else {
    ""
  }

  <div class="alert danger" role="alert">
    <div>
      <strong>"{failure.count.with_noun("event", "events")}{@whose} couldn't be saved"</strong>
      <p>
        if failure.is_retrying {
          "Trying again… That try may still be saved, even if you discard."
        } else {
          "{failure.problem} Reloading or closing this page would lose what isn't saved."
        }
      </p>
    </div>
    <div class="row">
      <AsideButton disabled={failure.is_retrying} on.press={outbox.send_again(failure.sheet)}>
        "Try again"
      </AsideButton>
      <AsideButton class="ghost" on.press={outbox.discard_failed(failure.sheet)}>
        "Discard"
      </AsideButton>
    </div>
  </div>
}
