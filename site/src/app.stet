// The page. Each screen is a view with an address, in one of the files that's imported here.
import calls { CallError }
import widgets/dialog
import ./layout { Layout }
import ./account_screen
import ./home_screen
import ./log_screen
import ./logging/in_hand
import ./logging/outbox
import ./match_form
import ./match_screen
import ./people_screen
import ./progress_screens
import ./report/report_screen
import ./reset_screens
import ./welcome { Welcome }
import ../../src/logs
import ../../src/matches

// A list is handed in, or opened to trainees, only if this page has none of it left to save.
claim before Server.logs.hand_in(id, _) { outbox.is_all_saved(:log(id)) returned true }

claim before Server.matches.open(seen) {
  outbox.is_all_saved(:reference(seen.value.id)) returned true
}

// No log is handed in while an event is on the pad, unless its trainee was warned and went ahead.
claim before Server.logs.hand_in(_, _) {
  in_hand.holds_event returned false
    or any dialog.confirm(_, detail) returned true { detail.starts_with(in_hand.left_out) }
}

// This takes a screen's place if there's no such address, or if a query that the screen awaits is
// refused.
view ErrorPage(error: CallError) at else in Layout {
  // If a session has just ended, the layout is already offering a sign-in.
  if error.kind is :signed_out and not Server.session_ended {
    <Welcome/>
  } else {
    <main class="flow narrow">
      <h1>{error.message}</h1>
      <a href="/">"Back to the matches"</a>
    </main>
  }
}
