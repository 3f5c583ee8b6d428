// A trainee's screen for one match: its briefing, then their log, until they hand it in.
import calls
import icons { Icon }
import router
import ../../share/events { Entry }
import ../../share/refusals { barred_reason, locked_reason }
import ../../src/account
import ../../src/logs
import ../../src/matches { ShownMatch }
import ./layout { Shell }
import ./logging/in_hand { event_in_hand }
import ./logging/keys
import ./logging/outbox
import ./logging/workbench { Workbench }
import ./match_parts { BackLink, Briefing, MatchFacts }

view LogScreen(id: Text) at "/log/{id}" in Shell {
  live log = await Server.logs.mine(id)
  live me = await Server.account.me()
  live details = @log.game.details
  live hand = event_in_hand()

  task name_the_log {
    restart on @details.title

    outbox.remember_title(:log(id), @details.title)
  }

  <title>{@details.title}</title>
  <BackLink to="/" label="All matches"/>
  <header>
    <hgroup><h1>{@details.title}</h1><MatchFacts details={@details}/></hgroup>
    if @log.status is :started(_) {
      <HandInButton match_id={id} trainee_id={@me.id} entries={@log.entries} hand={@hand}/>
    }
  </header>
  <Briefing details={@details}/>
  match @log.status {
    :not_started => <NotStarted game={@log.game}/>
    :started(_) => <Workbench
      sheet={:log(id)}
      terms={@details.terms}
      entries={@log.entries}
      hand={@hand}
    />
    :handed_in(_) => <Locked match_id={id} trainee_id={@me.id}/>
    :barred => <p class="empty">{barred_reason}</p>
  }
}

view NotStarted(game: ShownMatch) {
  live tolerance = game.details.terms.tolerance.with_noun("second", "seconds")

  if game.stage is :open {
    <ol class="steps">
      <li>
        <Icon name={icons.tv}/>
        <strong>"Watch and log"</strong>
        "Play the match elsewhere, and log each event's time, kind and shirt. You can stop and come back."
      </li>
      <li>
        <Icon name={icons.lock}/>
        <strong>"Hand in"</strong>
        "That locks your log for good. Until then, the senior's list stays hidden."
      </li>
      <li>
        <Icon name={icons.git_compare_arrows}/>
        <strong>"Compare"</strong>
        "An entry pairs with an event of the same kind within {@tolerance}. You'll see your misses, extras and wrong players."
      </li>
    </ol>
    <div>
      <button class="primary" on.click={await Server.logs.start(game.id)}>"Start my log"</button>
    </div>
  } else {
    <p class="empty">"This match has been closed, so it's too late to start a log."</p>
  }
}

view HandInButton(match_id: Text, trainee_id: Text, entries: List<Entry>, hand: event_in_hand) {
  live decision = calls.deciding_on(entries)
  live is_all_saved = outbox.is_all_saved(:log(match_id))

  action hand_in() {
    skip if running

    question = "Hand in {entries.size.with_noun("event", "events")}?"
    detail = in_hand.with_warning(
      hand,
      "Your log will be locked for good, and you'll see how it compares with the senior's.",
    )
    if await keys.confirm(question, detail, accept: "Lock and hand in", decline: "Keep logging") {
      outbox.check_all_saved(:log(match_id))
      await Server.logs.hand_in(match_id, @decision.seen)
      router.replace("/reports/{match_id}/{trainee_id}")
    }
  }

  <button class="primary" disabled={entries.is_empty() or not @is_all_saved} on.click={hand_in()}>
    <Icon name={icons.lock}/>
    "Hand in"
  </button>
}

view Locked(match_id: Text, trainee_id: Text) {
  <div class="empty">
    <p>{locked_reason}</p>
    <a class="button primary" href="/reports/{match_id}/{trainee_id}">"See your report"</a>
  </div>
}
