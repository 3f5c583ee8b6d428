// A senior's screen for one match.
import calls { Seen }
import router
import widgets/tabs
import ../../share/events { Entry }
import ../../src/matches { ShownMatch }
import ../../src/people
import ../../src/references
import ../../src/standings
import ./layout { Shell }
import ./logging/in_hand { event_in_hand }
import ./logging/keys
import ./logging/outbox
import ./logging/workbench { Workbench }
import ./match_parts { BackLink, Briefing, MatchFacts, StageBadge }
import ./standings_tables { EventTable, LogTable }

table Tab   | label: Str {
  logs      | "Trainees' logs"
  events    | "Hardest events"
  reference | "Reference list"
}

view MatchScreen(id: Text, edit tab: Tab = :logs) at "/matches/{id}" in Shell {
  live game = await Server.matches.one(id)
  live reference = await Server.references.list(id)
  live results = await Server.standings.of_match(id)
  live trainees = await Server.people.trainees()
  live drafts_hand = event_in_hand()

  task name_the_list {
    restart on @game.details.title

    outbox.remember_title(:reference(id), @game.details.title)
  }

  <title>{@game.details.title}</title>
  <BackLink to="/" label="All matches"/>
  <header>
    <hgroup>
      <h1>{@game.details.title} <StageBadge stage={@game.stage}/></h1>
      <MatchFacts details={@game.details}/>
    </hgroup>
    <MatchButtons game={@game} reference={@reference} hand={@drafts_hand}/>
  </header>
  <Briefing details={@game.details}/>
  if @game.stage is :draft {
    <p class="alert">
      "Enter the reference list here. A trainee sees it only once their own log is locked."
    </p>
    <Workbench
      sheet={:reference(id)}
      terms={@game.details.terms}
      entries={@reference}
      hand={@drafts_hand}
    />
  } else {
    <tabs.Tabs
      id="match"
      aria-label="This match"
      items={Tab.all}
      selected={@tab}
      on.select={@tab = value}
    >
      view label(choice) { "{choice.label}" }
    </tabs.Tabs>
    <tabs.Panel id="match" class="stack">
      match @tab {
        :logs => <LogTable game={@game} results={@results} trainees={@trainees}/>
        :events => <EventTable match_id={id} events={@results.events}/>
        :reference => <ReferenceTab game={@game} reference={@reference}/>
      }
    </tabs.Panel>
  }
}

view ReferenceTab(game: ShownMatch, reference: List<Entry>) {
  // It isn't the draft's, so an event that was left out when the match was opened doesn't come
  // back.
  live hand = event_in_hand()

  <p class="alert">
    "If you correct this list, every log that's been handed in is marked again, and its report says so."
  </p>
  <Workbench
    sheet={:reference(game.id)}
    terms={game.details.terms}
    entries={reference}
    hand={@hand}
  />
}

view MatchButtons(game: ShownMatch, reference: List<Entry>, hand: event_in_hand) {
  live decision = calls.deciding_on(game)
  live list_decision = calls.deciding_on(reference)

  fn open_now(seen: Seen<ShownMatch>) {
    outbox.check_all_saved(:reference(seen.value.id))
    await Server.matches.open(seen)
  }

  action open() {
    skip if running

    detail = in_hand.with_warning(
      hand,
      "Its sport, clock and tolerance will be fixed. You can still correct the reference list.",
    )
    if await keys.confirm("Open this match to trainees?", detail, accept: "Open it") {
      await open_now(@decision.seen)
    }
  }

  action delete() {
    skip if running

    question = "Delete this draft, and its reference list?"
    if await keys.confirm(question, accept: "Delete it", is_destructive: true) {
      await Server.matches.delete(@decision.seen, @list_decision.seen)
      outbox.discard_failed(:reference(game.id))
      router.replace("/")
    }
  }

  <div class="row">
    if game.stage is :draft {
      <button class="ghost" on.click={delete()}>"Delete draft"</button>
    }
    <a class="button" href="/matches/{game.id}/edit">"Edit details"</a>
    match game.stage {
      :draft => <button class="primary" on.click={open()}>"Open to trainees"</button>
      :open => <button on.click={await Server.matches.close(@decision.seen)}>"Close match"</button>
      :closed => <button on.click={await open_now(@decision.seen)}>"Open again"</button>
    }
  </div>
}
