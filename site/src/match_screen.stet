// A senior's screen for one match.
import calls
import router
import widgets/dialog
import ../../src/matches { ShownMatch }
import ../../src/references
import ./layout { Shell }
import ./logging/workbench { Workbench }
import ./match_parts { BackLink, Briefing, MatchFacts, StageBadge }

view MatchScreen(id: Text) at "/matches/{id}" in Shell {
  live game = await Server.matches.one(id)
  live reference = await Server.references.list(id)

  <title>{@game.details.title}</title>
  <BackLink to="/" label="All matches"/>
  <header>
    <hgroup>
      <h1>{@game.details.title} <StageBadge stage={@game.stage}/></h1>
      <MatchFacts details={@game.details}/>
    </hgroup>
    <MatchButtons game={@game}/>
  </header>
  <Briefing details={@game.details}/>
  <Workbench sheet={:reference(id)} terms={@game.details.terms} entries={@reference}/>
}

view MatchButtons(game: ShownMatch) {
  live decision = calls.deciding_on(game)

  action open() {
    skip if running

    detail =
      "Its sport, clock and tolerance will be fixed. You can still correct the reference list."
    if await dialog.confirm("Open this match to trainees?", detail, accept: "Open it") {
      await Server.matches.open(@decision.seen)
    }
  }

  action delete() {
    skip if running

    question = "Delete this draft, and its reference list?"
    if await dialog.confirm(question, accept: "Delete it", is_destructive: true) {
      await Server.matches.delete(@decision.seen)
      router.replace("/")
    }
  }

  <div class="row">
    if game.stage is :draft {
      <button class="ghost" on.click={delete()}>"Delete draft"</button>
    }
    <a class="button" href="/matches/{game.id}/edit">"Edit details"</a>
    match game.stage {
      :draft => <button class="primary" on.click={open()}>"Open to trainees"</button>
      :open => <button on.click={await Server.matches.close(@decision.seen)}>"Close match"</button>
      :closed => <button on.click={await Server.matches.open(@decision.seen)}>"Open again"</button>
    }
  </div>
}
