// A senior's screen for one match.
import calls
import router
import widgets/dialog
import ../../src/matches { ShownMatch }
import ./layout { Shell }
import ./match_parts { BackLink, Briefing, MatchFacts, StageBadge }

view MatchScreen(id: Text) at "/matches/{id}" in Shell {
  live game = await Server.matches.one(id)

  <title>{@game.details.title}</title>
  <BackLink to="/" label="All matches"/>
  <header>
    <hgroup>
      <h1>{@game.details.title} <StageBadge stage={@game.stage}/></h1>
      <MatchFacts details={@game.details}/>
    </hgroup>
    <MatchButtons game={@game}/>
  </header>
  <Briefing details={@game.details}/>
}

view MatchButtons(game: ShownMatch) {
  live decision = calls.deciding_on(game)

  action delete() {
    skip if running

    question = "Delete this draft, and its reference list?"
    if await dialog.confirm(question, accept: "Delete it", is_destructive: true) {
      await Server.matches.delete(@decision.seen)
      router.replace("/")
    }
  }

  <div class="row">
    if game.stage is :draft {
      <button class="ghost" on.click={delete()}>"Delete draft"</button>
    }
    <a class="button" href="/matches/{game.id}/edit">"Edit details"</a>
  </div>
}
