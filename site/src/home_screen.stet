// The first screen, which lists the practice matches.
import ../../src/account
import ../../src/matches
import ./layout { Shell }

view HomeScreen() at "/" in Shell {
  live listed = await Server.matches.list()
  live me = await Server.account.me()

  <header>
    <h1>"Practice matches"</h1>
    if @me.is_senior {
      <a class="button primary" href="/matches/new">"New match"</a>
    }
  </header>
  if @listed.is_empty() { <p class="empty">"No matches yet"</p> }
  <ul class="list">
    for game in @listed {
      <li><a href="/matches/{game.id}">{game.details.title}</a></li>
    }
  </ul>
}
