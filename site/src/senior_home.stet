// The desk: every match, and the logs that are waiting for a ruling or for advice.
import avatar { Avatar }
import icons { Icon }
import widgets/relative_time { RelativeTime }
import ../../src/overview { Desk, DeskMatch }
import ./match_parts { MatchFacts, StageBadge }

pub view SeniorHome(desk: Desk) {
  <header>
    <hgroup>
      <h1>"The desk"</h1>
      <p>"Set up a match, enter its reference list, and open it to the trainees."</p>
    </hgroup>
    <a class="button primary" href="/matches/new"><Icon name={icons.plus}/>"New match"</a>
  </header>
  <div class="main-and-side">
    <section>
      <h2>"Practice matches"</h2>
      if desk.matches.is_empty() { <p class="empty">"No matches yet"</p> }
      <ul class="match-cards">
        for listed in desk.matches key listed.game.id { <MatchCard listed={listed}/> }
      </ul>
    </section>
    <div class="queues">
      if not desk.appealed.is_empty() {
        <section>
          <h2>"Waiting for a ruling"</h2>
          <ul class="list waiting appealed">
            for it in desk.appealed key (it.log.match_id, it.log.trainee_id) {
              log = it.log
              <WaitingRow
                report="/reports/{log.match_id}/{log.trainee_id}"
                trainee={log.trainee}
                title={log.title}
                since={log.appealed_at}
              >
                <span class="badge primary">{it.count.with_noun("appeal", "appeals")}</span>
              </WaitingRow>
            }
          </ul>
        </section>
      }
      <section>
        <h2>"Waiting for advice"</h2>
        if desk.unadvised.is_empty() { <p class="empty">"No log is waiting."</p> }
        <ul class="list waiting">
          for log in desk.unadvised key (log.match_id, log.trainee_id) {
            <WaitingRow
              report="/reports/{log.match_id}/{log.trainee_id}"
              trainee={log.trainee}
              title={log.title}
              since={log.handed_in_at}
            />
          }
        </ul>
      </section>
    </div>
  </div>
}

view MatchCard(listed: DeskMatch) {
  live game = listed.game

  <li class="card match-card">
    <div>
      <h3>
        <a class="cover" href="/matches/{@game.id}">{@game.details.title}</a> <StageBadge
          stage={@game.stage}
        />
      </h3>
      <MatchFacts details={@game.details}/>
    </div>
    <dl class="counts">
      <div><dt>"Events"</dt><dd>"{listed.event_count}"</dd></div>
      if @game.stage != :draft {
        <div><dt>"Logging"</dt><dd>"{listed.logging}"</dd></div>
        <div><dt>"Handed in"</dt><dd>"{listed.handed_in}"</dd></div>
      }
    </dl>
  </li>
}

view WaitingRow(report: Href, trainee: Text, title: Text, since: Moment, children: view()) {
  <li>
    <Avatar name={trainee}/>
    <div>
      <a class="cover" href={report}>{trainee}</a>
      <small>"{title} · " <RelativeTime at={since} is_past={true}/></small>
    </div>
    children()
  </li>
}
