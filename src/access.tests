import calls { Edit, Seen }
import server/access_test { Customer }
import server/scenarios { anonymous }
import server/two_worlds
import ../share/sample_events { event_at, numbered }
import ./advice { Note }
import ./appeals
import ./main { play }
import ./matches
import ./people
import ./references
import ./reports
import ./testing/cast { admin, id_of, joined, senior }
import ./testing/desk { derby_events, drafted, handed_in, opened, seen_match, started }
import ./testing/lions { as_seen }

// This fails if a user can see or change what's another's, or use what's only for seniors. It finds
// each export by itself, so only what's meant to be shared is listed.
test "each route keeps users apart" with scenarios {
  set_time_limit(5m)
  access_test.run(play, set_up_users, [
    :shared("/_calls/account/join"),
    :shared("/_calls/reset/*"),
    :shared_reply("/_calls/overview/home"),  // It lists every opened match.
    // Every trainee logs the same matches.
    :shared_input(
      "/_calls/logs/* /_calls/reports/one /_calls/advice/list /_calls/appeals/make /_calls/appeals/withdraw",
      "match_id",
    ),
  ])
}

// The test above lets a `:shared` route send anything. This one plays a scene twice, changing only
// a secret, and fails if any route then sends an outsider something different.
test "only seniors can tell what a trainee's email address is" with scenarios {
  set_time_limit(5m)
  two_worlds.run(play, worlds => {
    (sam, bo) = (admin(), joined("bo"))
    _ = worlds.secretly_either(
      owner: sam,
      outsiders: [bo, anonymous()],
      () => sam.post_call(Server.people.invite("Ann", "ann@example.com", :trainee)),
      () => sam.post_call(Server.people.invite("Ann", "amy@example.com", :trainee)),
    )
  })
}

// What a senior may use comes after `except`, so a route that's added later has to be refused too.
const only_for_admins = """
  /_calls/people/* except /_calls/people/list /_calls/people/invite /_calls/people/withdraw
  /_calls/people/set_disabled /_calls/people/trainees
  """

// This is called for each of two users, on one server. If the test can't make an export work, it
// prints a line to add here, and a release waits for that.
fn set_up_users(name: Str) -> Customer {
  (user, signed_out, sam) = (joined(name), joined("old-{name}"), admin())
  expect signed_out.post("/_calls/sign_out", "").status() == 204
  (clerk, leaver) = (senior("clerk-{name}"), senior("left-{name}"))
  leaver_id = id_of(leaver)
  (_, begun) = (drafted(sam), opened(sam))
  _ = sam.send(Server.references.change(begun, 1, Edit.of(event_at(30), event_at(29))))
  started(user, begun, [event_at(31)])
  finished = opened(sam)
  handed_in(user, finished, [event_at(32)])
  _ = user.send(Server.reports.one(finished, id_of(user)))
  sam.send(Server.advice.give(finished, id_of(user), Note { text: "Well done, {name}." }))
  (corner, foul) = (event_at(75, :corner, 7), event_at(150, :foul, 4))
  user.send(
    Server.appeals.make(
      finished,
      id_of(user),
      [:missed(corner), :missed(foul)],
      "Hidden from {name}.",
    )
  )
  first_appeal = as_seen(sam.send(Server.reports.one(finished, id_of(user))).appeals[..1])
  sam.send(Server.appeals.rule(finished, id_of(user), first_appeal, :reject, "No, {name}."))
  spare = seen_match(sam, drafted(sam))
  sam.send(Server.matches.delete(spare, Seen.of(numbered(derby_events()))))
  Customer {
    people: [user],
    staff: [copy sam, copy clerk],  // They may see every user's data.
    staff_only: [
      "/_calls/people/*",
      "/_calls/references/*",
      "/_calls/progress/of_everyone",
      "/_calls/standings/*",
      "/_calls/advice/* except /_calls/advice/list",
      "/_calls/appeals/* except /_calls/appeals/make /_calls/appeals/withdraw",
      "/_calls/matches/*",
    ],
    refused: [(signed_out, "/_calls/account/me"), (clerk, only_for_admins)],
    leavers: [(leaver, sam.new_call(Server.people.set_disabled(leaver_id, true)))],
  }
}
