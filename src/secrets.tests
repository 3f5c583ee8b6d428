// Each test here plays a scene twice, changing only a secret. The outsiders then try every query
// and mutation, including any that's added later, and the test fails if a reply differs.
import calls { Edit, Seen }
import server/scenarios { Reply, TestClient, anonymous }
import server/two_worlds
import ../share/sample_events { event_at, numbered }
import ./advice { Note }
import ./appeals { Version }
import ./logs
import ./main { play }
import ./matches { ShownMatch }
import ./people
import ./references
import ./reports
import ./standings
import ./testing/cast { id_of, joined, senior }
import ./testing/desk { derby, derby_events, drafted, handed_in, opened, seen_match, started }

with scenarios

// two_worlds can't make these calls up, and an outsider could try them to probe for a secret.
fn probe(outsider: TestClient, match_id: Str, about_id: Str) {
  note = Note { text: "Look down." }
  guess = numbered([event_at(200)], from: 50)
  game = ShownMatch { id: match_id, details: derby(), stage: :open }
  retiming = Edit.of(event_at(200), event_at(201))
  unruled = Seen<List<Version>>.of([Version { id: "guess", ruling_count: 0 }])
  _ = [
    outsider.post_call(Server.references.add(match_id, guess)),
    outsider.post_call(Server.references.change(match_id, 50, retiming)),
    outsider.post_call(Server.references.remove(match_id, Seen.of(guess[0]))),
    outsider.post_call(Server.logs.hand_in(match_id, Seen.of(guess))),
    outsider.post_call(Server.logs.add(match_id, guess)),
    outsider.post_call(Server.logs.change(match_id, 50, retiming)),
    outsider.post_call(
      Server.logs.remove(match_id, Seen.of(numbered([event_at(201)], from: 50)[0]))
    ),
    outsider.post_call(Server.advice.give(match_id, about_id, note)),
    outsider.post_call(Server.advice.change(match_id, about_id, "guess", Edit.of(note, note))),
    outsider.post_call(Server.appeals.make(match_id, about_id, [:extra(event_at(200))], "Why?")),
    outsider.post_call(Server.appeals.withdraw(match_id, about_id, "guess")),
    outsider.post_call(Server.appeals.rule(match_id, about_id, unruled, :uphold, none)),
    outsider.post_call(
      Server.appeals.uphold_all(match_id, Map.of([about_id], it => (Text(it), "guess")), none)
    ),
    outsider.post_call(Server.standings.waiting_on(match_id, event_at(200), 1)),
    outsider.post_call(Server.people.withdraw(about_id)),
    outsider.post_call(Server.matches.delete(Seen.of(game), Seen.of(numbered(derby_events())))),
  ]
}

// Adds two events to the derby's list, changes one and removes one, so that its length changes too.
fn correct_the_list(sue: TestClient, id: Str) -> Reply {
  sue.send(Server.references.add(id, numbered([event_at(200), event_at(360, :cross, 2)], from: 50)))
  _ = sue.send(Server.references.change(id, 1, Edit.of(event_at(30), event_at(40, :save, 1))))
  sue.post_call(Server.references.remove(id, Seen.of(numbered(derby_events())[1])))
}

// Tries the events that are in only one world's list, and hands in lists that aren't their log.
fn probe_the_list(outsider: TestClient, id: Str) {
  guesses = numbered(derby_events()[..2] + [event_at(40, :save, 1)], from: 70)
  for seen in [numbered([]), numbered(derby_events()), copy guesses] {
    expect outsider.send(Server.logs.hand_in(id, Seen.of(seen))) fails _
  }

  _ = outsider.post_call(Server.logs.add(id, guesses))
  for guess in guesses {
    _ = outsider.post_call(Server.logs.remove(id, Seen.of(guess)))
    expect outsider.send(
      Server.appeals.make(id, id_of(outsider), [:missed(guess.event)], "Why?")
    ) fails _
  }

  expect outsider.send(Server.reports.one(id, id_of(outsider))) fails _
  expect outsider.send(Server.advice.list(id, id_of(outsider))) fails _
}

// Ann has begun her log, and Bo hasn't.
fn check_the_list_is_secret(is_closed: Bool) {
  two_worlds.run(play, worlds => {
    (sue, ann, bo) = (senior("sue"), joined("ann"), joined("bo"))
    (id, other_id) = (opened(sue), opened(sue))

    // Neither a locked log of another match nor someone else's of this one is enough.
    handed_in(ann, other_id, [event_at(30)])
    handed_in(joined("cy"), id, [event_at(30)])
    started(ann, id, [])
    if is_closed { sue.send(Server.matches.close(seen_match(sue, id))) }
    _ = worlds.secretly(
      owner: sue,
      outsiders: [ann, bo, anonymous()],
      () => correct_the_list(sue, id),
    )

    // Her hand-in is refused first because her log is empty, and then because it isn't what she
    // saw.
    probe_the_list(ann, id)
    ann.send(Server.logs.add(id, numbered([event_at(200)])))
    for outsider in [copy ann, bo] {
      probe(outsider, id, id_of(ann))
      probe_the_list(outsider, id)
    }
  })
}

test "until their own log is locked, nothing tells a trainee what's in the reference list" {
  set_time_limit(20m)
  check_the_list_is_secret(is_closed: false)
}

test "closing a match tells a trainee nothing of its reference list" {
  set_time_limit(20m)
  check_the_list_is_secret(is_closed: true)
}

test "nothing tells a trainee about another's log or advice" {
  set_time_limit(5m)
  two_worlds.run(play, worlds => {
    (sue, ann, bo) = (senior("sue"), joined("ann"), joined("bo"))
    (id, anns_id) = (opened(sue), id_of(ann))
    handed_in(bo, id, [event_at(30)])
    _ = worlds.secretly(owner: ann, outsiders: [bo], () => {
      handed_in(ann, id, [event_at(200)])
      sue.post_call(Server.advice.give(id, anns_id, Note { text: "Look up." }))
    })

    probe(bo, id, anns_id)
  })
}

test "nothing tells a trainee about another's appeals" {
  set_time_limit(5m)
  two_worlds.run(play, worlds => {
    (sue, ann, bo) = (senior("sue"), joined("ann"), joined("bo"))
    (id, anns_id) = (opened(sue), id_of(ann))
    for trainee in [copy ann, copy bo] { handed_in(trainee, id, [event_at(200)]) }
    _ = worlds.secretly(owner: ann, outsiders: [bo], () => {
      ann.post_call(Server.appeals.make(id, anns_id, [:extra(event_at(200))], "I saw it."))
    })

    for about_id in [copy anns_id, id_of(bo)] { probe(bo, id, about_id) }
  })
}

test "nothing tells a senior what's in a log before it's handed in" {
  set_time_limit(5m)
  two_worlds.run(play, worlds => {
    (sue, ann) = (senior("sue"), joined("ann"))
    id = opened(sue)
    started(ann, id, [])
    _ = worlds.secretly(owner: ann, outsiders: [sue], () => {
      ann.post_call(Server.logs.add(id, numbered([event_at(200)], from: 50)))
    })

    probe(sue, id, id_of(ann))
    draft = seen_match(sue, drafted(sue))
    sue.send(Server.matches.delete(draft, Seen.of(numbered(derby_events()))))
  })
}
