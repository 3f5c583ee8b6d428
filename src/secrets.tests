// Each test here plays a scene twice, changing only a secret. The outsiders then try every query
// and mutation, including any that's added later, and the test fails if a reply differs.
import calls { Edit, Seen }
import server/scenarios { TestClient, anonymous }
import server/two_worlds
import ./account { id_of, joined }
import ./advice { Note }
import ./logs { handed_in, started }
import ./main { play }
import ./matches { senior }
import ./pairing { event_at }
import ./references { numbered, opened }

with scenarios

// two_worlds can't make these calls up, and an outsider could try them to probe for a secret.
fn probe(outsider: TestClient, match_id: Str, about_id: Str) {
  note = Note { text: "Look down." }
  guess = numbered([event_at(200)], from: 50)
  retiming = Edit.of(event_at(200), event_at(201))
  _ = [
    outsider.post_call(Server.references.add(match_id, guess)),
    outsider.post_call(Server.references.change(match_id, 50, retiming)),
    outsider.post_call(Server.references.remove(match_id, Seen.of(guess[0]))),
    outsider.post_call(Server.logs.hand_in(match_id, Seen.of(guess))),
    outsider.post_call(Server.logs.add(match_id, guess)),
    outsider.post_call(Server.logs.change(match_id, 50, retiming)),
    outsider.post_call(
      Server.logs.remove(match_id, Seen.of(numbered([event_at(201)], from: 50)[0]))
    ),
    outsider.post_call(Server.advice.give(match_id, about_id, note)),
    outsider.post_call(Server.advice.change(match_id, about_id, "guess", Edit.of(note, note))),
  ]
}

test "until their own log is locked, nothing tells a trainee what's in the reference list" {
  set_time_limit(5m)
  two_worlds.run(
    play,
    worlds => {
      (sam, ann, bo) = (senior("sam"), joined("ann"), joined("bo"))
      (id, other_id) = (opened(sam), opened(sam))

      // Neither a locked log of another match nor someone else's of this one is enough.
      handed_in(ann, other_id, [event_at(30)])
      handed_in(joined("cy"), id, [event_at(30)])
      started(ann, id, [event_at(200)])
      _ = worlds.secretly(owner: sam, outsiders: [ann, bo, anonymous()], () => {
        sam.post_call(Server.references.add(id, numbered([event_at(200)], from: 50)))
      })

      probe(ann, id, id_of(ann))
      probe(bo, id, id_of(ann))
    },
    except: ["POST /_calls/logs/hand_in"],
  )
}

test "nothing tells a trainee about another's log or advice" {
  set_time_limit(5m)
  two_worlds.run(play, worlds => {
    (sam, ann, bo) = (senior("sam"), joined("ann"), joined("bo"))
    (id, anns_id) = (opened(sam), id_of(ann))
    handed_in(bo, id, [event_at(30)])
    _ = worlds.secretly(owner: ann, outsiders: [bo], () => {
      handed_in(ann, id, [event_at(200)])
      sam.post_call(Server.advice.give(id, anns_id, Note { text: "Look up." }))
    })

    probe(bo, id, anns_id)
  })
}

test "nothing tells a senior what's in a log before it's handed in" {
  set_time_limit(5m)
  two_worlds.run(play, worlds => {
    (sam, ann) = (senior("sam"), joined("ann"))
    id = opened(sam)
    started(ann, id, [])
    _ = worlds.secretly(owner: ann, outsiders: [sam], () => {
      ann.post_call(Server.logs.add(id, numbered([event_at(200)], from: 50)))
    })

    probe(sam, id, id_of(ann))
  })
}
