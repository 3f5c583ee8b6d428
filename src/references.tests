import tasks
import server/scenarios
import ../share/sample_events { event_at, numbered }
import ./main { play }
import ./matches
import ./overview
import ./testing/cast { joined, senior }
import ./testing/desk { derby, derby_events, drafted, opened, seen_match }

with scenarios

test "a match needs a reference list to open, and keeps one" {
  play(() => {
    (sue, ann, entries) = (senior("sue"), joined("ann"), numbered([event_at(30)]))
    id = sue.send(Server.matches.create(derby()))
    expect sue.send(Server.matches.open(seen_match(sue, id))) fails e
      and e.message.contains("Enter the reference list")
    expect sue.send(Server.matches.close(seen_match(sue, id))) fails e
      and e.message.contains("hasn't been opened")
    sue.send(Server.references.add(id, entries))
    sue.send(Server.matches.open(seen_match(sue, id)))
    expect ann.send(Server.overview.home()) is :trainee([_])
    expect sue.send(Server.references.remove(id, Seen.of(entries[0]))) fails e
      and e.message.contains("can't be empty")
  })
}

test "events have to fit their match, whichever of the two changes" {
  play(() => {
    sue = senior("sue")
    id = drafted(sue)
    stray = each(event_at(601), event_at(60, :lineout))
    expect sue.send(Server.references.add(id, numbered([event_at(1), stray], from: 50))) fails e
      and e.kind is :invalid
    expect sue.send(Server.references.change(id, 1, Edit.of(event_at(30), stray))) fails e
      and e.kind is :invalid
    expect sue.send(Server.references.list(id)) == numbered(derby_events())

    var shorter = derby()
    shorter.terms.to_minute = 8
    expect sue.send(Server.matches.update(id, Edit.of(derby(), shorter))) fails e
      and e.message.contains("8:20 is outside")
  })
}

test "a list holds 1,000 events, and no more" {
  play(() => {
    sue = senior("sue")
    id = sue.send(Server.matches.create(derby()))
    sue.send(Server.references.add(id, numbered(List.filled(1_000, event_at(1)))))
    expect sue.send(Server.references.add(id, numbered([event_at(2)], from: 1_001))) fails e
      and e.message == "A list can hold up to 1,000 events."
  })
}

test "seniors who add at once lose nothing, and an entry that's sent again is kept once" {
  play(() => {
    seniors = ["sue", "sid", "sol"].map(name => senior(name))
    id = drafted(seniors[0])
    simulate(only: [], () => {
      _ = tasks.map_index(6, i => {
        seniors[i % 3].post_call(
          Server.references.add(id, numbered([event_at(9)], from: 50 + i / 2))
        )
      })
    })

    expect seniors[0].send(Server.references.list(id)).size == 6 + 3
  })
}

test "an event that someone else has changed isn't overwritten or removed unseen" {
  play(() => {
    (sue, sid) = (senior("sue"), senior("sid"))
    (id, first) = (drafted(sue), Entry { id: 1, event: event_at(30) })
    retiming = Server.references.change(id, 1, Edit.of(first.event, event_at(31)))
    _ = sid.send(retiming)
    expect sue.send(retiming) fails e and e.code == "changed_elsewhere"
    expect sue.send(Server.references.remove(id, Seen.of(first))) fails e
      and e.code == "changed_elsewhere"
  })
}

test "a trainee can't read or change a reference list, or close its match" {
  play(() => {
    (sue, ann, first) = (senior("sue"), joined("ann"), Entry { id: 1, event: event_at(30) })
    id = opened(sue)
    replies = [
      ann.post_call(Server.references.list(id)),
      ann.post_call(Server.references.add(id, [first])),
      ann.post_call(Server.references.change(id, 1, Edit.of(first.event, first.event))),
      ann.post_call(Server.references.remove(id, Seen.of(first))),
      ann.post_call(Server.matches.close(seen_match(sue, id))),
      ann.post_call(Server.matches.open(seen_match(sue, id))),
    ]

    expect replies.all(reply => reply.contains("That's only for senior loggers."))
  })
}
