import tasks
import test_tabs { css }
import server/scenarios { kill, wait }
import ../share/sample_events { event_at, numbered }
import ./main { play }
import ./matches
import ./people
import ./references
import ./testing/cast { admin, id_of, joined, senior }
import ./testing/desk { drafted, handed_in, opened, seen_match, started }
import ./testing/logger { listed_events, log_by_pad }

with scenarios

test "a locked log refuses every change, even after a restart" {
  play(() => {
    (id, ann, entries) = (opened(senior("sue")), joined("ann"), numbered([event_at(30)]))
    handed_in(ann, id, [event_at(30)])
    kill()
    scenarios.start([])
    ann.send(Server.logs.start(id))
    replies = [
      ann.post_call(Server.logs.add(id, numbered([event_at(40)], from: 2))),
      ann.post_call(Server.logs.change(id, 1, Edit.of(event_at(30), event_at(31)))),
      ann.post_call(Server.logs.remove(id, Seen.of(entries[0]))),
      ann.post_call(Server.logs.hand_in(id, Seen.of(entries))),
    ]

    expect replies.all(reply => reply.contains("You've handed this log in, so it's locked."))
    log = ann.send(Server.logs.mine(id))
    expect log.entries == entries and log.status is :handed_in(_)
  })
}

test "an empty log, or one that has changed on another device, isn't handed in" {
  play(() => {
    (id, ann) = (opened(senior("sue")), joined("ann"))
    started(ann, id, [])
    expect ann.send(Server.logs.hand_in(id, Seen.of(numbered([])))) fails e
      and e.message.contains("at least one event")
    ann.send(Server.logs.add(id, numbered([event_at(30), event_at(40)])))
    expect ann.send(Server.logs.hand_in(id, Seen.of(numbered([event_at(30)])))) fails e
      and e.message.contains("has changed since")
  })
}

test "of an entry and a hand-in that race, exactly one is saved" {
  play(() => {
    (id, ann) = (opened(senior("sue")), joined("ann"))
    started(ann, id, [event_at(30)])
    racing = [
      Server.logs.add(id, numbered([event_at(40)], from: 2)),
      Server.logs.hand_in(id, Seen.of(numbered([event_at(30)]))),
    ]

    replies = simulate(only: [], () => tasks.map_index(2, i => ann.post_call(racing[i])))
    expect replies.count(reply => reply.status() == 200) == 1
    log = ann.send(Server.logs.mine(id))
    expect log.entries.size == if log.status is :handed_in(_) { 1 } else { 2 }
  })
}

test "an entry is saved once, even if the server crashes or its disk fails" {
  play(() => {
    (id, ann, entries) = (opened(senior("sue")), joined("ann"), numbered([event_at(30)]))
    started(ann, id, [])
    _ = simulate(() => ann.post_call(Server.logs.add(id, entries)))
    ann.send(Server.logs.add(id, entries))
    expect ann.send(Server.logs.mine(id)).entries == entries
  })
}

test "closing a match stops new logs, and lets those that were started finish" {
  play(() => {
    (sue, ann, bo) = (senior("sue"), joined("ann"), joined("bo"))
    id = opened(sue)
    started(ann, id, [])
    sue.send(Server.matches.close(seen_match(sue, id)))
    handed_in(ann, id, [event_at(30)])
    expect bo.send(Server.logs.start(id)) fails e and e.message.contains("too late to start")
    expect bo.send(Server.logs.add(id, [])) fails e and e.message.contains("haven't started")

    sue.send(Server.matches.open(seen_match(sue, id)))
    started(bo, id, [])
    expect bo.send(Server.logs.mine(id)).entries.is_empty()
  })
}

test "nobody logs a draft, and a senior logs nothing" {
  play(() => {
    (sue, ann) = (senior("sue"), joined("ann"))
    expect ann.send(Server.logs.start(drafted(sue))) fails e and e.kind is :not_found
    expect ann.send(Server.logs.mine(drafted(sue))) fails e and e.kind is :not_found
    expect sue.send(Server.logs.start(opened(sue))) fails e and e.kind is :forbidden
  })
}

test "what someone may do changes with their role, even in a session that's open" {
  play(() => {
    (sam, ann, sue) = (admin(), joined("ann"), senior("sue"))
    id = opened(sue)
    started(ann, id, [])
    sam.send(Server.people.set_role(id_of(ann), :senior))
    sam.send(Server.people.set_role(id_of(sue), :trainee))
    expect ann.send(Server.references.list(id)).size == 6
    expect ann.send(Server.logs.add(id, numbered([event_at(30)]))) fails e and e.kind is :forbidden
    expect sue.send(Server.references.list(id)) fails e and e.kind is :forbidden
  })
}

// ## Through the page

test "a trainee starts a log, comes back to it, and hands it in" with test_tabs {
  play(() => {
    (id, ann) = (opened(senior("sue")), joined("ann"))
    tab = ann.open_tab("/log/{id}")
    tab.click("Start my log")
    expect tab.is_disabled("Hand in")
    log_by_pad(tab, "0:31", "Shot", "9")
    tab.reload()
    log_by_pad(tab, "1:15", "Corner", "7")
    expect listed_events(tab) == ["1:15 Corner 7", "0:31 Shot 9"]

    tab.click("Hand in")
    expect tab.is_visible("Hand in 2 events?")
    tab.click("Keep logging")
    expect ann.send(Server.logs.mine(id)).status is :started(_)
    tab.click("Hand in")
    tab.click("Lock and hand in")
    expect tab.address().starts_with("/reports/{id}/")
      and tab.texts(css(".score strong")) == ["33%"]
  })
}

test "a trainee whose match is closed as they press Start is told so" with test_tabs {
  play(() => {
    (sue, ann) = (senior("sue"), joined("ann"))
    id = opened(sue)
    tab = ann.open_tab("/log/{id}")
    tab.set_network(:late_request(1s))
    tab.click("Start my log")
    sue.send(Server.matches.close(seen_match(sue, id)))
    wait(30s)
    expect tab.is_visible("This match has been closed, so it's too late to start a log.")
    expect ann.send(Server.logs.mine(id)).status is :not_started
  })
}
