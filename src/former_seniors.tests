// Scenes for those who are made trainees after a spell as a senior.
import calls { Edit, Seen }
import tasks
import test_tabs { css }
import server/scenarios { TestClient, kill, start }
import ../share/sample_events { event_at, numbered }
import ./advice { Note }
import ./logs
import ./main { play }
import ./matches
import ./overview
import ./people
import ./references
import ./reports
import ./roles { Role }
import ./standings
import ./testing/cast { admin, barred_reason, id_of, invited, joined, senior, signed_in, spell_as }
import ./testing/desk { derby_events, drafted, handed_in, opened, seen_match, started, titled }
import ./testing/lions { anns_log, start_bos_log }
import ./testing/screens { open_report, scoreboard, table_rows }

with scenarios

fn to_log(trainee: TestClient) -> List<Text> { trainee.open_tab("/").texts(css(".to-log a")) }

fn standings(sam: TestClient, match_id: Str) -> List<Text> {
  table_rows(sam.open_tab("/matches/{match_id}"), ".standings")
}

test "a former senior can't log a match, even after a restart, and others still can"
    with test_tabs {
  play(() => {
    (sam, ann, bo) = (admin(), joined("ann"), joined("bo"))
    derby = opened(sam)
    spell_as(:senior, ann)
    if each(false, true) {
      kill()
      start([])
    }

    expect ann.send(Server.logs.start(derby)) fails e and e.message == barred_reason
    expect ann.send(Server.references.list(derby)) fails e and e.kind is :forbidden
    expect to_log(ann).is_empty() and to_log(bo) == ["Derby"]
    tab = ann.open_tab("/log/{derby}")
    expect tab.is_visible(barred_reason) and not tab.is_visible("Start my log")

    handed_in(bo, derby, derby_events())
    expect standings(sam, derby)
      == ["bo | Handed in Mar 1 | 100% | 0 | 0 | 0 | 0 | Waiting", "ann | Was a senior"]
  })
}

test "a former admin can't go on with a log, and it's neither counted nor read" with test_tabs {
  play(() => {
    (sam, ann, entries) = (admin(), joined("ann"), numbered(derby_events()))
    derby = opened(sam)
    started(ann, derby, [entries[0].event])
    spell_as(:admin, ann)
    replies = [
      ann.post_call(Server.logs.start(derby)),
      ann.post_call(Server.logs.add(derby, [entries[1]])),
      ann.post_call(Server.logs.change(derby, 1, Edit.of(entries[0].event, event_at(31)))),
      ann.post_call(Server.logs.remove(derby, Seen.of(entries[0]))),
      ann.post_call(Server.logs.hand_in(derby, Seen.of([entries[0]]))),
    ]

    expect replies.all(reply => reply.status() == 403 and reply.contains(barred_reason))
    tab = ann.open_tab("/log/{derby}")
    expect tab.is_visible(barred_reason) and to_log(ann).is_empty()
    expect not tab.is_visible("Log it") and not tab.is_visible("Hand in")

    expect sam.open_tab("/").texts(css(".counts :is(dt, dd)")).join(" ")
      == "Events 6 Logging 0 Handed in 0"
    expect standings(sam, derby) == ["ann | Was a senior"]
    for reader in [sam, copy ann] {
      expect reader.send(Server.reports.one(derby, id_of(ann))) fails e and e.kind is :not_found
    }
  })
}

test "a trainee who is made a senior part way through a log still counts as logging"
    with test_tabs {
  play(() => {
    ann = anns_log()
    (sam, (bo, _)) = (admin(), start_bos_log(ann))
    sam.send(Server.people.set_role(id_of(bo), :senior))
    expect standings(sam, ann.match_id)
      == ["ann | Handed in Mar 1 | 33% | 2 | 1 | 1 | 0 | Waiting", "bo | Started Mar 1"]
    expect sam.open_tab("/").texts(css(".counts :is(dt, dd)")).join(" ")
      == "Events 5 Logging 1 Handed in 1"
  })
}

test "a log that was handed in keeps its report, advice and progress" with test_tabs {
  play(() => {
    (sam, ann) = (admin(), joined("ann"))
    derby = opened(sam)
    handed_in(ann, derby, derby_events()[..3])
    sam.send(Server.advice.give(derby, id_of(ann), Note { text: "Look up." }))
    spell_as(:senior, ann)

    report = open_report(ann, derby, ann)
    expect scoreboard(report) == ["50%", "3", "0", "3", "0", "0", "On time"]
    expect report.texts(css(".advice-text")) == ["Look up."]
    expect scoreboard(ann.open_tab("/progress/{id_of(ann)}"))[0] == "50%"
    expect ann.open_tab("/").texts(css(".finished :is(a, strong)")) == ["Derby", "50%"]
    expect ann.open_tab("/log/{derby}").is_visible("See your report")
    expect standings(sam, derby) == ["ann | Handed in Mar 1 | 50% | 0 | 3 | 0 | 0 | 1 note"]
  })
}

test "each spell as a senior bars the matches that exist by its end, including drafts"
    with test_tabs {
  play(() => {
    (sam, sue) = (admin(), senior("sue"))
    (derby, cup) = (opened(sam), drafted(sue, titled("Cup")))
    sam.send(Server.people.set_role(id_of(sue), :trainee))
    expect sue.send(Server.logs.mine(cup)) fails e and e.kind is :not_found
    expect sue.send(Server.logs.start(cup)) fails e and e.kind is :not_found

    sam.send(Server.matches.open(seen_match(sam, cup)))
    final = opened(sam, titled("Final"))
    for id in [derby, cup] {
      expect sue.send(Server.logs.start(id)) fails e and e.message == barred_reason
    }

    sue.send(Server.logs.start(final))
    expect to_log(sue) == ["Final"]
    spell_as(:senior, sue)
    expect sue.send(Server.logs.add(final, numbered(derby_events()))) fails e
      and e.message == barred_reason
  })
}

test "a role that's put right before the invitation is accepted bars nothing" with test_tabs {
  play(() => {
    sam = admin()
    (derby, invitee) = (opened(sam), invited(sam, "cy", :senior))
    sam.send(Server.people.set_role(invitee.id, :trainee))
    cy = invitee.accept()
    expect to_log(cy) == ["Derby"]
    handed_in(cy, derby, derby_events())
  })
}

test "a senior who is made a trainee while disabled is barred too, and listed once they're back"
    with test_tabs {
  play(() => {
    (sam, sues_id) = (admin(), id_of(senior("sue")))
    derby = opened(sam)
    sam.send(Server.people.set_disabled(sues_id, true))
    sam.send(Server.people.set_role(sues_id, :trainee))
    expect sam.open_tab("/matches/{derby}")
      .is_visible("There are no trainees yet. Invite some from People.")
    sam.send(Server.people.set_disabled(sues_id, false))
    expect signed_in("sue").send(Server.logs.start(derby)) fails e and e.message == barred_reason
    expect standings(sam, derby) == ["sue | Was a senior"]
  })
}

test "a senior who drafts a match just as they're made a trainee is refused or barred" {
  play(() => {
    (sam, sue) = (admin(), senior("sue"))
    sues_id = id_of(sue)
    replies = simulate(only: [], () => tasks.map_index(2, i => if i == 0 {
      sam.post_call(Server.people.set_role(sues_id, :trainee))
    } else {
      sue.post_call(Server.matches.create(titled("Cup")))
    }))

    :senior(desk) = sam.send(Server.overview.home()) else panic("Sam is a senior")
    barred = desk.matches.map(it => sam.send(Server.standings.of_match(it.game.id)).barred)
    expect replies[0].status() == 200
    expect barred == if replies[1].status() == 200 { [[sues_id]] } else { [] }
  })
}

test "a new role and its bars are saved together, even if the server crashes or its disk fails" {
  play(() => {
    (sam, sue) = (admin(), senior("sue"))
    sues_id = id_of(sue)
    derby = opened(sam)
    _ = simulate(() => sam.post_call(Server.people.set_role(sues_id, :trainee)))
    expect sue.send(Server.logs.start(derby)) fails e and e.kind is :forbidden
  })
}

// ## Asking first

fn role_of(sam: TestClient, name: Str) -> Role? {
  sam.send(Server.people.list()).first_where(it => it.name == name)?.role
}

test "an admin is told what promoting a trainee could cost, and may decline" with test_tabs {
  play(() => {
    (sam, ann) = (admin(), joined("ann"))
    (derby, tab) = (opened(sam), sam.open_tab("/people"))
    (role, question) = each((Role.senior, "Make ann a senior?"), (Role.admin, "Make ann an admin?"))
    tab.click("Make ann@example.com {role.name}")
    expect tab.is_visible(question)
    expect tab.has_text(
      css("dialog"),
      "If you undo this, they'll be barred for good from every match",
    )
    tab.click("Cancel")
    expect role_of(sam, "ann") == :trainee and to_log(ann) == ["Derby"]
    started(ann, derby, derby_events())

    tab.click("Make ann@example.com {role.name}")
    tab.click("Make {role.name}")
    expect role_of(sam, "ann") == role
  })
}

test "nothing is asked about someone who hasn't accepted, or who is a senior already"
    with test_tabs {
  play(() => {
    sam = admin()
    _ = (invited(sam, "cy"), senior("sue"))
    tab = sam.open_tab("/people")
    tab.click("Make cy@example.com senior")
    tab.click("Make sue@example.com admin")
    expect role_of(sam, "cy") == :senior and role_of(sam, "sue") == :admin
  })
}
