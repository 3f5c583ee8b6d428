import test_tabs { css }
import server/scenarios { anonymous, becomes_true, wait }
import ../share/sample_events { numbered }
import ./main { play }
import ./overview
import ./references
import ./testing/cast { joined, senior }
import ./testing/desk { derby, derby_events, drafted, opened, seen_match }

with scenarios

test "a new desk has no matches, and a visitor is asked to sign in" with test_tabs {
  play(() => {
    expect joined("ann").open_tab("/").is_visible("No matches yet")
    expect anonymous().send(Server.overview.home()) fails e and e.kind is :signed_out
  })
}

test "a senior sets up a match, edits it and deletes it" with test_tabs {
  play(() => {
    tab = senior("sue").open_tab("/")
    tab.click("New match")
    tab.type("Title", "Cup final")
    tab.type("Sport", "rugby")
    tab.type("From minute", "40")
    tab.type("To minute", "55")
    tab.type("Due date, if any", "2027-03-05")
    tab.click("Create match")
    expect tab.texts(css(".facts > span")) == ["Rugby", "40:00 to 55:00", "Within 3 s", "Due Mar 5"]

    tab.click("Edit details")
    tab.type("Tolerance in seconds", "5")
    tab.type("Briefing", "Log the home side.")
    tab.click("Save")
    expect tab.is_visible("Within 5 s") and tab.is_visible("Log the home side.")

    tab.click("Delete draft")
    tab.click("Delete it")
    expect tab.address() == "/" and tab.is_visible("No matches yet")
  })
}

test "each mistake in a new match is explained" with test_tabs {
  play(() => {
    tab = senior("sue").open_tab("/matches/new")
    (field, typed, reason) = each(
      ("From minute", "15", "The clock has to end after it starts."),
      ("Tolerance in seconds", "11", "Choose from 1 to 10 seconds."),
      ("Due date, if any", "2027-02-27", "That date has already passed."),
    )

    tab.type("Title", "Cup final")
    tab.type(field, typed)
    tab.click("Create match")
    expect tab.is_visible(reason) and tab.value("Title") == "Cup final"
  })
}

test "a trainee can't see a draft, or make, change or delete a match" {
  play(() => {
    (sue, ann) = (senior("sue"), joined("ann"))
    id = sue.send(Server.matches.create(derby()))
    expect ann.send(Server.overview.home()) == :trainee([])
    expect ann.send(Server.matches.one(id)) fails e and e.kind is :forbidden
    expect ann.send(Server.matches.create(derby())) fails e and e.kind is :forbidden
    expect ann.send(Server.matches.update(id, Edit.of(derby(), derby()))) fails e
      and e.kind is :forbidden
    expect ann.send(Server.matches.delete(seen_match(sue, id), Seen.of([]))) fails e
      and e.kind is :forbidden
  })
}

test "a senior whose screen is behind can't undo another's edit" {
  play(() => {
    (sue, sid) = (senior("sue"), senior("sid"))
    id = sue.send(Server.matches.create(derby()))
    (seen, renaming) =
      (seen_match(sue, id), Edit.of(derby(), Details { ..derby(), title: "Replay" }))
    _ = sid.send(Server.matches.update(id, renaming))
    expect sue.send(Server.matches.update(id, renaming)) fails e and e.code == "changed_elsewhere"
    expect sue.send(Server.matches.delete(seen, Seen.of([]))) fails e
      and e.code == "changed_elsewhere"
  })
}

test "a senior whose screen is behind can't delete another's events" {
  play(() => {
    (sue, sid) = (senior("sue"), senior("sid"))
    id = sue.send(Server.matches.create(derby()))
    sid.send(Server.references.add(id, numbered(derby_events())))
    expect sue.send(Server.matches.delete(seen_match(sue, id), Seen.of([]))) fails e
      and e.code == "changed_elsewhere"
  })
}

test "an opened match can be renamed, but not deleted or given another tolerance" {
  play(() => {
    sue = senior("sue")
    id = opened(sue)
    var changed = derby()
    changed.terms.tolerance = 9
    expect sue.send(Server.matches.update(id, Edit.of(derby(), changed))) fails e
      and e.message.contains("are fixed")
    expect sue.send(
      Server.matches.delete(seen_match(sue, id), Seen.of(numbered(derby_events())))
    ) fails e and e.message.contains("not deleted")
    _ = sue.send(Server.matches.update(id, Edit.of(derby(), Details {
      ..derby(),
      title: "Replay",
    })))
  })
}

test "an edit that's under way when the match is opened keeps its title, but not its terms"
    with test_tabs {
  play(() => {
    (sue, sid) = (senior("sue"), senior("sid"))
    id = drafted(sue)
    tab = sue.open_tab("/matches/{id}/edit")
    tab.type("Title", "Replay")
    tab.type("Tolerance in seconds", "9")
    sid.send(Server.matches.open(seen_match(sid, id)))
    expect becomes_true(
      5s,
      () => tab.is_visible("These are fixed, because the match has been opened."),
    )
    wait(1s)
    tab.click("Save")
    expect sue.send(Server.matches.one(id)).details == Details { ..derby(), title: "Replay" }
  })
}

test "a draft isn't deleted with events that another senior has only just entered" with test_tabs {
  play(() => {
    (sue, sid) = (senior("sue"), senior("sid"))
    id = sue.send(Server.matches.create(derby()))
    tab = sue.open_tab("/matches/{id}")
    tab.click("Delete draft")
    sid.send(Server.references.add(id, numbered(derby_events())))
    wait(3s)
    tab.click("Delete it")
    expect tab.address() == "/matches/{id}"
    expect sid.send(Server.references.list(id)) == numbered(derby_events())

    // Now that she has been told, she may.
    tab.click("Delete draft")
    tab.click("Delete it")
    expect tab.address() == "/" and tab.is_visible("No matches yet")
  })
}
