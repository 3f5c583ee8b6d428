// Scenes for events that are on their way to the server, or couldn't be saved.
import calls { Edit, Seen }
import test_tabs { BrowserTab, css }
import server/scenarios { TestClient, becomes_true, wait }
import ../share/sample_events { event_at, numbered }
import ./logs
import ./main { play }
import ./matches
import ./people
import ./references
import ./testing/cast {
  admin, barred_reason, id_of, joined, senior, sign_in_by_form, signed_in, spell_as,
}
import ./testing/desk { delete_draft, derby_events, drafted, handed_in, opened, started, titled }
import ./testing/logger { listed_events, log_by_pad, log_in_outage, open_empty_draft }

with scenarios, test_tabs

fn warnings(tab: BrowserTab) -> List<Text> { tab.texts(css(".alert.danger strong")) }

// Whoever uses this tab says yes when the page asks whether to leave.
fn leaving_tab(person: TestClient, address: Str) -> BrowserTab {
  tab = person.open_tab(address)
  tab.set_allowed(:dialogs, true)
  tab
}

// ## A bad network

test "logging goes on through a bad network, and each event is saved once" {
  play(() => {
    tab = open_empty_draft()
    tab.set_network(each(:lost_request(1), :lost_reply(1), :late_request(5s), :repeat(5s)))
    log_by_pad(tab, "1:00", "Shot", "9")
    log_by_pad(tab, "1:01", "Save", "1")
    expect listed_events(tab) == ["1:01 Save 1", "1:00 Shot 9"]
    wait(45s)
    expect listed_events(tab) == ["1:01 Save 1", "1:00 Shot 9"] and tab.is_visible("2 events")
  })
}

test "what's logged in a long outage is kept, to be sent again" {
  play(() => {
    tab = open_empty_draft()
    log_in_outage(tab)
    expect tab.is_visible("1 event of Derby couldn't be saved")
    expect tab.is_visible("Not saved yet") and tab.is_visible("0 events")
    tab.click("Try again")
    expect becomes_true(1m, () => tab.is_visible("1 event")) and not tab.is_visible("Try again")
  })
}

// ## Finishing or deleting the list

test "a log can't be handed in while an entry is on its way" {
  play(() => {
    (id, ann) = (opened(senior("sue")), joined("ann"))
    started(ann, id, [event_at(30)])
    tab = ann.open_tab("/log/{id}")
    tab.set_network(:late_request(1s))
    log_by_pad(tab, "1:15", "Corner", "7")
    expect tab.is_disabled("Hand in")
    wait(5s)
    tab.set_network(:ok)
    tab.click("Hand in")
    tab.click("Lock and hand in")
    expect becomes_true(5s, () => ann.send(Server.logs.mine(id)).status is :handed_in(_))
    expect ann.send(Server.logs.mine(id)).entries.size == 2
  })
}

test "a log can't be handed in while an entry is unsaved, until that's discarded" {
  play(() => {
    (id, ann) = (opened(senior("sue")), joined("ann"))
    started(ann, id, [event_at(30)])
    tab = ann.open_tab("/log/{id}")
    tab.set_network(:offline)
    log_by_pad(tab, "1:15", "Corner", "7")
    wait(2m)
    tab.set_network(:ok)
    expect becomes_true(1m, () => tab.is_visible("1 event of Derby couldn't be saved"))
    expect tab.is_disabled("Hand in")
    tab.click("Discard")
    tab.click("Hand in")
    tab.click("Lock and hand in")
    expect becomes_true(5s, () => ann.send(Server.logs.mine(id)).status is :handed_in(_))
    expect ann.send(Server.logs.mine(id)).entries == numbered([event_at(30)])
  })
}

test "an entry that arrives after a hand-in elsewhere is refused, with the reason" {
  play(() => {
    (id, ann) = (opened(senior("sue")), joined("ann"))
    started(ann, id, [event_at(30)])
    tab = ann.open_tab("/log/{id}")
    tab.set_network(:late_request(5s))
    log_by_pad(tab, "1:15", "Corner", "7")
    ann.send(Server.logs.hand_in(id, Seen.of(numbered([event_at(30)]))))
    wait(30s)
    expect tab.is_visible("1 event of Derby couldn't be saved")
      and ann.send(Server.logs.mine(id)).entries.size == 1
    expect tab.has_text(css(".alert"), "You've handed this log in, so it's locked.")
  })
}

test "a match isn't opened while an event of its list is unsaved" {
  play(() => {
    sue = senior("sue")
    id = drafted(sue)
    tab = sue.open_tab("/matches/{id}")
    log_in_outage(tab)
    tab.click("Open to trainees")
    tab.click("Open it")
    expect sue.send(Server.matches.one(id)).stage is :draft
    expect tab.screen().contains("Some of this list's events haven't been saved.")

    tab.click("Try again")
    expect becomes_true(1m, () => tab.is_visible("7 events"))
    tab.click("Open to trainees")
    tab.click("Open it")
    expect sue.send(Server.matches.one(id)).stage is :open
  })
}

test "a deleted draft takes its unsaved events with it" {
  play(() => {
    tab = open_empty_draft()
    log_by_pad(tab, "0:30", "Goal", "7")
    log_in_outage(tab)
    tab.click("Delete draft")
    tab.click("Delete it")
    expect tab.is_visible("No matches yet")
    tab.reload()
    expect tab.browser_messages().is_empty()
  })
}

// ## Leaving the page

test "the browser asks before a reload loses an unsaved event" {
  play(() => {
    tab = open_empty_draft()
    log_in_outage(tab)
    tab.reload()
    expect tab.browser_messages() == ["Leave site?"]
  })
}

test "a sign-out asks about an event that's still being sent" {
  play(() => {
    tab = open_empty_draft()
    tab.set_network(:offline)
    log_by_pad(tab, "1:00", "Shot", "9")
    tab.click("Sign out")
    expect tab.browser_messages()
      == ["Some events that you logged haven't been saved. Leave anyway?"]
    tab.set_network(:ok)
    expect becomes_true(1m, () => tab.is_visible("1 event"))
  })
}

test "every way out asks first, just when it would leave an unsaved event behind" {
  play(() => {
    (sue, ann) = (senior("sue"), joined("ann"))
    id = opened(sue)
    started(ann, id, [])
    (logger, address) = if each(true, false) {
      (ann, "/log/{id}")
    } else {
      (sue, "/matches/{id}?tab=reference")
    }

    tab = leaving_tab(logger, address)
    log_in_outage(tab)
    answer = each("All matches", "Try again", "Discard")
    tab.click(answer)
    wait(5s)
    is_unsaved = answer == "All matches"
    expect tab.browser_messages().size == if is_unsaved { 1 } else { 0 }

    match each("reload", "close", "sign out") {
      "reload" => tab.reload()
      "close" => tab.close()
      else => tab.click("Sign out")
    }

    // A closed tab can't be asked what its browser showed.
    expect logger.open_tab("/").browser_messages().size == if is_unsaved { 2 } else { 0 }
  })
}

// ## Wherever the logger goes, whatever becomes of the list

test "an unsaved event stays in sight on another tab and another screen, and is saved from there" {
  play(() => {
    sam = admin()
    derby = opened(sam)
    tab = leaving_tab(sam, "/matches/{derby}?tab=reference")
    log_in_outage(tab)
    for place in ["Trainees' logs", "People"] {
      tab.click(place)
      expect warnings(tab) == ["1 event of Derby couldn't be saved"]
    }

    expect tab.address() == "/people"
    tab.click("Try again")
    expect becomes_true(1m, () => warnings(tab).is_empty())
    expect sam.send(Server.references.list(derby)).size == 7
  })
}

test "an unsaved event of a draft that someone else has deleted can be seen and discarded" {
  play(() => {
    sam = admin()
    cup = drafted(sam, titled("Cup"))
    tab = sam.open_tab("/matches/{cup}")
    log_in_outage(tab)
    delete_draft(senior("sue"), cup)
    expect becomes_true(
      1m,
      () => tab.texts(css("h1")) == ["That match isn't here. It may have been deleted."],
    )
    expect warnings(tab) == ["1 event of Cup couldn't be saved"]

    tab.click("Try again")
    expect tab.has_text(css(".alert.danger"), "It may have been deleted.")
    tab.click("Discard")
    expect warnings(tab).is_empty()
    tab.click("Back to the matches")
    tab.click("Sign out")
    expect tab.is_visible("Welcome back") and tab.browser_messages().is_empty()
  })
}

// What happens once a trainee's or a senior's event has failed, and what trying again then says.
table Mishap       | is_trainees: Bool | refusal: Str? {
  senior_is_fine   | false             | none
  draft_deleted    | false             | "That match isn't here. It may have been deleted."
  demoted          | false             | "That's only for senior loggers."
  trainee_is_fine  | true              | none
  locked_elsewhere | true              | "You've handed this log in, so it's locked."
  promoted         | true              | "Seniors can see the answers, so only trainees keep logs."
  barred           | true              | barred_reason
}

// Returns the tab in which an event of Cup couldn't be saved.
fn Mishap.bring_about(self) -> BrowserTab {
  (sam, logger) = (admin(), if @is_trainees { joined("ann") } else { senior("sue") })
  handed_in(if @is_trainees { copy logger } else { joined("bo") }, opened(sam), derby_events())
  cup = if @is_trainees { opened(sam, titled("Cup")) } else { drafted(sam, titled("Cup")) }
  if @is_trainees { started(logger, cup, derby_events()) }
  tab = leaving_tab(logger, if @is_trainees { "/log/{cup}" } else { "/matches/{cup}" })
  log_in_outage(tab)
  match self {
    :senior_is_fine | :trainee_is_fine => {}
    :draft_deleted => delete_draft(sam, cup)
    :demoted => sam.send(Server.people.set_role(id_of(logger), :trainee))
    :locked_elsewhere => logger.send(Server.logs.hand_in(cup, Seen.of(numbered(derby_events()))))
    :promoted => sam.send(Server.people.set_role(id_of(logger), :senior))
    :barred => spell_as(:senior, logger)
  }

  wait(1m)
  tab
}

// Follows links through every screen and tab that this person has, with no reload.
fn tour(tab: BrowserTab, check: fn()) {
  check()
  places: List<Text> = if tab.is_visible("People") {
    [
      "Matches", "New match", "Matches", "Derby", "Hardest events", "Reference list",
      "Trainees' logs", css(".row-link"), "Matches", "Derby", "Edit details", "People", "Progress",
      css(".row-link"), "Your account",
    ]
  } else if tab.is_visible("Back to the matches") {
    ["Back to the matches", "Progress", "Your account"]
  } else {
    ["Matches", "Progress", "Your account"]
  }

  for place in places {
    tab.click(place)
    check()
  }
}

test "while the page asks about an event, every screen warns of it once, and offers a way out" {
  set_time_limit(5m)
  play(() => {
    mishap = each(Mishap.all)
    tab = mishap.bring_about()
    tour(tab, () => {
      expect warnings(tab) == ["1 event of Cup couldn't be saved"]
      expect tab.is_enabled("Try again") and tab.is_enabled("Discard")
    })

    expect not tab.browser_messages().is_empty()
    tab.click("Try again")
    if mishap.refusal is some(reason) {
      expect tab.has_text(css(".alert.danger"), reason)
      tab.click("Discard")
    }

    asked = tab.browser_messages()
    expect warnings(tab).is_empty()
    tab.click("Matches")
    tab.reload()
    expect tab.browser_messages() == asked
  })
}

test "the warning stays while another try is on its way, and can be discarded meanwhile" {
  play(() => {
    tab = Mishap.senior_is_fine.bring_about()
    tab.set_network(:offline)
    tab.click("Try again")
    wait(each(5s, 2m))
    expect warnings(tab) == ["1 event of Cup couldn't be saved"]
    tab.click("Discard")
    wait(2m)
    tab.set_network(:ok)
    wait(1m)
    expect warnings(tab).is_empty() and tab.is_visible("6 events")
    tab.reload()
    expect tab.browser_messages().is_empty()
  })
}

test "once a session has ended, the warning is by the sign-in form, without the private title" {
  play(() => {
    (tab, sam) = (Mishap.senior_is_fine.bring_about(), admin())
    sues_id = id_of(signed_in("sue"))
    for is_disabled in [true, false] { sam.send(Server.people.set_disabled(sues_id, is_disabled)) }
    expect becomes_true(1m, () => tab.is_visible("Your session has ended."))
    expect warnings(tab) == ["1 event couldn't be saved"] and not tab.screen().contains("Cup")

    if each(true, false) {
      sign_in_by_form(tab, "sue", "a-password")
      expect becomes_true(1m, () => warnings(tab) == ["1 event of Cup couldn't be saved"])
      tab.click("Try again")
      expect becomes_true(1m, () => tab.is_visible("7 events"))
    } else {
      tab.click("Discard")
    }

    tab.reload()
    expect tab.browser_messages().is_empty()
  })
}

test "each list has a warning of its own, with its count and its match's latest title" {
  play(() => {
    sam = admin()
    (derby, cup) = (drafted(sam), drafted(sam, titled("Cup")))
    tab = leaving_tab(sam, "/")
    for title in ["Derby", "Cup", "Derby"] {
      tab.click("Matches")
      tab.click(title)
      log_in_outage(tab)
    }

    _ = sam.send(Server.matches.update(derby, Edit.of(titled("Derby"), titled("Replay"))))
    wait(1m)
    tab.click("People")
    expect warnings(tab)
      == ["2 events of Replay couldn't be saved", "1 event of Cup couldn't be saved"]

    tab.click(css(".alert.danger:last-child button", text: "Discard"))
    expect warnings(tab) == ["2 events of Replay couldn't be saved"]
    tab.click("Try again")
    expect becomes_true(1m, () => warnings(tab).is_empty())
    expect [derby, cup].map(id => sam.send(Server.references.list(id)).size) == [8, 6]
  })
}
