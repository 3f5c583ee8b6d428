// Scenes for the warning about events that couldn't be saved.
import calls { Edit, Seen }
import test_tabs { BrowserTab, css }
import server/scenarios { TestClient, becomes_true, wait }
import ../share/sample_events { numbered }
import ./logs
import ./main { play }
import ./matches
import ./people
import ./references
import ./testing/cast {
  admin, barred_reason, id_of, joined, senior, sign_in_by_form, signed_in, spell_as,
}
import ./testing/desk { delete_draft, derby_events, drafted, handed_in, opened, started, titled }
import ./testing/logger { log_in_outage }

with scenarios, test_tabs

fn warnings(tab: BrowserTab) -> List<Text> { tab.texts(css(".alert.danger strong")) }

// Whoever uses this tab says yes when the page asks whether to leave.
fn leaving_tab(person: TestClient, address: Str) -> BrowserTab {
  tab = person.open_tab(address)
  tab.set_allowed(:dialogs, true)
  tab
}

test "an unsaved event stays in sight on another tab and another screen, and is saved from there" {
  play(() => {
    sam = admin()
    derby = opened(sam)
    tab = leaving_tab(sam, "/matches/{derby}?tab=reference")
    log_in_outage(tab)
    for place in ["Trainees' logs", "People"] {
      tab.click(place)
      expect warnings(tab) == ["1 event of Derby couldn't be saved"]
    }

    expect tab.address() == "/people"
    tab.click("Try again")
    expect becomes_true(1m, () => warnings(tab).is_empty())
    expect sam.send(Server.references.list(derby)).size == 7
  })
}

test "an unsaved event of a draft that someone else has deleted can be seen and discarded" {
  play(() => {
    sam = admin()
    cup = drafted(sam, titled("Cup"))
    tab = sam.open_tab("/matches/{cup}")
    log_in_outage(tab)
    delete_draft(senior("sue"), cup)
    expect becomes_true(
      1m,
      () => tab.texts(css("h1")) == ["That match isn't here. It may have been deleted."],
    )
    expect warnings(tab) == ["1 event of Cup couldn't be saved"]

    tab.click("Try again")
    expect tab.has_text(css(".alert.danger"), "It may have been deleted.")
    tab.click("Discard")
    expect warnings(tab).is_empty()
    tab.click("Back to the matches")
    tab.click("Sign out")
    expect tab.is_visible("Welcome back") and tab.browser_messages().is_empty()
  })
}

// ## Wherever the logger goes, whatever becomes of the list

// What happens once a trainee's or a senior's event has failed, and what trying again then says.
table Mishap       | is_trainees: Bool | refusal: Str? {
  senior_is_fine   | false             | none
  draft_deleted    | false             | "That match isn't here. It may have been deleted."
  demoted          | false             | "That's only for senior loggers."
  trainee_is_fine  | true              | none
  locked_elsewhere | true              | "You've handed this log in, so it's locked."
  promoted         | true              | "Seniors can see the answers, so only trainees keep logs."
  barred           | true              | barred_reason
}

// Returns the tab in which an event of Cup couldn't be saved.
fn Mishap.bring_about(self) -> BrowserTab {
  (sam, logger) = (admin(), if @is_trainees { joined("ann") } else { senior("sue") })
  handed_in(if @is_trainees { copy logger } else { joined("bo") }, opened(sam), derby_events())
  cup = if @is_trainees { opened(sam, titled("Cup")) } else { drafted(sam, titled("Cup")) }
  if @is_trainees { started(logger, cup, derby_events()) }
  tab = leaving_tab(logger, if @is_trainees { "/log/{cup}" } else { "/matches/{cup}" })
  log_in_outage(tab)
  match self {
    :senior_is_fine | :trainee_is_fine => {}
    :draft_deleted => delete_draft(sam, cup)
    :demoted => sam.send(Server.people.set_role(id_of(logger), :trainee))
    :locked_elsewhere => logger.send(Server.logs.hand_in(cup, Seen.of(numbered(derby_events()))))
    :promoted => sam.send(Server.people.set_role(id_of(logger), :senior))
    :barred => spell_as(:senior, logger)
  }

  wait(1m)
  tab
}

// Follows links through every screen and tab that this person has, with no reload.
fn tour(tab: BrowserTab, check: fn()) {
  check()
  places: List<Text> = if tab.is_visible("People") {
    [
      "Matches", "New match", "Matches", "Derby", "Hardest events", "Reference list",
      "Trainees' logs", css(".row-link"), "Matches", "Derby", "Edit details", "People", "Progress",
      css(".row-link"), "Your account",
    ]
  } else if tab.is_visible("Back to the matches") {
    ["Back to the matches", "Progress", "Your account"]
  } else {
    ["Matches", "Progress", "Your account"]
  }

  for place in places {
    tab.click(place)
    check()
  }
}

test "while the page asks about an event, every screen warns of it once, and offers a way out" {
  set_time_limit(5m)
  play(() => {
    mishap = each(Mishap.all)
    tab = mishap.bring_about()
    tour(tab, () => {
      expect warnings(tab) == ["1 event of Cup couldn't be saved"]
      expect tab.is_enabled("Try again") and tab.is_enabled("Discard")
    })

    expect not tab.browser_messages().is_empty()
    tab.click("Try again")
    if mishap.refusal is some(reason) {
      expect tab.has_text(css(".alert.danger"), reason)
      tab.click("Discard")
    }

    asked = tab.browser_messages()
    expect warnings(tab).is_empty()
    tab.click("Matches")
    tab.reload()
    expect tab.browser_messages() == asked
  })
}

test "the warning stays while another try is on its way, and can be discarded meanwhile" {
  play(() => {
    tab = Mishap.senior_is_fine.bring_about()
    tab.set_network(:offline)
    tab.click("Try again")
    wait(each(5s, 2m))
    expect warnings(tab) == ["1 event of Cup couldn't be saved"]
    tab.click("Discard")
    wait(2m)
    tab.set_network(:ok)
    wait(1m)
    expect warnings(tab).is_empty() and tab.is_visible("6 events")
    tab.reload()
    expect tab.browser_messages().is_empty()
  })
}

test "once a session has ended, the warning is by the sign-in form, without the private title" {
  play(() => {
    (tab, sam) = (Mishap.senior_is_fine.bring_about(), admin())
    sues_id = id_of(signed_in("sue"))
    for is_disabled in [true, false] { sam.send(Server.people.set_disabled(sues_id, is_disabled)) }
    expect becomes_true(1m, () => tab.is_visible("Your session has ended."))
    expect warnings(tab) == ["1 event couldn't be saved"] and not tab.screen().contains("Cup")

    if each(true, false) {
      sign_in_by_form(tab, "sue", "a-password")
      expect becomes_true(1m, () => warnings(tab) == ["1 event of Cup couldn't be saved"])
      tab.click("Try again")
      expect becomes_true(1m, () => tab.is_visible("7 events"))
    } else {
      tab.click("Discard")
    }

    tab.reload()
    expect tab.browser_messages().is_empty()
  })
}

test "each list has a warning of its own, with its count and its match's latest title" {
  play(() => {
    sam = admin()
    (derby, cup) = (drafted(sam), drafted(sam, titled("Cup")))
    tab = leaving_tab(sam, "/")
    for title in ["Derby", "Cup", "Derby"] {
      tab.click("Matches")
      tab.click(title)
      log_in_outage(tab)
    }

    _ = sam.send(Server.matches.update(derby, Edit.of(titled("Derby"), titled("Replay"))))
    wait(1m)
    tab.click("People")
    expect warnings(tab)
      == ["2 events of Replay couldn't be saved", "1 event of Cup couldn't be saved"]

    tab.click(css(".alert.danger:last-child button", text: "Discard"))
    expect warnings(tab) == ["2 events of Replay couldn't be saved"]
    tab.click("Try again")
    expect becomes_true(1m, () => warnings(tab).is_empty())
    expect [derby, cup].map(id => sam.send(Server.references.list(id)).size) == [8, 6]
  })
}
