// Scenes for the warning about events that couldn't be saved. Sam is the first admin.
import calls { Seen }
import test_tabs { BrowserTab, css }
import server/scenarios { TestClient, becomes_true, wait }
import ./account { signed_in }
import ./former_seniors { short_draft, short_match }
import ./main { play }
import ./matches { seen_match, senior }
import ./references
import ./workbench { log_in_outage }

with scenarios, test_tabs

fn warnings(tab: BrowserTab) -> List<Text> { tab.texts(css(".alert.danger strong")) }

// Whoever uses this tab says yes when the page asks whether to leave.
fn leaving_tab(person: TestClient, address: Str) -> BrowserTab {
  tab = person.open_tab(address)
  tab.set_allowed(:dialogs, true)
  tab
}

fn delete_draft(sue: TestClient, id: Str) {
  sue.send(
    Server.matches.delete(seen_match(sue, id), Seen.of(sue.send(Server.references.list(id))))
  )
}

test "an unsaved event stays in sight on another tab and another screen, and is saved from there" {
  play(() => {
    sam = signed_in("admin")
    derby = short_match(sam, "Derby")
    tab = leaving_tab(sam, "/matches/{derby}?tab=reference")
    log_in_outage(tab)
    for place in ["Trainees' logs", "People"] {
      tab.click(place)
      expect warnings(tab) == ["1 event of Derby couldn't be saved"]
    }

    expect tab.address() == "/people"
    tab.click("Try again")
    expect becomes_true(1m, () => warnings(tab).is_empty())
    expect sam.send(Server.references.list(derby)).size == 3
  })
}

test "an unsaved event of a draft that someone else has deleted can be seen and discarded" {
  play(() => {
    sam = signed_in("admin")
    cup = short_draft(sam, "Cup")
    tab = sam.open_tab("/matches/{cup}")
    log_in_outage(tab)
    delete_draft(senior("sue"), cup)
    expect becomes_true(
      1m,
      () => tab.texts(css("h1")) == ["That match isn't here. It may have been deleted."],
    )
    expect warnings(tab) == ["1 event of Cup couldn't be saved"]

    tab.click("Try again")
    expect tab.has_text(css(".alert.danger"), "It may have been deleted.")
    tab.click("Discard")
    expect warnings(tab).is_empty()
    tab.click("Back to the matches")
    tab.click("Sign out")
    expect tab.is_visible("Welcome back") and tab.browser_messages().is_empty()
  })
}
