// Scenes for the pad and the list of events, which seniors and trainees share.
import test_server
import test_tabs { css }
import server/scenarios { becomes_true, wait }
import ./main { play }
import ./testing/cast { senior }
import ./testing/desk { drafted }
import ./testing/logger { listed_events, log_by_pad, log_in_outage, open_empty_draft }
import ./testing/screens { click_beside_dialog }

with scenarios

test "a senior logs by mouse and by keyboard, and opens the match" with test_tabs {
  play(() => {
    tab = open_empty_draft()
    log_by_pad(tab, "2:05", "Corner", "7")
    expect tab.is_focused("Clock") and tab.value("Clock") == "" and tab.value("Shirt") == ""
    for key in ["0", "3", "0", "s", "1", "0", "enter"] { tab.press(key) }
    expect listed_events(tab) == ["2:05 Corner 7", "0:30 Shot 10"] and tab.is_visible("2 events")

    tab.click("Open to trainees")
    tab.click("Open it")
    expect tab.texts(css("h1 .badge")) == ["Open"]
    tab.click("Close match")
    expect tab.texts(css("h1 .badge")) == ["Closed"]
  })
}

test "each mistake on the pad is explained, and nothing is logged" with test_tabs {
  play(() => {
    tab = open_empty_draft()
    (time, shirt, reason) = each(
      ("", "9", "Enter a clock time, such as 12:05."),
      ("2:75", "9", "Enter a clock time, such as 12:05."),
      ("10:01", "9", "10:01 is outside this match's clock, which runs from 0:00 to 10:00."),
      ("2:05", "", "Enter a shirt number from 1 to 99."),
      ("2:05", "100", "Enter a shirt number from 1 to 99."),
    )

    log_by_pad(tab, time, "Shot", shirt)
    expect tab.has_text(css(".pad"), reason) and tab.is_visible("0 events")
    expect tab.value("Clock") == time
  })
}

test "an event is edited, removed and brought back" with test_tabs {
  play(() => {
    tab = open_empty_draft()
    log_by_pad(tab, "2:05", "Corner", "7")
    tab.click("Edit Corner by 7 at 2:05")
    tab.type("Time on the clock", "2:15")
    tab.type("Kind of event", "cross")
    tab.click("Save")
    expect listed_events(tab) == ["2:15 Cross 7"]
    tab.click("Remove Cross by 7 at 2:15")
    expect listed_events(tab).is_empty()
    tab.click("Undo")
    expect listed_events(tab) == ["2:15 Cross 7"] and tab.is_visible("1 event")
  })
}

test "logging goes on through a bad network, and each event is saved once" with test_tabs {
  play(() => {
    tab = open_empty_draft()
    tab.set_network(each(:lost_request(1), :lost_reply(1), :late_request(5s), :repeat(5s)))
    log_by_pad(tab, "1:00", "Shot", "9")
    log_by_pad(tab, "1:01", "Save", "1")
    expect listed_events(tab) == ["1:01 Save 1", "1:00 Shot 9"]
    wait(45s)
    expect listed_events(tab) == ["1:01 Save 1", "1:00 Shot 9"] and tab.is_visible("2 events")
  })
}

test "what's logged in a long outage is kept, to be sent again" with test_tabs {
  play(() => {
    tab = open_empty_draft()
    log_in_outage(tab)
    expect tab.is_visible("1 event of Derby couldn't be saved")
    expect tab.is_visible("Not saved yet") and tab.is_visible("0 events")
    tab.click("Try again")
    expect becomes_true(1m, () => tab.is_visible("1 event")) and not tab.is_visible("Try again")
  })
}

test "one senior sees another's events arrive" with test_tabs {
  play(() => {
    (sue, sid) = (senior("sue"), senior("sid"))
    address = "/matches/{drafted(sue)}"
    (first, second) = (sue.open_tab(address), sid.open_tab(address))
    log_by_pad(first, "9:59", "Card", "3")
    expect becomes_true(5s, () => listed_events(second).first() == "9:59 Card 3")
  })
}

test "the stopwatch stamps an event when its kind is picked, and not when it's sent"
    with test_tabs {
  play(() => {
    tab = open_empty_draft()
    tab.type("Stopwatch", "2:00")
    tab.click("Start")
    wait(12_500ms)
    tab.press("f")
    wait(4s)
    for key in ["4", "enter", "space"] { tab.press(key) }
    wait(30s)
    tab.click("Back a second")
    expect tab.value("Stopwatch") == "2:15"

    // The keys still work after a press on the stopwatch, and a typed time isn't replaced.
    for key in ["c", "7", "enter"] { tab.press(key) }
    log_by_pad(tab, "1:00", "Shot", "9")
    expect listed_events(tab) == ["2:15 Corner 7", "2:12 Foul 4", "1:00 Shot 9"]
  })
}

test "a typed time stays, even if the stopwatch gave it to the last event" with test_tabs {
  play(() => {
    tab = open_empty_draft()
    tab.click("Start")
    wait(12_500ms)
    for key in ["f", "4", "enter"] { tab.press(key) }
    wait(20s)
    log_by_pad(tab, "0:12", "Card", "4")
    expect listed_events(tab) == ["0:12 Foul 4", "0:12 Card 4"]
  })
}

test "the stopwatch stops where the match's clock does" with test_tabs {
  play(() => {
    tab = open_empty_draft()
    tab.type("Stopwatch", "9:55")
    tab.click("Start")
    wait(20s)
    expect tab.value("Stopwatch") == "10:00" and tab.is_enabled("Start")
  })
}

test "what happens after the stopwatch has run out isn't logged at its last second" with test_tabs {
  play(() => {
    tab = open_empty_draft()
    tab.type("Stopwatch", "9:55")
    tab.click("Start")
    wait(45s)
    for key in ["f", "4", "enter"] { tab.press(key) }
    expect listed_events(tab).is_empty()
    expect tab.has_text(css(".pad"), "The stopwatch has reached the end of this match's clock")

    // An event that really was in the last second can be typed.
    log_by_pad(tab, "10:00", "Foul", "4")
    expect listed_events(tab) == ["10:00 Foul 4"]
  })
}

test "a pasted list is added once all of its lines can be read" with test_tabs {
  play(() => {
    tab = open_empty_draft()
    tab.click("Paste a list")
    tab.type("Events, one to a line", "1:00 shot 9\n2:00 header 4")
    expect tab.is_visible("Line 2: Football has no “header” to log.")
      and tab.is_disabled("Add 1 event")
    tab.type("Events, one to a line", "1:00 shot 9\n2:00 foul 4")
    tab.click("Add 2 events")
    expect listed_events(tab) == ["2:00 Foul 4", "1:00 Shot 9"]
    tab.click("Paste a list")
    expect tab.value("Events, one to a line") == ""
  })
}

test "a pasted list that's changed after an uncertain save is refused, and not half added"
    with test_tabs {
  play(() => {
    tab = open_empty_draft()
    tab.click("Paste a list")
    tab.type("Events, one to a line", "1:00 shot 9\n2:00 foul 4")
    tab.set_network(:lost_reply(test_server.every_time))
    tab.click("Add 2 events")
    wait(2m)
    tab.set_network(:ok)
    wait(1m)

    // The first press only finds out that the earlier try was saved.
    tab.type("Events, one to a line", "0:30 goal 7\n1:00 shot 9\n2:00 foul 4")
    for _ in 0..2 {
      tab.click("Add 3 events")
      wait(5s)
    }

    expect listed_events(tab) == ["2:00 Foul 4", "1:00 Shot 9"]
    expect tab.has_text(css("dialog"), "An earlier try saved “Shot by 9 at 1:00”")
  })
}

test "the browser asks before a reload loses an unsaved event" with test_tabs {
  play(() => {
    tab = open_empty_draft()
    log_in_outage(tab)
    tab.reload()
    expect tab.browser_messages() == ["Leave site?"]
  })
}

test "a sign-out asks about an event that's still being sent" with test_tabs {
  play(() => {
    tab = open_empty_draft()
    tab.set_network(:offline)
    log_by_pad(tab, "1:00", "Shot", "9")
    tab.click("Sign out")
    expect tab.browser_messages()
      == ["Some events that you logged haven't been saved. Leave anyway?"]
    tab.set_network(:ok)
    expect becomes_true(1m, () => tab.is_visible("1 event"))
  })
}

test "a deleted draft takes its unsaved events with it" with test_tabs {
  play(() => {
    tab = open_empty_draft()
    log_by_pad(tab, "0:30", "Goal", "7")
    log_in_outage(tab)
    tab.click("Delete draft")
    tab.click("Delete it")
    expect tab.is_visible("No matches yet")
    tab.reload()
    expect tab.browser_messages().is_empty()
  })
}

test "a stray click beside a dialog keeps what was typed, and Escape cancels it" with test_tabs {
  play(() => {
    tab = open_empty_draft()
    log_by_pad(tab, "2:05", "Corner", "7")
    (button, field, typed) = each(
      ("Paste a list", "Events, one to a line", "1:00 shot 9"),
      ("Edit Corner by 7 at 2:05", "Time on the clock", "2:15"),
    )

    tab.click(button)
    tab.type(field, typed)
    click_beside_dialog(tab)
    expect tab.is_visible(css("dialog")) and tab.value(field) == typed
    tab.press("escape")
    expect not tab.is_visible(css("dialog")) and listed_events(tab) == ["2:05 Corner 7"]
  })
}
