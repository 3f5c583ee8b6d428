// Scenes for the list of events, which seniors and trainees add to and correct in the same way.
import test_server
import test_tabs { css }
import server/scenarios { becomes_true, wait }
import ./main { play }
import ./testing/cast { senior }
import ./testing/desk { drafted }
import ./testing/lions { anns_log, start_bos_log }
import ./testing/logger { listed_events, log_by_pad, open_empty_draft, press_keys }
import ./testing/screens { click_beside_dialog, scoreboard, table_rows }

with scenarios, test_tabs

test "a senior logs by mouse and by keyboard, and opens the match" {
  play(() => {
    tab = open_empty_draft()
    log_by_pad(tab, "2:05", "Corner", "7")
    expect tab.is_focused("Clock") and tab.value("Clock") == "" and tab.value("Shirt") == ""
    press_keys(tab, "0 3 0 s 1 0 enter")
    expect listed_events(tab) == ["2:05 Corner 7", "0:30 Shot 10"] and tab.is_visible("2 events")

    tab.click("Open to trainees")
    tab.click("Open it")
    expect tab.texts(css("h1 .badge")) == ["Open"]
    tab.click("Close match")
    expect tab.texts(css("h1 .badge")) == ["Closed"]
  })
}

test "an event is edited, removed and brought back" {
  play(() => {
    tab = open_empty_draft()
    log_by_pad(tab, "2:05", "Corner", "7")
    tab.click("Edit Corner by 7 at 2:05")
    tab.type("Time on the clock", "2:15")
    tab.type("Kind of event", "cross")
    tab.click("Save")
    expect listed_events(tab) == ["2:15 Cross 7"]
    tab.click("Remove Cross by 7 at 2:15")
    expect listed_events(tab).is_empty()
    tab.click("Undo")
    expect listed_events(tab) == ["2:15 Cross 7"] and tab.is_visible("1 event")
  })
}

test "one senior sees another's events arrive" {
  play(() => {
    (sue, sid) = (senior("sue"), senior("sid"))
    address = "/matches/{drafted(sue)}"
    (first, second) = (sue.open_tab(address), sid.open_tab(address))
    log_by_pad(first, "9:59", "Card", "3")
    expect becomes_true(5s, () => listed_events(second).first() == "9:59 Card 3")
  })
}

test "a pasted list is added once all of its lines can be read" {
  play(() => {
    tab = open_empty_draft()
    tab.click("Paste a list")
    tab.type("Events, one to a line", "1:00 shot 9\n2:00 header 4")
    expect tab.is_visible("Line 2: Football has no “header” to log.")
      and tab.is_disabled("Add 1 event")
    tab.type("Events, one to a line", "1:00 shot 9\n2:00 foul 4")
    tab.click("Add 2 events")
    expect listed_events(tab) == ["2:00 Foul 4", "1:00 Shot 9"]
    tab.click("Paste a list")
    expect tab.value("Events, one to a line") == ""
  })
}

test "a list that's pasted twice is added twice, and its copies are marked" {
  play(() => {
    (_, tab) = start_bos_log(anns_log())
    for _ in 0..2 {
      tab.click("Paste a list")
      tab.type(
        "Events, one to a line",
        "0:30 carry 8\n1:00 tackle 6\n1:01 tackle 7\n2:00 kick 10\n3:00 lineout 2",
      )
      tab.click("Add 5 events")
    }

    expect tab.is_visible("10 events")
    tab.click("Hand in")
    tab.click("Lock and hand in")
    expect scoreboard(tab)[..5] == ["40%", "4", "1", "0", "5"]
    expect table_rows(tab, ".lines").filter(row => row.contains("Wrong player"))
      == ["Tackle | Wrong player | 1:01 7 | 1:00 6 | 1 s early"]
  })
}

test "a pasted list that's changed after an uncertain save is refused, and not half added" {
  play(() => {
    tab = open_empty_draft()
    tab.click("Paste a list")
    tab.type("Events, one to a line", "1:00 shot 9\n2:00 foul 4")
    tab.set_network(:lost_reply(test_server.every_time))
    tab.click("Add 2 events")
    wait(2m)
    tab.set_network(:ok)
    wait(1m)

    // The first press only finds out that the earlier try was saved.
    tab.type("Events, one to a line", "0:30 goal 7\n1:00 shot 9\n2:00 foul 4")
    for _ in 0..2 {
      tab.click("Add 3 events")
      wait(5s)
    }

    expect listed_events(tab) == ["2:00 Foul 4", "1:00 Shot 9"]
    expect tab.has_text(css("dialog"), "An earlier try saved “Shot by 9 at 1:00”")
  })
}

test "a stray click beside a dialog keeps what was typed, and Escape cancels it" {
  play(() => {
    tab = open_empty_draft()
    log_by_pad(tab, "2:05", "Corner", "7")
    (button, field, typed) = each(
      ("Paste a list", "Events, one to a line", "1:00 shot 9"),
      ("Edit Corner by 7 at 2:05", "Time on the clock", "2:15"),
    )

    tab.click(button)
    tab.type(field, typed)
    click_beside_dialog(tab)
    expect tab.is_visible(css("dialog")) and tab.value(field) == typed
    tab.press("escape")
    expect not tab.is_visible(css("dialog")) and listed_events(tab) == ["2:05 Corner 7"]
  })
}
