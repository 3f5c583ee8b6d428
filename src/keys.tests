// Scenes for where a key goes. A logger is watching the match, so presses keys without looking.
import test_tabs { BrowserTab, css }
import server/scenarios { wait }
import ./main { play }
import ./testing/lions { anns_log, start_bos_log }
import ./testing/logger {
  Correction, Logger, correct, is_running, listed_events, log_by_pad, log_in_outage,
  open_empty_draft, open_lions, open_retyped, press_keys, start_at,
}

with scenarios, test_tabs

// ## Letters

test "a capital picks its kind, and a letter with Ctrl picks nothing" {
  play(() => {
    (_, tab) = start_bos_log(anns_log())
    start_at(tab, "1:00")
    press_keys(tab, "shift+t 6 ctrl+c enter")
    expect listed_events(tab) == ["1:00 Tackle 6"]
  })
}

test "a letter that the sport has no kind for is typed into the field" {
  play(() => {
    (_, tab) = start_bos_log(anns_log())
    start_at(tab, "1:00")
    press_keys(tab, "t g 6 enter")
    expect listed_events(tab).is_empty() and tab.value("Shirt") == "g6"
    expect tab.has_text(css(".pad"), "Enter a shirt number from 1 to 99.")
  })
}

// ## Space and Enter

// This goes round by Tab, so it also covers a control that's added later.
test "wherever the letters work, Space starts or pauses the stopwatch and does nothing else" {
  play(() => {
    tab = open_lions()
    start_at(tab, "0:30")
    press_keys(tab, "c 9 enter space t 6")
    tab.focus("Stopwatch")
    controls = css(".workbench :is(button, input)")
    for _ in 0..each(0..tab.count(controls)) { tab.press("tab") }

    // A key that's held a little too long repeats, and is still one press.
    tab.key_down("space")
    if each(false, true) { tab.key_repeat("space") }
    tab.key_up("space")
    wait(2_500ms)
    expect is_running(tab)
    tab.press("space")
    wait(2s)
    expect tab.value("Stopwatch") == "0:32" and not is_running(tab)
    expect tab.value("Clock") == "0:30" and tab.value("Shirt") == "6"
    expect tab.attribute("Tackle", "aria-pressed") == "true"
    press_keys(tab, "k 1 0 enter")
    expect listed_events(tab) == ["0:32 Kick 10", "0:30 Carry 9"]
  })
}

test "a button that's reached by Tab is pressed with Enter, as often as needed" {
  play(() => {
    tab = open_retyped("2:00")
    press_keys(tab, "tab enter enter")
    expect tab.value("Stopwatch") == "1:58"
    press_keys(tab, "tab enter tab enter")
    expect tab.value("Stopwatch") == "1:59" and is_running(tab)
    tab.press_in("Kick", "enter")
    press_keys(tab, "9 tab enter")
    expect listed_events(tab) == ["1:59 Kick 9"]
  })
}

// ## After a button or a dialog

test "the keys work at once after a correction" {
  play(() => {
    (tab, correction) = (open_lions(), Correction.all[each(0..Correction.all.size)])
    start_at(tab, "0:30")
    press_keys(tab, "c 9 enter")
    wait(1s)
    rows = correct(tab, correction)
    wait(29s)
    press_keys(tab, "t 6 enter space")
    expect listed_events(tab) == ["1:00 Tackle 6"] + rows
    expect not is_running(tab) and not tab.is_visible(css("dialog"))
  })
}

test "a time can be typed at once after a correction" {
  play(() => {
    (tab, correction) = (open_lions(), Correction.all[each(0..Correction.all.size)])
    log_by_pad(tab, "0:30", "Carry", "9")
    rows = correct(tab, correction)
    press_keys(tab, "1 0 0 t 6 enter")
    expect listed_events(tab) == ["1:00 Tackle 6"] + rows
  })
}

test "Backspace mends the shirt in hand after a Remove" {
  play(() => {
    (_, tab) = start_bos_log(anns_log())
    start_at(tab, "0:30")
    press_keys(tab, "c 9 enter")
    wait(30s)
    press_keys(tab, "t 6 7")
    tab.click("Remove Carry by 9 at 0:30")
    press_keys(tab, "backspace enter")
    expect listed_events(tab) == ["1:00 Tackle 6"]
  })
}

test "the event in hand outlasts a paste, whose keys never reach the pad" {
  play(() => {
    tab = open_lions()
    start_at(tab, "2:00")
    press_keys(tab, "k 1")
    tab.click("Paste a list")
    tab.type("Events, one to a line", "0:30 carry 8")
    wait(5s)
    tab.click("Add 1 event")
    expect listed_events(tab) == ["0:30 Carry 8"] and is_running(tab)
    expect tab.value("Clock") == "2:00" and tab.value("Shirt") == "1"
    press_keys(tab, "0 enter")
    expect listed_events(tab) == ["2:00 Kick 10", "0:30 Carry 8"]
  })
}

test "no key that's pressed in a dialog reaches the pad" {
  play(() => {
    tab = open_lions()
    start_at(tab, "0:30")
    press_keys(tab, "c 9 enter k 1")
    tab.click(each("Paste a list", "Edit Carry by 9 at 0:30", "Hand in"))
    press_keys(tab, "t 6")
    if not tab.is_visible("Keep logging") { tab.press("space") }
    tab.press("escape")
    expect is_running(tab)
    press_keys(tab, "0 enter")
    expect listed_events(tab).sorted() == ["0:30 Carry 9", "0:30 Kick 10"]
  })
}

test "the keys don't wait for a slow Remove" {
  play(() => {
    tab = open_lions()
    log_by_pad(tab, "0:30", "Carry", "9")
    tab.set_network(:late_request(3s))
    tab.click("Remove Carry by 9 at 0:30")
    press_keys(tab, "1 0")
    wait(4s)
    press_keys(tab, "0 t 6 enter")
    wait(10s)
    expect listed_events(tab) == ["1:00 Tackle 6"]
  })
}

// The list has a carry by 9 in each second from 1:10.
fn open_with_carries(count: Size) -> BrowserTab {
  tab = open_lions()
  tab.click("Paste a list")
  tab.paste("Events, one to a line", List.filled_by(count, i => "1:{10 + i} carry 9").join("\n"))
  tab.click("Add {count} events")
  tab
}

test "correcting a row far down a long list doesn't scroll away from it" {
  play(() => {
    tab = open_with_carries(25)
    tab.resize(each(1_200, 390), 600)
    tab.hover("Remove Carry by 9 at 1:13")
    row_above = "Edit Carry by 9 at 1:14"
    before = tab.bounding_box(row_above).y
    expect tab.bounding_box("Clock").y < 0.0

    tab.click("Edit Carry by 9 at 1:13")
    tab.click("Cancel")
    expect tab.bounding_box(row_above).y == before
    tab.click("Remove Carry by 9 at 1:13")
    tab.press("space")
    wait(1s)
    expect is_running(tab) and listed_events(tab).size == 24
    expect 0.0 < tab.bounding_box(row_above).y < 600.0
  })
}

// This finds the buttons by Tab, so it also covers one that's added later.
test "no button on the screen leaves the keys dead" {
  play(() => {
    tab = open_lions(each(Logger.trainee, :senior))
    start_at(tab, "0:30")
    press_keys(tab, "c 9 enter space")
    tab.focus("All matches")
    for _ in 0..=each(0..tab.count(css("main button"))) {
      tab.press("tab")
      while not tab.is_visible(css("button:focus")) { tab.press("tab") }
    }

    tab.click(css("button:focus"))
    if tab.is_visible(css("dialog")) { tab.press("escape") }
    was_running = is_running(tab)
    press_keys(tab, "space k 1 0 enter")
    expect is_running(tab) != was_running and not tab.is_visible(css("dialog"))
    expect listed_events(tab).count(row => row.ends_with("Kick 10")) == 1
  })
}

test "the keys work after an unsaved event is sent again or discarded" {
  play(() => {
    tab = open_empty_draft()
    log_in_outage(tab)
    tab.click(each("Try again", "Discard"))
    press_keys(tab, "2 0 0 t 6 enter")
    expect listed_events(tab).first() == "2:00 Tackle 6"
  })
}

test "the keys work after a double click on Remove, and after turning the list's page" {
  play(() => {
    tab = open_with_carries(30)
    tab.double_click("Remove Carry by 9 at 1:30")
    press_keys(tab, "2 0 0 t 6 enter")
    expect listed_events(tab).first() == "2:00 Tackle 6" and tab.is_visible("30 events")
    tab.click("Next page")
    press_keys(tab, "3 0 0 k 1 0 enter")
    expect tab.is_visible("31 events")
  })
}

test "the keys work after a double click that closes a dialog or a toast" {
  play(() => {
    tab = open_lions()
    log_by_pad(tab, "0:30", "Carry", "9")
    (opener, closer) = each(
      ("Hand in", "Keep logging"),
      ("Edit Carry by 9 at 0:30", "Save"),
      ("Paste a list", "Cancel"),
      ("Remove Carry by 9 at 0:30", "Undo"),
    )

    tab.click(opener)
    wait(1s)
    tab.double_click(closer)
    press_keys(tab, "1 0 0 t 6 enter")
    expect listed_events(tab) == ["1:00 Tackle 6", "0:30 Carry 9"]
  })
}

test "keys that are pressed while an edit is being saved never reach the pad" {
  play(() => {
    tab = open_lions()
    log_by_pad(tab, "0:30", "Carry", "9")
    tab.click("Edit Carry by 9 at 0:30")
    tab.type("Shirt number", "8")
    tab.set_network(:late_request(3s))
    if each(true, false) { tab.click("Save") } else { tab.press("enter") }
    press_keys(tab, each("t 6", "space t 6 enter"))
    tab.set_network(:ok)
    wait(10s)
    expect tab.value("Clock") == "" and tab.value("Shirt") == "" and not is_running(tab)
    press_keys(tab, "1 0 0 t 6 enter")
    expect listed_events(tab) == ["1:00 Tackle 6", "0:30 Carry 8"]
  })
}
