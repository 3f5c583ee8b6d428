// Scenes for the event that's on the pad, from its first key until it's logged or left out.
import test_tabs { BrowserTab, css }
import server/scenarios { wait }
import ./main { play }
import ./testing/lions { anns_log, start_bos_log }
import ./testing/logger {
  Logger, is_running, listed_events, log_by_pad, open_empty_draft, open_lions, press_keys, start_at,
}
import ./testing/screens { scoreboard }

with scenarios, test_tabs

test "each mistake on the pad is explained, and nothing is logged" {
  play(() => {
    tab = open_empty_draft()
    (time, shirt, reason) = each(
      ("", "9", "Enter a clock time, such as 12:05."),
      ("2:75", "9", "Enter a clock time, such as 12:05."),
      ("10:01", "9", "10:01 is outside this match's clock, which runs from 0:00 to 10:00."),
      ("2:05", "", "Enter a shirt number from 1 to 99."),
      ("2:05", "100", "Enter a shirt number from 1 to 99."),
    )

    log_by_pad(tab, time, "Shot", shirt)
    expect tab.has_text(css(".pad"), reason) and tab.is_visible("0 events")
    expect tab.value("Clock") == time
  })
}

test "an event with no kind is refused, and is logged once it has one" {
  play(() => {
    (_, tab) = start_bos_log(anns_log())
    tab.type("Clock", "2:00")
    tab.type("Shirt", "10")
    tab.press("enter")
    expect listed_events(tab).is_empty() and tab.has_text(css(".pad"), "Choose what happened.")
    press_keys(tab, "k enter")
    expect listed_events(tab) == ["2:00 Kick 10"]
  })
}

// ## False starts

test "a false start doesn't change the next event's shirt" {
  play(() => {
    tab = open_lions(each(Logger.trainee, :senior))
    start_at(tab, "0:55")
    press_keys(tab, each("c 8", "t 8"))
    wait(5s)
    if each(true, false) { tab.press("t") } else { tab.click("Tackle") }
    press_keys(tab, "6 enter")
    expect listed_events(tab) == ["1:00 Tackle 6"]
  })
}

test "a false start's shirt is gone, whether or not another is typed" {
  play(() => {
    tab = open_lions()
    start_at(tab, "0:55")
    press_keys(tab, "c 1 2 k 1 0 enter")
    expect listed_events(tab) == ["0:55 Kick 10"]
    press_keys(tab, "c 8 t enter")
    expect listed_events(tab) == ["0:55 Kick 10"]
    expect tab.has_text(css(".pad"), "Enter a shirt number from 1 to 99.")
  })
}

test "a typed time outlasts a false start, and a shirt can be typed before its kind" {
  play(() => {
    tab = open_lions()
    tab.click("Clock")
    press_keys(tab, "1 0 0 c 8 t 6 enter")
    tab.type("Clock", "2:00")
    tab.type("Shirt", "10")
    tab.click("Kick")
    tab.click("Log it")
    expect listed_events(tab) == ["2:00 Kick 10", "1:00 Tackle 6"]
  })
}

// ## Leaving the pad

test "what was typed is back after a reload or Back, or is quoted if its kind had been picked" {
  play(() => {
    (tab, has_kind) = (open_lions(each(Logger.trainee, :senior)), each(false, true))
    tab.type("Clock", "2:00")
    if has_kind { tab.click("Kick") }
    tab.type("Shirt", "10")
    if each(true, false) {
      tab.reload()
    } else {
      tab.click("All matches")
      tab.back()
    }

    wait(2s)
    expect (tab.value("Clock"), tab.value("Shirt"))
      == if has_kind { ("", "") } else { ("2:00", "10") }
    expect tab.screen().contains("You had typed: “2:00 10”") == has_kind
  })
}

test "a senior's pad and stopwatch start over once the match is opened, and after another tab" {
  play(() => {
    tab = open_lions(:senior)
    log_by_pad(tab, "0:30", "Carry", "8")
    for (away, onward) in [("Open to trainees", "Open it"), ("Hardest events", "Trainees' logs")] {
      start_at(tab, "1:00")
      press_keys(tab, "t 6")
      for target in [away, onward, "Reference list"] { tab.click(target) }
      expect tab.value("Clock") == "" and tab.value("Shirt") == ""
      expect tab.attribute("Tackle", "aria-pressed") == "false"
      expect tab.value("Stopwatch") == "0:00" and not is_running(tab)
    }
  })
}

// ## Finishing with an event on the pad

const left_out = "An event on the pad hasn't been logged, and will be left out."

// Ann has logged a carry, has pressed T and 6 at 1:00, and is being asked about handing in.
fn open_handing_in() -> BrowserTab {
  tab = open_lions()
  start_at(tab, "0:30")
  press_keys(tab, "c 8 enter")
  wait(30s)
  press_keys(tab, "t 6")
  tab.click("Hand in")
  expect tab.is_visible("Hand in 1 event?") and tab.has_text(css("dialog"), left_out)
  tab
}

test "handing in warns of an event on the pad, and going back keeps it" {
  play(() => {
    tab = open_handing_in()
    tab.click("Keep logging")
    tab.press("enter")
    expect listed_events(tab) == ["1:00 Tackle 6", "0:30 Carry 8"]
    tab.click("Hand in")
    expect tab.is_visible("Hand in 2 events?") and not tab.has_text(css("dialog"), "pad")
  })
}

test "a log can be handed in without the event that's on the pad" {
  play(() => {
    tab = open_handing_in()
    tab.click("Lock and hand in")

    // The tackle would have been a second correct event.
    expect scoreboard(tab) == ["20%", "1", "0", "4", "0", "0", "On time"]
  })
}

test "opening a match warns of an event on the pad, until that's emptied" {
  play(() => {
    tab = open_lions(:senior)
    log_by_pad(tab, "0:30", "Carry", "8")
    tab.type("Clock", "2:00")
    tab.click("Open to trainees")
    expect tab.has_text(css("dialog"), left_out)
    tab.click("Cancel")
    expect tab.value("Clock") == "2:00"
    tab.type("Clock", "")
    tab.click("Open to trainees")
    expect tab.is_visible("Open it") and not tab.has_text(css("dialog"), "pad")
  })
}

test "the question mentions the pad exactly when that holds a time, a kind or a shirt" {
  play(() => {
    logger = each(Logger.trainee, :senior)
    (time, has_kind, shirt) = (each("", "2"), each(false, true), each("", "0"))
    tab = open_lions(logger)
    log_by_pad(tab, "0:30", "Carry", "8")
    tab.type("Clock", time)
    if has_kind { tab.click("Kick") }
    tab.type("Shirt", shirt)
    tab.click(if logger is :trainee { "Hand in" } else { "Open to trainees" })
    expect tab.has_text(css("dialog"), left_out) == (time != "" or has_kind or shirt != "")
    tab.press("escape")
    expect tab.value("Clock") == time and tab.value("Shirt") == shirt
    expect tab.attribute("Kick", "aria-pressed") == "{has_kind}"
  })
}
