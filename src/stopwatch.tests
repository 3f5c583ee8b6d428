// Scenes for the stopwatch, and for the times that it gives to events.
import test_tabs { BrowserTab, css }
import server/scenarios { wait }
import ../share/match_time { MatchTime }
import ./main { play }
import ./testing/cast { admin }
import ./testing/desk { drafted }
import ./testing/lions { lions }
import ./testing/logger {
  is_running, listed_events, log_by_pad, open_empty_draft, open_lions, open_retyped, press_keys,
  start_at,
}

with scenarios, test_tabs

test "the stopwatch stamps an event when its kind is picked, and not when it's sent" {
  play(() => {
    tab = open_empty_draft()
    start_at(tab, "2:00")
    wait(12_500ms)
    tab.press("f")
    wait(4s)
    press_keys(tab, "4 enter space")
    wait(30s)
    tab.click("Back a second")
    expect tab.value("Stopwatch") == "2:15"

    // The keys still work after a press on the stopwatch, and a typed time isn't replaced.
    press_keys(tab, "c 7 enter")
    log_by_pad(tab, "1:00", "Shot", "9")
    expect listed_events(tab) == ["2:15 Corner 7", "2:12 Foul 4", "1:00 Shot 9"]
  })
}

test "a typed time stays, even if the stopwatch gave it to the last event" {
  play(() => {
    tab = open_empty_draft()
    tab.click("Start")
    wait(12_500ms)
    press_keys(tab, "f 4 enter")
    wait(20s)
    log_by_pad(tab, "0:12", "Card", "4")
    expect listed_events(tab) == ["0:12 Foul 4", "0:12 Card 4"]
  })
}

test "the stopwatch stops where the match's clock does" {
  play(() => {
    tab = open_empty_draft()
    start_at(tab, "9:55")
    wait(20s)
    expect tab.value("Stopwatch") == "10:00" and tab.is_enabled("Start")
  })
}

test "what happens after the stopwatch has run out isn't logged at its last second" {
  play(() => {
    tab = open_empty_draft()
    start_at(tab, "9:55")
    wait(45s)
    press_keys(tab, "f 4 enter")
    expect listed_events(tab).is_empty()
    expect tab.has_text(css(".pad"), "The stopwatch has reached the end of this match's clock")

    // An event that really was in the last second can be typed.
    log_by_pad(tab, "10:00", "Foul", "4")
    expect listed_events(tab) == ["10:00 Foul 4"]
  })
}

test "the stopwatch keeps to a match's clock that doesn't start at 0:00" {
  play(() => {
    var second_half = lions()
    (second_half.terms.from_minute, second_half.terms.to_minute) = (40, 55)
    sam = admin()
    tab = sam.open_tab("/matches/{drafted(sam, second_half, events: [])}")
    expect tab.value("Stopwatch") == "40:00"
    tab.click("Back a second")
    expect tab.value("Stopwatch") == "40:00"

    for (typed, shown, has_run_out) in [("10:00", "40:00", false), ("99:00", "55:00", true)] {
      tab.type("Stopwatch", typed)
      tab.press("enter")
      expect tab.value("Stopwatch") == shown
      expect tab.has_text(css(".pad"), "The stopwatch has reached the end of this match's clock")
        == has_run_out
    }
  })
}

// ## Starting and pausing

test "Space pauses and starts a stopwatch that has just been moved by a second" {
  play(() => {
    (button, paused_at, logged) =
      each(("Back a second", "1:49", "1:59 Kick 10"), ("On a second", "1:51", "2:01 Kick 10"))

    tab = open_lions()
    start_at(tab, "1:50")
    tab.click(button)
    tab.press("space")
    wait(20s)
    expect tab.value("Stopwatch") == paused_at
    tab.press("space")
    wait(10s)
    press_keys(tab, "k 1 0 enter")
    expect listed_events(tab) == [logged]
  })
}

test "Space starts the stopwatch from a time that has just been typed into it" {
  play(() => {
    tab = open_retyped("2:00")
    press_keys(tab, each("enter space", "space"))
    press_keys(tab, "k 1 0 enter")
    wait(3s)
    press_keys(tab, "l 2 enter")
    expect listed_events(tab) == ["2:03 Lineout 2", "2:00 Kick 10"] and is_running(tab)
  })
}

// ## Typing over the stopwatch

test "a time that's typed into the stopwatch counts for the next letter" {
  play(() => {
    tab = open_retyped("2:00")
    press_keys(tab, "k 1 0 enter")
    wait(3s)
    expect listed_events(tab) == ["2:00 Kick 10"]
    expect tab.value("Stopwatch") == "2:00" and not is_running(tab)
  })
}

test "what isn't a time puts the stopwatch's old one back" {
  play(() => {
    typed = each("2:7", "2:000", "")
    tab = open_retyped(typed)
    press_keys(tab, each("k", "enter k", "tab k", "space space k"))
    expect tab.value("Stopwatch") == "1:01"
    notice = "“{typed}” isn't a time, so the stopwatch is back at 1:01."
    expect tab.is_visible(notice) == (typed != "")
    press_keys(tab, "1 0 enter")
    expect listed_events(tab) == ["1:01 Kick 10"]
  })
}

test "a stopwatch that has been set, and never started, fills in nothing" {
  play(() => {
    tab = open_lions()
    tab.type("Stopwatch", "2:00")
    tab.press("k")
    expect tab.value("Stopwatch") == "2:00" and tab.value("Clock") == ""
  })
}

// ## Every short run of keys

type Step = pick_kind | type_last_stamp | type_other_time | clear_time | log

// What the logger means the Clock field to hold.
type Meant = nothing | typed(MatchTime) | stamped(MatchTime)

// Takes the steps two seconds apart, with the stopwatch started at `from`.
fn check_times(tab: BrowserTab, from: MatchTime, steps: [Step]) {
  start_at(tab, "{from}")
  wait(500ms)
  var meant = Meant.nothing, last_stamp = from, has_kind = false, expected = List<Text>()
  for i, step in steps {
    now = MatchTime { seconds: from.seconds + 2 * i }
    match step {
      :pick_kind => {
        tab.press_in("Clock", "s")
        has_kind = true
        if meant is not :typed(_) {
          // The match's clock ends at 10:00, and so does the stopwatch.
          meant = if now.seconds < 600 { :stamped(now) } else { :nothing }
          if meant is :stamped(_) { last_stamp = now }
        }
      }
      :type_last_stamp | :type_other_time => {
        time = if step is :type_last_stamp { last_stamp } else { MatchTime { seconds: 7 } }
        tab.type("Clock", "{time}")
        meant = :typed(time)
      }
      :clear_time => {
        tab.type("Clock", "")
        meant = :nothing
      }
      :log => {
        tab.type("Shirt", "9")
        tab.press("enter")
        if has_kind and meant is :typed(time) | :stamped(time) {
          expected.push("{time} Shot 9")
          (meant, has_kind) = (:nothing, false)
        }
      }
    }

    wait(2s)
    expect listed_events(tab).sorted() == expected.sorted()
  }
}

// Logs a stamped event, tries every run of `count` steps, and then logs one more.
fn check_every_run(from: MatchTime, count: Int) {
  play(() => {
    tried = List.filled_by(count, _ => Step.all[each(0..Step.all.size)])
    check_times(open_empty_draft(), from, [Step.pick_kind, :log] + tried + [Step.pick_kind, :log])
  })
}

test "an event gets the time that was typed, or else the time when its kind was last picked" {
  set_time_limit(20m)
  check_every_run(MatchTime { seconds: 120 }, count: 3)
}

test "no event gets a time from a stopwatch that has run out" {
  set_time_limit(5m)
  check_every_run(MatchTime { seconds: 595 }, count: 2)
}
