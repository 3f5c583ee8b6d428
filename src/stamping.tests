// Which time the pad logs, when the stopwatch is running and times can be typed as well.
import test_tabs { BrowserTab }
import server/scenarios { wait }
import ../share/match_time { MatchTime }
import ./main { play }
import ./testing/logger { listed_events, open_empty_draft }

with scenarios, test_tabs

type Step = pick_kind | type_last_stamp | type_other_time | clear_time | log

// What the logger means the Clock field to hold.
type Meant = nothing | typed(MatchTime) | stamped(MatchTime)

// Takes the steps two seconds apart, with the stopwatch started at `from`.
fn check_times(tab: BrowserTab, from: MatchTime, steps: [Step]) {
  tab.type("Stopwatch", "{from}")
  tab.click("Start")
  wait(500ms)
  var meant = Meant.nothing, last_stamp = from, has_kind = false, expected = List<Text>()
  for i, step in steps {
    now = MatchTime { seconds: from.seconds + 2 * i }
    match step {
      :pick_kind => {
        tab.press_in("Clock", "s")
        has_kind = true
        if meant is not :typed(_) {
          // The match's clock ends at 10:00, and so does the stopwatch.
          meant = if now.seconds < 600 { :stamped(now) } else { :nothing }
          if meant is :stamped(_) { last_stamp = now }
        }
      }
      :type_last_stamp | :type_other_time => {
        time = if step is :type_last_stamp { last_stamp } else { MatchTime { seconds: 7 } }
        tab.type("Clock", "{time}")
        meant = :typed(time)
      }
      :clear_time => {
        tab.type("Clock", "")
        meant = :nothing
      }
      :log => {
        tab.type("Shirt", "9")
        tab.press("enter")
        if has_kind and meant is :typed(time) | :stamped(time) {
          expected.push("{time} Shot 9")
          (meant, has_kind) = (:nothing, false)
        }
      }
    }

    wait(2s)
    expect listed_events(tab).sorted() == expected.sorted()
  }
}

// Logs a stamped event, tries every run of `count` steps, and then logs one more.
fn check_every_run(from: MatchTime, count: Int) {
  play(() => {
    tried = List.filled_by(count, _ => Step.all[each(0..Step.all.size)])
    check_times(open_empty_draft(), from, [Step.pick_kind, :log] + tried + [Step.pick_kind, :log])
  })
}

test "an event gets the time that was typed, or else the time when its kind was last picked" {
  set_time_limit(20m)
  check_every_run(MatchTime { seconds: 120 }, count: 3)
}

test "no event gets a time from a stopwatch that has run out" {
  set_time_limit(5m)
  check_every_run(MatchTime { seconds: 595 }, count: 2)
}
