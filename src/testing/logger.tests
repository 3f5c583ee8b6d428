// What a logger does at the workbench, and what they see there.
import test_tabs { BrowserTab, css }
import server/scenarios { becomes_true, wait }
import ../matches { Details }
import ./cast { joined, senior }
import ./desk { derby, drafted }
import ./lions { lions, opened_lions }

// ## Opening an empty list

pub fn open_empty_draft(details: Details = derby()) -> BrowserTab {
  sue = senior("sue")
  sue.open_tab("/matches/{drafted(sue, details, events: [])}")
}

pub type Logger = trainee | senior

// Opens an empty list of Lions: a log that has just been started, or a senior's draft.
pub fn open_lions(logger: Logger = :trainee) -> BrowserTab {
  if logger is :senior { return open_empty_draft(lions()) }
  tab = joined("ann").open_tab("/log/{opened_lions(senior("sue"))}")
  tab.click("Start my log")
  tab
}

// ## Logging

// Presses each of the keys, as in "t 6 enter", wherever the focus is.
pub fn press_keys(tab: BrowserTab, keys: Str) {
  for key in keys.words() { tab.press(key) }
}

pub fn log_by_pad(tab: BrowserTab, time: Str, kind: Str, shirt: Str) {
  tab.type("Clock", time)
  tab.click(kind)
  tab.type("Shirt", shirt)
  tab.click("Log it")
}

// Logs a shot by 9 at 1:00 in an outage that lasts until the page has given up.
pub fn log_in_outage(tab: BrowserTab) {
  tab.set_network(:offline)
  log_by_pad(tab, "1:00", "Shot", "9")
  wait(2m)
  tab.set_network(:ok)
  expect becomes_true(1m, () => tab.has_text(css(".alert.danger"), "couldn't be saved"))
}

// Each row of the list of events, as in "0:30 Shot 9".
pub fn listed_events(tab: BrowserTab) -> List<Text> {
  tab.texts(css(".entries :is(.clock, .kind-name, .shirt)")).chunks(3).map(parts => parts.join(" "))
}

// ## The stopwatch

pub fn start_at(tab: BrowserTab, time: Str) {
  tab.type("Stopwatch", time)
  tab.click("Start")
}

pub fn is_running(tab: BrowserTab) -> Bool { tab.is_visible("Pause") }

// The stopwatch has been paused at 1:01, and `time` has just been typed over that.
pub fn open_retyped(time: Str) -> BrowserTab {
  tab = open_lions()
  tab.click("Start")
  wait(61s)
  tab.click("Pause")
  tab.type("Stopwatch", time)
  tab
}

// ## Correcting the list

pub type Correction =
  | remove
  | undo
  | save_edit
  | cancel_edit
  | escape_edit
  | add_paste
  | cancel_paste
  | keep_logging

// Makes a correction to a list that has a carry by 9 at 0:30. Returns the rows that take its place.
pub fn correct(tab: BrowserTab, correction: Correction) -> List<Text> {
  match correction {
    :remove | :undo => {
      tab.click("Remove Carry by 9 at 0:30")
      if correction is :remove { return [] }
      tab.click("Undo")
    }
    :save_edit | :cancel_edit | :escape_edit => {
      tab.click("Edit Carry by 9 at 0:30")
      tab.type("Shirt number", "8")
      if correction is :save_edit {
        tab.click("Save")
        return ["0:30 Carry 8"]
      }

      if correction is :cancel_edit { tab.click("Cancel") } else { tab.press("escape") }
    }
    :add_paste | :cancel_paste => {
      tab.click("Paste a list")
      tab.type("Events, one to a line", "0:20 kick 5")
      if correction is :add_paste {
        tab.click("Add 1 event")
        return ["0:30 Carry 9", "0:20 Kick 5"]
      }

      tab.click("Cancel")
    }
    :keep_logging => {
      tab.click("Hand in")
      tab.click("Keep logging")
    }
  }

  ["0:30 Carry 9"]
}
