import test_tabs { BrowserTab, css }
import time
import server/scenarios { becomes_true, wait }
import ../share/sample_events { event_at, numbered }
import ./main { play }
import ./matches { Details }
import ./references
import ./testing/cast { id_of, joined, senior }
import ./testing/desk { derby, handed_in, opened, shaky_log, started }
import ./testing/screens { open_report, scoreboard, table_rows }

with scenarios

test "the trainee and a senior are shown the marks that were worked out by hand" with test_tabs {
  play(() => {
    (sue, ann) = (senior("sue"), joined("ann"))
    id = opened(sue)
    handed_in(ann, id, shaky_log())
    tab = open_report(if each(true, false) { ann } else { sue }, id, ann)
    expect scoreboard(tab) == ["30%", "3", "1", "2", "4", "0", "1.3 s late"]
    expect table_rows(tab, ".lines") == [
      "Shot | Correct | 0:30 9 | 0:32 9 | 2 s late",
      "Corner | Wrong player | 1:15 7 | 1:14 17 | 1 s early",
      "Foul | Missed | 2:30 4 | — | Perhaps logged as Tackle",
      "Tackle | Extra | — | 2:31 4 | Perhaps the Foul at 2:30",
      "Shot | Correct | 4:59 10 | 5:02 10 | 3 s late",
      "Cross | Extra | — | 6:00 2",
      "Goal | Correct | 7:00 9 | 7:01 9 | 1 s late",
      "Tackle | Missed | 8:20 5 | — | Perhaps logged 4 s late",
      "Tackle | Extra | — | 8:24 5 | Perhaps the Tackle at 8:20",
      "Foul | Extra | — | 10:00 3",
    ]

    expect tab.texts(css(".kind-bars li > :not(.tally-bar)")).join(" ")
      == "Goal 100% Shot 100% Cross 0% Corner 0% Tackle 0% Foul 0%"
    expect tab.attribute(css(".scoreboard .tally-bar"), "aria-label")
      == "3 correct, 1 wrong player, 2 missed, 4 extra"
    expect tab.attribute(css(".scoreboard .tally-bar .missed"), "style") is some(style)
      and style.contains("flex-grow: 2")
  })
}

test "a log is marked by its own match's tolerance" with test_tabs {
  play(() => {
    var lenient = derby()
    lenient.terms.tolerance = 4
    (id, ann) = (opened(senior("sue"), lenient), joined("ann"))
    handed_in(ann, id, shaky_log())
    expect scoreboard(open_report(ann, id, ann)) == ["44%", "4", "1", "1", "3", "0", "1.8 s late"]
  })
}

test "there's no report before the hand-in, and never one for another trainee" {
  play(() => {
    (sue, ann, bo) = (senior("sue"), joined("ann"), joined("bo"))
    id = opened(sue)
    started(ann, id, shaky_log())
    handed_in(bo, id, shaky_log())
    for reader in [copy ann, sue] {
      expect reader.send(Server.reports.one(id, id_of(ann))) fails e
        and e.message.contains("until the log has been handed in")
    }

    expect ann.send(Server.reports.one(id, id_of(bo))) fails e and e.kind is :forbidden
    handed_in(ann, id, shaky_log())
    expect ann.send(Server.reports.one(id, id_of(bo))) fails e and e.kind is :forbidden
  })
}

test "a correction marks a log again, and is mentioned only if it came later" with test_tabs {
  play(() => {
    (sue, ann) = (senior("sue"), joined("ann"))
    id = opened(sue)
    sue.send(Server.references.add(id, numbered([event_at(360, :cross, 2)], from: 50)))
    wait(1m)
    handed_in(ann, id, shaky_log())
    tab = open_report(ann, id, ann)
    expect scoreboard(tab)[0] == "40%" and tab.count(css(".alert")) == 0

    sue.send(Server.references.add(id, numbered([event_at(600, :foul, 3)], from: 51)))
    expect becomes_true(5s, () => scoreboard(tab)[0] == "50%")
    expect tab.has_text(css(".alert"), "after this log was handed in")
  })
}

test "a log is late only once its due date is over" with test_tabs {
  play(() => {
    sue = senior("sue")
    id = opened(sue, Details { ..derby(), due: time.Date.parse("2027-03-01") })
    (delay, is_late) = each((14h, false), (16h, true))
    wait(delay)
    ann = joined("ann")
    handed_in(ann, id, shaky_log())
    expect open_report(ann, id, ann).is_visible("Late") == is_late
    expect sue.open_tab("/matches/{id}").has_text(css(".standings"), ", late") == is_late
  })
}

// Where an attribute puts an element across its stave, in seconds from the stave's start. A stave
// of five minutes has room for three seconds more at each end.
fn seconds_across(tab: BrowserTab, selector: Str, attribute: Str) -> Int? {
  percent = try (try tab.attribute(css(selector), attribute)).replace("%", "").to_float()
  (percent * 306.0 / 100.0 - 3.0).round().to_int()
}

test "both timelines show each event at its time, with the pairs joined" with test_tabs {
  play(() => {
    (id, ann) = (opened(senior("sue")), joined("ann"))
    handed_in(ann, id, shaky_log())
    tab = open_report(ann, id, ann)
    expect tab.texts(css(".reference-lane text")).join(" ") == "SH 9 CO 7 FL 4 SH 10 GL 9 TK 5"
    expect tab.texts(css(".logged-lane text")).join(" ")
      == "SH 9 CO 17 TK 4 SH 10 CR 2 GL 9 TK 5 FL 3"
    expect tab.texts(css(".reference-lane .missed .code")) == ["FL", "TK"]
    expect tab.texts(css(".logged-lane .extra .code")) == ["TK", "CR", "TK", "FL"]
    expect tab.count(css(".pair.correct")) == 3

    expect seconds_across(tab, ".pair.wrong_player", "x1") == 75
    expect seconds_across(tab, ".pair.wrong_player", "x2") == 74
    expect seconds_across(tab, ".logged-lane .marker.wrong_player", "x") == 74
    expect seconds_across(tab, ".stave:last-child .marker.missed", "x") == 500 - 300

    // From the top: the reference event, the two ends of the pair's line, and the entry.
    heights = [
      (".reference-lane .marker.wrong_player", "y"),
      (".pair.wrong_player", "y1"),
      (".pair.wrong_player", "y2"),
      (".logged-lane .marker.wrong_player", "y"),
    ].filter_map(((selector, name)) => tab.attribute(css(selector), name)?.to_int())
    expect heights == [36, 62, 92, 118]

    expect tab.count(css(".stave")) == 2
    tab.click("2 min")
    expect tab.count(css(".stave")) == 5 and tab.count(css(".marker")) == 6 + 8
  })
}

test "the lines can be narrowed to the misses, which keep their remarks" with test_tabs {
  play(() => {
    (id, ann) = (opened(senior("sue")), joined("ann"))
    handed_in(ann, id, shaky_log())
    tab = open_report(ann, id, ann)
    tab.click(css("section > header button", text: "Result"))
    tab.click(css("label", showing: "Missed"))
    expect table_rows(tab, ".lines") == [
      "Foul | Missed | 2:30 4 | — | Perhaps logged as Tackle",
      "Tackle | Missed | 8:20 5 | — | Perhaps logged 4 s late",
    ]
  })
}
