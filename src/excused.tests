// What appeals do to the marks, on every screen that shows them.
import calls { Edit }
import test_tabs { BrowserTab, css }
import server/scenarios { becomes_true, kill, start }
import ../share/marks { Tally }
import ../share/sample_events { event_at }
import ./main { play }
import ./matches
import ./overview
import ./progress
import ./references
import ./standings
import ./testing/cast { senior, spell_as }
import ./testing/desk { seen_match }
import ./testing/lions {
  LionsLog, anns_log, card, kick, lions_events, log_by, swapped_tackles, turnover,
}
import ./testing/screens { open_report, scoreboard, table_rows }

with scenarios

// Checks the counts that are sent to the report, the home screen, progress and the match's table.
fn check_marks(log: LionsLog, expected: Tally, score: Int?) {
  expect marks.tally(log.report().lines) == expected and expected.score() == score
  :trainee([assignment]) = log.owner.send(Server.overview.home()) else never
  expect assignment.tally == expected
  own = log.owner.send(Server.progress.of_trainee(log.owner_id))
  expect own.overall == expected and own.results.map(it => it.tally) == [expected]
  logs = log.sam.send(Server.standings.of_match(log.match_id)).logs
  expect logs.first_where(it => it.trainee_id == log.owner_id)?.tally == expected
}

test "an appeal changes the marks only once it's upheld, and a restart changes nothing" {
  play(() => {
    log = anns_log()
    log.appeal(swapped_tackles)
    check_marks(log, Tally { correct: 2, wrong_player: 2, missed: 1, extra: 1 }, 33)
    log.rule(log.sam, log.report().appeals, :uphold)
    before = log.report()
    kill()
    start([])
    expect log.report() == before
    check_marks(log, Tally { correct: 2, missed: 1, extra: 1, excused: 2 }, 50)
  })
}

test "excused lines show in the counts, the bars, the timelines and the filter" with test_tabs {
  play(() => {
    log = anns_log()
    log.excuse(swapped_tackles)
    tab = open_report(log.owner, log.match_id, log.owner)
    expect scoreboard(tab) == ["50%", "2", "0", "1", "1", "2", "On time"]
    expect tab.attribute(css(".scoreboard .tally-bar"), "aria-label")
      == "2 correct, 1 missed, 1 extra, 2 excused"
    expect tab.texts(css(".kind-bars li > :not(.tally-bar)")).join(" ")
      == "Tackle — Carry 100% Kick 0% Lineout 100% Turnover 0%"
    expect tab.texts(css(".marker.excused text")).join(" ") == "TK 6 TK 7 TK 7 TK 6"
    expect tab.count(css(".pair.excused")) == 2
    tab.click(css("section > header button", text: "Result"))
    tab.click(css("label", showing: "Excused"))
    expect table_rows(tab, ".lines") == [
      "Tackle | Excused | 1:00 6 | 1:00 7 | On time. Perhaps the Tackle by 7 at 1:01 | Upheld",
      "Tackle | Excused | 1:01 7 | 1:01 6 | On time. Perhaps the Tackle by 6 at 1:00 | Upheld",
    ]

    tab.visit("/")
    expect tab.texts(css(".finished strong")) == ["50%"]
    tab.click("Progress")
    expect scoreboard(tab) == ["50%", "2", "0", "1", "1", "2", "On time"]
    expect table_rows(log.sam.open_tab("/matches/{log.match_id}"), ".standings")
      == ["ann | Handed in Mar 1 | 50% | 0 | 1 | 1 | 2 | Waiting"]
  })
}

// Each part of a bar, as its outcome and its share.
fn parts_of(tab: BrowserTab, bar: Str) -> Text {
  List
    .filled_by(tab.count(css("{bar} > *")), i => {
      part = css("{bar} > :nth-child({i + 1})")
      style = tab.attribute(part, "style") else ""
      "{tab.attribute(part, "class") else ""} {style.replace("flex-grow: ", "").replace(";", "")}"
    })
    .join(", ")
}

test "every bar leaves out excused lines unless it has no others, and its tooltip keeps them"
    with test_tabs {
  play(() => {
    log = anns_log()
    log.excuse(swapped_tackles)
    (report, progress_path) = ("/reports/{log.match_id}/{log.owner_id}", "/progress/{log.owner_id}")
    for (reader, path, place) in [
      (log.owner, copy report, ".scoreboard"),
      (log.owner, "/", ".finished"),
      (log.owner, copy progress_path, ".scoreboard"),
      (log.owner, copy progress_path, ".trend"),
      (log.sam, "/matches/{log.match_id}", ".standings"),
      (log.sam, "/progress", ".everyone"),
    ] {
      (tab, bar) = (reader.open_tab(path), "{place} .tally-bar")
      expect parts_of(tab, bar) == "correct 2, missed 1, extra 1"
      expect tab.attribute(css(bar), "data-tip") == "2 correct, 1 missed, 1 extra, 2 excused"
    }

    for path in [report, progress_path] {
      tab = log.owner.open_tab(path)
      expect tab.texts(css(".kind-bars li:first-child > :not(.tally-bar)")) == ["Tackle", "—"]
      expect parts_of(tab, ".kind-bars li:first-child .tally-bar") == "excused 2"
    }

    _ = log_by("bo", log.match_id, lions_events)
    events = log.sam.open_tab("/matches/{log.match_id}?tab=events")
    expect table_rows(events, ".hardest")[2] == "6 Tackle | 1:00 | 100% | 0 | 0 | 1 | 0"
    expect parts_of(events, ".hardest tr:nth-child(3) .tally-bar") == "correct 1"
  })
}

test "“Mistakes only” hides the correct and excused lines, on the timelines alone" with test_tabs {
  play(() => {
    log = anns_log()
    log.appeal(swapped_tackles)
    tab = open_report(log.owner, log.match_id, log.owner)
    expect not tab.is_checked("Mistakes only") and tab.count(css(".marker")) == 10
    tab.click("Mistakes only")
    expect tab.texts(css(".marker text")).join(" ") == "TK 6 TK 7 KI 10 TK 7 TK 6 TO 5"
    log.rule(log.sam, log.report().appeals, :uphold)
    expect becomes_true(5s, () => tab.texts(css(".marker text")).join(" ") == "KI 10 TO 5")
    expect tab.count(css(".pair")) == 0 and table_rows(tab, ".lines").size == 6
    tab.click("Mistakes only")
    expect tab.count(css(".marker")) == 10
  })
}

test "an excused pair still counts in the average timing" with test_tabs {
  play(() => {
    log = log_by("bo", anns_log().match_id, [event_at(33, :carry, 18), kick])
    log.excuse([log.report().lines[0].line])
    for path in ["/reports/{log.match_id}/{log.owner_id}", "/progress/{log.owner_id}"] {
      expect scoreboard(log.owner.open_tab(path)) == ["25%", "1", "0", "3", "0", "1", "1.5 s late"]
    }
  })
}

test "the marks follow the latest ruling, through a change of role and the match's closing" {
  play(() => {
    (log, sue) = (anns_log(), senior("sue"))
    as_handed_in = Tally { correct: 2, wrong_player: 2, missed: 1, extra: 1 }
    log.appeal([:missed(kick)])
    log.rule(log.sam, log.report().appeals, :reject, "It's in plain view.")
    check_marks(log, as_handed_in, 33)
    log.rule(sue, log.report().appeals, :uphold)
    spell_as(:senior, log.owner)
    log.sam.send(Server.matches.close(seen_match(log.sam, log.match_id)))
    check_marks(log, Tally { ..as_handed_in, missed: 0, excused: 1 }, 40)
    log.rule(log.sam, log.report().appeals, :reject, "Look again.")
    check_marks(log, as_handed_in, 33)
  })
}

test "an upheld appeal excuses its line only while the corrected list gives that very line" {
  play(() => {
    log = anns_log()
    log.excuse([:missed(kick), :extra(turnover)])
    check_marks(log, Tally { correct: 2, wrong_player: 2, excused: 2 }, 50)
    log.add_to_list(turnover)
    expect log.states() == [some(:upheld), none]
    check_marks(log, Tally { correct: 3, wrong_player: 2, excused: 1 }, 60)

    later_kick = event_at(121, :kick, 10)
    _ = log.sam.send(Server.references.change(log.match_id, 4, Edit.of(kick, later_kick)))
    check_marks(log, Tally { correct: 3, wrong_player: 2, missed: 1 }, 50)
    log.appeal([:missed(later_kick)])
    expect log.states() == [none, none, some(:waiting)]

    log.take_back_from_list(turnover)
    expect log.states() == [none, some(:upheld), some(:waiting)]
    check_marks(log, Tally { correct: 2, wrong_player: 2, missed: 1, excused: 1 }, 40)
  })
}

test "identical lines each need an appeal, and the oldest applies when one line is left" {
  play(() => {
    log = log_by("bo", anns_log().match_id, lions_events + [card, card])
    check_marks(log, Tally { correct: 5, extra: 2 }, 71)
    log.excuse([:extra(card)])
    log.appeal([:extra(card)])
    log.rule(log.sam, log.report().appeals[1..], :reject, "It was shown only once.")
    check_marks(log, Tally { correct: 5, extra: 1, excused: 1 }, 83)
    log.add_to_list(card)
    check_marks(log, Tally { correct: 6, excused: 1 }, 100)
    expect log.states() == [some(:upheld), none]
  })
}

test "the hardest events go by the mistakes that stand, and then by time" with test_tabs {
  play(() => {
    log = anns_log()
    bo = log_by("bo", log.match_id, lions_events[1..])
    expect log.sam.send(Server.standings.of_match(log.match_id)).events.map(it => it.event)
      == lions_events
    log.excuse(swapped_tackles)
    expect table_rows(log.sam.open_tab("/matches/{log.match_id}?tab=events"), ".hardest") == [
      "8 Carry | 0:30 | 50% | 0 | 1 | 0 | 0",
      "10 Kick | 2:00 | 50% | 0 | 1 | 0 | 0",
      "6 Tackle | 1:00 | 100% | 0 | 0 | 1 | 0",
      "7 Tackle | 1:01 | 100% | 0 | 0 | 1 | 0",
      "2 Lineout | 3:00 | 100% | 0 | 0 | 0 | 0",
    ]

    check_marks(bo, Tally { correct: 4, missed: 1 }, 80)
  })
}

test "a log that's all excused has a dash for its score, and excuses nobody else" with test_tabs {
  play(() => {
    ann = anns_log()
    log = log_by("cy", ann.match_id, [card])
    check_marks(log, Tally { missed: 5, extra: 1 }, 0)
    log.excuse(log.report().lines.map(it => it.line))
    check_marks(log, Tally { excused: 6 }, none)
    tab = open_report(log.owner, log.match_id, log.owner)
    expect scoreboard(tab) == ["—", "0", "0", "0", "0", "6", "—"]
    tab.visit("/")
    expect tab.texts(css(".finished strong")) == ["—"]
    tab.click("Progress")
    expect scoreboard(tab)[0] == "—" and tab.texts(css(".trend strong")) == ["—"]
    expect tab.is_visible("1 log handed in.")

    // Ann missed the same kick.
    expect table_rows(log.sam.open_tab("/matches/{log.match_id}"), ".standings") == [
      "ann | Handed in Mar 1 | 33% | 2 | 1 | 1 | 0 | Waiting",
      "cy | Handed in Mar 1 | — | 0 | 0 | 0 | 6 | Waiting",
    ]

    expect table_rows(log.sam.open_tab("/progress"), ".everyone")
      == ["ann | Tackle | 1 | 33% | 33%", "cy | 1 | — | —"]
  })
}
