import test_tabs { css }
import server/scenarios { TestClient, wait }
import ../share/sample_events { event_at, numbered }
import ./main { play }
import ./overview
import ./references
import ./reports
import ./standings
import ./testing/cast { id_of, joined, senior }
import ./testing/desk {
  busy_match, derby, derby_events, handed_in, opened, shaky_log, started, titled,
}
import ./testing/screens { scoreboard, table_rows }

with scenarios

// Ann does the derby, and then an older match in which she misses only the tackle. She leaves a
// third unfinished.
fn season(sue: TestClient) -> TestClient {
  older = opened(sue, titled("Opener"))
  (_, ann) = busy_match(sue)
  wait(1h)
  handed_in(ann, older, derby_events()[..5])
  started(ann, opened(sue), shaky_log())
  ann
}

test "a trainee's progress adds up their locked logs, in the order of handing in" with test_tabs {
  play(() => {
    tab = season(senior("sue")).open_tab("/")
    tab.click("Progress")
    expect scoreboard(tab) == ["50%", "8", "1", "3", "4", "0", "0.6 s late"]
    expect tab.texts(css(".trend :is(strong, a)")) == ["30%", "Derby", "83%", "Opener"]
    expect tab.is_visible("2 logs handed in. The kind with the most mistakes is Tackle.")
    expect tab.texts(css(".kind-bars li > :not(.tally-bar)")).join(" ")
      == "Goal 100% Shot 100% Cross 0% Corner 50% Tackle 0% Foul 33%"
  })
}

test "a senior compares the trainees, and opens one's progress" with test_tabs {
  play(() => {
    sue = senior("sue")
    _ = season(sue)
    tab = sue.open_tab("/progress")
    expect table_rows(tab, ".everyone")
      == ["ann | Tackle | 2 | 83% | 50%", "bo | Tackle | 1 | 83% | 83%"]
    tab.click("bo")
    expect scoreboard(tab)[0] == "83%"
  })
}

test "a newcomer has no score yet, and can't see anyone else's" with test_tabs {
  play(() => {
    (ann, ed) = (season(senior("sue")), joined("ed"))
    tab = ed.open_tab("/progress/{id_of(ed)}")
    expect tab.is_visible("0 logs handed in.") and scoreboard(tab).is_empty()
    expect ed.send(Server.progress.of_trainee(id_of(ann))) fails e and e.kind is :forbidden
    expect ed.send(Server.progress.of_everyone()) fails e and e.kind is :forbidden
  })
}

test "each match is marked against its own list, by its own tolerance, on every screen" {
  play(() => {
    (sue, ann, bo) = (senior("sue"), joined("ann"), joined("bo"))
    var lenient = derby()
    lenient.terms.tolerance = 4
    (first, second) = (opened(sue), opened(sue, lenient))
    sue.send(Server.references.add(second, numbered([event_at(360, :cross, 2)], from: 50)))
    handed_in(bo, second, derby_events())
    for id in [first, second] {
      handed_in(ann, id, shaky_log())
      wait(1m)
    }

    expected = [
      Tally { correct: 3, wrong_player: 1, missed: 2, extra: 4 },
      Tally { correct: 5, wrong_player: 1, missed: 1, extra: 2 },
    ]

    progress = ann.send(Server.progress.of_trainee(id_of(ann)))
    expect progress.results.map(it => it.tally) == expected
    expect progress.overall == Tally { correct: 8, wrong_player: 2, missed: 3, extra: 6 }
    :trainee(assignments) = ann.send(Server.overview.home()) else never
    expect assignments.reversed().filter_map(it => it.tally) == expected
    for i, id in [first, second] {
      expect marks.tally(sue.send(Server.reports.one(id, id_of(ann))).lines) == expected[i]
      standings = sue.send(Server.standings.of_match(id))
      expect standings.logs.first_where(it => it.name == "ann")?.tally == expected[i]
    }
  })
}

test "the keyboard can find out how the score is worked out, and each kind's counts"
    with test_tabs {
  play(() => {
    ann = season(senior("sue"))
    tab = ann.open_tab("/progress/{id_of(ann)}")
    var tips = List<Text>()
    for _ in 0..20 {
      tab.press("tab")
      wait(1s)
      tips.extend(tab.texts(css("[role=tooltip]")))
    }

    expect tips.has("Correct events, out of the lines that aren't excused")
    expect tips.has("2 missed, 2 extra")
  })
}

// Each of these repeats what's written beside it, in a table, or on the screen that it links to.
const told_elsewhere = ".scoreboard > .tally-bar, .score-bar *, .trend *, .marker, .flag"

test "no screen of marks has a tooltip that only a mouse can bring up" with test_tabs {
  play(() => {
    sue = senior("sue")
    (id, ann) = busy_match(sue)
    anns_id = id_of(ann)
    tabs = [
      ann.open_tab("/"),
      ann.open_tab("/progress/{anns_id}"),
      sue.open_tab("/progress"),
      sue.open_tab("/reports/{id}/{anns_id}"),
      sue.open_tab("/matches/{id}"),
      sue.open_tab("/matches/{id}?tab=events"),
    ]

    for tab in tabs {
      expect tab.count(css("main [data-tip]")) > 0
      expect tab.count(css("[data-tip]:not(a, button, input, [tabindex='0'], {told_elsewhere})"))
        == 0
    }
  })
}
