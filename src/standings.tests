import test_tabs
import server/scenarios
import ../share/sample_events { event_at, numbered }
import ./main { play }
import ./people
import ./references
import ./testing/cast { id_of, joined, senior }
import ./testing/desk { busy_match, derby_events, handed_in, opened, shaky_log }
import ./testing/screens { scoreboard, table_rows }

with scenarios

test "a senior sees where each trainee stands, and opens a report" with test_tabs {
  play(() => {
    sue = senior("sue")
    tab = sue.open_tab("/matches/{busy_match(sue).0}")
    expect table_rows(tab, ".standings") == [
      "bo | Handed in Mar 1 | 83% | 0 | 1 | 0 | 0 | Waiting",
      "ann | Handed in Mar 1 | 30% | 1 | 2 | 4 | 0 | 1 note",
      "cy | Started Mar 1",
      "di | Not started",
    ]

    tab.click("bo")
    expect scoreboard(tab) == ["83%", "5", "0", "1", "0", "0", "On time"]
  })
}

test "the hardest events come first, and only locked logs count" with test_tabs {
  play(() => {
    sue = senior("sue")
    tab = sue.open_tab("/matches/{busy_match(sue).0}")
    tab.click("Hardest events")
    expect table_rows(tab, ".hardest") == [
      "5 Tackle | 8:20 | 0% | 0 | 2 | 0 | 0",
      "7 Corner | 1:15 | 50% | 1 | 0 | 0 | 0",
      "4 Foul | 2:30 | 50% | 0 | 1 | 0 | 0",
      "9 Shot | 0:30 | 100% | 0 | 0 | 0 | 0",
      "10 Shot | 4:59 | 100% | 0 | 0 | 0 | 0",
      "9 Goal | 7:00 | 100% | 0 | 0 | 0 | 0",
    ]
  })
}

test "an event that the senior entered twice shows up as one that nobody got" with test_tabs {
  play(() => {
    sue = senior("sue")
    id = opened(sue)
    sue.send(Server.references.add(id, numbered([event_at(420, :goal, 9)], from: 50)))
    handed_in(joined("ann"), id, derby_events())
    handed_in(joined("bo"), id, derby_events()[..5])
    expect table_rows(sue.open_tab("/matches/{id}?tab=events"), ".hardest") == [
      "9 Goal | 7:00 | 0% | 0 | 2 | 0 | 0",
      "5 Tackle | 8:20 | 50% | 0 | 1 | 0 | 0",
      "9 Shot | 0:30 | 100% | 0 | 0 | 0 | 0",
      "7 Corner | 1:15 | 100% | 0 | 0 | 0 | 0",
      "4 Foul | 2:30 | 100% | 0 | 0 | 0 | 0",
      "10 Shot | 4:59 | 100% | 0 | 0 | 0 | 0",
      "9 Goal | 7:00 | 100% | 0 | 0 | 0 | 0",
    ]
  })
}

test "a match that nobody has logged says so, and trainees can't see standings" with test_tabs {
  play(() => {
    sue = senior("sue")
    id = opened(sue)
    expect sue.open_tab("/matches/{id}?tab=events").is_visible("Nobody has handed in yet.")
    ann = joined("ann")
    handed_in(ann, id, shaky_log())
    expect ann.open_tab("/matches/{id}").is_visible("That's only for senior loggers.")
    expect ann.send(Server.standings.of_match(id)) fails e and e.kind is :forbidden
  })
}

test "a trainee who has left isn't waited for, but a log of theirs stays" with test_tabs {
  play(() => {
    (sue, ann, bo) = (senior("sue"), joined("ann"), joined("bo"))
    id = opened(sue)
    handed_in(ann, id, shaky_log())
    for leaver in [id_of(ann), id_of(bo)] { sue.send(Server.people.set_disabled(leaver, true)) }
    expect table_rows(sue.open_tab("/matches/{id}"), ".standings")
      == ["ann | Handed in Mar 1 | 30% | 1 | 2 | 4 | 0 | Waiting"]
  })
}
