import test_tabs { css }
import server/scenarios { wait }
import ./main { play }
import ./matches
import ./testing/cast { senior }
import ./testing/desk {
  busy_match, drafted, handed_in, opened, seen_match, shaky_log, started, titled,
}
import ./testing/screens { scoreboard }

with scenarios

test "the desk counts each match's logs, and lists those that wait for advice" with test_tabs {
  play(() => {
    sue = senior("sue")
    (_, ann) = busy_match(sue)
    wait(1h)
    handed_in(ann, opened(sue, titled("Replay")), shaky_log())
    _ = drafted(sue, titled("Final"))
    tab = sue.open_tab("/")
    expect tab.texts(css(".match-card :is(a, .badge, dd)")).join(" ")
      == "Final Draft 6 Replay Open 6 0 1 Derby Open 6 1 2"
    expect tab.texts(css(".waiting :is(a, small)"))
      == ["bo", "Derby · 1 hour ago", "ann", "Replay · now"]
    tab.click("bo")
    expect scoreboard(tab)[0] == "83%"
  })
}

test "a trainee sees what's left to log, most urgent first, and how they did" with test_tabs {
  play(() => {
    sue = senior("sue")
    (_, ann) = busy_match(sue)
    _ = (opened(sue, titled("Soon", "2027-03-01")), opened(sue, titled("Later", "2027-03-09")))
    (begun, missed) = (opened(sue, titled("Begun")), opened(sue, titled("Missed")))
    started(ann, begun, [])
    for id in [begun, missed] { sue.send(Server.matches.close(seen_match(sue, id))) }
    _ = drafted(sue, titled("Draft"))
    wait(24h)

    tab = ann.open_tab("/")
    expect tab.texts(css(".to-log :is(a, .badge, .button)"))
      == ["Soon", "Overdue", "Begin", "Later", "Begin", "Begun", "Carry on"]
    expect tab.texts(css(".finished :is(a, .badge, strong)"))
      == ["Derby", "1 note of advice", "30%"]
    expect not tab.is_visible("New match") and not tab.is_visible("People")
    tab.click("Derby")
    expect scoreboard(tab)[0] == "30%"
  })
}
