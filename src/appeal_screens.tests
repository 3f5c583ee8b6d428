// Appealing and ruling, as people do them on the page.
import test_tabs { BrowserTab, css }
import server/scenarios { TestClient, becomes_true, wait }
import ../share/sample_events { event_at }
import ./main { play }
import ./people
import ./testing/cast { senior }
import ./testing/lions {
  LionsLog, anns_log, card, kick, lions_events, log_by, swapped_tackles, turnover,
}
import ./testing/screens { open_report, scoreboard, table_rows }

with scenarios, test_tabs

fn opened_by(reader: TestClient, log: LionsLog) -> BrowserTab {
  open_report(reader, log.match_id, log.owner)
}

fn appeal_rows(tab: BrowserTab) -> List<Text> {
  wait(2s)
  table_rows(tab, ".appeals")
}

test "a trainee appeals two lines with one reason, and withdraws one" {
  play(() => {
    log = anns_log()
    tab = opened_by(log.owner, log)
    expect tab.count(css(".lines input")) == 4 and tab.is_disabled("Tick lines to appeal")
    expect not tab.is_visible("Appeals")
    tab.click("Pick Tackle by 6 at 1:00")
    tab.click("Pick Tackle by 7 at 1:01")
    tab.click("Appeal 2 lines")
    tab.type("Your reason", " ")
    tab.click("Send appeal")
    expect tab.is_visible("Give your reason, in up to 2,000 characters.")
    tab.type("Your reason", "They hit together.")
    tab.click("Send appeal")
    expect appeal_rows(tab) == [
      "Tackle Wrong player | 1:00 6 | 1:00 7 | They hit together. | Waiting | Withdraw",
      "Tackle Wrong player | 1:01 7 | 1:01 6 | They hit together. | Waiting | Withdraw",
    ]

    expect table_rows(tab, ".lines")[1..3] == [
      "Tackle | Wrong player | 1:00 6 | 1:00 7 | On time. Perhaps the Tackle by 7 at 1:01 | Waiting",
      "Tackle | Wrong player | 1:01 7 | 1:01 6 | On time. Perhaps the Tackle by 6 at 1:00 | Waiting",
    ]

    expect scoreboard(tab)[0] == "33%" and tab.count(css(".lines input")) == 2
    tab.click("Withdraw the appeal of Tackle by 6 at 1:00")
    expect appeal_rows(tab)
      == ["Tackle Wrong player | 1:01 7 | 1:01 6 | They hit together. | Waiting | Withdraw"]
    expect not tab.is_checked("Pick Tackle by 6 at 1:00")

    desk = opened_by(log.sam, log)
    expect appeal_rows(desk)
      == ["Tackle Wrong player | 1:01 7 | 1:01 6 | They hit together. | Waiting"]
    expect desk.count(css(".lines input")) == 0
  })
}

test "a tick stays with its line when the list is corrected, and a line that has gone is refused" {
  play(() => {
    log = anns_log()
    tab = opened_by(log.owner, log)
    tab.click("Pick Kick by 10 at 2:00")
    tab.click("Pick Turnover by 5 at 4:00")
    log.add_to_list(event_at(10, :penalty, 1))
    expect becomes_true(5s, () => scoreboard(tab)[0] == "28%")
    tab.click("Appeal 2 lines")
    expect tab.texts(css(".picked-lines li"))
      == ["Missed Kick by 10 at 2:00", "Extra Turnover by 5 at 4:00"]

    tab.type("Your reason", "A close call.")
    log.add_to_list(turnover)
    wait(2s)
    tab.click("Send appeal")
    expect tab.screen().contains("Your report has changed") and log.states().is_empty()
    tab.click("Cancel")
    expect tab.is_visible("Appeal 1 line")
  })
}

test "a lost reply doesn't appeal a second, identical line" {
  play(() => {
    log = log_by("bo", anns_log().match_id, lions_events + [card, card])
    tab = opened_by(log.owner, log)
    tab.click(css(".lines tr:last-child input"))
    tab.click("Appeal 1 line")
    tab.type("Your reason", "It was shown.")
    tab.set_network(:lost_reply(1))
    tab.click("Send appeal")
    wait(45s)
    expect appeal_rows(tab) == ["Card Extra | — | 5:00 3 | It was shown. | Waiting | Withdraw"]
    expect tab.is_disabled("Tick lines to appeal")
  })
}

test "an appeal whose line has gone says so, and offers nothing" {
  play(() => {
    log = anns_log()
    log.appeal([:extra(turnover)])
    log.add_to_list(turnover)
    for reader in [log.owner, log.sam] {
      tab = opened_by(reader, log)
      expect appeal_rows(tab)
        == ["Turnover Extra | — | 4:00 5 | I couldn't see. | No longer applies"]
      expect tab.count(css(".appeals :is(button, input)")) == 0
    }
  })
}

// ## Ruling

const reply_field = "Your reply, which a rejection needs"

test "a senior upholds all that's waiting at once, and the trainee sees the marks change" {
  play(() => {
    log = anns_log()
    log.appeal(swapped_tackles)
    wait(24h)
    (desk, tab) = (opened_by(log.sam, log), opened_by(log.owner, log))
    desk.click("Tick the 2 waiting")
    desk.click("Uphold 2 appeals")
    expect appeal_rows(tab) == [
      "Tackle Wrong player | 1:00 6 | 1:00 7 | I couldn't see. | Upheld | Admin · Mar 2, 2027, 9:00 AM",
      "Tackle Wrong player | 1:01 7 | 1:01 6 | I couldn't see. | Upheld | Admin · Mar 2, 2027, 9:00 AM",
    ]

    expect scoreboard(tab)[0] == "50%" and tab.count(css(".appeals :is(button, input)")) == 0
    expect not desk.is_visible(reply_field)
  })
}

test "a rejection needs a reply, and another senior's ruling stops the next press" {
  play(() => {
    (log, sue) = (anns_log(), senior("sue"))
    log.appeal([:missed(kick), :extra(turnover)])
    desk = opened_by(log.sam, log)
    desk.click("Rule on Kick by 10 at 2:00")
    desk.click("Rule on Turnover by 5 at 4:00")
    desk.click("Reject 2 appeals")
    expect desk.is_visible("A rejection needs a reply.")
    desk.type(reply_field, "It's in plain view.")
    desk.click("Reject 2 appeals")
    expect appeal_rows(desk)[0]
      .ends_with("| Rejected | It's in plain view. Admin · Mar 1, 2027, 9:00 AM")

    desk.click("Rule on Kick by 10 at 2:00")
    expect desk.value(reply_field) == ""
    desk.type(reply_field, "Still no.")
    log.rule(sue, log.report().appeals[..1], :uphold)
    expect appeal_rows(desk)[0].ends_with("| Upheld | sue · Mar 1, 2027, 9:00 AM")
    desk.click("Reject 1 appeal")
    wait(2s)
    expect log.states() == [some(:upheld), some(:rejected)]
    desk.click("Reject 1 appeal")
    expect appeal_rows(desk)[0].contains("| Rejected | Still no. Admin")
  })
}

test "if one of the ticked appeals is withdrawn, the next press rules on none of them" {
  play(() => {
    log = anns_log()
    log.appeal(swapped_tackles)
    desk = opened_by(log.sam, log)
    desk.click("Tick the 2 waiting")
    log.withdraw(log.report().appeals[0])
    wait(2s)
    desk.click("Uphold 1 appeal")
    wait(2s)
    expect log.states() == [some(:waiting)]
  })
}

test "a senior's own report lets them appeal and withdraw, but not rule" {
  play(() => {
    log = anns_log()
    log.appeal([:missed(kick)])
    log.sam.send(Server.people.set_role(log.owner_id, :senior))
    tab = opened_by(log.owner, log)
    expect tab.is_visible("Withdraw the appeal of Kick by 10 at 2:00")
    expect tab.is_visible("Pick Turnover by 5 at 4:00")
    expect tab.count(css(".appeals input")) == 0 and not tab.is_visible("Tick the 1 waiting")
  })
}

// ## The home screens

fn appealed_logs(desk: BrowserTab) -> Text {
  wait(2s)
  desk.texts(css(".appealed :is(a, small, .badge)")).join(", ")
}

test "the desk lists the logs whose appeals are waiting, by the oldest that still is" {
  play(() => {
    ann = anns_log()
    bo = log_by("bo", ann.match_id, [card])
    bo.appeal([:extra(card)])
    wait(1h)
    ann.appeal(swapped_tackles)
    wait(1h)
    bo.appeal([:missed(kick)])
    wait(61m)
    desk = ann.sam.open_tab("/")
    expect appealed_logs(desk)
      == "bo, Lions · 3 hours ago, 2 appeals, ann, Lions · 2 hours ago, 2 appeals"
    bo.add_to_list(card)
    expect appealed_logs(desk)
      == "ann, Lions · 2 hours ago, 2 appeals, bo, Lions · 1 hour ago, 1 appeal"
    bo.rule(bo.sam, bo.report().appeals[1..], :reject, "No.")
    ann.rule(ann.sam, ann.report().appeals, :uphold)
    expect appealed_logs(desk) == "" and not desk.is_visible("Waiting for a ruling")

    bo.take_back_from_list(card)
    expect appealed_logs(desk) == "bo, Lions · 3 hours ago, 1 appeal"
    desk.click(css(".appealed a"))
    expect desk.is_visible("Tick the 1 waiting")
  })
}

test "a trainee's card counts their appeals, apart from those that no longer apply" {
  play(() => {
    log = anns_log()
    log.excuse(swapped_tackles)
    log.appeal([:missed(kick), :extra(turnover)])
    log.rule(log.sam, log.report().appeals[3..], :reject, "No.")
    tab = log.owner.open_tab("/")
    expect tab.texts(css(".finished .badge"))
      == ["1 appeal waiting", "2 appeals upheld", "1 appeal rejected"]
    log.add_to_list(turnover)
    wait(2s)
    expect tab.texts(css(".finished .badge")) == ["1 appeal waiting", "2 appeals upheld"]
  })
}
