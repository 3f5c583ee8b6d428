// "Uphold all", as seniors do it on the page.
import test_tabs { BrowserTab, css }
import server/scenarios { TestClient, becomes_true, kill, start, wait }
import ../share/marks { Line }
import ../share/sample_events { event_at }
import ./appeals
import ./main { play }
import ./matches
import ./people
import ./testing/cast { senior }
import ./testing/desk { seen_match }
import ./testing/lions {
  Class, anns_log, cys_kick, kick, lions_class, lions_events, log_by, turnover, two_appeals,
}
import ./testing/screens { open_report, table_rows }

with scenarios, test_tabs

const kick_button = "Uphold all appeals of the Kick by 10 at 2:00"
const reply_field = "Your reply, if any"

fn hardest_events(reader: TestClient, class: Class) -> BrowserTab {
  reader.open_tab("/matches/{class.ann.match_id}?tab=events")
}

fn kick_dialog(reader: TestClient, class: Class) -> BrowserTab {
  tab = hardest_events(reader, class)
  tab.click(kick_button)
  tab
}

fn event_rows(tab: BrowserTab) -> List<Text> {
  wait(2s)
  table_rows(tab, ".hardest")
}

fn listed_names(tab: BrowserTab) -> List<Text> {
  wait(2s)
  tab.texts(css(".listed-appeals strong"))
}

test "a senior upholds a row's three appeals with one reply, and a restart changes nothing" {
  play(() => {
    class = lions_class()
    Class { ann, bo, cy, .. } = class
    for (log, line, reason) in [
      (cy, cys_kick, "Only his back showed."),
      (ann, Line.missed(kick), "It was in a replay."),
      (bo, Line.missed(kick), "I saw the crowd."),
      (ann, Line.extra(turnover), "He stole it."),
    ] {
      log.owner.send(Server.appeals.make(log.match_id, log.owner_id, [line], reason))
    }

    tab = hardest_events(ann.sam, class)
    expect event_rows(tab)[0] == "10 Kick | 2:00 | 0% | 1 | 3 | 0 | 3 | Uphold all"
    expect tab.count(css(".hardest td button")) == 1
    tab.click(kick_button)
    expect tab.texts(css(".listed-appeals :is(.row > *, p)")).chunks(3).map(it => it.join(" | "))
      == [
        "cy | Logged 2:01 9 | Only his back showed.",
        "ann | Logged nothing | It was in a replay.",
        "bo | Logged nothing | I saw the crowd.",
      ]

    tab.type(reply_field, "Off camera.")
    tab.click("Uphold 3 appeals")
    expect tab.is_visible("3 appeals were upheld.") and not tab.is_visible(reply_field)
    for _ in 0..2 {
      expect event_rows(tab) == [
        "6 Tackle | 1:00 | 75% | 1 | 0 | 0 | 0",
        "7 Tackle | 1:01 | 75% | 1 | 0 | 0 | 0",
        "10 Kick | 2:00 | 0% | 0 | 1 | 3 | 0",
        "8 Carry | 0:30 | 100% | 0 | 0 | 0 | 0",
        "2 Lineout | 3:00 | 100% | 0 | 0 | 0 | 0",
      ]

      expect class.scores() == [40, 100, 100, 80]
      for log in [ann, bo, cy] {
        expect table_rows(open_report(log.owner, log.match_id, log.owner), ".appeals")[0]
          .contains("| Upheld | Off camera. Admin ·")
      }

      expect ann.sam.open_tab("/").texts(css(".appealed :is(a, .badge)")) == ["ann", "1 appeal"]
      kill()
      start([])
      tab.reload()
    }
  })
}

test "in a closed match it leaves a rejected appeal, and its own ruling can be changed" {
  play(() => {
    (class, sue) = (two_appeals(), senior("sue"))
    Class { ann, bo, .. } = class
    bo.rule(sue, bo.report().appeals, :reject, "It's in plain view.")
    rejected = bo.report().appeals
    ann.sam.send(Server.matches.close(seen_match(ann.sam, ann.match_id)))
    expect class.waiting() == [(kick, 1)]
    kick_dialog(ann.sam, class).click("Uphold 1 appeal")
    expect class.scores() == [40, 80, 80, 80] and bo.report().appeals == rejected
    expect ann.report().appeals[0].ruling is some(ruling) and ruling.reply is none

    report = open_report(sue, ann.match_id, ann.owner)
    report.click("Rule on Kick by 10 at 2:00")
    report.type("Your reply, which a rejection needs", "It's in plain view.")
    report.click("Reject 1 appeal")
    expect class.scores() == [33, 80, 80, 80]
  })
}

test "after a ruling or a withdrawal, the dialog says why, keeps the reply and lists what's left" {
  play(() => {
    class = two_appeals()
    Class { ann, bo, .. } = class
    tab = kick_dialog(ann.sam, class)
    tab.type(reply_field, "Off camera.")
    why = each("ruled on", "withdrawn")
    if why == "withdrawn" {
      bo.withdraw(bo.report().appeals[0])
    } else {
      bo.rule(senior("sue"), bo.report().appeals, :reject, "No.")
    }

    expect listed_names(tab) == ["ann", "bo"]
    tab.click("Uphold 2 appeals")
    expect listed_names(tab) == ["ann"] and ann.states() == [some(:waiting)]
    expect tab.texts(css("dialog .form-error"))
      == ["None was upheld, because bo's appeal has been {why}."]
    expect tab.value(reply_field) == "Off camera."
    tab.click("Uphold 1 appeal")
    expect class.scores() == [40, 80, 80, 80]
    expect ann.report().appeals[0].ruling?.reply == "Off camera."
  })
}

test "an appeal that's made while the dialog is open stays waiting, and refuses nothing" {
  play(() => {
    class = lions_class()
    class.ann.appeal([:missed(kick)])
    tab = kick_dialog(class.ann.sam, class)
    tab.type(reply_field, "Off camera.")
    class.cy.appeal([cys_kick])
    expect listed_names(tab) == ["ann"]
    tab.click("Uphold 1 appeal")
    expect tab.is_visible("1 appeal was upheld.") and class.scores() == [40, 80, 80, 80]
    expect event_rows(tab)[0] == "10 Kick | 2:00 | 0% | 1 | 2 | 1 | 1 | Uphold all"
    tab.click(kick_button)
    expect listed_names(tab) == ["cy"] and tab.value(reply_field) == ""
  })
}

test "if the event is moved, the dialog outlasts its row and is refused" {
  play(() => {
    (class, later_kick) = (two_appeals(), event_at(121, :kick, 10))
    tab = kick_dialog(class.ann.sam, class)
    class.move_kick(kick, later_kick)
    expect listed_names(tab) == ["ann", "bo"]
    tab.click("Uphold 2 appeals")
    expect listed_names(tab).is_empty() and tab.screen().contains("ann's appeal no longer applies")
    expect tab.is_visible("No appeals are waiting on this event now.")
    expect tab.is_disabled("Uphold 0 appeals")
    tab.click("Cancel")
    expect event_rows(tab).all(it => it.ends_with("| 0 | 0"))
    class.move_kick(later_kick, kick)
    expect event_rows(tab)[0] == "10 Kick | 2:00 | 0% | 1 | 3 | 0 | 2 | Uphold all"
  })
}

test "of an event's two rows, only the one that was pressed is upheld" {
  play(() => {
    class = lions_class()
    class.bo.add_to_list(kick)
    expect class.scores()[1] == 66
    class.bo.appeal([:missed(kick), :missed(kick)])
    expect class.waiting() == [(kick, 1), (kick, 1)]
    (tab, row) = (hardest_events(class.bo.sam, class), each(0, 1))
    tab.click(css(".hardest tr:nth-child({row + 1}) td button"))
    tab.click("Uphold 1 appeal")
    expect class.bo.states()[row] == :upheld and class.bo.states()[1 - row] == :waiting
    expect class.scores()[1] == 80 and class.waiting() == [(kick, 1)]
  })
}

test "leaving out the first of two close tackles takes an appeal in each of their rows" {
  play(() => {
    (by_six, by_seven) = (lions_events[1], lions_events[2])
    cy = log_by("cy", anns_log().match_id, lions_events.filter(it => it != by_six))
    expect cy.score() == 60
    cy.appeal([:paired(by_six, by_seven), :missed(by_seven)])
    tab = cy.sam.open_tab("/matches/{cy.match_id}?tab=events")
    tab.click("Uphold all appeals of the Tackle by 6 at 1:00")
    tab.click("Uphold 1 appeal")
    expect tab.is_visible("1 appeal was upheld.")
    expect cy.score() == 75 and cy.states() == [some(:upheld), some(:waiting)]
    tab.click("Uphold all appeals of the Tackle by 7 at 1:01")
    tab.click("Uphold 1 appeal")
    expect cy.score() == 100
  })
}

test "a reply that's too long is refused, and a lost answer doesn't refuse the next" {
  play(() => {
    class = two_appeals()
    tab = kick_dialog(class.ann.sam, class)
    tab.type(reply_field, "é".repeat(2_001))
    tab.click("Uphold 2 appeals")
    expect tab.is_visible("Write your reply, in up to 2,000 characters.")
    expect class.waiting() == [(kick, 2)]

    tab.type(reply_field, "é".repeat(2_000))
    tab.set_network(:lost_reply(1))
    tab.click("Uphold 2 appeals")
    expect becomes_true(45s, () => tab.is_visible("2 appeals were upheld."))
    expect class.bo.report().appeals[0].ruling_count == 1
  })
}

test "a senior's own appeal is counted and listed, but is left for another senior" {
  play(() => {
    class = two_appeals()
    Class { ann, bo, .. } = class
    ann.sam.send(Server.people.set_role(ann.owner_id, :senior))
    tab = kick_dialog(ann.owner, class)
    expect listed_names(tab) == ["ann", "bo"]
    expect tab.texts(css(".listed-appeals li:has(small) strong")) == ["ann"]
    tab.click("Uphold 1 appeal")
    expect ann.states() == [some(:waiting)] and bo.states() == [some(:upheld)]
    tab.click(kick_button)
    expect tab.is_visible("This is your own, so it stays waiting for another senior.")
    expect tab.is_disabled("Uphold 0 appeals")
  })
}
