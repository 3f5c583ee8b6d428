import test_tabs { css }
import server/scenarios { becomes_true, wait }
import ./main { play }
import ./testing/cast { id_of, joined, senior }
import ./testing/desk { handed_in, opened, shaky_log, started }
import ./testing/screens { click_beside_dialog, open_report }

with scenarios

test "a senior gives, edits and removes advice, and the trainee sees it arrive" with test_tabs {
  play(() => {
    (sue, ann) = (senior("sue"), joined("ann"))
    id = opened(sue)
    handed_in(ann, id, shaky_log())
    (desk, trainee) = (open_report(sue, id, ann), open_report(ann, id, ann))
    expect trainee.texts(css("header > .no-advice")) == ["None yet"]
      and trainee.count(css(".empty")) == 0
    desk.click("Advise on Foul by 4 at 2:30")
    desk.type("Your advice", "Wait for the whistle.")
    desk.click("Save advice")
    desk.click("Add advice")
    desk.type("Your advice", "A good start.")
    desk.click("Save advice")
    expect becomes_true(
      5s,
      () => trainee.texts(css(".advice-text")) == ["A good start.", "2:30 Wait for the whistle."],
    )
    expect trainee.attribute(css(".stave:first-child .flag"), "x") == "50%"
      and trainee.count(css(".flag")) == 1
    expect not trainee.is_visible("None yet")
    expect not trainee.is_visible("Add advice") and trainee.count(css(".advice button")) == 0

    desk.click(css(".advice li:last-child button", text: "Remove"))
    desk.click("Remove it")
    wait(1s)
    desk.click("Edit")
    desk.type("Your advice", "A very good start.")
    desk.click("Save advice")
    expect becomes_true(5s, () => trainee.texts(css(".advice-text")) == ["A very good start."])
  })
}

test "advice about a time outside the match is refused, and a lost reply doesn't repeat it"
    with test_tabs {
  play(() => {
    (sue, ann) = (senior("sue"), joined("ann"))
    id = opened(sue)
    handed_in(ann, id, shaky_log())
    desk = open_report(sue, id, ann)
    desk.click("Add advice")
    desk.type("Your advice", "Look up.")
    desk.type("Clock time, if it's about one moment", "11:00")
    desk.click("Save advice")
    expect desk.is_visible("This match's clock runs from 0:00 to 10:00.")

    desk.type("Clock time, if it's about one moment", "1:00")
    desk.set_network(:lost_reply(1))
    desk.click("Save advice")
    wait(45s)
    expect desk.texts(css(".advice-text")) == ["1:00 Look up."]
  })
}

test "advice needs a senior and a locked log, and only its author can change it" {
  play(() => {
    (sue, sid, ann, bo) = (senior("sue"), senior("sid"), joined("ann"), joined("bo"))
    (id, note) = (opened(sue), Note { text: "Look up." })
    (giving, listing) =
      (Server.advice.give(id, id_of(ann), note), Server.advice.list(id, id_of(ann)))
    started(ann, id, shaky_log())
    expect sue.send(giving) fails e and e.message.contains("until the log has been handed in")
    handed_in(ann, id, shaky_log())
    expect ann.send(giving) fails e and e.kind is :forbidden
    sue.send(giving)
    expect bo.send(listing) fails e and e.kind is :forbidden

    for other in [copy ann, sid] {
      [given] = other.send(listing) else never
      expect given.author == "sue" and not given.may_change
      expect other.send(Server.advice.change(id, id_of(ann), given.id, Edit.of(note, note))) fails e
        and e.kind is :forbidden
      expect other.send(Server.advice.remove(id, id_of(ann), given.id, Seen.of(note))) fails e
        and e.kind is :forbidden
    }
  })
}

test "a stray click beside the dialog doesn't throw away advice that's being written"
    with test_tabs {
  play(() => {
    (sue, ann) = (senior("sue"), joined("ann"))
    id = opened(sue)
    handed_in(ann, id, shaky_log())
    desk = open_report(sue, id, ann)
    desk.click("Add advice")
    desk.type("Your advice", "Look up.")
    click_beside_dialog(desk)
    expect desk.is_visible("Save advice") and desk.value("Your advice") == "Look up."
  })
}
