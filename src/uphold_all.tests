// The appeals that are waiting on a row of Hardest events, and upholding them all at once.
import tasks
import test_tabs
import server/scenarios
import ../share/sample_events { event_at }
import ./appeals
import ./main { play }
import ./people
import ./standings
import ./testing/cast { senior }
import ./testing/lions {
  Class, as_seen, as_shown, cys_kick, kick, lions_class, turnover, two_appeals,
}
import ./testing/screens { table_rows }

with scenarios

// ## The rows

test "a row counts the appeals of its misses and wrong players, and an extra's is in no row"
    with test_tabs {
  play(() => {
    Class { ann, cy, .. } = two_appeals()
    cy.appeal([cys_kick])
    ann.appeal([:extra(turnover)])
    expect table_rows(ann.sam.open_tab("/matches/{ann.match_id}?tab=events"), ".hardest") == [
      "10 Kick | 2:00 | 0% | 1 | 3 | 0 | 3 | Uphold all",
      "6 Tackle | 1:00 | 75% | 1 | 0 | 0 | 0",
      "7 Tackle | 1:01 | 75% | 1 | 0 | 0 | 0",
      "8 Carry | 0:30 | 100% | 0 | 0 | 0 | 0",
      "2 Lineout | 3:00 | 100% | 0 | 0 | 0 | 0",
    ]
  })
}

test "a row doesn't count an appeal that has a ruling, or that no longer applies" {
  play(() => {
    (class, later_kick) = (two_appeals(), event_at(121, :kick, 10))
    class.move_kick(kick, later_kick)
    expect class.waiting().is_empty()
    expect class.listed(kick).is_empty() and class.listed(later_kick).is_empty()
    class.move_kick(later_kick, kick)
    expect class.waiting() == [(kick, 2)]
    class.bo.rule(class.bo.sam, class.bo.report().appeals, :reject, "No.")
    expect class.waiting() == [(kick, 1)] and class.listed(kick).map(it => it.trainee) == ["ann"]
  })
}

test "if an event is in the list twice, each appeal counts in one of its rows" {
  play(() => {
    class = two_appeals()
    class.ann.add_to_list(kick)
    expect class.waiting() == [(kick, 2)]
    class.bo.appeal([:missed(kick)])
    class.cy.appeal([:missed(kick)])
    expect class.waiting() == [(kick, 2), (kick, 2)]
    expect class.listed(kick, copy_number: 1).map(it => it.trainee) == ["ann", "bo"]
    expect class.listed(kick, copy_number: 2).map(it => it.trainee) == ["bo", "cy"]
    expect class.listed(kick, copy_number: 2)[0].id == class.bo.report().appeals[1].id
    for absent in [Int.min_value(), 0, 3] {
      expect class.listed(kick, copy_number: absent).is_empty()
    }
  })
}

test "a row's list is oldest first, has no extras, and is only for seniors" {
  play(() => {
    class = lions_class()
    Class { ann, bo, cy, di } = class
    cy.appeal([cys_kick])
    ann.appeal([:extra(turnover), :missed(kick)])
    bo.appeal([:missed(kick)])
    expect class.listed(kick).map(it => (it.trainee, it.logged))
      == [("cy", some(event_at(121, :kick, 9))), ("ann", none), ("bo", none)]
    expect class.listed(turnover).is_empty()
    for trainee in [di.owner, ann.owner] {
      expect trainee.send(Server.standings.waiting_on(ann.match_id, kick, 1)) fails e
        and e.kind is :forbidden
    }
  })
}

// ## Upholding

test "if a listed appeal isn't waiting any more, none is upheld, and the refusal says why" {
  play(() => {
    class = two_appeals()
    Class { ann, cy, .. } = class
    cy.appeal([cys_kick])
    (listed, cys) = (class.listed(kick), cy.report().appeals)
    why = each("has been withdrawn", "has been ruled on", "no longer applies")
    match why {
      "has been withdrawn" => {
        cy.withdraw(cys[0])
        cy.appeal([cys_kick])  // The senior wasn't shown this one.
      }
      "has been ruled on" => cy.rule(senior("sue"), cys, each(:uphold, :reject), "I've looked.")

      // This takes Cy's entry, and leaves the others' misses as they were.
      else => cy.add_to_list(event_at(119, :kick, 9))
    }

    before = class.reports()
    expect class.uphold(ann.sam, listed) fails e
      and e.message.starts_with("None was upheld, because cy's appeal {why}")
    expect class.reports() == before
  })
}

test "an appeal is still upheld if its line went and came back, or it moved to the other row" {
  play(() => {
    (class, later_kick) = (two_appeals(), event_at(121, :kick, 10))
    class.ann.add_to_list(kick)
    class.bo.appeal([:missed(kick)])
    listed = class.listed(kick, copy_number: 2)
    class.move_kick(kick, later_kick)
    class.move_kick(later_kick, kick)
    class.bo.withdraw(class.bo.report().appeals[0])
    expect class.uphold(class.ann.sam, listed) == 1
    expect class.bo.states() == [some(:upheld)] and class.ann.states() == [some(:waiting)]
  })
}

test "no trainee upholds all, and no senior with their own appeal among them" {
  play(() => {
    class = two_appeals()
    Class { ann, bo, di, .. } = class
    listed = class.listed(kick)
    for trainee in [di.owner, ann.owner] {
      expect class.uphold(trainee, listed) fails e and e.kind is :forbidden
    }

    bo.sam.send(Server.people.set_role(bo.owner_id, :senior))
    expect class.uphold(bo.owner, listed) fails e and e.message.contains("your own")
    expect class.uphold(bo.sam, []) fails e and e.kind is :invalid
    expect class.waiting() == [(kick, 2)]
  })
}

test "a reply to them all isn't blank, and has up to 2,000 characters" {
  play(() => {
    class = two_appeals()
    shown = class.listed(kick).map(it => "\"{it.trainee_id}\": \"{it.id}\"").join(", ")
    for reply in [" ", "é".repeat(2_001), "é".repeat(2_000)] {
      body =
        "\{\"match_id\": \"{class.ann.match_id}\", \"shown\": \{{shown}}, \"reply\": \"{reply}\"}"
      status = class.ann.sam.post("/_calls/appeals/uphold_all", body).status()
      expect (status, class.listed(kick).size)
        == if reply.char_count() == 2_000 { (200, 0) } else { (400, 2) }
    }
  })
}

test "of two seniors who uphold all, a rejection and a withdrawal that race, exactly one is saved" {
  play(() => {
    (class, sue) = (two_appeals(), senior("sue"))
    Class { ann, bo, .. } = class
    (id, bos) = (ann.match_id, bo.report().appeals)
    upholding = Server.appeals.uphold_all(id, as_shown(class.listed(kick)), none)
    replies = simulate(only: [], () => tasks.map_index(4, i => match i {
      0 => ann.sam.post_call(upholding)
      1 => sue.post_call(upholding)
      2 => sue.post_call(Server.appeals.rule(id, bo.owner_id, as_seen(bos), :reject, "No."))
      else => bo.owner.post_call(Server.appeals.withdraw(id, bo.owner_id, bos[0].id))
    }))

    expect replies.count(it => it.status() == 200) == 1 and replies.all(it => it.status() < 500)
    left = ann.report().appeals + bo.report().appeals
    rulers = left.map(it => it.ruling?.senior else "nobody")
    expect rulers.join(" ") == match replies.find_where(it => it.status() == 200) {
      some(0) => "Admin Admin"
      some(1) => "sue sue"
      some(2) => "nobody sue"
      else => "nobody"
    }
  })
}
