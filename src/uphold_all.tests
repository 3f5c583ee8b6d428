// The appeals that are waiting on a row of Hardest events, and upholding them all at once.
import calls { Edit }
import test_tabs
import server/scenarios
import ../share/events { Event }
import ../share/marks { Line }
import ./appeals { LionsLog, anns_log, kick, lions_events, log_by, turnover }
import ./main { play }
import ./pairing { event_at }
import ./references
import ./reports { table_rows }
import ./standings { WaitingAppeal }

with scenarios

pub const cys_kick = Line.paired(kick, event_at(121, :kick, 9))

// Bo and Di miss only the kick, and Cy gives it to the wrong player. Each of them has 80%.
pub data Class { ann: LionsLog, bo: LionsLog, cy: LionsLog, di: LionsLog }

pub fn lions_class() -> Class {
  (ann, others) = (anns_log(), lions_events.filter(it => it != kick))
  Class {
    bo: log_by("bo", ann.match_id, others),
    cy: log_by("cy", ann.match_id, others + [event_at(121, :kick, 9)]),
    di: log_by("di", ann.match_id, others),
    ann,
  }
}

// Ann and then Bo have appealed the kick.
pub fn two_appeals() -> Class {
  class = lions_class()
  for log in [class.ann, class.bo] { log.appeal([:missed(kick)]) }
  class
}

pub fn Class.move_kick(self, from: Event, to: Event) {
  _ = @ann.sam.send(Server.references.change(@ann.match_id, 4, Edit.of(from, to)))
}

// The rows that have appeals waiting, with how many.
pub fn Class.waiting(self) -> List<(Event, Int)> {
  rows = @ann.sam.send(Server.standings.of_match(@ann.match_id)).events
  rows.filter(it => it.waiting > 0).map(it => (it.event, Int(it.waiting)))
}

fn Class.listed(self, event: Event, copy_number: Int = 1) -> List<WaitingAppeal> {
  @ann.sam.send(Server.standings.waiting_on(@ann.match_id, event, copy_number))
}

// ## The rows

test "a row counts the appeals of its misses and wrong players, and an extra's is in no row"
    with test_tabs {
  play(() => {
    Class { ann, cy, .. } = two_appeals()
    cy.appeal([cys_kick])
    ann.appeal([:extra(turnover)])
    expect table_rows(ann.sam.open_tab("/matches/{ann.match_id}?tab=events"), ".hardest") == [
      "10 Kick | 2:00 | 0% | 1 | 3 | 0 | 3",
      "6 Tackle | 1:00 | 75% | 1 | 0 | 0 | 0",
      "7 Tackle | 1:01 | 75% | 1 | 0 | 0 | 0",
      "8 Carry | 0:30 | 100% | 0 | 0 | 0 | 0",
      "2 Lineout | 3:00 | 100% | 0 | 0 | 0 | 0",
    ]
  })
}

test "a row doesn't count an appeal that has a ruling, or that no longer applies" {
  play(() => {
    (class, later_kick) = (two_appeals(), event_at(121, :kick, 10))
    class.move_kick(kick, later_kick)
    expect class.waiting().is_empty()
    expect class.listed(kick).is_empty() and class.listed(later_kick).is_empty()
    class.move_kick(later_kick, kick)
    expect class.waiting() == [(kick, 2)]
    class.bo.rule(class.bo.sam, class.bo.report().appeals, :reject, "No.")
    expect class.waiting() == [(kick, 1)] and class.listed(kick).map(it => it.trainee) == ["ann"]
  })
}

test "if an event is in the list twice, each appeal counts in one of its rows" {
  play(() => {
    class = two_appeals()
    class.ann.add_to_list(kick)
    expect class.waiting() == [(kick, 2)]
    class.bo.appeal([:missed(kick)])
    class.cy.appeal([:missed(kick)])
    expect class.waiting() == [(kick, 2), (kick, 2)]
    expect class.listed(kick, copy_number: 1).map(it => it.trainee) == ["ann", "bo"]
    expect class.listed(kick, copy_number: 2).map(it => it.trainee) == ["bo", "cy"]
    expect class.listed(kick, copy_number: 2)[0].id == class.bo.report().appeals[1].id
    for absent in [Int.min_value(), 0, 3] {
      expect class.listed(kick, copy_number: absent).is_empty()
    }
  })
}

test "a row's list is oldest first, has no extras, and is only for seniors" {
  play(() => {
    class = lions_class()
    Class { ann, bo, cy, di } = class
    cy.appeal([cys_kick])
    ann.appeal([:extra(turnover), :missed(kick)])
    bo.appeal([:missed(kick)])
    expect class.listed(kick).map(it => (it.trainee, it.logged))
      == [("cy", some(event_at(121, :kick, 9))), ("ann", none), ("bo", none)]
    expect class.listed(turnover).is_empty()
    for trainee in [di.owner, ann.owner] {
      expect trainee.send(Server.standings.waiting_on(ann.match_id, kick, 1)) fails e
        and e.kind is :forbidden
    }
  })
}
