import tasks
import server/scenarios
import ./main { play }
import ./matches
import ./people
import ./testing/cast { id_of, joined, senior }
import ./testing/desk { seen_match, started }
import ./testing/lions { anns_log, as_seen, card, carry, kick, lineout, log_by, turnover }

with scenarios

// ## Appealing

test "only a free mistake can be appealed, all or none, and withdrawing frees it" {
  play(() => {
    log = anns_log()
    log.appeal([:extra(turnover)])
    before = log.report()
    refusals: List<(List<Line>, Text)> = [
      ([], "Pick at least one"),
      ([:paired(carry, carry)], "is correct"),
      ([:missed(kick), :extra(turnover)], "already been appealed"),
      ([:missed(kick), :missed(kick)], "already been appealed"),
      ([:missed(kick), :missed(carry)], "has changed"),
    ]

    for (lines, why) in refusals { expect log.appeal(lines) fails e and e.message.contains(why) }
    expect log.report() == before

    log.withdraw(before.appeals[0])
    expect log.withdraw(before.appeals[0]) fails e and e.kind is :not_found
    log.appeal([:missed(kick), :extra(turnover)])
    expect log.report().appeals.map(it => it.line) == [:missed(kick), :extra(turnover)]
    expect log.report().appeals.all(it => it.state == :waiting and it.reason == "I couldn't see.")
  })
}

test "a reason isn't blank, and has up to 2,000 characters" {
  play(() => {
    log = anns_log()
    line = `{"missed": {"at": "2:00", "kind": "kick", "shirt": 10}}`
    for reason in ["", " ", "é".repeat(2_001), "é".repeat(2_000)] {
      body = "\{\"match_id\": \"{log.match_id}\", \"trainee_id\": \"{log.owner_id}\", \"lines\": [{line}], \"reason\": \"{reason}\"}"
      status = log.owner.post("/_calls/appeals/make", body).status()
      expect (status, log.report().appeals.size)
        == if reason.char_count() == 2_000 { (200, 1) } else { (400, 0) }
    }
  })
}

test "only a log's owner appeals or withdraws, and no other trainee sees an appeal" {
  play(() => {
    log = anns_log()
    (id, anns_id, bo) = (log.match_id, log.owner_id, log_by("bo", log.match_id, [carry]))
    log.appeal([:extra(turnover)])
    before = log.report()
    for other in [bo.owner, log.sam] {
      expect other.send(Server.appeals.make(id, anns_id, [:missed(kick)], "Hers.")) fails e
        and e.kind is :forbidden
      expect other.send(Server.appeals.withdraw(id, anns_id, before.appeals[0].id)) fails e
        and e.kind is :forbidden
    }

    expect bo.withdraw(before.appeals[0]) fails e and e.kind is :not_found
    expect bo.owner.send(Server.reports.one(id, anns_id)) fails e and e.kind is :forbidden
    expect bo.report().appeals.is_empty()
    expect log.sam.send(Server.reports.one(id, anns_id))
      == Report { ..before, may_appeal: false, may_rule: true }
  })
}

test "there's nothing to appeal before the hand-in" {
  play(() => {
    (id, bo) = (anns_log().match_id, joined("bo"))
    started(bo, id, [carry])
    expect bo.send(Server.appeals.make(id, id_of(bo), [:missed(kick)], "A guess.")) fails e
      and e.message.contains("until the log has been handed in")
  })
}

test "an appeal can't be withdrawn or ruled on while its line is gone, and is back when that is" {
  play(() => {
    log = anns_log()
    log.appeal([:extra(turnover)])
    [appeal] = log.report().appeals else never
    log.add_to_list(turnover)
    expect log.report().appeals == [ShownAppeal { ..appeal, state: none }]
    expect log.withdraw(appeal) fails e and e.message.contains("no longer applies")
    expect log.rule(log.sam, [appeal], :uphold) fails e and e.message.contains("no longer applies")
    log.take_back_from_list(turnover)
    expect log.report().appeals == [appeal]
  })
}

test "of three appeals that race for two identical lines, two are made" {
  play(() => {
    log = log_by("bo", anns_log().match_id, [card, card])
    appealing = Server.appeals.make(log.match_id, log.owner_id, [:extra(card)], "It was shown.")
    replies = simulate(only: [], () => tasks.map_index(3, _ => log.owner.post_call(appealing)))
    expect replies.map(it => it.status()).sorted() == [200, 200, 400]
    expect log.report().appeals.size == 2
  })
}

// ## Ruling

test "a rejection needs a reply and keeps its line, and another senior can change it" {
  play(() => {
    (log, sue) = (anns_log(), senior("sue"))
    log.appeal([:missed(kick)])
    waiting = log.report().appeals
    expect log.rule(log.sam, waiting, :reject) fails e and e.message == "A rejection needs a reply."
    log.rule(log.sam, waiting, :reject, "It's in plain view.")
    rejected = log.report().appeals
    expect log.states() == [some(:rejected)] and rejected[0].ruling?.reply == "It's in plain view."
    expect log.withdraw(rejected[0]) fails e and e.message.contains("has been ruled on")
    expect log.appeal([:missed(kick)]) fails e and e.message.contains("already been appealed")

    log.rule(sue, rejected, :uphold)
    expect log.rule(log.sam, rejected, :reject, "Still no.") fails e
      and e.message.contains("since you saw it")
    [upheld] = log.report().appeals else never
    expect upheld.state == :upheld
      and upheld.ruling?.senior == "sue"
      and upheld.ruling?.reply is none
    expect log.withdraw(upheld) fails e and e.message.contains("has been ruled on")
  })
}

test "a ruling is refused even if the one that was seen has been changed back" {
  play(() => {
    log = anns_log()
    log.appeal([:missed(kick)])
    log.rule(log.sam, log.report().appeals, :uphold)
    seen = log.report().appeals
    log.rule(log.sam, seen, :reject, "No.")
    log.rule(log.sam, log.report().appeals, :uphold)
    expect log.rule(log.sam, seen, :reject, "No.") fails e
      and e.message.contains("since you saw it")
  })
}

test "a ruling is all or none, and is on one log's appeals" {
  play(() => {
    log = anns_log()
    bo = log_by("bo", log.match_id, [card])
    log.appeal([:missed(kick)])
    bo.appeal([:missed(kick), :missed(carry), :missed(lineout), :extra(card)])
    [good, withdrawn, ruled, lapsed] = bo.report().appeals else never
    bo.withdraw(withdrawn)
    bo.rule(log.sam, [ruled], :uphold)
    bo.add_to_list(card)
    before = (log.report(), bo.report())
    for (bad, why) in [
      (withdrawn, "withdrawn"),
      (ruled, "since you saw it"),
      (lapsed, "no longer applies"),
      (before.0.appeals[0], "withdrawn"),
    ] {
      expect bo.rule(log.sam, [good, bad], :uphold) fails e and e.message.contains(why)
    }

    expect bo.rule(log.sam, [], :uphold) fails e and e.message.contains("Pick at least one")
    expect (log.report(), bo.report()) == before
  })
}

test "no trainee rules, and no senior on their own log, which they can still appeal" {
  play(() => {
    log = anns_log()
    (ann, sam, bo) = (log.owner, log.sam, log_by("bo", log.match_id, [carry]))
    for it in [log, bo] { it.appeal([:missed(kick)]) }
    for trainee in [ann, bo.owner] {
      expect log.rule(trainee, log.report().appeals, :uphold) fails e and e.kind is :forbidden
    }

    sam.send(Server.people.set_role(log.owner_id, :senior))
    bo.rule(ann, bo.report().appeals, :uphold)
    expect log.rule(ann, log.report().appeals, :uphold) fails e and e.message.contains("your own")
    log.rule(sam, log.report().appeals, :uphold)
    expect log.rule(ann, log.report().appeals, :reject, "No.") fails e
      and e.message.contains("your own")
    log.appeal([:extra(turnover)])
    log.withdraw(log.report().appeals[1])

    // She's then barred from Lions, which is closed.
    sam.send(Server.people.set_role(log.owner_id, :trainee))
    sam.send(Server.matches.close(seen_match(sam, log.match_id)))
    log.appeal([:extra(turnover)])
    expect log.states() == [some(:upheld), some(:waiting)]
    log.withdraw(log.report().appeals[1])
  })
}

test "of two rulings and a withdrawal that race, exactly one is saved" {
  play(() => {
    (log, sue) = (anns_log(), senior("sue"))
    log.appeal([:missed(kick)])
    (id, anns_id, seen) = (log.match_id, log.owner_id, log.report().appeals)
    replies = simulate(only: [], () => tasks.map_index(3, i => match i {
      0 => log.sam.post_call(Server.appeals.rule(id, anns_id, as_seen(seen), :uphold, none))
      1 => sue.post_call(Server.appeals.rule(id, anns_id, as_seen(seen), :reject, "No."))
      else => log.owner.post_call(Server.appeals.withdraw(id, anns_id, seen[0].id))
    }))

    states = log.states()
    expect replies.map(it => it.status() == 200)
      == [states == [some(:upheld)], states == [some(:rejected)], states.is_empty()]
    expect states != [some(:waiting)] and replies.all(it => it.status() < 500)
  })
}
