import tasks
import server/scenarios { TestClient }
import ../share/events { Event }
import ../share/marks { AppealState }
import ../share/sample_events { event_at, numbered }
import ../share/terms { Terms }
import ./logs { handed_in, started }
import ./main { play }
import ./matches { Details, seen_match }
import ./people
import ./references
import ./testing/cast { id_of, joined, senior, signed_in }

with scenarios

// ## Lions, the match that all the scenes about appeals use

pub const carry = event_at(30, :carry, 8)
pub const kick = event_at(120, :kick, 10)
pub const lineout = event_at(180, :lineout, 2)
pub const turnover = event_at(240, :turnover, 5)
pub const card = event_at(300, :card, 3)

pub const lions_events: List<Event> = [
  carry,
  event_at(60, :tackle, 6),
  event_at(61, :tackle, 7),
  kick,
  lineout,
]

// Someone's locked log of Lions. Sam is the admin.
pub data LionsLog { match_id: Text, owner_id: Text, owner: TestClient, sam: TestClient }

// Opens Lions. Ann swaps the tacklers, misses the kick and adds a turnover, which scores 33%.
pub fn anns_log() -> LionsLog {
  sam = signed_in("admin")
  terms = Terms { sport: :rugby, from_minute: 0, to_minute: 10, tolerance: 3 }
  id = sam.send(Server.matches.create(Details { title: "Lions", terms }))
  sam.send(Server.references.add(id, numbered(lions_events)))
  sam.send(Server.matches.open(seen_match(sam, id)))
  log_by("ann", id, [carry, event_at(60, :tackle, 7), event_at(61, :tackle, 6), lineout, turnover])
}

pub fn log_by(name: Str, match_id: Str, events: [Event]) -> LionsLog {
  owner = joined(name)
  handed_in(owner, match_id, events)
  LionsLog { match_id, owner_id: id_of(owner), owner, sam: signed_in("admin") }
}

pub fn LionsLog.report(self) -> Report { @owner.send(Server.reports.one(@match_id, @owner_id)) }

pub fn LionsLog.appeal(self, lines: [Line]) {
  @owner.send(Server.appeals.make(@match_id, @owner_id, lines, "I couldn't see."))
}

pub fn LionsLog.withdraw(self, appeal: ShownAppeal) {
  @owner.send(Server.appeals.withdraw(@match_id, @owner_id, appeal.id))
}

pub fn LionsLog.states(self) -> List<AppealState?> { @report().appeals.map(it => it.state) }

pub fn as_seen(appeals: [ShownAppeal]) -> Seen<List<Version>> {
  Seen.of(appeals.map(it => Version { id: it.id, ruling_count: it.ruling_count }))
}

pub fn LionsLog.rule(
  self,
  judge: TestClient,
  seen: [ShownAppeal],
  verdict: Verdict,
  reply: ReplyText? = none,
) {
  judge.send(Server.appeals.rule(@match_id, @owner_id, as_seen(seen), verdict, reply))
}

// Each event is added under an id that comes from its time.
pub fn LionsLog.add_to_list(self, event: Event) {
  @sam.send(Server.references.add(@match_id, numbered([event], from: event.at.seconds)))
}

pub fn LionsLog.take_back_from_list(self, event: Event) {
  added = numbered([event], from: event.at.seconds)[0]
  @sam.send(Server.references.remove(@match_id, Seen.of(added)))
}

// ## Appealing

test "only a free mistake can be appealed, all or none, and withdrawing frees it" {
  play(() => {
    log = anns_log()
    log.appeal([:extra(turnover)])
    before = log.report()
    refusals: List<(List<Line>, Text)> = [
      ([], "Pick at least one"),
      ([:paired(carry, carry)], "is correct"),
      ([:missed(kick), :extra(turnover)], "already been appealed"),
      ([:missed(kick), :missed(kick)], "already been appealed"),
      ([:missed(kick), :missed(carry)], "has changed"),
    ]

    for (lines, why) in refusals { expect log.appeal(lines) fails e and e.message.contains(why) }
    expect log.report() == before

    log.withdraw(before.appeals[0])
    expect log.withdraw(before.appeals[0]) fails e and e.kind is :not_found
    log.appeal([:missed(kick), :extra(turnover)])
    expect log.report().appeals.map(it => it.line) == [:missed(kick), :extra(turnover)]
    expect log.report().appeals.all(it => it.state == :waiting and it.reason == "I couldn't see.")
  })
}

test "a reason isn't blank, and has up to 2,000 characters" {
  play(() => {
    log = anns_log()
    line = `{"missed": {"at": "2:00", "kind": "kick", "shirt": 10}}`
    for reason in ["", " ", "é".repeat(2_001), "é".repeat(2_000)] {
      body = "\{\"match_id\": \"{log.match_id}\", \"trainee_id\": \"{log.owner_id}\", \"lines\": [{line}], \"reason\": \"{reason}\"}"
      status = log.owner.post("/_calls/appeals/make", body).status()
      expect (status, log.report().appeals.size)
        == if reason.char_count() == 2_000 { (200, 1) } else { (400, 0) }
    }
  })
}

test "only a log's owner appeals or withdraws, and no other trainee sees an appeal" {
  play(() => {
    log = anns_log()
    (id, anns_id, bo) = (log.match_id, log.owner_id, log_by("bo", log.match_id, [carry]))
    log.appeal([:extra(turnover)])
    before = log.report()
    for other in [bo.owner, log.sam] {
      expect other.send(Server.appeals.make(id, anns_id, [:missed(kick)], "Hers.")) fails e
        and e.kind is :forbidden
      expect other.send(Server.appeals.withdraw(id, anns_id, before.appeals[0].id)) fails e
        and e.kind is :forbidden
    }

    expect bo.withdraw(before.appeals[0]) fails e and e.kind is :not_found
    expect bo.owner.send(Server.reports.one(id, anns_id)) fails e and e.kind is :forbidden
    expect bo.report().appeals.is_empty()
    expect log.sam.send(Server.reports.one(id, anns_id))
      == Report { ..before, may_appeal: false, may_rule: true }
  })
}

test "there's nothing to appeal before the hand-in" {
  play(() => {
    (id, bo) = (anns_log().match_id, joined("bo"))
    started(bo, id, [carry])
    expect bo.send(Server.appeals.make(id, id_of(bo), [:missed(kick)], "A guess.")) fails e
      and e.message.contains("until the log has been handed in")
  })
}

test "an appeal can't be withdrawn or ruled on while its line is gone, and is back when that is" {
  play(() => {
    log = anns_log()
    log.appeal([:extra(turnover)])
    [appeal] = log.report().appeals else never
    log.add_to_list(turnover)
    expect log.report().appeals == [ShownAppeal { ..appeal, state: none }]
    expect log.withdraw(appeal) fails e and e.message.contains("no longer applies")
    expect log.rule(log.sam, [appeal], :uphold) fails e and e.message.contains("no longer applies")
    log.take_back_from_list(turnover)
    expect log.report().appeals == [appeal]
  })
}

test "of three appeals that race for two identical lines, two are made" {
  play(() => {
    log = log_by("bo", anns_log().match_id, [card, card])
    appealing = Server.appeals.make(log.match_id, log.owner_id, [:extra(card)], "It was shown.")
    replies = simulate(only: [], () => tasks.map_index(3, _ => log.owner.post_call(appealing)))
    expect replies.map(it => it.status()).sorted() == [200, 200, 400]
    expect log.report().appeals.size == 2
  })
}

// ## Ruling

test "a rejection needs a reply and keeps its line, and another senior can change it" {
  play(() => {
    (log, sue) = (anns_log(), senior("sue"))
    log.appeal([:missed(kick)])
    waiting = log.report().appeals
    expect log.rule(log.sam, waiting, :reject) fails e and e.message == "A rejection needs a reply."
    log.rule(log.sam, waiting, :reject, "It's in plain view.")
    rejected = log.report().appeals
    expect log.states() == [some(:rejected)] and rejected[0].ruling?.reply == "It's in plain view."
    expect log.withdraw(rejected[0]) fails e and e.message.contains("has been ruled on")
    expect log.appeal([:missed(kick)]) fails e and e.message.contains("already been appealed")

    log.rule(sue, rejected, :uphold)
    expect log.rule(log.sam, rejected, :reject, "Still no.") fails e
      and e.message.contains("since you saw it")
    [upheld] = log.report().appeals else never
    expect upheld.state == :upheld
      and upheld.ruling?.senior == "sue"
      and upheld.ruling?.reply is none
    expect log.withdraw(upheld) fails e and e.message.contains("has been ruled on")
  })
}

test "a ruling is refused even if the one that was seen has been changed back" {
  play(() => {
    log = anns_log()
    log.appeal([:missed(kick)])
    log.rule(log.sam, log.report().appeals, :uphold)
    seen = log.report().appeals
    log.rule(log.sam, seen, :reject, "No.")
    log.rule(log.sam, log.report().appeals, :uphold)
    expect log.rule(log.sam, seen, :reject, "No.") fails e
      and e.message.contains("since you saw it")
  })
}

test "a ruling is all or none, and is on one log's appeals" {
  play(() => {
    log = anns_log()
    bo = log_by("bo", log.match_id, [card])
    log.appeal([:missed(kick)])
    bo.appeal([:missed(kick), :missed(carry), :missed(lineout), :extra(card)])
    [good, withdrawn, ruled, lapsed] = bo.report().appeals else never
    bo.withdraw(withdrawn)
    bo.rule(log.sam, [ruled], :uphold)
    bo.add_to_list(card)
    before = (log.report(), bo.report())
    for (bad, why) in [
      (withdrawn, "withdrawn"),
      (ruled, "since you saw it"),
      (lapsed, "no longer applies"),
      (before.0.appeals[0], "withdrawn"),
    ] {
      expect bo.rule(log.sam, [good, bad], :uphold) fails e and e.message.contains(why)
    }

    expect bo.rule(log.sam, [], :uphold) fails e and e.message.contains("Pick at least one")
    expect (log.report(), bo.report()) == before
  })
}

test "no trainee rules, and no senior on their own log, which they can still appeal" {
  play(() => {
    log = anns_log()
    (ann, sam, bo) = (log.owner, log.sam, log_by("bo", log.match_id, [carry]))
    for it in [log, bo] { it.appeal([:missed(kick)]) }
    for trainee in [ann, bo.owner] {
      expect log.rule(trainee, log.report().appeals, :uphold) fails e and e.kind is :forbidden
    }

    sam.send(Server.people.set_role(log.owner_id, :senior))
    bo.rule(ann, bo.report().appeals, :uphold)
    expect log.rule(ann, log.report().appeals, :uphold) fails e and e.message.contains("your own")
    log.rule(sam, log.report().appeals, :uphold)
    expect log.rule(ann, log.report().appeals, :reject, "No.") fails e
      and e.message.contains("your own")
    log.appeal([:extra(turnover)])
    log.withdraw(log.report().appeals[1])

    // She's then barred from Lions, which is closed.
    sam.send(Server.people.set_role(log.owner_id, :trainee))
    sam.send(Server.matches.close(seen_match(sam, log.match_id)))
    log.appeal([:extra(turnover)])
    expect log.states() == [some(:upheld), some(:waiting)]
    log.withdraw(log.report().appeals[1])
  })
}

test "of two rulings and a withdrawal that race, exactly one is saved" {
  play(() => {
    (log, sue) = (anns_log(), senior("sue"))
    log.appeal([:missed(kick)])
    (id, anns_id, seen) = (log.match_id, log.owner_id, log.report().appeals)
    replies = simulate(only: [], () => tasks.map_index(3, i => match i {
      0 => log.sam.post_call(Server.appeals.rule(id, anns_id, as_seen(seen), :uphold, none))
      1 => sue.post_call(Server.appeals.rule(id, anns_id, as_seen(seen), :reject, "No."))
      else => log.owner.post_call(Server.appeals.withdraw(id, anns_id, seen[0].id))
    }))

    states = log.states()
    expect replies.map(it => it.status() == 200)
      == [states == [some(:upheld)], states == [some(:rejected)], states.is_empty()]
    expect states != [some(:waiting)] and replies.all(it => it.status() < 500)
  })
}
