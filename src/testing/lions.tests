// Lions, the rugby match of the scenes about the pad and about appeals.
import calls { Edit, Seen }
import test_tabs { BrowserTab }
import server/scenarios { TestClient }
import ../../share/events { Event }
import ../../share/marks { AppealState, Line, tally }
import ../../share/sample_events { event_at, numbered }
import ../../share/terms { Terms }
import ../appeals { ReplyText, Verdict, Version }
import ../matches { Details }
import ../references
import ../reports { Report, ShownAppeal }
import ../standings { WaitingAppeal }
import ./cast { admin, id_of, joined }
import ./desk { handed_in, opened, started }

pub const carry = event_at(30, :carry, 8)
pub const kick = event_at(120, :kick, 10)
pub const lineout = event_at(180, :lineout, 2)
pub const turnover = event_at(240, :turnover, 5)
pub const card = event_at(300, :card, 3)

pub const lions_events: List<Event> = [
  carry,
  event_at(60, :tackle, 6),
  event_at(61, :tackle, 7),
  kick,
  lineout,
]

pub fn lions() -> Details {
  terms = Terms { sport: :rugby, from_minute: 0, to_minute: 10, tolerance: 3 }
  Details { title: "Lions", terms }
}

pub fn opened_lions(author: TestClient) -> Text { opened(author, lions(), lions_events) }

// ## One log

// Someone's locked log of Lions.
pub data LionsLog { match_id: Text, owner_id: Text, owner: TestClient, sam: TestClient }

// Opens Lions. Ann swaps the tacklers, misses the kick and adds a turnover, which scores 33%.
pub fn anns_log() -> LionsLog {
  id = opened_lions(admin())
  log_by("ann", id, [carry, event_at(60, :tackle, 7), event_at(61, :tackle, 6), lineout, turnover])
}

// Bo starts a log of Lions, beside Ann's. Returns him, and his tab on the empty log.
pub fn start_bos_log(ann: LionsLog) -> (TestClient, BrowserTab) {
  bo = joined("bo")
  started(bo, ann.match_id, [])
  (copy bo, bo.open_tab("/log/{ann.match_id}"))
}

pub const swapped_tackles: List<Line> = [
  :paired(event_at(60, :tackle, 6), event_at(60, :tackle, 7)),
  :paired(event_at(61, :tackle, 7), event_at(61, :tackle, 6)),
]

pub fn log_by(name: Str, match_id: Str, events: [Event]) -> LionsLog {
  owner = joined(name)
  handed_in(owner, match_id, events)
  LionsLog { match_id, owner_id: id_of(owner), owner, sam: admin() }
}

pub fn LionsLog.report(self) -> Report { @owner.send(Server.reports.one(@match_id, @owner_id)) }

pub fn LionsLog.score(self) -> Int? { tally(@report().lines).score() }

pub fn LionsLog.appeal(self, lines: [Line]) {
  @owner.send(Server.appeals.make(@match_id, @owner_id, lines, "I couldn't see."))
}

pub fn LionsLog.withdraw(self, appeal: ShownAppeal) {
  @owner.send(Server.appeals.withdraw(@match_id, @owner_id, appeal.id))
}

pub fn LionsLog.states(self) -> List<AppealState?> { @report().appeals.map(it => it.state) }

pub fn as_seen(appeals: [ShownAppeal]) -> Seen<List<Version>> {
  Seen.of(appeals.map(it => Version { id: it.id, ruling_count: it.ruling_count }))
}

pub fn LionsLog.rule(
  self,
  judge: TestClient,
  seen: [ShownAppeal],
  verdict: Verdict,
  reply: ReplyText? = none,
) {
  judge.send(Server.appeals.rule(@match_id, @owner_id, as_seen(seen), verdict, reply))
}

// The owner appeals these lines, and Sam upholds them.
pub fn LionsLog.excuse(self, lines: [Line]) {
  @appeal(lines)
  appeals = @report().appeals
  @rule(@sam, appeals[appeals.size - lines.size..], :uphold)
}

// Each event is added under an id that comes from its time.
pub fn LionsLog.add_to_list(self, event: Event) {
  @sam.send(Server.references.add(@match_id, numbered([event], from: event.at.seconds)))
}

pub fn LionsLog.take_back_from_list(self, event: Event) {
  added = numbered([event], from: event.at.seconds)[0]
  @sam.send(Server.references.remove(@match_id, Seen.of(added)))
}

// ## A class of four

pub const cys_kick = Line.paired(kick, event_at(121, :kick, 9))

// Bo and Di miss only the kick, and Cy gives it to the wrong player. Each of them has 80%.
pub data Class { ann: LionsLog, bo: LionsLog, cy: LionsLog, di: LionsLog }

pub fn lions_class() -> Class {
  (ann, others) = (anns_log(), lions_events.filter(it => it != kick))
  Class {
    bo: log_by("bo", ann.match_id, others),
    cy: log_by("cy", ann.match_id, others + [event_at(121, :kick, 9)]),
    di: log_by("di", ann.match_id, others),
    ann,
  }
}

// Ann and then Bo have appealed the kick.
pub fn two_appeals() -> Class {
  class = lions_class()
  for log in [class.ann, class.bo] { log.appeal([:missed(kick)]) }
  class
}

pub fn Class.move_kick(self, from: Event, to: Event) {
  _ = @ann.sam.send(Server.references.change(@ann.match_id, 4, Edit.of(from, to)))
}

// The rows that have appeals waiting, with how many.
pub fn Class.waiting(self) -> List<(Event, Int)> {
  rows = @ann.sam.send(Server.standings.of_match(@ann.match_id)).events
  rows.filter(it => it.waiting > 0).map(it => (it.event, Int(it.waiting)))
}

pub fn Class.listed(self, event: Event, copy_number: Int = 1) -> List<WaitingAppeal> {
  @ann.sam.send(Server.standings.waiting_on(@ann.match_id, event, copy_number))
}

pub fn Class.reports(self) -> List<Report> { [@ann, @bo, @cy, @di].map(log => log.report()) }

pub fn Class.scores(self) -> List<Int> { @reports().filter_map(it => tally(it.lines).score()) }

pub fn as_shown(listed: [WaitingAppeal]) -> Map<Text, Text> {
  Map.of(listed, it => (it.trainee_id, it.id))
}

pub fn Class.uphold(
  self,
  judge: TestClient,
  listed: [WaitingAppeal],
  reply: ReplyText? = none,
) -> Int {
  judge.send(Server.appeals.uphold_all(@ann.match_id, as_shown(listed), reply))
}
