// Plays generated steps on the server and on a plain model that was written from NOTES.md. Each
// step has to be accepted just when the model allows it, and everyone then has to see what it
// holds.
import calls { Edit, Seen }
import server/scenarios { TestClient, kill, start }
import ../share/events { Entry, Event }
import ../share/marks { AppealState, Line, Outcome, Tally }
import ../share/sample_events { event_at, numbered }
import ./appeals { Verdict }
import ./logs
import ./main { play }
import ./matches
import ./overview
import ./people
import ./references
import ./reports
import ./roles { Role }
import ./standings { EventResult, WaitingAppeal }
import ./testing/cast { admin, id_of, joined }
import ./testing/desk { opened, seen_match, started, titled }
import ./testing/lions { as_seen, as_shown }

type Trainee = ann | bo

// The events are close enough to compete for entries, and the last two don't fit the match.
table Sample    | second: Int | is_lineout: Bool | shirt: Int {
  early         | 30          | false            | 9
  other_player  | 30          | false            | 4
  late          | 33          | false            | 9
  later         | 36          | false            | 9
  after_the_end | 601         | false            | 9
  other_sport   | 30          | true             | 9
}

fn Sample.event(self) -> Event {
  event_at(@second, if @is_lineout { :lineout } else { :shot }, @shirt)
}

fn Sample.fits(self) -> Bool { @second <= 600 and not @is_lineout }

type Change = add(Sample) | change_last(Sample) | remove_first

type Pick = Int where 0 <= it < 6

// One or two of the items, counting round from the first.
fn picked<T: Copy + Owned>(items: [T], pick: Pick, also: Pick?) -> List<T> {
  if items.is_empty() { return [] }
  [some(pick), also].filter_map(it => some(items[try it % items.size]))
}

// The owner appeals and withdraws. A ruling is by Ann or Bo, whatever their role, or else by Sam.
type Move = appeal(Pick, Pick?) | withdraw(Pick) | rule(Trainee?, Verdict, Pick, Pick?)

type Step =
  | correct(Change)
  | begin(Trainee)
  | write(Trainee, Change)
  | hand_in(Trainee)
  | give_role(Trainee, Role)
  | on_report(Trainee, Move)
  | open_dialog(Pick)
  | uphold_all(Trainee?)
  | close
  | reopen
  | crash

type Steps = List<Step> where it.size <= 12

// A later appeal has a higher number.
data ModelAppeal { line: Line, number: Int, state: AppealState = :waiting }

data ModelLog {
  entries: List<Entry> = [],
  is_started: Bool = false,
  is_locked: Bool = false,
  role: Role = :trainee,
  was_senior: Bool = false,  // now or earlier
  appeals: List<ModelAppeal> = [],
}

// `dialog` has the owner and the number of each appeal that "Uphold all" last listed.
data Model {
  reference: List<Entry>,
  logs: List<ModelLog>,
  is_open: Bool = true,
  dialog: List<(Trainee, Int)> = [],
}

// The list after the change, or none if its event doesn't fit.
fn changed(entries: [Entry], change: Change, new_id: Int) -> List<Entry>? {
  var list = List<Entry>()
  list.extend(entries)
  match change {
    :add(sample) | :change_last(sample) if not sample.fits() => return none
    :add(sample) => list.push(Entry { id: new_id, event: sample.event() })
    :change_last(_) if list.is_empty() => return none
    :change_last(sample) => list[list.size - 1].event = sample.event()
    :remove_first => if not list.is_empty() { _ = list.remove(0) }
  }

  list
}

// Returns whether the step is allowed.
fn Model.follow(edit self, step: Step, new_id: Int) -> Bool {
  match step {
    :correct(change) => {
      list = changed(@reference, change, new_id) else return false
      if list.is_empty() { return false }
      @reference = list
    }
    :begin(who) => {
      edit log = @logs[Int(who)]
      if log.role != :trainee or (log.was_senior and not log.is_locked) { return false }
      if not @is_open and not log.is_started { return false }
      log.is_started = true
    }
    :write(who, change) => {
      edit log = @logs[Int(who)]
      if not log.is_started or log.is_locked or log.was_senior { return false }
      log.entries = changed(log.entries, change, new_id) else return false
    }
    :hand_in(who) => {
      edit log = @logs[Int(who)]
      if log.entries.is_empty() or log.is_locked or log.was_senior { return false }
      log.is_locked = true
    }
    :give_role(who, role) => {
      edit log = @logs[Int(who)]
      log.role = role
      if role != :trainee { log.was_senior = true }
    }
    :on_report(who, move) => {
      if move is :rule(some(judge), _, _, _)
          and (judge == who or @logs[Int(judge)].role is :trainee) {
        return false
      }

      lines = lines_by_hand(@reference, @logs[Int(who)].entries)
      return @logs[Int(who)].follow(move, lines, new_id)
    }
    :open_dialog(pick) => @dialog = @waiting_on(pick % @reference.size)
      .map(((who, j)) => (who, @logs[Int(who)].appeals[j].number))

    :uphold_all(judge) => {
      listed = @dialog.filter(it => it.0 != judge)
      if listed.is_empty() or (judge is some(who) and @logs[Int(who)].role is :trainee) {
        return false
      }

      var upheld = copy @logs
      for (who, number) in listed {
        log = @logs[Int(who)]
        j = log.appeals.find_where(it => it.number == number) else return false
        if log.states(lines_by_hand(@reference, log.entries))[j] != :waiting { return false }
        upheld[Int(who)].appeals[j].state = :upheld
      }

      @logs = upheld
    }
    :close => @is_open = false
    :reopen => @is_open = true
    :crash => {}
  }

  true
}

fn in_order(entries: [Entry]) -> List<Event> {
  entries.map(it => it.event).sorted_by(it => (it.at.seconds, it.shirt))
}

// Crosses the entries off one at a time, as the brief says. Gives a line for each reference event,
// in order, and then an extra for each entry that's left.
fn lines_by_hand(reference: [Entry], log: [Entry]) -> List<Line> {
  var lines = List<Line>(), unused = in_order(log)
  for event in in_order(reference) {
    found = unused.find_where(
      it => it.kind == event.kind and (it.at.seconds - event.at.seconds).abs() <= 3
    )
    lines.push(if found is some(j) { :paired(event, unused.remove(j)) } else { :missed(event) })
  }

  lines + unused.map(entry => Line.extra(entry))
}

fn copies(line: Line, lines: [Line]) -> Int { lines.count(it => it == line) }

// The first of several identical lines has the oldest of their appeals, and so on. This gives the
// position of the appeal that line i has.
fn ModelLog.appeal_on(self, lines: [Line], i: Int) -> Int? {
  List
    .filled_by(@appeals.size, j => Int(j))
    .filter(j => @appeals[j].line == lines[i])
    .get(copies(lines[i], lines[..i]))
}

fn outcomes_by_hand(reference: [Entry], log: ModelLog) -> List<Outcome> {
  lines = lines_by_hand(reference, log.entries)
  List.filled_by(lines.size, i => {
    if log.appeal_on(lines, i) is some(j) and log.appeals[j].state is :upheld { return :excused }
    match lines[i] {
      :paired(event, entry) => if event.shirt == entry.shirt { :correct } else { :wrong_player }
      :missed(_) => :missed
      :extra(_) => :extra
    }
  })
}

// Each appeal's state, or none if it no longer applies.
fn ModelLog.states(self, lines: [Line]) -> List<AppealState?> {
  appealed = @appeals.map(it => it.line)
  List.filled_by(appealed.size, i => {
    older = copies(appealed[i], appealed[..i])
    if older < copies(appealed[i], lines) { some(@appeals[i].state) } else { none }
  })
}

// Returns whether the move is allowed, for someone who may make such moves.
fn ModelLog.follow(edit self, move: Move, lines: [Line], new_id: Int) -> Bool {
  if not @is_locked { return false }
  states = @states(lines)
  match move {
    :appeal(pick, also) => {
      wanted = picked(lines, pick, also)
      appealed = @appeals.map(it => it.line) + wanted
      for line in wanted {
        if line is :paired(event, entry) and event.shirt == entry.shirt { return false }
        if copies(line, appealed) > copies(line, lines) { return false }
      }

      for i, line in wanted { @appeals.push(ModelAppeal { line, number: 2 * new_id + i }) }
    }
    :withdraw(pick) => {
      if picked(states, pick, none) != [some(:waiting)] { return false }
      _ = @appeals.remove(pick % states.size)
    }
    :rule(_, verdict, pick, also) => {
      positions = picked(List.filled_by(states.size, i => i), pick, also)
      if positions.is_empty() or positions.any(i => states[i] is none) { return false }
      for i in positions {
        @appeals[i].state = if verdict is :uphold { :upheld } else { :rejected }
      }
    }
  }

  true
}

fn counted(outcomes: [Outcome]) -> Tally {
  Tally {
    correct: outcomes.count(it => it is :correct),
    wrong_player: outcomes.count(it => it is :wrong_player),
    missed: outcomes.count(it => it is :missed),
    extra: outcomes.count(it => it is :extra),
    excused: outcomes.count(it => it is :excused),
  }
}

// The appeals that are waiting on the list's event i, oldest first. Each is given as its owner and
// its position.
fn Model.waiting_on(self, i: Int) -> List<(Trainee, Int)> {
  Trainee.all
    .filter_map(who => {
      log = @logs[Int(who)]
      j = try log.appeal_on(lines_by_hand(@reference, log.entries), i)
      if log.appeals[j].state is :waiting { some((who, j)) } else { none }
    })
    .sorted_by(((who, j)) => @logs[Int(who)].appeals[j].number)
}

// Each event of the list has a row, with one outcome from each locked log. The most mistakes come
// first.
fn Model.hardest_events(self) -> List<EventResult> {
  marked = @logs.filter(it => it.is_locked).map(it => outcomes_by_hand(@reference, it))
  if marked.is_empty() { return [] }
  events = in_order(@reference)
  List
    .filled_by(events.size, i => EventResult {
      event: events[i],
      copy_number: events[..=i].count(it => it == events[i]),
      tally: counted(marked.map(it => it[i])),
      waiting: @waiting_on(i).size,
    })
    .sorted_by(it => -(it.tally.wrong_player + it.tally.missed))
}

// ## The server's side

data Desk {
  match_id: Text,
  sam: TestClient,
  trainees: List<TestClient>,
  dialog: List<WaitingAppeal> = [],
}

// Returns whether the step was accepted. `seen` is the model from before the step.
fn Desk.send(edit self, step: Step, seen: Model, new_id: Int) -> Bool {
  id = @match_id
  reply = match step {
    :correct(change) => @send_change(@sam, is_reference: true, seen.reference, change, new_id)
    :begin(who) => @trainees[Int(who)].post_call(Server.logs.start(id))
    :write(who, change) => @send_change(
      @trainees[Int(who)],
      is_reference: false,
      seen.logs[Int(who)].entries,
      change,
      new_id,
    )
    :hand_in(who) =>
      @trainees[Int(who)].post_call(Server.logs.hand_in(id, Seen.of(seen.logs[Int(who)].entries)))
    :give_role(who, role) =>
      @sam.post_call(Server.people.set_role(id_of(@trainees[Int(who)]), role))
    :on_report(who, move) =>
      @send_move(@trainees[Int(who)], move, seen.reference, seen.logs[Int(who)])
    :open_dialog(pick) => {
      @dialog = @listed(seen.reference, pick % seen.reference.size)
      return true
    }
    :uphold_all(judge) => {
      client = if judge is some(who) { @trainees[Int(who)] } else { @sam }
      shown = as_shown(@dialog.filter(it => it.trainee != judge?.name))
      client.post_call(Server.appeals.uphold_all(id, shown, none))
    }
    :close => @sam.post_call(Server.matches.close(seen_match(@sam, id)))
    :reopen => @sam.post_call(Server.matches.open(seen_match(@sam, id)))
    :crash => {
      kill()
      start([])
      return true
    }
  }

  expect reply.status() < 500
  reply.status() == 200
}

fn Desk.send_change(
  self,
  client: TestClient,
  is_reference: Bool,
  seen: [Entry],
  change: Change,
  new_id: Int,
) -> scenarios.Reply {
  (id, absent) = (@match_id, Entry { id: 0, event: event_at(1) })
  match change {
    :add(sample) => {
      entries = numbered([sample.event()], from: new_id)
      client.post_call(
        if is_reference { Server.references.add(id, entries) } else { Server.logs.add(id, entries) }
      )
    }
    :change_last(sample) => {
      last = seen.last() else absent
      typed = Edit.of(last.event, sample.event())
      client.post_call(
        if is_reference {
          Server.references.change(id, last.id, typed)
        } else {
          Server.logs.change(id, last.id, typed)
        }
      )
    }
    :remove_first => {
      first = Seen.of(seen.first() else absent)
      client.post_call(
        if is_reference {
          Server.references.remove(id, first)
        } else {
          Server.logs.remove(id, first)
        }
      )
    }
  }
}

fn Desk.send_move(
  self,
  owner: TestClient,
  move: Move,
  reference: [Entry],
  log: ModelLog,
) -> scenarios.Reply {
  (id, owner_id) = (@match_id, id_of(owner))
  shown = if log.is_locked { owner.send(Server.reports.one(id, owner_id)).appeals } else { [] }
  match move {
    :appeal(pick, also) => {
      lines = picked(lines_by_hand(reference, log.entries), pick, also)
      owner.post_call(Server.appeals.make(id, owner_id, lines, "A close call."))
    }
    :withdraw(pick) => {
      appeal_id = picked(shown, pick, none).first()?.id else "absent"
      owner.post_call(Server.appeals.withdraw(id, owner_id, appeal_id))
    }
    :rule(judge, verdict, pick, also) => {
      client = if judge is some(who) { @trainees[Int(who)] } else { @sam }
      seen = as_seen(picked(shown, pick, also))
      client.post_call(Server.appeals.rule(id, owner_id, seen, verdict, "I've looked."))
    }
  }
}

// What the dialog lists for the list's event i.
fn Desk.listed(self, reference: [Entry], i: Int) -> List<WaitingAppeal> {
  events = in_order(reference)
  copy_number = events[..=i].count(it => it == events[i])
  @sam.send(Server.standings.waiting_on(@match_id, events[i], copy_number))
}

fn Desk.check_shows(self, model: Model) {
  expect @sam.send(Server.references.list(@match_id)) == model.reference
  expect @sam.send(Server.standings.of_match(@match_id)).events == model.hardest_events()
  for i in 0..model.reference.size {
    expect @listed(model.reference, i).map(it => (it.trainee, it.logged))
      == model.waiting_on(i)
        .map(((who, j)) => (Text(who.name), model.logs[Int(who)].appeals[j].line.logged()))
  }

  :senior(home) = @sam.send(Server.overview.home()) else never
  for i, trainee in @trainees {
    log = model.logs[i]
    if log.role is :trainee {
      expect trainee.send(Server.logs.mine(@match_id)).entries == log.entries
    } else {
      expect trainee.send(Server.logs.mine(@match_id)) fails e and e.kind is :forbidden
    }

    report = Server.reports.one(@match_id, id_of(trainee))
    if log.is_locked {
      shown = trainee.send(report)
      expect marks.tally(shown.lines) == counted(outcomes_by_hand(model.reference, log))
      states = log.states(lines_by_hand(model.reference, log.entries))
      expect shown.appeals.map(it => it.state) == states
      expect home.appealed.filter(it => it.log.trainee == shown.trainee).map(it => it.count)
        == [states.count(it => it == :waiting)].filter(count => count > 0)
    } else {
      expect trainee.send(report) fails e and e.kind is :not_found
    }
  }
}

// The list starts with two events and Ann's log with one, so that few steps reach a report.
fn check_agrees(steps: [Step]) {
  play(() => {
    sam = admin()
    events: List<Event> = [event_at(30), event_at(34)]
    var desk = Desk {
      match_id: opened(sam, titled("Two shots"), events),
      sam,
      trainees: [joined("ann"), joined("bo")],
    }

    started(desk.trainees[0], desk.match_id, [event_at(33)])
    var model = Model {
      reference: numbered(events),
      logs: [ModelLog { entries: numbered([event_at(33)]), is_started: true }, ModelLog {}],
    }

    for i, step in steps {
      is_accepted = desk.send(step, model, 10 + i)
      expect is_accepted == model.follow(step, 10 + i)
      desk.check_shows(model)
    }
  })
}

test "the server agrees with a plain model" (steps: Steps) with scenarios {
  set_time_limit(5m)
  check_agrees(steps)
}

test "a trainee's own edits are checked and saved, and then marked again at each correction"
    with scenarios {
  check_agrees([
    :write(:ann, :add(:after_the_end)),
    :write(:ann, :change_last(:other_sport)),
    :write(:ann, :add(:late)),
    :write(:ann, :change_last(:other_player)),
    :write(:ann, :add(:later)),
    :write(:ann, :remove_first),
    :hand_in(:ann),
    :correct(:change_last(:early)),
    :correct(:remove_first),
    :correct(:remove_first),
  ])
}

test "a spell as a senior ends an unfinished log, and leaves a locked one and its marks"
    with scenarios {
  check_agrees([
    :hand_in(:ann),
    :begin(:bo),
    :give_role(:bo, :trainee),
    :write(:bo, :add(:early)),
    :give_role(:ann, :admin),
    :give_role(:bo, :senior),
    :give_role(:ann, :trainee),
    :give_role(:bo, :trainee),
    :begin(:ann),
    :write(:bo, :add(:late)),
    :hand_in(:bo),
    :correct(:change_last(:other_player)),
  ])
}

// ## Appeals

// Both hand in. Ann has a wrong player, a correct event and two identical extras, and Bo a miss.
fn both_hand_in() -> List<Step> {
  [
    :write(:ann, :add(:other_player)),
    :write(:ann, :add(:later)),
    :write(:ann, :add(:later)),
    :hand_in(:ann),
    :begin(:bo),
    :write(:bo, :add(:later)),
    :hand_in(:bo),
  ]
}

// Most of these are about Ann's report, so that they build on each other.
type LaterStep = by_ann(Move) | by_sam(Verdict, Pick) | correct(Change) | other(Step)
type LaterSteps = List<LaterStep> where it.size <= 12

test "appeals and rulings agree with the plain model, as the list is corrected" (steps: LaterSteps)
    with scenarios {
  set_time_limit(5m)
  check_agrees(
    both_hand_in() + [Step.on_report(:ann, :appeal(0, 2))] + steps.map(step => match step {
      :by_ann(move) => Step.on_report(:ann, move)
      :by_sam(verdict, pick) => Step.on_report(:ann, :rule(none, verdict, pick, none))
      :correct(change) => Step.correct(change)
      :other(any_step) => any_step
    })
  )
}

test "withdrawing the older of two appeals hands the one line that's left to the newer"
    with scenarios {
  check_agrees(
    both_hand_in() + [
      Step.on_report(:ann, :appeal(2, 3)),
      :give_role(:bo, :senior),
      :on_report(:ann, :rule(:bo, :uphold, 1, none)),
      :correct(:add(:later)),
      :on_report(:ann, :rule(:bo, :reject, 0, 1)),
      :on_report(:ann, :withdraw(0)),
      :on_report(:ann, :appeal(3, none)),
      :crash,
    ]
  )
}

// ## "Uphold all"

// Ann and Bo have both appealed the first event, and its dialog is open.
fn both_appeal() -> List<Step> {
  both_hand_in()
    + [Step.on_report(:bo, :appeal(0, none)), :on_report(:ann, :appeal(0, 2)), :open_dialog(0)]
}

type DialogStep =
  | on_report(Trainee, Move)
  | correct(Change)
  | open_dialog(Pick)
  | confirm
  | other(Step)

type DialogSteps = List<DialogStep> where it.size <= 8

test "“Uphold all” agrees with the plain model, whatever happens while its dialog is open" (
  steps: DialogSteps,
) with scenarios {
  set_time_limit(5m)
  meanwhile = steps.map(step => match step {
    :on_report(who, move) => Step.on_report(who, move)
    :correct(change) => Step.correct(change)
    :open_dialog(pick) => Step.open_dialog(pick)
    :confirm => Step.uphold_all(none)
    :other(any_step) => any_step
  })

  check_agrees(both_appeal() + meanwhile + [Step.uphold_all(none)])
}

test "a list that's out of date upholds nothing, and a senior's own appeal waits" with scenarios {
  check_agrees(
    both_appeal() + [
      Step.correct(:add(:early)),
      :on_report(:bo, :appeal(1, none)),
      :uphold_all(:ann),
      :give_role(:ann, :senior),
      :uphold_all(:ann),
      :uphold_all(none),
      :open_dialog(1),
      :crash,
      :uphold_all(none),
    ]
  )
}
