// Appeals against the mistakes in a report, and seniors' rulings on them.
import calls { Seen }
import server/backend { Tx, User }
import server/store
import ../share/marks { Line, MarkedLine }
import ../share/refusals { no_longer_waiting }
import ./access
import ./reports { Report, ShownAppeal }
import ./state { Appeal, Ruling, State }

pub type Reason = state.Reason
pub type ReplyText = state.ReplyText
pub type Verdict = state.Verdict

// Each line becomes an appeal of its own. To appeal two identical lines, send that line twice.
export mutation make(
  user: User,
  edit db: State,
  edit tx: Tx,
  match_id: Text,
  trainee_id: Text,
  lines: List<Line>,
  reason: Reason,
) {
  claim changes_only_appeals_of(match_id, trainee_id, old db, db)

  access.check_may_appeal(user, trainee_id)
  report = reports.one(user, db, match_id, trainee_id)
  check_are_free(lines, report)
  made = lines.map(line => Appeal { line, reason, made_at: tx.now })
  add_all(edit db.appeals, edit tx, match_id, trainee_id, made)
}

// This isn't given the State, so that privacy.stet's proof needn't follow its loop.
fn add_all(
  edit saved: store.Table<(Text, Text, Text), Appeal>,
  edit tx: Tx,
  match_id: Str,
  trainee_id: Str,
  made: [Appeal],
) {
  for appeal in made { saved.insert((match_id, trainee_id, tx.new_id()), appeal) }
}

fn check_are_free(picked: [Line], report: Report) {
  if picked.is_empty() { fail calls.invalid("Pick at least one line to appeal.") }
  var appealed = report.appeals.map(it => it.line)
  for line in picked {
    copies = report.lines.count(it => it.line == line)
    if copies == 0 {
      fail calls.invalid("Your report has changed since you picked these lines. Pick them again.")
    }

    if line.outcome() is :correct {
      fail calls.invalid("The {line.event().describe()} is correct, so there's nothing to appeal.")
    }

    if appealed.count(it => it == line) >= copies {
      fail calls.invalid("The {line.event().describe()} has already been appealed.")
    }

    appealed.push(line)
  }
}

export mutation withdraw(user: User, edit db: State, match_id: Text, trainee_id: Text, id: Text) {
  claim changes_only_appeals_of(match_id, trainee_id, old db, db)

  access.check_may_appeal(user, trainee_id)
  if applying(reports.one(user, db, match_id, trainee_id), id).state != :waiting {
    fail calls.invalid("That appeal has been ruled on, so it can't be withdrawn.")
  }

  db.appeals.remove((match_id, trainee_id, id))
}

// Only a ruling changes an appeal, so this says what a senior saw without sending it all back.
pub data Version { id: Text, ruling_count: Int }

// Gives each of these appeals the same ruling, in place of any that it had.
export mutation rule(
  user: User,
  edit db: State,
  edit tx: Tx,
  match_id: Text,
  trainee_id: Text,
  seen: Seen<List<Version>>,
  verdict: Verdict,
  reply: ReplyText?,
) {
  claim changes_only_appeals_of(match_id, trainee_id, old db, db)
  claim every id: Text {
    seen.value.any(it => it.id == id)
      or db.appeals.row((match_id, trainee_id, id))
        == (old db).appeals.row((match_id, trainee_id, id))
  }

  claim if succeeds {
    every it in seen.value {
      has_ruling((match_id, trainee_id, it.id), verdict, reply, user.id, old db, db)
    }
  }

  access.check_may_rule(user, trainee_id)
  report = reports.one(user, db, match_id, trainee_id)
  if seen.value.is_empty() { fail calls.invalid("Pick at least one appeal to rule on.") }
  if verdict is :reject and reply is none {
    fail calls.invalid("A rejection needs a reply.", field: "reply")
  }

  seen.check_unchanged(
    seen.value.map(it => Version { ..it, ruling_count: applying(report, it.id).ruling_count }),
    message: "An appeal has been ruled on since you saw it. Check that ruling before you change it.",
  )

  for version in seen.value {
    number = version.ruling_count + 1
    ruling = Ruling { verdict, reply, senior_id: user.id, ruled_at: tx.now, number }
    save_ruling(edit db, (match_id, trainee_id, version.id), ruling)
  }
}

// Gives each of these appeals an ordinary ruling, or else is refused and saves none. Returns how
// many. `shown` has their ids by trainee, since a log has one line in a row of Hardest events. An
// id says all that the senior saw, because nothing but a ruling changes a waiting appeal.
export mutation uphold_all(
  user: User,
  edit db: State,
  edit tx: Tx,
  match_id: Text,
  shown: Map<Text, Text>,
  reply: ReplyText?,
) -> Int {
  claim identical(db, State { ..old db, appeals: db.appeals })

  // It never changes an appeal that wasn't shown, or one that already has a ruling.
  claim every key: (Text, Text, Text) {
    db.appeals.row(key) == (old db).appeals.row(key)
      or (key.0 == match_id
        and shown.get(key.1) == key.2
        and (old db).appeals.row(key)?.ruling is none)
  }

  // Each gets the ruling that `rule` gives from a report, so the marks are the same.
  claim if succeeds {
    result == shown.size and every trainee_id, id in shown {
      has_ruling((match_id, trainee_id, id), :uphold, reply, user.id, old db, db)
    }
  }

  _ = access.match_to_manage(db, user, match_id)
  if shown.is_empty() { fail calls.invalid("There are no appeals to uphold.") }
  for trainee_id, id in shown {
    invariant every key: (Text, Text, Text) {
      not _rest.has(key.1) or db.appeals.row(key) == (old db).appeals.row(key)
    }

    invariant every its_trainee, its_id in shown {
      _rest.has(its_trainee)
        or has_ruling((match_id, its_trainee, its_id), :uphold, reply, user.id, old db, db)
    }

    check_still_waiting(reports.one(user, db, match_id, trainee_id), id)
    access.check_may_rule(user, trainee_id)
    ruling = Ruling { verdict: :uphold, reply, senior_id: user.id, ruled_at: tx.now, number: 1 }
    save_ruling(edit db, (match_id, trainee_id, id), ruling)
  }

  shown.size
}

fn save_ruling(edit db: State, key: (Text, Text, Text), take ruling: Ruling) {
  appeal = db.appeals.get(key) else panic("it's on the report")
  db.appeals.put(key, Appeal { ..appeal, ruling })
}

// ## What has become of an appeal since a page showed it

table Fate  | words: Str {
  waiting   | "is waiting"
  ruled_on  | "has been ruled on"
  withdrawn | "has been withdrawn"
  lapsed    | "no longer applies, since the reference list was corrected"
}

// `found` is none if the report doesn't have it.
fn fate_of(found: ShownAppeal?) -> Fate {
  appeal = found else return :withdrawn
  match appeal.state {
    none => :lapsed
    some(:waiting) => :waiting
    some(:upheld | :rejected) => :ruled_on
  }
}

fn find(report: Report, id: Str) -> ShownAppeal? { report.appeals.first_where(it => it.id == id) }

// An appeal that can still be ruled on.
fn applying(report: Report, id: Str) -> ShownAppeal {
  found = find(report, id)
  fate = fate_of(found)
  if fate is :lapsed { fail calls.invalid("That appeal {fate.words}.") }
  found else fail calls.not_found("That appeal {fate.words}.")
}

fn check_still_waiting(report: Report, id: Str) {
  fate = fate_of(find(report, id))
  if fate is :waiting { return }
  fail calls.invalid("None was upheld, because {report.trainee}'s appeal {fate.words}.")
    .with_code(no_longer_waiting)
}

// ## For the proof

// A log's marks come from no other log's appeals, so this leaves everyone else's as they were.
spec fn changes_only_appeals_of(
  match_id: Str,
  trainee_id: Str,
  before: State,
  after: State,
) -> Bool {
  identical(after, State { ..before, appeals: after.appeals }) and every key: (Text, Text, Text) {
    (key.0 == match_id and key.1 == trainee_id) or after.appeals.row(key) == before.appeals.row(key)
  }
}

// The appeal is as it was, but for this ruling.
spec fn has_ruling(
  key: (Text, Text, Text),
  verdict: Verdict,
  reply: ReplyText?,
  senior_id: Str,
  before: State,
  after: State,
) -> Bool {
  (some(was), some(now)) = (before.appeals.row(key), after.appeals.row(key)) else return false
  ruling = now.ruling else return false
  now == Appeal { ..was, ruling }
    and ruling.verdict == verdict
    and ruling.reply == reply
    and ruling.senior_id == senior_id
}
