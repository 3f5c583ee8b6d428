// Appeals against the mistakes in a report, and seniors' rulings on them.
import calls { Seen }
import server/backend { Tx, User }
import ../share/marks { Line, MarkedLine }
import ./access
import ./reports { ShownAppeal }
import ./state { Appeal, Ruling, State }

pub type Reason = state.Reason
pub type ReplyText = state.ReplyText
pub type Verdict = state.Verdict

// Each line becomes an appeal of its own. To appeal two identical lines, send that line twice.
export mutation make(
  user: User,
  edit db: State,
  edit tx: Tx,
  match_id: Text,
  trainee_id: Text,
  lines: List<Line>,
  reason: Reason,
) {
  access.check_may_appeal(user, trainee_id)
  report = reports.one(user, db, match_id, trainee_id)
  if lines.is_empty() { fail calls.invalid("Pick at least one line to appeal.") }

  var appealed = report.appeals.map(it => it.line)
  for line in lines {
    check_is_free(line, report.lines, appealed)
    appealed.push(line)
    db.appeals.insert((match_id, trainee_id, tx.new_id()), Appeal { line, reason, made_at: tx.now })
  }
}

fn check_is_free(line: Line, lines: [MarkedLine], appealed: [Line]) {
  copies = lines.count(it => it.line == line)
  if copies == 0 {
    fail calls.invalid("Your report has changed since you picked these lines. Pick them again.")
  }

  if line.outcome() is :correct {
    fail calls.invalid("The {line.event().describe()} is correct, so there's nothing to appeal.")
  }

  if appealed.count(it => it == line) >= copies {
    fail calls.invalid("The {line.event().describe()} has already been appealed.")
  }
}

export mutation withdraw(user: User, edit db: State, match_id: Text, trainee_id: Text, id: Text) {
  access.check_may_appeal(user, trainee_id)
  if applying(reports.one(user, db, match_id, trainee_id).appeals, id).state != :waiting {
    fail calls.invalid("That appeal has been ruled on, so it can't be withdrawn.")
  }

  db.appeals.remove((match_id, trainee_id, id))
}

// Only a ruling changes an appeal, so this says what a senior saw without sending it all back.
pub data Version { id: Text, ruling_count: Int }

// Gives each of these appeals the same ruling, in place of any that it had.
export mutation rule(
  user: User,
  edit db: State,
  edit tx: Tx,
  match_id: Text,
  trainee_id: Text,
  seen: Seen<List<Version>>,
  verdict: Verdict,
  reply: ReplyText?,
) {
  access.check_may_rule(user, trainee_id)
  report = reports.one(user, db, match_id, trainee_id)
  if seen.value.is_empty() { fail calls.invalid("Pick at least one appeal to rule on.") }
  if verdict is :reject and reply is none {
    fail calls.invalid("A rejection needs a reply.", field: "reply")
  }

  seen.check_unchanged(
    seen.value.map(it => Version {
      ..it,
      ruling_count: applying(report.appeals, it.id).ruling_count,
    }),
    message: "An appeal has been ruled on since you saw it. Check that ruling before you change it.",
  )

  for version in seen.value {
    number = version.ruling_count + 1
    ruling = Ruling { verdict, reply, senior_id: user.id, ruled_at: tx.now, number }
    appeal = db.appeals.get((match_id, trainee_id, version.id)) else panic("it's on the report")
    db.appeals.put((match_id, trainee_id, version.id), Appeal { ..appeal, ruling })
  }
}

fn applying(appeals: [ShownAppeal], id: Str) -> ShownAppeal {
  appeal = appeals.first_where(it => it.id == id)
    else fail calls.not_found("That appeal has been withdrawn.")
  if appeal.state is none {
    fail calls.invalid("That appeal no longer applies, since the reference list was corrected.")
  }

  appeal
}
