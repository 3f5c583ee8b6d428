// Appeals against the mistakes in a report.
import calls
import server/backend { Tx, User }
import ../share/marks { Line }
import ./access
import ./reports { ShownAppeal }
import ./state { Appeal, State }

pub type Reason = state.Reason

// Each line becomes an appeal of its own. To appeal two identical lines, send that line twice.
export mutation make(
  user: User,
  edit db: State,
  edit tx: Tx,
  match_id: Text,
  trainee_id: Text,
  lines: List<Line>,
  reason: Reason,
) {
  access.check_may_appeal(user, trainee_id)
  report = reports.one(user, db, match_id, trainee_id)
  if lines.is_empty() { fail calls.invalid("Pick at least one line to appeal.") }

  var appealed = report.appeals.map(it => it.line)
  for line in lines {
    check_is_free(line, report.lines, appealed)
    appealed.push(line)
    db.appeals.insert((match_id, trainee_id, tx.new_id()), Appeal { line, reason, made_at: tx.now })
  }
}

fn check_is_free(line: Line, lines: [Line], appealed: [Line]) {
  copies = lines.count(it => it == line)
  if copies == 0 {
    fail calls.invalid("Your report has changed since you picked these lines. Pick them again.")
  }

  if line.outcome() is :correct {
    fail calls.invalid("The {line.event().describe()} is correct, so there's nothing to appeal.")
  }

  if appealed.count(it => it == line) >= copies {
    fail calls.invalid("The {line.event().describe()} has already been appealed.")
  }
}

export mutation withdraw(user: User, edit db: State, match_id: Text, trainee_id: Text, id: Text) {
  access.check_may_appeal(user, trainee_id)
  _ = applying(reports.one(user, db, match_id, trainee_id).appeals, id)
  db.appeals.remove((match_id, trainee_id, id))
}

fn applying(appeals: [ShownAppeal], id: Str) -> ShownAppeal {
  appeal = appeals.first_where(it => it.id == id)
    else fail calls.not_found("That appeal has been withdrawn.")
  if not appeal.applies {
    fail calls.invalid("That appeal no longer applies, since the reference list was corrected.")
  }

  appeal
}
