// Proves that until a trainee's log is locked, no reply to them depends on that match's reference
// list. Each proof makes one call twice, with two different lists. Nothing runs this code.
//
// Add to it for each new query that reads the State, and each new mutation of a trainee's log.
import calls { Edit, Seen }
import server/backend { Tx, User }
import ../share/events { Entry, Event }
import ../share/marks { Line }
import ./account
import ./advice
import ./appeals { Reason, ReplyText, Verdict, Version }
import ./logs
import ./matches
import ./overview
import ./progress
import ./references
import ./reports
import ./roles { Role }
import ./standings
import ./state { Log, Reference, State }

// Any other reference list for a match, with any other date of correction.
pub data Secret { match_id: Text, other: Reference }

// A refusal could give a secret away too, so it's compared like any other reply.
type Outcome<T, E> = replied(T) | refused(E)

fn outcome<T, E>(call: fn() -> T fails E) -> Outcome<T, E> {
  :replied(call() catch refusal { return :refused(refusal) })
}

fn hides<T: Owned, E: Owned>(
  secret: Secret,
  user: User,
  db: State,
  call: fn(State) -> T fails E,
) -> ProofOnly<Bool> {
  // This doesn't ask access.stet, or a mistake there would change the rule along with the code.
  is_locked = db.logs.get((secret.match_id, user.id))?.handed_in_at is not none
  if is_locked or user.role >= Role.senior.rank() { return proof_only(true) }

  var changed = copy db

  // allow(lost-edit): the copy is only there to be compared.
  changed.references.put(secret.match_id, secret.other)
  (first, second) = (outcome(() => call(db)), outcome(() => call(changed)))
  proof_only(identical(first, second))
}

pub fn report_hides(
  secret: Secret,
  user: User,
  db: State,
  match_id: Text,
  trainee_id: Text,
) -> ProofOnly<Bool> fails nothing {
  claim result

  hides(secret, user, db, it => reports.one(user, it, match_id, trainee_id))
}

pub fn home_hides(secret: Secret, user: User, db: State) -> ProofOnly<Bool> fails nothing {
  claim result

  hides(secret, user, db, it => overview.home(user, it))
}

pub fn progress_hides(secret: Secret, user: User, db: State, trainee_id: Text) -> ProofOnly<Bool>
    fails nothing {
  claim result

  hides(secret, user, db, it => progress.of_trainee(user, it, trainee_id))
}

pub fn advice_hides(
  secret: Secret,
  user: User,
  db: State,
  match_id: Text,
  trainee_id: Text,
) -> ProofOnly<Bool> fails nothing {
  claim result

  hides(secret, user, db, it => advice.list(user, it, match_id, trainee_id))
}

pub fn own_data_hides(secret: Secret, user: User, db: State, match_id: Text) -> ProofOnly<Bool>
    fails nothing {
  claim result

  hides(
    secret,
    user,
    db,
    it => (outcome(() => account.me(user, it)), outcome(() => logs.mine(user, it, match_id))),
  )
}

pub fn seniors_queries_hide(
  secret: Secret,
  user: User,
  db: State,
  match_id: Text,
  event: Event,
  copy_number: Int,
) -> ProofOnly<Bool> fails nothing {
  claim result

  hides(
    secret,
    user,
    db,
    it => (
      outcome(() => matches.one(user, it, match_id)),
      outcome(() => progress.of_everyone(user, it)),
      outcome(() => references.list(user, it, match_id)),
      outcome(() => standings.of_match(user, it, match_id)),
      outcome(() => standings.waiting_on(user, it, match_id, event, copy_number)),
    ),
  )
}

pub type Write =
  | start
  | add(List<Entry>)
  | change(Int, Edit<Event>)
  | remove(Seen<Entry>)
  | hand_in(Seen<List<Entry>>)

// The reply to a write, and the log that it leaves.
fn written(user: User, db: State, tx: Tx, match_id: Text, write: Write) -> (Event?, Log?) {
  var draft = copy db, its_tx = copy tx, reply: Event? = none
  match write {
    // allow(lost-edit): this is a dry run.
    :start => logs.start(user, edit draft, edit its_tx, match_id)
    :add(entries) => logs.add(user, edit draft, match_id, entries)
    :change(id, change) => reply = logs.change(user, edit draft, match_id, id, change)
    :remove(seen) => logs.remove(user, edit draft, match_id, seen)
    :hand_in(seen) => logs.hand_in(user, edit draft, edit its_tx, match_id, seen)
  }

  (reply, draft.logs.get((match_id, user.id)))
}

pub fn writing_hides(
  secret: Secret,
  user: User,
  db: State,
  tx: Tx,
  match_id: Text,
  write: Write,
) -> ProofOnly<Bool> fails nothing {
  claim result

  hides(secret, user, db, it => written(user, it, tx, match_id, write))
}

// An appeal names a line, so a refusal could tell a right guess at the list from a wrong one.
pub fn appealing_hides(
  secret: Secret,
  user: User,
  db: State,
  tx: Tx,
  match_id: Text,
  trainee_id: Text,
  lines: List<Line>,
  reason: Reason,
) -> ProofOnly<Bool> fails nothing {
  claim result

  hides(secret, user, db, it => {
    var draft = copy it, its_tx = copy tx

    // allow(lost-edit): this is a dry run.
    appeals.make(user, edit draft, edit its_tx, match_id, trainee_id, lines, reason)
  })
}

pub fn withdrawing_hides(
  secret: Secret,
  user: User,
  db: State,
  match_id: Text,
  trainee_id: Text,
  id: Text,
) -> ProofOnly<Bool> fails nothing {
  claim result

  hides(secret, user, db, it => {
    var draft = copy it

    // allow(lost-edit): this is a dry run.
    appeals.withdraw(user, edit draft, match_id, trainee_id, id)
  })
}

pub fn ruling_hides(
  secret: Secret,
  user: User,
  db: State,
  tx: Tx,
  match_id: Text,
  trainee_id: Text,
  seen: Seen<List<Version>>,
  verdict: Verdict,
  reply: ReplyText?,
) -> ProofOnly<Bool> fails nothing {
  claim result

  hides(secret, user, db, it => {
    var draft = copy it, its_tx = copy tx

    // allow(lost-edit): this is a dry run.
    appeals.rule(user, edit draft, edit its_tx, match_id, trainee_id, seen, verdict, reply)
  })
}

pub fn upholding_all_hides(
  secret: Secret,
  user: User,
  db: State,
  tx: Tx,
  match_id: Text,
  shown: Map<Text, Text>,
  reply: ReplyText?,
) -> ProofOnly<Bool> fails nothing {
  claim result

  hides(secret, user, db, it => {
    var draft = copy it, its_tx = copy tx

    // allow(lost-edit): this is a dry run.
    appeals.uphold_all(user, edit draft, edit its_tx, match_id, shown, reply)
  })
}
