// What seniors tell a trainee about a log that's been handed in.
import calls { Edit, Seen }
import server/backend { Tx, User }
import ./access
import ./account
import ./state { Advice, Match, State }

pub type Note = state.Note

pub data ShownAdvice { key id: Text, note: Note, author: Text, given_at: Moment, may_change: Bool }

// Advice on the whole log comes first, and then the rest in the order of the match.
export query list(user: User, db: State, match_id: Text, trainee_id: Text) -> List<ShownAdvice> {
  access.advice_on(db, user, match_id, trainee_id)
    .map(((id, given)) => ShownAdvice {
      id,
      note: given.note,
      author: account.name_of(db, given.author_id),
      given_at: given.given_at,
      may_change: access.may_change_advice(user, given),
    })
    .sorted_by(it => it.note.at?.seconds else -1)
}

export mutation give(
  user: User,
  edit db: State,
  edit tx: Tx,
  match_id: Text,
  trainee_id: Text,
  note: Note,
) {
  game = access.match_to_manage(db, user, match_id)
  _ = access.locked_log(db, user, match_id, trainee_id)
  check_time(note, game)
  db.advice.insert((match_id, trainee_id, tx.new_id()), Advice {
    note,
    author_id: user.id,
    given_at: tx.now,
  })
}

export mutation change(
  user: User,
  edit db: State,
  match_id: Text,
  trainee_id: Text,
  id: Text,
  change: Edit<Note>,
) -> Note {
  given = access.advice_to_change(db, user, match_id, trainee_id, id)
  note = change.over(given.note)
  check_time(note, access.match_to_manage(db, user, match_id))
  db.advice.put((match_id, trainee_id, id), Advice { ..given, note })
  note
}

export mutation remove(
  user: User,
  edit db: State,
  match_id: Text,
  trainee_id: Text,
  id: Text,
  seen: Seen<Note>,
) {
  seen.check_unchanged(access.advice_to_change(db, user, match_id, trainee_id, id).note)
  db.advice.remove((match_id, trainee_id, id))
}

fn check_time(note: Note, game: Match) {
  terms = game.details.terms
  if note.at is some(at) and not terms.covers(at) {
    fail calls.invalid("This match's clock runs from {terms.stretch()}.", field: "at")
  }
}
