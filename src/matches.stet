// Practice matches, which seniors set up, open and close.
import calls { Edit, Seen }
import time
import server/backend { Tx, User }
import server/private_rows { Private }
import ../share/events { Entry }
import ./access
import ./sheets { Sheet }
import ./state { Match, Reference, State }

pub type Details = state.Details
pub type Stage = state.Stage

pub data ShownMatch { key id: Text, details: Details, stage: Stage }

pub fn shown(id: Str, game: Match) -> ShownMatch {
  ShownMatch { id, details: game.details, stage: game.stage }
}

export query one(user: User, db: State, id: Text) -> ShownMatch {
  shown(id, access.match_to_manage(db, user, id))
}

export mutation create(user: User, edit db: State, edit tx: Tx, details: Details) -> Text {
  access.check_senior(user)
  check_due(details.due, tx.now)
  id = tx.new_id()
  db.matches.insert(id, Match { details })
  db.references.insert(id, Reference { sheet: Private(id, Sheet {}) })
  id
}

export mutation update(
  user: User,
  edit db: State,
  edit tx: Tx,
  id: Text,
  change: Edit<Details>,
) -> Details {
  (game, reference) = access.reference_to_manage(db, user, id)
  details = change.over(game.details)
  if details.due != game.details.due { check_due(details.due, tx.now) }
  if details.terms != game.details.terms and game.stage != :draft {
    fail calls.invalid("This match has been opened, so its sport, clock and tolerance are fixed.")
  }

  if reference.first_misfit(details.terms) is some(reason) {
    fail calls.invalid("The reference list wouldn't fit any more. {reason}")
  }

  db.matches.put(id, Match { ..game, details })
  details
}

// The server doesn't know the senior's time zone, so a date has passed once it has everywhere.
fn check_due(due: time.Date?, now: Moment) {
  if due is some(day) and day < time.date(now - 12h) {
    fail calls.invalid("That date has already passed.", field: "due")
  }
}

// Lets trainees start their logs. A closed match can be opened again.
export mutation open(user: User, edit db: State, seen: Seen<ShownMatch>) {
  // A match isn't opened with an empty list.
  claim if succeeds {
    db.references.row(seen.value.id)?.sheet != Private(seen.value.id, Sheet {})
  }

  id = seen.value.id
  (game, reference) = access.reference_to_manage(db, user, id)
  seen.check_unchanged(shown(id, game))
  if reference.entries.is_empty() {
    fail calls.invalid("Enter the reference list before you open the match.")
  }

  db.matches.put(id, Match { ..game, stage: :open })
}

export mutation close(user: User, edit db: State, seen: Seen<ShownMatch>) {
  id = seen.value.id
  game = access.match_to_manage(db, user, id)
  seen.check_unchanged(shown(id, game))
  if game.stage is :draft { fail calls.invalid("This match hasn't been opened yet.") }
  db.matches.put(id, Match { ..game, stage: :closed })
}

export mutation delete(
  user: User,
  edit db: State,
  seen: Seen<ShownMatch>,
  seen_list: Seen<List<Entry>>,
) {
  // This can't be undone, so it deletes only the very details and events that the senior saw.
  claim if succeeds {
    (old db).matches.row(seen.value.id)?.details == seen.value.details
      and (old db).references.row(seen.value.id)?.sheet
        == Private(seen.value.id, Sheet { entries: seen_list.value })
  }

  id = seen.value.id
  (game, reference) = access.reference_to_manage(db, user, id)
  if game.stage != :draft {
    fail calls.invalid("This match has been opened, so it can be closed but not deleted.")
  }

  seen.check_unchanged(shown(id, game))
  seen_list.check_unchanged(
    reference.entries,
    message: "The reference list has changed since you saw it. Check it before you delete it.",
  )
  db.matches.remove(id)
  db.references.remove(id)
  for key in db.bars.all().under(id).keys() { db.bars.remove(key) }
}
