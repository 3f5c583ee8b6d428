// A match's reference list, as seniors keep it. Trainees only ever see one in a report.
import calls { Edit, Seen }
import server/backend { Tx, User }
import server/private_rows { Private }
import ../share/events { Entry, Event }
import ./access
import ./sheets { Sheet }
import ./state { Match, Reference, State }

export query list(user: User, db: State, match_id: Text) -> List<Entry> {
  access.reference_to_manage(db, user, match_id).1.entries
}

export mutation add(user: User, edit db: State, edit tx: Tx, match_id: Text, entries: List<Entry>) {
  (game, saved) = access.reference_to_manage(db, user, match_id)
  var sheet = copy saved
  sheet.add(entries, game.details.terms)
  if sheet != saved { save(edit db, match_id, game, sheet, tx.now) }
}

export mutation change(
  user: User,
  edit db: State,
  edit tx: Tx,
  match_id: Text,
  id: Int,
  change: Edit<Event>,
) -> Event {
  (game, saved) = access.reference_to_manage(db, user, match_id)
  var sheet = copy saved
  event = sheet.change(id, change, game.details.terms)
  if sheet != saved { save(edit db, match_id, game, sheet, tx.now) }
  event
}

export mutation remove(user: User, edit db: State, edit tx: Tx, match_id: Text, seen: Seen<Entry>) {
  // An opened match's list isn't left empty.
  spec emptied = Private(match_id, Sheet {})
  claim if db.matches.row(match_id)?.stage != :draft and succeeds {
    db.references.row(match_id)?.sheet != emptied
  }

  (game, saved) = access.reference_to_manage(db, user, match_id)
  var sheet = copy saved
  sheet.remove(seen)
  if sheet.entries.is_empty() and game.stage != :draft {
    fail calls.invalid("This match has been opened, so its reference list can't be empty.")
  }

  if sheet != saved { save(edit db, match_id, game, sheet, tx.now) }
}

fn save(edit db: State, match_id: Str, game: Match, take sheet: Sheet, now: Moment) {
  corrected_at = if game.stage is :draft { none } else { some(now) }
  db.references.put(match_id, Reference { sheet: Private(match_id, sheet), corrected_at })
}
