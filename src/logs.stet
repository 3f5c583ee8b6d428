// A trainee's own log of a match, from starting it to handing it in.
import calls { Edit, Seen }
import server/backend { Tx, User }
import server/private_rows { Private }
import ../share/events { Entry, Event }
import ./access
import ./matches { ShownMatch }
import ./sheets { Sheet }
import ./state { Log, State }

pub type Status = not_started | started(at: Moment) | handed_in(at: Moment) | barred

pub fn status_of(log: Log?, is_barred: Bool) -> Status {
  if log?.handed_in_at is some(at) { return :handed_in(at) }
  if is_barred { return :barred }
  if log is some(saved) { :started(saved.started_at) } else { :not_started }
}

pub data OwnLog { game: ShownMatch, status: Status, entries: List<Entry> }

export query mine(user: User, db: State, match_id: Text) -> OwnLog {
  game = access.match_to_log(db, user, match_id)
  log = access.own_log(db, user, match_id)
  sheet = if log is some(saved) { access.log_sheet(user, saved) } else { none }
  OwnLog {
    game: matches.shown(match_id, game),
    status: status_of(log, access.is_barred(db, user, match_id)),
    entries: sheet?.entries else [],
  }
}

export mutation start(user: User, edit db: State, edit tx: Tx, match_id: Text) {
  game = access.match_to_log(db, user, match_id)
  access.check_not_barred(db, user, match_id)
  if access.own_log(db, user, match_id) is not none { return }
  if game.stage != :open {
    fail calls.invalid("This match has been closed, so it's too late to start.")
  }

  db.logs.insert((match_id, user.id), Log { sheet: Private(user.id, Sheet {}), started_at: tx.now })
}

export mutation add(user: User, edit db: State, match_id: Text, entries: List<Entry>) {
  (game, log, saved) = access.log_to_write(db, user, match_id)
  var sheet = copy saved
  sheet.add(entries, game.details.terms)
  db.logs.put((match_id, user.id), Log { ..log, sheet: Private(user.id, sheet) })
}

export mutation change(
  user: User,
  edit db: State,
  match_id: Text,
  id: Int,
  change: Edit<Event>,
) -> Event {
  (game, log, saved) = access.log_to_write(db, user, match_id)
  var sheet = copy saved
  event = sheet.change(id, change, game.details.terms)
  db.logs.put((match_id, user.id), Log { ..log, sheet: Private(user.id, sheet) })
  event
}

export mutation remove(user: User, edit db: State, match_id: Text, seen: Seen<Entry>) {
  (_, log, saved) = access.log_to_write(db, user, match_id)
  var sheet = copy saved
  sheet.remove(seen)
  db.logs.put((match_id, user.id), Log { ..log, sheet: Private(user.id, sheet) })
}

// This can't be undone, so it locks only the very entries that the trainee was looking at.
export mutation hand_in(
  user: User,
  edit db: State,
  edit tx: Tx,
  match_id: Text,
  seen: Seen<List<Entry>>,
) {
  // What's locked is what they saw, which isn't empty, and it's dated now.
  claim if succeeds {
    not seen.value.is_empty()
      and db.logs.row((match_id, user.id)) is some(locked)
      and locked.handed_in_at == tx.now
      and locked.sheet == Private(user.id, Sheet { entries: seen.value })
  }

  (_, log, sheet) = access.log_to_write(db, user, match_id)
  seen.check_unchanged(
    sheet.entries,
    message: "Your log has changed since you saw it. Check it, and hand it in again.",
  )
  if sheet.entries.is_empty() {
    fail calls.invalid("Log at least one event before you hand in.")
  }

  db.logs.put((match_id, user.id), Log { ..log, handed_in_at: tx.now })
}
