// A locked log, lined up against the reference list. Marks are never saved, so a correction to the
// list reaches every report at once.
import server/backend { User }
import ../share/marks { Line }
import ./access
import ./account
import ./marking
import ./matches { ShownMatch }
import ./state { Log, Match, State }

// Returns none until the log is locked, and for a user who may not see both lists.
pub fn marked(db: State, user: User, match_id: Str, game: Match, log: Log) -> List<Line>? {
  if not log.is_locked() { return none }
  reference = try access.reference(db, user, match_id)
  sheet = try access.log_sheet(user, log)
  marking.mark(reference.events(), sheet.events(), game.details.terms.tolerance)
}

pub data Report {
  game: ShownMatch,
  trainee: Text,
  handed_in_at: Moment,
  corrected_at: Moment?,  // if the reference list has changed since the hand-in
  lines: List<Line>,
}

export query one(user: User, db: State, match_id: Text, trainee_id: Text) -> Report {
  game = access.visible_match(db, user, match_id)
  log = access.locked_log(db, user, match_id, trainee_id)
  handed_in_at = log.handed_in_at else panic("the log is locked")
  last_change = db.references.get(match_id)?.corrected_at
  Report {
    game: matches.shown(match_id, game),
    trainee: account.name_of(db, trainee_id),
    handed_in_at,
    corrected_at: if last_change is some(at) and at >= handed_in_at { at } else { none },
    lines: marked(db, user, match_id, game, log) else panic("its reader may see both lists"),
  }
}
