// A locked log, lined up against the reference list. Marks are never saved, so a correction to the
// list reaches every report at once.
import server/backend { User }
import server/private_rows { Private }
import ../share/marks { AppealState, Line, MarkedLine, Tally, tally }
import ./access
import ./account
import ./marking
import ./matches { ShownMatch }
import ./placing { Marks, PlacedAppeal }
import ./roles { Role }
import ./sheets { Sheet }
import ./state { Appeal, State }

// Returns none until the log is locked, and for a user who may not see both lists.
fn lined_up(db: State, user: User, match_id: Str, trainee_id: Str) -> List<Line>? {
  claim if result is some(lines) { are_marks_of(lines, db, match_id, trainee_id) }
  claim (result is not none)
    == (db.matches.row(match_id) is not none
      and access.reference(db, user, match_id) is not none
      and db.logs.row((match_id, trainee_id)) is some(log)
      and log.handed_in_at is not none
      and access.log_sheet(user, log) is not none)

  log = try db.logs.get((match_id, trainee_id))
  if not log.is_locked() { return none }
  game = try db.matches.get(match_id)
  reference = try access.reference(db, user, match_id)
  sheet = try access.log_sheet(user, log)
  marking.mark(reference.events(), sheet.events(), game.details.terms.tolerance)
}

// Those lines with their appeals. Every screen's counts come from here.
fn marked(db: State, user: User, match_id: Str, trainee_id: Str) -> Marks? {
  claim (result is not none)
    == (lined_up(db, user, match_id, trainee_id) is not none
      and (trainee_id == user.id or user.role >= Role.senior.rank()))

  // Appeals never change the pairing, and only this log's count.
  claim if result is some(found) {
    are_marks_of(found.lines.map(it => it.line), db, match_id, trainee_id)
  }

  claim if result is some(found) {
    lined_up(db, user, match_id, trainee_id) is some(paired)
      and access.appeals_on(db, user, match_id, trainee_id) is some(its_own)
      and found == placing.with_appeals(paired, its_own)
  }

  lines = try lined_up(db, user, match_id, trainee_id)
  appeals = try access.appeals_on(db, user, match_id, trainee_id)
  placing.with_appeals(lines, appeals)
}

// Just the lines, for a screen that only counts.
pub fn marked_lines(db: State, user: User, match_id: Str, trainee_id: Str) -> List<MarkedLine>? {
  claim result == marked(db, user, match_id, trainee_id)?.lines

  Marks { lines, .. } = try marked(db, user, match_id, trainee_id)
  lines
}

// The marks, but only if an appeal that's `wanted` has no ruling. Some screens look for waiting
// appeals in every log, and this spares them marking most.
pub fn marked_if_unruled(
  db: State,
  user: User,
  match_id: Str,
  trainee_id: Str,
  wanted: fn(Appeal) -> Bool,
) -> Marks? {
  claim result is none or result == marked(db, user, match_id, trainee_id)

  appeals =
    access.appeals_on(db, user, match_id, trainee_id) else panic("its reader may see its appeals")
  if not appeals.any(it => it.1.ruling is none and wanted(it.1)) { return none }
  lines = lined_up(db, user, match_id, trainee_id) else panic("its reader may see both lists")
  placing.with_appeals(lines, appeals)
}

// The lines come of marking this trainee's locked log of this match, against this match's reference
// list, with this match's tolerance.
pub spec fn are_marks_of(lines: [Line], db: State, match_id: Str, trainee_id: Str) -> Bool {
  game = db.matches.row(match_id) else return false
  log = db.logs.row((match_id, trainee_id)) else return false
  log.handed_in_at is not none and any reference: Sheet {
    any logged: Sheet {
      db.references.row(match_id)?.sheet == Private(match_id, reference)
        and log.sheet == Private(log.sheet.owner, logged)
        and lines == marking.mark(reference.events(), logged.events(), game.details.terms.tolerance)
    }
  }
}

// The counts are those of that report, and are none just when the user can't have it.
pub spec fn are_counts_of(
  counts: Tally?,
  db: State,
  user: User,
  match_id: Str,
  trainee_id: Str,
) -> Bool {
  counts
    == if marked(db, user, match_id, trainee_id) is some(it) { some(tally(it.lines)) } else { none }
}

pub data ShownRuling { reply: Text?, senior: Text, ruled_at: Moment }

// `state` is none while the appeal doesn't apply, because the report has no line for it.
pub data ShownAppeal {
  key id: Text,
  line: Line,
  reason: Text,
  made_at: Moment,
  state: AppealState?,
  ruling_count: Int,
  ruling: ShownRuling?,
}

fn shown_appeal(db: State, appeal: PlacedAppeal) -> ShownAppeal {
  saved = appeal.saved
  ShownAppeal {
    id: appeal.id,
    line: saved.line,
    reason: saved.reason,
    made_at: saved.made_at,
    state: appeal.state(),
    ruling_count: saved.ruling?.number else 0,
    ruling: saved.ruling.map(it => ShownRuling {
      reply: it.reply,
      senior: account.name_of(db, it.senior_id),
      ruled_at: it.ruled_at,
    }),
  }
}

pub data Report {
  game: ShownMatch,
  trainee: Text,
  handed_in_at: Moment,
  corrected_at: Moment?,  // if the reference list has changed since the hand-in
  lines: List<MarkedLine>,
  appeals: List<ShownAppeal>,  // oldest first
  may_appeal: Bool,
  may_rule: Bool,
}

export query one(user: User, db: State, match_id: Text, trainee_id: Text) -> Report {
  claim if succeeds {
    are_marks_of(result.lines.map(it => it.line), db, match_id, trainee_id)
  }

  claim if succeeds {
    marked(db, user, match_id, trainee_id)?.lines == result.lines
  }

  game = access.visible_match(db, user, match_id)
  log = access.locked_log(db, user, match_id, trainee_id)
  handed_in_at = log.handed_in_at else panic("the log is locked")
  last_change = db.references.get(match_id)?.corrected_at
  Marks { lines, appeals } =
    marked(db, user, match_id, trainee_id) else panic("its reader may see both lists")
  Report {
    game: matches.shown(match_id, game),
    trainee: account.name_of(db, trainee_id),
    handed_in_at,
    corrected_at: if last_change is some(at) and at >= handed_in_at { at } else { none },
    lines,
    appeals: appeals.map(it => shown_appeal(db, it)),
    may_appeal: access.may_appeal(user, trainee_id),
    may_rule: access.may_rule(user, trainee_id),
  }
}
