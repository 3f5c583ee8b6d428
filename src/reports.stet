// A locked log, lined up against the reference list. Marks are never saved, so a correction to the
// list reaches every report at once.
import server/backend { User }
import server/private_rows { Private }
import ../share/marks { AppealState, Line, MarkedLine, Tally, tally }
import ./access
import ./account
import ./marking
import ./matches { ShownMatch }
import ./placing
import ./roles { Role }
import ./sheets { Sheet }
import ./state { Appeal, State }

// Returns none until the log is locked, and for a user who may not see both lists.
fn lined_up(db: State, user: User, match_id: Str, trainee_id: Str) -> List<Line>? {
  claim if result is some(lines) { are_marks_of(lines, db, match_id, trainee_id) }
  claim (result is not none)
    == (db.matches.row(match_id) is not none
      and access.reference(db, user, match_id) is not none
      and db.logs.row((match_id, trainee_id)) is some(log)
      and log.handed_in_at is not none
      and access.log_sheet(user, log) is not none)

  log = try db.logs.get((match_id, trainee_id))
  if not log.is_locked() { return none }
  game = try db.matches.get(match_id)
  reference = try access.reference(db, user, match_id)
  sheet = try access.log_sheet(user, log)
  marking.mark(reference.events(), sheet.events(), game.details.terms.tolerance)
}

// Those lines with their appeals. Every screen's counts come from here.
pub fn marked(db: State, user: User, match_id: Str, trainee_id: Str) -> List<MarkedLine>? {
  claim (result is not none)
    == (lined_up(db, user, match_id, trainee_id) is not none
      and (trainee_id == user.id or user.role >= Role.senior.rank()))

  // Appeals never change the pairing, and only this log's count.
  claim if result is some(found) {
    are_marks_of(found.map(it => it.line), db, match_id, trainee_id)
  }

  claim if result is some(found) {
    lined_up(db, user, match_id, trainee_id) is some(paired)
      and access.appeals_on(db, user, match_id, trainee_id) is some(its_own)
      and found == placing.with_appeals(paired, lines_and_states(its_own))
  }

  lines = try lined_up(db, user, match_id, trainee_id)
  appeals = try access.appeals_on(db, user, match_id, trainee_id)
  placing.with_appeals(lines, lines_and_states(appeals))
}

fn lines_and_states(appeals: [(Text, Appeal)]) -> List<(Line, AppealState)> {
  claim result.size == appeals.size
  claim every i in 0..result.size { result[i] == (appeals[i].1.line, appeals[i].1.state()) }

  appeals.map(((_, appeal)) => (appeal.line, appeal.state()))
}

// The lines come of marking this trainee's locked log of this match, against this match's reference
// list, with this match's tolerance.
pub spec fn are_marks_of(lines: [Line], db: State, match_id: Str, trainee_id: Str) -> Bool {
  game = db.matches.row(match_id) else return false
  log = db.logs.row((match_id, trainee_id)) else return false
  log.handed_in_at is not none and any reference: Sheet {
    any logged: Sheet {
      db.references.row(match_id)?.sheet == Private(match_id, reference)
        and log.sheet == Private(log.sheet.owner, logged)
        and lines == marking.mark(reference.events(), logged.events(), game.details.terms.tolerance)
    }
  }
}

// The counts are those of that report, and are none just when the user can't have it.
pub spec fn are_counts_of(
  counts: Tally?,
  db: State,
  user: User,
  match_id: Str,
  trainee_id: Str,
) -> Bool {
  counts
    == if marked(db, user, match_id, trainee_id) is some(lines) { some(tally(lines)) } else { none }
}

pub data ShownRuling { reply: Text?, senior: Text, ruled_at: Moment }

// `state` is none while the appeal doesn't apply, because the report has no line for it.
pub data ShownAppeal {
  key id: Text,
  line: Line,
  reason: Text,
  made_at: Moment,
  state: AppealState?,
  ruling_count: Int,
  ruling: ShownRuling?,
}

fn shown_appeals(db: State, appeals: [(Text, Appeal)], lines: [Line]) -> List<ShownAppeal> {
  places = placing.place(appeals.map(it => it.1.line), lines)
  List.filled_by(appeals.size, i => {
    (id, appeal) = appeals[i]
    ShownAppeal {
      id,
      line: appeal.line,
      reason: appeal.reason,
      made_at: appeal.made_at,
      state: places[i].map(_ => appeal.state()),
      ruling_count: appeal.ruling?.number else 0,
      ruling: appeal.ruling.map(it => ShownRuling {
        reply: it.reply,
        senior: account.name_of(db, it.senior_id),
        ruled_at: it.ruled_at,
      }),
    }
  })
}

// When each of a locked log's waiting appeals was made.
pub fn waiting_since(db: State, user: User, match_id: Str, trainee_id: Str) -> List<Moment> {
  appeals =
    access.appeals_on(db, user, match_id, trainee_id) else panic("its reader may see its appeals")

  // The desk asks about every log, so this marks only those that it has to.
  if appeals.all(it => it.1.ruling is not none) { return [] }
  lines = lined_up(db, user, match_id, trainee_id) else panic("its reader may see both lists")
  shown_appeals(db, appeals, lines).filter(it => it.state == :waiting).map(it => it.made_at)
}

pub data Report {
  game: ShownMatch,
  trainee: Text,
  handed_in_at: Moment,
  corrected_at: Moment?,  // if the reference list has changed since the hand-in
  lines: List<MarkedLine>,
  appeals: List<ShownAppeal>,  // oldest first
  may_appeal: Bool,
  may_rule: Bool,
}

export query one(user: User, db: State, match_id: Text, trainee_id: Text) -> Report {
  claim if succeeds {
    are_marks_of(result.lines.map(it => it.line), db, match_id, trainee_id)
  }

  claim if succeeds { marked(db, user, match_id, trainee_id) == result.lines }

  game = access.visible_match(db, user, match_id)
  log = access.locked_log(db, user, match_id, trainee_id)
  handed_in_at = log.handed_in_at else panic("the log is locked")
  last_change = db.references.get(match_id)?.corrected_at
  lines = marked(db, user, match_id, trainee_id) else panic("its reader may see both lists")
  appeals = access.appeals_on(db, user, match_id, trainee_id) else panic("and its appeals")
  Report {
    game: matches.shown(match_id, game),
    trainee: account.name_of(db, trainee_id),
    handed_in_at,
    corrected_at: if last_change is some(at) and at >= handed_in_at { at } else { none },
    appeals: shown_appeals(db, appeals, lines.map(it => it.line)),
    lines,
    may_appeal: access.may_appeal(user, trainee_id),
    may_rule: access.may_rule(user, trainee_id),
  }
}
