// Who may see and do what. Queries and mutations get their rows from these functions, and don't
// test the user themselves.
import calls
import server/backend { User }
import server/private_rows { Private }
import ../share/refusals { barred_reason, locked_reason }
import ./roles { Role }
import ./sheets { Sheet }
import ./state { Advice, Appeal, Log, Match, State }

pub fn is_senior(user: User) -> Bool { user.role >= Role.senior.rank() }

pub fn check_senior(user: User) {
  claim succeeds == (user.role >= Role.senior.rank())

  if not is_senior(user) { fail calls.forbidden("That's only for senior loggers.") }
}

// ## Matches

fn may_see(user: User, game: Match) -> Bool { is_senior(user) or game.stage != :draft }

// The matches that the user may see, with their ids, newest first.
pub fn matches(db: State, user: User) -> List<(Text, Match)> {
  claim every (_, game) in result { user.role >= Role.senior.rank() or game.stage != :draft }

  db.matches.all().reversed().to_list().filter(((_, game)) => may_see(user, game))
}

pub fn visible_match(db: State, user: User, id: Str) -> Match {
  claim succeeds
    == (db.matches.row(id) is some(game)
      and (user.role >= Role.senior.rank() or game.stage != :draft))
  claim if succeeds { db.matches.row(id) == result }

  if db.matches.get(id) is some(game) and may_see(user, game) { return game }
  fail calls.not_found("That match isn't here. It may have been deleted.")
}

// The desk is shared, so any senior may manage any match.
pub fn match_to_manage(db: State, user: User, id: Str) -> Match {
  check_senior(user)
  visible_match(db, user, id)
}

// ## Reference lists

// This is the only way to a reference list. It returns none if the user may not see it.
pub fn reference(db: State, user: User, match_id: Str) -> Sheet? {
  // A trainee can't see the reference list until their own log is locked.
  claim if result is not none and user.role < Role.senior.rank() {
    db.logs.row((match_id, user.id))?.handed_in_at is not none
  }

  // It's that match's list, and no other.
  claim if result is some(sheet) {
    db.references.row(match_id)?.sheet == Private(match_id, sheet)
  }

  // A senior gets it, and so does a trainee once their log is locked.
  claim if (user.role >= Role.senior.rank()
        or db.logs.row((match_id, user.id))?.handed_in_at is not none)
      and db.references.row(match_id)?.sheet.owner == match_id {
    result is not none
  }

  if not is_senior(user) and own_log(db, user, match_id)?.is_locked() != true { return none }
  saved = try db.references.get(match_id)
  saved.sheet.read(private_rows.read_as(match_id))
}

pub fn reference_to_manage(db: State, user: User, match_id: Str) -> (Match, Sheet) {
  game = match_to_manage(db, user, match_id)
  (game, reference(db, user, match_id) else panic("every match has a reference list"))
}

// ## Logs

pub fn own_log(db: State, user: User, match_id: Str) -> Log? { db.logs.get((match_id, user.id)) }

// Every log of a trainee's, with its match and that match's id.
pub fn logs_by(db: State, user: User, trainee_id: Str) -> List<(Text, Match, Log)> {
  check_may_follow(user, trainee_id)
  matches(db, user).filter_map(((id, game)) => some((id, game, try db.logs.get((id, trainee_id)))))
}

// Every log of a match, with its trainee's id.
pub fn logs_of(db: State, user: User, match_id: Str) -> List<(Text, Log)> {
  claim succeeds == (user.role >= Role.senior.rank())
  claim if succeeds {
    every (id, log) in result { db.logs.row((match_id, id)) == log }
  }

  claim if succeeds {
    every id: Text {
      if db.logs.row((match_id, id)) is not none { result.any(it => it.0 == id) }
    }
  }

  check_senior(user)
  db.logs.all().under(match_id).to_list().map(((key, log)) => (key.1, log))
}

// This is the only way to a log's entries. It returns none if the user may not see them.
pub fn log_sheet(user: User, log: Log) -> Sheet? {
  // Besides its trainee, only seniors can read a log, and only once it's been handed in.
  claim (result is not none)
    == (log.sheet.owner == user.id
      or (user.role >= Role.senior.rank() and log.handed_in_at is not none))
  claim if result is some(sheet) { log.sheet == Private(log.sheet.owner, sheet) }

  may_read = log.sheet.owner == user.id or (is_senior(user) and log.is_locked())
  if may_read { log.sheet.read(private_rows.read_as(log.sheet.owner)) } else { none }
}

pub fn is_barred(db: State, user: User, match_id: Str) -> Bool { db.bars.has((match_id, user.id)) }

// The ids of those who are barred from a match, whether or not they have a log of it.
pub fn barred_from(db: State, user: User, match_id: Str) -> List<Text> {
  check_senior(user)
  db.bars.all().under(match_id).keys().map(key => key.1)
}

// A bar makes no difference to someone who had already handed in.
pub fn check_not_barred(db: State, user: User, match_id: Str) {
  if is_barred(db, user, match_id) and own_log(db, user, match_id)?.is_locked() != true {
    fail calls.forbidden(barred_reason)
  }
}

pub fn match_to_log(db: State, user: User, id: Str) -> Match {
  if is_senior(user) {
    fail calls.forbidden("Seniors can see the answers, so only trainees keep logs.")
  }

  visible_match(db, user, id)
}

pub fn log_to_write(db: State, user: User, match_id: Str) -> (Match, Log, Sheet) {
  game = match_to_log(db, user, match_id)
  check_not_barred(db, user, match_id)
  log = own_log(db, user, match_id) else fail calls.invalid("You haven't started this log yet.")
  if log.is_locked() { fail calls.forbidden(locked_reason) }

  (game, log, log_sheet(user, log) else panic("a log is saved under its owner's id"))
}

pub fn check_may_follow(user: User, trainee_id: Str) {
  if trainee_id != user.id and not is_senior(user) {
    fail calls.forbidden("Those results are someone else's.")
  }
}

// A log that has been handed in, for its trainee or a senior.
pub fn locked_log(db: State, user: User, match_id: Str, trainee_id: Str) -> Log {
  claim succeeds
    == ((trainee_id == user.id or user.role >= Role.senior.rank())
      and db.logs.row((match_id, trainee_id))?.handed_in_at is not none)
  claim if succeeds { db.logs.row((match_id, trainee_id)) == result }

  // This comes first, so that a trainee can't learn who else has handed in.
  check_may_follow(user, trainee_id)
  if db.logs.get((match_id, trainee_id)) is some(log) and log.is_locked() { return log }
  fail calls.not_found("There's no report until the log has been handed in.")
}

// ## Advice

// Whoever may read a report may read its advice. This gives each piece with its id, oldest first.
pub fn advice_on(db: State, user: User, match_id: Str, trainee_id: Str) -> List<(Text, Advice)> {
  claim if succeeds { trainee_id == user.id or user.role >= Role.senior.rank() }
  claim if succeeds {
    every (id, given) in result { db.advice.row((match_id, trainee_id, id)) == given }
  }

  _ = locked_log(db, user, match_id, trainee_id)
  db.advice.all().under((match_id, trainee_id)).map(row => (row.key().2, row.value()))
}

pub fn own_advice_count(db: State, user: User, match_id: Str) -> Int {
  db.advice.count_under((match_id, user.id))
}

pub fn may_change_advice(user: User, given: Advice) -> Bool {
  is_senior(user) and given.author_id == user.id
}

pub fn advice_to_change(db: State, user: User, match_id: Str, trainee_id: Str, id: Str) -> Advice {
  check_senior(user)
  _ = locked_log(db, user, match_id, trainee_id)
  given = db.advice.get((match_id, trainee_id, id))
    else fail calls.not_found("That advice has been removed.")
  if not may_change_advice(user, given) {
    fail calls.forbidden("Only its author can change that advice.")
  }

  given
}

// ## Appeals

// An appeal quotes a line of its report, so it's only for the log's owner and seniors. This gives
// each with its id, oldest first, or none if the user may not see them.
pub fn appeals_on(db: State, user: User, match_id: Str, trainee_id: Str) -> List<(Text, Appeal)>? {
  claim (result is not none) == (trainee_id == user.id or user.role >= Role.senior.rank())
  claim if result is some(found) {
    every (id, appeal) in found { db.appeals.row((match_id, trainee_id, id)) == appeal }
  }

  claim if result is some(found) {
    every id: Text {
      if db.appeals.row((match_id, trainee_id, id)) is not none { found.any(it => it.0 == id) }
    }
  }

  claim if result is some(found) {
    every i in 1..found.size { found[i - 1].0 < found[i].0 }
  }

  if trainee_id != user.id and not is_senior(user) { return none }
  db.appeals.all().under((match_id, trainee_id)).to_list().map(((key, appeal)) => (key.2, appeal))
}

// Their role, a bar and the match's stage make no difference.
pub fn may_appeal(user: User, trainee_id: Str) -> Bool { trainee_id == user.id }

pub fn check_may_appeal(user: User, trainee_id: Str) {
  if not may_appeal(user, trainee_id) {
    fail calls.forbidden("Only a log's owner can appeal its lines, or withdraw an appeal.")
  }
}

pub fn may_rule(user: User, trainee_id: Str) -> Bool { is_senior(user) and trainee_id != user.id }

pub fn check_may_rule(user: User, trainee_id: Str) {
  check_senior(user)
  if not may_rule(user, trainee_id) {
    fail calls.forbidden("This log is your own, so another senior has to rule on its appeals.")
  }
}
