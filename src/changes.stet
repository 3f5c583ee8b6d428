// How each table may change. `State.rules` names these tests, and runs them after every change.
// They're `inline` for the proof, which otherwise can't follow a rule through a mutation's loop.
import server/saved_state { Tx }
import server/store { SavedKey, Table }
import ./roles { Role }
import ./state { Appeal, Match, State }

// This doesn't ask access.stet, or a mistake there would change the rules along with the code.
fn is_by_senior(tx: Tx) -> Bool { tx.role >= Role.senior.rank() }

fn is_untouched<K: SavedKey, V: Copy + Owned + Equal>(
  before: Table<K, V>,
  after: Table<K, V>,
) -> Bool {
  after.all_changes(before, (_, _, _) => false)
}

fn has_locked_log(db: State, match_id: Str, trainee_id: Str) -> Bool {
  db.logs.get((match_id, trainee_id))?.handed_in_at is not none
}

// ## Names

pub inline fn may_set_names(before: State, after: State, tx: Tx) -> Bool {
  is_by_senior(tx) or after.names.all_changes(before.names, (id, _, _) => id == tx.user_id)
}

// ## Matches

pub inline fn may_change_matches(before: State, after: State, tx: Tx) -> Bool {
  is_by_senior(tx) or is_untouched(before.matches, after.matches)
}

pub inline fn opened_matches_last(before: State, after: State) -> Bool {
  after.matches.all_changes(before.matches, (_, was, now) => is_lasting(was, now))
}

fn is_lasting(was: Match?, now: Match?) -> Bool {
  previous = was else return true
  if previous.stage is :draft { return true }
  now is some(next) and next.stage != :draft and next.details.terms == previous.details.terms
}

// ## Reference lists

pub inline fn may_change_lists(before: State, after: State, tx: Tx) -> Bool {
  is_by_senior(tx) or is_untouched(before.references, after.references)
}

pub inline fn corrections_are_dated(before: State, after: State, tx: Tx) -> Bool {
  after.references.all_changes(before.references, (id, _, reference) => {
    had_opened = before.matches.get(id) is some(game) and game.stage != :draft
    not had_opened or reference?.corrected_at == tx.now
  })
}

// ## Logs

pub inline fn may_write_logs(before: State, after: State, tx: Tx) -> Bool {
  after.logs.all_changes(before.logs, (key, _, log) => {
    not is_by_senior(tx) and key.1 == tx.user_id and (log is none or log?.sheet.owner == tx.user_id)
  })
}

pub inline fn locked_logs_last(before: State, after: State) -> Bool {
  after.logs.all_old_rows(before.logs, log => log.handed_in_at is none)
}

pub inline fn logs_start_while_open(before: State, after: State) -> Bool {
  after.logs.all_changes(before.logs, (key, was, _) => {
    was is not none or after.matches.get(key.0)?.stage == :open
  })
}

pub inline fn no_writer_is_barred(before: State, after: State) -> Bool {
  after.logs.all_changes(before.logs, (key, _, _) => not after.bars.has(key))
}

// ## Bars

pub inline fn bars_last(before: State, after: State) -> Bool {
  after.bars.all_changes(
    before.bars,
    (key, _, bar) => bar is not none or not after.matches.has(key.0),
  )
}

// ## Advice

pub inline fn advice_is_signed(before: State, after: State, tx: Tx) -> Bool {
  after.advice.all_changes(before.advice, (key, was, now) => {
    is_by_senior(tx)
      and has_locked_log(after, key.0, key.1)
      and (was is none or was?.author_id == tx.user_id)
      and (now is none or now?.author_id == tx.user_id)
  })
}

// ## Appeals

// Any change to an appeal but making or withdrawing it has to be a ruling.
fn is_ruling(was: Appeal?, now: Appeal?) -> Bool { was is not none and now is not none }

pub inline fn only_owners_appeal(before: State, after: State, tx: Tx) -> Bool {
  after.appeals.all_changes(before.appeals, (key, was, now) => {
    is_ruling(was, now) or (key.1 == tx.user_id and has_locked_log(after, key.0, key.1))
  })
}

pub inline fn appeals_come_and_go_waiting(before: State, after: State) -> Bool {
  after.appeals.all_changes(before.appeals, (_, was, now) => {
    is_ruling(was, now) or (was?.ruling is none and now?.ruling is none)
  })
}

pub inline fn rulings_are_fair(before: State, after: State, tx: Tx) -> Bool {
  after.appeals.all_changes(before.appeals, (key, was, now) => {
    (some(previous), some(next)) = (was, now) else return true
    is_by_senior(tx) and key.1 != tx.user_id and is_ruled_by(tx.user_id, previous, next)
  })
}

fn is_ruled_by(senior_id: Str, was: Appeal, now: Appeal) -> Bool {
  ruling = now.ruling else return false
  now == Appeal { ..was, ruling }
    and ruling.senior_id == senior_id
    and (ruling.verdict is :uphold or ruling.reply is not none)
}

pub inline fn appeals_leave_pairing(before: State, after: State) -> Bool {
  is_untouched(before.appeals, after.appeals)
    or (is_untouched(before.logs, after.logs)
      and is_untouched(before.references, after.references)
      and is_untouched(before.matches, after.matches))
}
