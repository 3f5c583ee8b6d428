// What the server saves, and the rules that it follows. Rows are held in memory, and each change is
// synced to a log on disk before the reply is sent.
import time
import server/members
import server/private_rows { Private }
import server/saved_state
import server/store
import ../share/marks { AppealState, Line }
import ../share/match_time { MatchTime }
import ../share/terms { Terms }
import ./roles { Role }
import ./sheets { Sheet }

// A form shows the message that follows each `where`.
pub type UserName = Text
  where not it.is_blank() and it.char_count() <= 100, "Enter a name of up to 100 characters."

pub type Title = Text
  where not it.is_blank() and it.char_count() <= 100, "Enter a title of up to 100 characters."

pub type Briefing = Text where it.char_count() <= 2_000, "Keep the briefing to 2,000 characters."

// What a senior says about a practice match.
pub data Details { title: Title, briefing: Briefing = "", due: time.Date? = none, terms: Terms }

// Only seniors see a draft, and a trainee can start a log only while its match is open.
pub type Stage = draft | open | closed

pub data Match { details: Details, stage: Stage = :draft }

// The sheet's owner is the match's id. `corrected_at` is its last change since the match opened.
pub data Reference { sheet: Private<Sheet>, corrected_at: Moment? = none }

// The sheet's owner is the trainee. Handing a log in locks it.
pub data Log { sheet: Private<Sheet>, started_at: Moment, handed_in_at: Moment? = none }

pub fn Log.is_locked(self) -> Bool { @handed_in_at is not none }

pub type AdviceText = Text
  where not it.is_blank() and it.char_count() <= 2_000,
    "Write your advice, in up to 2,000 characters."

// `at` is the moment of the match that it's about, if it's about one.
pub data Note { text: AdviceText, at: MatchTime? = none }

pub data Advice { note: Note, author_id: Text, given_at: Moment }

pub type Reason = Text
  where not it.is_blank() and it.char_count() <= 2_000,
    "Give your reason, in up to 2,000 characters."

pub type ReplyText = Text
  where not it.is_blank() and it.char_count() <= 2_000,
    "Write your reply, in up to 2,000 characters."

pub type Verdict = uphold | reject

// `number` counts the appeal's rulings, so that one which was changed back is still seen as new.
pub data Ruling {
  verdict: Verdict,
  reply: ReplyText?,
  senior_id: Text,
  ruled_at: Moment,
  number: Int,
}

// `line` is as the report had it then. placing.stet works out whether the appeal still applies.
pub data Appeal { line: Line, reason: Reason, made_at: Moment, ruling: Ruling? = none }

pub fn Appeal.state(self) -> AppealState {
  claim (result is :waiting) == (@ruling is none)
  claim (result is :upheld) == (@ruling?.verdict == :uphold)

  match @ruling?.verdict {
    none => :waiting
    some(:uphold) => :upheld
    some(:reject) => :rejected
  }
}

pub type State {
  // By user id. Show these to others, and not email addresses.
  pub names: store.Table<Text, UserName> = store.Table(),
  pub matches: store.Table<Text, Match> = store.Table(),         // by id
  pub references: store.Table<Text, Reference> = store.Table(),  // by match id
  pub logs: store.Table<(Text, Text), Log> = store.Table(),      // by match id and trainee id
  // by its log's key and an id
  pub advice: store.Table<(Text, Text, Text), Advice> = store.Table(),
  // Who may not log a match, because they could read its list as a senior. It has a log's key.
  pub bars: store.Table<(Text, Text), ()> = store.Table(),
  // By its log's key and an id. A later appeal has a higher id.
  pub appeals: store.Table<(Text, Text, Text), Appeal> = store.Table(),
}

pub State is store.Tables

pub const database = saved_state.Database<State>.new()

// Users sign in with an email address that they've shown is theirs. Their session is in a cookie.
pub const store_options: saved_state.Options = saved_state.Options {
  members: members.Options {
    token_transport: :cookie,
    names: :confirmed_emails,
    // So that an admin who leaves can be removed by another. Any admin can then demote or disable
    // the rest, so say that in your README.
    top_role: Role.admin.rank(),
  },
}

pub State is saved_state.Stored {
  keeps_members = true
  keeps_jobs = true
  staff_role = Role.senior.rank()  // The lowest rank for an export that takes `Staff`.

  // This runs after every change, whichever mutation made it. If a rule is broken, nothing is
  // saved. Each is also proved, for every mutation.
  fn rules(before: State, after: State, edit tx: saved_state.Tx) {
    State { names, matches, references, logs, advice, bars, appeals } = after
    is_senior = tx.role >= Role.senior.rank()

    only_own_name = names.all_changes(before.names, (member_id, _, _) => member_id == tx.user_id)
    kept_names =
      tx.keeps_rule("only a senior can set someone else's name", only_own_name or is_senior)
    proved require kept_names

    matches_are_untouched = matches.all_changes(before.matches, (_, _, _) => false)
    kept_match_editors =
      tx.keeps_rule("only a senior can change a match", is_senior or matches_are_untouched)
    proved require kept_match_editors

    opened_matches_last = matches.all_changes(before.matches, (_, was, now) => is_lasting(was, now))
    kept_opened_matches_last =
      tx.keeps_rule("an opened match stays, and so do its terms", opened_matches_last)
    proved require kept_opened_matches_last

    references_are_untouched = references.all_changes(before.references, (_, _, _) => false)
    kept_reference_editors = tx.keeps_rule(
      "only a senior can change a reference list",
      is_senior or references_are_untouched,
    )
    proved require kept_reference_editors

    corrections_are_dated = references.all_changes(before.references, (id, _, reference) => {
      not before.has_opened(id) or reference?.corrected_at == tx.now
    })

    kept_corrections_are_dated =
      tx.keeps_rule("a change to an opened match's reference list is dated", corrections_are_dated)
    proved require kept_corrections_are_dated

    only_own_logs = logs.all_changes(before.logs, (key, _, log) => {
      not is_senior and key.1 == tx.user_id and (log is none or log?.sheet.owner == tx.user_id)
    })

    kept_only_own_logs = tx.keeps_rule("only its trainee can write or lock a log", only_own_logs)
    proved require kept_only_own_logs

    locked_logs_last = logs.all_old_rows(before.logs, log => log.handed_in_at is none)
    kept_locked_logs_last = tx.keeps_rule("a locked log never changes", locked_logs_last)
    proved require kept_locked_logs_last

    started_while_open = logs.all_changes(before.logs, (key, was, _) => {
      was is not none or matches.get(key.0)?.stage == :open
    })

    kept_started_while_open =
      tx.keeps_rule("a log can be started only while its match is open", started_while_open)
    proved require kept_started_while_open

    none_are_barred = logs.all_changes(before.logs, (key, _, _) => not bars.has(key))
    kept_none_are_barred =
      tx.keeps_rule("nobody writes a log of a match that they're barred from", none_are_barred)
    proved require kept_none_are_barred

    bars_last =
      bars.all_changes(before.bars, (key, _, bar) => { bar is not none or not matches.has(key.0) })

    kept_bars_last = tx.keeps_rule("a bar lasts as long as its match", bars_last)
    proved require kept_bars_last

    advice_is_signed = advice.all_changes(before.advice, (key, was, now) => {
      is_senior
        and logs.get((key.0, key.1))?.handed_in_at is not none
        and (was is none or was?.author_id == tx.user_id)
        and (now is none or now?.author_id == tx.user_id)
    })

    kept_advice_is_signed =
      tx.keeps_rule("advice is a senior's own, and is on a locked log", advice_is_signed)
    proved require kept_advice_is_signed

    only_owners_appeal = appeals.all_changes(before.appeals, (key, was, now) => {
      is_ruling = was is not none and now is not none
      is_ruling or (key.1 == tx.user_id and logs.get((key.0, key.1))?.handed_in_at is not none)
    })

    kept_only_owners_appeal =
      tx.keeps_rule("only a locked log's owner appeals or withdraws", only_owners_appeal)
    proved require kept_only_owners_appeal

    come_and_go_waiting = appeals.all_changes(before.appeals, (_, was, now) => {
      is_ruling = was is not none and now is not none
      is_ruling or (was?.ruling is none and now?.ruling is none)
    })

    kept_come_and_go_waiting =
      tx.keeps_rule("an appeal is waiting when it's made or withdrawn", come_and_go_waiting)
    proved require kept_come_and_go_waiting

    rulings_are_fair = appeals.all_changes(before.appeals, (key, was, now) => {
      (some(previous), some(next)) = (was, now) else return true
      is_senior and key.1 != tx.user_id and is_ruled_by(tx.user_id, previous, next)
    })

    kept_rulings_are_fair = tx.keeps_rule(
      "an appeal changes only by the ruling of a senior who isn't its owner",
      rulings_are_fair,
    )
    proved require kept_rulings_are_fair

    appeals_are_untouched = appeals.all_changes(before.appeals, (_, _, _) => false)
    logs_are_untouched = logs.all_changes(before.logs, (_, _, _) => false)
    kept_pairing = tx.keeps_rule(
      "a change to an appeal changes no log, reference list or match",
      appeals_are_untouched
        or (logs_are_untouched and references_are_untouched and matches_are_untouched),
    )
    proved require kept_pairing
  }

  // What the screens take for granted about the rows. This runs after every change too, and on all
  // of the rows when a new release starts.
  fn invariants(before: State, after: State, edit checks: saved_state.Checks) {
    kept_lists = checks.keeps_rule(
      "each match has a reference list of its own",
      have_their_lists(before, after),
    )
    proved require kept_lists

    // This isn't proved, since it rests on the accounts: only someone who never signed in can be
    // withdrawn.
    checks.guard_rule("whoever has a log has a name", loggers_have_names(before, after))
  }
}

fn have_their_lists(before: State, after: State) -> Bool {
  come_and_go_together = after.matches.all_changes(before.matches, (id, was, now) => {
    is_edit = was is not none and now is not none
    is_edit or after.references.has(id) == (now is not none)
  })

  come_and_go_together and after.references.all_changes(before.references, (id, _, reference) => {
    if after.matches.has(id) { reference?.sheet.owner == id } else { reference is none }
  })
}

// The progress screens find trainees by their names, so one who had none would vanish from them.
fn loggers_have_names(before: State, after: State) -> Bool {
  after.logs.all_changes(before.logs, (key, _, log) => log is none or after.names.has(key.1))
    and after.names.all_changes(before.names, (id, _, name) => {
      name is not none
        or not after.matches.all().keys().any(match_id => after.logs.has((match_id, id)))
    })
}

fn is_lasting(was: Match?, now: Match?) -> Bool {
  previous = was else return true
  if previous.stage is :draft { return true }
  now is some(next) and next.stage != :draft and next.details.terms == previous.details.terms
}

fn is_ruled_by(senior_id: Str, was: Appeal, now: Appeal) -> Bool {
  ruling = now.ruling else return false
  now == Appeal { ..was, ruling }
    and ruling.senior_id == senior_id
    and (ruling.verdict is :uphold or ruling.reply is not none)
}

fn State.has_opened(self, match_id: Str) -> Bool {
  @matches.get(match_id) is some(game) and game.stage != :draft
}
