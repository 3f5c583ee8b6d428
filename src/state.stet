// What the server saves, and the rules that it follows. Rows are held in memory, and each change is
// synced to a log on disk before the reply is sent.
import time
import server/members
import server/private_rows { Private }
import server/saved_state
import server/store
import ../share/marks { AppealState, Line }
import ../share/match_time { MatchTime }
import ../share/terms { Terms }
import ./changes
import ./roles { Role }
import ./sheets { Sheet }

// A form shows the message that follows each `where`.
pub type UserName = Text
  where not it.is_blank() and it.char_count() <= 100, "Enter a name of up to 100 characters."

pub type Title = Text
  where not it.is_blank() and it.char_count() <= 100, "Enter a title of up to 100 characters."

pub type Briefing = Text where it.char_count() <= 2_000, "Keep the briefing to 2,000 characters."

// What a senior says about a practice match.
pub data Details { title: Title, briefing: Briefing = "", due: time.Date? = none, terms: Terms }

// Only seniors see a draft, and a trainee can start a log only while its match is open.
pub type Stage = draft | open | closed

pub data Match { details: Details, stage: Stage = :draft }

// The sheet's owner is the match's id. `corrected_at` is its last change since the match opened.
pub data Reference { sheet: Private<Sheet>, corrected_at: Moment? = none }

// The sheet's owner is the trainee. Handing a log in locks it.
pub data Log { sheet: Private<Sheet>, started_at: Moment, handed_in_at: Moment? = none }

pub fn Log.is_locked(self) -> Bool { @handed_in_at is not none }

pub type AdviceText = Text
  where not it.is_blank() and it.char_count() <= 2_000,
    "Write your advice, in up to 2,000 characters."

// `at` is the moment of the match that it's about, if it's about one.
pub data Note { text: AdviceText, at: MatchTime? = none }

pub data Advice { note: Note, author_id: Text, given_at: Moment }

pub type Reason = Text
  where not it.is_blank() and it.char_count() <= 2_000,
    "Give your reason, in up to 2,000 characters."

pub type ReplyText = Text
  where not it.is_blank() and it.char_count() <= 2_000,
    "Write your reply, in up to 2,000 characters."

pub type Verdict = uphold | reject

// `number` counts the appeal's rulings, so that one which was changed back is still seen as new.
pub data Ruling {
  verdict: Verdict,
  reply: ReplyText?,
  senior_id: Text,
  ruled_at: Moment,
  number: Int,
}

// `line` is as the report had it then. placing.stet works out whether the appeal still applies.
pub data Appeal { line: Line, reason: Reason, made_at: Moment, ruling: Ruling? = none }

pub fn Appeal.state(self) -> AppealState {
  claim (result is :waiting) == (@ruling is none)
  claim (result is :upheld) == (@ruling?.verdict == :uphold)

  match @ruling?.verdict {
    none => :waiting
    some(:uphold) => :upheld
    some(:reject) => :rejected
  }
}

pub type State {
  // By user id. Show these to others, and not email addresses.
  pub names: store.Table<Text, UserName> = store.Table(),
  pub matches: store.Table<Text, Match> = store.Table(),         // by id
  pub references: store.Table<Text, Reference> = store.Table(),  // by match id
  pub logs: store.Table<(Text, Text), Log> = store.Table(),      // by match id and trainee id
  // by its log's key and an id
  pub advice: store.Table<(Text, Text, Text), Advice> = store.Table(),
  // Who may not log a match, because they could read its list as a senior. It has a log's key.
  pub bars: store.Table<(Text, Text), ()> = store.Table(),
  // By its log's key and an id. A later appeal has a higher id.
  pub appeals: store.Table<(Text, Text, Text), Appeal> = store.Table(),
}

pub State is store.Tables

pub const database = saved_state.Database<State>.new()

// People sign in with the address at which they were invited. Their session is in a cookie.
pub const store_options: saved_state.Options = saved_state.Options {
  members: members.Options {
    token_transport: :cookie,
    names: :confirmed_emails,
    // Admins can demote or disable each other, so that one who leaves can be removed.
    top_role: Role.admin.rank(),
  },
}

pub State is saved_state.Stored {
  keeps_members = true
  keeps_jobs = true
  staff_role = Role.senior.rank()  // The lowest rank for an export that takes `Staff`.

  // This runs after every change, whichever mutation made it. If a rule is broken, nothing is
  // saved. changes.stet has each rule's test, under the same headings.
  //
  // The proof needs this one long list. A rule is proved for every mutation only if its
  // `keeps_rule` is in this very function, with a `proved require` of its own on the next line.
  fn rules(before: State, after: State, edit tx: saved_state.Tx) {
    // A new table won't compile until it's listed here, so its rules can't be forgotten.
    State { names: _, matches: _, references: _, logs: _, bars: _, advice: _, appeals: _ } = after

    // Names
    kept_names = tx.keeps_rule(
      "only a senior can set someone else's name",
      changes.may_set_names(before, after, tx),
    )
    proved require kept_names

    // Matches
    kept_match_editors = tx.keeps_rule(
      "only a senior can change a match",
      changes.may_change_matches(before, after, tx),
    )
    proved require kept_match_editors
    kept_opened_matches = tx.keeps_rule(
      "an opened match stays, and so do its terms",
      changes.opened_matches_last(before, after),
    )
    proved require kept_opened_matches

    // Reference lists
    kept_list_editors = tx.keeps_rule(
      "only a senior can change a reference list",
      changes.may_change_lists(before, after, tx),
    )
    proved require kept_list_editors
    kept_dates = tx.keeps_rule(
      "a change to an opened match's reference list is dated",
      changes.corrections_are_dated(before, after, tx),
    )
    proved require kept_dates

    // Logs
    kept_log_writers = tx.keeps_rule(
      "only its trainee can write or lock a log",
      changes.may_write_logs(before, after, tx),
    )
    proved require kept_log_writers
    kept_locks =
      tx.keeps_rule("a locked log never changes", changes.locked_logs_last(before, after))
    proved require kept_locks
    kept_starts = tx.keeps_rule(
      "a log can be started only while its match is open",
      changes.logs_start_while_open(before, after),
    )
    proved require kept_starts
    kept_barred_out = tx.keeps_rule(
      "nobody writes a log of a match that they're barred from",
      changes.no_writer_is_barred(before, after),
    )
    proved require kept_barred_out

    // Bars
    kept_bars = tx.keeps_rule("a bar lasts as long as its match", changes.bars_last(before, after))
    proved require kept_bars

    // Advice
    kept_advice = tx.keeps_rule(
      "advice is a senior's own, and is on a locked log",
      changes.advice_is_signed(before, after, tx),
    )
    proved require kept_advice

    // Appeals
    kept_appellants = tx.keeps_rule(
      "only a locked log's owner appeals or withdraws",
      changes.only_owners_appeal(before, after, tx),
    )
    proved require kept_appellants
    kept_waiting = tx.keeps_rule(
      "an appeal is waiting when it's made or withdrawn",
      changes.appeals_come_and_go_waiting(before, after),
    )
    proved require kept_waiting
    kept_rulings = tx.keeps_rule(
      "an appeal changes only by the ruling of a senior who isn't its owner",
      changes.rulings_are_fair(before, after, tx),
    )
    proved require kept_rulings
    kept_pairing = tx.keeps_rule(
      "a change to an appeal changes no log, reference list or match",
      changes.appeals_leave_pairing(before, after),
    )
    proved require kept_pairing
  }

  // What the screens take for granted about the rows. This runs after every change too, and on all
  // of the rows when a new release starts.
  fn invariants(before: State, after: State, edit checks: saved_state.Checks) {
    kept_lists = checks.keeps_rule(
      "each match has a reference list of its own",
      have_their_lists(before, after),
    )
    proved require kept_lists

    // This isn't proved, since it rests on the accounts: only someone who never signed in can be
    // withdrawn.
    checks.guard_rule("whoever has a log has a name", loggers_have_names(before, after))
  }
}

fn have_their_lists(before: State, after: State) -> Bool {
  come_and_go_together = after.matches.all_changes(before.matches, (id, was, now) => {
    is_edit = was is not none and now is not none
    is_edit or after.references.has(id) == (now is not none)
  })

  come_and_go_together and after.references.all_changes(before.references, (id, _, reference) => {
    if after.matches.has(id) { reference?.sheet.owner == id } else { reference is none }
  })
}

// The progress screens find trainees by their names, so one who had none would vanish from them.
fn loggers_have_names(before: State, after: State) -> Bool {
  after.logs.all_changes(before.logs, (key, _, log) => log is none or after.names.has(key.1))
    and after.names.all_changes(before.names, (id, _, name) => {
      name is not none
        or not after.matches.all().keys().any(match_id => after.logs.has((match_id, id)))
    })
}
