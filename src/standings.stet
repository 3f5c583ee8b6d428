// How the trainees have done on one match, for seniors.
import server/backend { User }
import ../share/events { Event }
import ../share/marks { MarkedLine, Tally, tally }
import ./access
import ./account
import ./logs { Status, status_of }
import ./placing { PlacedAppeal }
import ./reports
import ./roles { Role }
import ./state { State }

// `tally` is none until the log has been handed in.
pub data Standing {
  trainee_id: Text,
  name: Text,
  status: Status,
  tally: Tally? = none,
  advice_count: Int = 0,
}

// What became of one reference event, over all the locked logs. `copy_number` is 1, unless the
// list has that event more than once. `waiting` is a count of appeals.
pub data EventResult { event: Event, copy_number: Int, tally: Tally, waiting: Size }

// `barred` has the ids of those who may not log the match, including any who never started.
pub data Standings { logs: List<Standing>, barred: List<Text>, events: List<EventResult> }

export query of_match(user: User, db: State, match_id: Text) -> Standings {
  // Each log of the match is listed, with the counts of its report.
  claim if succeeds {
    every it in result.logs {
      reports.are_counts_of(it.tally, db, user, match_id, it.trainee_id)
    }
  }

  claim if succeeds {
    result.logs.map(it => it.trainee_id) == access.logs_of(db, user, match_id).map(it => it.0)
  }

  _ = access.match_to_manage(db, user, match_id)
  barred = access.barred_from(db, user, match_id)
  var standings = List<Standing>(), marked_logs = List<List<MarkedLine>>()
  for (trainee_id, log) in access.logs_of(db, user, match_id) {
    var standing = Standing {
      trainee_id,
      name: account.name_of(db, trainee_id),
      status: status_of(log, barred.has(trainee_id)),
    }

    if reports.marked_lines(db, user, match_id, trainee_id) is some(lines) {
      standing.tally = tally(lines)
      standing.advice_count = access.advice_on(db, user, match_id, trainee_id).size
      marked_logs.push(lines)
    }

    standings.push(standing)
  }

  Standings { logs: standings, barred, events: hardest_first(marked_logs) }
}

// The list may have the same event twice, as after a slip, and then each copy has its own result.
fn hardest_first(marked_logs: [List<MarkedLine>]) -> List<EventResult> {
  var by_copy = Map<(Event, Int), List<MarkedLine>>()
  for lines in marked_logs {
    var copies = Map<Event, Int>()
    for marked in lines {
      event = marked.line.expected() else continue
      edit copy_number = copies.get_or_insert(event, 0)
      copy_number += 1
      by_copy.get_or_insert((event, copy_number), []).push(marked)
    }
  }

  by_copy
    .map((key, its_lines) => EventResult {
      event: key.0,
      copy_number: key.1,
      tally: tally(its_lines),
      waiting: its_lines.count(it => it.appeal == :waiting),
    })
    .sorted_by(it => (-it.tally.mistakes(), it.event.at.seconds))
}

// `logged` is none for a miss. `may_rule` is false for the reader's own appeal.
pub data WaitingAppeal {
  key id: Text,
  trainee_id: Text,
  trainee: Text,
  logged: Event?,
  reason: Text,
  may_rule: Bool,
}

// The appeals that one row of Hardest events counts as waiting, oldest first. A log has one at
// most.
export query waiting_on(
  user: User,
  db: State,
  match_id: Text,
  event: Event,
  copy_number: Int,
) -> List<WaitingAppeal> {
  claim if succeeds { user.role >= Role.senior.rank() }

  // What a senior reads is the very appeal that its id would uphold, and it's about this event.
  claim if succeeds {
    every it in result {
      db.appeals.row((match_id, it.trainee_id, it.id)) is some(saved)
        and saved.ruling is none
        and saved.line.expected() == event
        and saved.line.logged() == it.logged
        and saved.reason == it.reason
    }
  }

  _ = access.match_to_manage(db, user, match_id)
  access.logs_of(db, user, match_id)
    .filter_map(
      ((trainee_id, _)) => waiting_in_log(db, user, match_id, trainee_id, event, copy_number)
    )
    .sorted_by(it => it.id[..])
}

fn waiting_in_log(
  db: State,
  user: User,
  match_id: Str,
  trainee_id: Str,
  event: Event,
  copy_number: Int,
) -> WaitingAppeal? {
  marked =
    try reports.marked_if_unruled(db, user, match_id, trainee_id, it => it.line.expected() == event)
  place = try line_in_row(marked.lines, event, copy_number)
  PlacedAppeal { id, saved, .. } =
    try marked.appeals.first_where(it => it.place == place and it.is_waiting())
  WaitingAppeal {
    id,
    trainee_id,
    trainee: account.name_of(db, trainee_id),
    logged: saved.line.logged(),
    reason: saved.reason,
    may_rule: access.may_rule(user, trainee_id),
  }
}

// The position of the line that `hardest_first` puts in that row. The row counts that line's appeal
// and the dialog lists it, from the same Marks, so the two agree.
fn line_in_row(lines: [MarkedLine], event: Event, copy_number: Int) -> Size? {
  claim if result is some(i) { i < lines.size and lines[i].line.expected() == event }

  var copies = 0
  for i, marked in lines {
    if marked.line.expected() != event { continue }
    copies += 1
    if copies == copy_number { return i }
  }

  none
}
