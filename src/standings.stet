// How the trainees have done on one match, for seniors.
import server/backend { User }
import ../share/events { Event }
import ../share/marks { MarkedLine, Tally, tally }
import ./access
import ./account
import ./logs { Status, status_of }
import ./reports
import ./state { State }

// `tally` is none until the log has been handed in.
pub data Standing {
  trainee_id: Text,
  name: Text,
  status: Status,
  tally: Tally? = none,
  advice_count: Int = 0,
}

// What became of one reference event, over all the locked logs. `waiting` is a count of appeals.
pub data EventResult { event: Event, tally: Tally, waiting: Size }

// `barred` has the ids of those who may not log the match, including any who never started.
pub data Standings { logs: List<Standing>, barred: List<Text>, events: List<EventResult> }

export query of_match(user: User, db: State, match_id: Text) -> Standings {
  // Each log of the match is listed, with the counts of its report.
  claim if succeeds {
    every it in result.logs {
      reports.are_counts_of(it.tally, db, user, match_id, it.trainee_id)
    }
  }

  claim if succeeds {
    result.logs.map(it => it.trainee_id) == access.logs_of(db, user, match_id).map(it => it.0)
  }

  _ = access.match_to_manage(db, user, match_id)
  barred = access.barred_from(db, user, match_id)
  var standings = List<Standing>(), marked_logs = List<List<MarkedLine>>()
  for (trainee_id, log) in access.logs_of(db, user, match_id) {
    var standing = Standing {
      trainee_id,
      name: account.name_of(db, trainee_id),
      status: status_of(log, barred.has(trainee_id)),
    }

    if reports.marked(db, user, match_id, trainee_id) is some(lines) {
      standing.tally = tally(lines)
      standing.advice_count = access.advice_on(db, user, match_id, trainee_id).size
      marked_logs.push(lines)
    }

    standings.push(standing)
  }

  Standings { logs: standings, barred, events: hardest_first(marked_logs) }
}

// The list may have the same event twice, as after a slip, and then each copy has its own result.
fn hardest_first(marked_logs: [List<MarkedLine>]) -> List<EventResult> {
  var by_copy = Map<(Event, Int), List<MarkedLine>>()
  for lines in marked_logs {
    var copies = Map<Event, Int>()
    for marked in lines {
      event = marked.line.expected() else continue
      edit copy_number = copies.get_or_insert(event, 0)
      copy_number += 1
      by_copy.get_or_insert((event, copy_number), []).push(marked)
    }
  }

  by_copy
    .map((key, its_lines) => EventResult {
      event: key.0,
      tally: tally(its_lines),
      waiting: its_lines.count(it => it.appeal == :waiting),
    })
    .sorted_by(it => (-it.tally.mistakes(), it.event.at.seconds))
}
