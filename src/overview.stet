// What each kind of person sees first.
import server/backend { User }
import ../share/marks { AppealState, Tally, tally }
import ./access
import ./account
import ./logs { Status, status_of }
import ./matches { ShownMatch }
import ./placing { Marks }
import ./reports
import ./state { Match, State }

pub type Home = trainee(List<Assignment>) | senior(Desk)

export query home(user: User, db: State) -> Home {
  claim if succeeds and result is :trainee(assignments) {
    every it in assignments {
      reports.are_counts_of(it.tally, db, user, it.game.id, user.id)
    }
  }

  if access.is_senior(user) { return :senior(desk(db, user)) }
  :trainee(access.matches(db, user).map(((id, game)) => assignment(db, user, id, game)))
}

// A match as it stands for one trainee. `tally` is none until they've handed in.
pub data Assignment {
  game: ShownMatch,
  status: Status,
  tally: Tally? = none,
  advice_count: Int = 0,
  appeal_counts: List<(AppealState, Int)> = [],
}

fn assignment(db: State, user: User, id: Str, game: Match) -> Assignment {
  status = status_of(access.own_log(db, user, id), access.is_barred(db, user, id))
  var result = Assignment { game: matches.shown(id, game), status }
  if reports.marked(db, user, id, user.id) is some(Marks { lines, .. }) {
    result.tally = tally(lines)
    result.advice_count = access.own_advice_count(db, user, id)
    result.appeal_counts =
      AppealState.all.map(its_state => (its_state, lines.count(it => it.appeal == its_state)))
  }

  result
}

pub data DeskMatch { game: ShownMatch, event_count: Int, logging: Int, handed_in: Int }

// A locked log that's waiting for a senior.
pub data Waiting { match_id: Text, title: Text, trainee_id: Text, trainee: Text, since: Moment }

// `log.since` is when the oldest of its waiting appeals was made.
pub data Appealed { log: Waiting, count: Int }

// `waiting` has the logs with no advice yet. The newest match comes first, and so does the log that
// has waited longest.
pub data Desk {
  matches: List<DeskMatch> = [],
  waiting: List<Waiting> = [],
  appealed: List<Appealed> = [],
}

fn desk(db: State, user: User) -> Desk {
  var result = Desk {}
  for (id, game) in access.matches(db, user) {
    (its_logs, barred) = (access.logs_of(db, user, id), access.barred_from(db, user, id))
    result.matches.push(DeskMatch {
      game: matches.shown(id, game),
      event_count: access.reference_to_manage(db, user, id).1.entries.size,
      logging: its_logs.count(((who, log)) => status_of(log, barred.has(who)) is :started(_)),
      handed_in: its_logs.count(((_, log)) => log.is_locked()),
    })

    for (trainee_id, log) in its_logs {
      since = log.handed_in_at else continue
      trainee = account.name_of(db, trainee_id)
      listed = Waiting { match_id: id, title: game.details.title, trainee_id, trainee, since }
      if access.advice_on(db, user, id, trainee_id).is_empty() { result.waiting.push(listed) }
      marked = reports.marked_if_unruled(db, user, id, trainee_id, _ => true) else continue
      appeal_times =
        marked.appeals.filter_map(it => if it.is_waiting() { it.saved.made_at } else { none })
      if appeal_times.min() is some(oldest) {
        result.appealed.push(Appealed {
          log: Waiting { ..listed, since: oldest },
          count: appeal_times.size,
        })
      }
    }
  }

  result.waiting.sort_by(it => it.since)
  result.appealed.sort_by(it => it.log.since)
  result
}
