// What each kind of person sees first.
import json { Json }
import server/backend { User }
import ../share/marks { AppealState, Tally, tally }
import ./access
import ./account
import ./logs { Status, status_of }
import ./matches { ShownMatch }
import ./reports
import ./state { Match, State }

pub type Home = trainee(List<Assignment>) | senior(Desk)

export query home(user: User, db: State) -> Home {
  claim if succeeds and result is :trainee(assignments) {
    every it in assignments {
      reports.are_counts_of(it.tally, db, user, it.game.id, user.id)
    }
  }

  if access.is_senior(user) { return :senior(desk(db, user)) }
  :trainee(access.matches(db, user).map(((id, game)) => assignment(db, user, id, game)))
}

// A match as it stands for one trainee. `tally` is none until they've handed in.
pub data Assignment {
  game: ShownMatch,
  status: Status,
  tally: Tally? = none,
  advice_count: Int = 0,
  appeal_counts: List<(AppealState, Int)> = [],
}

fn assignment(db: State, user: User, id: Str, game: Match) -> Assignment {
  status = status_of(access.own_log(db, user, id), access.is_barred(db, user, id))
  var result = Assignment { game: matches.shown(id, game), status }
  if reports.marked_lines(db, user, id, user.id) is some(lines) {
    result.tally = tally(lines)
    result.advice_count = access.own_advice_count(db, user, id)
    result.appeal_counts =
      AppealState.all.map(its_state => (its_state, lines.count(it => it.appeal == its_state)))
  }

  result
}

pub data DeskMatch { game: ShownMatch, event_count: Int, logging: Int, handed_in: Int }

// A locked log that has no advice yet.
pub data Unadvised {
  match_id: Text,
  title: Text,
  trainee_id: Text,
  trainee: Text,
  handed_in_at: Moment,
}

// A log that has appeals waiting, and when the oldest of them was made.
pub data AppealedLog {
  match_id: Text,
  title: Text,
  trainee_id: Text,
  trainee: Text,
  appealed_at: Moment,
}

pub data Appealed { log: AppealedLog, count: Int }

// The newest match comes first, and so does the log that has waited longest.
pub data Desk {
  matches: List<DeskMatch> = [],
  unadvised: List<Unadvised> = [],
  appealed: List<Appealed> = [],
}

// These are the names that a tab from an earlier release expects. With others, it would have to
// reload, which loses a logger's unsaved events.
pub Desk is Json { unadvised as "waiting" }
pub Unadvised is Json { handed_in_at as "since" }
pub AppealedLog is Json { appealed_at as "since" }

fn desk(db: State, user: User) -> Desk {
  var result = Desk {}
  for (id, game) in access.matches(db, user) {
    (its_logs, barred) = (access.logs_of(db, user, id), access.barred_from(db, user, id))
    result.matches.push(DeskMatch {
      game: matches.shown(id, game),
      event_count: access.reference_to_manage(db, user, id).1.entries.size,
      logging: its_logs.count(((who, log)) => status_of(log, barred.has(who)) is :started(_)),
      handed_in: its_logs.count(((_, log)) => log.is_locked()),
    })

    for (trainee_id, log) in its_logs {
      handed_in_at = log.handed_in_at else continue
      (title, trainee) = (game.details.title, account.name_of(db, trainee_id))
      if access.advice_on(db, user, id, trainee_id).is_empty() {
        result.unadvised.push(Unadvised { match_id: id, title, trainee_id, trainee, handed_in_at })
      }

      marked = reports.marked_if_unruled(db, user, id, trainee_id, _ => true) else continue
      times = marked.appeals.filter_map(it => if it.is_waiting() { it.saved.made_at } else { none })
      appealed_at = times.min() else continue
      result.appealed.push(Appealed {
        log: AppealedLog { match_id: id, title, trainee_id, trainee, appealed_at },
        count: times.size,
      })
    }
  }

  result.unadvised.sort_by(it => it.handed_in_at)
  result.appealed.sort_by(it => it.log.appealed_at)
  result
}
