// How a trainee is getting on, over all the logs that they've handed in.
import calls
import server/backend { User }
import ../share/marks { KindTally, MarkedLine, Tally }
import ./access
import ./reports
import ./roles { Role }
import ./state { State }

pub data MatchResult { key match_id: Text, title: Text, handed_in_at: Moment, tally: Tally }

pub data Progress {
  key trainee_id: Text,
  name: Text,
  results: List<MatchResult>,  // in the order that they were handed in
  overall: Tally,
  kinds: List<KindTally>,
  lateness: F64?,
}

export query of_trainee(user: User, db: State, trainee_id: Text) -> Progress {
  claim if succeeds {
    result.trainee_id == trainee_id and is_rightly_shown(result, db, user)
  }

  progress_of(db, user, trainee_id)
}

// This leaves out those who have handed nothing in.
export query of_everyone(user: User, db: State) -> List<Progress> {
  claim if succeeds {
    every it in result { is_rightly_shown(it, db, user) }
  }

  access.check_senior(user)
  db.names.all().keys().map(id => progress_of(db, user, id)).filter(it => not it.results.is_empty())
}

fn progress_of(db: State, user: User, trainee_id: Str) -> Progress {
  claim if succeeds {
    result.trainee_id == trainee_id and is_rightly_shown(result, db, user)
  }

  logs = access.logs_by(db, user, trainee_id).map(((match_id, game, log)) => MarkedLog {
    match_id,
    title: game.details.title,
    handed_in_at: log.handed_in_at,
    lines: reports.marked_lines(db, user, match_id, trainee_id),
  })

  name = db.names.get(trainee_id) else fail calls.not_found("There's no such trainee.")
  summed_up(trainee_id, name, logs)
}

// An unfinished log has no date and no lines.
data MarkedLog { match_id: Text, title: Text, handed_in_at: Moment?, lines: List<MarkedLine>? }

// This isn't given the State, so that privacy.stet's proof needn't follow its loop.
fn summed_up(trainee_id: Str, name: Str, logs: [MarkedLog]) -> Progress {
  claim result.trainee_id == trainee_id and adds_up(result)
  claim every it in result.results {
    any log in logs {
      log.match_id == it.match_id and log.lines is some(lines) and it.tally == marks.tally(lines)
    }
  }

  var results = List<MatchResult>(), all_lines = List<MarkedLine>()
  for log in logs {
    handed_in_at = log.handed_in_at else continue
    lines = log.lines else panic("its reader may see both lists")
    results.push(MatchResult {
      match_id: log.match_id,
      title: log.title,
      handed_in_at,
      tally: marks.tally(lines),
    })

    all_lines.extend(lines)
  }

  Progress {
    trainee_id,
    name,
    results: results.sorted_by(result => result.handed_in_at),
    overall: marks.tally(all_lines),
    kinds: marks.tally_by_kind(all_lines),
    lateness: marks.average_lateness(all_lines),
  }
}

// It's for the trainee or a senior, and each match's counts are those of its report.
spec fn is_rightly_shown(progress: Progress, db: State, user: User) -> Bool {
  (progress.trainee_id == user.id or user.role >= Role.senior.rank())
    and adds_up(progress)
    and every it in progress.results {
      reports.are_counts_of(it.tally, db, user, it.match_id, progress.trainee_id)
    }
}

// The overall counts are the sums of each match's.
spec fn adds_up(progress: Progress) -> Bool {
  Progress { results, overall, .. } = progress
  overall.correct == results.sum(it => it.tally.correct)
    and overall.wrong_player == results.sum(it => it.tally.wrong_player)
    and overall.missed == results.sum(it => it.tally.missed)
    and overall.extra == results.sum(it => it.tally.extra)
    and overall.excused == results.sum(it => it.tally.excused)
}
