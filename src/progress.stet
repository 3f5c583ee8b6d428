// How a trainee is getting on, over all the logs that they've handed in.
import calls
import server/backend { User }
import ../share/marks { KindTally, Line, Tally }
import ./access
import ./reports
import ./roles { Role }
import ./state { State }

pub data MatchResult { key match_id: Text, title: Text, handed_in_at: Moment, tally: Tally }

pub data Progress {
  key trainee_id: Text,
  name: Text,
  results: List<MatchResult>,  // in the order that they were handed in
  overall: Tally,
  kinds: List<KindTally>,
  lateness: F64?,
}

export query of_trainee(user: User, db: State, trainee_id: Text) -> Progress {
  progress_of(db, user, trainee_id)
}

// This leaves out those who have handed nothing in.
export query of_everyone(user: User, db: State) -> List<Progress> {
  access.check_senior(user)
  db.names.all().keys().map(id => progress_of(db, user, id)).filter(it => not it.results.is_empty())
}

fn progress_of(db: State, user: User, trainee_id: Str) -> Progress {
  claim if succeeds { trainee_id == user.id or user.role >= Role.senior.rank() }
  claim if succeeds {
    every it in result.results {
      reports.are_counts_of(it.tally, db, user, it.match_id, trainee_id)
    }
  }

  claim if succeeds {
    result.overall.correct == result.results.sum(it => it.tally.correct)
      and result.overall.wrong_player == result.results.sum(it => it.tally.wrong_player)
      and result.overall.missed == result.results.sum(it => it.tally.missed)
      and result.overall.extra == result.results.sum(it => it.tally.extra)
  }

  var results = List<MatchResult>(), all_lines = List<Line>()
  for (match_id, game, log) in access.logs_by(db, user, trainee_id) {
    handed_in_at = log.handed_in_at else continue
    lines =
      reports.marked(db, user, match_id, trainee_id) else panic("its reader may see both lists")
    results.push(MatchResult {
      match_id,
      title: game.details.title,
      handed_in_at,
      tally: marks.tally(lines),
    })

    all_lines.extend(lines)
  }

  Progress {
    trainee_id,
    name: db.names.get(trainee_id) else fail calls.not_found("There's no such trainee."),
    results: results.sorted_by(result => result.handed_in_at),
    overall: marks.tally(all_lines),
    kinds: marks.tally_by_kind(all_lines),
    lateness: marks.average_lateness(all_lines),
  }
}
