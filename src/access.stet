// Who may see and do what. Queries and mutations get their rows from these functions, and don't
// test the user themselves.
import server/backend { User }
import ./roles { Role }
import ./state { Match, State }

pub fn is_senior(user: User) -> Bool { user.role >= Role.senior.rank() }

// ## Matches

fn may_see(user: User, game: Match) -> Bool { is_senior(user) or game.stage != :draft }

// The matches that the user may see, with their ids, newest first.
pub fn matches(db: State, user: User) -> List<(Text, Match)> {
  db.matches.all().reversed().to_list().filter(((_, game)) => may_see(user, game))
}
