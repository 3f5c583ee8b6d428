// Practice matches, which seniors set up, open and close.
import server/backend { User }
import ./access
import ./state { Match, State }

pub type Details = state.Details
pub type Stage = state.Stage

pub data ShownMatch { key id: Text, details: Details, stage: Stage }

pub fn shown(id: Str, game: Match) -> ShownMatch {
  ShownMatch { id, details: game.details, stage: game.stage }
}

export query list(user: User, db: State) -> List<ShownMatch> {
  access.matches(db, user).map(((id, game)) => shown(id, game))
}
