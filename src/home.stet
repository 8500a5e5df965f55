// What a player sees first.
import server/backend { User }
import ./access
import ./state { State }

pub data Listing { key id: Text, title: Text }

export query games(user: User, db: State) -> List<Listing> {
  access.own_games(db, user).map(((id, game)) => Listing { id, title: game.title })
}
