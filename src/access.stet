// Who may see and do what. Queries and mutations get their rows from these functions, and don't
// test the user themselves.
import server/backend { User }
import ./game { Game }
import ./state { State }

// The games that the user has a seat in, with their ids, newest first.
pub fn own_games(db: State, user: User) -> List<(Text, Game)> {
  db.games.all_with_key(it => it.player, user.id).reversed().to_list()
}
