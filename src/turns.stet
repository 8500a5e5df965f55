// What players do on a turn. Each call says which turn it's for, so that one from a screen that's
// out of date can't land on a later turn.
import calls
import server/backend { User }
import ../share/terms { Sieve }
import ./access
import ./game { Vote }
import ./state { State }

export mutation write_sieve(user: User, edit db: State, id: Text, turn: Int, sieve: Sieve) {
  var game = access.game(db, user, id)
  game.check_turn(turn)
  :writing(writer) = game.stage else fail calls.invalid("This turn already has its sieve.")
  access.check_writer(user, writer)
  game.stage = :voting(Vote { writer, sieve })
  db.games.put(id, game)
}
