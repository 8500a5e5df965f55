// The deal, which gives each player a secret bead and starts the game.
import calls
import server/backend { Now, User }
import server/private_rows { Private }
import ../share/terms { all_beads, min_players }
import ./access
import ./state { State }

export mutation start(user: User, edit db: State, now: Now, id: Text) {
  var game = access.hosted_game(db, user, id)
  game.check_gathering()
  if game.players.size < min_players {
    fail calls.invalid("A game takes at least {min_players} players, to keep the ballots secret.")
  }

  // The order of play is public, so it's drawn apart from the beads.
  game.players = shuffled(game.players)
  beads = shuffled(all_beads)
  for seat, player in game.players { db.beads.insert((id, player), Private(player, beads[seat])) }

  game.stage = :writing(game.players[0])
  game.since = now
  db.games.put(id, game)
}

// This doesn't use lib/random, whose output could be predicted from the order of play.
fn shuffled<T>(take items: List<T>) -> List<T> {
  claim is_permutation(result, old items)

  for last in reverse 1..items.size { items.swap(last, Random.below(last + 1)) }
  items
}
