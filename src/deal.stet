// The deal, which gives each player a secret bead and starts the game.
import calls
import server/backend { Now, User }
import server/private_rows { Private }
import ../share/terms { Bead, all_beads, min_players }
import ./access
import ./rules
import ./state { State }

export mutation start(user: User, edit db: State, now: Now, id: Text) {
  // The host can always deal to three or more, and the order of play leaves nobody out.
  claim succeeds
    == ((old db).games.row(id) is some(was)
      and was.host == user.id
      and was.players.has(user.id)
      and was.stage is :gathering
      and was.players.size >= 3)
  claim if succeeds {
    (old db).games.row(id) is some(was)
      and db.games.row(id) is some(saved)
      and is_permutation(saved.players, was.players)
  }

  var game = access.hosted_game(db, user, id)
  game.check_gathering()
  if game.players.size < min_players {
    fail calls.invalid(
      "A game takes at least {min_players} players, since a shake needs two ballots."
    )
  }

  // The order of play is public, so it's drawn apart from the beads.
  game.players = shuffled(game.players)
  beads = shuffled_beads()
  for seat, player in game.players {
    invariant every i in 0..seat {
      rules.bead_of(db.beads, id, game.players[i]) == some(beads[i])
    }

    db.beads.insert((id, player), Private(player, beads[seat]))
  }

  game.stage = :writing(game.players[0])
  game.since = now
  spec players = game.players
  db.games.put(id, game)

  // These steps lead to the store's rule that everyone gets a different bead.
  spec dealt = players.map(player => rules.bead_of(db.beads, id, player))
  prove every seat in 0..dealt.size { dealt[seat] == some(beads[seat]) }
  prove dealt.all_distinct(bead => bead)
}

fn shuffled_beads() -> List<Bead> {
  claim result.size == terms.tray_size and result.all_distinct(bead => bead)

  beads = shuffled(all_beads)
  prove every i in 0..all_beads.size { all_beads[i] == i }
  proof permutation_distinct(beads, all_beads, bead => bead)
  beads
}

// This doesn't use lib/random, whose output could be predicted from the order of play.
fn shuffled<T>(take items: List<T>) -> List<T> {
  claim is_permutation(result, old items)

  for last in reverse 1..items.size { items.swap(last, Random.below(last + 1)) }
  items
}
