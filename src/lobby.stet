// Everything that happens before the first sieve.
import calls { Edit }
import server/backend { Tx, User }
import ../share/terms { Setup, tray_size }
import ./access
import ./game { Game, first_repeat }
import ./state { State }

// Returns the new game's id.
export mutation host(user: User, edit db: State, edit tx: Tx, setup: Setup) -> Text {
  check_labels(setup)
  Setup { title, pace, labels } = setup
  id = tx.new_id()
  db.games.insert(id, Game { title, pace, labels, host: user.id, players: [user.id] })
  id
}

export query setup(user: User, db: State, id: Text) -> Setup {
  access.hosted_game(db, user, id).setup()
}

export mutation change_setup(user: User, edit db: State, id: Text, change: Edit<Setup>) -> Setup {
  game = access.hosted_game(db, user, id)
  chosen = change.over(game.setup())
  check_labels(chosen)
  db.games.put(id, Game { ..game, title: chosen.title, pace: chosen.pace, labels: chosen.labels })
  chosen
}

fn check_labels(chosen: Setup) {
  if chosen.labels.size != tray_size { fail calls.invalid("A tray takes {tray_size} beads.") }
  if first_repeat(chosen.labels) is some(at) {
    fail calls.invalid("Another bead has this label.", field: "labels[{at}]")
  }
}
