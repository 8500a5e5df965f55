// Calling a game off, and what its players can do once it's over.
import calls
import server/backend { Now, Tx, User }
import ../share/terms { Label, Setup }
import ./access
import ./game { Game }
import ./invitations
import ./lobby
import ./state { State }

// Nobody wins, and the beads that are still in the tray keep their secrets.
export mutation call_off(user: User, edit db: State, id: Text) {
  var game = access.hosted_game(db, user, id)
  game.check_under_way()
  game.stage = :called_off
  db.games.put(id, game)
}

// A winner's bead never falls, so it's theirs to show, once the others have had their guesses.
export mutation show_bead(user: User, edit db: State, id: Text) {
  var game = access.game(db, user, id)
  if not game.has_won(user.id) { fail calls.forbidden("Only the winner can show their bead.") }
  game.shown[user.id] = access.own_bead(db, user, id) else panic("a winner was dealt a bead")
  db.games.put(id, game)
}

// The first player to ask hosts the next game, with these labels, and the rest are seated in that.
// Returns its id.
export mutation play_again(
  user: User,
  edit db: State,
  edit tx: Tx,
  now: Now,
  id: Text,
  labels: List<Label>,
) -> Text {
  game = access.game(db, user, id)
  if not game.is_over() { fail calls.invalid("This game isn't over yet.") }
  if access.rematch(db.games, user.id, id, game) is some(next) {
    return invitations.join(user, edit db, next.code)
  }

  next_id = lobby.host(user, edit db, edit tx, now, Setup { ..game.setup(), labels })
  hosted = access.game(db, user, next_id)
  db.games.put(id, Game { ..game, rematch_code: hosted.code })
  db.games.put(next_id, Game { ..hosted, rematch_of: id })
  next_id
}
