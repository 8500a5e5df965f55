// Calling a game off, and what its players can do once it's over.
import calls
import server/backend { Now, Tx, User }
import ../share/terms { Label, Setup }
import ./access
import ./game { Game }
import ./invitations
import ./lobby
import ./state { State }

// Asks to call the game off, and does so if nobody else is needed. Then nobody wins, and the beads
// that are still in the tray keep their secrets.
export mutation call_off(user: User, edit db: State, now: Now, id: Text, turn: Int) {
  // An owner who's still in can always ask, and any other player can if all of those are away.
  claim succeeds
    == ((old db).games.row(id) is some(was)
      and was.players.has(user.id)
      and was.turn == turn
      and was.stage is :writing(_) | :voting(_)
      and (not was.shown.has(user.id)
        or was.players.all(player => was.shown.has(player) or was.away.has(player))))

  // The request that leaves nobody missing ends the game. Any other leaves the turn as it was.
  claim if succeeds {
    (old db).games.row(id) is some(was)
      and db.games.row(id) is some(saved)
      and saved.asking_to_stop.has(user.id)
      and not saved.away.has(user.id)
      and saved.turn == turn
      and if was.players.all(player => {
        player == user.id
          or was.shown.has(player)
          or was.away.has(player)
          or was.asking_to_stop.has(player)
      }) {
        saved.stage is :called_off
      } else {
        saved.stage == was.stage
      }
  }

  var game = access.game(db, user, id)
  game.check_turn(turn)
  if not access.may_call_off(game, user.id) {
    fail calls.forbidden("You're out, so it's up to the owners who are left.")
  }

  game.welcome_back(user.id)
  if not game.asking_to_stop.has(user.id) { game.asking_to_stop.push(user.id) }
  if game.needed_to_stop().is_empty() { (game.stage, game.called_off_at) = (:called_off, now) }
  db.games.put(id, game)
}

// Takes back the user's request to call the game off, if they've made one.
export mutation keep_playing(user: User, edit db: State, id: Text, turn: Int) {
  claim succeeds
    == ((old db).games.row(id) is some(was)
      and was.players.has(user.id)
      and was.turn == turn
      and was.stage is :writing(_) | :voting(_))
  claim if succeeds {
    db.games.row(id) is some(saved) and not saved.asking_to_stop.has(user.id)
  }

  var game = access.game(db, user, id)
  game.check_turn(turn)
  game.asking_to_stop.retain(player => player != user.id)
  db.games.put(id, game)
}

// A winner's bead never falls, so it's theirs to show. That closes the guessing.
export mutation show_bead(user: User, edit db: State, id: Text) {
  // A winner needn't wait for anyone's guess.
  claim succeeds
    == ((old db).games.row(id) is some(was)
      and was.players.has(user.id)
      and was.stage is :won(winners)
      and winners.has(user.id))
  claim if succeeds { db.games.row(id) is some(saved) and saved.shown.has(user.id) }

  var game = access.game(db, user, id)
  if not game.has_won(user.id) { fail calls.forbidden("Only the winner can show their bead.") }
  game.shown[user.id] = access.own_bead(db, user, id) else panic("a winner was dealt a bead")
  db.games.put(id, game)
}

// The first player to ask hosts the next game, with these labels, and the rest are seated in that.
// Returns its id.
export mutation play_again(
  user: User,
  edit db: State,
  edit tx: Tx,
  now: Now,
  id: Text,
  labels: List<Label>,
) -> Text {
  game = access.game(db, user, id)
  if not game.is_over() { fail calls.invalid("This game isn't over yet.") }
  if access.rematch(db.games, user.id, id, game) is some(next) {
    return invitations.join(user, edit db, next.code)
  }

  next_id = lobby.set_out(user, edit db, edit tx, now, Setup { ..game.setup(), labels })
  hosted = access.game(db, user, next_id)
  db.games.put(id, Game { ..game, rematch_code: hosted.code })
  db.games.put(next_id, Game { ..hosted, rematch_of: id })
  next_id
}
