// How a game gets past someone who has wandered off. The host has a bead at stake too, so carrying
// on is up to the clock and not to them.
import calls
import server/backend { Now, User }
import ./access
import ./referee
import ./state { State }

// Ends a turn that has waited long enough. Whoever it was waiting for is marked as away, so that
// the next turns don't wait for them too.
export mutation carry_on(user: User, edit db: State, now: Now, id: Text, turn: Int) {
  // Once time is up, any player who isn't being waited for can get the game going again.
  claim succeeds
    == ((old db).games.row(id) is some(was)
      and was.players.has(user.id)
      and was.turn == turn
      and was.stage is :writing(_) | :voting(_)
      and not was.awaited().has(user.id)
      and now >= was.since + was.pace.patience)
  claim if succeeds { db.games.row(id)?.turn == turn + 1 }

  var game = access.game(db, user, id)
  game.check_turn(turn)
  late = game.awaited()
  if late.has(user.id) { fail calls.invalid("The game is waiting for you.") }
  if now < game.patience_ends() {
    fail calls.invalid("Give them a little longer. They have {game.pace.patience_in_words}.")
  }

  game.away = game.players.filter(player => late.has(player) or game.away.has(player))
  game.welcome_back(user.id)
  referee.end_turn(edit db, id, game, now)
}

export mutation come_back(user: User, edit db: State, id: Text) {
  var game = access.game(db, user, id)
  game.check_under_way()
  game.welcome_back(user.id)
  db.games.put(id, game)
}

// The page counts down by this, since a device's own clock may be wrong.
export query server_time(_user: User, now: Now) -> Moment { now }
