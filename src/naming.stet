// Naming a bead as a rival's, which the writer may do in place of a sieve.
import calls
import server/backend { Now, User }
import ../share/terms { Bead }
import ./access
import ./game { shakes_needed }
import ./referee
import ./state { State }

// Every refusal comes from what the whole table knows, so none can be used to test a guess.
export mutation name_bead(
  user: User,
  edit db: State,
  now: Now,
  id: Text,
  turn: Int,
  bead: Bead,
  rival_id: Text,
) {
  var game = access.game(db, user, id)
  game.check_turn(turn)
  access.check_namer(user, game)
  if game.stage is :voting(_) { fail calls.invalid("Your sieve has already gone round.") }
  needed = shakes_needed(access.turns(db, user, id))
  if needed > 0 {
    fail calls.invalid("Naming opens after {needed.with_noun("more shake", "more shakes")}.")
  }

  if not game.tray.has(bead) { fail calls.invalid("That bead isn't in the tray.") }
  access.check_rival(user, game, rival_id)
  game.welcome_back(user.id)
  referee.judge_naming(edit db, id, game, now, bead, rival_id)
}
