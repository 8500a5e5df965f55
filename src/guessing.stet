// Guessing which bead is the winner's, until they show it.
import calls
import server/backend { User }
import ../share/terms { Bead }
import ./access
import ./game { Game }
import ./rules
import ./state { State }

// This never looks at the winner's bead, so nothing in it can say whether a guess is right.
export mutation guess(user: User, edit db: State, id: Text, bead: Bead) {
  // A player's first guess is taken just when it's allowed.
  claim succeeds
    == ((old db).games.row(id) is some(was)
      and rules.may_guess(was, user.id, bead)
      and not was.guesses.has(user.id))

  // It's saved as it was made, and changes nothing else in the game.
  claim if succeeds {
    (old db).games.row(id) is some(was)
      and db.games.row(id) is some(saved)
      and saved.guesses.get(user.id) == some(bead)
      and identical(saved, Game { ..was, guesses: saved.guesses })
  }

  var game = access.game(db, user, id)
  if access.why_no_guess(game, user.id) is some(refusal) { fail refusal }
  if not game.tray.has(bead) { fail calls.invalid("That bead has fallen.") }
  game.guesses[user.id] = bead
  db.games.put(id, game)
}
