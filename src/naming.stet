// Naming a bead as a rival's, which the writer may do in place of a sieve.
import calls
import server/backend { Now, User }
import ../share/terms { Bead }
import ./access
import ./game { shakes_needed }
import ./referee
import ./rules
import ./state { State }

// Every refusal comes from what the whole table knows, so none can be used to test a hunch.
export mutation name_bead(
  user: User,
  edit db: State,
  now: Now,
  id: Text,
  turn: Int,
  bead: Bead,
  rival_id: Text,
) {
  // A naming is taken just when it's allowed, whoever holds what.
  claim succeeds
    == ((old db).games.row(id) is some(was)
      and was.players.has(user.id)
      and was.turn == turn
      and rules.may_name(old db, id, was, user.id, bead, rival_id))

  // It ends the turn, and is recorded as it was made.
  claim if succeeds {
    db.games.row(id)?.turn == turn + 1
      and db.turns.row((id, turn)) is some(record)
      and record.outcome is :named(naming)
      and naming.bead == bead
      and naming.rival == rival_id
  }

  // A namer who was right, and so is still in, has the next turn if there is one.
  claim if succeeds
      and rules.bead_of(db.beads, id, rival_id) == some(bead)
      and db.games.row(id) is some(saved)
      and not saved.shown.has(user.id)
      and saved.stage is :writing(next) {
    next == user.id
  }

  var game = access.game(db, user, id)
  game.check_turn(turn)
  access.check_namer(user, game)
  if game.stage is :voting(_) { fail calls.invalid("Your sieve has already gone round.") }
  needed = shakes_needed(access.turns(db, user, id))
  if needed > 0 {
    fail calls.invalid("Naming opens after {needed.with_noun("more shake", "more shakes")}.")
  }

  if not game.tray.has(bead) { fail calls.invalid("That bead isn't in the tray.") }
  access.check_rival(user, game, rival_id)
  game.welcome_back(user.id)
  referee.judge_naming(edit db, id, game, now, bead, rival_id)
  prove rules.bead_of(db.beads, id, user.id) is some(own)
    and db.games.row(id) is some(saved)
    and (saved.shown.has(user.id) or saved.tray.has(own))
  prove db.games.row(id) is some(saved)
    and (saved.shown.has(user.id)
      or rules.owners_in(db.beads, id, game.players, saved.tray).has(user.id))
}
