// Ends a turn, which takes seeing everyone's bead and ballot. It returns nothing, and saves only
// what the whole table may know. The only other code that sees them all is `State.rules`, which
// checks each save.
import server/private_rows
import ../share/terms { Bead, min_ballots }
import ./game { Game, Naming, Outcome, Turn }
import ./rules
import ./sieve { Ballot }
import ./standing { Owners }
import ./state { State }

// Records what the turn came to, and saves the game as it then stands.
pub fn end_turn(edit db: State, id: Str, game: Game, now: Moment) {
  // The record says what the turn did, and the saved game follows from the ballots and the beads.
  spec cast = rules.ballots_on((old db).ballots, id, game.turn, game.players)
  claim db.turns.row((id, game.turn)) is some(record)
    and db.games.row(id) is some(saved)
    and rules.is_true_record(record, game.stage, game.tray, cast)
    and saved.tray == tray_after(game, cast)
    and follows_from_tray(saved, game, record, db, id)
  claim db.games.row(id) is some(saved) and changes_nothing_else(saved, game, now)

  (turn, tray) = match game.stage {
    :writing(writer) => (Turn { writer, sieve: none, outcome: :skipped }, copy game.tray)
    :voting(vote) => {
      ballots = game.players.filter_map(player => ballot_of(db, id, game.turn, player))
      prove identical(ballots, rules.ballots_on(db.ballots, id, game.turn, game.players))
      (outcome, left) = count(game.tray, ballots)
      (Turn { writer: vote.writer, sieve: vote.sieve, outcome }, left)
    }
    else => panic("a turn is being played")
  }

  save_turn(edit db, id, game, now, turn, tray)
}

// The same, for a turn on which the writer says that `bead` is `rival`'s.
pub fn judge_naming(edit db: State, id: Str, game: Game, now: Moment, bead: Bead, rival: Str) {
  claim db.turns.row((id, game.turn)) is some(record)
    and db.games.row(id) is some(saved)
    and rules.is_true_naming(record, game, saved.tray, db.beads, id)
    and record.outcome is :named(said)
    and said.bead == bead
    and said.rival == rival
    and saved.tray == rules.left_by_naming(db.beads, id, game.tray, record.writer, bead, rival)
    and follows_from_tray(saved, game, record, db, id)
  claim db.games.row(id) is some(saved) and changes_nothing_else(saved, game, now)

  // The rival stays in if the naming is wrong, and the writer if it's right.
  claim if game.stage is :writing(namer)
      and rules.bead_of(db.beads, id, namer) is some(own)
      and rules.bead_of(db.beads, id, rival) is some(rivals)
      and own != rivals
      and game.tray.has(own)
      and game.tray.has(rivals)
      and game.players.has(namer)
      and game.players.has(rival) {
    db.games.row(id) is some(saved)
      and saved.shown.has(rival) == (rivals == bead)
      and saved.shown.has(namer) == (rivals != bead)
  }

  :writing(writer) = game.stage else panic("a naming takes the place of a sieve")
  is_right = bead_of(db, id, rival) == some(bead)
  forfeit = if is_right { none } else { bead_of(db, id, writer) }
  tray = game.tray.filter(held => held != bead and some(held) != forfeit)
  naming = Naming { bead, rival, is_right, fallen: game.tray.filter(held => not tray.has(held)) }
  save_turn(edit db, id, game, now, Turn { writer, sieve: none, outcome: :named(naming) }, tray)
}

// Saves a turn's record, and the game that follows from the beads that it has left in the tray.
fn save_turn(edit db: State, id: Str, game: Game, now: Moment, take turn: Turn, tray: [Bead]) {
  claim db.turns.row((id, game.turn)) is some(record)
    and identical(record, old turn)
    and db.games.row(id) is some(saved)
    and saved.tray == tray
    and follows_from_tray(saved, game, record, db, id)
    and changes_nothing_else(saved, game, now)

  dealt = owners(db, id, game)
  next = standing.after_turn(game, turn.writer, tray, dealt, goes_again: turn.is_right_naming())
  prove identical(
    standing.survivors(game.players, game.tray, dealt),
    rules.owners_in(db.beads, id, game.players, game.tray),
  )
  prove identical(
    standing.survivors(game.players, tray, dealt),
    rules.owners_in(db.beads, id, game.players, tray),
  )
  prove every player: Text {
    dealt.get(player)
      == if game.players.has(player) { rules.bead_of(db.beads, id, player) } else { none }
  }

  db.turns.insert((id, game.turn), turn)
  db.games.put(id, Game { ..next, since: now, asking_to_stop: [] })
}

// Nothing else in the game changes, so nothing else can carry a secret.
spec fn changes_nothing_else(saved: Game, game: Game, now: Moment) -> Bool {
  saved.turn == game.turn + 1 and identical(saved, Game {
    ..game,
    turn: saved.turn,
    tray: saved.tray,
    shown: saved.shown,
    stage: saved.stage,
    since: now,
    asking_to_stop: [],
  })
}

spec fn tray_after(game: Game, ballots: [Ballot]) -> [Bead] {
  held = rules.held_by(ballots, game.tray)
  if game.stage is :voting(_) and ballots.size >= 2 and not held.is_empty() {
    held
  } else {
    game.tray
  }
}

// Whether the stage and the owners who are shown are those that the saved tray calls for.
spec fn follows_from_tray(saved: Game, game: Game, record: Turn, db: State, id: Str) -> Bool {
  were_in = rules.owners_in(db.beads, id, game.players, game.tray)
  left = rules.owners_in(db.beads, id, game.players, saved.tray)
  goes_again = record.outcome is :named(naming) and naming.is_right
  identical(saved.stage, standing.next_stage(game, record.writer, were_in, left, goes_again))
    and rules.is_fair_stage(saved.stage, were_in, left)
    and every player: Text {
      saved.shown.get(player)
        == if game.players.has(player)
            and rules.bead_of(db.beads, id, player) is some(bead)
            and not saved.tray.has(bead) {
              some(bead)
            } else {
              none
            }
    }
}

// Returns what the ballots did, and the beads that are left.
fn count(tray: [Bead], ballots: [Ballot]) -> (Outcome, List<Bead>) {
  spec held = rules.held_by(ballots, tray)
  claim if ballots.size < 2 {
    result.0 is :set_aside and result.1 == tray
  } else if held.is_empty() {
    result.0 is :jammed and result.1 == tray
  } else {
    result.0 is :shaken(fallen)
      and fallen == tray.filter(bead => not held.has(bead))
      and result.1 == held
  }

  if ballots.size < min_ballots { return (:set_aside, tray) }
  left = sieve.shake(tray, ballots)
  if sieve.is_jammed(tray, ballots) { return (:jammed, left) }
  (:shaken(tray.filter(bead => not left.has(bead))), left)
}

// src/rules.stet reads the secrets with functions of its own, so that one slip can't change both.
fn ballot_of(db: State, id: Str, turn: Int, voter: Str) -> Ballot? {
  (try db.ballots.get((id, turn, voter))).read(private_rows.read_as(voter))
}

fn owners(db: State, id: Str, game: Game) -> Owners {
  claim every player in game.players { result.has(player) }
  claim every player, bead in result { rules.bead_of(db.beads, id, player) == some(bead) }

  Map.of(game.players, player => {
    (copy player, bead_of(db, id, player) else panic("every player was dealt a bead"))
  })
}

fn bead_of(db: State, id: Str, player: Str) -> Bead? {
  (try db.beads.get((id, player))).read(private_rows.read_as(player))
}
