// The only code that sees everyone's bead and ballot. It returns nothing, and saves only what the
// whole table may know.
import server/private_rows { Private }
import ./game { Game, Outcome, Turn }
import ./sieve { Ballot }
import ./standing { Owners }
import ./state { State }

// Shakes the tray, records what fell, and saves the game as it then stands.
pub fn end_turn(edit db: State, id: Str, game: Game) {
  :voting(vote) = game.stage else panic("there's a sieve to shake the tray through")
  ballots = vote.voted.map(voter => ballot_of(db, id, game.turn, voter))
  tray = sieve.shake(game.tray, ballots)
  outcome: Outcome = if sieve.is_jammed(game.tray, ballots) {
    :jammed
  } else {
    :shaken(game.tray.filter(bead => not tray.has(bead)))
  }

  db.turns.insert((id, game.turn), Turn { writer: vote.writer, sieve: vote.sieve, outcome })
  db.games.put(id, standing.after_turn(game, vote.writer, tray, owners(db, id, game)))
}

fn ballot_of(db: State, id: Str, turn: Int, voter: Str) -> Ballot {
  open(db.ballots.get((id, turn, voter)) else panic("whoever has voted has a ballot"))
}

fn owners(db: State, id: Str, game: Game) -> Owners {
  Map.of(game.players, player => {
    (copy player, open(db.beads.get((id, player)) else panic("every player was dealt a bead")))
  })
}

fn open<T: Copy + Owned>(secret: Private<T>) -> T {
  secret.read(private_rows.read_as(secret.owner)) else never
}
