// The only code that sees everyone's bead and ballot. It returns nothing, and saves only what the
// whole table may know.
import server/private_rows { Private }
import ../share/terms { Bead, min_ballots }
import ./game { Game, Outcome, Turn }
import ./sieve { Ballot }
import ./standing { Owners }
import ./state { State }

// Records what the turn came to, and saves the game as it then stands.
pub fn end_turn(edit db: State, id: Str, game: Game, now: Moment) {
  (turn, tray) = match game.stage {
    :writing(writer) => (Turn { writer, sieve: none, outcome: :skipped }, copy game.tray)
    :voting(vote) => {
      ballots = vote.voted.map(voter => ballot_of(db, id, game.turn, voter))
      (outcome, left) = count(game.tray, ballots)
      (Turn { writer: vote.writer, sieve: vote.sieve, outcome }, left)
    }
    else => panic("a turn is being played")
  }

  next = standing.after_turn(game, turn.writer, tray, owners(db, id, game))
  db.turns.insert((id, game.turn), turn)
  db.games.put(id, Game { ..next, since: now })
}

// Returns what the ballots did, and the beads that are left.
fn count(tray: [Bead], ballots: [Ballot]) -> (Outcome, List<Bead>) {
  claim if ballots.size < 2 { result.0 is :set_aside and result.1 == tray }

  if ballots.size < min_ballots { return (:set_aside, tray) }
  left = sieve.shake(tray, ballots)
  if sieve.is_jammed(tray, ballots) { return (:jammed, left) }
  (:shaken(tray.filter(bead => not left.has(bead))), left)
}

fn ballot_of(db: State, id: Str, turn: Int, voter: Str) -> Ballot {
  open(db.ballots.get((id, turn, voter)) else panic("whoever has voted has a ballot"))
}

fn owners(db: State, id: Str, game: Game) -> Owners {
  Map.of(game.players, player => {
    (copy player, open(db.beads.get((id, player)) else panic("every player was dealt a bead")))
  })
}

fn open<T: Copy + Owned>(secret: Private<T>) -> T {
  secret.read(private_rows.read_as(secret.owner)) else never
}
