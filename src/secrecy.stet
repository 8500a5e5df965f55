// Proofs that what a player is sent doesn't depend on anyone else's secrets. Nothing calls these
// functions. Each runs the real queries, changes a secret, and runs them again.
import server/backend { User }
import server/private_rows { Private }
import ../share/terms { Bead }
import ./board
import ./sieve { Ballot }
import ./state { State }

// Giving another player a different bead makes no difference to any board that the user asks for.
pub fn keeps_beads_secret(
  edit db: State,
  user: User,
  asked_id: Text,
  id: Text,
  player: Text,
  bead: Bead,
) -> ProofOnly<Bool> fails nothing {
  claim result

  if player == user.id { return proof_only(true) }
  before = reply(() => board.get(user, db, asked_id))
  db.beads.put((id, player), Private(player, bead))
  after = reply(() => board.get(user, db, asked_id))
  proof_only(identical(before, after))
}

// Nor does changing what another player has ticked, on any turn.
pub fn keeps_ballots_secret(
  edit db: State,
  user: User,
  asked_id: Text,
  id: Text,
  turn: Int,
  voter: Text,
  ballot: Ballot,
) -> ProofOnly<Bool> fails nothing {
  claim result

  if voter == user.id { return proof_only(true) }
  before = reply(() => board.get(user, db, asked_id))
  db.ballots.put((id, turn, voter), Private(voter, ballot))
  after = reply(() => board.get(user, db, asked_id))
  proof_only(identical(before, after))
}

// A refusal could give a secret away too, so it's compared as a reply is.
type Reply<T, E> = answered(T) | refused(E)

fn reply<T, E>(ask: fn() -> T fails E) -> Reply<T, E> {
  :answered(ask() catch refusal { return :refused(refusal) })
}
