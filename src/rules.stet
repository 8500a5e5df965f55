// What may happen to a saved game, whichever mutation changes it. Each part has the rules on one
// subject. It begins with a `check_` function that `State.rules` calls, and then has the conditions
// that it applies, in the same order. `was` is a game before the change, and `saved` after it.
//
// No rule calls the code that the mutations use, so a slip there can't also change a rule. They
// only share the definitions of an invisible character and of a game's date.
part rules/seats
part rules/setup
part rules/voting
part rules/naming
part rules/clock
part rules/ending
part rules/guessing
part rules/history

import unicode
import server/private_rows { Private }
import server/saved_state { Checks, Tx }
import server/store
import ../share/terms { Bead, Label }
import ./game { Game, Naming, Stage, Turn }
import ./invisible
import ./sieve { Ballot }
import ./state { State }

type Beads = store.Table<(Text, Text), Private<Bead>>
type Ballots = store.Table<(Text, Int, Text), Private<Ballot>>

// The rules read the secrets through the functions below. Proofs elsewhere name them, but main.stet
// doesn't let any other code look at a secret that way.

pub fn owners_in(beads: Beads, id: Str, players: [Text], tray: [Bead]) -> List<Text> {
  players.filter(player => bead_of(beads, id, player) is some(bead) and tray.has(bead))
}

pub fn bead_of(beads: Beads, id: Str, player: Str) -> Bead? {
  (try beads.get((id, player))).read(private_rows.read_as(player))
}

pub fn ballots_on(ballots: Ballots, id: Str, turn: Int, players: [Text]) -> List<Ballot> {
  players.filter_map(player => ballot_of(ballots, id, turn, player))
}

pub fn ballot_of(ballots: Ballots, id: Str, turn: Int, voter: Str) -> Ballot? {
  (try ballots.get((id, turn, voter))).read(private_rows.read_as(voter))
}
