// What one shake of the tray does. This is the heart of the game, and it knows nothing of who owns
// a bead or who cast a ballot.
import ../share/terms { Bead }

// The beads that one voter ticked.
pub data Ballot { ticked: List<Bead> }

// Returns the beads that are still in the tray after it's shaken.
pub fn shake(tray: [Bead], ballots: [Ballot]) -> List<Bead> {
  // A bead stays when at least half the voters tick it, unless that would empty the tray.
  claim if tray.any(bead => has_half(bead, ballots)) {
    every bead: Bead {
      result.has(bead) == (tray.has(bead) and has_half(bead, ballots))
    }
  } else {
    result == tray
  }

  // However people vote, the tray is never emptied, and nothing gets into it.
  claim result.is_empty() == tray.is_empty()
  claim every bead in result { tray.has(bead) }

  // A bead that everyone ticked never falls.
  claim every bead in tray {
    if ballots.all(ballot => ballot.ticked.has(bead)) { result.has(bead) }
  }

  held = tray.filter(bead => fits(bead, ballots))
  if held.is_empty() { tray } else { held }
}

// Whether no bead had enough ticks, so that the sieve would have emptied the tray.
pub fn is_jammed(tray: [Bead], ballots: [Ballot]) -> Bool {
  claim result == not tray.any(bead => has_half(bead, ballots))

  not tray.any(bead => fits(bead, ballots))
}

fn fits(bead: Bead, ballots: [Ballot]) -> Bool {
  ballots.count(ballot => ballot.ticked.has(bead)) >= ballots.size.ceil_div(2)
}

// The claims' own wording of "at least half", which is kept apart from `fits` so that one slip
// can't change both.
spec fn has_half(bead: Bead, ballots: [Ballot]) -> Bool {
  2 * ballots.count(ballot => ballot.ticked.has(bead)) >= ballots.size
}
