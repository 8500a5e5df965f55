// Helpers for a scene that chooses its deal. Its file needs `with Rigging = FakeRigging {}`.
import server/scenarios
import ../share/terms { Bead }
import ./deal
import ./main
import ./party { Party, friends, gather }

// How a scene tells the server's dice what to roll.
pub port Rigging {
  load(take rolls: List<Int>)
  next_roll() -> Int?
}

pub shared type FakeRigging { pub rolls: List<Int> = [] }

pub FakeRigging is Rigging {
  fn load(edit self, take rolls: List<Int>) { @rolls = rolls.reversed() }

  fn next_roll(edit self) -> Int? { @rolls.pop() }
}

shared type LoadedDice {}

LoadedDice is Random {
  forward bytes

  fn below(self, n: Int) -> Int { Rigging.next_roll() else Random.below(n) }
}

pub fn play_with_loaded_dice(scene: fn()) {
  scenarios.run(() => {
    with Random = LoadedDice {} { main.main() }
  }, scene)
}

// Has Ann deal these beads. The order of play is the order in which the players joined.
pub fn rigged_deal(party: Party, beads: [Bead]) -> scenarios.Reply {
  tray = beads + terms.all_beads.filter(bead => not beads.has(bead))
  Rigging.load(
    rolls_for(List.filled_by(beads.size, seat => seat)) + rolls_for(tray.map(bead => Int(bead)))
  )
  party.client("Ann").post_call(Server.deal.start(party.id))
}

pub const teapot: Bead = 0
pub const umbrella: Bead = 1
pub const banana: Bead = 2
pub const ladder: Bead = 3
pub const candle: Bead = 4
pub const sock: Bead = 5

// Ann, Bo, Cy, Di and any others play in that order, and hold the beads above in theirs.
pub fn dealt_in_order(players: Size = 4) -> Party {
  party = gather(friends[..players])
  _ = rigged_deal(party, terms.all_beads[..players])
  party
}

// Each player's sieve has held all twenty, so naming is open and it's Ann's turn again.
pub fn ready_to_name(players: Size = 4) -> Party {
  party = dealt_in_order(players: players)
  for _ in 0..players { party.sieve_out([]) }
  party
}

// One sieve has shaken out just the umbrella, the banana and the ladder.
pub fn won_by_ann() -> Party {
  party = dealt_in_order()
  party.sieve_out(["Bo", "Cy", "Di"])
  party
}

// The rolls that make the deal's shuffle put 0, 1, 2 and so on in this order.
fn rolls_for(order: [Int]) -> List<Int> {
  var items = order.sorted(), rolls = List<Int>()
  for last in reverse 1..items.size {
    roll = items.find(order[last]) else never
    items.swap(last, roll)
    rolls.push(roll)
  }

  rolls
}

test "a scene gets the deal that it chose" with scenarios, Rigging = FakeRigging {} {
  beads: List<Bead> = each([0, 1, 2, 3], [19, 3, 2, 1])
  play_with_loaded_dice(() => {
    party = gather(["Ann", "Bo", "Cy", "Di"])
    _ = rigged_deal(party, beads)
    expect party.seated() == ["Ann", "Bo", "Cy", "Di"]
    expect party.seated().map(name => party.bead(name)) == beads
  })
}
