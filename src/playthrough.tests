// Whole games, played at random through the real server, beside a plain model of the brief.
import random { Rng }
import server/scenarios { wait }
import ../share/terms { Bead }
import ./main { play }
import ./party { Party, dealt }
import ./waiting

with scenarios

data Model { tray: List<Bead>, beads: Map<Text, Bead>, winners: List<Text> = [] }

fn Model.owners_left(self) -> List<Text> { @beads.filter((_, bead) => @tray.has(bead)).keys() }

fn Model.shake(edit self, ballots: [List<Bead>]) {
  if ballots.size < 2 { return }
  var held = List<Bead>()
  for bead in @tray {
    ayes = ballots.count(ticked => ticked.has(bead))
    if ayes >= ballots.size - ayes { held.push(bead) }
  }

  before = @owners_left()
  if not held.is_empty() { @tray = held }
  after = @owners_left()
  if after.size == 1 { @winners = after }
  if after.size == 0 { @winners = before }
}

// Each voter may be missing, and may tick any bead, even one that has fallen.
fn play_turn(party: Party, edit model: Model, edit dice: Rng) {
  (turn, generosity) = (party.board("Ann").turn, [0.05, 0.6, 0.8, 0.9][dice.below(4)])
  for name, _ in party.clients { party.client(name).send(Server.waiting.come_back(party.id)) }
  voters = party.write()
  writer = party.seated().first_where(name => not voters.has(name)) else never
  expect model.owners_left().has(writer)

  var ballots = List<List<Bead>>()
  for voter in voters {
    if dice.chance(0.15) { continue }
    ticked = terms.all_beads.filter(_ => dice.chance(generosity))
    party.vote(voter, ticked)
    ballots.push(ticked)
  }

  if ballots.size < voters.size {
    wait(2m)
    party.client(writer).send(Server.waiting.carry_on(party.id, turn))
  }

  model.shake(ballots)
}

fn expect_board(party: Party, model: Model, name: Str) {
  board = party.board(name)
  expect board.my_bead == model.beads.get(name)
  for slot in board.slots {
    expect slot.has_fallen == not model.tray.has(slot.bead)
    owner = model.beads.filter((_, bead) => bead == slot.bead).keys()
    expect slot.owner == if slot.has_fallen { owner.first() } else { none }
  }

  winners = if board.phase is :won(seats) { seats.map(seat => copy seat.name) } else { [] }
  expect winners.sorted() == model.winners.sorted()
}

const names: List<Text> = ["Ann", "Bo", "Cy", "Di", "Ed", "Flo"]

test "after every turn of a random game, each player's board agrees with the model" {
  set_time_limit(2m)
  (players, seed) = (names[..each(3..=6)], each(0..8))
  play(() => {
    party = dealt(players)
    var dice = random.stream(seed, players.size)
    var model = Model {
      tray: terms.all_beads,
      beads: Map.of(players, name => (copy name, party.bead(name))),
    }

    while model.winners.is_empty() {
      play_turn(party, edit model, edit dice)
      for name in players { expect_board(party, model, name) }
    }
  })
}
