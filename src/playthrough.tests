// Whole games, played at random through the real server, beside a plain model of the brief.
import random { Rng }
import server/scenarios { wait }
import ../share/terms { Bead, Sieve }
import ./board { Board, Guess, PastTurn }
import ./ending
import ./game { Naming, Outcome }
import ./home
import ./main { play }
import ./naming
import ./party { Party, dealt, friends }
import ./turns
import ./waiting

with scenarios

data Model {
  order: List<Text>,
  writer: Text,
  tray: List<Bead>,
  beads: Map<Text, Bead>,
  away: Set<Text> = Set(),
  history: List<PastTurn> = [],  // newest first
  winners: List<Text> = [],
  asking: Set<Text> = Set(),  // to call the game off
  is_called_off: Bool = false,
  guesses: Map<Text, Bead> = Map(),
  is_bead_shown: Bool = false,  // by a lone winner
}

fn Model.turn(self) -> Int { @history.size + 1 }

fn Model.owners_left(self) -> List<Text> { @beads.filter((_, bead) => @tray.has(bead)).keys() }

// Those who are away are only waited for if there wouldn't be two ballots without them.
fn Model.awaited(self, voted: [Text]) -> List<Text> {
  voters = @order.filter(name => name != @writer)
  counted_on = voters.filter(name => voted.has(name) or not @away.has(name))
  (if counted_on.size < 2 { voters } else { counted_on }).filter(name => not voted.has(name))
}

fn Model.needed(self) -> List<Text> {
  @order.filter(name => @owners_left().has(name) and not @away.has(name) and not @asking.has(name))
}

// Returns false if the request is refused.
fn Model.ask(edit self, name: Str) -> Bool {
  if @owners_left().has(name) {
    _ = @away.swap_remove(name)
    @asking.add(name)
    @is_called_off = @needed().is_empty()
    return true
  }

  @is_called_off = @owners_left().all(owner => @away.has(owner))
  @is_called_off
}

fn Model.shake(edit self, ballots: [List<Bead>]) -> Outcome {
  if ballots.size < 2 { return :set_aside }
  var held = List<Bead>(), fallen = List<Bead>()
  for bead in @tray {
    ayes = ballots.count(ticked => ticked.has(bead))
    if ayes >= ballots.size - ayes { held.push(bead) } else { fallen.push(bead) }
  }

  if held.is_empty() { return :jammed }
  before = @owners_left()
  @tray = held
  after = @owners_left()
  if after.size == 1 { @winners = after }
  if after.size == 0 { @winners = before }
  :shaken(fallen)
}

fn Model.shakes(self) -> Int {
  @history.count(turn => turn.sieve is not none and turn.outcome is not :set_aside)
}

// Returns false if the naming is refused.
fn Model.name(edit self, bead: Bead, rival: Str, rival_id: Str) -> Bool {
  namer = copy @writer
  if @shakes() < 3 or not @tray.has(bead) or rival == namer or not @owners_left().has(rival) {
    return false
  }

  is_right = @beads[rival] == bead
  var fallen: List<Bead> = [bead]
  if not is_right and @beads[namer] != bead { fallen.push(@beads[namer]) }
  @tray.retain(held => not fallen.has(held))
  if @owners_left().size == 1 { @winners = @owners_left() }
  _ = @away.swap_remove(namer)
  @end_turn(none, :named(Naming { bead, rival: rival_id, is_right, fallen: fallen.sorted() }))
  if is_right { @writer = namer }
  true
}

fn Model.may_guess(self, name: Str) -> Bool {
  @winners.size == 1 and @winners[0] != name and not @is_bead_shown and not @guesses.has(name)
}

fn Model.guess_by(self, name: Str) -> Guess? {
  bead = try @guesses.get(name)
  Guess { bead, is_right: if @is_bead_shown { bead == @beads[@winners[0]] } else { none } }
}

fn Model.end_turn(edit self, sieve: Text?, outcome: Outcome) {
  @history.insert(0, PastTurn { number: @turn(), writer: @writer, sieve, outcome })
  @asking = Set()
  seat = @order.find(@writer) else never
  round = (@order[seat + 1..] + @order[..seat + 1]).filter(name => @owners_left().has(name))
  @writer = round.first_where(name => not @away.has(name)) else round.first() else ""
}

// Has someone who isn't `late` try to carry on a little too soon, and then once time is up.
fn outwait(party: Party, edit model: Model, edit dice: Rng, late: [Text]) {
  others = model.order.filter(name => not late.has(name))
  name = others[dice.below(others.size)]
  carrying_on = Server.waiting.carry_on(party.id, model.turn())
  wait(110s)
  expect party.client(name).send(carrying_on) fails e and e.message.contains("a little longer")
  wait(10s)
  party.client(name).send(carrying_on)
  for player in late { model.away.add(player) }
  _ = model.away.swap_remove(name)
}

// Some players ask to call the game off, or take that back, whether or not they have a say.
fn haggle(party: Party, edit model: Model, edit dice: Rng, chance_of_asking: F64) {
  if chance_of_asking == 0.0 { return }
  for name in copy model.order {
    if not dice.chance(chance_of_asking) { continue }
    if dice.chance(0.25) {
      party.client(name).send(Server.ending.keep_playing(party.id, model.turn()))
      _ = model.asking.swap_remove(name)
    } else if model.ask(name) {
      party.ask_to_stop(name)
    } else {
      expect party.ask_to_stop(name) fails e and e.kind is :forbidden
    }

    if model.is_called_off { return }
    expect_requests(party.board(name), model)
  }
}

fn expect_requests(board: Board, model: Model) {
  expect board.seats.all(seat => seat.asks_to_stop == model.asking.has(seat.name))
  expect board.seats.filter(seat => seat.is_needed_to_stop).map(seat => copy seat.name)
    == model.needed()
}

// The writer names any player, and that player's bead, another's or any at all. Returns false if
// that's refused.
fn try_naming(party: Party, edit model: Model, edit dice: Rng) -> Bool {
  (namer, turn) = (copy model.writer, model.turn())
  (rival, other) =
    (copy model.order[dice.below(model.order.size)], copy model.order[dice.below(model.order.size)])
  bead = [model.beads[rival], model.beads[other], terms.all_beads[dice.below(20)]][dice.below(3)]
  naming = Server.naming.name_bead(party.id, turn, bead, party.id_of(rival))
  if model.name(bead, rival, party.id_of(rival)) {
    party.client(namer).send(naming)
    return true
  }

  expect party.client(namer).send(naming) fails e and e.kind is :invalid
  false
}

// The writer and each voter may be missing, and a voter may tick any bead, even one that has
// fallen.
fn play_turn(
  party: Party,
  edit model: Model,
  edit dice: Rng,
  chance_of_return: F64,
  chance_of_asking: F64,
  is_naming: Bool,
) {
  for name in copy model.order {
    if not dice.chance(chance_of_return) { continue }
    party.client(name).send(Server.waiting.come_back(party.id))
    _ = model.away.swap_remove(name)
  }

  haggle(party, edit model, edit dice, chance_of_asking)
  if model.is_called_off { return }

  writer = copy model.writer
  if dice.chance(0.15) {
    outwait(party, edit model, edit dice, [copy writer])
    return model.end_turn(none, :skipped)
  }

  if is_naming and dice.chance(0.7) and try_naming(party, edit model, edit dice) { return }

  sieve = Sieve.of("sieve {model.turn()}") else never
  wait(30s)
  party.client(writer).send(Server.turns.write_sieve(party.id, model.turn(), sieve))
  _ = model.away.swap_remove(writer)
  haggle(party, edit model, edit dice, chance_of_asking)
  if model.is_called_off { return }

  // Kinder voters let a game last until naming opens.
  generosity =
    (if is_naming { [0.0, 0.9, 0.97, 1.0] } else { [0.05, 0.6, 0.8, 0.9] })[dice.below(4)]
  var voted = List<Text>(), ballots = List<List<Bead>>()
  for voter in model.order.filter(name => name != writer) {
    if model.awaited(voted).is_empty() or dice.chance(0.15) { continue }
    ticked = terms.all_beads.filter(_ => dice.chance(generosity))
    party.client(voter).send(Server.turns.vote(party.id, model.turn(), ticked))
    _ = model.away.swap_remove(voter)
    voted.push(voter)
    ballots.push(ticked)
  }

  late = model.awaited(voted)
  if not late.is_empty() {
    expect_requests(party.board(writer), model)
    seats = party.board(writer).seats
    expect seats.filter(seat => seat.is_awaited).map(seat => copy seat.name) == late
    expect seats.filter(seat => seat.has_voted).map(seat => copy seat.name) == voted
    outwait(party, edit model, edit dice, late)
  }

  outcome = model.shake(ballots)
  model.end_turn(Text(sieve), outcome)
}

// Anyone guesses someone's bead, one in the tray or any at all. Or a lone winner shows theirs.
fn try_guessing(party: Party, edit model: Model, edit dice: Rng) {
  if model.winners.size == 1 and dice.chance(0.15) {
    party.show_bead(model.winners[0])
    model.is_bead_shown = true
    return
  }

  name = copy model.order[dice.below(model.order.size)]
  beads = [model.beads.values(), copy model.tray, terms.all_beads][dice.below(3)]
  bead = beads[dice.below(beads.size)]
  if model.may_guess(name) and model.tray.has(bead) {
    party.guess(name, bead)
    model.guesses[name] = bead
  } else {
    expect party.guess(name, bead) fails e and e.kind is :invalid | :forbidden
  }
}

fn expect_right_guesses(party: Party, model: Model, name: Str) {
  scores = party.client(name).send(Server.home.scores())
  expect scores.size == if model.winners.is_empty() { 0 } else { model.order.size }
  for score in scores {
    is_right = model.guess_by(score.name)?.is_right == true
    expect score.right_guesses == if is_right { 1 } else { 0 }
  }
}

fn expect_board(party: Party, model: Model, name: Str) {
  board = party.board(name)
  expect board.my_bead == model.beads.get(name) and board.my_ballot is none
  expect board.turn == model.turn() and board.history == model.history
  expect board.shakes_needed == 3 - min(model.shakes(), 3)
  for slot in board.slots {
    expect slot.has_fallen == not model.tray.has(slot.bead)
    owner = model.beads.filter((_, bead) => bead == slot.bead).keys()
    expect slot.owner == if slot.has_fallen or model.is_bead_shown { owner.first() } else { none }
  }

  expect board.may_guess == model.may_guess(name)
  expect board.seats.all(seat => seat.guess == model.guess_by(seat.name))

  expect (board.phase is :called_off) == model.is_called_off
  if model.is_called_off { return }

  expect board.seats.map(seat => copy seat.name) == model.order
  for seat in board.seats {
    expect seat.is_away == model.away.has(seat.name)
    expect seat.is_out == not (model.owners_left().has(seat.name) or model.winners.has(seat.name))
  }

  winners = if board.phase is :won(seats) { seats.map(seat => copy seat.name) } else { [] }
  expect winners.sorted() == model.winners.sorted()
  if winners.is_empty() {
    expect board.phase is :writing(writer) and writer.name == model.writer
    expect_requests(board, model)
  }
}

test "after every turn of a random game, each player's board agrees with the model" {
  set_time_limit(2m)
  (players, seed) = (friends[..each(3..=6)], each(0..8))
  (chance_of_return, chance_of_asking, is_naming) =
    each((1.0, 0.0, false), (0.1, 0.0, false), (0.1, 0.4, false), (0.1, 0.1, true))
  play(() => {
    party = dealt(players)
    order = party.seated()
    var dice = random.stream(seed, players.size)
    var model = Model {
      order,
      writer: order[0],
      tray: terms.all_beads,
      beads: Map.of(players, name => (copy name, party.bead(name))),
    }

    while model.winners.is_empty() and not model.is_called_off {
      play_turn(party, edit model, edit dice, chance_of_return, chance_of_asking, is_naming)
      for name in players { expect_board(party, model, name) }
    }

    for step in 0..2 * players.size {
      try_guessing(party, edit model, edit dice)
      expect_board(party, model, players[step % players.size])
      expect_right_guesses(party, model, players[step % players.size])
    }
  })
}
