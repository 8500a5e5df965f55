// These tests break each rule in `State.rules` on purpose. The mutations never do, so nothing else
// would notice if a rule were weakened or removed.
import ./game { Naming, Outcome, Stage, Vote }
import ./party { things }

// Returns the rule that `user_id` breaks by making this edit, or "" if it's allowed.
fn broken_rule(before: State, user_id: Str, make_edit: fn(edit State)) -> Text {
  var after = copy before, tx = saved_state.fake_tx(user_id, Moment.epoch())
  make_edit(edit after)
  saved_state.run_rules(before, after, edit tx)
  if tx.broken_rule is some(error) { "{error.text()}" } else { "" }
}

// The same, for an edit to the game alone. `outcome` also records the first turn, as Ann's sieve.
fn broken_by(
  before: State,
  user_id: Str,
  make_edit: fn(edit Game),
  outcome: Outcome? = none,
) -> Text {
  broken_rule(before, user_id, db => {
    _ = db.games.update("g", game => make_edit(edit game))
    if outcome is some(said) { db.turns.put(("g", 1), anns_turn(said)) }
  })
}

fn anns_turn(outcome: Outcome) -> Turn { Turn { writer: "ann", sieve: "round things", outcome } }

fn shaken_to(left: [Bead]) -> Outcome {
  :shaken(terms.all_beads.filter(bead => not left.has(bead)))
}

// Ann is the host, and Bo and Cy have joined.
fn gathered() -> State {
  var db = State {}
  players: List<Text> = ["ann", "bo", "cy"]
  db.games.put("g", Game {
    title: "Game",
    pace: :together,
    labels: things,
    code: "",
    host: "ann",
    players,
  })

  db
}

// Gives the players these beads, in order, and starts the game.
fn deal_out(edit db: State, beads: [Bead]) {
  var game = db.games.get("g") else never
  for seat, bead in beads {
    db.beads.put(("g", game.players[seat]), Private(game.players[seat], bead))
  }

  game.stage = :writing("ann")
  db.games.put("g", game)
}

// Ann has bead 0, Bo has 1 and Cy has 2. Ann is to write.
fn started() -> State {
  var db = gathered()
  deal_out(edit db, [0, 1, 2])
  db
}

fn vote_on(sieve: terms.Sieve) -> Stage { :voting(Vote { writer: "ann", sieve }) }

// Bo and Cy are to vote on Ann's sieve.
fn voting() -> State {
  var db = started()
  _ = db.games.update("g", game => { game.stage = vote_on("round things") })
  db
}

test "nobody can set someone else's name" {
  rule = "nobody can set someone else's name"
  expect broken_rule(State {}, "ann", db => db.names.put("ann", "Ann")) == ""
  expect broken_rule(State {}, "bo", db => db.names.put("ann", "Ann")) == rule
}

test "only its host sets a game up" {
  rule = "only its host sets a game up"
  expect broken_by(gathered(), "ann", game => { game.labels[0] = "spoon" }) == ""
  expect broken_by(gathered(), "bo", game => { game.labels[0] = "spoon" }) == rule
  expect broken_by(gathered(), "bo", game => { game.host = "bo" }) == rule
  expect broken_rule(gathered(), "bo", db => db.games.remove("g")) == rule
  expect broken_rule(gathered(), "bo", db => deal_out(edit db, [0, 1, 2])) == rule
}

test "only its players change a game" {
  rule = "only its players change a game"
  expect broken_by(gathered(), "di", game => { game.code = "mine" }) == rule
}

test "a game starts at turn 1, with a full tray and nobody away" {
  rule = "a game starts at turn 1, with a full tray and nobody away"
  fresh = Game { ..gathered().games.get("g") else never, players: ["ann"] }
  expect broken_rule(State {}, "ann", db => db.games.put("g", fresh)) == ""
  used =
    each(Game { ..fresh, turn: 2 }, Game { ..fresh, tray: [0] }, Game { ..fresh, away: ["bo"] })
  expect broken_rule(State {}, "ann", db => db.games.put("g", used)) == rule
}

test "each bead has a different label" {
  rule = "each bead has a different label"
  expect broken_by(gathered(), "ann", game => { game.labels[0] = "Banana" }) == rule
  expect broken_by(gathered(), "ann", game => { game.labels[0] = "ban\u{200b}ana" }) == rule
}

test "a new name, label or sieve can be seen" {
  rule = "a new name, label or sieve can be seen"
  expect broken_by(gathered(), "ann", game => { game.title = "\u{3164}" }) == rule
  expect broken_by(gathered(), "ann", game => { game.labels[9] = "\u{3164}" }) == rule
  expect broken_by(started(), "ann", game => { game.stage = vote_on("\u{3164}") }) == rule

  fresh = Game { ..gathered().games.get("g") else never, code: "new", players: ["ann"] }
  unseen = each(
    Game { ..fresh, title: "\u{3164}" },
    Game { ..fresh, title: "\u{3164}", rematch_of: "g" },
    Game { ..fresh, labels: things[1..] + ["\u{3164}"] },
  )
  expect broken_rule(gathered(), "ann", db => db.games.put("h", unseen)) == rule
}

test "players seat themselves, and only the host removes another" {
  rule = "players seat themselves, and only the host removes another"
  expect broken_by(gathered(), "di", game => game.players.push("di")) == ""
  expect broken_by(gathered(), "ann", game => game.players.push("di")) == rule
  expect broken_by(gathered(), each("ann", "cy"), game => game.players.truncate(2)) == ""
  expect broken_by(gathered(), "bo", game => game.players.truncate(2)) == rule
}

test "after the deal, the labels, the players and the pace never change" {
  rule = "after the deal, the labels, the players and the pace never change"
  expect broken_by(started(), "ann", game => { game.labels[0] = "spoon" }) == rule
  expect broken_by(started(), "di", game => game.players.push("di")) == rule
  expect broken_by(started(), "ann", game => { game.pace = :over_days }) == rule
  expect broken_by(started(), "ann", game => { game.stage = :gathering }) == rule
  expect broken_rule(started(), "ann", db => db.games.remove("g")) == rule
}

test "the deal gives three or more players a different bead each" {
  rule = "the deal gives three or more players a different bead each"
  expect broken_rule(gathered(), "ann", db => deal_out(edit db, [5, 6, 7])) == ""
  expect broken_rule(gathered(), "ann", db => deal_out(edit db, [5, 6, 5])) == rule
  expect broken_rule(gathered(), "ann", db => deal_out(edit db, [5, 6])) == rule

  var pair = gathered()
  _ = pair.games.update("g", game => game.players.truncate(2))
  expect broken_rule(pair, "ann", db => deal_out(edit db, [5, 6])) == rule
}

test "nobody's bead is ever swapped" {
  rule = "nobody's bead is ever swapped"
  expect broken_rule(started(), "bo", db => db.beads.put(("g", "bo"), Private("bo", 9))) == rule
}

test "only the writer sets a turn's sieve, and it's never reworded" {
  rule = "only the writer sets a turn's sieve, and it's never reworded"
  expect broken_by(started(), "ann", game => { game.stage = vote_on("flat things") }) == ""
  expect broken_by(started(), "bo", game => { game.stage = vote_on("flat things") }) == rule
  expect broken_by(started(), "bo", game => { game.stage = :writing("bo") }) == rule
  expect broken_by(voting(), "ann", game => { game.stage = vote_on("flat things") }) == rule
  expect broken_by(voting(), "ann", game => { game.stage = :writing("ann") }) == rule
}

fn cast(edit db: State, voter: Str, ticked: List<Bead>, turn: Int = 1) {
  db.ballots.put(("g", turn, voter), Private(voter, Ballot { ticked }))
}

fn count_in(edit db: State, voter: Str) { _ = db.games.update("g", game => game.count_in(voter)) }

test "a player is shown as having voted just when their ballot is saved" {
  expect broken_rule(voting(), "bo", db => cast(edit db, "bo", [1]))
    == "whoever hands in a ballot is no longer waited for"
  expect broken_rule(voting(), each("bo", "cy"), db => count_in(edit db, "bo"))
    == "whoever is shown as having voted has a ballot"
}

test "each player but the writer casts their own ballot, while the vote is open" {
  rule = "each player but the writer casts their own ballot, while the vote is open"
  expect broken_rule(voting(), "bo", db => {
    cast(edit db, "bo", [1])
    count_in(edit db, "bo")
  }) == ""

  expect broken_rule(voted([1], [2]), "bo", db => db.ballots.remove(("g", 1, "bo"))) == rule
  expect broken_rule(voting(), "bo", db => cast(edit db, "cy", [1])) == rule
  expect broken_rule(voting(), "ann", db => cast(edit db, "ann", [1])) == rule
  expect broken_rule(voting(), "di", db => cast(edit db, "di", [1])) == rule
  expect broken_rule(voting(), "bo", db => cast(edit db, "bo", [1], turn: 2)) == rule
  expect broken_rule(started(), "bo", db => cast(edit db, "bo", [1])) == rule
}

test "the record of a turn is never rewritten" {
  var before = started()
  before.turns.put(("g", 1), Turn { writer: "ann", sieve: "round things", outcome: :jammed })
  rule = "the record of a turn is never rewritten"
  expect broken_rule(before, "ann", db => db.turns.remove(("g", 1))) == rule
}

// Bo and Cy have handed in these ballots.
fn voted(bos: List<Bead>, cys: List<Bead>) -> State {
  var db = voting()
  cast(edit db, "bo", bos)
  cast(edit db, "cy", cys)
  db
}

fn end_turn(edit game: Game, tray: List<Bead>, stage: Stage = :writing("bo")) {
  (game.tray, game.stage, game.since) = (tray, stage, Moment.epoch())
  game.turn += 1
  for seat, player in game.players {
    if not tray.has(seat) { game.shown[player] = seat }
  }
}

fn won_by_bo() -> State {
  var db = voted([1], [9])
  _ = db.games.update("g", game => end_turn(edit game, [1, 9], :won(["bo"])))
  db
}

test "the tray changes only as two or more ballots say" {
  rule = "the tray changes only as two or more ballots say, or by a naming"
  before = voted([0, 1], [1, 2])
  expect broken_by(before, "cy", game => end_turn(edit game, [0, 1, 2]), outcome: shaken_to([
    0, 1, 2,
  ])) == ""
  expect broken_by(before, "cy", game => end_turn(edit game, [0, 1])) == rule
  expect broken_by(before, "cy", game => end_turn(edit game, terms.all_beads)) == rule
  expect broken_by(before, "cy", game => { game.tray = [0, 1, 2] }) == rule

  expect broken_by(
    voted([], []),
    "cy",
    game => end_turn(edit game, terms.all_beads),
    outcome: :jammed,
  ) == ""
  expect broken_by(voted([], []), "cy", game => end_turn(edit game, [0, 1])) == rule

  // A skipped turn has no shake, whatever ballots are lying about.
  var unwritten = after_waiting(started(), 2m)
  for voter in ["bo", "cy"] { cast(edit unwritten, voter, [0, 1]) }
  expect broken_by(unwritten, "bo", game => end_turn(edit game, [0, 1])) == rule

  var lone = voting()
  _ = lone.games.update("g", game => game.away.push("cy"))
  cast(edit lone, "bo", [0, 1])
  expect broken_by(lone, "bo", game => end_turn(edit game, [0, 1])) == rule
}

test "an owner is hidden until their bead falls" {
  rule = "an owner is hidden until their bead falls, or they win and show it"
  expect broken_by(voting(), each("ann", "bo"), game => { game.shown["bo"] = 1 }) == rule

  expect broken_by(won_by_bo(), "bo", game => { game.shown["bo"] = 1 }) == ""
  expect broken_by(won_by_bo(), "ann", game => { game.shown["bo"] = 1 }) == rule

  // Only Cy's bead falls, and it's bead 2.
  bead: Bead = each(2, 9)
  verdict = broken_by(
    voted([0, 1], []),
    "cy",
    game => {
      end_turn(edit game, [0, 1])
      game.shown["cy"] = bead
    },
    outcome: shaken_to([0, 1]),
  )

  expect verdict == if bead == 2 { "" } else { rule }
}

test "an owner is shown once their bead has fallen" {
  rule = "an owner is shown once their bead has fallen"
  verdict = broken_by(voted([0, 1], []), "cy", game => {
    end_turn(edit game, [0, 1])
    game.shown = Map()
  })

  expect verdict == rule
  expect broken_by(won_by_bo(), "cy", game => game.shown.retain((player, _) => player != "cy"))
    == rule
}

test "the last owner wins, and the game then stays over" {
  rule = "the last owner wins, and the game then stays over"
  one_left = voted([1], [9])
  expect broken_by(
    one_left,
    "cy",
    game => end_turn(edit game, [1, 9], :won(["bo"])),
    outcome: shaken_to([1, 9]),
  ) == ""
  expect broken_by(one_left, "cy", game => end_turn(edit game, [1, 9], :won(["cy"]))) == rule
  expect broken_by(one_left, "cy", game => end_turn(edit game, [1, 9])) == rule
  expect broken_by(voted([1], [2]), "cy", game => end_turn(edit game, [1, 2], :won(["bo", "cy"])))
    == rule
  expect broken_by(voted([9], [9]), "cy", game => end_turn(edit game, [9], :won(["bo"]))) == rule

  expect broken_by(voted([0], [2]), "cy", game => end_turn(edit game, [0, 2], :writing("bo")))
    == rule
  expect broken_by(voting(), "bo", game => { game.stage = :won(["bo"]) }) == rule

  expect broken_by(won_by_bo(), "ann", game => { game.stage = :won(["ann"]) }) == rule
  expect broken_by(won_by_bo(), "ann", game => { game.stage = :called_off }) == rule
}

fn asked_by(take db: State, players: List<Text>) -> State {
  _ = db.games.update("g", game => { game.asking_to_stop = players })
  db
}

test "a request to call off is its player's own, and lapses with the turn" {
  rule = "a request to call off is its player's own, and lapses with the turn"
  user_id = each("ann", "bo")
  verdict = if user_id == "bo" { "" } else { rule }
  expect broken_by(started(), user_id, game => game.asking_to_stop.push("bo")) == verdict
  before = asked_by(voted([], []), ["bo"])
  expect broken_by(before, user_id, game => game.asking_to_stop.clear()) == verdict

  expect broken_by(before, user_id, game => end_turn(edit game, terms.all_beads), outcome: :jammed)
    == rule
  expect broken_by(before, user_id, game => {
    end_turn(edit game, terms.all_beads)
    game.asking_to_stop = []
  }, outcome: :jammed) == ""

  fresh = Game { ..gathered().games.get("g") else never, players: ["ann"], asking_to_stop: ["bo"] }
  expect broken_rule(State {}, "ann", db => db.games.put("g", fresh)) == rule
}

// Ann is the host, and her bead has fallen.
fn without_ann(away: List<Text>) -> State {
  var db = started()
  _ = db.games.update("g", game => {
    end_turn(edit game, [1, 2])
    game.away = away
  })

  db
}

fn broken_by_calling_off(before: State, user_id: Str) -> Text {
  broken_by(before, user_id, game => {
    game.asking_to_stop.push(user_id)
    game.stage = :called_off
  })
}

test "a game is dated as it ends, and that date never changes" {
  rule = "a game is dated as it ends, and that date never changes"
  idle = after_waiting(asked_by(started(), ["ann", "cy"]), 240h)
  date: Moment? = each(none, Moment.epoch() - 1s, Moment.epoch(), Moment.epoch() + 1s)
  verdict = broken_by(idle, "bo", game => {
    game.asking_to_stop.push("bo")
    (game.stage, game.called_off_at) = (:called_off, date)
  })

  expect verdict == if date == some(Moment.epoch()) { "" } else { rule }

  var over = copy idle
  _ = over.games.update("g", game => { (game.stage, game.called_off_at) = (:called_off, date) })
  expect broken_by(over, "bo", game => { game.rematch_code = "next" }) == ""
  expect broken_by(over, "bo", game => { game.called_off_at = Moment.epoch() + 1h }) == rule
}

test "calling off takes every owner who's still in and isn't away" {
  rule = "calling off takes every owner who's still in and isn't away"
  expect broken_by_calling_off(started(), each("ann", "bo")) == rule
  expect broken_by_calling_off(asked_by(started(), ["bo"]), "ann") == rule
  expect broken_by_calling_off(asked_by(started(), ["ann", "cy"]), "bo") == ""

  expect broken_by_calling_off(asked_by(without_ann([]), ["cy"]), "bo") == ""
  expect broken_by_calling_off(asked_by(without_ann([]), ["bo", "cy"]), "ann") == rule
  expect broken_by_calling_off(without_ann(["cy"]), "bo") == ""
  expect broken_by_calling_off(without_ann(["cy"]), "ann") == rule
  expect broken_by_calling_off(without_ann(["bo", "cy"]), "ann") == ""
  expect broken_by(without_ann(["bo", "cy"]), "ann", game => { game.stage = :called_off }) == rule
}

test "nobody is left out of a turn before their time is up" {
  rule = "nobody is left out of a turn before their time is up"
  expect broken_by(voting(), "ann", game => end_turn(edit game, terms.all_beads)) == rule
  expect broken_by(voting(), "ann", game => game.away.push("bo")) == rule

  (nearly, overdue) = (after_waiting(voting(), 2m - 1ms), after_waiting(voting(), 2m))
  expect broken_by(nearly, "ann", game => end_turn(edit game, terms.all_beads)) == rule
  expect broken_by(
    overdue,
    "ann",
    game => end_turn(edit game, terms.all_beads),
    outcome: :set_aside,
  ) == ""
}

test "only someone who missed their move is marked as away" {
  rule = "only someone who missed their move is marked as away"
  var before = after_waiting(voting(), 2m)
  cast(edit before, "bo", [1])
  count_in(edit before, "bo")
  player = each("ann", "bo", "cy")
  verdict = broken_by(before, "bo", game => {
    end_turn(edit game, terms.all_beads)
    game.away.push(player)
  }, outcome: :set_aside)

  expect verdict == if player == "cy" { "" } else { rule }
  expect broken_by(before, "bo", game => game.away.push(player)) == rule
}

// Each edit is made at the epoch, so this puts the start of the wait that long before it.
fn after_waiting(take db: State, time: Duration) -> State {
  _ = db.games.update("g", game => { game.since = Moment.epoch() - time })
  db
}

test "the clock starts at the deal, a sieve or a turn's end, and only then" {
  rule = "the clock starts at the deal, a sieve or a turn's end, and only then"
  expect broken_rule(after_waiting(gathered(), 1m), "ann", db => deal_out(edit db, [0, 1, 2]))
    == rule

  writing = after_waiting(started(), 1m)
  expect broken_by(writing, "ann", game => { game.stage = vote_on("flat things") }) == rule
  expect broken_by(writing, "ann", game => { game.since = Moment.epoch() }) == rule
  expect broken_by(writing, "bo", game => { game.since = Moment.epoch() - 2m }) == rule

  verdict = broken_by(after_waiting(voted([], []), 1m), "cy", game => {
    end_turn(edit game, terms.all_beads)
    game.since = Moment.epoch() - 1m
  })

  expect verdict == rule
}

// Ends the first turn with this tray and this record.
fn broken_by_record(before: State, tray: List<Bead>, record: Turn) -> Text {
  broken_rule(after_waiting(copy before, 2m), "bo", db => {
    _ = db.games.update("g", game => end_turn(edit game, tray))
    db.turns.put(("g", 1), record)
  })
}

test "each turn that ends is recorded as it went" {
  rule = "each turn that ends is recorded as it went"
  (before, left) = (voted([0, 1], [1, 2]), terms.all_beads[..3])
  truth = anns_turn(shaken_to(left))
  expect broken_by_record(before, left, truth) == ""
  lie = each(
    Turn { ..truth, writer: "bo" },
    Turn { ..truth, sieve: "flat things" },
    Turn { ..truth, sieve: none },
    anns_turn(shaken_to([0, 1])),
    anns_turn(:shaken(left)),
    anns_turn(:jammed),
    anns_turn(:set_aside),
    anns_turn(:skipped),
  )
  expect broken_by_record(before, left, lie) == rule

  expect broken_by(before, "cy", game => end_turn(edit game, left)) == rule
  verdict = broken_by(before, "cy", game => {
    end_turn(edit game, left)
    game.turn = 3
  }, outcome: truth.outcome)

  expect verdict == rule
}

test "the record says why nothing fell" {
  rule = "each turn that ends is recorded as it went"
  all = terms.all_beads
  (before, truth) = each(
    (started(), Turn { writer: "ann", sieve: none, outcome: :skipped }),
    (voting(), anns_turn(:set_aside)),
    (voted([], []), anns_turn(:jammed)),
    (voted(all, all), anns_turn(:shaken([]))),
  )
  outcome: Outcome = each(:skipped, :set_aside, :jammed, :shaken([]))
  expect broken_by_record(before, all, Turn { ..truth, outcome })
    == if outcome == truth.outcome { "" } else { rule }
  expect broken_by_record(before, all, Turn { ..truth, writer: "cy" }) == rule
}

test "a turn is only recorded as it ends" {
  verdict =
    broken_rule(voting(), "ann", db => db.turns.put(("g", each(0, 1, 2)), anns_turn(:jammed)))
  expect verdict == "a turn is only recorded as it ends"
}

// ## Naming

// Ann is to write turn 4, after turns that came to these.
fn after_turns(outcomes: List<Outcome> = [:shaken([]), :jammed, :shaken([])]) -> State {
  var db = started()
  for at, outcome in outcomes { db.turns.put(("g", at + 1), anns_turn(outcome)) }
  _ = db.games.update("g", game => { game.turn = 4 })
  db
}

// Ends turn 4 with this record of Ann's, and drops the beads that it says fell, or else `dropped`.
fn broken_by_naming(
  before: State,
  naming: Naming,
  stage: Stage,
  user_id: Str = "ann",
  dropped: List<Bead>? = none,
  away: List<Text> = [],
) -> Text {
  broken_rule(before, user_id, db => {
    _ = db.games.update("g", game => {
      left = game.tray.filter(bead => not (dropped else naming.fallen).has(bead))
      end_turn(edit game, left, stage)
      game.away = away
    })

    db.turns.put(("g", 4), Turn { writer: "ann", sieve: none, outcome: :named(naming) })
  })
}

const bos_bead = Naming { bead: 1, rival: "bo", is_right: true, fallen: [1] }
const nobodys_bead = Naming { bead: 9, rival: "bo", is_right: false, fallen: [0, 9] }

test "after three shakes, the writer may name a bead in the tray as a rival's, and is then back" {
  rule = "after three shakes, the writer may name a bead in the tray as a rival's, and is then back"
  again = Stage.writing("ann")
  expect broken_by_naming(after_turns(), bos_bead, again) == ""
  expect broken_by_naming(after_turns(), bos_bead, again, user_id: "cy") == rule
  no_shake: Outcome = each(:skipped, :set_aside, :named(bos_bead))
  expect broken_by_naming(after_turns([:jammed, no_shake, :jammed]), bos_bead, again) == rule
  expect broken_by_naming(after_waiting(after_turns(), 2m), bos_bead, again, away: ["ann"]) == rule
  for rival in ["ann", "di"] {
    expect broken_by_naming(after_turns(), Naming { ..nobodys_bead, rival }, :writing("bo")) == rule
  }

  for spoil in 0..4 {
    var before = after_turns()
    _ = before.games.update("g", game => match spoil {
      0 => { game.stage = vote_on("round things") }
      1 => game.tray.retain(bead => bead != 9)
      2 => { game.shown["bo"] = 1 }
      else => game.away.push("bo")
    })

    expect broken_by_naming(before, nobodys_bead, :writing("bo")) == rule
  }
}

test "a naming drops the named bead, and the namer's just when it's wrong" {
  rule = "a naming drops the named bead, and the namer's just when it's wrong"
  expect broken_by_naming(after_turns(), nobodys_bead, :writing("bo")) == ""
  (naming, fallen): (Naming, List<Bead>) = each(
    (bos_bead, []),
    (bos_bead, [0, 1]),
    (bos_bead, [1, 9]),
    (nobodys_bead, [0]),
    (nobodys_bead, [9]),
    (nobodys_bead, [0, 1, 9]),
  )
  expect broken_by_naming(after_turns(), Naming { ..naming, fallen }, :writing("cy")) == rule
}

// No deal leads to these games, so the other rules about naming have nothing against them.
test "a naming puts someone out, and never everyone" {
  rule = "a naming puts someone out, and never everyone"
  var shared_bead = after_turns()
  for player in ["ann", "cy"] { shared_bead.beads.put(("g", player), Private(player, 1)) }
  expect broken_rule(shared_bead, "ann", db => {
    _ = db.games.update("g", game => {
      game.tray.retain(bead => bead != 1)
      (game.turn, game.shown) = (5, Map.of(game.players, player => (copy player, 1)))
    })

    db.turns.put(("g", 4), Turn { writer: "ann", sieve: none, outcome: :named(bos_bead) })
  }) == rule

  var already_out = after_turns()
  _ = already_out.games.update("g", game => {
    game.tray.retain(bead => bead != 0)
    game.shown["ann"] = 0
  })

  expect broken_by_naming(already_out, nobodys_bead, :writing("bo")) == rule
}

test "a naming's record says whether it was right, and what fell" {
  rule = "each turn that ends is recorded as it went"
  lie = each(Naming { ..bos_bead, is_right: false }, Naming { ..bos_bead, fallen: [0, 1] })
  expect broken_by_naming(after_turns(), lie, :writing("ann"), dropped: [1]) == rule
}

// ## Guessing

// Bo has won with bead 1, and Ann has guessed bead 9. No other is left in the tray.
fn guessed_by_ann() -> State {
  var db = won_by_bo()
  _ = db.games.update("g", game => { game.guesses["ann"] = 9 })
  db
}

test "a guess is its player's own, and never changes" {
  rule = "a guess is its player's own, and never changes"
  user_id = each("ann", "bo", "cy")
  expect broken_by(guessed_by_ann(), user_id, game => { game.guesses["cy"] = 9 })
    == if user_id == "cy" { "" } else { rule }
  expect broken_by(guessed_by_ann(), user_id, game => { game.guesses["ann"] = 1 }) == rule
  expect broken_by(guessed_by_ann(), user_id, game => { game.guesses = Map() }) == rule

  var fresh = Game { ..gathered().games.get("g") else never, players: ["ann"] }
  fresh.guesses["ann"] = 9
  expect broken_rule(State {}, "ann", db => db.games.put("g", fresh)) == rule
}

test "until a lone winner shows their bead, the others may guess one that's in the tray" {
  rule = "until a lone winner shows their bead, the others may guess one that's in the tray"
  expect broken_by(won_by_bo(), "cy", game => { game.guesses["cy"] = 1 }) == ""
  expect broken_by(won_by_bo(), "cy", game => { game.guesses["cy"] = 0 }) == rule
  expect broken_by(won_by_bo(), "bo", game => { game.guesses["bo"] = 1 }) == rule
  expect broken_by(guessed_by_ann(), "bo", game => { game.shown["bo"] = 1 }) == ""

  for spoil in 0..5 {
    var before = won_by_bo()
    _ = before.games.update("g", game => match spoil {
      0 => { game.shown["bo"] = 1 }
      1 => { game.stage = :won(["ann", "bo"]) }
      2 => { game.stage = :called_off }
      3 => { game.stage = :writing("bo") }
      else => { game.stage = vote_on("round things") }
    })

    expect broken_by(before, "cy", game => { game.guesses["cy"] = 9 }) == rule
  }
}
