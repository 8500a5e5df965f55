// These tests break each rule in `State.rules` on purpose. The mutations never do, so nothing else
// would notice if a rule were weakened or removed.
import ./party { things }

// Returns the rule that `user_id` breaks by making this edit, or "" if it's allowed.
fn broken_rule(before: State, user_id: Str, make_edit: fn(edit State)) -> Text {
  var after = copy before, tx = saved_state.fake_tx(user_id, Moment.epoch())
  make_edit(edit after)
  saved_state.run_rules(before, after, edit tx)
  if tx.broken_rule is some(error) { "{error.text()}" } else { "" }
}

// The same, for an edit to the game alone.
fn broken_by(before: State, user_id: Str, make_edit: fn(edit Game)) -> Text {
  broken_rule(before, user_id, db => { _ = db.games.update("g", game => make_edit(edit game)) })
}

// Ann is the host, and Bo and Cy have joined.
fn gathered() -> State {
  var db = State {}
  players: List<Text> = ["ann", "bo", "cy"]
  db.games.put("g", Game {
    title: "Game",
    pace: :together,
    labels: things,
    code: "",
    host: "ann",
    players,
  })

  db
}

test "nobody can set someone else's name" {
  rule = "nobody can set someone else's name"
  expect broken_rule(State {}, "ann", db => db.names.put("ann", "Ann")) == ""
  expect broken_rule(State {}, "bo", db => db.names.put("ann", "Ann")) == rule
}

test "only its host sets a game up" {
  rule = "only its host sets a game up"
  expect broken_by(gathered(), "ann", game => { game.labels[0] = "spoon" }) == ""
  expect broken_by(gathered(), "bo", game => { game.labels[0] = "spoon" }) == rule
  expect broken_by(gathered(), "bo", game => { game.host = "bo" }) == rule
  expect broken_rule(gathered(), "bo", db => db.games.remove("g")) == rule
}

test "each bead has a different label" {
  rule = "each bead has a different label"
  expect broken_by(gathered(), "ann", game => { game.labels[0] = "Banana" }) == rule
}

test "players seat themselves, and only the host removes another" {
  rule = "players seat themselves, and only the host removes another"
  expect broken_by(gathered(), "di", game => game.players.push("di")) == ""
  expect broken_by(gathered(), "ann", game => game.players.push("di")) == rule
  expect broken_by(gathered(), each("ann", "cy"), game => game.players.truncate(2)) == ""
  expect broken_by(gathered(), "bo", game => game.players.truncate(2)) == rule
}
