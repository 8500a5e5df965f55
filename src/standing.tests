import ./party { things }

// Ann has bead 0, Bo has 1, Cy has 2 and Di has 3.
fn play_turn(writer: Str, before: List<Bead>, after: List<Bead>) -> Game {
  players: List<Text> = ["ann", "bo", "cy", "di"]
  game = Game {
    title: "Game",
    pace: :together,
    labels: things,
    code: "",
    host: "ann",
    players,
    tray: before,
  }

  after_turn(game, writer, after, Map.of_pairs([("ann", 0), ("bo", 1), ("cy", 2), ("di", 3)]))
}

test "the turn goes round the table, past anyone who is out" {
  expect play_turn("ann", [0, 1, 2, 3], [0, 1, 2, 3]).stage == :writing("bo")
  expect play_turn("di", [0, 1, 2, 3], [0, 1, 2, 3]).stage == :writing("ann")
  expect play_turn("ann", [0, 1, 2, 3], [0, 3]).stage == :writing("di")
  expect play_turn("cy", [0, 1, 2, 3], [1, 2]).stage == :writing("bo")
}

test "a writer who sieves out their own bead passes the turn on" {
  expect play_turn("bo", [0, 1, 2, 3], [0, 2, 3]).stage == :writing("cy")
}

test "the last owner wins, however many other beads are left, and theirs stays hidden" {
  ended = play_turn("ann", [0, 1, 8, 9], [1, 8, 9])
  expect ended.stage == :won(["bo"]) and ended.shown.keys() == ["ann", "cy", "di"]
}

test "the last owners share the win if they fall together" {
  expect play_turn("ann", [0, 3, 9], [9]).stage == :won(["ann", "di"])
}
