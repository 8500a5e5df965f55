fn ballots(ticks: List<List<Bead>>) -> List<Ballot> { ticks.map(ticked => Ballot { ticked }) }

test "a tie keeps a bead in the tray" {
  expect shake([0, 1, 2], ballots([[0, 1], [0]])) == [0, 1]
  expect shake([0, 1, 2], ballots([[0, 1, 2], [0, 1], [], []])) == [0, 1]
}

test "one tick of three isn't half" {
  expect shake([0, 1, 2], ballots([[0, 1], [0, 2], []])) == [0]
}

test "a sieve that would empty the tray removes nothing" {
  scattered = ballots([[0], [1], [2]])
  expect shake([0, 1, 2], scattered) == [0, 1, 2] and is_jammed([0, 1, 2], scattered)
}

test "a sieve that holds everything isn't jammed" {
  expect not is_jammed([0, 1], ballots([[0, 1], [0, 1]]))
}

test "ticking a bead twice counts once" {
  expect shake([0, 1], ballots([[0, 0, 0, 1], [1], [1]])) == [1]
}

test "ticks for a fallen bead neither bring it back nor let the rest fall" {
  expect shake([0, 1], ballots([[7], [7]])) == [0, 1]
}

test "it makes no difference who cast which ballot" (tray: List<Bead>, cast: List<Ballot>) {
  expect shake(tray, cast) == shake(tray, cast.reversed())
}
