// What a turn means for the players: who is out, who has won, and who writes next.
import ../share/terms { Bead }
import ./game { Game, Stage }
import ./rules

// Each player's bead.
pub type Owners = Map<Text, Bead>

// Returns the game at the start of its next turn, given the beads that are left in its tray. A
// writer `goes_again` after a right naming.
pub fn after_turn(
  game: Game,
  writer: Str,
  tray: [Bead],
  owners: Owners,
  goes_again: Bool = false,
) -> Game {
  claim result.tray == tray and result.turn == game.turn + 1

  // An owner is shown exactly when their bead has fallen.
  claim every player, bead in owners {
    result.shown.get(player) == if tray.has(bead) { none } else { some(bead) }
  }

  // The game goes on while two owners have a bead in the tray, and one of them writes next.
  claim if game.players.count(player => is_in(player, tray, owners)) >= 2 {
    result.stage is :writing(next) and game.players.has(next) and is_in(next, tray, owners)
  } else {
    result.stage is :won(_)
  }

  // A writer who goes again has the next turn too, as long as they're in.
  claim if goes_again
      and result.stage is :writing(next)
      and game.players.has(writer)
      and is_in(writer, tray, owners) {
    next == writer
  }

  // Otherwise the turn goes round the table, and passes over nobody who may write.
  claim if not goes_again
      and result.stage is :writing(next)
      and game.players.find(writer) is some(from) {
    may_write(next, game, tray, owners) and any to in 0..game.players.size {
      game.players[to] == next and every seat, player in game.players {
        if is_between(from, seat, to) { not may_write(player, game, tray, owners) }
      }
    }
  }

  // The last owner with a bead in the tray wins alone. If there's none, those who fell last share
  // it.
  claim if result.stage is :won(winners) {
    every player in game.players {
      winners.has(player)
        == if game.players.any(other => is_in(other, tray, owners)) {
          is_in(player, tray, owners)
        } else {
          is_in(player, game.tray, owners)
        }
    }
  }

  // Which bead an owner holds makes no other difference.
  spec were_in = survivors(game.players, game.tray, owners)
  spec stage = next_stage(game, writer, were_in, survivors(game.players, tray, owners), goes_again)
  claim identical(result, Game {
    ..game,
    tray: result.tray,
    turn: result.turn,
    shown: result.shown,
    stage,
  })

  claim every player, _ in result.shown { owners.has(player) }

  Game {
    ..game,
    tray,
    turn: game.turn + 1,
    shown: owners.filter((_, bead) => not tray.has(bead)),
    stage: next_stage(
      game,
      writer,
      survivors(game.players, game.tray, owners),
      survivors(game.players, tray, owners),
      goes_again,
    ),
  }
}

// The claims' own wording, which is kept apart from `survivors` so that one slip can't change both.
spec fn is_in(player: Str, tray: [Bead], owners: Owners) -> Bool {
  owners.has(player) and tray.has(owners[player])
}

// An owner who is away only writes if all the others are away too.
spec fn may_write(player: Str, game: Game, tray: [Bead], owners: Owners) -> Bool {
  is_in(player, tray, owners)
    and (not game.away.has(player)
      or game.players.all(other => game.away.has(other) or not is_in(other, tray, owners)))
}

// Whether `seat` is passed on the way round the table from one seat to another.
spec fn is_between(from: Int, seat: Int, to: Int) -> Bool {
  if from < to { from < seat < to } else { seat > from or seat < to }
}

// This is told who is in, and not which beads they hold.
pub fn next_stage(
  game: Game,
  writer: Str,
  were_in: [Text],
  left: [Text],
  goes_again: Bool,
) -> Stage {
  claim rules.is_fair_stage(result, were_in, left)

  match left.size {
    0 => :won(were_in)
    1 => :won(left)
    _ if goes_again and left.has(writer) => :writing(writer)
    else => :writing(next_writer(game.players, writer, prefer_present(left, game.away)))
  }
}

pub fn survivors(players: [Text], tray: [Bead], owners: Owners) -> List<Text> {
  players.filter(player => owners.get(player) is some(bead) and tray.has(bead))
}

fn prefer_present(players: [Text], away: [Text]) -> List<Text> {
  present = players.filter(player => not away.has(player))
  if present.is_empty() { players } else { present }
}

// Returns the first of `candidates` who sits after `writer`, going round the table.
fn next_writer(players: [Text], writer: Str, candidates: [Text]) -> Text {
  claim candidates.has(result)
  claim players.find(writer) is some(from) and any to in 0..players.size {
    players[to] == result and every seat, player in players {
      if is_between(from, seat, to) { not candidates.has(player) }
    }
  }

  after = (players.find(writer) else panic("the writer is a player")) + 1
  next = players[after..].find_where(player => candidates.has(player)).map(steps => after + steps)
    else players.find_where(player => candidates.has(player))
    else panic("the candidates are players")
  players[next]
}
