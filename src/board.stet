// A game as one of its players sees it.
import server/backend { User }
import ../share/terms { Bead, Pace }
import ./access
import ./account
import ./state { State }

pub data Board {
  id: Text,
  title: Text,
  pace: Pace,
  code: Text,
  is_host: Bool,
  slots: List<Slot>,
  seats: List<Seat>,
}

// One of the tray's twenty places.
pub data Slot { key bead: Bead, label: Text }

pub data Seat { key id: Text, name: Text, is_you: Bool, is_host: Bool }

export query get(user: User, db: State, id: Text) -> Board {
  game = access.game(db, user, id)
  Board {
    id,
    title: game.title,
    pace: game.pace,
    code: game.code,
    is_host: game.host == user.id,
    slots: terms.all_beads.map(bead => Slot { bead, label: game.labels[bead] }),
    seats: game.players.map(player => Seat {
      id: player,
      name: account.name_of(db, player),
      is_you: player == user.id,
      is_host: player == game.host,
    }),
  }
}
