// What the server saves, and the rules that it follows. Rows are held in memory, and each change is
// synced to a log on disk before the reply is sent.
import server/members
import server/private_rows { Private }
import server/saved_state
import server/store
import ../share/terms { Bead, PlayerName }
import ./game { Game, Turn }
import ./rules
import ./sieve { Ballot }

pub data GameIndexes {
  player: store.Index<Text>,
  code: store.Index<Text>,
  rematch_seat: store.Index<(Text, Text)>,  // by earlier game and player, until the rematch is over
}

pub GameIndexes is store.Indexes<Text, Game> {
  fn add_keys(edit self, _id: Text, game: Game) {
    @code.add_unique(game.code)
    for player in game.players { @player.add(player) }
    if game.rematch_of is some(earlier) and not game.is_over() {
      for player in game.players { @rematch_seat.add((earlier, player)) }
    }
  }
}

// By game and namer, so that the scores needn't read every turn of every game.
pub data TurnIndexes { right_naming: store.Index<(Text, Text)> }

pub TurnIndexes is store.Indexes<(Text, Int), Turn> {
  fn add_keys(edit self, place: (Text, Int), turn: Turn) {
    if turn.is_right_naming() { @right_naming.add((place.0, turn.writer)) }
  }
}

pub type Names = store.Table<Text, PlayerName>

pub type Games = store.Table<Text, Game, store.InMemory, GameIndexes>

pub type State {
  pub names: Names = store.Table(),  // by user id
  pub games: Games = store.Table(),  // by id

  // By game and number.
  pub turns: store.Table<(Text, Int), Turn, store.InMemory, TurnIndexes> = store.Table(),

  // Each player's secret bead, by game and player.
  pub beads: store.Table<(Text, Text), Private<Bead>> = store.Table(),

  // By game, turn and voter.
  pub ballots: store.Table<(Text, Int, Text), Private<Ballot>> = store.Table(),
}

pub State is store.Tables

pub const database = saved_state.Database<State>.new()

// Players sign in with a name and a password. Their session is in a cookie.
pub const store_options: saved_state.Options = saved_state.Options {
  members: members.Options { token_transport: :cookie, names: :words },
}

pub State is saved_state.Stored {
  keeps_members = true

  // This runs after every change, whichever mutation made it. If a rule is broken, nothing is
  // saved, and the log names the first. Each is also proved for every mutation.
  fn rules(before: State, after: State, edit tx: saved_state.Tx) {
    // A new table won't compile until it's listed here, as a reminder to give it rules.
    State { names, games: _, turns: _, beads: _, ballots: _ } = after

    only_own_name = names.all_changes(before.names, (id, _, _) => id == tx.user_id)
    kept_only_own_name = tx.keeps_rule("nobody can set someone else's name", only_own_name)
    proved require kept_only_own_name

    // Each of these is in the file of its name in src/rules/.
    rules.check_seats(before, after, edit tx)
    rules.check_setup(before, after, edit tx)
    rules.check_voting(before, after, edit tx)
    rules.check_naming(before, after, edit tx)
    rules.check_clock(before, after, edit tx)
    rules.check_ending(before, after, edit tx)
    rules.check_guessing(before, after, edit tx)
    rules.check_history(before, after, edit tx)
  }

  // This runs after every change too, and on all the rows that a new release starts with.
  fn invariants(before: State, after: State, edit checks: saved_state.Checks) {
    rules.check_voters(before, after, edit checks)
  }
}
