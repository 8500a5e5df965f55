// A game as one of its players sees it.
import server/backend { User }
import ../share/terms { Bead, Pace }
import ./access
import ./account { name_of }
import ./game { Game, Outcome, Turn, shakes_needed }
import ./state { Names, State }

pub data Board {
  id: Text,
  title: Text,
  pace: Pace,
  code: Text,
  host_name: Text,
  is_host: Bool,
  turn: Int,
  phase: Phase,
  patience_ends: Moment,
  slots: List<Slot>,
  seats: List<Seat>,
  history: List<PastTurn>,  // newest first
  shakes_needed: Int,       // before a bead may be named
  may_vote: Bool,
  may_call_off: Bool,
  may_guess: Bool,
  rematch_host: Seat?,
  my_bead: Bead? = none,
  my_ballot: List<Bead>? = none,  // for this turn
}

pub type Phase =
  | gathering
  | writing(writer: Seat)
  | voting(writer: Seat, sieve: Text)
  | won(winners: List<Seat>)
  | called_off

// One of the tray's twenty places. `owner` is a name, once that's no secret.
pub data Slot { key bead: Bead, label: Text, has_fallen: Bool, owner: Text? }

pub data Seat {
  key id: Text,
  name: Text,
  is_you: Bool,
  is_host: Bool,
  is_out: Bool,
  is_away: Bool,
  is_awaited: Bool,
  has_voted: Bool,
  asks_to_stop: Bool,
  is_needed_to_stop: Bool,
  guess: Guess?,
}

// A guess at the winner's bead. `is_right` is none until they show it.
pub data Guess { bead: Bead, is_right: Bool? }

pub data PastTurn { key number: Int, writer: Text, sieve: Text?, outcome: Outcome }

export query get(user: User, db: State, id: Text) -> Board {
  // Its players can always see a game, and nobody else can.
  claim succeeds == (db.games.row(id) is some(saved) and saved.players.has(user.id))

  game = access.game(db, user, id)
  onlooker = Onlooker {
    game,
    rematch: access.rematch(db.games, user.id, id, game),
    turns: access.turns(db, user, id),
    names: db.names,
    user_id: user.id,
  }

  Board {
    ..onlooker.board(id),
    my_bead: access.own_bead(db, user, id),
    my_ballot: access.own_ballot(db, user, id, game.turn)?.ticked,
  }
}

// Draws the part of a board that's no secret. It isn't given the tables that have secrets in them.
type Onlooker { game: Game, rematch: Game?, turns: List<Turn>, names: read Names, user_id: Str }

fn Onlooker.board(self, id: Str) -> Board {
  Board {
    id,
    title: @game.title,
    pace: @game.pace,
    code: @game.code,
    host_name: name_of(@names, @game.host),
    is_host: @game.host == @user_id,
    turn: @game.turn,
    phase: @phase(),
    patience_ends: @game.patience_ends(),
    slots: terms.all_beads.map(bead => @slot(bead)),
    seats: @game.players.map(player => @seat(player)),
    history: @history(),
    shakes_needed: shakes_needed(@turns),
    may_vote: access.is_voter(@game, @user_id),
    may_call_off: access.may_call_off(@game, @user_id),
    may_guess: access.why_no_guess(@game, @user_id) is none,
    rematch_host: @rematch.map(next => @seat(next.host)),
  }
}

fn Onlooker.phase(self) -> Phase {
  match @game.stage {
    :gathering => :gathering
    :writing(writer) => :writing(@seat(writer))
    :voting(vote) => :voting(@seat(vote.writer), vote.sieve)
    :won(winners) => :won(winners.map(winner => @seat(winner)))
    :called_off => :called_off
  }
}

fn Onlooker.history(self) -> List<PastTurn> {
  var history = List<PastTurn>()
  for at, turn in reverse @turns {
    writer = name_of(@names, turn.writer)
    history.push(PastTurn {
      number: at + 1,
      writer,
      sieve: turn.sieve.map(words => Text(words)),
      outcome: turn.outcome,
    })
  }

  history
}

fn Onlooker.slot(self, bead: Bead) -> Slot {
  owner = @game.players.first_where(player => @game.shown.get(player) == some(bead))
  Slot {
    bead,
    label: @game.labels[bead],
    has_fallen: not @game.tray.has(bead),
    owner: owner.map(player => name_of(@names, player)),
  }
}

fn Onlooker.seat(self, player: Str) -> Seat {
  Seat {
    id: player,
    name: name_of(@names, player),
    is_you: player == @user_id,
    is_host: player == @game.host,
    is_out: @game.is_out(player),
    is_away: @game.away.has(player),
    is_awaited: @game.awaited().has(player),
    has_voted: @game.stage is :voting(vote) and vote.voted.has(player),
    asks_to_stop: @game.asking_to_stop.has(player),
    is_needed_to_stop: @game.needed_to_stop().has(player),
    guess: @game.guesses.get(player)
      .map(bead => Guess { bead, is_right: @game.guessed_right(player) }),
  }
}
