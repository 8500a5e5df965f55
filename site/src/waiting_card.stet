// Who the game is waiting for, and the way past them once they've had their time.
import icons { Icon }
import locale
import ../../src/board { Board }
import ../../src/waiting
import ./countdown { countdown }
import ./words
import ../../share/terms

pub view WaitingCard(board: Board, clock: countdown) {
  live names = words.few(board.seats.filter(seat => seat.is_awaited).map(seat => copy seat.name))

  <div class="card stack">
    <p>"Waiting for " <strong>{@names}</strong> "."</p>
    if clock.left is :up {
      <button on.click={await Server.waiting.carry_on(board.id, board.turn)}>
        "Carry on without them"
      </button>
      <small class="muted">{consequence(board)}</small>
    } else {
      <small class="muted steady" role="timer">
        <span>"You can carry on without them " <When clock={clock} whose="their"/></span>
      </small>
    }
  </div>
}

fn consequence(board: Board) -> Text {
  if board.phase is :writing(_) { return "Their turn will be skipped." }
  ballots = board.seats.count(seat => seat.has_voted)
  if ballots < terms.min_ballots {
    "This sieve will be set aside, since it has fewer than two ballots."
  } else {
    "The tray will be shaken with the {ballots} ballots that are in."
  }
}

// For a player who is being waited for.
pub view OwnClock(clock: countdown) {
  live is_late = clock.left is :up or (clock.left is :running(shown) and shown <= 1m)

  <p class="clock" class.late={@is_late} role="timer">
    <Icon name={icons.timer}/>
    <span class="steady">
      <span>"The others can carry on without you " <When clock={clock} whose="your"/></span>
    </span>
  </p>
}

// Ends a sentence that says who can carry on.
view When(clock: countdown, whose: Str) {
  match clock.left {
    :unknown => "once {whose} time is up."
    :running(shown) => <time datetime="{clock.deadline}" title={locale.date_time(clock.deadline)}>
      "in {words.duration(shown)}"
    </time> "."
    :up => "now. You can still move until they do."
  }
}

pub view AwayNotice(game_id: Text, is_awaited: Bool) {
  <div class="alert warning row">
    <span>
      if is_awaited {
        "The game carried on without you, but now it needs your move."
      } else {
        "The game carried on without you, and has stopped waiting for your moves."
      }
    </span>
    <button class="small end" on.click={await Server.waiting.come_back(game_id)}>"I'm back"</button>
  </div>
}
