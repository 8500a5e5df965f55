// Who the game is waiting for, and the way past them once they've had their time.
import widgets/relative_time { RelativeTime }
import ../../src/board { Board }
import ../../src/waiting
import ./words
import ../../share/terms

pub view WaitingCard(board: Board) {
  var is_overdue = false
  var deadline = board.patience_ends  // by this device's clock
  live names = words.few(board.seats.filter(seat => seat.is_awaited).map(seat => copy seat.name))
  live patience_ends = board.patience_ends

  // This sleeps in short steps, since a timer stands still while a laptop's lid is shut.
  task watch_the_clock {
    restart on @patience_ends

    @is_overdue = false

    // If the server can't be reached, the device's own time is the best guess.
    server_time = await Server.waiting.server_time() catch _ { Clock.now() }
    @deadline = Clock.now() + (@patience_ends - server_time)
    while Clock.now() < @deadline { await sleep(min(@deadline - Clock.now(), 30s)) }
    @is_overdue = true
  }

  <div class="card stack">
    <p>"Waiting for " <strong>{@names}</strong> "."</p>
    if @is_overdue {
      <button on.click={await Server.waiting.carry_on(board.id, board.turn)}>
        "Carry on without them"
      </button>
      <small class="muted">{consequence(board)}</small>
    } else {
      <small class="muted">
        "You can carry on without them " <RelativeTime at={@deadline}/> "."
      </small>
    }
  </div>
}

fn consequence(board: Board) -> Text {
  if board.phase is :writing(_) { return "Their turn will be skipped." }
  ballots = board.seats.count(seat => seat.has_voted)
  if ballots < terms.min_ballots {
    "This sieve will be set aside, since it has fewer than two ballots."
  } else {
    "The tray will be shaken with the {ballots} ballots that are in."
  }
}

pub view AwayNotice(game_id: Text, is_awaited: Bool) {
  <div class="alert warning row">
    <span>
      if is_awaited {
        "The game carried on without you, but now it needs your move."
      } else {
        "The game carried on without you, and has stopped waiting for your moves."
      }
    </span>
    <button class="small end" on.click={await Server.waiting.come_back(game_id)}>"I'm back"</button>
  </div>
}
