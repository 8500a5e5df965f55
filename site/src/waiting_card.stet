// Who the game is waiting for, and the way past them once they've had their time.
import icons { Icon }
import widgets/relative_time { RelativeTime }
import ../../src/board { Board }
import ../../src/waiting
import ./words
import ../../share/terms

// Counts down to a moment on the server's clock.
helper countdown(patience_ends: Moment) {
  var local_end = patience_ends
  var last_seconds: Int? = none
  live server_end = patience_ends
  pub live deadline = @local_end         // by this device's clock
  pub live seconds_left = @last_seconds  // none until the last minute
  pub live is_overdue = @last_seconds == some(0)

  // This sleeps in short steps, since a timer stands still while a laptop's lid is shut.
  task watch_the_clock {
    restart on @server_end

    @last_seconds = none

    // If the server can't be reached, the device's own time is the best guess.
    server_time = await Server.waiting.server_time() catch _ { Clock.now() }
    @local_end = Clock.now() + (@server_end - server_time)
    while Clock.now() < @local_end {
      left = @local_end - Clock.now()
      @last_seconds = if left <= 1m { left.ms().ceil_div(1000) } else { none }
      await sleep(if left <= 1m { min(left, 1s) } else { min(left - 1m, 30s) })
    }

    @last_seconds = 0
  }
}

pub view WaitingCard(board: Board) {
  live names = words.few(board.seats.filter(seat => seat.is_awaited).map(seat => copy seat.name))
  live clock = countdown(board.patience_ends)

  <div class="card stack">
    <p>"Waiting for " <strong>{@names}</strong> "."</p>
    if @clock.is_overdue {
      <button on.click={await Server.waiting.carry_on(board.id, board.turn)}>
        "Carry on without them"
      </button>
      <small class="muted">{consequence(board)}</small>
    } else {
      <small class="muted">
        "You can carry on without them " <RelativeTime at={@clock.deadline}/> "."
      </small>
    }
  </div>
}

fn consequence(board: Board) -> Text {
  if board.phase is :writing(_) { return "Their turn will be skipped." }
  ballots = board.seats.count(seat => seat.has_voted)
  if ballots < terms.min_ballots {
    "This sieve will be set aside, since it has fewer than two ballots."
  } else {
    "The tray will be shaken with the {ballots} ballots that are in."
  }
}

// For a player who is being waited for. RelativeTime would call all of the last minute "now".
pub view OwnClock(patience_ends: Moment) {
  live clock = countdown(patience_ends)

  <p class="clock" class.late={@clock.seconds_left is not none} role="timer">
    <Icon name={icons.timer}/>
    <span>
      "The others can carry on without you "
      match @clock.seconds_left {
        none => <RelativeTime at={@clock.deadline}/> "."
        some(0) => "now. You can still move until they do."
        some(seconds) => "in {seconds.with_noun("second", "seconds")}."
      }
    </span>
  </p>
}

pub view AwayNotice(game_id: Text, is_awaited: Bool) {
  <div class="alert warning row">
    <span>
      if is_awaited {
        "The game carried on without you, but now it needs your move."
      } else {
        "The game carried on without you, and has stopped waiting for your moves."
      }
    </span>
    <button class="small end" on.click={await Server.waiting.come_back(game_id)}>"I'm back"</button>
  </div>
}
