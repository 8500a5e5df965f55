// Who the game is waiting for, and the way past them once they've had their time.
import icons { Icon }
import locale
import ../../src/board { Board }
import ../../src/waiting
import ./time_left
import ./words
import ../../share/terms

// Counts down to a moment on the server's clock.
helper countdown(patience_ends: Moment) {
  var told = time_left.of(patience_ends - Clock.now())
  live ends = patience_ends
  pub live left = @told

  // This sleeps in short steps, since a timer stands still while a laptop's lid is shut.
  task watch_the_clock {
    restart on @ends

    // If the server can't be reached, the device's own time is the best guess.
    server_time = await Server.waiting.server_time() catch _ { Clock.now() }
    local_end = Clock.now() + (@ends - server_time)
    loop {
      rest = local_end - Clock.now()
      @told = time_left.of(rest)
      await sleep(rest - rest.round_up(1s) + 1s)
    }
  }
}

pub view WaitingCard(board: Board) {
  live names = words.few(board.seats.filter(seat => seat.is_awaited).map(seat => copy seat.name))
  live clock = countdown(board.patience_ends)

  <div class="card stack">
    <p>"Waiting for " <strong>{@names}</strong> "."</p>
    match @clock.left {
      :running(shown) =>
        <small class="muted" role="timer">
          "You can carry on without them " <Count shown={shown} ends={board.patience_ends}/> "."
        </small>
      :up => {
        <button on.click={await Server.waiting.carry_on(board.id, board.turn)}>
          "Carry on without them"
        </button>
        <small class="muted">{consequence(board)}</small>
      }
    }
  </div>
}

fn consequence(board: Board) -> Text {
  if board.phase is :writing(_) { return "Their turn will be skipped." }
  ballots = board.seats.count(seat => seat.has_voted)
  if ballots < terms.min_ballots {
    "This sieve will be set aside, since it has fewer than two ballots."
  } else {
    "The tray will be shaken with the {ballots} ballots that are in."
  }
}

// For a player who is being waited for.
pub view OwnClock(patience_ends: Moment) {
  live clock = countdown(patience_ends)
  live is_late = match @clock.left { :running(shown) => shown <= 1m; :up => true }

  <p class="clock" class.late={@is_late} role="timer">
    <Icon name={icons.timer}/>
    <span>
      "The others can carry on without you "
      match @clock.left {
        :running(shown) => <Count shown={shown} ends={patience_ends}/> "."
        :up => "now. You can still move until they do."
      }
    </span>
  </p>
}

view Count(shown: Duration, ends: Moment) {
  <time datetime="{ends}" title={locale.date_time(ends)}>"in {words.duration(shown)}"</time>
}

pub view AwayNotice(game_id: Text, is_awaited: Bool) {
  <div class="alert warning row">
    <span>
      if is_awaited {
        "The game carried on without you, but now it needs your move."
      } else {
        "The game carried on without you, and has stopped waiting for your moves."
      }
    </span>
    <button class="small end" on.click={await Server.waiting.come_back(game_id)}>"I'm back"</button>
  </div>
}
