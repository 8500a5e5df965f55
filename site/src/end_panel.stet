// How a game ends, and what's shown above the tray once it has.
import icons { Icon }
import router
import ../../src/board { Board, Seat }
import ../../src/ending
import ./things { Theme }
import ./winners_bead { shown_by_winner }
import ./words

pub view WonPanel(board: Board, winners: List<Seat>) {
  <div class="card ending">
    <span class="medal"><Icon name={icons.trophy}/></span>
    <div role="status">
      <h1>{verdict(winners)}</h1>
      <p class="muted">{epilogue(board, winners)}</p>
    </div>
    if winners is [winner] and winner.is_you and shown_by_winner(board) is none {
      <button on.click={await Server.ending.show_bead(board.id)}>"Show my bead"</button>
    }
    <RematchButton board={board}/>
  </div>
}

fn verdict(winners: [Seat]) -> Text {
  match winners {
    [winner] if winner.is_you => "You win!"
    [winner] => "{winner.name} wins!"
    else => "{words.list(winners.map(winner => copy winner.name))} share the win!"
  }
}

fn epilogue(board: Board, winners: [Seat]) -> Text {
  [winner] = winners else return "The last owners all fell through the same sieve."
  match shown_by_winner(board) {
    some(slot) => "It was “{slot.label}” all along."
    none if winner.is_you => "Let them guess which bead is yours."
    none if board.may_guess => "Which one is {winner.name}'s? Make your guesses."
    none => "Your guess is in. You'll see if it's right when {winner.name} shows their bead."
  }
}

pub view CalledOffPanel(board: Board) {
  <div class="card ending">
    <div role="status">
      <h1>"The game was called off"</h1>
      <p class="muted">"Nobody wins, and the beads that are left keep their secrets."</p>
    </div>
    <RematchButton board={board}/>
  </div>
}

view RematchButton(board: Board) {
  <button
    class="primary"
    on.click={
      id = await Server.ending.play_again(board.id, Theme.mixed.draw())
      router.push("/games/{id}")
    }
  >
    match board.rematch_host {
      some(host) if host.is_you => "Go to your rematch"
      some(host) => "Join {host.name}'s rematch"
      none => "Play again"
    }
  </button>
}
