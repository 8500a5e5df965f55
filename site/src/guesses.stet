// Guessing which bead is the winner's.
import icons { Icon }
import ../../share/terms { Bead }
import ../../src/board { Board, Seat }
import ../../src/guessing
import ./bead { Glass }
import ./tray { Tray, TrayBar }
import ./winners_bead { shown_by_winner }

// The tray of a game that has one winner, under the guesses so far. It's the same tray before and
// after a guess, so that it doesn't play the last shake again.
pub view Guessing(board: Board, winner: Seat, marked: Bead?) {
  var picked: Bead? = none

  fn confirm() {
    bead = @picked else return
    await Server.guessing.guess(board.id, bead)

    // The button has gone, and on a phone the guess is listed off the top of the screen.
    Window.focus("own-guess")
    Window.scroll_into_view("own-guess")
  }

  <GuessList board={board} winner={winner}/>
  <form data-never-store="" on.submit={await confirm()}>
    <Tray
      board={board}
      marked={marked}
      mode={if board.may_guess { :picking(@picked) } else { :looking }}
      on.choose={@picked = value.0}
    />
    if board.may_guess {
      <TrayBar>
        <p class="picked" role="status">
          <strong>
            if @picked is some(bead) { "“{board.slots[bead].label}”" } else { "Pick a bead" }
          </strong>
          <small class="muted">"A guess is final."</small>
        </p>
        <button class="primary" disabled={@picked is none}>"Confirm my guess"</button>
      </TrayBar>
    }
  </form>
}

// Each player but the winner has a row from the start, so that a guess doesn't move the tray under
// someone else's finger.
view GuessList(board: Board, winner: Seat) {
  live is_closed = shown_by_winner(board) is not none
  live guessers = board.seats.filter(seat => seat.id != winner.id)

  <ul class="guesses" aria-label="Guesses" aria-live="polite">
    for seat in @guessers.sorted_by(seat => seat.guess is none) {
      <li id={if seat.is_you { "own-guess" }} tabindex="-1">
        if seat.guess is some(guess) {
          <Glass place={guess.bead} label={board.slots[guess.bead].label}/>
          <p>"{seat.name} guessed “{board.slots[guess.bead].label}”."</p>
          match guess.is_right {
            some(true) => <span class="badge success"><Icon name={icons.check}/>"Right"</span>
            some(false) => <span class="badge danger"><Icon name={icons.x}/>"Wrong"</span>
            none => {}
          }
        } else {
          <span class="blank"></span>
          <p class="muted">
            if @is_closed { "{seat.name} didn't guess." } else { "{seat.name} hasn't guessed." }
          </p>
        }
      </li>
    }
  </ul>
}
