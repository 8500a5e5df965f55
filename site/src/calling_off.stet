// Asking to call a game off, and how far that has got.
import widgets/dialog
import ../../src/board { Board, Seat }
import ../../src/ending
import ./words

// Everyone is shown this while someone is asking.
pub view CallOffNotice(board: Board, me: Seat) {
  live asking = board.seats.filter(seat => seat.asks_to_stop).map(seat => copy seat.name)
  live needed = board.seats.filter(seat => seat.is_needed_to_stop).map(seat => copy seat.name)

  <div class="alert row requests">
    <span role="status">
      "{words.list(@asking)} asked to call the game off. "
      "{words.list(@needed)} {if @needed.size == 1 { "is" } else { "are" }} still needed this turn."
    </span>
    if me.asks_to_stop {
      <button class="small end" on.click={await Server.ending.keep_playing(board.id, board.turn)}>
        "Take my request back"
      </button>
    } else if board.may_call_off {
      <button class="small end" on.click={await ask(board.id, board.turn)}>"Ask too"</button>
    }
  </div>
}

pub view CallOffButton(board: Board) {
  <button class="ghost small" on.click={await ask(board.id, board.turn)}>
    "Ask to call the game off"
  </button>
}

fn ask(id: Text, turn: Int) {
  if await dialog.confirm(
    "Ask to call this game off?",
    detail: "It ends with no winner, as soon as every owner who's still in and isn't away has asked.",
    accept: "Ask to call it off",
    decline: "Keep playing",
    is_destructive: true,
  ) {
    await Server.ending.call_off(id, turn)
  }
}
