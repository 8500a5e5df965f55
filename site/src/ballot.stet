// A voter's ballot, which is the tray itself. They can change it until the tray is shaken.
import ../../share/terms { Bead }
import ../../src/board { Board }
import ../../src/turns
import ./ballot_secrecy { TwoVotersWarning }
import ./tray { Tray, TrayBar }

// Ticks that haven't been handed in, by game and turn. They outlast a visit to another screen, but
// they're secret, so they aren't stored on the device.
var unsent = Map<(Text, Int), List<Bead>>()

pub view BallotForm(board: Board, marked: Bead?) {
  live place = (copy board.id, board.turn)
  live ticked = (@unsent.get(@place) else board.my_ballot else []).sorted()
  live is_handed_in = board.my_ballot == some(@ticked)
  live held = board.slots.filter(slot => not slot.has_fallen).map(slot => slot.bead)

  fn tick(bead: Bead, is_on: Bool) {
    others = @ticked.filter(other => other != bead)
    @unsent[@place] = if is_on { others + [bead] } else { others }
  }

  <form
    data-never-store=""
    on.submit={
      await Server.turns.vote(board.id, board.turn, @ticked)
      _ = @unsent.swap_remove(@place)
    }
  >
    if voters_here(board) <= 2 { <TwoVotersWarning/> }
    <Tray
      board={board}
      marked={marked}
      mode={:ticking(@ticked)}
      on.choose={tick(value.0, value.1)}
    />
    <TrayBar class="one-row">
      <p role="status">
        <strong>"{@ticked.size} of {@held.size} ticked"</strong>
        if @ticked.size < @held.size {
          <button type="button" class="link" on.click={@unsent[@place] = @held}>"Tick all"</button>
        } else {
          <button type="button" class="link" on.click={@unsent[@place] = []}>"Clear"</button>
        }
        if @is_handed_in {
          <small class="muted">"Your ballot is in. You can change it until the shake."</small>
        } else if board.my_ballot is not none {
          <small class="warning">"You haven't handed this change in."</small>
        } else {
          <small class="muted">"A bead needs half the voters to stay."</small>
        }
      </p>
      <button class="primary" disabled={@is_handed_in}>
        if @is_handed_in {
          "Handed in"
        } else if board.my_ballot is not none {
          "Change my ballot"
        } else if @ticked.is_empty() {
          "None of these fit"
        } else {
          "Hand in my ballot"
        }
      </button>
    </TrayBar>
  </form>
}

fn voters_here(board: Board) -> Int {
  :voting(writer, _) = board.phase else return 0
  board.seats.count(seat => seat.id != writer.id and not seat.is_away)
}
