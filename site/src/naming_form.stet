// The writer's tray, in which they can name a bead in place of writing a sieve. This only learns
// which bead is theirs while they're peeking, and mustn't warn them off it at other times.
import icons { Icon }
import widgets/dialog
import ../../share/terms { Bead }
import ../../src/board { Board }
import ../../src/naming
import ./tray { Tray, TrayBar }

const price = "If you're wrong, your own bead falls too, and you're out."

pub view NamingForm(board: Board, marked: Bead?) {
  var is_picking = false
  var picked: Bead? = none
  var rival_id = ""
  live rivals = board.seats.filter(seat => not seat.is_you and not seat.is_out)
  live rival = @rivals.first_where(seat => seat.id == @rival_id)

  fn toggle() {
    (@is_picking, @picked, @rival_id) = (not @is_picking, none, "")
    if @is_picking { Window.scroll_into_view("naming") }
  }

  fn confirm() {
    (some(bead), some(seat)) = (@picked, @rival) else return
    (id, turn, label) = (copy board.id, board.turn, copy board.slots[bead].label)
    if await dialog.confirm(
      "Name “{label}” as {seat.name}'s?",
      detail: "It falls, whoever holds it. If you're right, the next turn is yours too. {price}",
      accept: "Name it",
      decline: "Think again",
      is_destructive: true,
    ) {
      await Server.naming.name_bead(id, turn, bead, seat.id)

      // This form has gone, and on a phone the result is off the top of the screen.
      Window.focus("news")
      Window.scroll_to("play")
    }
  }

  <form id="naming" data-never-store="" on.submit={await confirm()}>
    <div class="offer">
      if board.shakes_needed > 0 {
        <p class="muted">
          "Naming a rival's bead opens after {board.shakes_needed.with_noun("more shake", "more shakes")}."
        </p>
      } else {
        <p class="muted">
          if @is_picking {
            "Pick a bead, and say whose it is. {price}"
          } else {
            "Or have you worked out whose a bead is?"
          }
        </p>
        <button type="button" class="small" on.click={toggle()}>
          if @is_picking { "Cancel" } else { <Icon name={icons.crosshair}/>"Name a bead" }
        </button>
      }
    </div>
    <Tray
      board={board}
      marked={marked}
      mode={if @is_picking { :picking(@picked) } else { :looking }}
      on.choose={@picked = value.0}
    />
    if @is_picking {
      <TrayBar>
        <p class="picked" role="status">
          if @picked is some(bead) {
            <strong>"“{board.slots[bead].label}”"</strong> " is"
          } else {
            "Pick a bead"
          }
        </p>
        <select aria-label="Whose is it?" value={edit @rival_id}>
          <option value="">"Whose?"</option>
          for seat in @rivals { <option value={seat.id}>"{seat.name}'s"</option> }
        </select>
        <button disabled={@picked is none or @rival is none}>"Name this bead…"</button>
      </TrayBar>
    }
  </form>
}
