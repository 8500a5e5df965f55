// The tray, with a place for each of its twenty beads. In both kinds, `marked` is the player's own
// bead while they're peeking.
import icons { Icon }
import ../../share/terms { Bead }
import ../../src/board { Board, Slot }
import ./bead { Glass }

pub view Tray(board: Board, marked: Bead?) {
  <ul class="tray" aria-label="The tray">
    for slot in board.slots {
      <li><div class="place" class.mine={marked == some(slot.bead)}><Face slot={slot}/></div></li>
    }
  </ul>
}

// A tray whose beads are checkboxes.
pub view BallotTray(board: Board, marked: Bead?, ticked: List<Bead>, on.tick: (Bead, Bool)) {
  <ul class="tray" aria-label="The tray">
    for slot in board.slots {
      <li>
        <label class="place choice" class.mine={marked == some(slot.bead)}>
          <input
            type="checkbox"
            aria-label={slot.label}
            checked={ticked.has(slot.bead)}
            on.change={on.tick((slot.bead, checked))}
          />
          <Face slot={slot}/>
          <span class="tick"><Icon name={icons.check}/></span>
        </label>
      </li>
    }
  </ul>
}

view Face(slot: Slot) {
  <Glass class="bead" place={slot.bead} label={slot.label}/>
  <span class="tag">{slot.label}</span>
}
