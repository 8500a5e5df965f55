// The tray, with a place for each of its twenty beads.
import ../../share/terms { Bead }
import ../../src/board { Board }
import ./bead { Glass }

// `marked` is the player's own bead, while they're peeking.
pub view Tray(board: Board, marked: Bead?) {
  <ul class="tray" aria-label="The tray">
    for slot in board.slots {
      <li>
        <div class="place" class.mine={marked == some(slot.bead)}>
          <Glass place={slot.bead} label={slot.label}/>
          <span class="tag">{slot.label}</span>
        </div>
      </li>
    }
  </ul>
}
