// The tray, with a place for each of its twenty beads.
import ../../src/board { Board }
import ./bead { Glass }

pub view Tray(board: Board) {
  <ul class="tray" aria-label="The tray">
    for slot in board.slots {
      <li>
        <div class="place">
          <Glass place={slot.bead} label={slot.label}/>
          <span class="tag">{slot.label}</span>
        </div>
      </li>
    }
  </ul>
}
