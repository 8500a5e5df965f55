// What the table knows of the winner's bead.
import ../../src/board { Board, Slot }

// The bead that a lone winner has shown, if they have. No other bead in the tray ever has a known
// owner.
pub fn shown_by_winner(board: Board) -> Slot? {
  board.slots.first_where(slot => not slot.has_fallen and slot.owner is not none)
}
