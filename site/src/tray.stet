// The tray, with a place for each of its twenty beads. In both kinds, `marked` is the player's own
// bead while they're peeking.
import icons { Icon }
import ../../share/terms { Bead }
import ../../src/board { Board, Slot }
import ./bead { Glass }

// Until the next sieve is written, this plays the last shake once.
pub view Tray(board: Board, marked: Bead?) {
  live last = if board.phase is :voting(_, _) { none } else { board.history.first()?.outcome }
  live dropping = if @last is some(:shaken(beads)) { beads } else { [] }

  <ul class="tray" class.shaking={@last is some(:shaken(_) | :jammed)} aria-label="The tray">
    for slot in board.slots {
      <li>
        if slot.has_fallen {
          <Hole slot={slot} is_dropping={@dropping.has(slot.bead)}/>
        } else {
          <div class="place held" class.mine={marked == some(slot.bead)}><Face slot={slot}/></div>
        }
      </li>
    }
  </ul>
}

// A tray whose beads are checkboxes.
pub view BallotTray(board: Board, marked: Bead?, ticked: List<Bead>, on.tick: (Bead, Bool)) {
  <ul class="tray" aria-label="The tray">
    for slot in board.slots {
      <li>
        if slot.has_fallen {
          <Hole slot={slot} is_dropping={false}/>
        } else {
          <label class="place held choice" class.mine={marked == some(slot.bead)}>
            <input
              type="checkbox"
              aria-label={slot.label}
              checked={ticked.has(slot.bead)}
              on.change={on.tick((slot.bead, checked))}
            />
            <Face slot={slot}/>
            <span class="tick"><Icon name={icons.check}/></span>
          </label>
        }
      </li>
    }
  </ul>
}

view Face(slot: Slot) {
  <Glass class="bead" place={slot.bead} label={slot.label}/>
  <span class="tag">{slot.label}</span>
  if slot.owner is some(winner) { <span class="owner winner">"{winner}'s"</span> }
}

// Where a bead used to be.
view Hole(slot: Slot, is_dropping: Bool) {
  <div class="place fallen">
    <span class="hole">
      if is_dropping {
        <Glass
          class="dropping"
          place={slot.bead}
          label={slot.label}
          style.animation-delay="{700 + slot.bead * 45}ms"
        />
      }
    </span>
    <del class="tag">{slot.label}</del>
    <span class="sr-only">"has fallen"</span>
    if slot.owner is some(owner) { <span class="owner">"{owner}'s"</span> }
  </div>
}
