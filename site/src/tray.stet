// The tray, with a place for each of its twenty beads. In both kinds, `marked` is the player's own
// bead while they're peeking.
import icons { Icon }
import ../../share/terms { Bead }
import ../../src/board { Board, Slot }
import ../../src/game { Outcome }
import ./bead { Glass }

// Until the next sieve is written, this plays the last shake or naming once. While a player
// `is_picking` one to name or guess, its beads are radio buttons.
pub view Tray(
  board: Board,
  marked: Bead?,
  is_picking: Bool = false,
  picked: Bead? = none,
  on.pick: Bead,
) {
  live last = if board.phase is :voting(_, _) { none } else { board.history.first()?.outcome }

  <ul class="tray" class.shaking={@last is some(:shaken(_) | :jammed)} aria-label="The tray">
    for slot in board.slots {
      <li>
        if slot.has_fallen {
          <Hole slot={slot} last={@last}/>
        } else if is_picking {
          <label class="place held choice pick" class.mine={marked == some(slot.bead)}>
            <BeadInput
              type="radio"
              name="bead"
              aria-label={slot.label}
              is_chosen={picked == some(slot.bead)}
              on.choose={on.pick(slot.bead)}
            />
            <Face slot={slot}/>
            <span class="tick"><Icon name={icons.crosshair}/></span>
          </label>
        } else {
          <div class="place held" class.mine={marked == some(slot.bead)}><Face slot={slot}/></div>
        }
      </li>
    }
  </ul>
}

// A tray whose beads are checkboxes.
pub view BallotTray(board: Board, marked: Bead?, ticked: List<Bead>, on.tick: (Bead, Bool)) {
  <ul class="tray" aria-label="The tray">
    for slot in board.slots {
      <li>
        if slot.has_fallen {
          <Hole slot={slot} last={none}/>
        } else {
          <label class="place held choice" class.mine={marked == some(slot.bead)}>
            <BeadInput
              type="checkbox"
              aria-label={slot.label}
              is_chosen={ticked.has(slot.bead)}
              on.choose={on.tick((slot.bead, value))}
            />
            <Face slot={slot}/>
            <span class="tick"><Icon name={icons.check}/></span>
          </label>
        }
      </li>
    }
  </ul>
}

// Enter does what Space does. The input belongs to no form, so no key on it can send one.
view BeadInput(is_chosen: Bool, on.choose: Bool, ...input) {
  <input
    form=""
    checked={is_chosen}
    on.change={on.choose(checked)}
    on.keydown={if event.key == "Enter" and not event.repeat { on.choose(not is_chosen) }}
    ...
  />
}

view Face(slot: Slot) {
  <Glass class="bead" place={slot.bead} label={slot.label}/>
  <span class="tag">{slot.label}</span>
  if slot.owner is some(winner) { <span class="owner winner">"{winner}'s"</span> }
}

// Where a bead used to be. It's seen to drop if it fell by `last`.
view Hole(slot: Slot, last: Outcome?) {
  <div class="place fallen" class.named={last is some(:named(naming)) and naming.bead == slot.bead}>
    <span class="hole">
      if drop_delay(slot.bead, last) is some(delay) {
        <Glass
          class="dropping"
          place={slot.bead}
          label={slot.label}
          style.animation-delay="{delay.ms()}ms"
        />
      }
    </span>
    <del class="tag">{slot.label}</del>
    <span class="sr-only">"has fallen"</span>
    if slot.owner is some(owner) { <span class="owner">"{owner}'s"</span> }
  </div>
}

// A shake drops its beads in the tray's order. A named bead drops first, and then the one it cost.
fn drop_delay(bead: Bead, last: Outcome?) -> Duration? {
  match try last {
    :shaken(fallen) if fallen.has(bead) => 700ms + 45ms * bead
    :named(naming) if naming.bead == bead => 700ms
    :named(naming) if naming.fallen.has(bead) => 1400ms
    else => none
  }
}
