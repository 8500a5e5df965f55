// The tray, with a place for each of its twenty beads.
import icons { Icon }
import ../../share/terms { Bead }
import ../../src/board { Board, Slot }
import ../../src/game { Outcome }
import ./bead { Glass }

// What a player can do with the beads. They tick any number for a ballot, and pick one to name or
// to guess.
pub type Mode = looking | ticking(ticked: List<Bead>) | picking(picked: Bead?)

fn Mode.has_chosen(self, bead: Bead) -> Bool {
  match self {
    :looking => false
    :ticking(ticked) => ticked.has(bead)
    :picking(picked) => picked == some(bead)
  }
}

// `marked` is the player's own bead while they're peeking. Until the next sieve is written, this
// plays the last shake or naming once, and a change of `mode` doesn't play it again.
pub view Tray(board: Board, marked: Bead?, mode: Mode = :looking, on.choose: (Bead, Bool)) {
  live last = if board.phase is :voting(_, _) { none } else { board.history.first()?.outcome }

  <ul class="tray" class.shaking={@last is some(:shaken(_) | :jammed)} aria-label="The tray">
    for slot in board.slots {
      <li>
        if slot.has_fallen {
          <Hole slot={slot} last={@last}/>
        } else {
          <Held
            slot={slot}
            is_mine={marked == some(slot.bead)}
            mode={mode}
            on.choose={on.choose((slot.bead, value))}
          />
        }
      </li>
    }
  </ul>
}

// The buttons that send a choice. They stay in view while the tray scrolls.
pub view TrayBar(children: view(), ...div) {<div class="card bar" ...>children()</div>}

// A bead that's still in the tray.
view Held(slot: Slot, is_mine: Bool, mode: Mode, on.choose: Bool) {
  live is_pick = mode is :picking(_)

  if mode is :looking {
    <div class="place held" class.mine={is_mine}><Face slot={slot}/></div>
  } else {
    <label class="place held choice" class.pick={@is_pick} class.mine={is_mine}>
      // An input's type has to be written out.
      if @is_pick {
        <BeadInput type="radio" name="bead" slot={slot} mode={mode} on.choose={on.choose(value)}/>
      } else {
        <BeadInput type="checkbox" slot={slot} mode={mode} on.choose={on.choose(value)}/>
      }
      <Face slot={slot}/>
      <span class="tick">
        <Icon name={if @is_pick { icons.crosshair } else { icons.check }}/>
      </span>
    </label>
  }
}

// Enter does what Space does. The input belongs to no form, so no key on it can send one.
view BeadInput(slot: Slot, mode: Mode, on.choose: Bool, ...input) {
  live is_chosen = mode.has_chosen(slot.bead)

  <input
    form=""
    aria-label={slot.label}
    checked={@is_chosen}
    on.change={on.choose(checked)}
    on.keydown={if event.key == "Enter" and not event.repeat { on.choose(not @is_chosen) }}
    ...
  />
}

view Face(slot: Slot) {
  <Glass class="bead" place={slot.bead} label={slot.label}/>
  <span class="tag">{slot.label}</span>
  if slot.owner is some(winner) { <span class="owner winner">"{winner}'s"</span> }
}

// Where a bead used to be. It's seen to drop if it fell by `last`.
view Hole(slot: Slot, last: Outcome?) {
  <div class="place fallen" class.named={last is some(:named(naming)) and naming.bead == slot.bead}>
    <span class="hole">
      if drop_delay(slot.bead, last) is some(delay) {
        <Glass
          class="dropping"
          place={slot.bead}
          label={slot.label}
          style.animation-delay="{delay.ms()}ms"
        />
      }
    </span>
    <del class="tag">{slot.label}</del>
    <span class="sr-only">"has fallen"</span>
    if slot.owner is some(owner) { <span class="owner">"{owner}'s"</span> }
  </div>
}

// A shake drops its beads in the tray's order. A named bead drops first, and then the one it cost.
fn drop_delay(bead: Bead, last: Outcome?) -> Duration? {
  match try last {
    :shaken(fallen) if fallen.has(bead) => 700ms + 45ms * bead
    :named(naming) if naming.bead == bead => 700ms
    :named(naming) if naming.fallen.has(bead) => 1400ms
    else => none
  }
}
