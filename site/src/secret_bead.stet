// The player's own bead. It's covered until they peek, since friends may be sharing a sofa.
import icons { Icon }
import ../../src/board { Slot }
import ./bead { Glass }

pub view SecretBead(slot: Slot, is_over: Bool, edit is_peeking: Bool, ...div) {
  <div class="card secret" ...>
    if slot.owner is not none {
      <Glass place={slot.bead} label={slot.label}/>
      <p>
        <small>"Your bead was"</small>
        <strong>{slot.label}</strong>
        if not is_over { <small>"You're out, but you still vote."</small> }
      </p>
    } else if @is_peeking {
      <Glass place={slot.bead} label={slot.label}/>
      <p><small>"Your bead is"</small> <strong>{slot.label}</strong></p>
    } else {
      <span class="cover" aria-hidden="true">"?"</span>
      <p><small>"Your secret bead"</small> "Is anyone looking?"</p>
    }
    if slot.owner is none {
      <button on.click={@is_peeking = not @is_peeking}>
        <Icon name={if @is_peeking { icons.eye_off } else { icons.eye }}/>
        if @is_peeking { "Hide" } else { "Peek" }
      </button>
    }
  </div>
}
