// The turns that have been played.
import icons { Icon }
import ../../share/terms { Bead }
import ../../src/board { Board, PastTurn, Slot }
import ./bead { Glass }

// What the last turn did, in a sentence or two.
pub view News(board: Board, turn: PastTurn) {
  <p class="news" role="status">
    <Icon name={icons.waves}/>
    <span>
      if turn.sieve is some(sieve) { <i>"“{sieve}”"</i> } else { "{turn.writer}'s turn" }
      " {summary(turn)}"
      for slot in fallen(board, turn) {
        if slot.owner is some(owner) { <strong>" “{slot.label}” was {owner}'s!"</strong> }
      }
    </span>
  </p>
}

pub view History(board: Board) {
  <section class="stack">
    <h2>"Sieves so far"</h2>
    <ol class="history">
      for turn in board.history {
        <li>
          <span class="number">{turn.number}</span>
          <div>
            if turn.sieve is some(sieve) {
              <h3>"“{sieve}”"</h3>
              <p class="muted">"{turn.writer}'s sieve {summary(turn)}"</p>
            } else {
              <p class="muted">"{turn.writer}'s turn {summary(turn)}"</p>
            }
            <ul class="chips">
              for slot in fallen(board, turn) { <Chip slot={slot}/> }
            </ul>
          </div>
        </li>
      }
    </ol>
  </section>
}

view Chip(slot: Slot) {
  <li class="chip" class.owned={slot.owner is not none}>
    <Glass place={slot.bead} label={slot.label}/>
    <span class="words">
      {slot.label}
      if slot.owner is some(owner) { <strong>" · {owner}'s"</strong> }
    </span>
  </li>
}

fn fallen(board: Board, turn: PastTurn) -> List<Slot> {
  beads: List<Bead> = match turn.outcome {
    :shaken(shaken_out) => shaken_out
    :named(naming) => naming.fallen
    :jammed | :set_aside | :skipped => []
  }

  beads.map(bead => copy board.slots[bead])
}

fn summary(turn: PastTurn) -> Text {
  match turn.outcome {
    :shaken([]) => "held every bead."
    :shaken(beads) => "shook out {beads.size.with_noun("bead", "beads")}."
    :jammed => "would have emptied the tray, so nothing fell."
    :set_aside => "got fewer than two ballots, so nothing fell."
    :skipped => "was skipped."
    :named(_) => "was a naming."
  }
}
