// The turns that have been played.
import icons { Icon }
import ../../src/board { Board, PastTurn, Slot }
import ../../src/game { Naming }
import ./bead { Glass }

// What the last turn did, in a sentence or two.
pub view News(board: Board, turn: PastTurn) {
  <div id="news" class="news" role="status" tabindex="-1">
    if turn.outcome is :named(naming) {
      <Verdict board={board} turn={turn} naming={naming} key={turn.number}/>
    } else {
      <Icon name={icons.waves}/>
      <span>
        if turn.sieve is some(sieve) { <i>"“{sieve}”"</i> } else { "{turn.writer}'s turn" }
        " {summary(turn)}"
        for slot in fallen(board, turn) {
          if slot.owner is some(owner) { <strong>" “{slot.label}” was {owner}'s!"</strong> }
        }
      </span>
    }
  </div>
}

view Verdict(board: Board, turn: PastTurn, naming: Naming) {
  <div class="verdict" class.right={naming.is_right}>
    <Glass place={naming.bead} label={board.slots[naming.bead].label}/>
    <div>
      <p class="naming">"{turn.writer} named {what_was_named(board, naming)}."</p>
      for slot in fallen(board, turn) {
        <p>
          "“{slot.label}” fell, and was "
          if slot.owner is some(owner) { <strong>"{owner}'s!"</strong> } else { "nobody's." }
        </p>
      }
      if naming.is_right and board.phase is :writing(_) { <p>"{turn.writer} goes again."</p> }
    </div>
    <strong class="stamp">
      if naming.is_right { "Right!" } else { "Wrong!" }
    </strong>
  </div>
}

pub view History(board: Board) {
  <section class="stack">
    <h2>"Turns so far"</h2>
    <ol class="history">
      for turn in board.history {
        <li>
          <span class="number">{turn.number}</span>
          <div>
            if turn.outcome is :named(naming) {
              <h3 class="naming">"{turn.writer} named {what_was_named(board, naming)}"</h3>
              <p class="muted">"{turn.writer} {summary(turn)}"</p>
            } else if turn.sieve is some(sieve) {
              <h3>"“{sieve}”"</h3>
              <p class="muted">"{turn.writer}'s sieve {summary(turn)}"</p>
            } else {
              <p class="muted">"{turn.writer}'s turn {summary(turn)}"</p>
            }
            <ul class="chips">
              for slot in fallen(board, turn) {
                <Chip slot={slot} says_nobody={turn.outcome is :named(_)}/>
              }
            </ul>
          </div>
        </li>
      }
    </ol>
  </section>
}

view Chip(slot: Slot, says_nobody: Bool) {
  <li class="chip" class.owned={slot.owner is not none}>
    <Glass place={slot.bead} label={slot.label}/>
    <span class="words">
      {slot.label}
      if slot.owner is some(owner) {
        <strong>" · {owner}'s"</strong>
      } else if says_nobody {
        " · nobody's"
      }
    </span>
  </li>
}

fn what_was_named(board: Board, naming: Naming) -> Text {
  rival = board.seats.first_where(seat => seat.id == naming.rival) else panic("a rival has a seat")
  "“{board.slots[naming.bead].label}” as {rival.name}'s"
}

// A bead that was named comes before the one that it cost.
fn fallen(board: Board, turn: PastTurn) -> List<Slot> {
  beads = match turn.outcome {
    :shaken(shaken_out) => shaken_out
    :named(naming) => naming.fallen.sorted_by(bead => bead != naming.bead)
    :jammed | :set_aside | :skipped => []
  }

  beads.map(bead => copy board.slots[bead])
}

fn summary(turn: PastTurn) -> Text {
  match turn.outcome {
    :shaken([]) => "held every bead."
    :shaken(beads) => "shook out {beads.size.with_noun("bead", "beads")}."
    :jammed => "would have emptied the tray, so nothing fell."
    :set_aside => "got fewer than two ballots, so nothing fell."
    :skipped => "was skipped."
    :named(naming) => {
      verdict = if naming.is_right { "right" } else { "wrong" }
      "was {verdict}, and {naming.fallen.size.with_noun("bead", "beads")} fell."
    }
  }
}
