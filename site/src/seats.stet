// Who is playing.
import avatar { Avatar }
import icons { Icon }
import widgets/dialog
import ../../src/board { Board, Phase, Seat }
import ../../src/invitations

pub view Seats(board: Board) {
  <section class="card stack">
    <h2>"Players"</h2>
    <ul class="seats" tabindex="-1">
      for seat in board.seats {
        <li class.out={seat.is_out}>
          <Avatar name={seat.name}/>
          <p>
            <span class="name">{seat.name}</span>
            if seat.is_you { <small class="muted">" (you)"</small> }
            if seat.is_out { <small class="muted note">"Out"</small> }
          </p>
          if board.phase is not :gathering {
            <Activity seat={seat} phase={board.phase}/>
          } else if seat.is_host {
            <span class="badge">"Host"</span>
          } else if board.is_host {
            <RemoveButton game_id={board.id} seat={seat}/>
          }
        </li>
      }
    </ul>
  </section>
}

view Activity(seat: Seat, phase: Phase) {
  match phase {
    :writing(writer) if writer.id == seat.id => <span class="badge primary">"Writing"</span>
    :voting(writer, _) if writer.id == seat.id => <span class="badge primary">"Wrote it"</span>
    :voting(_, _) if seat.has_voted => <span class="badge success">"Voted"</span>
    :writing(_) | :voting(_, _) if seat.is_away => <span class="badge warning">"Away"</span>
    :voting(_, _) => <span class="badge">"Ticking…"</span>
    :won(winners) if winners.has(seat) => <span class="badge warning">
      <Icon name={icons.trophy}/>"Winner"
    </span>
    else => {}
  }
}

view RemoveButton(game_id: Text, seat: Seat) {
  <button
    class="ghost icon small"
    aria-label="Remove {seat.name}"
    on.click={
      detail = "The game gets a new code, so the old invitation stops working."
      if await dialog.confirm(
        "Remove {seat.name}?",
        detail: detail,
        accept: "Remove",
        is_destructive: true,
      ) {
        await Server.invitations.remove(game_id, seat.id)
      }
    }
  >
    <Icon name={icons.x}/>
  </button>
}
