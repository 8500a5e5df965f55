// What's shown above the tray once a game is over.
import icons { Icon }
import ../../src/board { Board, Seat }
import ./words

pub view WonPanel(board: Board, winners: List<Seat>) {
  <div class="card ending" role="status">
    <span class="medal"><Icon name={icons.trophy}/></span>
    <div>
      <h1>{verdict(winners)}</h1>
      <p class="muted">
        if winners.size > 1 {
          "The last owners in {board.title} fell through the same sieve."
        } else {
          "The last owner with a bead in {board.title}."
        }
      </p>
    </div>
  </div>
}

fn verdict(winners: [Seat]) -> Text {
  match winners {
    [winner] if winner.is_you => "You win!"
    [winner] => "{winner.name} wins!"
    else => "{words.list(winners.map(winner => copy winner.name))} share the win!"
  }
}
