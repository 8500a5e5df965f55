// What's happening on this turn, which is shown above the tray.
import icons { Icon }
import ../../src/board { Board, Seat }
import ../../src/turns
import ./ballot_secrecy
import ./ideas

pub view WritingPanel(board: Board, writer: Seat) {
  if writer.is_you {
    <Headline board={board} title="Your turn to write a sieve">
      "Think of a test that your bead passes and others don't, without giving yours away."
    </Headline>
    <SieveForm game_id={board.id} turn={board.turn} key={board.turn}/>
  } else {
    <Headline board={board} title="{writer.name} is thinking of a sieve…">
      "You'll tick the beads that fit it."
    </Headline>
  }
}

view SieveForm(game_id: Text, turn: Int) {
  var typed = ""

  <form class="row" on.submit={await Server.turns.write_sieve(game_id, turn, form)}>
    <div class="sieve-field">
      <input
        name="sieve"
        aria-label="Your sieve"
        placeholder="things you could take on a train"
        autocomplete="off"
        value={edit @typed}
      />
    </div>
    <button type="button" on.click={@typed = ideas.other_than(@typed)}>
      <Icon name={icons.lightbulb}/>"Give me an idea"
    </button>
    <button class="primary">"Send it round"</button>
  </form>
}

pub view VotingPanel(board: Board, writer: Seat, sieve: Text) {
  <Headline board={board} title={sieve} class="sieve">
    if writer.is_you {
      "That's your sieve. Everyone else is ticking the beads that fit."
    } else {
      "That's {writer.name}'s sieve. Tick every bead that fits it. {ballot_secrecy.promise}"
    }
  </Headline>
}

pub view Headline(board: Board, title: Str, children: view(), ...h1) {
  <div class="headline" aria-live="polite">
    <p class="eyebrow">"{board.title} · Turn {board.turn}"</p>
    <h1 ...>{title}</h1>
    <p class="muted">children()</p>
  </div>
}
