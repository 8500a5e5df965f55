// One game, from its lobby to its end.
import ../../src/board
import ./ballot { BallotForm }
import ./layout { Shell }
import ./lobby_panel { LobbyPanel }
import ./seats { Seats }
import ./secret_bead { SecretBead }
import ./tray { Tray }
import ./turn_panel { VotingPanel, WritingPanel }

view GameScreen(id: Text) at "/games/{id}" in Shell {
  live game = await Server.board.get(id)
  var is_peeking = false
  live marked = if @is_peeking { @game.my_bead } else { none }

  <title>{@game.title}</title>
  <main class="flow">
    <div class="game">
      <div class="play">
        match @game.phase {
          :gathering => <LobbyPanel board={@game}/>
          :writing(writer) => <WritingPanel board={@game} writer={writer}/>
          :voting(writer, sieve) => <VotingPanel board={@game} writer={writer} sieve={sieve}/>
          :won(_) => <h1>"The game is over"</h1>
        }
        if @game.may_vote {
          <BallotForm board={@game} marked={@marked} key={@game.turn}/>
        } else {
          <Tray board={@game} marked={@marked}/>
        }
      </div>
      <aside>
        if @game.my_bead is some(bead) {
          <SecretBead
            class="first-on-a-phone"
            slot={@game.slots[bead]}
            is_peeking={edit @is_peeking}
          />
        }
        <Seats board={@game}/>
      </aside>
    </div>
  </main>
}
