// One game, from its lobby to its end.
import ../../src/board
import ./layout { Shell }
import ./lobby_panel { LobbyPanel }
import ./seats { Seats }
import ./tray { Tray }

view GameScreen(id: Text) at "/games/{id}" in Shell {
  live game = await Server.board.get(id)

  <title>{@game.title}</title>
  <main class="flow">
    <div class="game">
      <div class="play">
        <LobbyPanel board={@game}/>
        <Tray board={@game}/>
      </div>
      <aside>
        <Seats board={@game}/>
      </aside>
    </div>
  </main>
}
