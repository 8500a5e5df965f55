// One game, from its lobby to its end.
import tab
import ../../src/board
import ./ballot { BallotForm }
import ./calling_off { CallOffButton, CallOffNotice }
import ./countdown { countdown }
import ./end_panel { CalledOffPanel, WonPanel }
import ./guesses { Guessing }
import ./history { History, News }
import ./how_to_play { HowToPlay }
import ./layout { Shell }
import ./lobby_panel { LobbyPanel }
import ./naming_form { NamingForm }
import ./seats { Seats }
import ./secret_bead { SecretBead }
import ./tray { Tray }
import ./turn_panel { VotingPanel, WritingPanel }
import ./waiting_card { AwayNotice, OwnClock, WaitingCard }

view GameScreen(id: Text) at "/games/{id}" in Shell {
  live game = await Server.board.get(id)
  var is_peeking = false
  live me = @game.seats.first_where(seat => seat.is_you) else panic("only a player gets a board")
  live is_under_way = @game.phase is :writing(_) | :voting(_, _)
  live has_requests = @game.seats.any(seat => seat.asks_to_stop)
  live marked = if @is_peeking { @game.my_bead } else { none }
  live clock = countdown(@game.patience_ends, @is_under_way)

  // A hidden tab doesn't follow changes, but its title should still say when it's your turn.
  task keep_title_fresh {
    run while not tab.visible and (@is_under_way or @game.phase is :gathering)

    loop {
      await sleep(10s)
      Server.refresh()
    }
  }

  <title>
    {if @me.is_awaited { "Your turn · {@game.title}" } else { @game.title }}
  </title>
  <main class="flow">
    <div class="game">
      <div id="play" class="play">
        if @is_under_way and @me.is_away { <AwayNotice game_id={id} is_awaited={@me.is_awaited}/> }
        if @is_under_way and @has_requests { <CallOffNotice board={@game} me={@me}/> }
        match @game.phase {
          :gathering => <LobbyPanel board={@game}/>
          :writing(writer) => <WritingPanel board={@game} writer={writer}/>
          :voting(writer, sieve) => <VotingPanel board={@game} writer={writer} sieve={sieve}/>
          :won(winners) => <WonPanel board={@game} winners={winners}/>
          :called_off => <CalledOffPanel board={@game}/>
        }
        if @me.is_awaited { <OwnClock clock={@clock}/> }
        if @game.phase is not :voting(_, _) and @game.history.first() is some(last) {
          <News board={@game} turn={last}/>
        }
        if @game.may_vote {
          <BallotForm board={@game} marked={@marked} key={@game.turn}/>
        } else if @game.phase is :writing(writer) and writer.is_you {
          <NamingForm board={@game} marked={@marked} key={@game.turn}/>
        } else if @game.phase is :won([winner]) {
          <Guessing board={@game} winner={winner} marked={@marked}/>
        } else {
          <Tray board={@game} marked={@marked}/>
        }
      </div>
      <aside>
        if @game.my_bead is some(bead) {
          <SecretBead
            class="first-on-a-phone"
            slot={@game.slots[bead]}
            is_over={not @is_under_way}
            is_peeking={edit @is_peeking}
          />
        }
        if @is_under_way and not @me.is_awaited { <WaitingCard board={@game} clock={@clock}/> }
        <Seats board={@game}/>
        <details open={@game.phase is :gathering}>
          <summary>"How to play"</summary><HowToPlay/>
        </details>
        if @is_under_way and @game.may_call_off and not @has_requests {
          <CallOffButton board={@game}/>
        }
      </aside>
      if not @game.history.is_empty() { <div class="past"><History board={@game}/></div> }
    </div>
  </main>
}
