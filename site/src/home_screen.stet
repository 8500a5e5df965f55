// The first screen lists the player's games, starting with those that are waiting for them.
import icons { Icon }
import extra/data_table
import widgets/relative_time { RelativeTime }
import ../../src/home { Listing, Score, Status }
import ./bead { Glass }
import ./how_to_play { HowToPlay }
import ./join_screen { CodeForm }
import ./layout { Shell }
import ./words

view HomeScreen() at "/" in Shell {
  live games = await Server.home.games()
  live scores = await Server.home.scores()
  live open =
    @games.filter(game => not is_over(game.status)).sorted_by(game => not is_yours(game.status))
  live finished = latest_ended_first(@games.filter(game => is_over(game.status)))

  <main class="flow">
    <header>
      <h1>"Your games"</h1>
      <CodeForm/>
      <a class="button primary" href="/new"><Icon name={icons.plus}/>"Host a game"</a>
    </header>
    if @open.is_empty() {
      <p class="empty">"You have no game on. Host one, or join a friend's with their code."</p>
    } else {
      <ul class="games">
        for game in @open { <GameCard game={game}/> }
      </ul>
    }
    if @finished.is_empty() {
      <section><h2>"How to play"</h2><HowToPlay/></section>
    } else {
      <div class="columns">
        <FinishedGames games={@finished}/>
        <Scoreboard scores={@scores}/>
      </div>
    }
  </main>
}

view GameCard(game: Listing) {
  <li>
    <a class="card game" class.yours={is_yours(game.status)} href="/games/{game.id}">
      <h2>{game.title}</h2>
      <span class="badge" class.primary={is_yours(game.status)}>{describe(game.status)}</span>
      <span class="beads">
        for held in game.tray { <Glass place={held.bead} label={held.label}/> }
      </span>
      <small class="muted">
        "{game.tray.size.with_noun("bead", "beads")} in the tray · {words.list(game.players)}"
      </small>
    </a>
  </li>
}

view FinishedGames(games: List<Listing>) {
  var limit = 5

  <section class="stack">
    <h2>"Finished"</h2>
    <ul class="list finished">
      for game in games[..min(@limit, games.size)] {
        <li>
          <div>
            <a href="/games/{game.id}">{game.title}</a>
            <small>
              <RelativeTime at={game.date} is_past={true}/>" · {words.list(game.players)}"
            </small>
          </div>
          <span class="badge">{describe(game.status)}</span>
        </li>
      }
    </ul>
    if games.size > @limit {
      <button on.click={@limit += 20}>"Show older games"</button>
    }
  </section>
}

view Scoreboard(scores: List<Score>) {
  live columns = [
    data_table.column("name", "Player"),
    data_table.column("played", "Played"),
    data_table.column("won", "Won"),
    data_table.column("right_namings", "Right namings"),
    data_table.column("right_guesses", "Right guesses"),
  ]
  live table = data_table.table(scores, score => copy score.name, @columns, is_paged: false)

  <section class="stack scores">
    <h2>"Scores in your games"</h2>
    <data_table.Table
      table={@table}
      label="Scores"
      empty="Nobody has won yet."
      cards={false}
      style.max-height="24rem"
    />
  </section>
}

// The sort is stable, so games that ended at the same time stay as the server listed them, with the
// latest hosted first.
fn latest_ended_first(take games: List<Listing>) -> List<Listing> {
  games.sort_with((one, other) => one.date > other.date)
  games
}

fn is_yours(status: Status) -> Bool { status is :your_sieve | :your_ballot }

fn is_over(status: Status) -> Bool { status is :won_by(_) | :called_off }

fn describe(status: Status) -> Text {
  match status {
    :gathering => "Gathering players"
    :your_sieve => "Your turn to write"
    :your_ballot => "Your turn to vote"
    :waiting_for(names) => "Waiting for {words.few(names)}"
    :won_by(names) => "{words.list(names)} won"
    :called_off => "Called off"
  }
}
