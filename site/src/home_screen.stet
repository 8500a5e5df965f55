// The first screen lists the player's games.
import icons { Icon }
import ../../src/home
import ./join_screen { CodeForm }
import ./layout { Shell }

view HomeScreen() at "/" in Shell {
  live games = await Server.home.games()

  <main class="flow">
    <header>
      <h1>"Your games"</h1>
      <CodeForm/>
      <a class="button primary" href="/new"><Icon name={icons.plus}/>"Host a game"</a>
    </header>
    if @games.is_empty() { <p class="empty">"You aren't in any games yet."</p> }
    <ul class="list">
      for listing in @games { <li><a href="/games/{listing.id}">{listing.title}</a></li> }
    </ul>
  </main>
}
