// The first screen lists the player's games.
import ../../src/home
import ./layout { Layout }

view HomeScreen() at "/" in Layout {
  live games = await Server.home.games()

  <header>
    <h1>"Your games"</h1>
    <button on.click={Server.sign_out("/")}>"Sign out"</button>
  </header>
  if @games.is_empty() { <p class="empty">"You aren't in any games yet."</p> }
  <ul class="list">
    for listing in @games { <li>{listing.title}</li> }
  </ul>
}
