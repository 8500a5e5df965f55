// What a visitor sees, at any address.
import router
import ../../share/terms { max_players, min_players }
import ./bead { Glass }
import ./how_to_play { HowToPlay }
import ./sign_in { SignInCard }

const held: List<Text> = ["teapot", "umbrella", "banana", "guitar", "cat", "cactus", "balloon"]
const fallen: List<Text> = ["tractor", "bathtub", "sofa"]

pub view Welcome() {
  live is_invited = router.segments().first() == some("join")

  <main class="flow">
    <div class="hero">
      <div class="pitch">
        <h1>"Through the Sieve"</h1>
        <p class="muted">
          "Invent tests to shake things out of the tray, and don't let your secret favorite fall. A game for {min_players} to {max_players} friends."
        </p>
        <Picture/>
      </div>
      <div class="stack door">
        if @is_invited {
          <p class="alert primary">
            "You've been invited to a game. Sign up or sign in to take your seat."
          </p>
        }
        <SignInCard is_probably_new={@is_invited}/>
      </div>
    </div>
    <section><h2>"How to play"</h2><HowToPlay/></section>
  </main>
}

view Picture() {
  <figure>
    <figcaption>"“things you could take on a train”"</figcaption>
    <div class="held">
      for place, label in held key place { <Glass place={place} label={label}/> }
    </div>
    <div class="mesh"></div>
    <div class="falling">
      for place, label in fallen key place { <Glass place={held.size + place} label={label}/> }
    </div>
  </figure>
}
