// Where an invitation's link leads.
import router
import ../../src/invitations
import ./layout { Shell }
import ./words

view JoinScreen(code: Text) at "/join/{code}" in Shell {
  live invitation = await Server.invitations.look_up(code)

  <title>"Join {@invitation.title}"</title>
  <main class="flow narrow">
    <div class="card stack">
      <hgroup>
        <p>"{@invitation.host} invites you to"</p>
        <h1>{@invitation.title}</h1>
      </hgroup>
      <p>"At the table: {words.list(@invitation.players)}."</p>
      match @invitation.welcome {
        :open => <button class="primary" on.click={await join(code)}>"Take a seat"</button>
        :seated(id) => <a class="button primary" href="/games/{id}">"Go to your seat"</a>
        :full => <p class="alert warning">"This game is full."</p>
        :too_late => <p class="alert warning">
          "This game has begun without you. Ask for a seat in the next one."
        </p>
      }
    </div>
  </main>
}

fn join(code: Text) {
  id = await Server.invitations.join(code)
  router.push("/games/{id}")
}

// For a code that was read out, where there's no link to follow.
pub view CodeForm() {
  <form class="row" on.submit={await join(form)}>
    <div>
      <input
        name="code"
        aria-label="Game code"
        placeholder="Game code"
        autocomplete="off"
        autocapitalize="characters"
        required
      />
    </div>
    <button>"Join"</button>
  </form>
}
