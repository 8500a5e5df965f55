// Signing in and signing up. Either one loads the page afresh, at the same address, so an
// invitation's link still leads to its game.
import calls
import ../../share/terms { PlayerName }
import ../../src/account
import ./layout { Field }

pub view SignInCard(is_probably_new: Bool = false) {
  var is_new = is_probably_new

  <div class="card stack sign-in">
    if @is_new { <SignUpForm/> } else { <SignInForm/> }
    <button on.click={@is_new = not @is_new}>
      if @is_new { "I already have an account" } else { "I'm new here" }
    </button>
  </div>
}

view SignInForm() {
  <h2>"Welcome back"</h2>
  <form on.submit={await Server.account.sign_in(form)}>
    <Field label="Name" name="name" required autocomplete="username"/>
    <Field
      label="Password"
      name="password"
      type="password"
      required
      autocomplete="current-password"
    />
    <button class="primary">"Sign in"</button>
  </form>
}

view SignUpForm() {
  action sign_up(name: PlayerName, password: Text) {
    skip if running

    await Server.account.sign_up(name, password) catch error { fail explained(error) }
  }

  <h2>"Pull up a chair"</h2>
  <form on.submit={sign_up(form)}>
    <Field label="Name" name="name" required autocomplete="username" autofocus/>
    <Field label="Password" name="password" type="password" required autocomplete="new-password"/>
    <small class="muted">
      "Your friends will see your name. Keep the password, since it can't be reset."
    </small>
    <button class="primary">"Sign up"</button>
  </form>
}

fn explained(error: calls.CallError) -> calls.CallError {
  if error.kind is :uncertain {
    return calls.invalid("Your account may have been created. Try signing in.")
  }

  if error.code == "bad-name" {
    return calls.invalid(
      "That name has a character that can't be used, such as a slash.",
      field: "name",
    )
  }

  if error.code == "taken" {
    return calls.invalid("Someone has that name. If it's you, sign in.", field: "name")
  }

  error
}

// For a session that ends while a screen is open. The same player signs in with no reload.
pub view SignInAgain() {
  // Escape does nothing, since there's no screen to go back to.
  <dialog aria-label="Sign in again" class="sign-in-again" on.cancel={}>
    <SignInCard/>

    // This follows the form so that it doesn't get the focus, where a typed space would press it.
    <div class="row">
      <p>"Your session has ended."</p>
      <button class="end" on.click={Nav.reload()}>"Continue as a visitor"</button>
    </div>
  </dialog>
}
