// Where a host names a game and fills its tray, or changes them before the deal.
import drafts
import editing { Draft }
import icons { Icon }
import router
import widgets/dialog
import ../../share/terms { Label, Pace, Setup }
import ../../src/account
import ../../src/lobby
import ./bead { Glass }
import ./layout { Shell }
import ./things { Theme }

view NewGameScreen() at "/new" in Shell {
  live name = await Server.account.my_name()
  var handful = List<Label>()
  var draft =
    Draft<Setup>.blank().preset((edit blank) => blank.set(suggested_setup(@name, @handful)))

  // The server draws this screen first, and can't make the browser's random choices for it.
  task scoop { @handful = Theme.mixed.draw() }

  <title>"Host a game"</title>
  <main class="flow setup">
    <h1>"Host a game"</h1>
    <form
      edits={edit @draft}
      key={1}
      on.submit={
        id = await Server.lobby.host(form)
        router.push("/games/{id}")
      }
    >
      <drafts.Autosave name="new tray"/>
      <SetupFields setup={edit @draft} handful={@handful}/>
      <footer><button class="primary">"Set out the tray"</button></footer>
    </form>
  </main>
}

fn suggested_setup(host: Str, labels: [Label]) -> Setup {
  title = terms.Title.of("{host}'s tray") else panic("a name is short enough")
  Setup { title, pace: :together, labels }
}

view ChangeTrayScreen(id: Text) at "/games/{id}/tray" in Shell {
  live setup = await Server.lobby.setup(id)
  var draft = Draft.of(@setup)

  <title>"Change the tray"</title>
  <main class="flow setup">
    <h1>"Change the tray"</h1>
    <form
      edits={edit @draft}
      key={id}
      on.submit={
        await Server.lobby.change_setup(id, form)
        router.push("/games/{id}")
      }
    >
      <SetupFields setup={edit @draft}/>
      <drafts.Autosave name="tray"/>
      <footer>
        <button
          type="button"
          on.click={
            form.reset()
            router.push("/games/{id}")
          }
        >
          "Cancel"
        </button>
        <button class="primary">"Save"</button>
      </footer>
    </form>
  </main>
}

// `handful` is the scoop that the screen starts with, if it has one.
view SetupFields(edit setup: Draft<Setup>, handful: List<Label>? = none) {
  var last_scoop: List<Label>? = none

  // This goes by the fields' text, since what's typed may not be a valid label yet.
  live is_as_scooped = (@last_scoop else handful) is some(scooped)
    and @setup.labels.map(label => Text(label.text())) == scooped.map(label => Text(label))

  fn scoop(theme: Theme) {
    if @is_as_scooped
        or await dialog.confirm(
          "Replace all twenty labels?",
          detail: "A handful from “{theme.label}” takes their place, and any that you typed are lost.",
          accept: "Replace them",
          decline: "Keep my labels",
          is_destructive: true,
        ) {
      labels = theme.draw()
      @setup.labels.set(labels)
      @last_scoop = labels
    }
  }

  <div class="columns">
    <div><label>"Name of the game" <input value={edit @setup.title} required/></label></div>
    <label>
      "Pace"
      <select value={edit @setup.pace}>
        for pace in Pace.all { <option value={pace.name}>{pace.label}</option> }
      </select>
      <small>
        "A turn waits {(@setup.pace.value() else :together).patience_in_words} for anyone who's slow."
      </small>
    </label>
  </div>
  <hgroup>
    <h2>"Twenty ordinary things"</h2>
    <p>"Scoop up a new handful, or type over any bead. You won't know which is whose."</p>
  </hgroup>
  <div class="row themes">
    for theme in Theme.all {
      <button type="button" class="small" on.click={await scoop(theme)}>
        <Icon name={icons.shuffle}/>
        {theme.label}
      </button>
    }
  </div>
  <div class="labels">
    for i, label in @setup.labels key i {
      <div>
        <Glass place={i} label={label.text()}/>
        <input aria-label="Bead {i + 1}" value={edit @setup.labels[i]} autocomplete="off"/>
      </div>
    }
  </div>
}
