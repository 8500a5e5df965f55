import calls { Edit }
import test_tabs { css }
import server/backend { Tx, User }
import server/saved_state
import server/scenarios
import ../share/terms { Label, Setup, Sieve, Title }
import ./account { signed_up }
import ./deal
import ./ending
import ./game { Game, Vote }
import ./lobby
import ./main { play }
import ./party { dealt, things, usual_setup }
import ./state { State }
import ./turns

with scenarios

// The usual tray, with these labels first.
fn tray_with(labels: [Label]) -> Setup {
  Setup { ..usual_setup(), labels: labels + things[labels.size..] }
}

test "a label or a game's name that draws nothing is refused at its field" with test_tabs {
  (field, place, message) = each(
    ("Bead 7", ".labels > :nth-child(7)", "Label this bead, in up to 24 characters."),
    ("Name of the game", ".columns", "Name the game, in up to 40 characters."),
  )
  text = each("\u{3164}", "\u{2800}")
  play(() => {
    tab = signed_up("Ann").open_tab("/new")
    tab.type(field, text)
    tab.click("Set out the tray")
    expect tab.texts(css("{place} .field-error")) == [message]
  })
}

test "a sieve that draws nothing is refused, and it's still the writer's turn" with test_tabs {
  play(() => {
    party = dealt(["Ann", "Bo", "Cy"])
    writer = copy party.seated()[0]
    tab = party.tab(writer)
    tab.type("Your sieve", "\u{ad}")
    tab.click("Send it round")
    expect tab.texts(css(".field-error")) == ["Write a sieve, in up to 100 characters."]
    expect party.board("Ann").phase is :writing(seat) and seat.name == writer
  })
}

test "a zero-width space doesn't make a second egg" {
  play(() => {
    expect signed_up("Ann").send(Server.lobby.host(tray_with(["egg\u{200b}"]))) fails e
      and e.message.contains("Another bead has this label.")
  })
}

test "emoji that have invisible parts are saved whole" {
  play(() => {
    (ann, setup) = (signed_up("Ann"), tray_with(["❤️", "⭐️", "👨‍👩‍👧"]))
    expect ann.send(Server.lobby.setup(ann.send(Server.lobby.host(setup)))) == setup
  })
}

// Returns one character of each kind that draws nothing.
fn unseen() -> Text {
  each(
    "\u{1}",
    "\u{7f}",
    "\u{ad}",
    "\u{34f}",
    "\u{61c}",
    "\u{115f}",
    "\u{17b4}",
    "\u{180e}",
    "\u{200b}",
    "\u{200d}",
    "\u{200e}",
    "\u{202e}",
    "\u{2063}",
    "\u{2800}",
    "\u{3164}",
    "\u{fe0f}",
    "\u{feff}",
    "\u{ffa0}",
    "\u{fff9}",
    "\u{1d173}",
    "\u{e0067}",
    "\u{e0100}",
  )
}

// Expects each route that takes a tray to refuse this one, and at this bead.
fn expect_refused(labels: [Label], bead: Int, message: Str) {
  party = dealt(["Ann", "Bo", "Cy"])
  party.sieve_out(["Ann", "Cy"])
  (ann, setup) = (party.client("Ann"), tray_with(labels))
  id = ann.send(Server.lobby.host(usual_setup()))
  for reply in [
    ann.post_call(Server.lobby.host(setup)),
    ann.post_call(Server.lobby.change_setup(id, Edit.of(usual_setup(), setup))),
    ann.post_call(Server.ending.play_again(party.id, setup.labels)),
  ] {
    expect reply.status() == 400 and reply.contains(message) and reply.contains("labels[{bead}]")
  }
}

test "no route takes a label of only invisible characters and spaces" {
  set_time_limit(2m)
  label = Label.of("{unseen()}{each("\u{2800}", " \u{ad}\t")}") else never
  play(() => expect_refused(["vase", label], 1, "Label this bead, in up to 24 characters."))
}

test "no route takes such a name for a game, or such a sieve" {
  set_time_limit(2m)
  text = "{unseen()} \u{200e}"
  (title, sieve) = (Title.of(text) else never, Sieve.of(text) else never)
  play(() => {
    party = dealt(["Ann", "Bo", "Cy"])
    (ann, setup) = (party.client("Ann"), Setup { ..usual_setup(), title })
    id = ann.send(Server.lobby.host(usual_setup()))
    expect ann.send(Server.lobby.host(setup)) fails e and e.message.contains("Name the game")
    expect ann.send(Server.lobby.change_setup(id, Edit.of(usual_setup(), setup))) fails e
      and e.message.contains("Name the game")
    expect party.write(sieve) fails e and e.message.contains("Write a sieve")
  })
}

test "wherever an invisible character is put, it doesn't tell two labels apart" {
  set_time_limit(2m)
  c = unseen()
  twin = each("{c} Café noir", "ca{c}fé noir{c}", "cafe{c}\u{301} noir", "café {c} noir")
  labels: List<Label> = ["café noir", "vase", Label.of(twin) else never]
  play(() => expect_refused(labels, 2, "Another bead has this label."))
}

test "letters, marks, digits and signs of any script are kept" {
  text = each("a b", "e\u{301}", "한글", "ㄱ", "می", "१", "⠁", "_", "·", "❤", "🥚", "\u{e000}")
  expect strip(text) == text and not looks_blank(text)
}

// Makes a change as this player, and expects it to pass the store's rules.
fn change(edit db: State, player: Str, mutation: fn(User, edit State, edit Tx)) {
  before = copy db
  var tx = saved_state.fake_tx(player, Moment.epoch())
  mutation(backend.fake_user(player), edit db, edit tx)
  saved_state.run_rules(before, db, edit tx)
  expect tx.broken_rule is none
}

test "a game that was saved with invisible words plays on, from its lobby to its rematch" {
  now = Moment.epoch()
  saved = Setup { ..tray_with(["\u{3164}", "\u{2800}", "egg\u{200b}"]), title: "\u{ad}" }
  Setup { title, pace, labels } = saved
  var db = State {}
  db.games.put("g", Game {
    title,
    pace,
    labels,
    code: "",
    host: "ann",
    players: ["ann", "bo", "cy"],
  })

  slower = Edit.of(saved, Setup { ..saved, pace: :over_days })
  change(edit db, "ann", (ann, draft, _) => {
    _ = lobby.change_setup(ann, edit draft, "g", slower)
  })

  change(edit db, "ann", (ann, draft, _) => deal.start(ann, edit draft, now, "g"))
  _ = db.games.update("g", game => {
    game.stage = :voting(Vote { writer: "ann", sieve: "\u{200e}" })
  })

  for voter in ["bo", "cy"] {
    change(edit db, voter, (user, draft, _) => turns.vote(user, edit draft, now, "g", 1, [0]))
  }

  change(edit db, "bo", (bo, draft, tx) => {
    _ = ending.play_again(bo, edit draft, edit tx, now, "g", things)
  })

  expect db.games.all().values().map(game => copy game.title) == [title, title]
}
