// That every screen fits a phone, whatever is written on it.
import test_tabs { BrowserTab, css }
import server/scenarios { wait }
import ../share/terms { Label, Setup, Sieve, Title }
import ./account { signed_up }
import ./ending
import ./main { play }
import ./party { Party, dealt, gather, things }

with scenarios, test_tabs

// After two phones come the narrowest widths that get each wider layout.
const widths = [320, 375, 641, 769, 961]

// `screen` is there to be named in a failure.
fn expect_no_overflow(tab: BrowserTab, screen: Str, selector: Str) {
  for width in widths.reversed() {
    tab.resize(width, 640)
    overflow = if tab.overflows_horizontally(css(selector)) { "{screen} at {width} px" } else { "" }
    expect overflow == ""
  }
}

// The page never scrolls sideways. Once its animations are over, nothing is outside its box either.
fn expect_fit(tab: BrowserTab, screen: Str) {
  expect_no_overflow(tab, screen, "html")
  wait(3s)
  expect_no_overflow(
    tab,
    screen,
    "html, main, dialog, .card, .alert, .draft, .badge, button, h1, h2, p",
  )
}

test "the home screen fits a phone after five friends share a win" {
  names: List<Text> = ["Ann", "Christopher", "Alexandra", "Mohammed", "Elizabeth"]
  play(() => {
    party = dealt(names)
    party.sieve_out(names)
    expect_fit(party.client("Ann").open_tab("/"), "the home screen")
  })
}

test "the ending fits a phone when it offers the rematch of someone with a long name" {
  play(() => {
    party = dealt(["Ann", "Bo", "Alexandra Montgomery"])
    party.call_off()
    _ = party.client("Alexandra Montgomery").send(Server.ending.play_again(party.id, things))
    tab = party.tab("Ann")
    expect tab.is_visible("Join Alexandra Montgomery's rematch")
    expect_fit(tab, "the ending")
  })
}

// This many texts of this length, which differ in their last letters.
fn longest(filler: Str, count: Size, length: Size) -> List<Text> {
  List.filled_by(count, at => "{filler.repeat(length - 1)}{Char(u8('A' + at))}")
}

// Twelve players have gathered, and every text is as long as it may be.
fn largest_table(filler: Str) -> Party {
  title = Title.of(filler.repeat(40)) else never
  labels = longest(filler, 20, 24).map(label => Label.of(label) else never)
  gather(longest(filler, 12, 20), setup: Setup { title, pace: :together, labels })
}

test "the largest table fits a phone from its invitation to its shared win, in nothing but Ws" {
  set_time_limit(2m)
  play(() => {
    party = largest_table("W")
    host = party.seated()[0]
    expect_fit(party.tab(host), "the lobby")
    expect_fit(signed_up("Mal").open_tab("/join/{party.board(host).code}"), "the invitation")
    party.deal()

    order = party.seated()
    (writer, voter, home) =
      (party.tab(order[0]), party.tab(order[1]), party.client(order[2]).open_tab("/"))
    expect_fit(writer, "the writer's page")
    expect_fit(voter, "the page of someone who waits")
    expect_fit(home, "the home screen before the win")
    kept = party.all_but(order)
    voters = party.write(Sieve.of("W".repeat(100)) else never)
    wait(2s)
    expect voter.is_visible("None of these fit")
    expect_fit(voter, "a ballot")

    for name in voters { party.vote(name, kept) }
    _ = party.client(order[0]).send(Server.ending.play_again(party.id, things))
    wait(2s)
    expect voter.is_visible("Join {order[0]}'s rematch")
    expect_fit(voter, "the ending")
    expect_fit(home, "the home screen after the win")
    expect order.all(name => home.has_text(css(".finished .badge"), name))
  })
}

// ## Every screen

// Plays the largest table through all that the page can show of names, labels and sieves. It
// calls `look` at each stop, as soon as the page has changed.
fn tour(filler: Str, look: fn(BrowserTab, Str)) {
  party = largest_table(filler)
  (names, sieve) = (party.seated(), Sieve.of(filler.repeat(100)) else never)
  labels = party.board(names[0]).slots.map(slot => copy slot.label)
  look(signed_up("Mal").open_tab("/join/{party.board(names[0]).code}"), "invitation")
  look(party.tab(names[1]), "guest's lobby")

  host = party.tab(names[0])
  host.click("Remove {names[1]}")
  look(host, "removing a player")
  host.press("escape")
  host.click("Change the tray")
  host.type("Bead 1", labels[1])
  host.click("Save")
  look(host, "changing the tray")
  host.visit("/new")
  for at, label in labels[..2] { host.type("Bead {at + 1}", label) }
  host.reload()
  look(host, "unsaved tray")
  host.click("Your account")
  look(host, "account")
  host.close()

  party.deal()
  order = party.seated()
  (tab, home) = (party.tab(order[3]), party.client(order[3]).open_tab("/"))
  tab.click("Peek")
  for name in order[..2] { party.ask_to_stop(name) }
  wait(1s)
  look(tab, "waiting, with requests to call off")
  look(home, "home while waiting")
  for voter in party.write(sieve)[3..] { party.vote(voter, terms.all_beads) }
  wait(1s)
  look(tab, "ballot")
  look(party.tab(order[0]), "writer's wait for three")
  wait(2m)
  party.carry_on(order[0])
  wait(1s)
  look(tab, "away")

  // The turn passed over the three who were away. Two more shakes open naming.
  for name in order[1..4] { party.come_back(name) }
  party.sieve_out([], sieve: sieve)
  party.sieve_out(order[..4], sieve: sieve)
  wait(1s)
  look(tab, "shake")

  namer = party.tab(order[6])
  namer.click("Name a bead")
  namer.click(labels[party.bead(order[8])])
  namer.type("Whose is it?", "{order[7]}'s")
  look(namer, "picking a bead to name")
  namer.click("Name this bead…")
  look(namer, "confirming a naming")
  namer.click("Name it")
  look(namer, "verdict")

  party.sieve_out(order[4..11], sieve: sieve)
  party.guess(order[0], party.bead(order[11]))
  wait(1s)
  tab.click(labels[party.bead(order[11])])
  look(tab, "guessing")
  party.show_bead(order[11])
  _ = party.client(order[11]).send(Server.ending.play_again(party.id, things))
  wait(1s)
  look(tab, "ending")
  look(home, "home after the win")
}

// A Thai vowel can't start a line, so a run of them can't be wrapped, and is cut off.
table Filler | letter: Str | can_wrap: Bool {
  wide       | "W"         | true
  widest     | "‱"         | true
  unbroken   | "ำ"         | false
}

test "no screen scrolls sideways, and whatever can be wrapped stays in its box" {
  set_time_limit(4m)
  filler = each(Filler.all)
  play(() => tour(filler.letter, (tab, screen) => {
    if filler.can_wrap { expect_fit(tab, screen) } else { expect_no_overflow(tab, screen, "html") }
  }))
}
