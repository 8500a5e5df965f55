// That every screen fits a phone, whatever is written on it.
import test_tabs { BrowserTab, css }
import server/scenarios { wait }
import ../share/terms { Label, Setup, Sieve, Title }
import ./account { signed_up }
import ./deal
import ./ending
import ./invitations
import ./lobby
import ./main { play }
import ./party { Party, dealt, things }

with scenarios, test_tabs

fn expect_fit(tab: BrowserTab, screen: Str) {
  for width in [320, 375] {
    tab.resize(width, 640)
    if tab.overflows_horizontally(css("html")) { panic("{screen} scrolls sideways at {width} px") }
  }
}

test "the home screen fits a phone after five friends share a win" {
  names: List<Text> = ["Ann", "Christopher", "Alexandra", "Mohammed", "Elizabeth"]
  play(() => {
    party = dealt(names)
    party.sieve_out(names)
    expect_fit(party.client("Ann").open_tab("/"), "the home screen")
  })
}

test "the ending fits a phone when it offers the rematch of someone with a long name" {
  play(() => {
    party = dealt(["Ann", "Bo", "Alexandra Montgomery"])
    party.call_off()
    _ = party.client("Alexandra Montgomery").send(Server.ending.play_again(party.id, things))
    tab = party.tab("Ann")
    expect tab.is_visible("Join Alexandra Montgomery's rematch")
    expect_fit(tab, "the ending")
  })
}

// This many texts of this length, which differ in their last letters.
fn longest(filler: Str, count: Size, length: Size) -> List<Text> {
  List.filled_by(count, at => "{filler.repeat(length - 1)}{Char(u8('A' + at))}")
}

// Twelve players have gathered, and every text is as long as it may be.
fn largest_table(filler: Str) -> Party {
  names = longest(filler, 12, 20)
  clients = Map.of(names, name => (copy name, signed_up(name)))
  title = Title.of(filler.repeat(40)) else never
  labels = longest(filler, 20, 24).map(label => Label.of(label) else never)
  setup = Setup { title, pace: :together, labels }
  party = Party { id: clients[names[0]].send(Server.lobby.host(setup)), clients }
  joining = Server.invitations.join(party.board(names[0]).code)
  for name in names[1..] { _ = party.client(name).send(joining) }
  party
}

test "the largest table fits a phone from its invitation to its shared win, in nothing but Ws" {
  set_time_limit(2m)
  play(() => {
    party = largest_table("W")
    host = party.seated()[0]
    expect_fit(party.tab(host), "the lobby")
    expect_fit(signed_up("Mal").open_tab("/join/{party.board(host).code}"), "the invitation")
    party.client(host).send(Server.deal.start(party.id))

    order = party.seated()
    (writer, voter, home) =
      (party.tab(order[0]), party.tab(order[1]), party.client(order[2]).open_tab("/"))
    expect_fit(writer, "the writer's page")
    expect_fit(voter, "the page of someone who waits")
    expect_fit(home, "the home screen before the win")
    kept = party.all_but(order)
    voters = party.write(Sieve.of("W".repeat(100)) else never)
    wait(2s)
    expect voter.is_visible("None of these fit")
    expect_fit(voter, "a ballot")

    for name in voters { party.vote(name, kept) }
    _ = party.client(order[0]).send(Server.ending.play_again(party.id, things))
    wait(2s)
    expect voter.is_visible("Join {order[0]}'s rematch")
    expect_fit(voter, "the ending")
    expect_fit(home, "the home screen after the win")
    expect order.all(name => home.has_text(css(".finished .badge"), name))
  })
}
