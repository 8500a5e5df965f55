// Helpers that set a game up for a scene, and play it by calling the server as the page would.
import calls
import test_tabs { BrowserTab }
import server/scenarios { TestClient, wait }
import ../share/terms { Bead, Label, Setup, Sieve }
import ./account { signed_up }
import ./board { Board }
import ./guessing
import ./invitations
import ./lobby
import ./naming
import ./deal
import ./ending
import ./turns
import ./waiting

pub const things: List<Label> = [
  "teapot", "umbrella", "banana", "ladder", "candle", "sock", "guitar", "cactus", "key", "bicycle",
  "toothbrush", "book", "hammer", "egg", "balloon", "chair", "scissors", "soap", "kite", "bucket",
]

// Enough for the largest table.
pub const friends: List<Text> = [
  "Ann", "Bo", "Cy", "Di", "Ed", "Flo", "Gus", "Hal", "Ida", "Jo", "Kit", "Lou",
]

pub fn usual_setup() -> Setup {
  Setup { title: "Friday night", pace: :together, labels: things }
}

// A game, and a client for each of its players, by name.
pub data Party { id: Text, clients: Map<Text, TestClient> }

// The first client hosts a game, and the others join it.
pub fn gather_clients(clients: Map<Text, TestClient>, setup: Setup = usual_setup()) -> Party {
  names = clients.keys()
  party = Party { id: clients[names[0]].send(Server.lobby.host(setup)), clients }
  code = party.board(names[0]).code
  for name in names[1..] { _ = party.client(name).send(Server.invitations.join(code)) }
  party
}

// The same, for new accounts with these names.
pub fn gather(names: [Text], setup: Setup = usual_setup()) -> Party {
  gather_clients(Map.of(names, name => (copy name, signed_up(name))), setup: setup)
}

pub fn dealt(names: [Text], setup: Setup = usual_setup()) -> Party {
  party = gather(names, setup: setup)
  party.deal()
  party
}

// Deals another game to the same players, with the same host.
pub fn Party.another(self, setup: Setup = usual_setup()) -> Party {
  next = gather_clients(@clients, setup: setup)
  next.deal()
  next
}

pub fn Party.deal(self) { @client(@clients.key_at(0)).send(Server.deal.start(@id)) }

pub fn Party.client(self, name: Str) -> TestClient { @clients[name] }

pub fn Party.board(self, name: Str) -> Board { @client(name).send(Server.board.get(@id)) }

pub fn Party.bead(self, name: Str) -> Bead { @board(name).my_bead else panic("not dealt") }

// Everyone who has a seat, in order.
pub fn Party.seated(self) -> List<Text> {
  @board(@clients.key_at(0)).seats.map(seat => copy seat.name)
}

pub fn Party.tab(self, name: Str) -> BrowserTab { @client(name).open_tab("/games/{@id}") }

// Has whoever's turn it is write a sieve. Returns the voters' names, in the order of play.
pub fn Party.write(self, sieve: Sieve = "round things") -> List<Text> {
  board = @board(@clients.key_at(0))
  :writing(writer) = board.phase else panic("nobody is writing")
  @client(writer.name).send(Server.turns.write_sieve(@id, board.turn, sieve))
  @seated().filter(name => name != writer.name)
}

pub fn Party.vote(self, name: Str, ticked: List<Bead>) {
  @client(name).send(Server.turns.vote(@id, @board(name).turn, ticked))
}

// Plays a whole turn, on which just these players' beads fall.
pub fn Party.sieve_out(self, names: [Text], sieve: Sieve = "round things") {
  kept = @all_but(names)
  for voter in @write(sieve) { @vote(voter, kept) }
}

pub fn Party.id_of(self, name: Str) -> Text {
  @board(name).seats.first_where(seat => seat.is_you)?.id else panic("not seated")
}

pub fn Party.name_bead(self, name: Str, bead: Bead, rival: Str) {
  @client(name).send(Server.naming.name_bead(@id, @board(name).turn, bead, @id_of(rival)))
}

pub fn Party.guess(self, name: Str, bead: Bead) {
  @client(name).send(Server.guessing.guess(@id, bead))
}

pub fn Party.show_bead(self, name: Str) { @client(name).send(Server.ending.show_bead(@id)) }

pub fn Party.carry_on(self, name: Str) {
  @client(name).send(Server.waiting.carry_on(@id, @board(name).turn))
}

pub fn Party.come_back(self, name: Str) { @client(name).send(Server.waiting.come_back(@id)) }

pub fn Party.ask_to_stop(self, name: Str) {
  @client(name).send(Server.ending.call_off(@id, @board(name).turn))
}

// Has each owner who is needed ask, which ends the game.
pub fn Party.call_off(self) {
  for seat in @board(@clients.key_at(0)).seats {
    if seat.is_needed_to_stop { @ask_to_stop(seat.name) }
  }
}

// Plays turns that these players miss, until they're all away. Nothing falls.
pub fn Party.play_without(self, names: [Text]) {
  host = @clients.key_at(0)
  stayer = @seated().first_where(name => not names.has(name)) else panic("someone has to stay")
  while @board(host).seats.any(seat => names.has(seat.name) and not seat.is_away) {
    if @board(host).phase is :writing(writer) and not names.has(writer.name) {
      for voter in @write().filter(name => not names.has(name)) { @vote(voter, terms.all_beads) }
    }

    wait(2m)
    @carry_on(stayer)
  }
}

// Returns why a move was refused, having checked that nobody's board changed.
pub fn Party.refusal(self, move: fn() fails calls.CallError) -> Text {
  before = @seated().map(name => @board(name))
  move() catch refused {
    expect @seated().map(name => @board(name)) == before
    return refused.message
  }

  "accepted"
}

// Makes calls that two_worlds can't find arguments for by itself, so that it compares the replies.
// None of them changes this game, apart from giving it a guess and a rematch if it's over.
pub fn Party.try_what_is_refused(self, name: Str) {
  (client, board) = (@client(name), @board(name))
  _ = client.post_call(Server.invitations.leave(@id))
  for seat in board.seats {
    _ = client.post_call(Server.invitations.remove(@id, seat.id))
  }

  _ = client.post_call(Server.waiting.carry_on(@id, board.turn - 1))
  _ = client.post_call(Server.turns.vote(@id, board.turn - 1, terms.all_beads))
  _ = client.post_call(Server.naming.name_bead(@id, board.turn - 1, 0, board.seats[0].id))
  _ = client.post_call(Server.ending.call_off(@id, board.turn - 1))
  _ = client.post_call(Server.ending.keep_playing(@id, board.turn - 1))
  _ = client.post_call(Server.guessing.guess(@id, 0))
  _ = client.post_call(Server.ending.play_again(@id, things))
}

// The beads that are still in the tray.
pub fn Party.tray(self) -> List<Bead> {
  @board(@clients.key_at(0)).slots.filter(slot => not slot.has_fallen).map(slot => slot.bead)
}

pub fn Party.all_but(self, names: [Text]) -> List<Bead> {
  theirs = names.map(name => @bead(name))
  @tray().filter(bead => not theirs.has(bead))
}
