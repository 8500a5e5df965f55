import calls { Edit }
import test_tabs { css }
import server/scenarios { becomes_true, wait }
import ./account { signed_up }
import ./game { Game }
import ./main { play }
import ./party { dealt, gather, things, usual_setup }
import ./lobby
import ./invitations

with scenarios

test "a shuffle can put any item in any place" {
  var seen = Set<List<Int>>()
  for _ in 0..200 { seen.add(shuffled([1, 2, 3])) }
  expect seen.size == 6
}

// What a deal came to. `beads` is in the order that the players joined.
data Draw { order: List<Text>, first_writer: Text, beads: List<Int> }

const joined: List<Text> = ["ann", "bo", "cy", "di"]

// Has Ann deal the same game this many times, by the real mutation.
fn draws(count: Int) -> List<Draw> {
  List.filled_by(count, _ => {
    var db = State {}
    db.games.put("g", Game {
      title: "Game",
      pace: :together,
      labels: things,
      code: "",
      host: "ann",
      players: joined,
    })

    start(backend.fake_user("ann"), edit db, Moment.epoch(), "g")
    game = db.games.get("g") else never
    :writing(first_writer) = game.stage else panic("the deal starts the first turn")
    beads =
      joined.map(player => Int(access.own_bead(db, backend.fake_user(player), "g") else never))
    Draw { order: game.players, first_writer, beads }
  })
}

// Whether there were just this many different outcomes, and each came up about as often as the
// rest, which is to within six standard deviations.
fn is_even(outcomes: [Text], possible: Int) -> Bool {
  var counts = Map<Text, Int>()
  for outcome in outcomes { counts.get_or_insert(outcome, 0) += 1 }
  mean = F64(outcomes.size) / F64(possible)
  counts.size == possible
    and counts.all((_, count) => (F64(count) - mean).abs() < 6.0 * mean.sqrt())
}

test "every order of play is as likely as any other, and the host is no likelier to write first" {
  dealings = draws(6000)
  expect is_even(dealings.map(draw => draw.order.join(" ")), 24)
  expect is_even(dealings.map(draw => copy draw.first_writer), 4)
  expect dealings.all(draw => draw.first_writer == draw.order[0])
}

test "a player's bead can't be guessed from when they joined, where they sit, or another's bead" {
  set_time_limit(2m)
  dealings = draws(12_000)
  for at, player in joined {
    expect is_even(dealings.map(draw => "{draw.beads[at]}"), 20)
    expect is_even(
      dealings.map(draw => "{draw.order.find(player) else never} {draw.beads[at]}"),
      80,
    )
    for other in 0..at {
      expect is_even(dealings.map(draw => "{draw.beads[other]} {draw.beads[at]}"), 20 * 19)
    }
  }
}

test "each player at a full table gets a different bead" {
  play(() => {
    party = dealt(List.filled_by(12, i => "Player {i}"))
    expect Set.of(party.seated().map(name => party.bead(name))).size == 12
  })
}

test "only the host deals, and not to fewer than three" {
  play(() => {
    party = gather(["Ann", "Bo"])
    expect party.client("Bo").send(Server.deal.start(party.id)) fails e and e.kind is :forbidden
    expect party.client("Ann").send(Server.deal.start(party.id)) fails e
      and e.message.contains("at least 3 players")
  })
}

test "once the beads are dealt, nothing from the lobby works" {
  play(() => {
    party = dealt(["Ann", "Bo", "Cy"])
    (ann, id, board) = (party.client("Ann"), party.id, party.board("Ann"))
    friend = board.seats.first_where(seat => not seat.is_host) else never
    late = "The beads have already been dealt."
    expect ann.send(Server.deal.start(id)) fails e and e.message == late
    expect ann.send(Server.lobby.delete(id)) fails e and e.message == late
    expect ann.send(Server.lobby.change_setup(id, Edit.of(usual_setup(), usual_setup()))) fails e
      and e.message == late
    expect ann.send(Server.invitations.remove(id, friend.id)) fails e and e.message == late
    expect party.client("Bo").send(Server.invitations.leave(id)) fails e and e.message == late
    expect signed_up("Di").send(Server.invitations.join(board.code)) fails e and e.message == late
  })
}

test "after the deal, a player sees their bead only while they peek" with test_tabs {
  play(() => {
    party = gather(["Ann", "Bo", "Cy"])
    (ann, bo) = (party.tab("Ann"), party.tab("Bo"))
    expect bo.is_visible("Waiting for Ann to deal.") and not bo.is_visible("Deal the beads")
    ann.click("Deal the beads")
    expect becomes_true(2s, () => bo.is_visible("Peek"))
    expect bo.count(css(".mine")) == 0 and bo.count(css(".secret strong")) == 0

    wait(1s)
    bo.click("Peek")
    label = Text(things[party.bead("Bo")])
    expect bo.texts(css(".secret strong")) == [label] and bo.texts(css(".mine .tag")) == [label]
    bo.click("Hide")
    expect bo.count(css(".mine")) == 0 and bo.count(css(".secret strong")) == 0
  })
}

test "the host can't press Deal until there are three players" with test_tabs {
  play(() => {
    ann = gather(["Ann", "Bo"]).tab("Ann")
    expect ann.is_disabled("Deal the beads") and ann.is_visible("Waiting for 1 more player.")
  })
}
