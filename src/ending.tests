import tasks
import test_tabs { css }
import server/scenarios { becomes_true, wait }
import ./account { signed_up }
import ./main { play }
import ./deal
import ./home
import ./party { Party, dealt, things }

with scenarios

fn won_by_bo() -> Party {
  party = dealt(["Ann", "Bo", "Cy"])
  party.sieve_out(["Ann", "Cy"])
  party
}

fn take_back(party: Party, name: Str) {
  party.client(name).send(Server.ending.keep_playing(party.id, party.board(name).turn))
}

fn is_called_off(party: Party) -> Bool { party.board("Ann").phase is :called_off }

// Whether the game goes on, and every player's board says that these have asked and those are
// needed.
fn all_see(party: Party, asked: [Text], needed: [Text]) -> Bool {
  not is_called_off(party) and party.seated().all(name => {
    seats = party.board(name).seats.sorted_by(seat => seat.name[..])
    seats.filter(seat => seat.asks_to_stop).map(seat => copy seat.name) == asked
      and seats.filter(seat => seat.is_needed_to_stop).map(seat => copy seat.name) == needed
  })
}

test "the owners who are left call a game off together, and it isn't scored" {
  play(() => {
    party = dealt(["Ann", "Bo", "Cy", "Di"])
    party.sieve_out(["Ann"])
    expect party.ask_to_stop("Ann") fails e and e.kind is :forbidden
    for name in ["Bo", "Cy"] { party.ask_to_stop(name) }
    expect all_see(party, ["Bo", "Cy"], ["Di"])
    party.ask_to_stop("Di")
    expect is_called_off(party)
    for name in party.seated() {
      expect party.board(name).slots.filter_map(slot => slot.owner) == ["Ann"]
      expect party.client(name).send(Server.home.scores()).is_empty()
    }
  })
}

test "a request can be taken back, and lapses when the turn ends" {
  play(() => {
    party = dealt(["Ann", "Bo", "Cy", "Di"])
    for name in ["Ann", "Bo", "Bo", "Cy"] { party.ask_to_stop(name) }
    take_back(party, "Bo")
    party.ask_to_stop("Di")
    expect all_see(party, ["Ann", "Cy", "Di"], ["Bo"])
    party.sieve_out([])
    expect party.client("Ann").send(Server.ending.call_off(party.id, 1)) fails e
      and e.message == "That turn is over."
    party.ask_to_stop("Bo")
    expect all_see(party, ["Bo"], ["Ann", "Cy", "Di"])
  })
}

test "an owner who is away isn't needed, unless they come back in time" {
  comes_back = each(false, true)
  play(() => {
    party = dealt(["Ann", "Bo", "Cy", "Di"])
    party.play_without(["Ann"])
    for name in ["Bo", "Cy"] { party.ask_to_stop(name) }
    if comes_back { party.come_back("Ann") }
    party.ask_to_stop("Di")
    expect if comes_back {
      all_see(party, ["Bo", "Cy", "Di"], ["Ann"])
    } else {
      is_called_off(party)
    }
  })
}

test "a player who is out can only call a game off if every owner who's left is away" {
  di_is_away = each(true, false)
  play(() => {
    party = dealt(["Ann", "Bo", "Cy", "Di"])
    party.sieve_out(["Ann", "Bo"])
    party.play_without(if di_is_away { ["Cy", "Di"] } else { ["Cy"] })
    if di_is_away {
      party.ask_to_stop("Bo")
    } else {
      expect party.ask_to_stop("Bo") fails e and e.kind is :forbidden
      party.ask_to_stop("Di")
    }

    expect is_called_off(party)
  })
}

test "asking brings an away owner back, and neither moves the clock nor holds up the turn" {
  play(() => {
    party = dealt(["Ann", "Bo", "Cy", "Di"])
    party.play_without(["Ann"])
    (voters, before) = (party.write(), party.board("Ann"))
    wait(1m)
    party.ask_to_stop("Ann")
    board = party.board("Ann")
    expect board.seats.all(seat => not seat.is_away) and board.patience_ends == before.patience_ends
    for voter in voters { party.vote(voter, terms.all_beads) }
    expect party.board("Ann").turn == before.turn + 1
  })
}

test "a last request that races with a change of mind either ends the game first or leaves it going" {
  play(() => {
    party = dealt(["Ann", "Bo", "Cy"])
    for name in ["Ann", "Bo"] { party.ask_to_stop(name) }
    simulate(only: [], () => {
      replies = tasks.map_index(2, i => if i == 0 {
        party.client("Bo").post_call(Server.ending.keep_playing(party.id, 1))
      } else {
        party.client("Cy").post_call(Server.ending.call_off(party.id, 1))
      })

      expect replies[1].status() == 200
      expect if replies[0].status() == 200 {
        all_see(party, ["Ann", "Cy"], ["Bo"])
      } else {
        replies[0].contains("This game is over.") and is_called_off(party)
      }
    })
  })
}

test "a game that's called off takes no more moves, and shows nobody's bead" {
  play(() => {
    party = dealt(["Ann", "Bo", "Cy"])
    voters = party.write()
    party.call_off()
    expect take_back(party, "Bo") fails e and e.message == "This game is over."
    expect party.vote(voters[0], [0]) fails e and e.message == "This game is over."
    expect party.come_back("Bo") fails e and e.message == "This game is over."
    expect party.board("Ann").slots.all(slot => slot.owner is none)
  })
}

test "a host whose bead has fallen can't stop the others from winning" {
  play(() => {
    party = dealt(["Ann", "Bo", "Cy", "Di"])
    party.sieve_out(["Ann"])
    expect party.ask_to_stop("Ann") fails e and e.kind is :forbidden
    party.sieve_out(["Bo", "Cy"])
    expect party.board("Ann").phase is :won([winner]) and winner.name == "Di"
  })
}

test "a host who has lost can't call the game off, or act as its winner" {
  play(() => {
    party = won_by_bo()
    expect party.client("Ann").send(Server.ending.show_bead(party.id)) fails e
      and e.kind is :forbidden
    expect party.ask_to_stop("Ann") fails e and e.message == "This game is over."
  })
}

test "nobody shows their bead or starts a rematch in the middle of a game" {
  play(() => {
    party = dealt(["Ann", "Bo", "Cy"])
    expect party.client("Bo").send(Server.ending.show_bead(party.id)) fails e
      and e.kind is :forbidden
    expect party.client("Bo").send(Server.ending.play_again(party.id, things)) fails e
      and e.message == "This game isn't over yet."
  })
}

test "friends who all press Play again at once end up in one game, which a stranger can't join" {
  play(() => {
    party = won_by_bo()
    (clients, again) = (party.clients.values(), Server.ending.play_again(party.id, things))
    ids = tasks.map_index(3, i => clients[i].send(again))
    expect ids[0] == ids[1] and ids[1] == ids[2] and ids[0] != party.id
    expect Party { ..party, id: ids[0] }.seated().sorted() == ["Ann", "Bo", "Cy"]
    expect signed_up("Mal").send(again) fails e and e.kind is :not_found
  })
}

test "someone who is removed from a rematch can't get back in through the old game" {
  play(() => {
    party = won_by_bo()
    again = Server.ending.play_again(party.id, things)
    next = Party { ..party, id: party.client("Ann").send(again) }
    _ = party.client("Bo").send(again)
    party.client("Ann").send(Server.invitations.remove(next.id, next.board("Ann").seats[1].id))
    expect party.client("Bo").send(again) != next.id and next.seated() == ["Ann"]
  })
}

test "removing one player from a rematch doesn't send the rest to a new game" {
  play(() => {
    party = won_by_bo()
    again = Server.ending.play_again(party.id, things)
    next = Party { ..party, id: party.client("Ann").send(again) }
    for name in ["Bo", "Cy"] { _ = party.client(name).send(again) }
    party.client("Ann").send(Server.invitations.remove(next.id, next.board("Ann").seats[2].id))
    expect party.client("Bo").send(again) == next.id
  })
}

type Upset = removal | deal | cy_plays_again

test "whatever happens to a rematch, the old game leads its players there until it's over" {
  upsets = [each(Upset.all), each(Upset.all), each(Upset.all)]
  cy_joins = each(true, false)
  play(() => {
    party = dealt(["Ann", "Bo", "Cy", "Di"])
    party.sieve_out(["Ann", "Cy", "Di"])
    (ann, again) = (party.client("Ann"), Server.ending.play_again(party.id, things))
    cy = party.board("Cy").seats.first_where(seat => seat.is_you) else never
    id = ann.send(again)
    for name in ["Bo", "Di"] { _ = party.client(name).send(again) }
    if cy_joins { _ = party.client("Cy").send(again) }

    for upset in upsets {
      _ = match upset {
        :removal => ann.post_call(Server.invitations.remove(id, cy.id))
        :deal => ann.post_call(Server.deal.start(id))
        :cy_plays_again => party.client("Cy").post_call(again)
      }

      for name in ["Ann", "Bo", "Di"] {
        expect party.board(name).rematch_host?.name == "Ann"
        expect party.client(name).send(again) == id
      }
    }
  })
}

// ## Through the page

test "the winner shows their bead, and then hosts a rematch" with test_tabs {
  play(() => {
    party = won_by_bo()
    (ann, bo) = (party.tab("Ann"), party.tab("Bo"))
    expect ann.is_visible("Which one is Bo's? Make your guesses.")
      and not ann.is_visible("Show my bead")
    bo.click("Show my bead")
    label = Text(things[party.bead("Bo")])
    expect becomes_true(2s, () => ann.texts(css(".held:has(.owner) .tag")) == [label])
    expect ann.texts(css(".seats .out .name")).sorted() == ["Ann", "Cy"]

    wait(1s)
    bo.click("Play again")
    expect becomes_true(2s, () => ann.is_visible("Join Bo's rematch"))
    wait(1s)
    ann.click("Join Bo's rematch")
    expect ann.address() == bo.address() and ann.texts(css(".seats .name")) == ["Bo", "Ann"]
  })
}

test "everyone sees who has asked to call off and who is needed, and is told when it ends"
    with test_tabs {
  play(() => {
    party = dealt(["Ann", "Bo", "Cy", "Di"])
    party.sieve_out(["Ann"])
    owners = party.seated().filter(name => name != "Ann")
    (ann, tabs) = (party.tab("Ann"), owners.map(name => party.tab(name)))
    everyone = tabs + [copy ann]
    notice = css(".requests [role=status]")
    expect not ann.is_visible("Ask to call the game off") and ann.count(notice) == 0

    tabs[0].click("Ask to call the game off")
    tabs[0].click("Ask to call it off")
    first = "{owners[0]} asked to call the game off. {owners[1]} and {owners[2]} are still needed this turn."
    expect becomes_true(2s, () => everyone.all(tab => tab.texts(notice) == [copy first]))
    expect ann.count(css(".requests button")) == 0

    party.ask_to_stop(owners[1])
    second = "{owners[0]} and {owners[1]} asked to call the game off. {owners[2]} is still needed this turn."
    expect becomes_true(2s, () => everyone.all(tab => tab.texts(notice) == [copy second]))
    wait(1s)
    tabs[2].click("Ask too")
    tabs[2].click("Ask to call it off")
    expect becomes_true(2s, () => ann.texts(css("h1")) == ["The game was called off"])
    expect ann.count(notice) == 0
  })
}

test "an owner who thinks better of asking to call off hasn't asked" with test_tabs {
  play(() => {
    party = dealt(["Ann", "Bo", "Cy", "Di"])
    bo = party.tab("Bo")
    bo.click("Ask to call the game off")
    expect bo.is_visible("Ask to call this game off?")
    bo.click("Keep playing")
    expect all_see(party, [], ["Ann", "Bo", "Cy", "Di"]) and bo.count(css(".requests")) == 0
    expect bo.is_visible("Ask to call the game off")
  })
}

test "an owner takes their request back, and the notice goes" with test_tabs {
  play(() => {
    party = dealt(["Ann", "Bo", "Cy"])
    party.ask_to_stop("Bo")
    (ann, bo) = (party.tab("Ann"), party.tab("Bo"))
    expect ann.count(css(".requests")) == 1 and not ann.is_visible("Take my request back")
    bo.click("Take my request back")
    expect becomes_true(2s, () => ann.count(css(".requests")) == 0)
    expect bo.is_visible("Ask to call the game off")
  })
}

test "a player who is out can end a game from the page once its owners have all gone"
    with test_tabs {
  play(() => {
    party = dealt(["Ann", "Bo", "Cy"])
    party.sieve_out(["Bo"])
    party.play_without(["Ann", "Cy"])
    bo = party.tab("Bo")
    bo.click("Ask to call the game off")
    bo.click("Ask to call it off")
    expect bo.texts(css("h1")) == ["The game was called off"]
  })
}
