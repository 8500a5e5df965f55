import tasks
import test_tabs { css }
import server/scenarios { becomes_true, wait }
import ./account { signed_up }
import ./main { play }
import ./deal
import ./waiting
import ./party { Party, dealt, things }

with scenarios

fn won_by_bo() -> Party {
  party = dealt(["Ann", "Bo", "Cy"])
  party.sieve_out(["Ann", "Cy"])
  party
}

test "only the host calls a game off, which ends it and shows nobody's bead" {
  play(() => {
    party = dealt(["Ann", "Bo", "Cy"])
    (voters, calling_off) = (party.write(), Server.ending.call_off(party.id))
    expect party.client("Bo").send(calling_off) fails e and e.kind is :forbidden
    party.client("Ann").send(calling_off)
    expect party.vote(voters[0], [0]) fails e and e.message == "This game is over."
    expect party.client("Bo").send(Server.waiting.come_back(party.id)) fails e
      and e.message == "This game is over."
    expect party.board("Ann").slots.all(slot => slot.owner is none)
  })
}

test "a host whose bead has fallen can't stop the others from winning" {
  play(() => {
    party = dealt(["Ann", "Bo", "Cy", "Di"])
    party.sieve_out(["Ann"])
    expect party.client("Ann").send(Server.ending.call_off(party.id)) fails e
      and e.kind is :forbidden
    party.sieve_out(["Bo", "Cy"])
    expect party.board("Ann").phase is :won([winner]) and winner.name == "Di"
  })
}

test "a host who has lost can't call the game off, or act as its winner" {
  play(() => {
    party = won_by_bo()
    expect party.client("Ann").send(Server.ending.show_bead(party.id)) fails e
      and e.kind is :forbidden
    expect party.client("Ann").send(Server.ending.call_off(party.id)) fails e
      and e.message == "This game is over."
  })
}

test "nobody shows their bead or starts a rematch in the middle of a game" {
  play(() => {
    party = dealt(["Ann", "Bo", "Cy"])
    expect party.client("Bo").send(Server.ending.show_bead(party.id)) fails e
      and e.kind is :forbidden
    expect party.client("Bo").send(Server.ending.play_again(party.id, things)) fails e
      and e.message == "This game isn't over yet."
  })
}

test "friends who all press Play again at once end up in one game, which a stranger can't join" {
  play(() => {
    party = won_by_bo()
    (clients, again) = (party.clients.values(), Server.ending.play_again(party.id, things))
    ids = tasks.map_index(3, i => clients[i].send(again))
    expect ids[0] == ids[1] and ids[1] == ids[2] and ids[0] != party.id
    expect Party { ..party, id: ids[0] }.seated().sorted() == ["Ann", "Bo", "Cy"]
    expect signed_up("Mal").send(again) fails e and e.kind is :not_found
  })
}

test "someone who is removed from a rematch can't get back in through the old game" {
  play(() => {
    party = won_by_bo()
    again = Server.ending.play_again(party.id, things)
    next = Party { ..party, id: party.client("Ann").send(again) }
    _ = party.client("Bo").send(again)
    party.client("Ann").send(Server.invitations.remove(next.id, next.board("Ann").seats[1].id))
    expect party.client("Bo").send(again) != next.id and next.seated() == ["Ann"]
  })
}

test "removing one player from a rematch doesn't send the rest to a new game" {
  play(() => {
    party = won_by_bo()
    again = Server.ending.play_again(party.id, things)
    next = Party { ..party, id: party.client("Ann").send(again) }
    for name in ["Bo", "Cy"] { _ = party.client(name).send(again) }
    party.client("Ann").send(Server.invitations.remove(next.id, next.board("Ann").seats[2].id))
    expect party.client("Bo").send(again) == next.id
  })
}

type Upset = removal | deal | cy_plays_again

test "whatever happens to a rematch, the old game leads its players there until it's over" {
  upsets = [each(Upset.all), each(Upset.all), each(Upset.all)]
  cy_joins = each(true, false)
  play(() => {
    party = dealt(["Ann", "Bo", "Cy", "Di"])
    party.sieve_out(["Ann", "Cy", "Di"])
    (ann, again) = (party.client("Ann"), Server.ending.play_again(party.id, things))
    cy = party.board("Cy").seats.first_where(seat => seat.is_you) else never
    id = ann.send(again)
    for name in ["Bo", "Di"] { _ = party.client(name).send(again) }
    if cy_joins { _ = party.client("Cy").send(again) }

    for upset in upsets {
      _ = match upset {
        :removal => ann.post_call(Server.invitations.remove(id, cy.id))
        :deal => ann.post_call(Server.deal.start(id))
        :cy_plays_again => party.client("Cy").post_call(again)
      }

      for name in ["Ann", "Bo", "Di"] {
        expect party.board(name).rematch_host?.name == "Ann"
        expect party.client(name).send(again) == id
      }
    }
  })
}

// ## Through the page

test "the winner shows their bead, and then hosts a rematch" with test_tabs {
  play(() => {
    party = won_by_bo()
    (ann, bo) = (party.tab("Ann"), party.tab("Bo"))
    expect ann.is_visible("Which one is Bo's? Make your guesses.")
      and not ann.is_visible("Show my bead")
    bo.click("Show my bead")
    label = Text(things[party.bead("Bo")])
    expect becomes_true(2s, () => ann.texts(css(".held:has(.owner) .tag")) == [label])
    expect ann.texts(css(".seats .out .name")).sorted() == ["Ann", "Cy"]

    wait(1s)
    bo.click("Play again")
    expect becomes_true(2s, () => ann.is_visible("Join Bo's rematch"))
    wait(1s)
    ann.click("Join Bo's rematch")
    expect ann.address() == bo.address() and ann.texts(css(".seats .name")) == ["Bo", "Ann"]
  })
}

test "the host calls a game off, and everyone is told" with test_tabs {
  play(() => {
    party = dealt(["Ann", "Bo", "Cy"])
    (ann, bo) = (party.tab("Ann"), party.tab("Bo"))
    expect not bo.is_visible("Call the game off")
    ann.click("Call the game off")
    ann.click("Call it off")
    expect becomes_true(2s, () => bo.texts(css("h1")) == ["Ann called the game off"])
  })
}
