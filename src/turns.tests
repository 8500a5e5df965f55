import test_tabs { css }
import server/scenarios { becomes_true, wait }
import ./account { signed_up }
import ./main { play }
import ./party { Party, dealt, gather, usual_setup }

with scenarios

test "only the player whose turn it is writes the sieve, and only once" {
  play(() => {
    party = dealt(["Ann", "Bo", "Cy"])
    (order, writing) = (party.seated(), Server.turns.write_sieve(party.id, 1, "round things"))
    expect signed_up("Mal").send(writing) fails e and e.kind is :not_found
    expect party.client(order[1]).send(writing) fails e
      and e.message == "It isn't your turn to write a sieve."
    party.client(order[0]).send(writing)
    expect party.client(order[0]).send(Server.turns.write_sieve(party.id, 1, "flat things")) fails e
      and e.message == "This turn already has its sieve."
  })
}

test "there are no sieves before the deal" {
  play(() => {
    party = gather(["Ann", "Bo", "Cy"])
    expect party.client("Ann").send(Server.turns.write_sieve(party.id, 1, "round things")) fails e
      and e.message == "The beads haven't been dealt yet."
  })
}

test "nobody votes before there's a sieve, on their own, or on another turn" {
  play(() => {
    party = dealt(["Ann", "Bo", "Cy"])
    order = party.seated()
    expect party.vote(order[1], [0]) fails e and e.message == "There's no sieve to vote on yet."
    _ = party.write()
    expect party.vote(order[0], [0]) fails e and e.message == "You can't vote on your own sieve."
    expect party.client(order[1]).send(Server.turns.vote(party.id, 2, [0])) fails e
      and e.message == "That turn is over."
    expect signed_up("Mal").send(Server.turns.vote(party.id, 1, [0])) fails e
      and e.kind is :not_found
  })
}

// ## Through the page

test "the writer's sieve reaches everyone, and a blank one is refused" with test_tabs {
  play(() => {
    party = dealt(["Ann", "Bo", "Cy"])
    order = party.seated()
    (writer, voter) = (party.tab(order[0]), party.tab(order[1]))
    expect voter.texts(css("h1")) == ["{order[0]} is thinking of a sieve…"]
    expect not voter.is_visible("Your sieve")

    writer.type("Your sieve", "  ")
    writer.click("Send it round")
    expect writer.is_visible("Write a sieve, in up to 100 characters.")
    writer.click("Give me an idea")
    expect writer.value("Your sieve").starts_with("things ")
    writer.type("Your sieve", "things you could take on a train")
    writer.click("Send it round")
    expect becomes_true(2s, () => voter.texts(css("h1")) == ["things you could take on a train"])
  })
}

test "a voter hands in a ballot and changes it, and others see only that it's in" with test_tabs {
  play(() => {
    party = dealt(["Ann", "Bo", "Cy"])
    voters = party.write()
    (tab, other) = (party.tab(voters[0]), party.tab(voters[1]))
    tab.click("Tick all")
    expect tab.is_visible("20 of 20 ticked")
    tab.click("Clear")
    for label in ["banana", "teapot", "egg", "egg"] { tab.click(label) }
    expect tab.is_visible("2 of 20 ticked")
    tab.click("Hand in my ballot")
    expect party.board(voters[0]).my_ballot == some([0, 2])
    expect becomes_true(
      2s,
      () => other.texts(css(".seats .badge")) == ["Wrote it", "Voted", "Ticking…"],
    )
    expect other.is_visible("0 of 20 ticked")

    tab.reload()
    expect tab.is_checked("banana") and tab.is_disabled("Handed in")
    tab.click("banana")
    expect tab.is_visible("You haven't handed this change in.")
    tab.click("Change my ballot")
    expect party.board(voters[0]).my_ballot == some([0])
  })
}

test "a ballot's bar says whether the ticks on the screen are handed in" with test_tabs {
  play(() => {
    party = dealt(["Ann", "Bo", "Cy", "Di"])
    (tab, hint) = (party.tab(party.write()[0]), css(".bar small"))
    is_in = "Your ballot is in. You can change it until the shake."
    expect tab.texts(hint) == ["A bead needs half the voters to stay."]
    for target in ["teapot", "Hand in my ballot"] { tab.click(target) }
    expect tab.texts(hint) == [is_in]

    tab.click("banana")
    expect tab.texts(hint) == ["You haven't handed this change in."]
    expect not tab.is_disabled("Change my ballot")
    tab.click("banana")
    expect tab.texts(hint) == [is_in] and tab.is_disabled("Handed in")
  })
}

test "the last ballot shakes the tray once, whatever the network does" with test_tabs {
  play(() => {
    party = dealt(["Ann", "Bo", "Cy"])
    voters = party.write()
    party.vote(voters[0], party.all_but([voters[1]]))
    tab = party.tab(voters[1])
    tab.set_network(each(:lost_request(1), :lost_reply(1), :repeat(5s)))
    tab.click("None of these fit")
    wait(45s)
    expect tab.count(css(".history > li")) == 1 and tab.count(css(".fallen")) == 1
    expect not tab.is_visible("That turn is over.")
  })
}

test "ticks that were never handed in don't carry over to the next sieve" with test_tabs {
  play(() => {
    party = dealt(["Ann", "Bo", "Cy", "Di"])
    voters = party.write()
    tab = party.tab(voters[2])
    tab.click("banana")
    tab.hide()
    for voter in voters { party.vote(voter, terms.all_beads) }
    _ = party.write("yellow things")
    tab.show()
    expect tab.texts(css("h1")) == ["yellow things"] and not tab.is_checked("banana")
  })
}

test "ticks that aren't handed in yet outlast a look at another screen" with test_tabs {
  play(() => {
    party = dealt(["Ann", "Bo", "Cy"])
    tab = party.tab(party.write()[0])
    for label in ["banana", "egg", "kite"] { tab.click(label) }
    tab.click("Your account")
    tab.back()
    expect tab.texts(css(".choice:has(:checked) .tag")) == ["banana", "egg", "kite"]
    expect tab.is_visible("3 of 20 ticked")
  })
}

test "a voter who goes between two games finds each one's ticks as they left them" with test_tabs {
  play(() => {
    first = dealt(["Ann", "Bo", "Cy"])
    second = first.another()
    voters = first.write()
    voter = second.write().first_where(name => voters.has(name)) else never
    tab = first.client(voter).open_tab("/")

    ticks: List<List<Text>> = [["banana", "egg"], ["teapot", "kite"]]
    for is_back in [false, true] {
      for at, id in [copy first.id, copy second.id] {
        tab.click(css("a[href='/games/{id}']"))
        if not is_back {
          for label in ticks[at] { tab.click(label) }
        }

        expect tab.texts(css(".choice:has(:checked) .tag")) == ticks[at]
        tab.click(css(".brand"))
      }
    }
  })
}
