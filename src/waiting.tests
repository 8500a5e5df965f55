// Carrying on without a player, and coming back. What the page says of the time that's left is
// tested in countdown.tests.
import calls { Edit }
import tasks
import test_tabs { BrowserTab, css }
import server/scenarios { becomes_true, wait }
import ../share/terms { Setup }
import ./main { play }
import ./party { Party, dealt, friends, gather, usual_setup }
import ./lobby

with scenarios

fn writer(party: Party) -> Text {
  :writing(seat) = party.board("Ann").phase else panic("nobody is writing")
  seat.name
}

test "nobody is hurried before their time is up, which starts again with the sieve" {
  play(() => {
    party = dealt(["Ann", "Bo", "Cy"])
    order = party.seated()
    wait(115s)
    expect party.carry_on(order[1]) fails e and e.message.contains("They have two minutes.")
    _ = party.write()
    wait(115s)
    expect party.carry_on(order[0]) fails e and e.message.contains("a little longer")
    wait(10s)
    expect party.carry_on(order[1]) fails e and e.message == "The game is waiting for you."
    party.carry_on(order[0])
  })
}

test "the next writer has their full time, after a shake and after a skipped turn" {
  play(() => {
    party = dealt(["Ann", "Bo", "Cy", "Di"])
    order = party.seated()
    voters = party.write()
    wait(100s)
    for voter in voters { party.vote(voter, terms.all_beads) }
    for next in order[1..3] {
      wait(115s)
      expect writer(party) == next
      expect party.carry_on(order[0]) fails e and e.message.contains("a little longer")
      wait(10s)
      party.carry_on(order[0])
    }
  })
}

test "nobody can stall a vote by changing their ballot, or by saying that they're back" {
  play(() => {
    party = dealt(["Ann", "Bo", "Cy"])
    voters = party.write()
    party.vote(voters[0], [1])
    wait(115s)
    party.vote(voters[0], [2])
    party.come_back(voters[1])
    wait(10s)
    party.carry_on(voters[0])
    expect party.board("Ann").turn == 2
  })
}

test "a slow game waits a day from the deal, however long its lobby was open" {
  play(() => {
    party = gather(["Ann", "Bo", "Cy"])
    slow = Edit.of(usual_setup(), Setup { ..usual_setup(), pace: :over_days })
    _ = party.client("Ann").send(Server.lobby.change_setup(party.id, slow))
    wait(30h)
    party.deal()
    wait(23h)
    expect party.carry_on(party.seated()[1]) fails e and e.message.contains("They have a day.")
    wait(61m)
    party.carry_on(party.seated()[1])
  })
}

test "a missing writer loses one turn, even if two friends carry on at once" {
  play(() => {
    party = dealt(["Ann", "Bo", "Cy"])
    order = party.seated()
    wait(2m)
    skipping = Server.waiting.carry_on(party.id, 1)
    replies = tasks.map_index(2, i => party.client(order[i + 1]).post_call(skipping))
    expect replies.count(reply => reply.contains("That turn is over.")) == 1
    expect writer(party) == order[1] and party.tray().size == 20
  })
}

test "half the voters means half of those who voted" {
  play(() => {
    party = dealt(["Ann", "Bo", "Cy", "Di", "Ed"])
    voters = party.write()
    party.vote(voters[0], [1])
    party.vote(voters[1], [2])
    wait(2m)
    party.carry_on(voters[0])
    expect party.tray() == [1, 2]
  })
}

test "a lone ballot never shakes the tray, even when everyone else is away" {
  play(() => {
    party = dealt(["Ann", "Bo", "Cy"])
    order = party.seated()
    _ = party.write()
    party.vote(order[1], [1])
    wait(2m)
    party.carry_on(order[1])
    expect party.tray().size == 20 and party.board("Ann").history[0].outcome is :set_aside

    _ = party.write()
    party.vote(order[0], [1])
    expect party.board("Ann").turn == 2
    party.vote(order[2], [2])
    expect party.tray() == [1, 2]
  })
}

fn awaited(party: Party) -> List<Text> {
  party.board("Ann").seats.filter(seat => seat.is_awaited).map(seat => copy seat.name)
}

test "at any size of table, a lone voter's ballot waits for one from those who are away" {
  set_time_limit(2m)
  players = friends[..each(3..=12)]
  play(() => {
    party = dealt(players)
    order = party.seated()
    party.play_without(order[2..])
    expect party.write() == [copy order[0]] + order[2..]
    party.vote(order[0], [1])
    expect party.board("Ann").turn == 2 and awaited(party) == order[2..]
    party.vote(order[order.size - 1], [2])
    expect party.tray() == [1, 2]
  })
}

test "someone who is away isn't waited for, to vote or to write, until they come back" {
  play(() => {
    party = dealt(["Ann", "Bo", "Cy", "Di"])
    order = party.seated()
    _ = party.write()
    for voter in order[2..] { party.vote(voter, terms.all_beads) }
    wait(2m)
    party.carry_on(order[0])
    expect writer(party) == order[2]

    _ = party.write()
    for voter in [order[0], order[3]] { party.vote(voter, terms.all_beads) }
    expect writer(party) == order[3]

    party.come_back(order[1])
    _ = party.write()
    for voter in [order[0], order[2]] { party.vote(voter, terms.all_beads) }
    expect party.board("Ann").turn == 3
  })
}

// ## Through the page

test "the way past a missing writer appears after two minutes, and they can come back"
    with test_tabs {
  play(() => {
    party = dealt(["Ann", "Bo", "Cy"])
    order = party.seated()
    dealt_at = Clock.now()
    tab = party.tab(order[2])
    wait(dealt_at + 110.5s - Clock.now())
    expect tab.is_visible("Waiting for {order[0]}.") and not tab.is_visible("Carry on without them")
    wait(15s)
    expect tab.is_visible("Their turn will be skipped.")
    tab.click("Carry on without them")
    expect tab.texts(css(".news")) == ["{order[0]}'s turn was skipped."]
    expect tab.texts(css(".seats .badge")) == ["Away", "Writing"]
    expect not tab.is_visible("Carry on without them")

    party.tab(order[0]).click("I'm back")
    expect becomes_true(2s, () => tab.texts(css(".seats .badge")) == ["Writing"])
  })
}

test "the page says what carrying on will do to a vote, and who is left out" with test_tabs {
  play(() => {
    party = dealt(["Ann", "Bo", "Cy", "Di"])
    voters = party.write()
    party.vote(voters[0], terms.all_beads)
    wait(3m)
    (tab, slow) = (party.tab(voters[0]), party.tab(voters[2]))
    expect tab.is_visible("Waiting for {voters[1]} and {voters[2]}.")
    expect tab.is_visible("This sieve will be set aside, since it has fewer than two ballots.")
    party.vote(voters[1], terms.all_beads)
    expect becomes_true(
      2s,
      () => tab.is_visible("The tray will be shaken with the 2 ballots that are in."),
    )

    // The slow voter's ballot is overtaken on its way.
    wait(1s)
    slow.set_network(:late_request(1s))
    slow.click("None of these fit")
    tab.click("Carry on without them")
    expect becomes_true(
      5s,
      () => slow.is_visible("That turn is over.") and slow.is_visible("I'm back"),
    )
  })
}

test "a sieve that's set aside is in the news and the history, and isn't a shake" with test_tabs {
  play(() => {
    party = dealt(["Ann", "Bo", "Cy", "Di"])
    order = party.seated()
    party.vote(party.write("round things")[0], [0])
    wait(2m)
    party.tab(order[0]).click("Carry on without them")

    tab = party.tab(order[1])
    expect tab.texts(css(".news"))
      == ["“round things” got fewer than two ballots, so nothing fell."]
    expect tab.texts(css(".history p"))
      == ["{order[0]}'s sieve got fewer than two ballots, so nothing fell."]
    expect tab.count(css(".held")) == 20
    expect tab.texts(css(".seats .badge")) == ["Writing", "Away", "Away"]
    expect tab.texts(css(".seats li:has(.warning) .name")) == order[2..]
    expect tab.is_visible("Your turn to write a sieve")
    expect tab.is_visible("Naming a rival's bead opens after 3 more shakes.")
  })
}

test "an away player whose ballot is needed isn't told that nobody is waiting" with test_tabs {
  play(() => {
    party = dealt(["Ann", "Bo", "Cy"])
    order = party.seated()
    wait(2m)
    party.carry_on(order[1])
    _ = party.write()
    expect not party.tab(order[0]).screen().contains("has stopped waiting")
  })
}

test "the notice for someone who is away agrees with whom the others are waiting for"
    with test_tabs {
  names: List<Text> = ["Ann", "Bo", "Cy", "Di"]
  (players, has_sieve) = (names[..each(3, 4)], each(false, true))
  play(() => {
    party = dealt(players)
    order = party.seated()
    wait(2m)
    party.carry_on(order[1])
    if has_sieve { _ = party.write() }
    (tab, is_awaited) = (party.tab(order[0]), party.board(order[1]).seats[0].is_awaited)
    expect tab.has_text(css(".alert"), "has stopped waiting") == not is_awaited
    expect tab.has_text(css(".alert"), "needs your move") == is_awaited
  })
}
