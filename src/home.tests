import test_tabs { css, open_tab }
import server/scenarios { becomes_true, move_clock }
import ./account { sign_up_by_form, signed_up }
import ./main { play }
import ./party { Party, dealt, gather, gather_clients, things, usual_setup }
import ./rigging {
  FakeRigging, Rigging, banana, candle, dealt_in_order, ladder, play_with_loaded_dice,
  ready_to_name, teapot, umbrella, won_by_ann,
}
import ./ending
import ./deal
import ./lobby

with scenarios, test_tabs, Rigging = FakeRigging {}

// Gathers these players of a game that's over for the next one, and deals.
fn rematch(party: Party, names: [Text]) -> Party {
  ids = names.map(name => party.client(name).send(Server.ending.play_again(party.id, things)))
  party.client(names[0]).send(Server.deal.start(ids[0]))
  Party { id: ids[0], clients: party.clients.filter((name, _) => names.has(name)) }
}

test "a newcomer has no games, and a sign-out clears every tab" {
  play(() => {
    _ = gather(["Bo"])
    tab = open_tab("/")
    sign_up_by_form(tab, "Ann")
    expect tab.count(css(".game")) == 0 and tab.is_visible("How to play")
    open_tab("/account").click("Sign out")
    expect tab.is_visible("Sign in") and not tab.is_visible("Your games")
  })
}

test "a game's card says whose move it is, and how many beads are left" {
  play(() => {
    party = dealt(["Ann", "Bo", "Cy"])
    order = party.seated()
    (first, second) = (party.client(order[0]).open_tab("/"), party.client(order[1]).open_tab("/"))
    status = css(".game .badge")
    expect first.texts(status) == ["Your turn to write"]
    expect second.texts(status) == ["Waiting for {order[0]}"]

    _ = party.write()
    expect becomes_true(2s, () => second.texts(status) == ["Your turn to vote"])
    party.vote(order[1], party.all_but([order[2]]))
    expect becomes_true(2s, () => second.texts(status) == ["Waiting for {order[2]}"])
    party.vote(order[2], [])
    expect becomes_true(2s, () => second.texts(status) == ["Your turn to write"])
    expect second.has_text(css(".game"), "19 beads in the tray")
      and second.count(css(".glass")) == 19
  })
}

test "a game that's waiting for you comes before a newer one that isn't" {
  play(() => {
    party = dealt(["Ann", "Bo", "Cy"])
    writer = party.client(party.seated()[0])
    _ = writer.send(Server.lobby.host(usual_setup()))
    expect writer.open_tab("/").texts(css(".game .badge"))
      == ["Your turn to write", "Gathering players"]
  })
}

test "the scores count shared wins, but not games that were called off or that you weren't in" {
  play(() => {
    first = dealt(["Ann", "Bo", "Cy", "Di"])
    first.sieve_out(["Ann", "Cy", "Di"])
    second = rematch(first, ["Ann", "Bo", "Cy"])
    second.sieve_out(["Ann"])
    second.sieve_out(["Bo", "Cy"])
    third = rematch(second, ["Ann", "Bo", "Cy"])
    third.call_off()

    ann = first.client("Ann").open_tab("/")
    expect ann.texts(css("td")).join(" ") == "Bo 2 2 0 0 Cy 2 1 0 0 Di 1 0 0 0 Ann 2 0 0 0"
    results = ann.texts(css(".finished .badge"))
    expect results.size == 3 and results[0] == "Called off" and results[2] == "Bo won"
    expect first.client("Di").open_tab("/").texts(css("td")).join(" ")
      == "Bo 1 1 0 0 Ann 1 0 0 0 Cy 1 0 0 0 Di 1 0 0 0"
  })
}

// A player's scores, with each row's name, games, wins, right namings and right guesses.
fn score_rows(party: Party, name: Str = "Ann") -> List<Text> {
  party.client(name).open_tab("/").texts(css("td")).chunks(5).map(row => row.join(" "))
}

test "the scores count a right naming, and not a wrong one" {
  play_with_loaded_dice(() => {
    party = ready_to_name()
    party.name_bead("Ann", banana, "Bo")
    party.name_bead("Bo", ladder, "Di")
    expect score_rows(party) == ["Bo 1 1 1 0", "Ann 1 0 0 0", "Cy 1 0 0 0", "Di 1 0 0 0"]
  })
}

test "a win by two namings scores both, and a win by a rival's mistake scores none" {
  is_right = each(true, false)
  play_with_loaded_dice(() => {
    party = ready_to_name(players: 3)
    if is_right { party.name_bead("Ann", umbrella, "Bo") }
    party.name_bead("Ann", banana, if is_right { "Cy" } else { "Bo" })
    expect score_rows(party)
      == if is_right {
        ["Ann 1 1 2 0", "Bo 1 0 0 0", "Cy 1 0 0 0"]
      } else {
        ["Bo 1 1 0 0", "Ann 1 0 0 0", "Cy 1 0 0 0"]
      }
  })
}

test "the scores leave out a naming in a game that's still going, or was called off" {
  play_with_loaded_dice(() => {
    party = ready_to_name()
    party.name_bead("Ann", umbrella, "Bo")
    expect party.client("Ann").send(Server.home.scores()).is_empty()
    party.call_off()
    expect party.client("Ann").send(Server.home.scores()).is_empty()
  })
}

test "right namings add up over games, and don't change the order of the scores" {
  play_with_loaded_dice(() => {
    first = ready_to_name()
    first.sieve_out([])
    first.sieve_out([])
    first.name_bead("Cy", ladder, "Di")
    first.sieve_out(["Ann", "Cy"])
    expect score_rows(first) == ["Bo 1 1 0 0", "Ann 1 0 0 0", "Cy 1 0 1 0", "Di 1 0 0 0"]

    // Cy names Ann's bead in two more games, and the first of them is called off.
    var party = first
    for is_won in [false, true] {
      party = rematch(party, ["Ann", "Bo", "Cy"])
      for _ in 0..3 + (party.seated().find("Cy") else never) { party.sieve_out([]) }
      party.name_bead("Cy", party.bead("Ann"), "Ann")
      if is_won { party.sieve_out(["Cy"]) } else { party.call_off() }
    }

    expect score_rows(party) == ["Bo 2 2 0 0", "Di 1 0 0 0", "Ann 2 0 0 0", "Cy 2 0 2 0"]
  })
}

test "right guesses are scored once the bead is shown, and don't change the order" {
  play_with_loaded_dice(() => {
    party = won_by_ann()
    for name in ["Bo", "Di"] { party.guess(name, teapot) }
    party.guess("Cy", candle)
    for name in ["Ann", "Bo"] {
      expect score_rows(party, name: name)
        == ["Ann 1 1 0 0", "Bo 1 0 0 0", "Cy 1 0 0 0", "Di 1 0 0 0"]
    }

    party.show_bead("Ann")
    expect score_rows(party) == ["Ann 1 1 0 0", "Bo 1 0 0 1", "Cy 1 0 0 0", "Di 1 0 0 1"]
  })
}

test "a guess that comes after the bead is shown isn't scored" {
  play_with_loaded_dice(() => {
    party = won_by_ann()
    party.show_bead("Ann")
    expect party.guess("Di", teapot) fails _
    expect score_rows(party) == ["Ann 1 1 0 0", "Bo 1 0 0 0", "Cy 1 0 0 0", "Di 1 0 0 0"]
  })
}

test "a player who was away guesses a day later, after the rematch is dealt, and scores" {
  play_with_loaded_dice(() => {
    first = dealt_in_order()
    _ = first.write()
    for voter in ["Bo", "Cy"] { first.vote(voter, first.all_but(["Bo", "Cy", "Di"])) }
    move_clock(2m)
    first.carry_on("Ann")
    expect first.board("Di").seats[3].is_away
    second = rematch(first, ["Ann", "Bo", "Cy", "Di"])
    listings = first.client("Di").send(Server.home.games())

    move_clock(24h)
    tab = first.client("Di").open_tab("/")
    for target in [css(".finished a"), css("[aria-label=teapot]")] { tab.click(target) }
    tab.click("Confirm my guess")
    first.show_bead("Ann")
    expect score_rows(first) == ["Ann 1 1 0 0", "Bo 1 0 0 0", "Cy 1 0 0 0", "Di 1 0 0 1"]
    expect second.board("Di").seats.all(seat => seat.guess is none)

    // These have each game's winner and its finishing time.
    expect first.client("Di").send(Server.home.games()) == listings
  })
}

test "right guesses add up over just the games that you were in" {
  play_with_loaded_dice(() => {
    first = won_by_ann()
    first.guess("Bo", teapot)
    first.show_bead("Ann")

    var clients = first.clients.filter((name, _) => name == "Ann" or name == "Bo")
    clients["Eve"] = signed_up("Eve")
    second = gather_clients(clients)
    second.deal()
    second.sieve_out(["Ann", "Eve"])
    second.guess("Ann", second.bead("Bo"))
    second.show_bead("Bo")
    expect score_rows(first)
      == ["Ann 2 1 0 1", "Bo 2 1 0 1", "Cy 1 0 0 0", "Di 1 0 0 0", "Eve 1 0 0 0"]
    expect score_rows(first, name: "Cy")
      == ["Ann 1 1 0 0", "Bo 1 0 0 1", "Cy 1 0 0 0", "Di 1 0 0 0"]

    third = rematch(second, ["Ann", "Bo", "Eve"])
    third.sieve_out(["Ann", "Bo"])
    third.guess("Ann", third.bead("Eve"))
    third.show_bead("Eve")
    expect score_rows(first).has("Ann 3 1 0 2")
  })
}

test "all five columns of the scores fit on a small phone, even beside the longest name" {
  play(() => {
    party = dealt(["Ann", "Bo", "Maximiliana Wolfgang"])
    party.sieve_out(["Ann", "Bo"])
    tab = party.client("Ann").open_tab("/")
    width = each(320, 360, 700, 800, 1200)
    tab.resize(width, 640)
    expect tab.texts(css("th")) == ["Player", "Played", "Won", "Right namings", "Right guesses"]
    (room, column) = (tab.bounding_box(css(".scores")), tab.bounding_box(css("th:last-child")))
    expect column.x + column.width <= room.x + room.width + 0.5
    expect not tab.overflows_horizontally(css("html"))
  })
}

test "finished games beyond the latest five are a press away" {
  play(() => {
    var party = dealt(["Ann", "Bo", "Cy"])
    for _ in 0..6 {
      party.call_off()
      party = rematch(party, ["Ann", "Bo", "Cy"])
    }

    tab = party.client("Ann").open_tab("/")
    expect tab.count(css(".finished > li")) == 5 and tab.is_visible("Nobody has won yet.")
    tab.click("Show older games")
    expect tab.count(css(".finished > li")) == 6 and not tab.is_visible("Show older games")
  })
}
