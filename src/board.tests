// What the game's screen shows, read back and compared with answers that were worked out by hand.
import test_tabs { css }
import server/scenarios { becomes_true, wait }
import ./main { play }
import ./party { Party, dealt, gather, things }

with scenarios, test_tabs

test "three voters tick on their screens, and the tray keeps what two of them ticked" {
  play(() => {
    party = dealt(["Ann", "Bo", "Cy", "Di"])
    tabs = party.write().map(voter => party.tab(voter))
    for label in ["teapot", "banana", "egg", "key"] { tabs[0].click(label) }
    for label in ["teapot", "banana", "kite"] { tabs[1].click(label) }
    for label in ["teapot", "egg", "sock"] { tabs[2].click(label) }
    for tab in tabs { tab.click("Hand in my ballot") }

    expect becomes_true(2s, () => tabs[0].texts(css(".held .tag")) == ["teapot", "banana", "egg"])
    expect tabs[0].count(css(".fallen")) == 17 and tabs[0].count(css(".chip")) == 17
    expect tabs[0].has_text(css(".news"), "“round things” shook out 17 beads.")
  })
}

test "a fallen bead's owner is named and is out, and the next ballot leaves it off" {
  play(() => {
    party = dealt(["Ann", "Bo", "Cy", "Di"])
    order = party.seated()
    (tab, label) = (party.tab(order[3]), things[party.bead(order[1])])
    party.sieve_out([order[1]])
    expect becomes_true(2s, () => tab.texts(css(".fallen .tag")) == [Text(label)])
    expect tab.texts(css(".owner")) == ["{order[1]}'s"]
    expect tab.texts(css(".news strong")) == ["“{label}” was {order[1]}'s!"]
    expect tab.texts(css(".seats .out .name")) == [copy order[1]]
    expect tab.texts(css("h1")) == ["{order[2]} is thinking of a sieve…"]
    expect party.tab(order[1]).has_text(css(".secret"), "You're out, but you still vote.")

    _ = party.write()
    expect becomes_true(2s, () => tab.is_visible("0 of 19 ticked"))
    expect tab.count(css(".tray input")) == 19
  })
}

test "the history tells a sieve that held everything from one that would have emptied the tray" {
  play(() => {
    party = dealt(["Ann", "Bo", "Cy"])
    order = party.seated()
    party.sieve_out([], "things that exist")
    for voter in party.write("things that sing") { party.vote(voter, []) }
    party.sieve_out([order[0]], "heavy things")

    tab = party.tab("Ann")
    expect tab.texts(css(".history h3"))
      == ["“heavy things”", "“things that sing”", "“things that exist”"]
    expect tab.texts(css(".history p")) == [
      "{order[2]}'s sieve shook out 1 bead.",
      "{order[1]}'s sieve would have emptied the tray, so nothing fell.",
      "{order[0]}'s sieve held every bead.",
    ]
    expect tab.texts(css(".history .number")) == ["3", "2", "1"]
    expect tab.is_visible("Friday night · Turn 4")
    expect tab.texts(css(".chip .words")) == ["{things[party.bead(order[0])]} · {order[0]}'s"]
  })
}

test "everyone sees who won, but not which bead was theirs" {
  play(() => {
    party = dealt(["Ann", "Bo", "Cy"])
    party.sieve_out(["Ann", "Cy"])
    ann = party.tab("Ann")
    expect ann.texts(css("h1")) == ["Bo wins!"] and party.tab("Bo").texts(css("h1")) == ["You win!"]
    expect ann.texts(css(".seats li:has(.badge) .name")) == ["Bo"] and ann.is_visible("Winner")
    expect ann.texts(css(".owner")).sorted() == ["Ann's", "Cy's"]
  })
}

test "owners who fall last together are shown sharing the win" {
  play(() => {
    party = dealt(["Ann", "Bo", "Cy"])
    order = party.seated()
    party.sieve_out([order[1]])
    party.sieve_out([order[0], order[2]])
    expect party.tab("Ann").texts(css("h1")) == ["{order[0]} and {order[2]} share the win!"]

    // Their beads have fallen, so they have none to show.
    tab = party.tab(order[0])
    expect tab.is_visible("The last owners all fell through the same sieve.")
    expect not tab.is_visible("Show my bead")
  })
}

test "each sieve is put down to its own writer" {
  play(() => {
    party = dealt(["Ann", "Bo", "Cy"])
    order = party.seated()
    for turn in 0..2 {
      voters = party.write()
      expect party.tab(order[2]).has_text(css(".headline"), "That's {order[turn]}'s sieve.")
      expect party.tab(order[turn]).has_text(css(".headline"), "That's your sieve.")
      for voter in voters { party.vote(voter, terms.all_beads) }
    }
  })
}

test "a tab's title says when it's your turn, even while it's hidden" {
  play(() => {
    party = dealt(["Ann", "Bo", "Cy"])
    tab = party.tab(party.seated()[1])
    expect tab.title() == "Friday night"
    tab.hide()
    _ = party.write()
    expect becomes_true(15s, () => tab.title() == "Your turn · Friday night")
  })
}

test "a tab that was hidden in the lobby tells the first writer that it's their turn" {
  play(() => {
    party = gather(["Ann", "Bo", "Cy"])
    tabs = Map.of(party.seated(), name => (copy name, party.tab(name)))
    for _, tab in tabs { tab.hide() }
    party.deal()
    writer = copy party.seated()[0]
    expect becomes_true(15s, () => tabs[writer].title() == "Your turn · Friday night")
  })
}

fn take_step(party: Party) {
  board = party.board("Ann")
  match board.phase {
    :gathering => party.deal()
    :writing(_) => _ = party.write()
    else => {
      voter = board.seats.first_where(seat => seat.is_awaited) else never
      party.vote(voter.name, party.all_but(["Ann", "Cy"]))
    }
  }
}

test "whenever a tab was hidden, its title says whether the game is waiting for its player" {
  set_time_limit(2m)

  // The steps are the deal, a sieve, and the two ballots that end the game.
  hidden_from = each(0..4)
  play(() => {
    party = gather(["Ann", "Bo", "Cy"])
    tabs = Map.of(party.seated(), name => (copy name, party.tab(name)))
    for _ in 0..hidden_from { take_step(party) }
    for _, tab in tabs { tab.hide() }
    for _ in hidden_from..4 {
      take_step(party)
      wait(11s)
      for seat in party.board("Ann").seats {
        expect tabs[seat.name].title().starts_with("Your turn") == seat.is_awaited
      }
    }
  })
}
