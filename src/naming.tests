import tasks
import test_tabs { BrowserTab, css }
import server/scenarios { becomes_true, move_clock, wait }
import ./game { Naming }
import ./party { Party, gather, gather_clients }
import ./rigging {
  FakeRigging, Rigging, banana, candle, dealt_in_order, ladder, play_with_loaded_dice,
  ready_to_name, rigged_deal, teapot, umbrella,
}
import ./ending
import ./waiting

with scenarios, Rigging = FakeRigging {}

// Each bead that has fallen or whose owner is shown, as in "umbrella: Bo".
fn revealed(party: Party) -> List<Text> {
  party.board("Ann").slots
    .filter(slot => slot.has_fallen or slot.owner is not none)
    .map(slot => "{slot.label}: {slot.owner else "nobody"}")
}

fn standing(party: Party) -> Text {
  board = party.board("Ann")
  match board.phase {
    :writing(writer) => "turn {board.turn} is {writer.name}'s"
    :won(winners) => "{winners.map(winner => copy winner.name).join(" and ")} won"
    else => "neither writing nor won"
  }
}

fn out(party: Party) -> List<Text> {
  party.board("Ann").seats.filter(seat => seat.is_out).map(seat => copy seat.name)
}

fn away(party: Party) -> List<Text> {
  party.board("Ann").seats.filter(seat => seat.is_away).map(seat => copy seat.name)
}

// It's turn 5 and Ann's, as usual, but `name` missed Di's sieve.
fn ready_without(name: Str) -> Party {
  party = dealt_in_order()
  for _ in 0..3 { party.sieve_out([]) }
  party.play_without([Text(name)])
  party
}

test "a right naming drops only that bead, and is a whole turn after which the namer goes again" {
  play_with_loaded_dice(() => {
    party = ready_to_name()
    party.ask_to_stop("Cy")
    wait(90s)
    naming = Server.naming.name_bead(party.id, 5, umbrella, party.id_of("Bo"))
    sent_at = Clock.now()
    party.client("Ann").send(naming)
    board = party.board("Cy")
    expect revealed(party) == ["umbrella: Bo"] and standing(party) == "turn 6 is Ann's"
    expect board.seats.all(seat => not seat.asks_to_stop)
    expect (sent_at + 2m).ms() <= board.patience_ends.ms() <= (Clock.now() + 2m).ms()
    expect board.history[0].number == 5 and board.history[0].writer == "Ann"
    expect board.history[0].outcome == :named(Naming {
      bead: umbrella,
      rival: party.id_of("Bo"),
      is_right: true,
      fallen: [umbrella],
    })

    expect party.refusal(() => party.client("Ann").send(naming)) == "That turn is over."

    voters = party.write()
    expect voters == ["Bo", "Cy", "Di"]
    for voter in voters { party.vote(voter, terms.all_beads) }
    expect party.tray().size == 19 and standing(party) == "turn 7 is Cy's"
  })
}

test "a wrong naming drops the namer's bead too, and the turn goes round the table" {
  bo_is_away = each(false, true)
  play_with_loaded_dice(() => {
    party = if bo_is_away { ready_without("Bo") } else { ready_to_name() }
    party.name_bead("Ann", candle, "Bo")
    expect revealed(party) == ["teapot: Ann", "candle: nobody"] and out(party) == ["Ann"]
    expect standing(party) == if bo_is_away { "turn 6 is Cy's" } else { "turn 6 is Bo's" }
    expect away(party).has("Bo") == bo_is_away
  })
}

test "naming your own bead is wrong, and it alone falls" {
  play_with_loaded_dice(() => {
    party = ready_to_name()
    party.name_bead("Ann", teapot, "Bo")
    expect revealed(party) == ["teapot: Ann"] and out(party) == ["Ann"] and party.tray().size == 19
    expect party.board("Bo").history[0].outcome is :named(naming) and not naming.is_right
    expect standing(party) == "turn 6 is Bo's"
  })
}

test "a wrong naming can put two out, and a winner by naming keeps their bead to show" {
  play_with_loaded_dice(() => {
    party = ready_to_name()
    party.name_bead("Ann", banana, "Bo")
    expect revealed(party) == ["teapot: Ann", "banana: Cy"] and out(party) == ["Ann", "Cy"]
    party.name_bead("Bo", ladder, "Di")
    expect standing(party) == "Bo won"
    expect revealed(party) == ["teapot: Ann", "banana: Cy", "ladder: Di"]
    party.client("Bo").send(Server.ending.show_bead(party.id))
    expect revealed(party).has("umbrella: Bo") and party.tray().has(umbrella)
  })
}

test "with three beads left, two right namings win, and a wrong one hands the rival the game" {
  is_right = each(true, false)
  play_with_loaded_dice(() => {
    party = ready_to_name(players: 3)
    for _ in 0..3 {
      for voter in party.write() { party.vote(voter, [teapot, umbrella, banana]) }
    }

    if is_right { party.name_bead("Ann", umbrella, "Bo") }
    party.name_bead("Ann", banana, if is_right { "Cy" } else { "Bo" })
    expect standing(party) == if is_right { "Ann won" } else { "Bo won" }
    expect party.tray() == [if is_right { teapot } else { umbrella }]
  })
}

test "naming opens after three shakes, which a skipped turn or a sieve set aside isn't" {
  play_with_loaded_dice(() => {
    party = dealt_in_order()
    expect party.refusal(() => party.name_bead("Ann", umbrella, "Bo"))
      == "Naming opens after 3 more shakes."
    for voter in party.write() {
      party.vote(voter, terms.all_beads.filter(bead => bead != candle))
    }

    party.play_without(["Bo"])
    _ = party.write()
    wait(2m)
    party.carry_on("Cy")
    for name in party.seated() { party.come_back(name) }
    for voter in party.write() { party.vote(voter, []) }
    expect party.board("Ann").history.map(turn => copy turn.outcome)
      == [:jammed, :set_aside, :skipped, :shaken([candle])]
    expect standing(party) == "turn 5 is Di's"

    expect party.refusal(() => party.name_bead("Di", umbrella, "Bo"))
      == "Naming opens after 1 more shake."
    expect party.board("Di").shakes_needed == 1
    party.sieve_out([])
    party.name_bead("Ann", umbrella, "Bo")
    expect standing(party) == "turn 7 is Ann's"
  })
}

test "a refused naming says why, and changes nothing" {
  play_with_loaded_dice(() => {
    party = ready_to_name()
    party.name_bead("Ann", umbrella, "Bo")
    (ann, strangers) = (party.client("Ann"), gather(["Mal"]))
    expect party.refusal(() => party.name_bead("Cy", teapot, "Ann"))
      == "It isn't your turn to name a bead."
    expect party.refusal(() => party.name_bead("Ann", umbrella, "Cy"))
      == "That bead isn't in the tray."
    expect party.refusal(() => party.name_bead("Ann", banana, "Bo"))
      == "That player is already out."
    expect party.refusal(() => party.name_bead("Ann", banana, "Ann"))
      == "You can't be your own rival."
    for rival_id in [strangers.id_of("Mal"), ""] {
      expect party.refusal(() => ann.send(Server.naming.name_bead(party.id, 6, banana, rival_id)))
        == "That player isn't in this game."
    }

    expect strangers.client("Mal")
        .send(Server.naming.name_bead(party.id, 6, banana, party.id_of("Cy"))) fails e
      and e.kind is :not_found

    _ = party.write()
    expect party.refusal(() => party.name_bead("Ann", banana, "Cy"))
      == "Your sieve has already gone round."
    expect party.refusal(() => party.name_bead("Cy", teapot, "Ann"))
      == "It isn't your turn to name a bead."
  })
}

test "nobody names a bead before the deal, or once the game is over" {
  play_with_loaded_dice(() => {
    party = ready_to_name()
    party.call_off()
    expect party.refusal(() => party.name_bead("Ann", umbrella, "Bo")) == "This game is over."
    expect gather(["Ed", "Flo"]).name_bead("Ed", umbrella, "Flo") fails e
      and e.message == "The beads haven't been dealt yet."
  })
}

test "a late naming stands, leaves its rival away, and starts the clock afresh" {
  play_with_loaded_dice(() => {
    party = ready_without("Bo")
    wait(3m)
    party.name_bead("Ann", umbrella, "Bo")
    expect out(party) == ["Bo"] and away(party) == ["Bo"] and standing(party) == "turn 6 is Ann's"
    wait(115s)
    expect party.refusal(() => party.carry_on("Cy")).contains("a little longer")
    wait(5s)
    party.carry_on("Cy")
  })
}

test "a naming brings an away namer back" {
  play_with_loaded_dice(() => {
    party = ready_to_name()
    party.sieve_out(["Di"])
    party.play_without(["Ann", "Bo", "Cy"])
    expect standing(party) == "turn 9 is Bo's"
    party.name_bead("Bo", banana, "Cy")
    expect away(party) == ["Ann", "Cy"] and standing(party) == "turn 10 is Bo's"
  })
}

test "a naming that arrives just after someone has carried on is refused" {
  play_with_loaded_dice(() => {
    party = ready_without("Bo")
    wait(2m)
    party.carry_on("Cy")
    naming = Server.naming.name_bead(party.id, 5, umbrella, party.id_of("Bo"))
    expect party.refusal(() => party.client("Ann").send(naming)) == "That turn is over."
    expect party.tray().size == 20
  })
}

test "of two namings and Carry on that race, just one ends the turn" {
  play_with_loaded_dice(() => {
    party = ready_to_name()
    (ann, cy) = (party.client("Ann"), party.client("Cy"))
    (bo_id, cy_id) = (party.id_of("Bo"), party.id_of("Cy"))
    move_clock(2m)
    simulate(only: [], () => {
      replies = tasks.map_index(3, i => match i {
        0 => ann.post_call(Server.naming.name_bead(party.id, 5, umbrella, bo_id))
        1 => ann.post_call(Server.naming.name_bead(party.id, 5, banana, cy_id))
        else => cy.post_call(Server.waiting.carry_on(party.id, 5))
      })

      were_late = replies.map(reply => reply.contains("That turn is over."))
      expect were_late.count(is_late => is_late) == 2 and party.board("Ann").turn == 6
      expect party.tray().has(umbrella) == were_late[0] and party.tray().has(banana) == were_late[1]
    })
  })
}

test "a naming counts once, even if the server crashes or its disk fails" {
  play_with_loaded_dice(() => {
    party = ready_to_name()
    naming = Server.naming.name_bead(party.id, 5, umbrella, party.id_of("Bo"))
    same_call = party.client("Ann").with_header("idempotency-key", "naming")
    _ = simulate(() => same_call.post_call(naming))
    same_call.send(naming)
    expect revealed(party) == ["umbrella: Bo"] and standing(party) == "turn 6 is Ann's"
  })
}

// ## Through the page

test "the whole table is told of a right naming, in the news, the tray and the history"
    with test_tabs {
  play_with_loaded_dice(() => {
    party = ready_to_name()
    tabs = party.seated().map(name => party.tab(name))
    party.name_bead("Ann", umbrella, "Bo")
    for tab in tabs {
      expect becomes_true(2s, () => tab.texts(css(".news .stamp")) == ["Right!"])
      expect tab.texts(css(".news p"))
        == ["Ann named “umbrella” as Bo's.", "“umbrella” fell, and was Bo's!", "Ann goes again."]
      expect tab.texts(css(".named .tag")) == ["umbrella"] and tab.count(css(".dropping")) == 1
      expect tab.texts(css(".history h3"))[0] == "Ann named “umbrella” as Bo's"
      expect tab.texts(css(".history p"))[0] == "Ann was right, and 1 bead fell."
      expect tab.texts(css(".chip .words")) == ["umbrella · Bo's"]
    }
  })
}

test "a wrong naming says what it cost, and stays in the history when the next one wins"
    with test_tabs {
  play_with_loaded_dice(() => {
    party = ready_to_name()
    party.name_bead("Ann", candle, "Di")
    tab = party.tab("Cy")
    expect tab.texts(css(".news .stamp")) == ["Wrong!"] and tab.count(css(".dropping")) == 2
    expect tab.texts(css(".news p")) == [
      "Ann named “candle” as Di's.",
      "“candle” fell, and was nobody's.",
      "“teapot” fell, and was Ann's!",
    ]

    party.name_bead("Bo", banana, "Cy")
    party.name_bead("Bo", ladder, "Di")
    expect becomes_true(2s, () => tab.texts(css("h1")) == ["Bo wins!"])
    expect tab.texts(css(".news p"))
      == ["Bo named “ladder” as Di's.", "“ladder” fell, and was Di's!"]
    expect tab.texts(css(".history p"))[2] == "Ann was wrong, and 2 beads fell."
    expect tab.texts(css(".chip .words"))
      == ["ladder · Di's", "banana · Cy's", "candle · nobody's", "teapot · Ann's"]
    expect tab.texts(css(".named .tag")) == ["ladder"] and tab.count(css(".dropping")) == 1
  })
}

fn pick(tab: BrowserTab, label: Str, whose: Str) {
  tab.click("Name a bead")
  tab.click(label)
  tab.type("Whose is it?", whose)
  tab.click("Name this bead…")
}

test "the writer alone sees how many shakes are needed, and is then offered naming" with test_tabs {
  play_with_loaded_dice(() => {
    party = dealt_in_order()
    tabs = party.seated().map(name => party.tab(name))
    for writer, needed in ["3 more shakes", "2 more shakes", "1 more shake"] {
      expect tabs[writer].texts(css(".offer")) == ["Naming a rival's bead opens after {needed}."]
      expect tabs.count(tab => tab.count(css(".offer")) > 0) == 1
      party.sieve_out([])
      wait(2s)
    }

    expect tabs.map(tab => tab.is_visible("Name a bead")) == [false, false, false, true]
    expect tabs[3].texts(css("main button.primary")) == ["Send it round"]
    tabs[3].click("How to play")
    expect tabs[3].screen().contains("Or name a rival's bead.")
    _ = party.write()
    expect becomes_true(2s, () => not tabs[3].is_visible("Name a bead"))
  })
}

test "the writer picks a bead and a rival, is told the price, and can think again" with test_tabs {
  play_with_loaded_dice(() => {
    party = ready_without("Cy")
    tab = party.tab("Ann")
    tab.type("Your sieve", "things that")
    pick(tab, "candle", "Di's")
    expect tab.is_visible("Name “candle” as Di's?")
    expect tab.has_text(css("dialog"), "If you're wrong, your own bead falls too, and you're out.")
    tab.click("Think again")
    tab.click("Cancel")
    expect party.tray().size == 20 and tab.count(css(".tray input")) == 0
    expect tab.value("Your sieve") == "things that"

    pick(tab, "umbrella", "Bo's")
    tab.click("Name it")
    expect revealed(party) == ["umbrella: Bo"] and tab.texts(css(".news .stamp")) == ["Right!"]
    expect tab.texts(css("h1")) == ["Your turn to write a sieve"]

    // The next turn starts afresh, without the bead or the rival that's gone. Cy is only away.
    tab.click("Name a bead")
    expect tab.count(css(".tray input")) == 19 and tab.count(css(":checked:not(option)")) == 0
    expect tab.texts(css("option")) == ["Whose?", "Cy's", "Di's"]
    expect tab.is_disabled("Name this bead…")
  })
}

// All that a neighbor could see of Ann's screen, as she picks the teapot and is asked to confirm.
fn overlooked(party: Party) -> List<Text> {
  tab = party.tab("Ann")
  var seen = List<Text>()
  for step in ["Name a bead", "teapot", "Name this bead…"] {
    tab.click(step)
    if step == "teapot" { tab.type("Whose is it?", "Bo's") }
    seen.push(tab.screen().replace(party.id, ""))
    seen.push(tab.attribute(css(".tray li:first-child > *"), "class") else "")
  }

  seen
}

test "picking your own bead looks just like picking another, unless you peek" with test_tabs {
  play_with_loaded_dice(() => {
    own = ready_to_name()
    other = gather_clients(own.clients)
    _ = rigged_deal(other, [candle, umbrella, banana, ladder])
    for _ in 0..4 { other.sieve_out([]) }
    wait(1s)
    expect overlooked(own) == overlooked(other)

    tab = own.tab("Ann")
    tab.click("Name a bead")
    expect tab.count(css(".mine")) == 0
    tab.click("Peek")
    expect tab.texts(css(".mine .tag")) == ["teapot"]
  })
}

test "a bead can be named by keyboard alone" with test_tabs {
  play_with_loaded_dice(() => {
    party = ready_to_name()
    tab = party.tab("Ann")
    tab.press_in("Name a bead", "enter")
    for key in ["tab", "right", "tab"] { tab.press(key) }
    expect tab.is_checked("umbrella") and tab.is_focused("Whose is it?")
    for key in ["down", "tab", "enter"] { tab.press(key) }
    expect tab.is_visible("Name “umbrella” as Bo's?")
    tab.press("escape")
    expect party.tray().size == 20 and tab.is_focused("Name this bead…")
    tab.press("enter")
    tab.press_in("Name it", "enter")
    expect revealed(party) == ["umbrella: Bo"] and tab.is_focused(css(".news"))
  })
}

test "a naming from the page counts once, whatever the network does" with test_tabs {
  play_with_loaded_dice(() => {
    party = ready_to_name()
    tab = party.tab("Ann")
    pick(tab, "umbrella", "Bo's")
    tab.set_network(each(:lost_request(1), :lost_reply(1), :repeat(5s)))
    tab.click("Name it")
    wait(45s)
    expect revealed(party) == ["umbrella: Bo"] and tab.is_visible("Friday night · Turn 6")
    expect not tab.is_visible("That turn is over.")
  })
}

test "a question that's left open doesn't name a bead on a later turn" with test_tabs {
  play_with_loaded_dice(() => {
    party = ready_to_name()
    tab = party.tab("Ann")
    pick(tab, "candle", "Cy's")
    party.name_bead("Ann", umbrella, "Bo")
    wait(2s)
    if tab.is_visible("Name it") { tab.click("Name it") }
    expect revealed(party) == ["umbrella: Bo"] and standing(party) == "turn 6 is Ann's"
  })
}

test "on a phone, the whole tray comes into view to pick from, and the scores show every column"
    with test_tabs {
  play_with_loaded_dice(() => {
    party = ready_to_name(players: 3)
    party.name_bead("Ann", umbrella, "Bo")
    tab = party.tab("Ann")
    tab.resize(360, 720)
    tab.click("Name a bead")
    (tray, bar) = (tab.bounding_box(css(".tray")), tab.bounding_box(css(".bar")))
    expect 0.0 < tray.y and tray.y + tray.height <= bar.y and bar.y + bar.height <= 720.5
    tab.click("banana")
    tab.type("Whose is it?", "Cy's")
    expect not tab.overflows_horizontally(css("html"))
    for button in ["Name this bead…", "Name it"] { tab.click(button) }
    (header, news) = (tab.bounding_box(css(".shell > header")), tab.bounding_box(css(".news")))
    expect header.y + header.height <= tab.bounding_box(css("h1")).y
      and news.y + news.height <= 720.0

    tab.click(css(".brand"))
    column = tab.bounding_box(css("th:last-child"))
    expect tab.has_text(css("th:nth-last-child(2)"), "Right namings")
    expect tab.has_text(css("th:last-child"), "Right guesses") and column.x + column.width <= 360.0
  })
}
