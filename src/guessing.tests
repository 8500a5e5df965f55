import calls { Edit }
import tasks
import test_tabs { BrowserTab, css }
import server/scenarios { becomes_true, kill, start, wait }
import ../share/terms { Label, Setup }
import ./account { signed_up }
import ./party { Party, gather, things, usual_setup }
import ./rigging {
  FakeRigging, Rigging, banana, candle, dealt_in_order, play_with_loaded_dice, ready_to_name,
  rigged_deal, sock, teapot, umbrella, won_by_ann,
}
import ./ending
import ./lobby

with scenarios, Rigging = FakeRigging {}

// The guesses on each player's board, which have to be the same, as in "Bo: candle, wrong".
fn guesses(party: Party) -> List<Text> {
  seen = party.seated().map(name => {
    board = party.board(name)
    board.seats.filter_map(seat => seat.guess.map(made => {
      mark = made.is_right.map(is_right => if is_right { ", right" } else { ", wrong" })
      "{seat.name}: {board.slots[made.bead].label}{mark else ""}"
    }))
  })

  expect seen.all(listed => listed == seen[0])
  seen[0]
}

fn offered(party: Party) -> List<Text> {
  party.seated().filter(name => party.board(name).may_guess)
}

const too_late = "The winner has shown their bead, so it's too late to guess."
const final = "You've already guessed, and a guess is final."

test "guesses may share a bead, and are only marked once the winner shows theirs" {
  play_with_loaded_dice(() => {
    party = won_by_ann()
    expect offered(party) == ["Bo", "Cy", "Di"]
    for name in ["Di", "Bo"] { party.guess(name, teapot) }
    party.guess("Cy", candle)
    expect guesses(party) == ["Bo: teapot", "Cy: candle", "Di: teapot"] and offered(party) == []
    party.show_bead("Ann")
    expect guesses(party) == ["Bo: teapot, right", "Cy: candle, wrong", "Di: teapot, right"]
  })
}

test "a refused guess says why, and changes nothing" {
  play_with_loaded_dice(() => {
    party = won_by_ann()
    party.guess("Bo", candle)
    for bead in [sock, candle] { expect party.refusal(() => party.guess("Bo", bead)) == final }
    expect party.refusal(() => party.guess("Ann", teapot))
      == "You won, so it's for the others to guess."
    expect signed_up("Eve").send(Server.guessing.guess(party.id, teapot)) fails e
      and e.kind is :not_found
      and e.message == "You aren't in this game, or it has been deleted."
    expect party.refusal(() => party.guess("Cy", umbrella)) == "That bead has fallen."
    party.guess("Cy", sock)
    expect guesses(party) == ["Bo: candle", "Cy: sock"] and offered(party) == ["Di"]

    party.show_bead("Ann")
    expect party.refusal(() => party.guess("Di", teapot)) == too_late and offered(party) == []
  })
}

type Unwon = in_the_lobby | bo_is_out | being_voted_on | shared_win | called_off

test "no guess is offered or taken unless the game has one winner" with test_tabs {
  unwon = each(Unwon.all)
  play_with_loaded_dice(() => {
    party = if unwon is :in_the_lobby { gather(["Ann", "Bo", "Cy"]) } else { dealt_in_order() }
    if unwon is not :in_the_lobby { party.sieve_out(["Bo"]) }
    match unwon {
      :in_the_lobby | :bo_is_out => {}
      :being_voted_on => _ = party.write()
      :shared_win => {
        party.sieve_out(["Cy"])
        party.sieve_out(["Ann", "Di"])
      }
      :called_off => party.call_off()
    }

    expect offered(party) == []
    tab = party.tab("Bo")
    expect not is_offered(tab) and tab.count(css(".guesses")) == 0
    for name in party.seated() {
      expect party.refusal(() => party.guess(name, candle)) == match unwon {
        :shared_win => "The win was shared, so there's no bead to guess."
        :called_off => "The game was called off, so there's no bead to guess."
        else => "Guessing opens once someone has won."
      }
    }
  })
}

test "a win by naming takes guesses too" {
  play_with_loaded_dice(() => {
    party = ready_to_name(players: 3)
    party.name_bead("Ann", banana, "Bo")
    expect offered(party) == ["Ann", "Cy"]
    party.guess("Ann", umbrella)
    party.show_bead("Bo")
    expect guesses(party) == ["Ann: umbrella, right"]
  })
}

test "of two guesses and the showing of the bead that race, at most one guess is taken" {
  play_with_loaded_dice(() => {
    party = won_by_ann()
    simulate(only: [], () => {
      replies = tasks.map_index(3, i => match i {
        0 => party.client("Bo").post_call(Server.guessing.guess(party.id, teapot))
        1 => party.client("Bo").post_call(Server.guessing.guess(party.id, candle))
        else => party.client("Ann").post_call(Server.ending.show_bead(party.id))
      })

      expect replies[2].status() == 200
      expect match (replies[0].status(), replies[1].status()) {
        (200, 400) => guesses(party) == ["Bo: teapot, right"]
        (400, 200) => guesses(party) == ["Bo: candle, wrong"]
        _ => guesses(party) == [] and replies[..2].all(reply => reply.contains(too_late))
      }
    })
  })
}

test "friends who all guess at once lose none of their guesses" {
  play_with_loaded_dice(() => {
    (party, names) = (won_by_ann(), ["Bo", "Cy", "Di"])
    simulate(only: [], () => {
      _ = tasks.map_index(3, i => party.guess(names[i], [sock, teapot, candle][i]))
      expect guesses(party) == ["Bo: sock", "Cy: teapot", "Di: candle"]
    })
  })
}

test "a guess counts once, even if the server crashes or its disk fails" {
  play_with_loaded_dice(() => {
    party = won_by_ann()
    guessing = Server.guessing.guess(party.id, candle)
    same_call = party.client("Bo").with_header("idempotency-key", "guess")
    _ = simulate(() => same_call.post_call(guessing))
    same_call.send(guessing)
    expect guesses(party) == ["Bo: candle"]
  })
}

// ## Through the page

fn listed(tab: BrowserTab) -> List<Text> { tab.texts(css(".guesses p")) }

fn marks(tab: BrowserTab) -> List<Text> { tab.texts(css(".guesses .badge")) }

// The words, the beads to pick from and the button have to agree.
fn is_offered(tab: BrowserTab) -> Bool {
  has_button = tab.is_visible("Confirm my guess")
  expect tab.screen().contains("Make your guesses.") == has_button
  expect (tab.count(css(".tray [type=radio]")) > 0) == has_button
  has_button
}

fn guess_on(tab: BrowserTab, label: Str) {
  tab.click(label)
  tab.click("Confirm my guess")
}

test "everyone sees each guess as it's made, in the order of play, and after a restart"
    with test_tabs {
  set_time_limit(2m)
  play_with_loaded_dice(() => {
    party = won_by_ann()
    tabs = party.seated().map(name => party.tab(name))
    expect tabs.all(
      tab => listed(tab) == ["Bo hasn't guessed.", "Cy hasn't guessed.", "Di hasn't guessed."]
    )
    expect tabs.map(tab => is_offered(tab)) == [false, true, true, true]
    expect tabs[2].count(css(".tray input")) == 17 and tabs[2].is_disabled("Confirm my guess")

    guess_on(tabs[2], "sock")
    first: List<Text> = ["Cy guessed “sock”.", "Bo hasn't guessed.", "Di hasn't guessed."]
    expect becomes_true(2s, () => tabs.all(tab => listed(tab) == first))
    guess_on(tabs[1], "candle")
    both: List<Text> = ["Bo guessed “candle”.", "Cy guessed “sock”.", "Di hasn't guessed."]
    expect becomes_true(2s, () => tabs.all(tab => listed(tab) == both))
    expect tabs.map(tab => is_offered(tab)) == [false, false, false, true]

    kill()
    start([])
    for tab in tabs { tab.reload() }
    expect tabs.all(tab => listed(tab) == both and marks(tab) == [])
    expect tabs.map(tab => is_offered(tab)) == [false, false, false, true]
  })
}

test "when the winner shows their bead, everyone reads who was right" with test_tabs {
  set_time_limit(2m)
  play_with_loaded_dice(() => {
    party = won_by_ann()
    tabs = party.seated().map(name => party.tab(name))
    for seat, label in ["teapot", "candle", "teapot"] { guess_on(tabs[seat + 1], label) }
    wait(2s)
    expect tabs.all(tab => marks(tab) == [])
    tabs[0].click("Show my bead")
    for tab in tabs {
      expect becomes_true(2s, () => tab.is_visible("It was “teapot” all along."))
      expect listed(tab) == ["Bo guessed “teapot”.", "Cy guessed “candle”.", "Di guessed “teapot”."]
      expect marks(tab) == ["Right", "Wrong", "Right"]
    }
  })
}

test "the winner can still show their bead after starting a rematch, and only once" with test_tabs {
  play_with_loaded_dice(() => {
    party = won_by_ann()
    (ann, bo) = (party.tab("Ann"), party.tab("Bo"))
    expect ann.is_visible("Let them guess which bead is yours.")
    guess_on(bo, "candle")
    expect bo.is_visible("Your guess is in. You'll see if it's right when Ann shows their bead.")

    ann.click("Play again")
    ann.back()
    expect ann.is_visible("Show my bead") and ann.is_visible("Go to your rematch")
    expect becomes_true(2s, () => bo.is_visible("Join Ann's rematch"))
    ann.click("Show my bead")
    expect ann.is_visible("It was “teapot” all along.") and not ann.is_visible("Show my bead")
  })
}

test "another's guess leaves a pick and the tray where they were, and a pick can be changed"
    with test_tabs {
  play_with_loaded_dice(() => {
    party = won_by_ann()
    tab = party.tab("Di")
    tab.resize(each(360, 1200), 720)
    wait(4s)
    tab.click("teapot")
    tray = tab.bounding_box(css(".tray"))
    party.guess("Bo", sock)
    wait(2s)
    expect tab.bounding_box(css(".tray")) == tray
    expect tab.is_checked("teapot") and tab.has_text(css(".bar"), "“teapot”")
    guess_on(tab, "candle")
    expect guesses(party) == ["Bo: sock", "Di: candle"]
  })
}

test "showing the bead ends the offer, and a guess that's on its way is told why it's refused"
    with test_tabs {
  is_on_its_way = each(false, true)
  play_with_loaded_dice(() => {
    party = won_by_ann()
    tab = party.tab("Di")
    tab.click("teapot")
    if is_on_its_way {
      tab.set_network(:late_request(5s))
      tab.click("Confirm my guess")
      tab.set_network(:ok)
    }

    party.show_bead("Ann")

    // A page doesn't follow others' changes while one of its own is on the way.
    if is_on_its_way { wait(6s) }
    expect becomes_true(2s, () => not is_offered(tab))
    expect tab.is_visible(too_late) == is_on_its_way
    expect listed(tab) == ["Bo didn't guess.", "Cy didn't guess.", "Di didn't guess."]
      and guesses(party) == []
  })
}

test "a guess from the page counts once, whatever the network does" with test_tabs {
  play_with_loaded_dice(() => {
    party = won_by_ann()
    tab = party.tab("Bo")
    tab.click("candle")
    tab.set_network(each(:lost_request(1), :lost_reply(1), :repeat(5s)))
    tab.click("Confirm my guess")
    wait(45s)
    expect guesses(party) == ["Bo: candle"] and not is_offered(tab) and not tab.is_visible(final)
  })
}

test "a guess can be made by keyboard alone, and How to play says that there's guessing"
    with test_tabs {
  play_with_loaded_dice(() => {
    party = won_by_ann()
    tab = party.tab("Bo")
    tab.press_in("teapot", "right")
    tab.press("tab")
    expect tab.is_checked("candle") and tab.is_focused("Confirm my guess") and guesses(party) == []
    tab.press("enter")
    expect guesses(party) == ["Bo: candle"] and tab.is_focused(css(".guesses > :first-child"))
    tab.click("How to play")
    expect tab.screen().contains("The others can then each guess which it is")
  })
}

test "on a small phone, the largest table can guess the longest label, and is shown their guess"
    with test_tabs {
  set_time_limit(2m)
  play_with_loaded_dice(() => {
    names = List.filled_by(11, seat => "{"W".repeat(18)}{seat.zero_pad(2)}")
    party = gather(["Ann"] + names)
    label = Label.of("W".repeat(24)) else never
    setup = Setup { ..usual_setup(), labels: [copy label] + things[1..] }
    _ = party.client("Ann").send(Server.lobby.change_setup(party.id, Edit.of(usual_setup(), setup)))
    _ = rigged_deal(party, terms.all_beads[..12])
    party.sieve_out(names)
    for name in names[1..] { party.guess(name, teapot) }

    tab = party.tab(names[0])
    tab.resize(320, 568)
    tab.click(label)
    button = tab.bounding_box(css(".bar button"))
    expect button.x + button.width <= 320.0 and button.y + button.height <= 568.0
    tab.click("Confirm my guess")
    (header, own) =
      (tab.bounding_box(css(".shell > header")), tab.bounding_box(css(".guesses > :first-child")))
    expect header.y + header.height <= own.y and own.y + own.height <= 568.0
    party.show_bead("Ann")
    expect becomes_true(2s, () => marks(tab).size == 11)
    expect not tab.overflows_horizontally(css("html"))
  })
}
