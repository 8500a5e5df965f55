import tasks
import server/scenarios
import ./account { signed_up }
import ./party { Party, gather }
import ./rigging {
  FakeRigging, Rigging, banana, candle, dealt_in_order, play_with_loaded_dice, ready_to_name, sock,
  teapot, umbrella, won_by_ann,
}
import ./ending

with scenarios, Rigging = FakeRigging {}

// The guesses on each player's board, which have to be the same, as in "Bo: candle, wrong".
fn guesses(party: Party) -> List<Text> {
  seen = party.seated().map(name => {
    board = party.board(name)
    board.seats.filter_map(seat => seat.guess.map(made => {
      mark = made.is_right.map(is_right => if is_right { ", right" } else { ", wrong" })
      "{seat.name}: {board.slots[made.bead].label}{mark else ""}"
    }))
  })

  expect seen.all(listed => listed == seen[0])
  seen[0]
}

fn offered(party: Party) -> List<Text> {
  party.seated().filter(name => party.board(name).may_guess)
}

// Returns why a guess was refused, having checked that nobody's board changed.
fn refusal(party: Party, name: Str, bead: Bead) -> Text {
  before = party.seated().map(player => party.board(player))
  party.guess(name, bead) catch refused {
    expect party.seated().map(player => party.board(player)) == before
    return refused.message
  }

  "accepted"
}

const too_late = "The winner has shown their bead, so it's too late to guess."
const final = "You've already guessed, and a guess is final."

test "guesses may share a bead, and are only marked once the winner shows theirs" {
  play_with_loaded_dice(() => {
    party = won_by_ann()
    expect offered(party) == ["Bo", "Cy", "Di"]
    for name in ["Di", "Bo"] { party.guess(name, teapot) }
    party.guess("Cy", candle)
    expect guesses(party) == ["Bo: teapot", "Cy: candle", "Di: teapot"] and offered(party) == []
    party.show_bead("Ann")
    expect guesses(party) == ["Bo: teapot, right", "Cy: candle, wrong", "Di: teapot, right"]
  })
}

test "a refused guess says why, and changes nothing" {
  play_with_loaded_dice(() => {
    party = won_by_ann()
    party.guess("Bo", candle)
    for bead in [sock, candle] { expect refusal(party, "Bo", bead) == final }
    expect refusal(party, "Ann", teapot) == "You won, so it's for the others to guess."
    expect signed_up("Eve").send(Server.guessing.guess(party.id, teapot)) fails e
      and e.kind is :not_found
      and e.message == "You aren't in this game, or it has been deleted."
    expect refusal(party, "Cy", umbrella) == "That bead has fallen."
    party.guess("Cy", sock)
    expect guesses(party) == ["Bo: candle", "Cy: sock"] and offered(party) == ["Di"]

    party.show_bead("Ann")
    expect refusal(party, "Di", teapot) == too_late and offered(party) == []
  })
}

type Unwon = in_the_lobby | bo_is_out | being_voted_on | shared_win | called_off

test "no guess is offered or taken unless the game has one winner" {
  unwon = each(Unwon.all)
  play_with_loaded_dice(() => {
    party = if unwon is :in_the_lobby { gather(["Ann", "Bo", "Cy"]) } else { dealt_in_order() }
    if unwon is not :in_the_lobby { party.sieve_out(["Bo"]) }
    match unwon {
      :in_the_lobby | :bo_is_out => {}
      :being_voted_on => _ = party.write()
      :shared_win => {
        party.sieve_out(["Cy"])
        party.sieve_out(["Ann", "Di"])
      }
      :called_off => party.call_off()
    }

    expect offered(party) == []
    for name in party.seated() {
      expect refusal(party, name, candle) == match unwon {
        :shared_win => "The win was shared, so there's no bead to guess."
        :called_off => "The game was called off, so there's no bead to guess."
        else => "Guessing opens once someone has won."
      }
    }
  })
}

test "a win by naming takes guesses too" {
  play_with_loaded_dice(() => {
    party = ready_to_name(players: 3)
    party.name_bead("Ann", banana, "Bo")
    expect offered(party) == ["Ann", "Cy"]
    party.guess("Ann", umbrella)
    party.show_bead("Bo")
    expect guesses(party) == ["Ann: umbrella, right"]
  })
}

test "of two guesses and the showing of the bead that race, at most one guess is taken" {
  play_with_loaded_dice(() => {
    party = won_by_ann()
    simulate(only: [], () => {
      replies = tasks.map_index(3, i => match i {
        0 => party.client("Bo").post_call(Server.guessing.guess(party.id, teapot))
        1 => party.client("Bo").post_call(Server.guessing.guess(party.id, candle))
        else => party.client("Ann").post_call(Server.ending.show_bead(party.id))
      })

      expect replies[2].status() == 200
      expect match (replies[0].status(), replies[1].status()) {
        (200, 400) => guesses(party) == ["Bo: teapot, right"]
        (400, 200) => guesses(party) == ["Bo: candle, wrong"]
        _ => guesses(party) == [] and replies[..2].all(reply => reply.contains(too_late))
      }
    })
  })
}

test "friends who all guess at once lose none of their guesses" {
  play_with_loaded_dice(() => {
    (party, names) = (won_by_ann(), ["Bo", "Cy", "Di"])
    simulate(only: [], () => {
      _ = tasks.map_index(3, i => party.guess(names[i], [sock, teapot, candle][i]))
      expect guesses(party) == ["Bo: sock", "Cy: teapot", "Di: candle"]
    })
  })
}

test "a guess counts once, even if the server crashes or its disk fails" {
  play_with_loaded_dice(() => {
    party = won_by_ann()
    guessing = Server.guessing.guess(party.id, candle)
    same_call = party.client("Bo").with_header("idempotency-key", "guess")
    _ = simulate(() => same_call.post_call(guessing))
    same_call.send(guessing)
    expect guesses(party) == ["Bo: candle"]
  })
}
