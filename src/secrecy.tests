// Each scene is played after two deals that differ in who holds what, and fails if any route
// then sends one of the others something different. Unlike the proofs, this finds every route by
// itself, and compares the bytes that are sent.
import server/scenarios { wait }
import server/two_worlds
import ./ending
import ./guessing
import ./naming
import ./party { Party, gather }
import ./rigging {
  FakeRigging, Rigging, play_with_loaded_dice, rigged_deal, banana, ladder, teapot, umbrella,
}

with scenarios, Rigging = FakeRigging {}

type Ending = still_writing | half_voted | called_off | won_by_bo

test "nobody can tell which bead another player holds, not even the host" {
  set_time_limit(5m)
  ending: Ending = each(:still_writing, :half_voted, :called_off, :won_by_bo)
  two_worlds.run(
    scene => play_with_loaded_dice(scene),
    worlds => {
      // Ann has bead 0, Cy has 2, Di has 3 and Ed has 4. Bo has 19 in one world, and 1 in the
      // other.
      party = gather(["Ann", "Bo", "Cy", "Di", "Ed"])
      others: List<Text> = ["Ann", "Cy", "Di", "Ed"]
      _ = worlds.secretly_either(
        owner: party.client("Bo"),
        outsiders: others.map(name => party.client(name)),
        () => rigged_deal(party, [0, 19, 2, 3, 4]),
        () => rigged_deal(party, [0, 1, 2, 3, 4]),
      )

      // Ed falls, and Bo's turn is skipped.
      for voter in party.write() { party.vote(voter, [0, 1, 2, 3, 9, 19]) }
      wait(2m)
      party.carry_on("Di")
      party.come_back("Bo")
      party.ask_to_stop("Bo")
      match ending {
        :still_writing => {}
        :half_voted => for voter in party.write()[..2] { party.vote(voter, [0, 1, 2, 19]) }
        :called_off => party.call_off()
        :won_by_bo => for voter in party.write() { party.vote(voter, [1, 9, 19]) }
      }

      // If Bo has won, each of these guesses is right in just one world.
      for at, name in others {
        reply = party.client(name).post_call(Server.guessing.guess(party.id, [1, 19][at % 2]))
        expect (reply.status() == 200) == (ending is :won_by_bo)
        party.try_what_is_refused(name)
        _ = party.client(name).post_call(Server.ending.keep_playing(party.id, 3))
      }

      wait(2m)
      expect party.board("Ann").turn == if ending is :won_by_bo { 4 } else { 3 }
    },
  )
}

// Has this player try a right naming and a wrong one, neither of which is allowed.
fn probe(party: Party, name: Str) {
  (turn, bo_id) = (party.board(name).turn, party.id_of("Bo"))
  for bead in [umbrella, ladder] {
    expect party.client(name)
        .post_call(Server.naming.name_bead(party.id, turn, bead, bo_id))
        .status()
      >= 400
  }
}

test "a naming tells nothing of the beads that stay, whether it's accepted or refused" {
  set_time_limit(5m)
  is_right = each(false, true)
  two_worlds.run(
    scene => play_with_loaded_dice(scene),
    worlds => {
      // Bo and Di have the umbrella and the ladder, one way round in each world.
      party = gather(["Ann", "Bo", "Cy", "Di"])
      _ = worlds.secretly_either(
        owner: party.client("Bo"),
        outsiders: [party.client("Ann"), party.client("Cy")],
        () => rigged_deal(party, [teapot, umbrella, banana, ladder]),
        () => rigged_deal(party, [teapot, ladder, banana, umbrella]),
      )

      probe(party, "Ann")
      for _ in 0..4 { party.sieve_out([]) }
      probe(party, "Cy")
      party.name_bead("Ann", banana, if is_right { "Cy" } else { "Bo" })
      if is_right { _ = party.write() }
      for name in ["Ann", "Cy"] {
        probe(party, name)
        party.try_what_is_refused(name)
      }

      expect party.board("Ann").turn == 6
    },
  )
}
