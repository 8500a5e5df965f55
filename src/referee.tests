import tasks
import server/scenarios { kill, move_clock, start }
import ../share/terms { Bead }
import ./main { play }
import ./party { dealt }
import ./turns
import ./waiting

with scenarios

test "the last ballot shakes the tray, and shows the owner of a bead that falls" {
  play(() => {
    party = dealt(["Ann", "Bo", "Cy", "Di"])
    voters = party.write()
    (doomed, kept) = (party.bead(voters[0]), party.all_but([voters[0]]))
    party.vote(voters[0], terms.all_beads)
    party.vote(voters[1], kept)
    expect party.tray().size == 20
    party.vote(voters[2], kept)

    board = party.board(voters[2])
    expect party.tray() == kept and board.turn == 2
    expect board.slots.filter_map(slot => slot.owner) == [copy voters[0]]
    expect board.slots[doomed].owner == some(copy voters[0])
    expect board.phase is :writing(writer) and writer.name == voters[1]
  })
}

test "a changed ballot counts once, as it was last handed in" {
  play(() => {
    party = dealt(["Ann", "Bo", "Cy"])
    voters = party.write()
    party.vote(voters[0], [3])
    party.vote(voters[0], [4])
    expect party.board("Ann").turn == 1
    party.vote(voters[1], [5])
    expect party.tray() == [4, 5]
  })
}

test "a player who is out still votes, and nobody plays on once there's a winner" {
  play(() => {
    party = dealt(["Ann", "Bo", "Cy"])
    order = party.seated()
    party.sieve_out([order[0]])
    expect party.write() == [copy order[0], copy order[2]]
    for voter in [order[0], order[2]] { party.vote(voter, party.all_but([order[1]])) }

    expect party.board("Ann").phase is :won([winner]) and winner.name == order[2]
    expect party.client(order[2]).send(Server.turns.write_sieve(party.id, 3, "more")) fails e
      and e.message == "This game is over."
    expect party.vote(order[0], [0]) fails e and e.message == "This game is over."
  })
}

test "ballots that arrive at once are all counted, and the tray is shaken once" {
  play(() => {
    party = dealt(["Ann", "Bo", "Cy", "Di", "Ed"])
    voters = party.write()
    ticks: List<List<Bead>> = [[0, 1], [1, 2], [2, 3], [3, 4]]
    simulate(only: [], () => {
      _ = tasks.map_index(
        4,
        i => party.client(voters[i]).send(Server.turns.vote(party.id, 1, ticks[i])),
      )
      expect party.tray() == [1, 2, 3] and party.board("Ann").turn == 2
    })
  })
}

test "a last ballot that races with Carry on is either counted or refused, and the turn ends once" {
  play(() => {
    party = dealt(["Ann", "Bo", "Cy"])
    voters = party.write()
    party.vote(voters[0], terms.all_beads[1..])
    move_clock(2m)
    (early, late) = (party.client(voters[0]), party.client(voters[1]))
    simulate(only: [], () => {
      replies = tasks.map_index(2, i => if i == 0 {
        late.post_call(Server.turns.vote(party.id, 1, []))
      } else {
        early.post_call(Server.waiting.carry_on(party.id, 1))
      })

      were_refused = replies.map(reply => reply.contains("That turn is over."))
      expect were_refused[0] != were_refused[1]
      [turn] = party.board("Ann").history else panic("one turn has ended")
      expect if were_refused[0] { turn.outcome is :set_aside } else { turn.outcome is :shaken([0]) }
    })
  })
}

test "a ballot that comes after the shake doesn't count toward the next sieve" {
  play(() => {
    party = dealt(["Ann", "Bo", "Cy"])
    party.sieve_out([])
    voter = copy party.write()[1]
    expect party.client(voter).send(Server.turns.vote(party.id, 1, [0])) fails e
      and e.message == "That turn is over."
    expect party.board(voter).my_ballot is none
  })
}

test "beads and ballots last through a restart" {
  play(() => {
    party = dealt(["Ann", "Bo", "Cy"])
    (voters, bead) = (party.write(), party.bead("Ann"))
    party.vote(voters[0], [3])
    kill()
    start([])
    party.vote(voters[1], [5])
    expect party.tray() == [3, 5] and party.bead("Ann") == bead
  })
}

test "the last ballot shakes the tray once, even if the server crashes or its disk fails" {
  play(() => {
    party = dealt(["Ann", "Bo", "Cy"])
    voters = party.write()
    party.vote(voters[0], [3])
    same_call = party.client(voters[1]).with_header("idempotency-key", "last-ballot")
    _ = simulate(() => same_call.post_call(Server.turns.vote(party.id, 1, [5])))
    same_call.send(Server.turns.vote(party.id, 1, [5]))
    expect party.tray() == [3, 5] and party.board("Ann").turn == 2
  })
}
