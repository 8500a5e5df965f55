import server/access_test { Customer }
import server/request_search
import server/scenarios { wait }
import server/two_worlds
import ../share/terms { Setup }
import ./account { signed_up }
import ./main { play }
import ./party { dealt, things, usual_setup }
import ./lobby
import ./board
import ./invitations
import ./turns
import ./waiting
import ./ending

// This fails if a user can see or change what's another's. It finds each export by itself.
test "each route keeps users apart" with scenarios {
  set_time_limit(5m)
  access_test.run(play, set_up_users, [
    :shared("/_calls/account/sign_up"),
    :shared_input("/_calls/invitations/*", "code"),
    // Every tray numbers its beads from 0 to 19, so those aren't anyone's ids.
    :shared_input("/_calls/turns/vote", "ticked"),
    // Being removed from one game leaves someone their invitations to the host's others.
    // invitations.tests shows that the code of the game that they were removed from stops working.
    :outlives_removal("/_calls/invitations/look_up"),
    :outlives_removal("/_calls/invitations/join"),
  ])
}

test "no request breaks a rule or panics" (seed: request_search.Seed) with scenarios {
  set_time_limit(5m)
  request_search.run(play, seed, set_up_users)
}

// This is called for each of two groups of friends, on one server.
fn set_up_users(name: Str) -> Customer {
  (host, friend, spare) = (signed_up(name), signed_up("{name} 2"), signed_up("{name} 3"))
  id = host.send(Server.lobby.host(Setup {
    ..usual_setup(),
    title: "{name}'s game",
    pace: :over_days,
  }))

  first_code = host.send(Server.board.get(id)).code
  _ = friend.send(Server.invitations.join(first_code))
  host.send(Server.invitations.remove(id, host.send(Server.board.get(id)).seats[1].id))
  code = host.send(Server.board.get(id)).code
  for guest in [friend, spare] { _ = guest.send(Server.invitations.join(code)) }
  spare_id = copy host.send(Server.board.get(id)).seats[2].id

  // A second game has carried on without its first writer, and is in the middle of a vote.
  party = dealt(["{name} 5", "{name} 6", "{name} 7"])
  wait(2m)
  party.client(party.seated()[1]).send(Server.waiting.carry_on(party.id, 1))
  party.vote(party.write("things that {name} likes")[0], [0])

  // A third is over, and has a rematch.
  over = dealt(["{name} 8", "{name} 9", "{name} 10"])
  over.sieve_out(["{name} 9", "{name} 10"])
  over.client("{name} 8").send(Server.ending.show_bead(over.id))
  _ = over.client("{name} 8").send(Server.ending.play_again(over.id, things))

  signed_out = signed_up("{name} 4")
  expect signed_out.post("/_calls/sign_out", "").status() == 204
  Customer {
    people: [copy host, friend] + party.clients.values() + over.clients.values(),
    refused: [(signed_out, "/_calls/account/my_name")],
    leavers: [(spare, host.new_call(Server.invitations.remove(id, spare_id)))],
  }
}

// This plays a scene twice, changing only one ballot, and fails if any route then sends one of the
// others something different. The ballot is outvoted, so even the shake has nothing to show of it.
test "nobody can tell what another player has ticked, not even the host" with scenarios {
  set_time_limit(5m)
  two_worlds.run(play, worlds => {
    party = dealt(["Ann", "Bo", "Cy", "Di", "Ed"])
    voters = party.write()
    name = voters.first_where(voter => voter != "Ann") else never
    voter = party.client(name)
    others = party.seated().filter(other => other != name).map(other => party.client(other))
    _ = worlds.secretly_either(
      owner: voter,
      outsiders: others,
      () => voter.post_call(Server.turns.vote(party.id, 1, [0, 1, 2])),
      () => voter.post_call(Server.turns.vote(party.id, 1, [7])),
    )

    for other in voters.filter(it => it != name)[..2] { party.vote(other, terms.all_beads) }
    wait(2m)
    for player in party.seated() { _ = party.board(player) }
    for other in others { _ = other.post_call(Server.waiting.carry_on(party.id, 1)) }
    expect party.board(name).turn == 2
  })
}
