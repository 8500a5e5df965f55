import server/access_test { Customer }
import server/scenarios
import server/two_worlds
import ../share/terms { Setup }
import ./account { signed_up }
import ./main { play }
import ./party { dealt, usual_setup }
import ./lobby
import ./board
import ./invitations
import ./turns

// This fails if a user can see or change what's another's. It finds each export by itself.
test "each route keeps users apart" with scenarios {
  set_time_limit(5m)
  access_test.run(play, set_up_users, [
    :shared("/_calls/account/sign_up"),
    :shared_input("/_calls/invitations/*", "code"),
    // Being removed from one game leaves someone their invitations to the host's others.
    // invitations.tests shows that the code of the game that they were removed from stops working.
    :outlives_removal("/_calls/invitations/look_up"),
    :outlives_removal("/_calls/invitations/join"),
  ])
}

// This is called for each of two groups of friends, on one server.
fn set_up_users(name: Str) -> Customer {
  (host, friend, spare) = (signed_up(name), signed_up("{name} 2"), signed_up("{name} 3"))
  id = host.send(Server.lobby.host(Setup {
    ..usual_setup(),
    title: "{name}'s game",
    pace: :over_days,
  }))

  code = host.send(Server.board.get(id)).code
  for guest in [friend, spare] { _ = guest.send(Server.invitations.join(code)) }
  spare_id = copy host.send(Server.board.get(id)).seats[2].id

  // A second game is under way.
  party = dealt(["{name} 5", "{name} 6", "{name} 7"])
  party.vote(party.write("things that {name} likes")[0], [0])

  signed_out = signed_up("{name} 4")
  expect signed_out.post("/_calls/sign_out", "").status() == 204
  Customer {
    people: [copy host, friend] + party.clients.values(),
    refused: [(signed_out, "/_calls/account/my_name")],
    leavers: [(spare, host.new_call(Server.invitations.remove(id, spare_id)))],
  }
}

// This plays a scene twice, changing only the ballot, and fails if any route then sends one of the
// others something different.
test "nobody can tell what another player has ticked, not even the host" with scenarios {
  set_time_limit(5m)
  two_worlds.run(play, worlds => {
    party = dealt(["Ann", "Bo", "Cy", "Di"])
    name = party.write().first_where(voter => voter != "Ann") else never
    voter = party.client(name)
    _ = worlds.secretly_either(
      owner: voter,
      outsiders: party.seated().filter(other => other != name).map(other => party.client(other)),
      () => voter.post_call(Server.turns.vote(party.id, 1, [0, 1, 2])),
      () => voter.post_call(Server.turns.vote(party.id, 1, [7])),
    )
  })
}
