import server/access_test { Customer }
import server/scenarios
import ../share/terms { Setup }
import ./account { signed_up }
import ./main { play }
import ./party { usual_setup }
import ./lobby
import ./board
import ./invitations

// This fails if a user can see or change what's another's. It finds each export by itself.
test "each route keeps users apart" with scenarios {
  set_time_limit(5m)
  access_test.run(play, set_up_users, [
    :shared("/_calls/account/sign_up"),
    :shared_input("/_calls/invitations/*", "code"),
    // Being removed from one game leaves someone their invitations to the host's others.
    // invitations.tests shows that the code of the game that they were removed from stops working.
    :outlives_removal("/_calls/invitations/look_up"),
    :outlives_removal("/_calls/invitations/join"),
  ])
}

// This is called for each of two groups of friends, on one server.
fn set_up_users(name: Str) -> Customer {
  (host, friend, spare) = (signed_up(name), signed_up("{name} 2"), signed_up("{name} 3"))
  id = host.send(Server.lobby.host(Setup {
    ..usual_setup(),
    title: "{name}'s game",
    pace: :over_days,
  }))

  code = host.send(Server.board.get(id)).code
  for guest in [friend, spare] { _ = guest.send(Server.invitations.join(code)) }
  spare_id = copy host.send(Server.board.get(id)).seats[2].id

  signed_out = signed_up("{name} 4")
  expect signed_out.post("/_calls/sign_out", "").status() == 204
  Customer {
    people: [copy host, friend],
    refused: [(signed_out, "/_calls/account/my_name")],
    leavers: [(spare, host.new_call(Server.invitations.remove(id, spare_id)))],
  }
}
