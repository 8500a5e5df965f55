import server/access_test { Customer }
import server/scenarios
import ../share/terms { Setup }
import ./account { signed_up }
import ./main { play }
import ./party { usual_setup }
import ./lobby

// This fails if a user can see or change what's another's. It finds each export by itself.
test "each route keeps users apart" with scenarios {
  set_time_limit(5m)
  access_test.run(play, set_up_users, [:shared("/_calls/account/sign_up")])
}

// This is called for each of two users, on one server.
fn set_up_users(name: Str) -> Customer {
  (user, signed_out) = (signed_up(name), signed_up("old-{name}"))
  expect signed_out.post("/_calls/sign_out", "").status() == 204
  _ = user.send(Server.lobby.host(Setup { ..usual_setup(), title: "{name}'s game" }))
  Customer { people: [user], refused: [(signed_out, "/_calls/account/my_name")] }
}
