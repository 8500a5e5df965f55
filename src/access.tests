import calls { Edit }
import server/access_test { Customer }
import server/request_search
import server/scenarios { wait }
import server/two_worlds
import ../share/terms { Setup }
import ./account { signed_up }
import ./main { play }
import ./party { Party, dealt, gather, things, usual_setup }
import ./lobby
import ./invitations
import ./turns
import ./waiting
import ./ending

// This fails if a user can see or change what's another's. It finds each export by itself.
test "each route keeps users apart" with scenarios {
  set_time_limit(5m)
  access_test.run(play, set_up_users, [
    :shared("/_calls/account/sign_up"),
    :shared_input("/_calls/invitations/*", "code"),
    // Every tray numbers its beads from 0 to 19, so those aren't anyone's ids.
    :shared_input("/_calls/turns/vote", "ticked"),
    :shared_input("/_calls/naming/name_bead", "bead"),
    :shared_input("/_calls/guessing/guess", "bead"),
    // Being removed from one game leaves someone their invitations to the host's others.
    // invitations.tests shows that the code of the game that they were removed from stops working.
    :outlives_removal("/_calls/invitations/look_up"),
    :outlives_removal("/_calls/invitations/join"),
  ])
}

test "no request breaks a rule or panics" (seed: request_search.Seed) with scenarios {
  set_time_limit(5m)
  request_search.run(play, seed, set_up_users)
}

// This is called for each of two groups of friends, on one server. Each group has a game at every
// stage, so that every route has something to work on.
fn set_up_users(name: Str) -> Customer {
  (lobby_party, playing, over) = (busy_lobby(name), half_voted(name), won_and_replayed(name))
  half_guessed(name, over)
  (host, spare) = (lobby_party.client(name), lobby_party.client("{name} 3"))
  spare_id = copy lobby_party.board(name).seats[1].id

  signed_out = signed_up("{name} 4")
  expect signed_out.post("/_calls/sign_out", "").status() == 204
  Customer {
    people: [copy host, lobby_party.client("{name} 2")]
      + playing.clients.values()
      + over.clients.values()
      + named_once(name).clients.values(),
    refused: [(signed_out, "/_calls/account/my_name")],
    leavers: [(spare, host.new_call(Server.invitations.remove(lobby_party.id, spare_id)))],
  }
}

// The second player leaves and is removed, and comes back each time, so they end up seated last.
fn busy_lobby(name: Str) -> Party {
  party = gather([name, "{name} 2", "{name} 3"])
  (host, friend) = (party.client(name), party.client("{name} 2"))
  renamed = Setup { ..usual_setup(), title: "{name}'s game", pace: :over_days }
  _ = host.send(Server.lobby.change_setup(party.id, Edit.of(usual_setup(), renamed)))
  _ = host.send(Server.lobby.host(renamed))
  friend.send(Server.invitations.leave(party.id))
  _ = friend.send(Server.invitations.join(party.board(name).code))
  host.send(Server.invitations.remove(party.id, party.board(name).seats[2].id))
  _ = friend.send(Server.invitations.join(party.board(name).code))
  party
}

fn half_voted(name: Str) -> Party {
  party = dealt(["{name} 5", "{name} 6", "{name} 7"])
  wait(2m)
  party.carry_on(party.seated()[1])
  party.vote(party.write("things that {name} likes")[0], [0])
  for player in ["{name} 5", "{name} 6"] { party.ask_to_stop(player) }
  party.client("{name} 6").send(Server.ending.keep_playing(party.id, 2))
  party
}

// The writer has named one bead rightly, and may name another.
fn named_once(name: Str) -> Party {
  party = dealt(["{name} 11", "{name} 12", "{name} 13"])
  for _ in 0..3 { party.sieve_out([]) }
  order = party.seated()
  party.name_bead(order[0], party.bead(order[1]), order[1])
  party
}

// One of the two losers has guessed the winner's bead, and the other still may. They're the players
// of an earlier game, since each new account makes the search slower.
fn half_guessed(name: Str, earlier: Party) {
  (winner, losers): (Text, List<Text>) = ("{name} 8", ["{name} 9", "{name} 10"])
  party = earlier.another()
  party.sieve_out(losers)
  party.guess(losers[0], party.bead(winner))
}

fn won_and_replayed(name: Str) -> Party {
  party = dealt(["{name} 8", "{name} 9", "{name} 10"])
  party.sieve_out(["{name} 9", "{name} 10"])
  party.client("{name} 8").send(Server.ending.show_bead(party.id))
  _ = party.client("{name} 8").send(Server.ending.play_again(party.id, things))
  party
}

// This plays a scene twice, changing only one ballot, and fails if any route then sends one of the
// others something different. The ballot is outvoted, so even the shake has nothing to show of it.
test "nobody can tell what another player has ticked, not even the host" with scenarios {
  set_time_limit(5m)
  two_worlds.run(play, worlds => {
    party = dealt(["Ann", "Bo", "Cy", "Di", "Ed"])
    voters = party.write()
    name = voters.first_where(voter => voter != "Ann") else never
    voter = party.client(name)
    others = party.seated().filter(other => other != name).map(other => party.client(other))
    _ = worlds.secretly_either(
      owner: voter,
      outsiders: others,
      () => voter.post_call(Server.turns.vote(party.id, 1, [0, 1, 2])),
      () => voter.post_call(Server.turns.vote(party.id, 1, [7])),
    )

    for other in voters.filter(it => it != name)[..2] { party.vote(other, terms.all_beads) }
    for other in party.seated().filter(it => it != name) { party.try_what_is_refused(other) }
    wait(2m)
    for player in party.seated() { _ = party.board(player) }
    for other in others { _ = other.post_call(Server.waiting.carry_on(party.id, 1)) }
    expect party.board(name).turn == 2
  })
}
