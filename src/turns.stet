// What players do on a turn. Each call says which turn it's for, so that one from a screen that's
// out of date can't land on a later turn.
import calls
import server/backend { Now, User }
import server/private_rows { Private }
import ../share/terms { Bead, Sieve }
import ./access
import ./game { Vote }
import ./invisible
import ./referee
import ./rules
import ./sieve { Ballot }
import ./state { State }

export mutation write_sieve(
  user: User,
  edit db: State,
  now: Now,
  id: Text,
  turn: Int,
  sieve: Sieve,
) {
  // The writer's sieve is always taken if it can be seen, and is put to the vote in their own
  // words.
  claim succeeds
    == ((old db).games.row(id) is some(was)
      and was.players.has(user.id)
      and was.turn == turn
      and was.stage is :writing(name)
      and name == user.id
      and not invisible.looks_blank(sieve))
  claim if succeeds {
    db.games.row(id) is some(saved)
      and saved.stage is :voting(vote)
      and vote.sieve == sieve
      and vote.voted.is_empty()
  }

  var game = access.game(db, user, id)
  game.check_turn(turn)
  :writing(writer) = game.stage else fail calls.invalid("This turn already has its sieve.")
  access.check_writer(user, writer)
  if invisible.looks_blank(sieve) {
    fail calls.invalid("Write a sieve, in up to 100 characters.", field: "sieve")
  }

  game.stage = :voting(Vote { writer, sieve })
  game.since = now
  game.welcome_back(user.id)
  db.games.put(id, game)
}

// Hands in the user's ballot, in place of any that they've handed in on this turn. The last one
// shakes the tray.
export mutation vote(
  user: User,
  edit db: State,
  now: Now,
  id: Text,
  turn: Int,
  ticked: List<Bead>,
) {
  // Everyone else's ballot is always taken, with just the beads in the tray that they ticked.
  claim succeeds == rules.is_open_to(old db, id, turn, user.id)
  claim if succeeds {
    (old db).games.row(id) is some(was)
      and rules.ballot_of(db.ballots, id, turn, user.id) is some(saved)
      and every bead: Bead {
        saved.ticked.has(bead) == (was.tray.has(bead) and ticked.has(bead))
      }
  }

  // A vote is never left open with nobody to wait for.
  claim if succeeds {
    db.games.row(id) is some(saved) and (saved.turn != turn or not saved.awaited().is_empty())
  }

  // A first ballot never ends the turn while there's another voter, even one who is away.
  claim if succeeds
      and (old db).games.row(id) is some(was)
      and was.stage is :voting(open)
      and open.voted.is_empty()
      and was.players.any(player => player != open.writer and player != user.id) {
    db.games.row(id)?.turn == turn
  }

  var game = access.game(db, user, id)
  game.check_turn(turn)
  if game.stage is not :voting(_) { fail calls.invalid("There's no sieve to vote on yet.") }
  if not access.is_voter(game, user.id) {
    fail calls.forbidden("You can't vote on your own sieve.")
  }

  ballot = Ballot { ticked: game.tray.filter(bead => ticked.has(bead)) }
  db.ballots.put((id, turn, user.id), Private(user.id, ballot))
  game.count_in(user.id)
  game.welcome_back(user.id)
  if game.awaited().is_empty() {
    prove game.stage is :voting(vote) and every player in game.players {
      player == vote.writer or game.away.has(player) or vote.voted.has(player)
    }

    referee.end_turn(edit db, id, game, now)
  } else {
    db.games.put(id, game)
  }
}
