// Who may see and do what. Queries and mutations get their rows from these functions, and don't
// test the user themselves.
import calls
import server/backend { User }
import server/private_rows { Private }
import ../share/terms { Bead }
import ./codes
import ./game { Game, Turn }
import ./sieve { Ballot }
import ./state { Games, State }

// The games that the user has a seat in, with their ids, the latest hosted first.
pub fn own_games(db: State, user: User) -> List<(Text, Game)> {
  db.games.all_with_key(it => it.player, user.id).reversed().to_list()
}

pub fn hosted_games(db: State, user: User) -> List<Game> {
  db.games.all_with_key(it => it.player, user.id).values().filter(own => own.host == user.id)
}

// A stranger gets the same answer as for a game that doesn't exist.
pub fn game(db: State, user: User, id: Str) -> Game {
  claim if succeeds {
    db.games.row(id) is some(saved) and identical(saved, result) and result.players.has(user.id)
  }

  if db.games.get(id) is some(found) and found.players.has(user.id) { return found }
  fail calls.not_found("You aren't in this game, or it has been deleted.")
}

// The turns of a game that are over, oldest first.
pub fn turns(db: State, user: User, id: Str) -> List<Turn> {
  _ = game(db, user, id)
  db.turns.all().under(id).values()
}

pub fn hosted_game(db: State, user: User, id: Str) -> Game {
  found = game(db, user, id)
  if found.host != user.id { fail calls.forbidden("Only the host can do that.") }
  found
}

pub fn check_writer(user: User, writer: Str) {
  if user.id != writer { fail calls.forbidden("It isn't your turn to write a sieve.") }
}

pub fn check_namer(user: User, current: Game) {
  is_theirs = match current.stage {
    :writing(writer) => writer == user.id
    :voting(vote) => vote.writer == user.id
    else => false
  }

  if not is_theirs { fail calls.forbidden("It isn't your turn to name a bead.") }
}

// A rival is any other owner who's still in, away or not.
pub fn check_rival(user: User, current: Game, rival_id: Str) {
  if rival_id == user.id { fail calls.invalid("You can't be your own rival.") }
  if not current.players.has(rival_id) { fail calls.invalid("That player isn't in this game.") }
  if current.is_out(rival_id) { fail calls.invalid("That player is already out.") }
}

// Everyone but the sieve's writer votes on it.
pub fn is_voter(current: Game, user_id: Str) -> Bool {
  current.stage is :voting(vote) and vote.writer != user_id
}

// A player who is out has no say, unless there's no owner here to decide.
pub fn may_call_off(current: Game, user_id: Str) -> Bool {
  not current.is_out(user_id) or current.present_owners().is_empty()
}

// Returns none if this player may make a guess at the winner's bead.
pub fn why_no_guess(current: Game, user_id: Str) -> calls.CallError? {
  match current.stage {
    :gathering | :writing(_) | :voting(_) => calls.invalid("Guessing opens once someone has won.")
    :called_off => calls.invalid("The game was called off, so there's no bead to guess.")
    :won([winner]) if winner == user_id =>
      calls.forbidden("You won, so it's for the others to guess.")
    :won([winner]) if current.shown.has(winner) =>
      calls.invalid("The winner has shown their bead, so it's too late to guess.")
    :won([_]) if current.guesses.has(user_id) =>
      calls.invalid("You've already guessed, and a guess is final.")
    :won([_]) => none
    :won(_) => calls.invalid("The win was shared, so there's no bead to guess.")
  }
}

// Holding its code lets anyone look at a game from the doorway, and ask to join.
pub fn invited_game(db: State, code: Str) -> (Text, Game) {
  db.games.find(it => it.code, codes.tidy(code))
    else fail calls.not_found("No game has that code. Ask the host for the latest one.")
}

// The game that followed this one, if the user is in it or could still join. Without a seat it's
// found by its code, so the way in closes when its host removes someone.
pub fn rematch(games: Games, user_id: Str, id: Str, earlier: Game) -> Game? {
  seated = games.all_with_key(it => it.rematch_seat, (id, user_id)).values()
  if seated.first() is some(own_game) { return own_game }

  (_, next) = try games.find(it => it.code, try earlier.rematch_code)
  if next.stage is :gathering or next.players.has(user_id) { next } else { none }
}

// The user's secret bead, which is none until the deal.
pub fn own_bead(db: State, user: User, game_id: Str) -> Bead? {
  own(user, try db.beads.get((game_id, user.id)))
}

pub fn own_ballot(db: State, user: User, game_id: Str, turn: Int) -> Ballot? {
  own(user, try db.ballots.get((game_id, turn, user.id)))
}

// Returns none if the secret is someone else's.
pub fn own<T: Copy + Owned>(user: User, secret: Private<T>) -> T? {
  claim (result is not none) == (secret.owner == user.id)

  secret.read(private_rows.read_as(user.id))
}
