// How friends get into a game, and out of it again, before the deal.
import calls
import server/backend { User }
import ../share/terms { max_players }
import ./access
import ./account
import ./codes
import ./game { Game, already_dealt }
import ./state { State }

// Whether the person who holds an invitation can take it up.
pub type Welcome = open | full | too_late | seated(game_id: Text)

pub data Invitation { title: Text, host: Text, players: List<Text>, welcome: Welcome }

export query look_up(user: User, db: State, code: Text) -> Invitation {
  (id, game) = access.invited_game(db, code)
  Invitation {
    title: game.title,
    host: account.name_of(db.names, game.host),
    players: game.players.map(player => account.name_of(db.names, player)),
    welcome: welcome(id, game, user.id),
  }
}

fn welcome(id: Str, game: Game, user_id: Str) -> Welcome {
  if game.players.has(user_id) { return :seated(id) }
  if game.stage is not :gathering { return :too_late }
  if game.players.size >= max_players { :full } else { :open }
}

// Returns the game's id. Joining twice is the same as joining once.
export mutation join(user: User, edit db: State, code: Text) -> Text {
  (id, game) = access.invited_game(db, code)
  match welcome(id, game, user.id) {
    :open => db.games.put(id, Game { ..game, players: game.players + [copy user.id] })
    :full => fail calls.invalid("This game is full. A tray takes {max_players} players.")
    :too_late => fail already_dealt()
    :seated(_) => {}
  }

  id
}

export mutation leave(user: User, edit db: State, id: Text) {
  var game = access.game(db, user, id)
  game.check_gathering()
  if game.host == user.id {
    fail calls.invalid("The host can't leave, but can delete the game.")
  }

  game.players.retain(player => player != user.id)
  db.games.put(id, game)
}

// The game gets a new code too, or whoever was removed could walk straight back in.
export mutation remove(user: User, edit db: State, id: Text, player_id: Text) {
  var game = access.hosted_game(db, user, id)
  game.check_gathering()
  if player_id == game.host {
    fail calls.invalid("The host can't leave, but can delete the game.")
  }

  if not game.players.has(player_id) { fail calls.invalid("They've already left.") }
  game.players.retain(player => player != player_id)
  game.code = codes.unused(db)
  db.games.put(id, game)
}
