// What a player sees first: their games, and how they and their friends have done.
import fields
import json { Json }
import server/backend { User }
import ./access
import ./account { name_of }
import ./game { Game }
import ./state { Names, State }

pub data Listing {
  key id: Text,
  title: Text,
  status: Status,
  players: List<Text>,
  tray: List<Held>,
  date: Moment,  // when it ended, if it's over
}

// A page that was opened before a deploy knows the date by this name.
pub Listing is Json { date as "last_move" }

// A bead that's still in the tray.
pub data Held { key bead: Int, label: Text }

pub type Status =
  | gathering
  | your_sieve
  | your_ballot
  | waiting_for(names: List<Text>)
  | won_by(names: List<Text>)
  | called_off

// The game that was hosted latest comes first, whatever its date. The page breaks ties by that.
export query games(user: User, db: State) -> List<Listing> {
  access.own_games(db, user).map(((id, game)) => Listing {
    id,
    title: game.title,
    status: status(db.names, game, user.id),
    players: named(db.names, game.players),
    tray: game.tray.map(bead => Held { bead, label: game.labels[bead] }),
    date: game.date(),
  })
}

fn status(names: Names, game: Game, user_id: Str) -> Status {
  awaited = game.awaited()
  match game.stage {
    :gathering => :gathering
    :writing(_) if awaited.has(user_id) => :your_sieve
    :voting(vote) if access.is_voter(game, user_id) and not vote.voted.has(user_id) => :your_ballot
    :writing(_) | :voting(_) => :waiting_for(named(names, awaited))
    :won(winners) => :won_by(named(names, winners))
    :called_off => :called_off
  }
}

fn named(names: Names, players: [Text]) -> List<Text> {
  players.map(player => name_of(names, player))
}

pub data Score {
  name: Text,
  played: Int = 0,
  won: Int = 0,
  right_namings: Int = 0,
  right_guesses: Int = 0,
}

pub Score is fields.Fields

// Counts only the games that the user was in, and that someone won. The most wins come first.
export query scores(user: User, db: State) -> List<Score> {
  var by_player = Map<Text, Score>()
  for (id, game) in access.own_games(db, user) {
    if game.stage is not :won(_) { continue }
    for player in game.players {
      edit score = by_player.get_or_insert(player, Score { name: name_of(db.names, player) })
      score.played += 1
      if game.has_won(player) { score.won += 1 }
      score.right_namings += db.turns.count_by(it => it.right_naming, (id, player))
      if game.guessed_right(player) == some(true) { score.right_guesses += 1 }
    }
  }

  by_player.values().sorted_by(score => (-score.won, score.played, score.name[..]))
}
