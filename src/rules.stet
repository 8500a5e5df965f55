// What may happen to a saved game, whichever mutation changes it. `State.rules` applies these. None
// of them calls the code that the mutations use, so a slip there can't also change a rule.
import unicode
import ../share/terms { Label }
import ./game { Game }

pub fn only_host_sets_up(old_game: Game?, new_game: Game?, user_id: Str) -> Bool {
  now = new_game else return old_game?.host == user_id
  was = old_game else return now.host == user_id
  is_same = now.title == was.title and now.pace == was.pace and now.labels == was.labels
  now.host == was.host and (is_same or was.host == user_id)
}

pub fn all_differ(labels: [Label]) -> Bool {
  Set.of(labels.map(label => unicode.name_key(label))).size == labels.size
}

pub fn players_seat_themselves(old_game: Game?, new_game: Game?, user_id: Str) -> Bool {
  now = new_game else return true
  was = old_game else return now.players.all(player => player == user_id)
  now.players.all(player => was.players.has(player) or player == user_id)
    and was.players.all(
      player => now.players.has(player) or player == user_id or was.host == user_id
    )
}
