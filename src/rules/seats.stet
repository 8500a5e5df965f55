// Who may change a game, and who sits in it.
part of rules

pub fn check_seats(before: State, after: State, edit tx: Tx) {
  by_player = after.games.all_changes(before.games, (_, was, saved) => {
    (was is some(old_game) and old_game.players.has(tx.user_id))
      or (saved is some(game) and game.players.has(tx.user_id))
  })

  kept_by_player = tx.keeps_rule("only its players change a game", by_player)
  proved require kept_by_player

  by_host = after.games.all_changes(
    before.games,
    (_, was, saved) => only_host_sets_up(was, saved, tx.user_id),
  )
  kept_by_host = tx.keeps_rule("only its host sets a game up", by_host)
  proved require kept_by_host

  own_seats = after.games.all_changes(
    before.games,
    (_, was, saved) => players_seat_themselves(was, saved, tx.user_id),
  )
  kept_own_seats =
    tx.keeps_rule("players seat themselves, and only the host removes another", own_seats)
  proved require kept_own_seats
}

fn only_host_sets_up(old_game: Game?, new_game: Game?, user_id: Str) -> Bool {
  saved = new_game else return old_game?.host == user_id
  was = old_game else return saved.host == user_id and saved.stage is :gathering
  is_same = saved.title == was.title
    and saved.pace == was.pace
    and saved.labels == was.labels
    and (saved.stage is :gathering) == (was.stage is :gathering)
  saved.host == was.host and (is_same or was.host == user_id)
}

fn players_seat_themselves(old_game: Game?, new_game: Game?, user_id: Str) -> Bool {
  saved = new_game else return true
  was = old_game else return saved.players.all(player => player == user_id)
  saved.players.all(player => was.players.has(player) or player == user_id)
    and was.players.all(
      player => saved.players.has(player) or player == user_id or was.host == user_id
    )
}
