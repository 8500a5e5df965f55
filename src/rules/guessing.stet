// Guesses at the winner's bead.
part of rules

pub fn check_guessing(before: State, after: State, edit tx: Tx) {
  own_guesses = after.games.all_changes(
    before.games,
    (_, was, saved) => guesses_are_own_and_final(was, saved, tx.user_id),
  )
  kept_own_guesses = tx.keeps_rule("a guess is its player's own, and never changes", own_guesses)
  proved require kept_own_guesses

  are_allowed =
    after.games.all_changes(before.games, (_, was, saved) => new_guesses_are_allowed(was, saved))
  kept_are_allowed = tx.keeps_rule(
    "until a lone winner shows their bead, the others may guess one that's in the tray",
    are_allowed,
  )
  proved require kept_are_allowed
}

// A game has room for one guess under each player's id, so this also keeps them to one each.
fn guesses_are_own_and_final(old_game: Game?, new_game: Game?, user_id: Str) -> Bool {
  saved = new_game else return true
  was = old_game else return saved.guesses.is_empty()
  saved.guesses.all((player, _) => player == user_id or was.guesses.has(player))
    and was.guesses.all((player, bead) => saved.guesses.get(player) == some(bead))
}

fn new_guesses_are_allowed(old_game: Game?, new_game: Game?) -> Bool {
  (some(was), some(saved)) = (old_game, new_game) else return true
  saved.guesses.all((player, bead) => was.guesses.has(player) or may_guess(was, player, bead))
}

pub fn may_guess(game: Game, guesser: Str, bead: Bead) -> Bool {
  game.stage is :won([winner])
    and not game.shown.has(winner)
    and game.players.has(guesser)
    and guesser != winner
    and game.tray.has(bead)
}
