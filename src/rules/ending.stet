// How owners go out, and how a game is won or called off.
part of rules

pub fn check_ending(before: State, after: State, edit tx: Tx) {
  stay_hidden = after.games.all_changes(
    before.games,
    (id, was, saved) => owners_stay_hidden(after, id, was, saved, tx.user_id),
  )
  kept_stay_hidden =
    tx.keeps_rule("an owner is hidden until their bead falls, or they win and show it", stay_hidden)
  proved require kept_stay_hidden

  are_shown = after.games.all_changes(
    before.games,
    (id, was, saved) => fallen_owners_are_shown(after, id, was, saved),
  )
  kept_are_shown = tx.keeps_rule("an owner is shown once their bead has fallen", are_shown)
  proved require kept_are_shown

  ends_fairly = after.games.all_changes(
    before.games,
    (id, was, saved) => last_owner_wins(after, id, was, saved),
  )
  kept_ends_fairly = tx.keeps_rule("the last owner wins, and the game then stays over", ends_fairly)
  proved require kept_ends_fairly

  own_requests = after.games.all_changes(
    before.games,
    (_, was, saved) => players_ask_for_themselves(was, saved, tx.user_id),
  )
  kept_own_requests = tx.keeps_rule(
    "a request to call off is its player's own, and lapses with the turn",
    own_requests,
  )
  proved require kept_own_requests

  is_agreed = after.games.all_changes(
    before.games,
    (_, was, saved) => owners_agree_to_call_off(was, saved, tx.user_id),
  )
  kept_is_agreed =
    tx.keeps_rule("calling off takes every owner who's still in and isn't away", is_agreed)
  proved require kept_is_agreed

  is_dated =
    after.games.all_changes(before.games, (_, was, saved) => end_is_dated(was, saved, tx.now))
  kept_is_dated = tx.keeps_rule("a game is dated as it ends, and that date never changes", is_dated)
  proved require kept_is_dated
}

fn owners_stay_hidden(db: State, id: Str, old_game: Game?, new_game: Game?, user_id: Str) -> Bool {
  saved = new_game else return true
  was = old_game else return saved.shown.is_empty()
  saved.shown.all((player, bead) => {
    is_winners_choice = player == user_id and was.stage is :won(_)
    was.shown.get(player) == some(bead)
      or (bead_of(db.beads, id, player) == some(bead)
        and (not saved.tray.has(bead) or is_winners_choice))
  })
}

fn fallen_owners_are_shown(db: State, id: Str, old_game: Game?, new_game: Game?) -> Bool {
  (some(was), some(saved)) = (old_game, new_game) else return true
  if saved.turn == was.turn { return was.shown.all((player, _) => saved.shown.has(player)) }
  saved.players.all(player => {
    bead_of(db.beads, id, player) is some(bead)
      and (saved.tray.has(bead) or saved.shown.get(player) == some(bead))
  })
}

fn last_owner_wins(db: State, id: Str, old_game: Game?, new_game: Game?) -> Bool {
  (some(was), some(saved)) = (old_game, new_game) else return true
  if was.stage is :won(_) | :called_off {
    return saved.stage == was.stage and saved.tray == was.tray
  }

  // Beads only fall as a turn ends, so nothing else can decide a game.
  if saved.turn == was.turn { return saved.stage is not :won(_) }
  is_fair_stage(
    saved.stage,
    owners_in(db.beads, id, was.players, was.tray),
    owners_in(db.beads, id, saved.players, saved.tray),
  )
}

// Whether a turn may lead to this stage, given the owners who were in before it and those who are
// left.
pub fn is_fair_stage(stage: Stage, were_in: [Text], left: [Text]) -> Bool {
  match stage {
    :gathering | :voting(_) | :called_off => false
    :writing(writer) => left.size >= 2 and left.has(writer)
    :won(winners) if left.is_empty() => winners == were_in
    :won(winners) => left.size == 1 and winners == left
  }
}

// A request to call the game off is made or taken back only by its own player, and lasts no longer
// than its turn.
fn players_ask_for_themselves(old_game: Game?, new_game: Game?, user_id: Str) -> Bool {
  saved = new_game else return true
  was = old_game else return saved.asking_to_stop.is_empty()
  if saved.turn != was.turn { return saved.asking_to_stop.is_empty() }
  saved.asking_to_stop.all(player => player == user_id or was.asking_to_stop.has(player))
    and was.asking_to_stop.all(player => player == user_id or saved.asking_to_stop.has(player))
}

// Until a game is over, the owners who are shown are those whose beads have fallen.
fn owners_agree_to_call_off(old_game: Game?, new_game: Game?, user_id: Str) -> Bool {
  (some(was), some(saved)) = (old_game, new_game) else return true
  if saved.stage is not :called_off or was.stage is :called_off { return true }
  saved.asking_to_stop.has(user_id) and was.players.all(player => {
    was.shown.has(player)
      or was.away.has(player)
      or (saved.asking_to_stop.has(player) and not was.shown.has(user_id))
  })
}

// This judges the date that the home screen is given, wherever that's kept.
fn end_is_dated(old_game: Game?, new_game: Game?, now: Moment) -> Bool {
  (some(was), some(saved)) = (old_game, new_game) else return true
  if was.stage is :won(_) | :called_off { return saved.date() == was.date() }
  saved.stage is not :won(_) | :called_off or saved.date() == now
}
