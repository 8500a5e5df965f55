// The clock, and who may be left out when it runs down.
part of rules

pub fn check_clock(before: State, after: State, edit tx: Tx) {
  on_time = after.games.all_changes(
    before.games,
    (_, was, saved) => clock_starts_with_each_wait(was, saved, tx.now),
  )
  kept_on_time =
    tx.keeps_rule("the clock starts at the deal, a sieve or a turn's end, and only then", on_time)
  proved require kept_on_time

  is_patient = after.games.all_changes(
    before.games,
    (id, was, saved) => nobody_is_hurried(after, id, was, saved, tx.now),
  )
  tx.guard_rule("nobody is left out of a turn before their time is up", is_patient)

  // A vote ends by its list of who has voted, and this rule goes by the saved ballots. `keeps_rule`
  // would ask for a proof from any rows at all, where those may disagree. So it's proved of valid
  // rows, and every change is proved to keep them valid. The `if` only leaves out the tests that
  // break a rule on purpose.
  if not tx.skips_proof {
    proved require if is_valid(before) { is_patient }
    proved require if is_valid(before) { is_valid(after) }
  }

  were_late =
    after.games.all_changes(before.games, (_, was, saved) => only_the_late_are_away(was, saved))
  kept_were_late = tx.keeps_rule("only someone who missed their move is marked as away", were_late)
  proved require kept_were_late
}

// A clock that isn't restarted cuts the next player's time short, and one that's restarted too
// often lets a player stall the game.
fn clock_starts_with_each_wait(old_game: Game?, new_game: Game?, now: Moment) -> Bool {
  (some(was), some(saved)) = (old_game, new_game) else return true
  is_new_wait = saved.turn != was.turn
    or (was.stage is :gathering and saved.stage is not :gathering)
    or (was.stage is :writing(_) and saved.stage is :voting(_))
  saved.since == if is_new_wait { now } else { was.since }
}

fn nobody_is_hurried(db: State, id: Str, old_game: Game?, new_game: Game?, now: Moment) -> Bool {
  (some(was), some(saved)) = (old_game, new_game) else return true
  if now >= was.since + was.pace.patience { return true }
  all_voted = was.stage is :voting(vote) and was.players.all(player => {
    player == vote.writer or was.away.has(player) or db.ballots.has((id, was.turn, player))
  })

  // A naming is the writer's own move, and has no voters.
  saved.away.all(player => was.away.has(player))
    and (saved.turn == was.turn or all_voted or naming_between(db, id, was, saved) is not none)
}

// Someone who is away isn't waited for, so marking the wrong player would leave them out of turns.
fn only_the_late_are_away(old_game: Game?, new_game: Game?) -> Bool {
  (some(was), some(saved)) = (old_game, new_game) else return true
  saved.away.all(
    player => was.away.has(player)
      or (saved.turn != was.turn and match was.stage {
        :writing(writer) => player == writer
        :voting(vote) => player != vote.writer and not vote.voted.has(player)
        else => false
      })
  )
}

// Whoever is shown as having voted has a ballot. That's true of a new server and every change keeps
// it true, so a rule's proof may rest on it.
spec fn is_valid(db: State) -> Bool {
  every id: Text {
    if db.games.row(id) is some(game) and game.stage is :voting(vote) {
      every voter in vote.voted { db.ballots.row((id, game.turn, voter)) is not none }
    }
  }
}

pub proof fn new_state_is_valid() { claim is_valid(State {}) }
