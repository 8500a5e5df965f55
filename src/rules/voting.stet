// A vote, from its sieve to its shake.
part of rules

pub fn check_voting(before: State, after: State, edit tx: Tx) {
  by_writer = after.games.all_changes(
    before.games,
    (_, was, saved) => writer_sets_the_sieve(was, saved, tx.user_id),
  )
  kept_by_writer =
    tx.keeps_rule("only the writer sets a turn's sieve, and it's never reworded", by_writer)
  proved require kept_by_writer

  own_ballots = after.ballots.all_changes(before.ballots, (place, _, ballot) => {
    ballot?.owner == tx.user_id
      and place.2 == tx.user_id
      and is_open_to(before, place.0, place.1, tx.user_id)
  })

  kept_own_ballots = tx.keeps_rule(
    "each player but the writer casts their own ballot, while the vote is open",
    own_ballots,
  )
  proved require kept_own_ballots

  are_counted_in = after.ballots.all_changes(
    before.ballots,
    (place, _, _) => is_counted_in(after, place.0, place.1, place.2),
  )
  kept_are_counted_in =
    tx.keeps_rule("whoever hands in a ballot is no longer waited for", are_counted_in)
  proved require kept_are_counted_in

  as_voted = after.games.all_changes(
    before.games,
    (id, was, saved) => tray_follows_the_ballots(after, id, was, saved),
  )
  kept_as_voted =
    tx.keeps_rule("the tray changes only as two or more ballots say, or by a naming", as_voted)
  proved require kept_as_voted
}

// `State.invariants` applies this one, so that it's also tested of the games that a release starts
// with.
pub fn check_voters(before: State, after: State, edit checks: Checks) {
  have_ballots = after.games.all_changes(
    before.games,
    (id, _, saved) => voters_have_ballots(after.ballots, id, saved),
  )
  checks.guard_rule("whoever is shown as having voted has a ballot", have_ballots)
}

fn writer_sets_the_sieve(old_game: Game?, new_game: Game?, user_id: Str) -> Bool {
  (some(was), some(saved)) = (old_game, new_game) else return true
  is_same_turn = saved.turn == was.turn
  match (was.stage, saved.stage) {
    (:writing(writer), :voting(vote)) =>
      is_same_turn and writer == user_id and vote.writer == writer
    (:voting(earlier), :voting(vote)) =>
      is_same_turn and vote.writer == earlier.writer and vote.sieve == earlier.sieve
    (_, :voting(_)) => false
    (:writing(earlier), :writing(writer)) => not is_same_turn or writer == earlier
    (:voting(_), :writing(_)) => not is_same_turn
    _ => true
  }
}

pub fn is_open_to(db: State, id: Str, turn: Int, voter: Str) -> Bool {
  game = db.games.get(id) else return false
  game.turn == turn
    and game.players.has(voter)
    and game.stage is :voting(vote)
    and vote.writer != voter
}

fn is_counted_in(db: State, id: Str, turn: Int, voter: Str) -> Bool {
  game = db.games.get(id) else return false
  game.turn != turn or (game.stage is :voting(vote) and vote.voted.has(voter))
}

fn tray_follows_the_ballots(db: State, id: Str, old_game: Game?, new_game: Game?) -> Bool {
  (some(was), some(saved)) = (old_game, new_game) else return true
  if naming_between(db, id, was, saved) is not none { return true }
  ballots = ballots_on(db.ballots, id, was.turn, was.players)
  is_shaken = saved.turn != was.turn and was.stage is :voting(_) and ballots.size >= 2
  if not is_shaken { return saved.tray == was.tray }
  held = held_by(ballots, was.tray)
  if held.is_empty() { saved.tray == was.tray } else { saved.tray == held }
}

fn voters_have_ballots(ballots: Ballots, id: Str, new_game: Game?) -> Bool {
  game = new_game else return true
  :voting(vote) = game.stage else return true
  vote.voted.all(voter => ballots.has((id, game.turn, voter)))
}

// The beads that at least half the voters ticked.
pub fn held_by(ballots: [Ballot], tray: [Bead]) -> List<Bead> {
  tray.filter(bead => 2 * ballots.count(ballot => ballot.ticked.has(bead)) >= ballots.size)
}
