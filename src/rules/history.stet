// The record of each turn.
part of rules

pub fn check_history(before: State, after: State, edit tx: Tx) {
  record_stands = after.turns.all_old_rows(before.turns, _ => false)
  kept_record_stands = tx.keeps_rule("the record of a turn is never rewritten", record_stands)
  proved require kept_record_stands

  is_recorded = after.games.all_changes(
    before.games,
    (id, was, saved) => turn_is_recorded(after, id, was, saved),
  )
  kept_is_recorded = tx.keeps_rule("each turn that ends is recorded as it went", is_recorded)
  proved require kept_is_recorded

  was_played = after.turns.all_changes(before.turns, (place, _, _) => {
    before.games.get(place.0)?.turn == place.1 and after.games.get(place.0)?.turn != place.1
  })

  kept_was_played = tx.keeps_rule("a turn is only recorded as it ends", was_played)
  proved require kept_was_played
}

fn turn_is_recorded(db: State, id: Str, old_game: Game?, new_game: Game?) -> Bool {
  (some(was), some(saved)) = (old_game, new_game) else return true
  if saved.turn == was.turn { return true }
  record = db.turns.get((id, was.turn)) else return false
  saved.turn > was.turn
    and saved.turn - 1 == was.turn
    and if record.outcome is :named(_) {
      is_true_naming(record, was, saved.tray, db.beads, id)
    } else {
      is_true_record(record, was.stage, was.tray, ballots_on(db.ballots, id, was.turn, was.players))
    }
}

// Whether this is the record of a naming that was made in this game, and left these beads.
pub fn is_true_naming(record: Turn, game: Game, left: [Bead], beads: Beads, id: Str) -> Bool {
  game.stage is :writing(writer)
    and record.writer == writer
    and record.sieve is none
    and record.outcome is :named(naming)
    and naming.is_right == (bead_of(beads, id, naming.rival) == some(naming.bead))
    and naming.fallen == game.tray.filter(bead => not left.has(bead))
}

// Whether this is the record of a turn that ended at this stage, with this tray and these ballots.
pub fn is_true_record(record: Turn, stage: Stage, tray: [Bead], ballots: [Ballot]) -> Bool {
  held = held_by(ballots, tray)
  match stage {
    :writing(writer) =>
      record.writer == writer and record.sieve is none and record.outcome is :skipped
    :voting(vote) => record.writer == vote.writer
      and record.sieve == some(vote.sieve)
      and match record.outcome {
        :skipped | :named(_) => false
        :set_aside => ballots.size < 2
        :jammed => ballots.size >= 2 and held.is_empty()
        :shaken(fallen) => ballots.size >= 2
          and not held.is_empty()
          and fallen == tray.filter(bead => not held.has(bead))
      }
    else => false
  }
}
