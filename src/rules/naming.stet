// Naming a bead as a rival's.
part of rules

pub fn check_naming(before: State, after: State, edit tx: Tx) {
  is_allowed = after.games.all_changes(
    before.games,
    (id, was, saved) => naming_is_allowed(before, after, id, was, saved, tx.user_id),
  )
  kept_is_allowed = tx.keeps_rule(
    "after three shakes, the writer may name a bead in the tray as a rival's, and is then back",
    is_allowed,
  )
  proved require kept_is_allowed

  as_named = after.games.all_changes(
    before.games,
    (id, was, saved) => naming_drops_its_beads(after, id, was, saved, tx.user_id),
  )
  kept_as_named =
    tx.keeps_rule("a naming drops the named bead, and the namer's just when it's wrong", as_named)
  proved require kept_as_named

  some_are_out = after.games.all_changes(
    before.games,
    (id, was, saved) => naming_puts_some_out(after, id, was, saved),
  )
  tx.guard_rule("a naming puts someone out, and never everyone", some_are_out)

  // `keeps_rule` would ask for a proof from any rows at all, and this rule fails if two players
  // share a bead. So it's proved of sound games, and every change is proved to keep them sound.
  // The `if` only leaves out the tests that break a rule on purpose. package.stet lets no mutation
  // skip its proof.
  if not tx.skips_proof {
    proved require if owners_are_sound(before) { some_are_out }
    proved require if owners_are_sound(before) { owners_are_sound(after) }
  }
}

// The naming that this change has ended a turn with, if any.
fn naming_between(db: State, id: Str, was: Game, saved: Game) -> Naming? {
  if saved.turn == was.turn { return none }
  :named(naming) = (try db.turns.get((id, was.turn))).outcome else return none
  naming
}

// Until a game is over, the owners who are shown are those who are out.
fn naming_is_allowed(
  before: State,
  after: State,
  id: Str,
  old_game: Game?,
  new_game: Game?,
  user_id: Str,
) -> Bool {
  (some(was), some(saved)) = (old_game, new_game) else return true
  naming = naming_between(after, id, was, saved) else return true
  may_name(before, id, was, user_id, naming.bead, naming.rival)
    and saved.away == was.away.filter(player => player != user_id)
}

pub fn may_name(db: State, id: Str, game: Game, namer: Str, bead: Bead, rival: Str) -> Bool {
  game.stage is :writing(writer)
    and writer == namer
    and db.turns.all().under(id).values().count(turn => turn.outcome is :shaken(_) | :jammed) >= 3
    and game.tray.has(bead)
    and game.players.has(rival)
    and rival != namer
    and not game.shown.has(rival)
}

fn naming_drops_its_beads(
  db: State,
  id: Str,
  old_game: Game?,
  new_game: Game?,
  user_id: Str,
) -> Bool {
  (some(was), some(saved)) = (old_game, new_game) else return true
  naming = naming_between(db, id, was, saved) else return true
  saved.tray == left_by_naming(db.beads, id, was.tray, user_id, naming.bead, naming.rival)
}

// The beads that stay when `namer` says that `named` is `rival`'s.
pub fn left_by_naming(
  beads: Beads,
  id: Str,
  tray: [Bead],
  namer: Str,
  named: Bead,
  rival: Str,
) -> List<Bead> {
  is_right = bead_of(beads, id, rival) == some(named)
  tray.filter(bead => bead != named and (is_right or bead_of(beads, id, namer) != some(bead)))
}

// This doesn't look at what was named, so it holds even if `left_by_naming` is mistaken.
fn naming_puts_some_out(db: State, id: Str, old_game: Game?, new_game: Game?) -> Bool {
  (some(was), some(saved)) = (old_game, new_game) else return true
  if naming_between(db, id, was, saved) is none { return true }
  was.players.any(player => not was.shown.has(player) and saved.shown.has(player))
    and was.players.any(player => not saved.shown.has(player))
}

// A lobby has a full tray. While a game is under way, no two players share a bead, an owner who
// isn't shown has theirs in the tray, and the writer is one of those.
spec fn owners_are_sound(db: State) -> Bool {
  every id: Text {
    if db.games.row(id) is some(game) {
      (if game.stage is :gathering { game.tray == terms.all_beads and game.shown.is_empty() })
        and (if game.stage is :writing(writer) { not game.shown.has(writer) })
        and if game.stage is :writing(_) | :voting(_) {
          every player in game.players {
            bead_of(db.beads, id, player) is some(bead)
              and (game.shown.has(player) or game.tray.has(bead))
              and every other in game.players {
                other == player or bead_of(db.beads, id, other) != some(bead)
              }
          }
        }
    }
  }
}

pub proof fn new_state_is_sound() { claim owners_are_sound(State {}) }
