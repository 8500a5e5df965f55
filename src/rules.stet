// What may happen to a saved game, whichever mutation changes it. `State.rules` applies these. None
// of them calls the code that the mutations use, so a slip there can't also change a rule. They
// only share the definition of an invisible character.
import unicode
import server/private_rows { Private }
import server/store
import ../share/terms { Bead, Label }
import ./game { Game, Naming, Stage, Turn }
import ./invisible
import ./sieve { Ballot }
import ./state { State }

type Beads = store.Table<(Text, Text), Private<Bead>>
type Ballots = store.Table<(Text, Int, Text), Private<Ballot>>

pub fn only_host_sets_up(old_game: Game?, new_game: Game?, user_id: Str) -> Bool {
  now = new_game else return old_game?.host == user_id
  was = old_game else return now.host == user_id and now.stage is :gathering
  is_same = now.title == was.title
    and now.pace == was.pace
    and now.labels == was.labels
    and (now.stage is :gathering) == (was.stage is :gathering)
  now.host == was.host and (is_same or was.host == user_id)
}

pub fn all_differ(labels: [Label]) -> Bool {
  Set.of(labels.map(label => unicode.name_key(invisible.strip(label)))).size == labels.size
}

// What an earlier release saved may stay as it is, and a rematch may keep its game's name.
pub fn new_words_can_be_seen(before: State, old_game: Game?, new_game: Game?) -> Bool {
  now = new_game else return true
  title_passes = old_game?.title == now.title
    or (now.rematch_of is some(earlier) and before.games.get(earlier)?.title == now.title)
    or not invisible.looks_blank(now.title)
  labels_pass =
    old_game?.labels == now.labels or not now.labels.any(label => invisible.looks_blank(label))
  sieve_passes = match (old_game?.stage, now.stage) {
    (some(:writing(_)), :voting(vote)) => not invisible.looks_blank(vote.sieve)
    _ => true
  }

  title_passes and labels_pass and sieve_passes
}

// The other rules say how a game changes, so they rest on how it begins.
pub fn starts_fresh(old_game: Game?, new_game: Game?) -> Bool {
  (none, some(now)) = (old_game, new_game) else return true
  now.turn == 1 and now.tray == terms.all_beads and now.away.is_empty()
}

pub fn players_seat_themselves(old_game: Game?, new_game: Game?, user_id: Str) -> Bool {
  now = new_game else return true
  was = old_game else return now.players.all(player => player == user_id)
  now.players.all(player => was.players.has(player) or player == user_id)
    and was.players.all(
      player => now.players.has(player) or player == user_id or was.host == user_id
    )
}

pub fn deal_fixes_the_table(old_game: Game?, new_game: Game?) -> Bool {
  was = old_game else return true
  was.stage is :gathering
    or (new_game is some(now)
      and now.stage is not :gathering
      and now.labels == was.labels
      and now.players == was.players
      and now.pace == was.pace)
}

pub fn deal_is_fair(db: State, id: Str, old_game: Game?, new_game: Game?) -> Bool {
  (some(was), some(now)) = (old_game, new_game) else return true
  if was.stage is not :gathering or now.stage is :gathering { return true }
  dealt = now.players.map(player => bead_of(db.beads, id, player))
  dealt.size >= 3 and dealt.all(bead => bead is not none) and Set.of(dealt).size == dealt.size
}

pub fn writer_sets_the_sieve(old_game: Game?, new_game: Game?, user_id: Str) -> Bool {
  (some(was), some(now)) = (old_game, new_game) else return true
  is_same_turn = now.turn == was.turn
  match (was.stage, now.stage) {
    (:writing(writer), :voting(vote)) =>
      is_same_turn and writer == user_id and vote.writer == writer
    (:voting(earlier), :voting(vote)) =>
      is_same_turn and vote.writer == earlier.writer and vote.sieve == earlier.sieve
    (_, :voting(_)) => false
    (:writing(earlier), :writing(writer)) => not is_same_turn or writer == earlier
    (:voting(_), :writing(_)) => not is_same_turn
    _ => true
  }
}

pub fn is_open_to(db: State, id: Str, turn: Int, voter: Str) -> Bool {
  game = db.games.get(id) else return false
  game.turn == turn
    and game.players.has(voter)
    and game.stage is :voting(vote)
    and vote.writer != voter
}

pub fn is_counted_in(db: State, id: Str, turn: Int, voter: Str) -> Bool {
  game = db.games.get(id) else return false
  game.turn != turn or (game.stage is :voting(vote) and vote.voted.has(voter))
}

pub fn voters_have_ballots(ballots: Ballots, id: Str, new_game: Game?) -> Bool {
  game = new_game else return true
  :voting(vote) = game.stage else return true
  vote.voted.all(voter => ballots.has((id, game.turn, voter)))
}

pub fn tray_follows_the_ballots(db: State, id: Str, old_game: Game?, new_game: Game?) -> Bool {
  (some(was), some(now)) = (old_game, new_game) else return true
  if naming_between(db, id, was, now) is not none { return true }
  ballots = ballots_on(db.ballots, id, was.turn, was.players)
  is_shaken = now.turn != was.turn and was.stage is :voting(_) and ballots.size >= 2
  if not is_shaken { return now.tray == was.tray }
  held = held_by(ballots, was.tray)
  if held.is_empty() { now.tray == was.tray } else { now.tray == held }
}

// The naming that this change has ended a turn with, if any. The next three rules judge it.
fn naming_between(db: State, id: Str, was: Game, now: Game) -> Naming? {
  if now.turn == was.turn { return none }
  :named(naming) = (try db.turns.get((id, was.turn))).outcome else return none
  naming
}

// Until a game is over, the owners who are shown are those who are out.
pub fn naming_is_allowed(
  before: State,
  after: State,
  id: Str,
  old_game: Game?,
  new_game: Game?,
  user_id: Str,
) -> Bool {
  (some(was), some(now)) = (old_game, new_game) else return true
  naming = naming_between(after, id, was, now) else return true
  may_name(before, id, was, user_id, naming.bead, naming.rival)
    and now.away == was.away.filter(player => player != user_id)
}

pub fn may_name(db: State, id: Str, game: Game, namer: Str, bead: Bead, rival: Str) -> Bool {
  game.stage is :writing(writer)
    and writer == namer
    and db.turns.all().under(id).values().count(turn => turn.outcome is :shaken(_) | :jammed) >= 3
    and game.tray.has(bead)
    and game.players.has(rival)
    and rival != namer
    and not game.shown.has(rival)
}

pub fn naming_drops_its_beads(
  db: State,
  id: Str,
  old_game: Game?,
  new_game: Game?,
  user_id: Str,
) -> Bool {
  (some(was), some(now)) = (old_game, new_game) else return true
  naming = naming_between(db, id, was, now) else return true
  now.tray == left_by_naming(db.beads, id, was.tray, user_id, naming.bead, naming.rival)
}

// This doesn't look at what was named, so it holds even if the rule above is mistaken.
pub fn naming_puts_some_out(db: State, id: Str, old_game: Game?, new_game: Game?) -> Bool {
  (some(was), some(now)) = (old_game, new_game) else return true
  if naming_between(db, id, was, now) is none { return true }
  was.players.any(player => not was.shown.has(player) and now.shown.has(player))
    and was.players.any(player => not now.shown.has(player))
}

pub fn owners_stay_hidden(
  db: State,
  id: Str,
  old_game: Game?,
  new_game: Game?,
  user_id: Str,
) -> Bool {
  now = new_game else return true
  was = old_game else return now.shown.is_empty()
  now.shown.all((player, bead) => {
    is_winners_choice = player == user_id and was.stage is :won(_)
    was.shown.get(player) == some(bead)
      or (bead_of(db.beads, id, player) == some(bead)
        and (not now.tray.has(bead) or is_winners_choice))
  })
}

pub fn fallen_owners_are_shown(db: State, id: Str, old_game: Game?, new_game: Game?) -> Bool {
  (some(was), some(now)) = (old_game, new_game) else return true
  if now.turn == was.turn { return was.shown.all((player, _) => now.shown.has(player)) }
  now.players.all(player => {
    bead_of(db.beads, id, player) is some(bead)
      and (now.tray.has(bead) or now.shown.get(player) == some(bead))
  })
}

pub fn last_owner_wins(db: State, id: Str, old_game: Game?, new_game: Game?) -> Bool {
  (some(was), some(now)) = (old_game, new_game) else return true
  if was.stage is :won(_) | :called_off { return now.stage == was.stage and now.tray == was.tray }

  // Beads only fall as a turn ends, so nothing else can decide a game.
  if now.turn == was.turn { return now.stage is not :won(_) }
  is_fair_stage(
    now.stage,
    owners_in(db.beads, id, was.players, was.tray),
    owners_in(db.beads, id, now.players, now.tray),
  )
}

// This judges the date that the home screen is given, wherever that's kept.
pub fn end_is_dated(old_game: Game?, new_game: Game?, time: Moment) -> Bool {
  (some(was), some(now)) = (old_game, new_game) else return true
  if was.stage is :won(_) | :called_off { return now.last_move() == was.last_move() }
  now.stage is not :won(_) | :called_off or now.last_move() == time
}

// A request to call the game off is made or taken back only by its own player, and lasts no longer
// than its turn.
pub fn players_ask_for_themselves(old_game: Game?, new_game: Game?, user_id: Str) -> Bool {
  now = new_game else return true
  was = old_game else return now.asking_to_stop.is_empty()
  if now.turn != was.turn { return now.asking_to_stop.is_empty() }
  now.asking_to_stop.all(player => player == user_id or was.asking_to_stop.has(player))
    and was.asking_to_stop.all(player => player == user_id or now.asking_to_stop.has(player))
}

// Until a game is over, the owners who are shown are those whose beads have fallen.
pub fn owners_agree_to_call_off(old_game: Game?, new_game: Game?, user_id: Str) -> Bool {
  (some(was), some(now)) = (old_game, new_game) else return true
  if now.stage is not :called_off or was.stage is :called_off { return true }
  now.asking_to_stop.has(user_id) and was.players.all(player => {
    was.shown.has(player)
      or was.away.has(player)
      or (now.asking_to_stop.has(player) and not was.shown.has(user_id))
  })
}

// A game has room for one guess under each player's id, so this also keeps them to one each.
pub fn guesses_are_own_and_final(old_game: Game?, new_game: Game?, user_id: Str) -> Bool {
  now = new_game else return true
  was = old_game else return now.guesses.is_empty()
  now.guesses.all((player, _) => player == user_id or was.guesses.has(player))
    and was.guesses.all((player, bead) => now.guesses.get(player) == some(bead))
}

pub fn new_guesses_are_allowed(old_game: Game?, new_game: Game?) -> Bool {
  (some(was), some(now)) = (old_game, new_game) else return true
  now.guesses.all((player, bead) => was.guesses.has(player) or may_guess(was, player, bead))
}

pub fn may_guess(game: Game, guesser: Str, bead: Bead) -> Bool {
  game.stage is :won([winner])
    and not game.shown.has(winner)
    and game.players.has(guesser)
    and guesser != winner
    and game.tray.has(bead)
}

// Whether a turn may lead to this stage, given the owners who were in before it and those who are
// left.
pub fn is_fair_stage(stage: Stage, were_in: [Text], left: [Text]) -> Bool {
  match stage {
    :gathering | :voting(_) | :called_off => false
    :writing(writer) => left.size >= 2 and left.has(writer)
    :won(winners) if left.is_empty() => winners == were_in
    :won(winners) => left.size == 1 and winners == left
  }
}

pub fn turn_is_recorded(db: State, id: Str, old_game: Game?, new_game: Game?) -> Bool {
  (some(was), some(now)) = (old_game, new_game) else return true
  if now.turn == was.turn { return true }
  record = db.turns.get((id, was.turn)) else return false
  now.turn > was.turn
    and now.turn - 1 == was.turn
    and if record.outcome is :named(_) {
      is_true_naming(record, was, now.tray, db.beads, id)
    } else {
      is_true_record(record, was.stage, was.tray, ballots_on(db.ballots, id, was.turn, was.players))
    }
}

// Whether this is the record of a naming that was made in this game, and left these beads.
pub fn is_true_naming(record: Turn, game: Game, left: [Bead], beads: Beads, id: Str) -> Bool {
  game.stage is :writing(writer)
    and record.writer == writer
    and record.sieve is none
    and record.outcome is :named(naming)
    and naming.is_right == (bead_of(beads, id, naming.rival) == some(naming.bead))
    and naming.fallen == game.tray.filter(bead => not left.has(bead))
}

// Whether this is the record of a turn that ended at this stage, with this tray and these ballots.
pub fn is_true_record(record: Turn, stage: Stage, tray: [Bead], ballots: [Ballot]) -> Bool {
  held = held_by(ballots, tray)
  match stage {
    :writing(writer) =>
      record.writer == writer and record.sieve is none and record.outcome is :skipped
    :voting(vote) => record.writer == vote.writer
      and record.sieve == some(vote.sieve)
      and match record.outcome {
        :skipped | :named(_) => false
        :set_aside => ballots.size < 2
        :jammed => ballots.size >= 2 and held.is_empty()
        :shaken(fallen) => ballots.size >= 2
          and not held.is_empty()
          and fallen == tray.filter(bead => not held.has(bead))
      }
    else => false
  }
}

// A clock that isn't restarted cuts the next player's time short, and one that's restarted too
// often lets a player stall the game.
pub fn clock_starts_with_each_wait(old_game: Game?, new_game: Game?, time: Moment) -> Bool {
  (some(was), some(now)) = (old_game, new_game) else return true
  is_new_wait = now.turn != was.turn
    or (was.stage is :gathering and now.stage is not :gathering)
    or (was.stage is :writing(_) and now.stage is :voting(_))
  now.since == if is_new_wait { time } else { was.since }
}

// Someone who is away isn't waited for, so marking the wrong player would leave them out of turns.
pub fn only_the_late_are_away(old_game: Game?, new_game: Game?) -> Bool {
  (some(was), some(now)) = (old_game, new_game) else return true
  now.away.all(
    player => was.away.has(player)
      or (now.turn != was.turn and match was.stage {
        :writing(writer) => player == writer
        :voting(vote) => player != vote.writer and not vote.voted.has(player)
        else => false
      })
  )
}

pub fn nobody_is_hurried(
  db: State,
  id: Str,
  old_game: Game?,
  new_game: Game?,
  time: Moment,
) -> Bool {
  (some(was), some(now)) = (old_game, new_game) else return true
  if time >= was.since + was.pace.patience { return true }
  all_voted = was.stage is :voting(vote) and was.players.all(player => {
    player == vote.writer or was.away.has(player) or db.ballots.has((id, was.turn, player))
  })

  // A naming is the writer's own move, and has no voters.
  now.away.all(player => was.away.has(player))
    and (now.turn == was.turn or all_voted or naming_between(db, id, was, now) is not none)
}

// Proofs elsewhere name the functions below, but main.stet doesn't let any code look at a secret
// through them.

pub fn owners_in(beads: Beads, id: Str, players: [Text], tray: [Bead]) -> List<Text> {
  players.filter(player => bead_of(beads, id, player) is some(bead) and tray.has(bead))
}

pub fn bead_of(beads: Beads, id: Str, player: Str) -> Bead? {
  (try beads.get((id, player))).read(private_rows.read_as(player))
}

pub fn ballots_on(ballots: Ballots, id: Str, turn: Int, players: [Text]) -> List<Ballot> {
  players.filter_map(player => ballot_of(ballots, id, turn, player))
}

pub fn ballot_of(ballots: Ballots, id: Str, turn: Int, voter: Str) -> Ballot? {
  (try ballots.get((id, turn, voter))).read(private_rows.read_as(voter))
}

// The beads that stay when `namer` says that `named` is `rival`'s.
pub fn left_by_naming(
  beads: Beads,
  id: Str,
  tray: [Bead],
  namer: Str,
  named: Bead,
  rival: Str,
) -> List<Bead> {
  is_right = bead_of(beads, id, rival) == some(named)
  tray.filter(bead => bead != named and (is_right or bead_of(beads, id, namer) != some(bead)))
}

// The beads that at least half the voters ticked.
pub fn held_by(ballots: [Ballot], tray: [Bead]) -> List<Bead> {
  tray.filter(bead => 2 * ballots.count(ballot => ballot.ticked.has(bead)) >= ballots.size)
}
