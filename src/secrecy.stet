// Proofs that what a player is sent doesn't depend on anyone else's secrets. Nothing calls these
// functions. Each runs the real code with two different secrets, and compares what it gives. List a
// new query or move here too.
import calls { Edit }
import server/backend { Now, Tx, User }
import server/private_rows { Private }
import ../share/terms { Bead, Setup, Sieve }
import ./account
import ./board
import ./deal
import ./ending
import ./game { Game }
import ./guessing
import ./home
import ./invitations
import ./lobby
import ./naming
import ./referee
import ./rules
import ./sieve { Ballot }
import ./state { State }
import ./turns
import ./waiting

// Giving another player a different bead makes no difference to any board that the user asks for.
pub fn keeps_beads_secret(
  edit db: State,
  user: User,
  asked_id: Text,
  id: Text,
  player: Text,
  bead: Bead,
) -> ProofOnly<Bool> fails nothing {
  claim result

  if player == user.id { return proof_only(true) }
  before = reply(() => board.get(user, db, asked_id))
  db.beads.put((id, player), Private(player, bead))
  after = reply(() => board.get(user, db, asked_id))
  proof_only(identical(before, after))
}

// Nor does changing what another player has ticked, on any turn.
pub fn keeps_ballots_secret(
  edit db: State,
  user: User,
  asked_id: Text,
  id: Text,
  turn: Int,
  voter: Text,
  ballot: Ballot,
) -> ProofOnly<Bool> fails nothing {
  claim result

  if voter == user.id { return proof_only(true) }
  before = reply(() => board.get(user, db, asked_id))
  db.ballots.put((id, turn, voter), Private(voter, ballot))
  after = reply(() => board.get(user, db, asked_id))
  proof_only(identical(before, after))
}

// No other query can tell the secrets in `db` from any others at all.
pub fn other_queries_ignore_secrets(
  edit db: State,
  user: User,
  asked: Text,
  other: State,
) -> ProofOnly<Bool> fails nothing {
  claim result

  before = (
    reply(() => account.my_name(user, db)),
    reply(() => home.games(user, db)),
    reply(() => home.scores(user, db)),
    reply(() => invitations.look_up(user, db, asked)),
    reply(() => lobby.setup(user, db, asked)),
  )
  (db.beads, db.ballots) = (copy other.beads, copy other.ballots)
  after = (
    reply(() => account.my_name(user, db)),
    reply(() => home.games(user, db)),
    reply(() => home.scores(user, db)),
    reply(() => invitations.look_up(user, db, asked)),
    reply(() => lobby.setup(user, db, asked)),
  )
  proof_only(identical(before, after))
}

// The mutations that a player can make once the beads are dealt, apart from a rematch.
pub type Move =
  | write_sieve(turn: Int, sieve: Sieve)
  | vote(turn: Int, ticked: List<Bead>)
  | name_bead(turn: Int, bead: Bead, rival: Text)
  | carry_on(turn: Int)
  | come_back
  | call_off(turn: Int)
  | keep_playing(turn: Int)
  | guess(bead: Bead)
  | show_bead

fn make(move: Move, user: User, edit db: State, now: Now, id: Text) {
  match move {
    :write_sieve(turn, sieve) => turns.write_sieve(user, edit db, now, id, turn, sieve)
    :vote(turn, ticked) => turns.vote(user, edit db, now, id, turn, ticked)
    :name_bead(turn, bead, rival) => naming.name_bead(user, edit db, now, id, turn, bead, rival)
    :carry_on(turn) => waiting.carry_on(user, edit db, now, id, turn)
    :come_back => waiting.come_back(user, edit db, id)
    :call_off(turn) => ending.call_off(user, edit db, now, id, turn)
    :keep_playing(turn) => ending.keep_playing(user, edit db, id, turn)
    :guess(bead) => guessing.guess(user, edit db, id, bead)
    :show_bead => ending.show_bead(user, edit db, id)
  }
}

// A move gets the same reply whatever another player holds or has ticked. Unless it ends the turn,
// it also saves the same game, so it can't copy their secret to where the queries would find it.
pub fn moves_keep_secrets(
  edit db: State,
  user: User,
  now: Now,
  id: Text,
  move: Move,
  player: Text,
  bead: Bead,
  turn: Int,
  ballot: Ballot,
) -> ProofOnly<Bool> fails nothing {
  claim result

  if player == user.id { return proof_only(true) }

  var other = copy db

  // allow(lost-edit): this copy is only there to compare.
  other.beads.put((id, player), Private(player, bead))
  other.ballots.put((id, turn, player), Private(player, ballot))
  turn_before = db.games.get(id)?.turn
  first = reply(() => make(move, user, edit db, now, id))
  second = reply(() => make(move, user, edit other, now, id))
  prove identical(first, second)
  (saved, other_saved) = (db.games.get(id), other.games.get(id))
  both_ended = saved?.turn != turn_before and other_saved?.turn != turn_before
  proof_only(identical(first, second) and (both_ended or identical(saved, other_saved)))
}

// The secrets nearest to hand are the mover's own. Unless a move ends the turn or is a winner
// showing their bead, the game that it saves doesn't depend on what they hold, or tick.
pub fn moves_keep_own_secrets(
  edit db: State,
  user: User,
  now: Now,
  id: Text,
  move: Move,
  bead: Bead,
  turn: Int,
  ballot: Ballot,
  other_ticks: List<Bead>,
) -> ProofOnly<Bool> fails nothing {
  claim result

  other_move: Move = match move {
    :show_bead => return proof_only(true)
    :vote(voted_turn, _) => :vote(voted_turn, other_ticks)
    else => move
  }

  var other = copy db

  // allow(lost-edit): this copy is only there to compare.
  other.beads.put((id, user.id), Private(user.id, bead))
  other.ballots.put((id, turn, user.id), Private(user.id, ballot))
  turn_before = db.games.get(id)?.turn
  _ = reply(() => make(move, user, edit db, now, id))
  _ = reply(() => make(other_move, user, edit other, now, id))
  (saved, other_saved) = (db.games.get(id), other.games.get(id))
  both_ended = saved?.turn != turn_before and other_saved?.turn != turn_before
  proof_only(both_ended or identical(saved, other_saved))
}

// `referee.end_turn` ends every turn but a naming, whether it's shaken, set aside or skipped. What
// it saves doesn't tell apart two beads that both stay in the tray.
pub fn end_turn_keeps_beads_secret(
  edit db: State,
  id: Text,
  game: Game,
  now: Now,
  player: Text,
  bead: Bead,
  other_bead: Bead,
) -> ProofOnly<Bool> fails nothing {
  claim result

  var other = copy db
  db.beads.put((id, player), Private(player, bead))

  // allow(lost-edit): this copy is only there to compare.
  other.beads.put((id, player), Private(player, other_bead))
  referee.end_turn(edit db, id, game, now)
  referee.end_turn(edit other, id, game, now)
  saved = db.games.get(id) else return proof_only(false)
  if not (saved.tray.has(bead) and saved.tray.has(other_bead)) { return proof_only(true) }
  other_saved = other.games.get(id) else return proof_only(false)
  prove saved.tray == other_saved.tray
  prove game.tray.has(bead) and game.tray.has(other_bead)
  prove every one: Text {
    one == player or rules.bead_of(db.beads, id, one) == rules.bead_of(other.beads, id, one)
  }

  prove rules.bead_of(db.beads, id, player) == some(bead)
    and rules.bead_of(other.beads, id, player) == some(other_bead)
  prove identical(
    rules.owners_in(db.beads, id, game.players, game.tray),
    rules.owners_in(other.beads, id, game.players, game.tray),
  )
  prove identical(
    rules.owners_in(db.beads, id, game.players, saved.tray),
    rules.owners_in(other.beads, id, game.players, other_saved.tray),
  )
  prove other.turns.row((id, game.turn)) == db.turns.row((id, game.turn))
  prove saved.stage == other_saved.stage
  prove saved.shown == other_saved.shown
  proof_only(
    other_saved == saved and other.turns.get((id, game.turn)) == db.turns.get((id, game.turn))
  )
}

// Nor does it tell apart two ballots, if the same beads get half the votes with either.
pub fn end_turn_keeps_ballots_secret(
  edit db: State,
  id: Text,
  game: Game,
  now: Now,
  voter: Text,
  ballot: Ballot,
  other_ballot: Ballot,
) -> ProofOnly<Bool> fails nothing {
  claim result

  var other = copy db
  db.ballots.put((id, game.turn, voter), Private(voter, ballot))

  // allow(lost-edit): this copy is only there to compare.
  other.ballots.put((id, game.turn, voter), Private(voter, other_ballot))
  cast = rules.ballots_on(db.ballots, id, game.turn, game.players)
  other_cast = rules.ballots_on(other.ballots, id, game.turn, game.players)
  if cast.size != other_cast.size
      or rules.held_by(cast, game.tray) != rules.held_by(other_cast, game.tray) {
    return proof_only(true)
  }

  referee.end_turn(edit db, id, game, now)
  referee.end_turn(edit other, id, game, now)
  saved = db.games.get(id) else return proof_only(false)
  other_saved = other.games.get(id) else return proof_only(false)
  prove saved.tray == other_saved.tray
  prove other.turns.row((id, game.turn)) == db.turns.row((id, game.turn))
  prove saved.stage == other_saved.stage
  prove saved.shown == other_saved.shown
  proof_only(
    other_saved == saved and other.turns.get((id, game.turn)) == db.turns.get((id, game.turn))
  )
}

// Take any two deals, with any ballots, that agree on who owned the beads that a naming drops. It
// gets the same reply with both, and saves the same game and record.
pub fn naming_keeps_secrets(
  edit db: State,
  user: User,
  now: Now,
  id: Text,
  turn: Int,
  bead: Bead,
  rival: Text,
  secrets: State,
) -> ProofOnly<Bool> fails nothing {
  claim result

  var other = copy db

  // allow(lost-edit): this copy is only there to compare.
  (other.beads, other.ballots) = (copy secrets.beads, copy secrets.ballots)
  game = db.games.get(id) else return proof_only(true)
  first = reply(() => naming.name_bead(user, edit db, now, id, turn, bead, rival))
  second = reply(() => naming.name_bead(user, edit other, now, id, turn, bead, rival))
  (some(saved), some(other_saved)) =
    (db.games.get(id), other.games.get(id)) else return proof_only(false)
  prove identical(first, second)
  if first is :refused(_) {
    return proof_only(identical(first, second) and other_saved == saved)
  }

  if not game.players.all(
    player => looks_the_same(
      rules.bead_of(db.beads, id, player),
      rules.bead_of(other.beads, id, player),
      saved.tray,
    )
  ) {
    return proof_only(identical(first, second))
  }

  prove not saved.tray.has(bead)
  prove (rules.bead_of(db.beads, id, rival) == some(bead))
    == (rules.bead_of(other.beads, id, rival) == some(bead))
  prove saved.tray == other_saved.tray
  prove every held in saved.tray { game.tray.has(held) }
  proof same_owners_in(db, other, id, game.players, saved.tray, game.tray)
  proof same_owners_in(db, other, id, game.players, saved.tray, saved.tray)
  prove other.turns.row((id, turn)) == db.turns.row((id, turn))
  prove saved.stage == other_saved.stage
  prove every player in game.players { saved.shown.get(player) == other_saved.shown.get(player) }
  prove every player: Text { saved.shown.get(player) == other_saved.shown.get(player) }
  prove saved.shown == other_saved.shown
  proof_only(
    identical(first, second)
      and other_saved == saved
      and other.turns.get((id, turn)) == db.turns.get((id, turn))
  )
}

// Whether these are the same bead, or two that are both still in the tray.
fn looks_the_same(held: Bead?, other_held: Bead?, tray: [Bead]) -> Bool {
  held == other_held
    or (held is some(one) and other_held is some(another) and tray.has(one) and tray.has(another))
}

// Two deals that look the same once `left` is left have the same owners in any larger tray.
proof fn same_owners_in(
  db: State,
  other: State,
  id: Str,
  players: [Text],
  left: [Bead],
  tray: [Bead],
) {
  require every player in players {
    looks_the_same(
      rules.bead_of(db.beads, id, player),
      rules.bead_of(other.beads, id, player),
      left,
    )
  }

  require every bead in left { tray.has(bead) }
  claim identical(
    rules.owners_in(db.beads, id, players, tray),
    rules.owners_in(other.beads, id, players, tray),
  )

  proof filter_same(
    players,
    player => rules.bead_of(db.beads, id, player) is some(bead) and tray.has(bead),
    player => rules.bead_of(other.beads, id, player) is some(bead) and tray.has(bead),
  )
}

// The other mutations of a game can't look inside any saved secret, even the caller's own. Nor can
// a request to call it off, or a guess.
pub fn other_mutations_ignore_secrets(
  edit db: State,
  edit tx: Tx,
  user: User,
  now: Now,
  id: Text,
  setup: Setup,
  change: Edit<Setup>,
  turn: Int,
  bead: Bead,
) {
  claim never uses private_rows.read_as

  _ = lobby.host(user, edit db, edit tx, now, setup)
  _ = lobby.change_setup(user, edit db, id, change)
  lobby.delete(user, edit db, id)
  _ = invitations.join(user, edit db, id)
  invitations.leave(user, edit db, id)
  invitations.remove(user, edit db, id, id)
  deal.start(user, edit db, now, id)
  ending.call_off(user, edit db, now, id, turn)
  ending.keep_playing(user, edit db, id, turn)
  guessing.guess(user, edit db, id, bead)
  _ = ending.play_again(user, edit db, edit tx, now, id, setup.labels)
}

// A refusal could give a secret away too, so it's compared as a reply is.
type Reply<T, E> = answered(T) | refused(E)

fn reply<T, E>(ask: fn() -> T fails E) -> Reply<T, E> {
  :answered(ask() catch refusal { return :refused(refusal) })
}
