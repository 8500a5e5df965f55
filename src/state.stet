// What the server saves, and the rules that it follows. Rows are held in memory, and each change is
// synced to a log on disk before the reply is sent.
import server/members
import server/private_rows { Private }
import server/saved_state
import server/store
import ../share/terms { Bead, PlayerName }
import ./game { Game, Turn }
import ./rules
import ./sieve { Ballot }

pub data GameIndexes {
  player: store.Index<Text>,
  code: store.Index<Text>,
  rematch_seat: store.Index<(Text, Text)>,  // by earlier game and player, until the rematch is over
}

pub GameIndexes is store.Indexes<Text, Game> {
  fn add_keys(edit self, _id: Text, game: Game) {
    @code.add_unique(game.code)
    for player in game.players { @player.add(player) }
    if game.rematch_of is some(earlier) and not game.is_over() {
      for player in game.players { @rematch_seat.add((earlier, player)) }
    }
  }
}

// By game and namer, so that the scores needn't read every turn of every game.
pub data TurnIndexes { right_naming: store.Index<(Text, Text)> }

pub TurnIndexes is store.Indexes<(Text, Int), Turn> {
  fn add_keys(edit self, place: (Text, Int), turn: Turn) {
    if turn.is_right_naming() { @right_naming.add((place.0, turn.writer)) }
  }
}

pub type Names = store.Table<Text, PlayerName>

pub type Games = store.Table<Text, Game, store.InMemory, GameIndexes>

pub type State {
  pub names: Names = store.Table(),  // by user id
  pub games: Games = store.Table(),  // by id

  // By game and number.
  pub turns: store.Table<(Text, Int), Turn, store.InMemory, TurnIndexes> = store.Table(),

  // Each player's secret bead, by game and player.
  pub beads: store.Table<(Text, Text), Private<Bead>> = store.Table(),

  // By game, turn and voter.
  pub ballots: store.Table<(Text, Int, Text), Private<Ballot>> = store.Table(),
}

pub State is store.Tables

pub const database = saved_state.Database<State>.new()

// Players sign in with a name and a password. Their session is in a cookie.
pub const store_options: saved_state.Options = saved_state.Options {
  members: members.Options { token_transport: :cookie, names: :words },
}

pub State is saved_state.Stored {
  keeps_members = true

  // This runs after every change, whichever mutation made it. If a rule is broken, nothing is
  // saved. Each is also proved for every mutation.
  fn rules(before: State, after: State, edit tx: saved_state.Tx) {
    State { names, games, turns, beads, ballots } = after

    only_own_name = names.all_changes(before.names, (id, _, _) => id == tx.user_id)
    kept_only_own_name = tx.keeps_rule("nobody can set someone else's name", only_own_name)
    proved require kept_only_own_name

    by_player = games.all_changes(before.games, (_, was, now) => {
      (was is some(old_game) and old_game.players.has(tx.user_id))
        or (now is some(game) and game.players.has(tx.user_id))
    })

    kept_by_player = tx.keeps_rule("only its players change a game", by_player)
    proved require kept_by_player

    by_host = games.all_changes(
      before.games,
      (_, was, now) => rules.only_host_sets_up(was, now, tx.user_id),
    )
    kept_by_host = tx.keeps_rule("only its host sets a game up", by_host)
    proved require kept_by_host

    own_seats = games.all_changes(
      before.games,
      (_, was, now) => rules.players_seat_themselves(was, now, tx.user_id),
    )
    kept_own_seats =
      tx.keeps_rule("players seat themselves, and only the host removes another", own_seats)
    proved require kept_own_seats

    stays_set =
      games.all_changes(before.games, (_, was, now) => rules.deal_fixes_the_table(was, now))
    kept_stays_set =
      tx.keeps_rule("after the deal, the labels, the players and the pace never change", stays_set)
    proved require kept_stays_set

    never_swapped = beads.all_old_rows(before.beads, _ => false)
    kept_never_swapped = tx.keeps_rule("nobody's bead is ever swapped", never_swapped)
    proved require kept_never_swapped

    by_writer = games.all_changes(
      before.games,
      (_, was, now) => rules.writer_sets_the_sieve(was, now, tx.user_id),
    )
    kept_by_writer =
      tx.keeps_rule("only the writer sets a turn's sieve, and it's never reworded", by_writer)
    proved require kept_by_writer

    record_stands = turns.all_old_rows(before.turns, _ => false)
    kept_record_stands = tx.keeps_rule("the record of a turn is never rewritten", record_stands)
    proved require kept_record_stands

    own_ballots = ballots.all_changes(before.ballots, (place, _, ballot) => {
      ballot?.owner == tx.user_id
        and place.2 == tx.user_id
        and rules.is_open_to(before, place.0, place.1, tx.user_id)
    })

    kept_own_ballots = tx.keeps_rule(
      "each player but the writer casts their own ballot, while the vote is open",
      own_ballots,
    )
    proved require kept_own_ballots

    on_time = games.all_changes(
      before.games,
      (_, was, now) => rules.clock_starts_with_each_wait(was, now, tx.now),
    )
    kept_on_time =
      tx.keeps_rule("the clock starts at the deal, a sieve or a turn's end, and only then", on_time)
    proved require kept_on_time

    is_fresh = games.all_changes(before.games, (_, was, now) => rules.starts_fresh(was, now))
    kept_is_fresh =
      tx.keeps_rule("a game starts at turn 1, with a full tray and nobody away", is_fresh)
    proved require kept_is_fresh

    labels_differ =
      games.all_new_values(before.games, game => game.labels, labels => rules.all_differ(labels))
    kept_labels_differ = tx.keeps_rule("each bead has a different label", labels_differ)
    proved require kept_labels_differ

    can_be_seen = games.all_changes(
      before.games,
      (_, was, now) => rules.new_words_can_be_seen(before, was, now),
    )
    kept_can_be_seen = tx.keeps_rule("a new name, label or sieve can be seen", can_be_seen)
    proved require kept_can_be_seen

    is_fair =
      games.all_changes(before.games, (id, was, now) => rules.deal_is_fair(after, id, was, now))
    kept_is_fair =
      tx.keeps_rule("the deal gives three or more players a different bead each", is_fair)
    proved require kept_is_fair

    as_voted = games.all_changes(
      before.games,
      (id, was, now) => rules.tray_follows_the_ballots(after, id, was, now),
    )
    kept_as_voted =
      tx.keeps_rule("the tray changes only as two or more ballots say, or by a naming", as_voted)
    proved require kept_as_voted

    may_name = games.all_changes(
      before.games,
      (id, was, now) => rules.naming_is_allowed(before, after, id, was, now, tx.user_id),
    )
    kept_may_name = tx.keeps_rule(
      "after three shakes, the writer may name a bead in the tray as a rival's, and is then back",
      may_name,
    )
    proved require kept_may_name

    as_named = games.all_changes(
      before.games,
      (id, was, now) => rules.naming_drops_its_beads(after, id, was, now, tx.user_id),
    )
    kept_as_named =
      tx.keeps_rule("a naming drops the named bead, and the namer's just when it's wrong", as_named)
    proved require kept_as_named

    some_are_out = games.all_changes(
      before.games,
      (id, was, now) => rules.naming_puts_some_out(after, id, was, now),
    )
    tx.guard_rule("a naming puts someone out, and never everyone", some_are_out)
    if not tx.skips_proof {
      proved require if before.owners_are_sound() { some_are_out }
      proved require if before.owners_are_sound() { after.owners_are_sound() }
    }

    is_counted_in = ballots.all_changes(
      before.ballots,
      (place, _, _) => rules.is_counted_in(after, place.0, place.1, place.2),
    )
    kept_is_counted_in =
      tx.keeps_rule("whoever hands in a ballot is no longer waited for", is_counted_in)
    proved require kept_is_counted_in

    is_patient = games.all_changes(
      before.games,
      (id, was, now) => rules.nobody_is_hurried(after, id, was, now, tx.now),
    )
    tx.guard_rule("nobody is left out of a turn before their time is up", is_patient)
    if not tx.skips_proof {
      proved require if before.is_valid() { is_patient }
      proved require if before.is_valid() { after.is_valid() }
    }

    were_late =
      games.all_changes(before.games, (_, was, now) => rules.only_the_late_are_away(was, now))
    kept_were_late =
      tx.keeps_rule("only someone who missed their move is marked as away", were_late)
    proved require kept_were_late

    stay_hidden = games.all_changes(
      before.games,
      (id, was, now) => rules.owners_stay_hidden(after, id, was, now, tx.user_id),
    )
    kept_stay_hidden = tx.keeps_rule(
      "an owner is hidden until their bead falls, or they win and show it",
      stay_hidden,
    )
    proved require kept_stay_hidden

    are_shown = games.all_changes(
      before.games,
      (id, was, now) => rules.fallen_owners_are_shown(after, id, was, now),
    )
    kept_are_shown = tx.keeps_rule("an owner is shown once their bead has fallen", are_shown)
    proved require kept_are_shown

    ends_fairly =
      games.all_changes(before.games, (id, was, now) => rules.last_owner_wins(after, id, was, now))
    kept_ends_fairly =
      tx.keeps_rule("the last owner wins, and the game then stays over", ends_fairly)
    proved require kept_ends_fairly

    own_requests = games.all_changes(
      before.games,
      (_, was, now) => rules.players_ask_for_themselves(was, now, tx.user_id),
    )
    kept_own_requests = tx.keeps_rule(
      "a request to call off is its player's own, and lapses with the turn",
      own_requests,
    )
    proved require kept_own_requests

    is_agreed = games.all_changes(
      before.games,
      (_, was, now) => rules.owners_agree_to_call_off(was, now, tx.user_id),
    )
    kept_is_agreed =
      tx.keeps_rule("calling off takes every owner who's still in and isn't away", is_agreed)
    proved require kept_is_agreed

    is_dated =
      games.all_changes(before.games, (_, was, now) => rules.end_is_dated(was, now, tx.now))
    kept_is_dated =
      tx.keeps_rule("a game is dated as it ends, and that date never changes", is_dated)
    proved require kept_is_dated

    own_guesses = games.all_changes(
      before.games,
      (_, was, now) => rules.guesses_are_own_and_final(was, now, tx.user_id),
    )
    kept_own_guesses = tx.keeps_rule("a guess is its player's own, and never changes", own_guesses)
    proved require kept_own_guesses

    may_guess =
      games.all_changes(before.games, (_, was, now) => rules.new_guesses_are_allowed(was, now))
    kept_may_guess = tx.keeps_rule(
      "until a lone winner shows their bead, the others may guess one that's in the tray",
      may_guess,
    )
    proved require kept_may_guess

    is_recorded =
      games.all_changes(before.games, (id, was, now) => rules.turn_is_recorded(after, id, was, now))
    kept_is_recorded = tx.keeps_rule("each turn that ends is recorded as it went", is_recorded)
    proved require kept_is_recorded

    was_played = turns.all_changes(before.turns, (place, _, _) => {
      before.games.get(place.0)?.turn == place.1 and games.get(place.0)?.turn != place.1
    })

    kept_was_played = tx.keeps_rule("a turn is only recorded as it ends", was_played)
    proved require kept_was_played
  }

  // This runs after every change too, and on all the rows that a new release starts with.
  fn invariants(before: State, after: State, edit checks: saved_state.Checks) {
    have_ballots = after.games.all_changes(
      before.games,
      (id, _, now) => rules.voters_have_ballots(after.ballots, id, now),
    )
    checks.guard_rule("whoever is shown as having voted has a ballot", have_ballots)
  }
}

// Whoever is shown as having voted has a ballot. That's true of a new server and every change keeps
// it true, so a rule's proof may rest on it.
spec fn State.is_valid(self) -> Bool {
  every id: Text {
    if @games.row(id) is some(game) and game.stage is :voting(vote) {
      every voter in vote.voted { @ballots.row((id, game.turn, voter)) is not none }
    }
  }
}

// A lobby has a full tray. While a game is under way, no two players share a bead, an owner who
// isn't shown has theirs in the tray, and the writer is one of those. Every change keeps this too.
spec fn State.owners_are_sound(self) -> Bool {
  every id: Text {
    if @games.row(id) is some(game) {
      (if game.stage is :gathering { game.tray == terms.all_beads and game.shown.is_empty() })
        and (if game.stage is :writing(writer) { not game.shown.has(writer) })
        and if game.stage is :writing(_) | :voting(_) {
          every player in game.players {
            rules.bead_of(@beads, id, player) is some(bead)
              and (game.shown.has(player) or game.tray.has(bead))
              and every other in game.players {
                other == player or rules.bead_of(@beads, id, other) != some(bead)
              }
          }
        }
    }
  }
}

pub proof fn new_state_is_valid() { claim State {}.is_valid() and State {}.owners_are_sound() }
