// A game as it's saved. Its players may know everything that's in it.
import calls
import unicode
import ../share/terms {
  Bead, Label, Pace, Setup, Sieve, Title, all_beads, max_players, min_ballots, shakes_before_naming,
  tray_size,
}
import ./invisible

pub type Stage =
  | gathering
  | writing(writer: Text)
  | voting(vote: Vote)
  | won(winners: List<Text>)
  | called_off

// `voted` says who has handed in a ballot. What they ticked is kept elsewhere.
pub data Vote { writer: Text, sieve: Sieve, voted: List<Text> = [] }

pub data Game {
  title: Title,
  pace: Pace,
  labels: List<Label>,
  code: Text,  // Whoever has this may join.
  host: Text,
  players: List<Text>,  // in the order of play, once the beads are dealt
  stage: Stage = :gathering,
  turn: Int = 1,
  since: Moment = Moment.epoch(),    // when it began to wait for this sieve, or these ballots
  away: List<Text> = [],             // the players who missed a move, and haven't been back since
  tray: List<Bead> = all_beads,      // the beads that haven't fallen
  shown: Map<Text, Bead> = Map(),    // the beads whose owners are no longer secret, by owner
  rematch_code: Text? = none,        // the invitation to the game that these players went on to
  rematch_of: Text? = none,          // the id of the game that this one follows
  asking_to_stop: List<Text> = [],   // who has asked, on this turn, to call the game off
  guesses: Map<Text, Bead> = Map(),  // at the winner's bead, by guesser
  called_off_at: Moment? = none,     // when it was called off, unless an earlier release did that
} where labels.size == tray_size and players.size <= max_players

// The record of a turn that's over.
pub data Turn { writer: Text, sieve: Sieve?, outcome: Outcome }

pub type Outcome =
  | shaken(fallen: List<Bead>)
  | jammed     // The sieve would have emptied the tray.
  | set_aside  // Too few ballots came in.
  | skipped    // No sieve was written.
  | named(naming: Naming)

// The writer said that `bead` was `rival`'s, in place of writing a sieve.
pub data Naming { bead: Bead, rival: Text, is_right: Bool, fallen: List<Bead> }

pub fn Turn.is_right_naming(self) -> Bool { @outcome is :named(naming) and naming.is_right }

pub fn Game.setup(self) -> Setup { Setup { title: @title, pace: @pace, labels: @labels } }

pub fn Game.is_over(self) -> Bool { @stage is :won(_) | :called_off }

pub fn Game.has_won(self, player: Str) -> Bool { @stage is :won(winners) and winners.has(player) }

pub fn Game.is_out(self, player: Str) -> Bool { @shown.has(player) and not @has_won(player) }

// This is none unless the player has guessed, and the winner has since shown their bead.
pub fn Game.guessed_right(self, player: Str) -> Bool? {
  :won([winner]) = @stage else return none
  (try @guesses.get(player)) == (try @shown.get(winner))
}

pub fn Game.check_gathering(self) {
  if @stage is not :gathering { fail already_dealt() }
}

pub fn Game.check_under_way(self) {
  if @stage is :gathering { fail calls.invalid("The beads haven't been dealt yet.") }
  if @is_over() { fail calls.invalid("This game is over.") }
}

// Refuses a move unless it's for the turn that's being played.
pub fn Game.check_turn(self, turn: Int) {
  @check_under_way()
  if turn != @turn { fail calls.invalid("That turn is over.") }
}

// Notes that a player has handed in a ballot.
pub fn Game.count_in(edit self, player: Str) {
  if edit @stage is :voting(vote) and not vote.voted.has(player) { vote.voted.push(player) }
}

pub fn Game.welcome_back(edit self, player: Str) { @away.retain(other => other != player) }

// The players whose move the game needs. A vote only waits for those who are away if it would be
// short of ballots without them.
pub fn Game.awaited(self) -> List<Text> {
  // A vote waits for every voter who is here and hasn't voted, and never for one who has.
  claim if @stage is :voting(vote) {
    every player in @players {
      if player == vote.writer or vote.voted.has(player) {
        not result.has(player)
      } else {
        @away.has(player) or result.has(player)
      }
    }
  }

  // It never settles for fewer than two ballots while there's a voter that it could wait for.
  claim if @stage is :voting(vote) and vote.voted.size + result.size < 2 {
    every player in @players {
      player == vote.writer or vote.voted.has(player) or result.has(player)
    }
  }

  // It waits for every missing voter who is away if the others can't make two ballots, and
  // otherwise for none of them.
  claim if @stage is :voting(vote) {
    every player in @players {
      if player != vote.writer and not vote.voted.has(player) and @away.has(player) {
        result.has(player)
          == (vote.voted.size + @players.count(other => {
            other != vote.writer and not vote.voted.has(other) and not @away.has(other)
          }) < 2)
      }
    }
  }

  match @stage {
    :writing(writer) => [writer]
    :voting(vote) => {
      missing = @players.filter(player => player != vote.writer and not vote.voted.has(player))
      present = missing.filter(player => not @away.has(player))
      if vote.voted.size + present.size >= min_ballots { present } else { missing }
    }
    else => []
  }
}

// The owners who are still in and aren't away. Calling the game off takes them all.
pub fn Game.present_owners(self) -> List<Text> {
  @players.filter(player => not @is_out(player) and not @away.has(player))
}

pub fn Game.needed_to_stop(self) -> List<Text> {
  @present_owners().filter(owner => not @asking_to_stop.has(owner))
}

// When a game that's over was won or called off. A win ends a turn, so `since` has its time. For
// any other game, and one that an earlier release called off, it's when the last wait began.
pub fn Game.date(self) -> Moment {
  if @stage is :called_off and @called_off_at is some(time) { time } else { @since }
}

pub fn Game.patience_ends(self) -> Moment { @since + @pace.patience }

// How many more shakes a game needs, after these turns, before a bead may be named.
pub fn shakes_needed(turns: [Turn]) -> Int {
  max(shakes_before_naming - turns.count(turn => turn.outcome is :shaken(_) | :jammed), 0)
}

pub fn already_dealt() -> calls.CallError { calls.invalid("The beads have already been dealt.") }

// Returns the position of the first label that's the same as an earlier one.
pub fn first_repeat(labels: [Label]) -> Int? {
  claim (result is none) == labels.all_distinct(label => label_key(label))

  var seen = Set<Text>()
  for at, label in labels {
    invariant every key: Text {
      seen.has(key) == any i in 0..at { label_key(labels[i]) == key }
    }

    invariant labels[..at].all_distinct(earlier => label_key(earlier))

    if not seen.add(label_key(label)) { return at }
  }

  none
}

// A page draws any run of blanks as one gap, so spacing doesn't tell two labels apart.
fn label_key(label: Str) -> Text {
  unicode.words(unicode.name_key(invisible.strip(label))).join(" ")
}
