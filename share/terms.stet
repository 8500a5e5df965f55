// The game's limits, and the types that both the server and the page use. A form shows the message
// that follows each `where`. The server says the same of text that only looks blank.

pub const tray_size = 20

// A single ballot would be there for everyone to read in the tray.
pub const min_ballots = 2

// A sieve's writer doesn't vote.
pub const min_players = min_ballots + 1

// This leaves plenty of beads that nobody owns, for the owned ones to hide among.
pub const max_players = 12

// This is a describing game first, so nobody may name a bead until there's something to go on.
pub const shakes_before_naming = 3

// A bead is known by its place in the tray.
pub type Bead = Int where 0 <= it < tray_size

pub const all_beads: List<Bead> = List.filled_by(tray_size, place => place)

pub type Title = Text
  where not it.is_blank() and it.char_count() <= 40, "Name the game, in up to 40 characters."

pub type Label = Text
  where not it.is_blank() and it.char_count() <= 24, "Label this bead, in up to 24 characters."

pub type Sieve = Text
  where not it.is_blank() and it.char_count() <= 100, "Write a sieve, in up to 100 characters."

pub type PlayerName = Text
  where not it.is_blank() and it.char_count() <= 20, "Choose a name of up to 20 characters."

// `patience` is how long a turn waits for someone before the others may carry on without them.
pub table Pace | label: Str        | patience: Duration | patience_in_words: Str {
  together     | "All at once"     | 2m                 | "two minutes"
  over_days    | "Over a few days" | 24h                | "a day"
}

// What the host chooses before the deal.
pub data Setup { title: Title, pace: Pace, labels: List<Label> }
