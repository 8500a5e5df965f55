// Hosting a game, and changing or deleting it before the deal.
import calls { Edit }
import server/backend { Now, Tx, User }
import ../share/terms { Setup, tray_size }
import ./access
import ./codes
import ./game { Game, first_repeat }
import ./invisible
import ./state { State }

// Anyone can sign up, and every game is held in memory. This is far more than friends can play.
const max_hosted = 100

// Returns the new game's id.
export mutation host(user: User, edit db: State, edit tx: Tx, now: Now, setup: Setup) -> Text {
  check_title(setup)
  set_out(user, edit db, edit tx, now, setup)
}

// This takes the game's name as it is, since a rematch keeps the one that was saved.
pub fn set_out(user: User, edit db: State, edit tx: Tx, now: Now, setup: Setup) -> Text {
  check_room(db, user, now)
  check_labels(setup)
  Setup { title, pace, labels } = setup
  (id, code) = (tx.new_id(), codes.unused(db))
  db.games.insert(id, Game { title, pace, labels, code, host: user.id, players: [user.id] })
  id
}

export query setup(user: User, db: State, id: Text) -> Setup {
  game = access.hosted_game(db, user, id)
  game.check_gathering()
  game.setup()
}

export mutation change_setup(user: User, edit db: State, id: Text, change: Edit<Setup>) -> Setup {
  game = access.hosted_game(db, user, id)
  game.check_gathering()
  chosen = change.over(game.setup())

  // A name or a tray that an earlier release let through can stay, as long as it's left alone.
  if chosen.title != game.title { check_title(chosen) }
  if chosen.labels != game.labels { check_labels(chosen) }
  db.games.put(id, Game { ..game, title: chosen.title, pace: chosen.pace, labels: chosen.labels })
  chosen
}

export mutation delete(user: User, edit db: State, id: Text) {
  access.hosted_game(db, user, id).check_gathering()
  db.games.remove(id)
}

// A game that's over counts until a day after it was last played, or calling each one off would get
// round the limit. That goes by `since` and not by its date, because calling off isn't playing. So
// a host can make room at once by calling off a game that has long been idle.
fn check_room(db: State, user: User, now: Moment) {
  hosted = access.hosted_games(db, user)
  if hosted.count(game => not game.is_over() or now < game.since + 24h) >= max_hosted {
    fail calls.invalid(
      "You have {max_hosted} games that are unfinished, or were played in the past day. Delete one, ask to call an old one off, or try tomorrow."
    )
  }
}

fn check_title(chosen: Setup) {
  if invisible.looks_blank(chosen.title) {
    fail calls.invalid("Name the game, in up to 40 characters.", field: "title")
  }
}

fn check_labels(chosen: Setup) {
  if chosen.labels.size != tray_size { fail calls.invalid("A tray takes {tray_size} beads.") }
  if chosen.labels.find_where(label => invisible.looks_blank(label)) is some(at) {
    fail calls.invalid("Label this bead, in up to 24 characters.", field: "labels[{at}]")
  }

  if first_repeat(chosen.labels) is some(at) {
    fail calls.invalid("Another bead has this label.", field: "labels[{at}]")
  }
}
