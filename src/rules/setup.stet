// How a game starts: its words, its tray and the deal.
part of rules

pub fn check_setup(before: State, after: State, edit tx: Tx) {
  is_fresh = after.games.all_changes(before.games, (_, was, saved) => starts_fresh(was, saved))
  kept_is_fresh =
    tx.keeps_rule("a game starts at turn 1, with a full tray and nobody away", is_fresh)
  proved require kept_is_fresh

  labels_differ =
    after.games.all_new_values(before.games, game => game.labels, labels => all_differ(labels))
  kept_labels_differ = tx.keeps_rule("each bead has a different label", labels_differ)
  proved require kept_labels_differ

  can_be_seen = after.games.all_changes(
    before.games,
    (_, was, saved) => new_words_can_be_seen(before, was, saved),
  )
  kept_can_be_seen = tx.keeps_rule("a new name, label or sieve can be seen", can_be_seen)
  proved require kept_can_be_seen

  is_fair =
    after.games.all_changes(before.games, (id, was, saved) => deal_is_fair(after, id, was, saved))
  kept_is_fair =
    tx.keeps_rule("the deal gives three or more players a different bead each", is_fair)
  proved require kept_is_fair

  stays_set =
    after.games.all_changes(before.games, (_, was, saved) => deal_fixes_the_table(was, saved))
  kept_stays_set =
    tx.keeps_rule("after the deal, the labels, the players and the pace never change", stays_set)
  proved require kept_stays_set

  never_swapped = after.beads.all_old_rows(before.beads, _ => false)
  kept_never_swapped = tx.keeps_rule("nobody's bead is ever swapped", never_swapped)
  proved require kept_never_swapped
}

// The other rules say how a game changes, so they rest on how it begins.
fn starts_fresh(old_game: Game?, new_game: Game?) -> Bool {
  (none, some(saved)) = (old_game, new_game) else return true
  saved.turn == 1 and saved.tray == terms.all_beads and saved.away.is_empty()
}

fn all_differ(labels: [Label]) -> Bool {
  Set.of(labels.map(label => unicode.name_key(invisible.strip(label)))).size == labels.size
}

// What an earlier release saved may stay as it is, and a rematch may keep its game's name.
fn new_words_can_be_seen(before: State, old_game: Game?, new_game: Game?) -> Bool {
  saved = new_game else return true
  title_passes = old_game?.title == saved.title
    or (saved.rematch_of is some(earlier) and before.games.get(earlier)?.title == saved.title)
    or not invisible.looks_blank(saved.title)
  labels_pass =
    old_game?.labels == saved.labels or not saved.labels.any(label => invisible.looks_blank(label))
  sieve_passes = match (old_game?.stage, saved.stage) {
    (some(:writing(_)), :voting(vote)) => not invisible.looks_blank(vote.sieve)
    _ => true
  }

  title_passes and labels_pass and sieve_passes
}

fn deal_is_fair(db: State, id: Str, old_game: Game?, new_game: Game?) -> Bool {
  (some(was), some(saved)) = (old_game, new_game) else return true
  if was.stage is not :gathering or saved.stage is :gathering { return true }
  dealt = saved.players.map(player => bead_of(db.beads, id, player))
  dealt.size >= 3 and dealt.all(bead => bead is not none) and Set.of(dealt).size == dealt.size
}

fn deal_fixes_the_table(old_game: Game?, new_game: Game?) -> Bool {
  was = old_game else return true
  was.stage is :gathering
    or (new_game is some(saved)
      and saved.stage is not :gathering
      and saved.labels == was.labels
      and saved.players == was.players
      and saved.pace == was.pace)
}
