# Through the Sieve

A describing game for 3 to 12 friends, in one room or over a few days. The host fills a tray with twenty beads, each labeled with an ordinary thing, and everyone is secretly dealt one. On a turn, a player writes a sieve, such as "things you could take on a train". Everyone else ticks the beads that fit, in secret, and those with under half the votes fall out. The last owner with a bead in the tray wins.

    stet run --watch    # serves it at http://127.0.0.1:8081, and needs Node 22.15 or later
    stet test           # runs the tests, some of them in Chromium
    stet prove          # proves the claims

It needs no settings. Sign up with a name and a password, host a game, and send your friends its link or read out its code. There's no email, so a forgotten password can't be reset. [NOTES.md](NOTES.md) has the rules, and what was decided where the brief is silent.

## What's proved
- **A shake** leaves just the beads that at least half its ballots ticked, or all of them if it would otherwise leave none (src/sieve.stet). With fewer than two ballots, nothing falls (src/referee.stet).
- **Given the beads that are left and who owns them,** an owner is shown exactly when their bead has fallen, and the game goes on while two owners are in. The last owner wins, or the last owners share the win if they fall together (src/standing.stet).
- **The game's screen is sent the same thing whichever bead another player holds, and whatever they've ticked** (src/secrecy.stet). That's about the saved beads and ballots, and not what a shake then makes public. The compiler also checks that only three functions can look inside a secret: one gives a player their own, one ends a turn, and one holds the store's rules.
- **No mutation can** change a game for someone who isn't in it or joining it, seat someone else, let anyone but the host change the tray, deal, remove another player or call the game off, change the labels or players after the deal, swap a bead, write or reword another's sieve, cast a ballot for someone else, on one's own sieve or on a turn that's over, or rewrite a past turn (src/state.stet).

The proofs take the word of Stet's store for how it keeps rows.

## What's checked at every save
These rules in src/state.stet aren't proved, but a change that breaks one saves nothing: the labels differ, the deal gives everyone a different bead, nobody is left out of a turn early, and the tray, the shown owners and the winner agree with the saved ballots and beads. They cover the code that feeds the proved functions.

## What's only tested
- Everything on the page, by scenes that read back what each player sees.
- The order of turns, carrying on without someone, invitations, rematches and scores. The shuffle is only tested to reach every order.
- That a stranger can't read a game, and that no other route gives away a ballot.
- Races, lost replies, crashes and restarts, and whole random games against a plain model.

Whoever runs the server can read the beads and ballots in its files.

## Finding your way
- src/game.stet is a game as it's saved. src/state.stet has the tables and applies src/rules.stet to every change, and src/access.stet says who may see and do what.
- A game goes through src/lobby, invitations, deal, turns, waiting and ending.stet. src/board.stet and src/home.stet are what the page reads.
- site/ is the page, which starts in site/src/app.stet, and share/terms.stet has the limits that both sides use.

The page uses Stet's look, icons, avatars, dialog, toasts, relative time and data table. The tray is a grid of checkboxes and the turns are a plain list, since neither is a table to sort.

## Putting it online
For a hosting service, run `stet release --verify --target x86_64-linux-gnu` and then `stet deploy docker`, which adds a Dockerfile and out/backup. Ship everything in out/, and give it these settings. `stet doc DEPLOY BACKUPS` has the rest. Run `stet accept` whenever a saved type changes.
- HOST=0.0.0.0 serves other machines, and PORT is 8080 by default. HOSTS lists the names that people call it by, separated by commas, such as sieve.example.com. The server refuses any other, apart from an address or a local name such as localhost.
- STET_BEHIND_PROXY=https says that a proxy in front of it handles TLS. With no proxy, as on a local network, set it to `none`. Passwords and cookies then travel unencrypted.
- DATA is the folder that it saves in, which has to be on a disk that lasts. After the first start, set DATA_THERE=1, so that it won't start empty if that disk is missing. Back it up with `out/backup --from FOLDER --to NEW_FOLDER`, and never with cp.
