# Through the Sieve

Through the Sieve is a describing game for 3 to 12 friends, who play it in their browsers, in one room or over a few days. This program is its server and its page.

The host fills a tray with twenty beads, each labeled with an ordinary thing, and everyone is secretly dealt one. On your turn you write a sieve, such as "things you could take on a train". Everyone else ticks the beads that fit, and the beads with under half the votes fall out. The last owner with a bead in the tray wins.

After three shakes, you may name a bead as a rival's in place of writing a sieve. That bead falls, and you go again if you're right, or lose your own if you're wrong. [NOTES.md](NOTES.md) has the rest of the rules.

## Run it and play a first game
You need Stet, and Node 22.15 or later. Run this in the project's folder, and wait until it says `ready 8080`:

    stet run

The game is now at http://127.0.0.1:8080. It needs no settings, and saves everything in the folder data/. Ctrl+C stops it.

You can try it by yourself as three players. A browser keeps a separate sign-in for each host name, so open these three addresses in three windows. They were tried in Chromium. If your browser doesn't find them, open the address above in three different browsers or profiles.

- http://ann.localhost:8080
- http://bo.localhost:8080
- http://cy.localhost:8080

Then play a game of one turn:

1. In each window, press **I'm new here**, and sign up as Ann, Bo or Cy. The password `a-password` will do.
2. As Ann, press **Host a game** and then **Set out the tray**. The page shows the game's code.
3. As Bo, and again as Cy, type that code into **Game code** and press **Join**.
4. As Ann, press **Deal the beads**. The order of play is random, so find the window that says "Your turn to write a sieve".
5. In that window, press **Peek** to see which bead is yours. Type `things you could take on a train`, and press **Send it round**.
6. In each of the other two windows, tick just that bead, and press **Hand in my ballot**.

The other nineteen beads fall, and the writer reads "You win!" The other two can now guess the winner's bead, until the winner shows it. In a real game nobody knows your bead, so it takes longer. To play with friends on their own devices, see [Putting it online](#putting-it-online).

## What's proved and what's only tested
`stet prove` proves the claims. `stet test --scripts` runs the tests, some of them in Chromium.

**These rules are proved of every change that the server saves.** Each is also checked as the change is saved.
- Nobody changes a game unless they're in it or joining it, and nobody seats someone else. Only the host changes the tray's labels, deals or removes another player.
- The deal gives each player a different bead, which is never swapped.
- Only the writer sets a sieve, and each other player casts only their own ballot. A shake leaves just the beads that at least half the ballots ticked. Nothing falls if that would empty the tray, or if there are fewer than two ballots.
- Only the writer names a bead, and only after three shakes. That bead falls, and so does the namer's if they're wrong, and no other does.
- An owner is shown when their bead falls, and not before, unless they've won and show it. The last owner wins, or the last owners share the win if they fall together.
- Until its time is up, a turn only ends by a naming, or once every voter who isn't away has voted.
- A game is only called off once every owner who's still in and isn't away has asked.
- Each turn's record is true. That record, a guess, and the result and date of a finished game never change.

**These are proved of the requests that there are today.**
- A deal, a sieve, a ballot, a naming, a guess and a request to call off are each accepted just when the rules allow it.
- Nothing that a player can look up, and no reply to a move, depends on another player's secret bead or ticks. A move that doesn't end the turn copies no secret into the game that everyone sees, apart from the bead that a winner shows.
- The code that ends a turn gives away only which beads got half the votes, which fell, and whose those were. That the last ballot, or carrying on, adds nothing to that is only tested.

**These are only tested.**
- Tests read back what the page shows and does, by mouse and keyboard, on small screens and in contrast themes. Of the page, only the countdown's sums are proved. No browser but Chromium was tried, and no real contrast theme or screen reader.
- Tests cover accounts, invitations, rematches, scores, the fairness of the shuffle, the order of finished games, the limit on a host's games, and which characters draw nothing.
- Tests try races, crashes and restarts, and compare whole random games with a plain model.

The proofs trust Stet's store and server, and don't rule out a panic, which saves nothing. They cover this release's changes, and not what an earlier one saved. The proofs about secrets list their requests by hand and leave out the deal itself, and they say nothing of timing or of a reply's length.

## Limits
**Secrets have limits.** Ballots are never shown, but what falls can give ticks away. With just two ballots, a voter who ticks nothing sees the other's whole ballot in the tray. Whoever runs the server can read the beads and ballots in its files.

**A forgotten password can't be reset,** since there's no email.

**Labels and names can look blank or alike.** In deciding whether a label, a game's name or a sieve is blank, and whether two labels are the same, the server ignores the characters that draw nothing. Those are Unicode's default-ignorable, format and control characters, apart from whitespace, and the blank Braille cell, U+2800. Text is still saved as it was typed, so "❤️" is a good label, though "❤" counts as the same one. A browser may also draw nothing for other characters, such as U+FFFC, or reverse text. Letters of different alphabets count as different, so "Ann" with a Cyrillic А is another player.

**Time when the server is down counts against a turn.** After a long outage, others can carry on without a player as soon as it's back.

**The countdown is only as good as the page's connection,** since it goes by the server's clock.
- If the server can't be reached, the count goes on by the device's clock, and may say "now" too soon. It stays at "1 second" until the request has failed, which can take 30 seconds.
- The count is short by as long as a request takes to reach the server. On a very slow line that can be over a second, and it's still shown.
- A page that has been hidden or cut off can show an earlier move's count or button until it catches up. A device that wakes shows its old count for up to a second.
- If the server's clock is set, a page learns of that when it next asks. It asks every ten seconds at the end, and otherwise when half the time left has passed.

**In a very short window, the ballot's bar can cover the tray,** as it does at 400% zoom on a laptop.

## Finding your way
The server is in src/, the page is in site/, and share/terms.stet has the limits that both use. While you work, `stet run --watch` serves each edit at http://127.0.0.1:8081, though not under the three names above.

- src/game.stet is a game as it's saved, src/state.stet has the tables, and src/access.stet says who may see and do what.
- src/rules/ has the rules that every change has to pass, in a file for each subject. src/secrecy.stet has the proofs about secrets.
- A game goes through lobby, invitations, deal, turns, naming, waiting, ending and guessing.stet in src/. src/referee.stet ends each turn. src/board.stet and src/home.stet are what the page reads.
- The page starts in site/src/app.stet. site/src/tray.stet draws every tray, and site/src/countdown.stet keeps a turn's time.
- The tests are the .tests files in src/ and the scripts in test/. src/party.tests has the helpers that set a game up and play it.

The page uses Stet's look, icons, avatars, dialog, toasts, drafts, relative time and data table. The tray is a grid of checkboxes or radio buttons and the turns and guesses are plain lists, since none is a table to sort. A guess is confirmed under the tray, since a dialog would stay open after the winner had closed the guessing. A rival is picked from the browser's own select, since a few plain names need no search. The countdown is written by hand, since relative time goes by the device's clock and has no seconds.

## Putting it online
This is a server for a circle of friends. Think twice before you open it to the public:
- A game's code never expires, and guesses at one aren't limited. There are 25 billion, so with 100 open lobbies, a script that tries 3,000 a second finds one in about a day.
- A game that has been dealt is kept for good with its ballots, and can have any number of turns. Someone with many accounts could fill the server.
- Nobody is in charge, so nobody can remove an account or what it wrote.

For a hosting service, run `stet release --verify --target x86_64-linux-gnu` and then `stet deploy docker`, which adds a Dockerfile and out/backup. Ship everything in out/, and give it these settings. `stet doc DEPLOY BACKUPS` has the rest. Run `stet accept` whenever a saved type changes.
- HOST=0.0.0.0 serves other machines, and PORT is 8080 by default. HOSTS lists the names that people call it by, separated by commas, such as sieve.example.com. The server refuses any other, apart from an address or a local name such as localhost.
- STET_BEHIND_PROXY=https says that a proxy in front of it handles TLS. With no proxy, as on a local network, set it to `none`. Passwords and cookies then travel unencrypted.
- DATA is the folder that it saves in, which has to be on a disk that lasts. After the first start, set DATA_THERE=1, so that it won't start empty if that disk is missing. Back it up with `out/backup --from FOLDER --to NEW_FOLDER`, and never with cp.
