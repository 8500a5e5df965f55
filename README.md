# Through the Sieve

A describing game for 3 to 12 friends, in one room or over a few days. The host fills a tray with twenty beads, each labeled with an ordinary thing, and everyone is secretly dealt one. On a turn, a player writes a sieve, such as "things you could take on a train". Everyone else ticks the beads that fit, and those with under half the votes fall out. Ballots are never shown, but what falls can give ticks away. After three shakes, a player may name a bead as a rival's in place of a sieve. That bead falls, and they go again if they're right, or lose their own if they're wrong. The last owner with a bead in the tray wins, and the others can each guess which it is until the winner shows it.

    stet run --watch    # serves it at http://127.0.0.1:8081, and needs Node 22.15 or later
    stet test           # runs the tests, some of them in Chromium, and with --scripts those in test/
    stet prove          # proves the claims

It needs no settings. Sign up with a name and a password, host a game, and send your friends its link or read out its code. There's no email, so a forgotten password can't be reset. [NOTES.md](NOTES.md) has the rules, and what was decided where the brief is silent.

**Characters that draw nothing are ignored** in deciding whether a label, a game's name or a sieve is blank, and whether two labels are the same. They're Unicode's default-ignorable, format and control characters, apart from whitespace, and the blank Braille cell, U+2800. Text is still saved as it was typed, so "❤️" and "👨‍👩‍👧" are good labels, though "❤️" and "❤" count as the same one. That list is all that's ignored. A browser may draw nothing for other characters, such as U+FFFC, or reverse text, so labels and names can still look blank or alike.

**Time when the server is down counts against a turn.** After a long enough outage, others can carry on without a player as soon as it's back.

**In a very short window, the ballot's bar can cover the tray,** as it does at 400% zoom on a laptop.

**The countdown goes by the server's clock.** A page asks the server the time, and counts on from its answer. It asks again as the end draws near, if the device sleeps or its clock is set, and before it says that time is up. That has these limits:
- If the server can't be reached, the count goes on by the device's clock, which may be wrong, and may then say "now" too soon. It stays at "1 second" until the request has failed, which can take 30 seconds. A page that has never had an answer gives no time.
- The count is short by as long as a request takes to reach the server. So it can be over a second out on a connection where that always takes over a second, and is still shown.
- A page counts for the last move that it has heard of. One that has been hidden, or whose connection has died, can show an earlier move's count or button until it catches up.
- A device that wakes up shows its old count for up to a second. If the server's own clock is set, a page learns of that when it next asks, which is every ten seconds at the end, and otherwise when half the time left has passed.

## What's proved
These rules are about what the server saves and answers. Apart from the countdown's sums, what the page makes of that is only tested.

**Of the saved game, whichever request changes it** (src/rules/):
- Nobody changes a game unless they're in it or joining it, and nobody seats someone else. Only the host changes the labels, deals or removes another player.
- A game starts with a full tray of different labels. No new label, game name or sieve is just whitespace and the characters listed above, and those characters never tell labels apart. Finding them, and judging that a text has nothing else, are only tested.
- The deal gives three or more players a different bead each. After it, no bead is swapped, and the labels, the players and the pace don't change.
- Only its writer sets a sieve, and it's never reworded. Nobody votes for someone else, on their own sieve or on a turn that's over. A player is marked as having voted just when they've handed in a ballot.
- A shake leaves just the beads that at least half the ballots ticked, or all of them if it would otherwise leave none. With fewer than two ballots nothing falls. Nothing but a shake or a naming changes the tray.
- Only the player whose turn it is names a bead, in place of a sieve and after three shakes. The bead is in the tray, and the rival is another owner who's still in. A namer who was away is then back, and nobody else's being away changes.
- A naming drops the named bead. If it's wrong it drops the namer's too, and it drops no other. It always puts someone out, and never everyone.
- An owner is shown when their bead falls, and not before, unless they've won and show it. Nobody wins while two owners are in. The last owner wins, or the last owners share the win if they fall together. A game that's over stays over.
- A player has at most one guess in a game. Only they make it, and it never changes. It's for a bead in the tray, in a game whose one winner hasn't shown their bead. The winner can't guess.
- A game is only called off once every owner who's still in and isn't away has asked. A player who is out can only call it off if all the owners who are left are away. Nobody makes or takes back another's request, and none outlasts its turn.
- A game's date is the time of the request that wins it or calls it off, and no later request changes it. That the home screen is sent that date, shows it and sorts by it is only tested.
- Each turn that ends has one record, which is never rewritten. It truly gives the turn's number, its writer, its sieve or naming, whether a naming was right, and what fell or why nothing did.
- The clock starts at the deal, at each sieve and at the end of each turn, and at no other time. Until it runs out, a turn only ends by a naming, or once every voter who isn't away has voted. A player is only marked as away if they've missed their move and their time is up.

**Of the requests that there are today:**
- Each of these is accepted just when the rules allow it: a deal, a sieve, a naming, a ballot, asking to call off, taking that back, a guess, a winner's showing their bead, and a player's opening their game.
- Carrying on is accepted just when time is up and the player isn't being waited for. Who is waited for is proved for a vote. That a turn with no sieve yet waits for its writer alone is only tested.
- A sieve, a naming, a guess and a ballot are saved as they were sent, apart from ticks for fallen beads. A guess changes nothing else in its game, such as who won or when it finished.
- A request to call off is saved and brings its player back. It ends the game if nobody else is needed, and otherwise leaves the turn as it was. One that's taken back is gone.
- A vote waits for every voter who is here and hasn't voted. It waits for those who are away just when the others can't make two ballots (src/game.stet). A turn's first ballot never ends it while there's another voter, and no ballot leaves a vote open with nobody to wait for.
- After a right naming, the namer has the next turn, if there is one. Otherwise it goes to the next owner round the table who's still in. Those who are away are passed over, unless they all are (src/standing.stet).

**Of secrets** (src/secrecy.stet). Everyone learns which beads fall and whose they were, and which bead a winner shows. What falls tells something about the ballots, and with two voters it can tell everything (see NOTES.md). Beyond that:
- Nothing that a player can look up depends on which bead another player holds, or on what they've ticked.
- Nor does the reply to a move, even a refusal. The moves are a sieve, a naming, a ballot, carrying on, coming back, asking to call off, taking that back, a guess and showing a bead.
- A move that doesn't end the turn puts nobody's bead or ticks into the game that everyone sees, not even the mover's own.
- A naming tells nothing of the ballots, or of who holds the beads that stay.
- Ending any other turn tells nothing of which bead a player holds, among those that stay. Of the ballots, it tells only which beads got half the votes. That's proved of the code that ends the turn (src/referee.stet). That the last ballot, or carrying on, slips no secret into the game as it calls that code is only tested.
- The compiler checks that only four functions can look inside a secret: one gives a player their own, one judges a naming, one ends any other turn, and one checks each save. It also checks that setting up a game, joining or leaving it, the deal, a rematch, a guess, and asking to call off or taking that back look inside none that's saved.

**Of the countdown's sums** (site/src/time_left.stet). When the page asks the server the time, and how it puts the time in words, are only tested.
- Unless its last request for the time failed, a page counts time as up just when the server has said that it is.
- In the last two minutes, the count is within a second of what's left. That assumes that the server answered within a second, that its clock and the device's have since kept pace, and that no earlier answer had left the page behind the server.

**Where the proofs stop.**
- They don't rule out a panic, which saves nothing.
- They trust Stet's store to keep what's saved, and its server to say who is calling and what time it is.
- They cover the changes that this release makes, and not what an earlier one saved.
- The proofs about secrets list their requests by hand. Of what a move saves, they look only at that game and the record of a turn that ends. They leave out what the deal does with the beads that it has just drawn. They say nothing of timing, or of what the length of a player's replies tells someone who watches their network.

## What's checked at run time
Each rule about the saved game is also checked at every save, and a change that breaks one saves nothing. The proof that a turn doesn't end early needs everyone who's shown as having voted to have a ballot, so a new release checks that of the saved games as it starts. The proof that a naming puts someone out, and never everyone, needs the players' beads to differ, and the writer and every owner who isn't shown to be in. Every change is proved to keep that so. It isn't checked of older games at the start, so for those the rule rests on its check at each naming.

## What's only tested
- That the deal can't be guessed. Over thousands of deals, every order of play and every bead comes up about as often as any other, whatever the player's seat or another's bead.
- That no route at all gives away a bead or a ballot, by playing a scene with two deals, or two ballots, and comparing all that the others are sent. One scene has right, wrong and refused namings, and one has right and wrong guesses at a bead that isn't shown yet. Leaving, removing a player and a rematch in mid-game are only compared as refusals.
- That the board shows what's saved, and everything on the page, such as the warning about two voters, and that picking your own bead to name looks like picking another, by scenes that read back what each player sees.
- That the countdown on each player's page is true, by reading it against the server's clock at both paces, with devices whose clocks are wrong, jump or sleep, and with slow and lost requests. Also that it moves nothing on a phone, and is marked as a timer, which screen readers don't read out as it changes. No real screen reader was tried.
- That nothing done on a bead hands in a ballot, guesses or names, by clicks, taps and keys in a random order. That only chosen beads are marked, from pictures in ordinary and forced colors, light and dark (test/contrast.mjs). Those are Chromium's emulation, and no real contrast theme was tried.
- That a theme asks just when it should, after a host's random steps.
- That finished games are listed latest first, with ties, and that one which an earlier release called off keeps its date.
- That no screen scrolls sideways, by a tour of the largest table with the longest texts, at five widths from 320 px.
- That a guess is marked right or wrong correctly, and that the scores count it.
- Which reason a refused naming or guess gives, how long each pace waits, coming back, that no other move counts as asking to call off, invitations and their pasted links, rematches, scores and their right namings, the limit on a host's games, spacing in names and labels, that older games with invisible labels play on, and that a stranger learns nothing of a game by any other route.
- Races, lost replies, crashes and restarts, and whole random games against a plain model, with their history, writers, namings, clock, requests to call off and guesses.

Whoever runs the server can read the beads and ballots in its files.

## Finding your way
- src/game.stet is a game as it's saved. src/state.stet has the tables and applies the rules in src/rules/ to every change, and src/access.stet says who may see and do what.
- A game goes through src/lobby, invitations, deal, turns, naming, waiting, ending and guessing.stet. src/board.stet and src/home.stet are what the page reads.
- src/invisible.stet has the list of characters that draw nothing.
- site/ is the page, which starts in site/src/app.stet, and share/terms.stet has the limits that both sides use. site/src/countdown.stet keeps a turn's time.

The page uses Stet's look, icons, avatars, dialog, toasts, drafts, relative time and data table. The tray is a grid of checkboxes or radio buttons and the turns and guesses are plain lists, since none is a table to sort. A guess is confirmed under the tray, since a dialog would stay open after the winner had closed the guessing. A rival is picked from the browser's own select, since a few plain names need no search. The countdown is written by hand, since relative time goes by the device's clock, has no seconds and calls the last minute "now".

## Putting it online
This is a server for a circle of friends, so a game's code never expires and neither does a game. A public site would lack:
- A limit on guesses at a code, or longer codes. There are 25 billion, so with 100 open lobbies, a script that tries 3,000 a second finds one in about a day.
- A limit on sign-ups or on a game's turns, and a way to delete old games. Someone with many accounts could fill the server.
- A way to reset a password, and a check on names that look alike in different alphabets, such as "Ann" with a Cyrillic А.
- Anyone in charge, who could remove an account or what it wrote.

For a hosting service, run `stet release --verify --target x86_64-linux-gnu` and then `stet deploy docker`, which adds a Dockerfile and out/backup. Ship everything in out/, and give it these settings. `stet doc DEPLOY BACKUPS` has the rest. Run `stet accept` whenever a saved type changes.
- HOST=0.0.0.0 serves other machines, and PORT is 8080 by default. HOSTS lists the names that people call it by, separated by commas, such as sieve.example.com. The server refuses any other, apart from an address or a local name such as localhost.
- STET_BEHIND_PROXY=https says that a proxy in front of it handles TLS. With no proxy, as on a local network, set it to `none`. Passwords and cookies then travel unencrypted.
- DATA is the folder that it saves in, which has to be on a disk that lasts. After the first start, set DATA_THERE=1, so that it won't start empty if that disk is missing. Back it up with `out/backup --from FOLDER --to NEW_FOLDER`, and never with cp.
