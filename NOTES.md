# Notes

## Open questions about the spec
None.

## Rules that must always hold

### Who may see and do what
- A visitor can only sign up or sign in. Anyone who is signed in can host a game.
- A game's code shows its name, its host and who has joined, and lets its holder join until the deal. Nobody is put in a game by someone else.
- Only a game's players can see its tray and its turns, or change anything in it.
- Only the host can change the tray, remove a player or deal. The host sees no more than any other player.
- A refused move changes nothing, and says why.

### Secrets
- Nobody is ever sent another player's ballot, during the game or after it.
- Nobody learns whose a bead is until it falls, or its owner has won and chooses to show it. No naming, guess, request to call off, score or refusal gives away any more.
- Nothing in picking or confirming a naming sets your own bead apart, unless you're peeking.

### The tray and the deal
- A tray has twenty beads, each with a different label, and no new label, game name or sieve is blank. Both tests ignore the characters that README.md lists as drawing nothing, and labels that differ only in case or spacing are the same.
- The beads and the order of play are drawn at random, and neither says anything about the other.
- Every player is dealt one bead, the host included. Nobody shares one, and nobody's bead is ever swapped.
- Once the beads are dealt, the labels, the players and the pace never change.

### A turn
- Only the player whose turn it is writes the sieve or names a bead. A sieve can't be reworded once the voting has begun.
- Everyone else has one ballot, which they can change until the tray is shaken. Nobody votes on their own sieve, for someone else, or on a turn that's over.
- A bead stays when at least half of those who handed in a ballot tick it, and otherwise it falls, never to come back. A sieve that would empty the tray removes nothing.
- A single ballot never shakes the tray, since that would show it to everyone.
- Each turn that ends has one record, with its number, its writer, its sieve or naming, and what fell, or why nothing did. That record is never rewritten.

### Naming
- In place of a sieve, the writer may name one bead in the tray as one rival's. A rival is any other owner who's still in, away or not.
- Naming opens once the tray has been shaken three times. A sieve that held every bead counts, and so does one that would have emptied the tray. A skipped turn, a sieve that was set aside and a naming don't.
- A naming is right if the bead is that rival's, so naming your own is allowed, and wrong. It drops the named bead, the namer's too just when it's wrong, and no other. So it always puts someone out, and never everyone.
- A naming is a whole turn, which ends at once with no vote. If it's right the next turn is the namer's too, and otherwise the turn goes round the table from them. It changes nobody else's being away.

### The clock
- Nobody is left out of a turn before their time is up, not even by the host. The clock starts at the deal, at each sieve and at the end of each turn, and nothing else moves it. Only someone who missed their move is marked as away.
- Within the limits that README.md gives, the countdown tells every player the time that's left by the server's clock, and never says that anyone can carry on before they can. In the last two minutes it's true to a second, and rounded up to one. Before that it's in whole minutes or hours, rounded down. Until a page knows the server's time, it says "once their time is up", or "your". The count isn't read out as it changes, and doesn't move the page.

### The end
- The last owner with a bead in the tray wins. If the last owners all fall through the same sieve, they share the win.
- A game is never called off unless every owner who's still in and isn't away has asked on this turn, and hasn't taken it back. The host has no special say. A player who is out can't ask, unless every owner who's left is away, and then their request ends the game at once.
- A game that's over stays over, and its date is when it ended. Nothing afterwards changes that date or who won, not even a guess, a shown bead or a rematch.

### Guessing the winner's bead
- When a game has one winner, each other player, away or not, may guess one bead that's still in the tray. Only they can make that guess, and it never changes. There's no guessing during play, after a shared win or in a game that was called off.
- The guessing closes when the winner shows their bead, and at no other time, not even at a rematch. Only then is a guess marked or scored, so a right guess at a bead that's never shown is never counted.

### On the page
- Nothing that a player does on a bead hands in a ballot, makes a guess or names a bead. Only the buttons for those do.
- A theme never replaces a label that the host typed unless they agree. It asks unless the labels are just as the last scoop on that screen left them. The handful that "Host a game" starts with counts as a scoop, and a saved tray or a restored draft doesn't.

### Older games
- Whatever an earlier release saved still opens and plays on. Its shakes count toward naming, and its lone winner's bead can be guessed until it's shown. It keeps a name or labels that would now be refused, and its rematch keeps the name, but if its host changes any label, the whole tray has to pass. If it was called off before that date was saved, it's dated by when its last wait began.

## Other rules that a player would notice

### Names and setting up
- A player's name is unique whatever its case. It has up to 20 characters and up to 64 bytes, so sixteen of "😀" fit and seventeen don't. It can't have two spaces together, a slash or an invisible character, such as the U+FE0F that ends "❤️". A name of too many bytes gets the same message as one with a slash.
- A game's name has up to 40 characters, a label 24 and a sieve 100.
- A host can have 100 games that are unfinished, or were played in the past day. That includes rematches, but not the games that they've joined. Calling a game off doesn't count as playing it.
- A tray that the host hasn't saved is kept on their device.
- The code box also takes a pasted invitation link. Once a game has begun, its code still shows its name and its players.
- Before the deal a friend can leave, and the host can delete the game. Removing a player changes the game's code.

### Playing
- The turn goes round the table in the order of play. A player whose bead has fallen still votes, but writes no more sieves.
- Everyone sees who has voted, but never a count of ticks. The tray is shaken as soon as the last awaited ballot is in, and an empty ballot counts.
- Ticks that aren't handed in are secret, so they're kept only until the page is reloaded.
- Wherever the page speaks of secret ballots, it says that they're never shown, but what falls can give ticks away. A ballot also warns that the other voter may work it out, when at most two of the turn's voters aren't away, and so does a lobby of exactly three. Carrying on past late voters can leave two ballots without that warning.
- A turn waits two minutes for its sieve and two for its ballots, or a day each at the slower pace. Nothing then happens by itself, but any player who isn't being waited for can carry on. That skips a missing writer, or shakes the tray with the ballots that are in. With fewer than two, the sieve is set aside. A player who is being waited for can still move until someone has carried on.
- Whoever was left out is "away" until they vote, write, name a bead, carry on, ask to call off or say that they're back. Their bead stays in play. They aren't waited for unless a vote would be short of two ballots, and don't write unless every owner who's left is away.
- Everyone sees who has asked to call the game off, and who is still needed. The request that leaves nobody missing ends it, with no winner and no more owners shown.

### After a game
- A guess is picked in the tray and then confirmed. Several players may guess the same bead, and the winner needn't wait for any of them. Everyone in the game sees each guess as it's made, listed in the order of play and followed by who hasn't guessed.
- The first player to press Play again hosts the rematch, with a fresh tray. The others join it by the same button, until it's dealt or its code changes. After that it still leads the rematch's own players there while that game lasts, and anyone else who presses it starts another.
- "Finished" lists the game that was won or called off latest first, and in a tie the one that was hosted later. Unfinished games come latest hosted first, with those that need your move ahead of the rest.
- Scores count only the games that you were in and that someone won. A shared win counts in full for each winner. Right namings and right guesses are counted for the same games, and don't affect the order.

### Keys, colors and small screens
- Enter on a bead does what Space does: it ticks or unticks it on a ballot, and picks it for a guess or a naming. Holding the key down counts as one press.
- Only a ticked bead shows a tick, and only a picked one its mark. That holds in light and dark contrast themes too.
- From 320 px up, no screen scrolls sideways and the scores show every column, with up to twelve players and any names, labels and sieves that the limits allow. Long texts wrap, in mid-word if need be, and a run of marks that a browser can't break is cut off. An owner's tag in the tray, and the players under a finished game, end in "…" if they don't fit.
