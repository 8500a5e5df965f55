# Notes

## Open questions about the spec
None.

## Rules that must always hold

### Who may see and do what
- A visitor can only sign up or sign in. Nobody is in charge of the site.
- Anyone who is signed in can host a game. With a game's code they can see its name, its host and who has joined, and can join until the beads are dealt.
- Only a game's players can see its tray and its turns, or change anything in it.
- Only the host can change the tray, remove a player or deal. The host sees no more than any other player.

### The tray and the deal
- A tray has twenty beads, each with a different label.
- A new label, game name or sieve has something in it besides whitespace and the characters that README.md lists as drawing nothing. Games that were saved before that rule still open and play on, whatever their labels.
- Nobody is put in a game by someone else.
- Once the beads are dealt, the labels, the players and the pace never change.
- The beads and the order of play are drawn at random, and neither says anything about the other.
- Every player is dealt one bead, the host included. Nobody shares one, and nobody's bead is ever swapped.
- Nobody learns whose a bead is until it falls, or its owner has won and shows it.

### A turn
- Only the player whose turn it is writes the sieve or names a bead. A sieve can't be reworded once the voting has begun.
- Everyone else has one ballot, which they can change until the tray is shaken. Nobody votes on their own sieve, for someone else, or on a turn that's over.
- Nobody is ever sent another player's ballot, during the game or after it.
- A bead stays when at least half the voters tick it, and otherwise it falls. The voters are those who handed in a ballot.
- A sieve that would empty the tray removes nothing.
- Nobody is left out of a turn before their time is up, not even by the host. The clock starts at the deal, at each sieve and at the end of each turn, and nothing else moves it. Only someone who missed their move is marked as away.
- While it can reach the server, the page never says that anyone can carry on before they can.
- In the last two minutes, the time that any player is shown is the time that's left by the server's clock, to within a second. README.md gives the limits of these two rules.
- A single ballot never shakes the tray, since that would show it to everyone.
- A bead that has fallen never comes back.
- Each turn that ends has one record, with its number, its writer, its sieve or naming, and what fell, or why nothing did. That record is never rewritten.

### Naming
- In place of a sieve, the writer may name one bead in the tray as one rival's. A rival is any other owner who's still in, away or not. Nobody votes, and the turn ends at once.
- Naming opens once the tray has been shaken three times. A sieve that held every bead counts, and so does one that would have emptied the tray. A skipped turn, a sieve that was set aside and a naming don't. Shakes from before there was naming count too.
- A naming drops the named bead, the namer's too just when it's wrong, and no other. So it always puts someone out, and never everyone.
- A naming is right if the bead is that rival's, and the next turn is then the namer's too. Otherwise the turn goes round the table from them.
- A naming is a whole turn, even when the namer goes again. It brings an away namer back, and changes nobody else's being away.
- Beyond who owned the beads that fell, a naming tells nobody anything about who holds what, whether it's accepted or refused.
- Nothing in picking or confirming a naming sets your own bead apart, unless you're peeking.

### The end
- The last owner with a bead in the tray wins. If the last owners all fall through the same sieve, they share the win.
- While my bead is in and I'm not away, the game is never called off unless I've asked on this turn and haven't taken it back. The host has no special say.
- A player who is out can't ask, unless every owner who's left is away. Then their request ends the game at once.
- Asking to call off tells nobody anything about a bead or a ballot.
- A game that's over stays over.
- A finished game's date is when it ended, and nothing afterwards changes it, not even a guess, a shown bead or a rematch. A game that was called off before that date was saved keeps the one that it showed, which is when its last wait began.

### Guessing the winner's bead
- When a game has one winner, each other player, away or not, may guess one bead that's still in the tray. There's no guessing during play, after a shared win or in a game that was called off.
- Each player but the winner has at most one guess in a game. Only they can make it, and it never changes.
- No guess is taken once the winner has shown their bead. Nothing else closes the guessing, not even a rematch.
- Until the winner shows their bead, nothing tells anyone whether a guess is right, not even the scores. So a right guess at a bead that's never shown is never counted.
- A guess doesn't change who won, or when the game finished.

### On the page
- Nothing that I do on a bead hands in a ballot, makes a guess or names a bead. Only the buttons for those do.
- A theme never replaces a label that I typed unless I agree.

## Other rules that a player would notice
- A name is unique whatever its case, and has up to 20 characters, with no two spaces together. Letters of different alphabets count as different, even if they look alike. A game's name has up to 40, a label 24 and a sieve 100.
- Labels that differ only in case, spacing or the characters on README.md's list count as the same. Other characters can still make a label or a name look blank, or like another.
- An older game keeps a name or labels that would now be refused, and its rematch keeps the name. If its host changes any label, the whole tray has to pass.
- A theme asks before it replaces the labels, unless they're just as the last scoop on that screen left them. The handful that "Host a game" starts with counts as a scoop, and a saved tray or a restored draft doesn't. Declining changes nothing.
- A tray that the host hasn't saved is kept on their device. Ticks that aren't handed in are secret, so they're kept only until the page is reloaded.
- Enter on a bead does what Space does: it ticks or unticks it on a ballot, and picks it for a guess or a naming. Holding the key down counts as one press.
- Only a ticked bead shows a tick, and only a picked one its mark. That holds in light and dark contrast themes too.
- A host can have 100 games that are unfinished, or were played in the past day. That includes rematches, but not the games that they've joined. Calling a game off doesn't count as playing it.
- The code box also takes a pasted invitation link, as its code.
- A code never expires, and guesses at one aren't limited. Once a game has begun, its code still shows its name and its players.
- No game expires. One that has been dealt is kept for good with its ballots, and can have any number of turns.
- Before the deal a friend can leave, and the host can delete the game. Removing a player changes the game's code.
- The order of play is drawn at the deal, and the turn goes round the table in that order.
- A player whose bead has fallen still votes, but writes no more sieves.
- Everyone sees who has voted, but never a count of ticks. The tray is shaken as soon as the last awaited ballot is in, and an empty ballot counts.
- A game needs three players, and a shake two ballots. With just two ballots, a voter who ticks nothing sees the other's whole ballot in the tray.
- Wherever the page speaks of secret ballots, it says that they're never shown, but what falls can give ticks away. A ballot also warns that the other voter may work it out, when at most two of the turn's voters aren't away, and so does a lobby of exactly three. Carrying on past late voters can leave two ballots without that warning.
- A turn waits two minutes for its sieve and two for its ballots, or a day each at the slower pace. Nothing then happens by itself, but any player who isn't being waited for can carry on. That skips a missing writer, or shakes the tray with the ballots that are in. With fewer than two, the sieve is set aside. A player who is being waited for can still move until someone has carried on.
- Those who wait and those who are waited for are told the same time left. With two minutes or less it's to the second, rounded up, and with more it's in whole minutes or hours, rounded down. Until a page knows the server's time, it says "once their time is up", or "your". The count isn't read out as it changes, and doesn't move the page.
- On a line so slow that no page could know the time to a second, the page still shows its best count, which errs on the short side.
- Whoever was left out is "away" until they vote, write, name a bead, carry on, ask to call off or say that they're back. Their bead stays in play. They aren't waited for unless a vote would be short of two ballots, and don't write unless every owner who's left is away.
- A refused naming changes nothing, and says why. Naming your own bead isn't refused: it's wrong, and that bead alone falls.
- The winner's bead stays hidden, unless they choose to show it after the game. They needn't wait for anyone's guess.
- A guess is picked in the tray and then confirmed. Several players may guess the same bead. A refused guess changes nothing, and says why. Games that were won before there was guessing take guesses too, unless the bead has been shown.
- Everyone in the game sees each guess as it's made. Guesses are listed in the order of play, followed by who hasn't guessed, and are marked right or wrong once the bead is shown.
- Everyone sees who has asked to call the game off, and who is still needed. The request that leaves nobody missing ends it, with no winner and no more owners shown. Requests lapse when the turn ends, and don't move its clock. An away owner who asks is back, so an open vote waits for their ballot until its usual deadline.
- The first player to press Play again hosts the rematch, with a fresh tray. The others join it by the same button, until it's dealt or its code changes. After that it still leads the rematch's own players there while that game lasts, and anyone else who presses it starts another.
- "Finished" lists the game that was won or called off latest first, and in a tie the one that was hosted later. Unfinished games come latest hosted first, with those that need your move ahead of the rest.
- Scores count only the games that you were in and that someone won. A shared win counts in full for each winner. Right namings and right guesses are counted for the same games, and don't affect the order. The table fits a small phone.
- From 320 px up, no screen scrolls sideways, with up to twelve players and any names, labels and sieves that the limits allow. Long texts wrap, in mid-word if need be, and a run of marks that a browser can't break is cut off. An owner's tag in the tray, and the players under a finished game, end in "…" if they don't fit.
