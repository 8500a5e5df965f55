# Notes

## Open questions about the spec
The owner should answer the first four before a release.
- **Can a ballot be worked out from what falls?** Yes, whenever just two ballots are counted. A voter who ticks nothing then sees the other's whole ballot in the tray. That's every shake with three players, and it can happen at a larger table when others are away or late. The spec's half-the-voters rule causes it. Needing four players and three ballots would stop one voter from reading another's whole ballot. Today a game needs three players, a shake needs two ballots, and counts of ticks are never shown.
- **May a host who is losing call the game off?** Today they may, even once their own bead has fallen, and then nobody wins and the scores leave the game out. It could need another player to agree, or a turn that's overdue.
- **Should guesses at a code be limited?** Today they aren't, and a code never expires. There are 25 billion, so with 100 open lobbies, a script that tries 3,000 a second finds one in about a day. The code of a game that has begun still shows its name and its players. Accounts are free, so a longer code would help more than a limit on each, but is harder to read out.
- **Should anything ever be deleted, or a game's length be limited?** Today every dealt game is kept for good with its ballots, and can have any number of turns. Someone with many accounts could fill the server that way, so a public site would need old games to expire, or sign-ups to be limited.
- **What if the last owners all fall through the same sieve?** Beads that nobody owns can keep the tray from emptying, so this can happen. They share the win.
- **Does the host play?** Yes. The beads are dealt at random, so filling the tray tells the host nothing.
- **What does a player do once their bead has fallen?** They still vote, since "everyone else" does, but they write no more sieves.
- **Is the winner's bead ever shown?** It never falls, so it stays hidden, unless the winner chooses to show it after the game.
- **Who are "the voters" if someone doesn't vote?** Those who handed in a ballot.
- **Can a ballot be changed?** Yes, until the tray is shaken.

## Rules that must always hold

### Who may see and do what
- A visitor can only sign up or sign in. Nobody is in charge of the site.
- Anyone who is signed in can host a game. With a game's code they can see its name, its host and who has joined, and can join until the beads are dealt.
- Only a game's players can see its tray and its turns, or change anything in it.
- Only the host can change the tray, remove a player, deal, or call the game off. The host sees no more than any other player.

### The tray and the deal
- A tray has twenty beads, each with a different label.
- Nobody is put in a game by someone else.
- Once the beads are dealt, the labels, the players and the pace never change.
- The beads and the order of play are drawn at random, and neither says anything about the other.
- Every player is dealt one bead, nobody shares one, and nobody's bead is ever swapped.
- Nobody learns whose a bead is until it falls, or its owner has won and shows it.

### A turn
- Only the player whose turn it is writes the sieve, and it can't be reworded once the voting has begun.
- Everyone else has one ballot. Nobody votes on their own sieve, for someone else, or on a turn that's over.
- Nobody is ever sent another player's ballot, during the game or after it.
- A bead stays when at least half the voters tick it, and otherwise it falls.
- A sieve that would empty the tray removes nothing.
- Nobody is left out of a turn before their time is up, not even by the host. The clock starts at the deal, at each sieve and at the end of each turn, and nothing else moves it. Only someone who missed their move is marked as away.
- A single ballot never shakes the tray, since that would show it to everyone.
- A bead that has fallen never comes back.
- Each turn that ends has one record, with its number, its writer, its sieve and what fell, or why nothing did. That record is never rewritten.

### The end
- The last owner with a bead in the tray wins, and a game that's over stays over.

## Other rules that a player would notice
- A name is unique whatever its case, and has up to 20 characters, with no two spaces together. Letters of different alphabets count as different, even if they look alike. A game's name has up to 40, a label 24 and a sieve 100.
- Labels that differ only in case or spacing count as the same.
- A tray that the host hasn't saved is kept on their device. Ticks that aren't handed in are secret, so they're kept only until the page is reloaded.
- A host can have 100 games that are unfinished, or were played in the past day. That includes rematches, but not the games that they've joined.
- Before the deal a friend can leave, and the host can delete the game. Removing a player changes the game's code.
- The order of play is drawn at the deal, and the turn goes round the table in that order.
- Everyone sees who has voted. The tray is shaken as soon as the last awaited ballot is in, and an empty ballot counts.
- A turn waits two minutes for its sieve and two for its ballots, or a day each at the slower pace. Nothing then happens by itself, but any player who isn't being waited for can carry on. That skips a missing writer, or shakes the tray with the ballots that are in. With fewer than two, the sieve is set aside.
- Whoever was left out is "away" until they vote, write, carry on or say that they're back. Their bead stays in play. They aren't waited for unless a vote would be short of two ballots, and don't write unless every owner who's left is away.
- A game that's called off has no winner, and shows no more owners.
- The first player to press Play again hosts the rematch, with a fresh tray. The others join it by the same button, until it's dealt or its code changes. After that it still leads the rematch's own players there while that game lasts, and anyone else who presses it starts another.
- Scores count only the games that you were in and that someone won. A shared win counts in full for each winner.
