# Reviews

## 2027-01-09, of 144168c
I found no bug in the rules, the secrets, the scores or what's saved. There's one in the layout.

**Tried on the built server:** 150 random games of 3 to 12 players against a model of my own, with ballots and repeated guesses sent at once and five `kill -9`s; a stranger; odd codes, ids, turns and ticks; a game of 1,000 turns; and a lobby, an open vote and a won game that the first version had saved.

**Tried in Chromium, by hand or in scenes:** double clicks, reload and Back with unsaved text, two accounts on one device, a session that ends, a restart during a ballot, slow replies, plain HTTP under a host name, odd names and labels, the longest ones on a phone, and a whole countdown in real time. I didn't try backups, another browser or a screen reader.

### Bug: a shared win, or a long name, makes the page wider than a phone
- **Input:** Ann, Christopher, Alexandra, Mohammed and Elizabeth all fall through one sieve, and Ann opens the home screen at 375 px.
- **Right answer:** the page fits, since it's meant for phones and these are ordinary names.
- **What it did:** the badge that says who won runs off the screen, and the page scrolls sideways. Just Christopher, Alexandra and Mohammed are enough at 320 px, where the page is 328 px wide.
- **Also at 320 px:** "Join Alexandra Montgomery's rematch" makes the ending 332 px wide, and a game named with 40 Ws makes the page 546 px wide during play.

### For the owner to decide
I saw each of these. README.md or NOTES.md allows the first five, and is silent on the rest.
1. **A short break can lose a game for good.** Ann and Bo are the last owners, at the quick pace, and step out for four minutes. Cy, who is out, carries on twice and calls the game off. If only Bo misses his two minutes, Ann can call it off alone.
2. **A whole ballot can be read with no warning.** Of three voters, Bo ticks three beads, Cy ticks none and Di is late. Cy carries on, and the tray is exactly Bo's ballot. His page never had the warning about two voters.
3. **The winner decides whether right guesses count.** They see the guesses and know their bead, and if they never show it, nobody scores.
4. **A game of three can't go on without one of them.** With Cy gone, six sieves in a row were set aside, and naming never opened. The other two can only call it off.
5. **A stranger can pose as a friend.** "Аnn" with a Cyrillic А sat down beside Ann, and looks the same. One account tried 10,000 codes in 2.5 seconds, and wasn't slowed.
6. **A game that has just ended can be out of sight.** "Finished" goes by when a game was hosted. A game that ended a moment ago was behind "Show older games", under five that had ended three days before. And one that was called off a moment ago, after ten idle days, is dated "1 week ago".
7. **Enter on a bead hands in the ballot, without ticking it.** That's how a browser's forms work. But the last voter then shakes the tray with an empty ballot, which in my game dropped 19 beads.
