# Reviews

## 2027-01-09, of 144168c
I found no bug in the rules, the secrets, the scores or what's saved. There's one in the layout.

**Tried on the built server:** 150 random games of 3 to 12 players against a model of my own, with ballots and repeated guesses sent at once and five `kill -9`s; a stranger; odd codes, ids, turns and ticks; a game of 1,000 turns; and a lobby, an open vote and a won game that the first version had saved.

**Tried in Chromium, by hand or in scenes:** double clicks, reload and Back with unsaved text, two accounts on one device, a session that ends, a restart during a ballot, slow replies, plain HTTP under a host name, odd names and labels, the longest ones on a phone, and a whole countdown in real time. I didn't try backups, another browser or a screen reader.

### Bug: a shared win, or a long name, makes the page wider than a phone
- **Input:** Ann, Christopher, Alexandra, Mohammed and Elizabeth all fall through one sieve, and Ann opens the home screen at 375 px.
- **Right answer:** the page fits, since it's meant for phones and these are ordinary names.
- **What it did:** the badge that says who won runs off the screen, and the page scrolls sideways. Just Christopher, Alexandra and Mohammed are enough at 320 px, where the page is 328 px wide.
- **Also at 320 px:** "Join Alexandra Montgomery's rematch" makes the ending 332 px wide, and a game named with 40 Ws makes the page 546 px wide during play.

### For the owner to decide
I saw each of these. README.md or NOTES.md allows the first five, and is silent on the rest.
1. **A short break can lose a game for good.** Ann and Bo are the last owners, at the quick pace, and step out for four minutes. Cy, who is out, carries on twice and calls the game off. If only Bo misses his two minutes, Ann can call it off alone.
2. **A whole ballot can be read with no warning.** Of three voters, Bo ticks three beads, Cy ticks none and Di is late. Cy carries on, and the tray is exactly Bo's ballot. His page never had the warning about two voters.
3. **The winner decides whether right guesses count.** They see the guesses and know their bead, and if they never show it, nobody scores.
4. **A game of three can't go on without one of them.** With Cy gone, six sieves in a row were set aside, and naming never opened. The other two can only call it off.
5. **A stranger can pose as a friend.** "Аnn" with a Cyrillic А sat down beside Ann, and looks the same. One account tried 10,000 codes in 2.5 seconds, and wasn't slowed.
6. **A game that has just ended can be out of sight.** "Finished" goes by when a game was hosted. A game that ended a moment ago was behind "Show older games", under five that had ended three days before. And one that was called off a moment ago, after ten idle days, is dated "1 week ago".
7. **Enter on a bead hands in the ballot, without ticking it.** That's how a browser's forms work. But the last voter then shakes the tray with an empty ballot, which in my game dropped 19 beads.

## 2027-01-09, of 06d7ce5
This looked where the review above didn't. I found two bugs in what the page shows, and none in the rules, the scores, the secret beads and ballots, or what's saved.

**Tried on the built server:** a change of password with another device signed in; repeated wrong passwords; writes from another site; twelve sign-ups at once; 54 odd names; 1,500 games among 151 players, with their wins added up; a release run with README.md's settings for a proxy; a data file that was cut short, changed or reached through a link; and two servers on one folder.

**Tried in Chromium:** peeking and then starting a rematch; one player voting on two devices, one of them offline; unsaved trays in two lobbies and on two devices; pressing things before the script has come; Back after signing out; dark and high-contrast colors; very short windows; and other locales. I couldn't try backups, since `stet deploy` doesn't run in this copy of the toolchain. I didn't try another browser or a screen reader.

### Bug 1: in high contrast, every bead on a ballot looks ticked
- **Input:** open a ballot with forced colors on, as Windows' contrast themes have them, and tick the teapot and the guitar. I used Chromium's emulation of `forced-colors: active`, both light and dark.
- **Right answer:** those two look ticked, and the other eighteen don't. A voter has to be able to read their own ballot, since it decides who is out.
- **What it did:** all twenty beads show a tick from the start, and the tray is the same to the pixel after the two are ticked. Only the bar's "2 of 20 ticked" differs, and it doesn't say which. When guessing, every bead likewise has the mark of the picked one, though there the bar names the pick.

### Bug 2: a label, a game's name or a sieve can still be blank, and two beads can look the same
- **Input:** use just U+FFFC as a label, as the game's name and as a sieve. That's the character that stands for a picture in copied text. In the same tray, have "egg", "egg" followed by U+FFFC, and "gge" after U+202E, the right-to-left override.
- **Right answer:** they're refused. NOTES.md says that each "has something in it that can be seen", and that labels which differ only in characters that draw nothing are the same. README.md's list of those characters leaves out U+FFFC, but Chromium draws nothing for it.
- **What it did:** it took them all. One bead had no label, the game had no name, the sieve to vote on was “”, and three beads read "egg".
- **Players' names too:** a friend's name followed by U+FFFC could sign up and sit beside them, and the two read the same.

### For the owner to decide
I saw each of these. README.md or NOTES.md allows the first two, and doesn't settle the rest.
1. **Time when the server is down counts against the players.** Two of four voters had voted when I stopped it for two minutes. As soon as it was back, one of them could carry on. That marked the other two as away, and the shake ended the game without their ballots.
2. **The flags of England and Scotland count as one label.** The second gets "Another bead has this label", since they differ only in characters that are ignored.
3. **One press of a theme wipes a tray that was typed by hand.** I typed twenty labels and pressed "Kitchen". It didn't ask, and neither Undo nor a reload brought them back.
4. **At 400% zoom, the ballot's bar covers the tray.** In a window of 320 by 225 px, which is 1280 by 900 at that zoom, 9 px are left between the header and the bar, and a bead takes 79. A phone on its side is fine.
5. **"Join Bo's rematch" can lead to a game that's over.** After the rematch was called off, the first game still offered it to one of its players, and took them to its ending. NOTES.md only says that it leads there "while that game lasts".
