# Reviews

## 2027-01-08, at ba4731f

**No bug found.**

### What I tried

All of it was on the built page, in Chromium.

- I wrote a separate model of the rules, and played 94 matches beside it, with random seats, lengths and throws, and 338 reloads. At each of about 5,000 stops, the places, scores, trust, lit spots, odds, seller's warning and Finish early button agreed with it. So did the winners, the podium, and the 921 rounds that Finish early named. No computer child accepted without trust, or bought a needless truce.
- Finish early at a random moment in 14 matches among computers, some paused or reloaded. Each ended with the round that was named.
- Double clicks and double taps on the last move and on the dialogs' buttons, and repeated Enter on the last move. None pressed what appeared in its place.
- Escape after an earlier yes, a reload with the question open, and leaving the page and coming back.
- A full store, a save that's cut short, and saves with an impossible or second early finish. Each went as README.md says.
- Finish early on screens from 320 pixels wide.

### For the owner to decide

README.md allows the first two, but they could surprise a player. In each example all five are people, Effie starts in the middle, and there are 15 rounds.

1. **Finish early can ruin a likely swap, and its question doesn't say so.** With throws of 3, Ada and Bo stay, Cleo asks Ada, and Ada accepts. Effie is shown "52% likely without a truce, and 100% with one". Finish early names round 2, and then both figures are 33%. An offer that's waiting fell from 93% to 33% in the same way. A bystander who's ahead can do this on purpose. Should the question give the new odds?
2. **A swap that's "100% likely if you both run" can fail, though both run and nobody breaks a promise.** It takes a second swap, which the Rules mention and the button doesn't. The throws are 3, 3, 3, 1, 1, then 1, 2, 1, 1, 3, then 1, 3, 2. Ada and Bo swap by the top side, with Effie's truce for 1, and Effie goes to the right of the ring. In round 2 Bo asks Dev, at 100%, and runs to the left side. Cleo agrees a swap with Ada, and runs to the right side. Effie passes both times. Dev: the left side. Effie: the sandpit, which sets Cleo loose. Ada: the swings. Bo: the bench. Cleo: the tree, which spoils Bo and Dev's swap. Should the button say "unless another swap begins"?
3. **At 320 pixels wide, the turn's panel runs off the screen** by up to 19 pixels, from the first turn, and cuts the edge off the die and the right-hand buttons. It scrolls, and it fits at 360. Do phones that narrow matter?

## 2027-01-08, at 30d475c

**One bug found.** This review looked where the one above didn't.

### The bug

**Back can rewind a match, and the rewound match is then saved over the real one, with no warning.** It happens when the game has been opened twice in one tab, and the browser has kept the first page for its Back button, as Chromium does by default.

- **Input.** Open `/`, make all five people, and start a match. In the same tab, open `/index.html`, which carries on with that match. Play two rounds in which everyone stays put, so that it's round 3 and Effie has 14. Press Back. Press "Stay at the tree", and reload.
- **The right answer.** After Back it's still round 3, and Effie has 14. README.md and the Rules say that a match lasts as long as its tab, and the tab's store still held all ten moves at that point.
- **What it did.** After Back it showed round 1, and Effie with 10. Ada's move replaced the ten saved moves with that one. The reload gave round 1, and so did opening the game again. Forward can still show round 3, but a reload there gives round 1 too.

It needs no second address: going from `/` to another page of the same site, opening `/` again, playing, and pressing Back twice does the same. With five computers it needs no move either: Back alone replaced a match in round 7 with one in round 1. If the first visit got no further than the first screen, Back shows that screen, and "Start the match" rubs out the match without asking.

With another site between the two visits, Back rewound the match too, but opening the game afresh brought it back. There Chromium gave the old page an old copy of the store, as it did for a blank page, so I don't count that case.

### What else I tried

All of it was on the built page, in Chromium, apart from the 3,000 matches.

- The page's words, beside a separate model, in 60 matches with random choices. The labels and badges of about 15,800 lit spots agreed with what the moves would do. So did the story and the shouted points after about 2,400 moves, the askers' and sellers' records, the marks, the friendships, the truce's placard and the awards.
- 36 matches that were begun on three older builds (82578a4, 50588e0 and 54c2d74), and reloaded into this one. Each kept its places, points, tally, die and story, and played on to the bell.
- The computer children's choices in 3,000 matches of 10 rounds, many with erratic people. None passed up completing a swap, or gave away a win or a point with the match's last move.
- Double clicks and taps on Again and Change players, in a pause, and with up to 480 ms between them. A held Enter, and moving by keyboard on the lit spots.
- A browser that blocks storage, dark mode, forced colors, and 19 marks in one cell of the tally, which then scrolls. A 20-round match among computers on a processor slowed six times, where the longest freeze was 0.12 s.

### For the owner to decide

1. **On a phone, a match begins with the playground off the screen.** The start button is at the foot of the first screen, and the page stays scrolled down after it's pressed. At 390 by 664 or 360 by 640, "Watch them play" leaves all of the playground and the toolbar above the screen, while the computers play. At 390 by 844, less than a third of the playground shows. Should starting a match scroll to the top?
2. **Computer children make deals that the page's odds call useless.** README.md allows it, since the odds are the worst case and the children don't expect the worst, but it can look like a mistake. With only Ada a person, Effie in the middle, 10 rounds and throws of 2 and 2, Ada agrees a swap with Bo and runs to the left side. Bo then asks Dev, who accepts, though a person in Bo's place is shown 0%. In the 3,000 matches, computers accepted 153 swaps at 0%, and said yes 82 times to a truce that left the odds as they were. Should the Rules say that the children are more hopeful than the odds?
