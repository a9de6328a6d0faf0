# Reviews

## 2027-01-08, at ba4731f

**No bug found.**

### What I tried

All of it was on the built page, in Chromium.

- I wrote a separate model of the rules, and played 94 matches beside it, with random seats, lengths and throws, and 338 reloads. At each of about 5,000 stops, the places, scores, trust, lit spots, odds, seller's warning and Finish early button agreed with it. So did the winners, the podium, and the 921 rounds that Finish early named. No computer child accepted without trust, or bought a needless truce.
- Finish early at a random moment in 14 matches among computers, some paused or reloaded. Each ended with the round that was named.
- Double clicks and double taps on the last move and on the dialogs' buttons, and repeated Enter on the last move. None pressed what appeared in its place.
- Escape after an earlier yes, a reload with the question open, and leaving the page and coming back.
- A full store, a save that's cut short, and saves with an impossible or second early finish. Each went as README.md says.
- Finish early on screens from 320 pixels wide.

### For the owner to decide

README.md allows the first two, but they could surprise a player. In each example all five are people, Effie starts in the middle, and there are 15 rounds.

1. **Finish early can ruin a likely swap, and its question doesn't say so.** With throws of 3, Ada and Bo stay, Cleo asks Ada, and Ada accepts. Effie is shown "52% likely without a truce, and 100% with one". Finish early names round 2, and then both figures are 33%. An offer that's waiting fell from 93% to 33% in the same way. A bystander who's ahead can do this on purpose. Should the question give the new odds?
2. **A swap that's "100% likely if you both run" can fail, though both run and nobody breaks a promise.** It takes a second swap, which the Rules mention and the button doesn't. The throws are 3, 3, 3, 1, 1, then 1, 2, 1, 1, 3, then 1, 3, 2. Ada and Bo swap by the top side, with Effie's truce for 1, and Effie goes to the right of the ring. In round 2 Bo asks Dev, at 100%, and runs to the left side. Cleo agrees a swap with Ada, and runs to the right side. Effie passes both times. Dev: the left side. Effie: the sandpit, which sets Cleo loose. Ada: the swings. Bo: the bench. Cleo: the tree, which spoils Bo and Dev's swap. Should the button say "unless another swap begins"?
3. **At 320 pixels wide, the turn's panel runs off the screen** by up to 19 pixels, from the first turn, and cuts the edge off the die and the right-hand buttons. It scrolls, and it fits at 360. Do phones that narrow matter?
