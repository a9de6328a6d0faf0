# Five Children, Four Corners

This is a playground game about whether to keep a promise. Up to five people share one screen, and the page plays the other children.

Four children hold corners, and the fifth waits in the middle. Two who agree to swap corners get 10 points each once both have arrived, or 15 for opposite corners. But whoever runs first can be tricked: a partner who stays home takes up to 5 of the runner's points. A child who is left out can take the empty corner, or sell the runners a truce, which is a promise to keep out.

Every broken promise gets a mark on the tally, and the others remember. A bell ends the last round, and the child with the most points wins.

## Run it

The game is written in Stet, whose pages are experimental, and has only been tried in Chromium. With Node 22.15 or later, run this command and open the address that it prints.

    stet run --watch

## Play a match

Choose who is a person, and start the match. On your turn, press a button beside the playground, or a lit spot on it. Each says what it would do, and an offer gives the swap's odds. **Rules** explains the scoring. This first swap works whatever the die shows.

1. Press **Person** beside all five children, leave Effie in the middle, and press **Start the match**.
2. As Ada, press **Ask Bo to swap**. As Bo, press **Accept**. Effie could now sell them a truce, but press **Pass**.
3. As Ada, press **Run to the top side**. As Bo, press the lit spot where Ada now stands.
4. For the other three, press **Stay at the sandpit**, **Stay at the bench** and **Stay at the middle**.
5. As Ada, press **Run to the swings**. As Bo, press **Run to the tree**.

Ada and Bo now have 10 points each. Effie has 12, from her head start and her turn of waiting. Play on until the bell.

## What is proved, and what is only tested

These commands check the game. Some of the tests need Chromium and Python.

    stet prove --thorough             # proves the claims
    stet test --thorough --scripts    # runs the tests
    slow/plant_mistakes.py            # sees that they catch slow/mistakes.txt
    slow/check_every_offer.sh         # compares every offer's odds with a plain model
    slow/count_truces.sh              # counts the computer children's truces

rulebook.stet states the game's rules apart from the code, and every offer, pass, answer, move and early finish is proved to follow it. The first three lists below are proved. The proofs cover the code that decides, whenever it gives an answer, and not the page that uses it.

### Playing

- **A corner never holds two children.**
- **A swap scores only when both arrive,** each in the other's old corner. It pays both alike, and only once. Until then their combined score can't rise, except by what a corner pays at the bell.
- **Scores change only as the rules say:** by a swap, a trick, a truce's price, the bell, or waiting in the very middle with no swap to run. An offer, a pass or an answer changes no score and no tally.
- **The winners are just those with the highest score.**
- **The legal moves and offers are just those in the rules.** Nobody goes more steps than they threw, and each turn has one throw, however many offers it has.
- **A promise binds only the two who agreed to it,** until it's completed, broken or spoiled.
- **A truce only moves points.** Each runner pays the agreed price once, and only for a swap that's completed while the truce stands. Who may sell one, and how it ends, are as "Truces" says.
- **Nobody is forced to break a promise or a truce.** Until the bell there's always a legal move that breaks neither.
- **Only the child who breaks a promise gets a mark,** one for each child who was let down. A completed swap counts once for each runner. A paid truce counts once with each runner, and never as a swap. Nothing else changes the tally.
- **Your score falls only by a trick:** you're out on the chalk, and your partner breaks the promise from a corner. You never lose more than a trick's worth, or than you have. A truce's price comes out of what its swap pays.
- **When the bell rings, every child has had one turn for each round.**

### Odds and finishing early

- **100% means that no throw and no other child's move can stop a swap before the bell,** so long as what the odds suppose is true (see "Odds"). Every swap that's as sure as that is given as 100%, with a truce or without. Buying a truce never takes a 100% away, but another pair's swap can.
- **Finishing early shortens the match, and changes nothing else.** It's done at most once, and never makes the round under way the last.
- **An early finish is given the soonest last round that takes no 100% away** from a swap that's under way or an offer that's waiting. If no round will do, the match can't be shortened.
- **Every swap whose odds would fall is found, with both figures,** if it's under way or waiting for its answer. That no other swap is named is only tested.

### The computer children

- **They answer offers by the board and the public tally alone,** and sell and buy truces by those, the seller and the price. The board is where everyone stands, the open promises, any truce, the points, the turn, the match's length and the die that's showing, but no throw to come.
- **They treat people and computers by the same standard.** With the same board and tally, and the same offers and refusals this turn, they choose the same, whoever is a person.
- **They never choose to deal with a child whom they don't trust,** to buy a truce for a swap that's sure without one, or to refuse without a reason.
- **Trust follows the record.** The same record earns the same trust, and a better one never earns less. A child who has broken no promise is always trusted, and one who has broken two to you is never trusted by you.
- **A computer child always comes to a choice, and it's legal,** unless the page runs out of stack or memory, or the tally's sums overflow.
- **The code that picks the page's next action never chooses for a person, or finishes early.** At most it leaves a person in their corner, when they have no other choice. Making a computer's pass at once, and filling in an old match's passes, are only tested.

### Only tested

- The amounts of points, the formula for trust and how much of it is enough, which paths there are, and who starts in which corner.
- That the computer children's choices are sensible, and for their own advantage. The proofs would let them refuse every offer and sell no truce. With truces and without, ten matches end with the scores on record.
- That Bo is loyal and Dev is sly. In 400 matches with truces and 400 without, Bo breaks the fewest promises, and Dev more than anyone but Effie.
- That each child's search cares for what the first screen says. Bo cares most for his name and least about a leader, and Dev is the reverse. Cleo cares least for a corner, Effie cares most, and Ada is in between on all three. No test checks that Ada's, Cleo's or Effie's character shows over whole matches.
- Odds below 100%, which are compared with a plain model for every way in which the children can stand, with a truce and without.
- Which reason is given for a refusal, apart from distrust of an asker.
- All that the page draws and says, including the odds, the awards and every place but the first, and how it fits and scrolls.
- That the page gives the proved code the right seats and actions, and acts on its answers.
- That saved matches are replayed rightly, and that play survives pausing, reloading, Back and Forward, leaving in mid-run and double clicks.

## The rest of the rules

### Turns and points

The five sides are the five children, so the yard is a square. A match has 10, 15 or 20 rounds. On each turn a die shows 1, 2 or 3 steps, so that nobody knows which swaps must fail.

Until the last round, a child with a corner and no promise may ask each other such child once a turn. A child needs a promise to leave a corner, and may then enter only that swap's two corners, or else the neighbors would raid each other's swaps. A runner breaks the promise by ending a turn neither in the partner's corner nor nearer to it. Another child spoils the swap by taking one of its corners. While no corner is empty, whoever is left out has to head for the ring.

Waiting in the very middle pays 2 points a turn, and a corner pays 5 at the bell. Whoever starts in the middle has a head start of 10. Starting there is still meant as a handicap, which a rematch gives to the winner.

### Trust

Trust starts at 75%. A swap adds 10 with the partner and 5 with the rest, up to 95. From that, each broken promise takes 35 with its victim and 10 with the rest, down to 5. Nothing rubs out a mark.

### Truces

Once a swap is agreed, before the asker moves, each child with no corner, promise or truce is the seller once, in turn order from the asker. The seller passes, or offers a truce for 1, 3 or 5 points from each runner. The asker answers first, and then the partner. One refusal ends that offer, and the next seller is asked. If both accept, nobody else may offer.

The seller has promised both runners to keep out of their swap's two corners, and otherwise moves and earns as any left-out child does. A truce ends in one of four ways.

| | When | What comes of it |
|-|-|-|
| Paid | The swap is completed. | The seller is paid, and gains 10 trust with each runner and 5 with the rest, capped as for a swap. |
| Broken | The seller takes one of the two corners. | The swap is spoiled, and no points move. It's two broken promises, one to each runner. |
| Left | The seller enters any other corner. | No pay and no mark. |
| Lapsed | A runner breaks the swap, another child spoils it, or the bell rings. | No pay and no mark, and the seller is free at once. |

No pass is announced, and a computer child's takes no time. A swap that the very last move completes still pays for its truce.

### Odds

An offer's odds are the worst case. They're the chance that the swap is completed before the bell, if the pair get as near to their goals as each throw allows, and every other child makes whichever move hurts it most, knowing no throw to come. They suppose that nobody breaks a promise or a truce, and that no other swap begins. So a panel that gives odds says once, "Odds can fall if another swap begins."

An offer to swap is shown without a truce of its own. The seller and each runner who answers see the odds without the truce and with it, and what it would pay or cost them. When a swap is already 100% and a runner is a computer, the seller is told beside the prices that no computer child will buy, and may still offer.

### Finishing early

**Finish early** works on anyone's turn, paused or not, and is offered only when it could shorten the match. It ends any run at once, since that move already counts, and asks whether to make the next round the last. Play waits for the answer, and declining changes nothing.

Keeping a 100% can take two or three rounds instead, and then the question says why. It goes by the odds as they stand, and counts a truce that's waiting for its answer. Lower odds can fall a long way, and an offer that nobody has made yet can lose its 100%.

The question warns of each fall, as in "Ada and Cleo's swap would fall from 52% to 33%." The figures are the usual odds in whole percent, so they count a truce that's made and not one that's only offered. A swap whose two figures are the same isn't named.

Confirming can't be undone. The match goes on as one of that length. The story says once which round will be the last, and a reload keeps that. The next match has the length that was chosen on the first screen.

### How the computer children choose

Each computer child has a fixed character, which the first screen gives. It sets how much the child cares for its name, its corner and its rivals' points, and is the same toward everyone. The child searches about two rounds ahead, and expects a partner to cheat as often as the tally suggests. They don't expect the worst, so they may make deals that the worst-case odds call useless, such as a swap at 0% or a truce that leaves the odds as they were.

They distrust a child below 50%. One who trusts the asker but refuses a swap calls it too risky just when its odds are under a half.

They price, accept, keep and break truces for their own advantage. A computer seller asks the highest price that's good for itself and that it expects both runners to pay, judging a person as it would the computer child in that seat. If there's none, it passes. A seller is expected to break a truce as often as the warier runner's trust suggests. The children allow for a truce that's standing, and don't count on one that hasn't been offered.

A computer runner who trusts the seller refuses because the swap needs no truce if it's 100%, because it costs too much if it would have paid 1, and otherwise because there's nothing to gain.

In 2,000 matches of 15 rounds among computers, the average match had 3.07 truces paid, 0.26 broken, 0.23 left and 0.73 lapsed. Whoever started in the middle won 7% of them, counting shared wins, against 8% before truces.

### The page

Every match begins with the page at its top, and after that it stays where you scroll it. From 320 pixels wide, every screen and dialog fits, and only the tally scrolls sideways, inside its own frame.

A move that keeps your promise, takes points or ends in a corner stands out, and one that only breaks the promise is a quiet cross. Markers lie under the children, and a badge steps aside from anyone it would hide. A standing truce has a placard on the playground with its price, and a ring round each of its corners. A move that would break it has a cross, and one that would leave it has a star.

In the hardest position, Chromium took about 0.15 s to work out the odds, 0.25 s for a truce's two figures, and 0.6 s for Finish early's question.

### Saved matches, Back and Forward

A match lasts as long as its tab. A reload keeps it, with the seats, the pause and the speed, and closing the tab ends it.

A saved match that can't be read is dropped, and one with an illegal action goes on from just before it. If a save fails, the page says so, and play goes on. A reload then loses the turns that weren't saved, but a page that the browser has kept for Back still has them, unless another visit has saved something since.

A match that was saved before there were truces opens with the same places, points and tally. If it was saved just as a swap was agreed, its sellers are asked.

Back and Forward show what a reload would: the tab's latest match, or the first screen if there's none. No run or question carries over from an earlier visit. But if the tab went to another site between two visits, the browser may give the earlier page an old copy of the match, as Chromium does. The page can't tell, so it plays on from that copy, even after a reload. In Chromium, Forward to the later visit brings the newer one back.

## The code

It's all in site/src, with each file's tests and styles beside it. The tests share helpers.tests. `stet release` writes the site to site/dist.

| | |
|-|-|
| The rules | yard, children, board, tally, game, standings |
| What the rules are proved against | rulebook |
| The odds on an offer | chance |
| Finishing early | ending |
| The computer children | forecast, search, mind |
| Seats, dice and the page's state | contest, session |
| Words and positions | advice, narration, layout |
| Views | app, and the files that it draws |

The page uses Stet's look, data table, dialogs, tooltips and icons. It leaves out toasts, since news belongs in the speech bubbles and the story, and shortcuts, since the choices change every turn and each is a button that Tab reaches.
