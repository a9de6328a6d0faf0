# Five Children, Four Corners

A playground game of promises, for up to five people at one screen. The page plays the other children.

Four children hold corners, and the fifth waits in the middle. Offer someone a swap, and you both score once you've both arrived. But whoever runs first leaves a corner open, and a partner who stays home takes some of the runner's points. Every broken promise is chalked up, and the others remember. Whoever is left out can sell the runners a truce.

Choose who is a person, and start the match. Every match begins with the page at its top, and after that it stays where you scroll it. On your turn, press a button beside the playground, or a lit spot on it. Each says what it would do. A move that keeps your promise, takes points or ends in a corner stands out, and one that only breaks the promise is a quiet cross. Markers lie under the children, and a badge steps aside from anyone it would hide. From 320 pixels wide, every screen and dialog fits, and only the tally scrolls sideways, inside its own frame. **Rules** has the scoring. A match lasts as long as its tab. A reload keeps it, with the seats, the pause and the speed, and closing the tab ends it.

Back and Forward show what a reload would: the tab's latest match, or the first screen if there's none. No run or question carries over from an earlier visit. There's one limit. If the tab went to another site between two visits, the browser may give the earlier page an old copy of what the tab saved, as Chromium does. The page can't tell, so it shows that older match and plays on from it, even after a reload. In Chromium, Forward to the later visit brings the newer one back.

It's written in Stet, whose pages are experimental, and has only been tried in Chromium. These need Node 22.15 or later, and some tests need Chromium and Python.

    stet run --watch                  # serves the page
    stet prove --thorough             # proves the claims
    stet test --thorough --scripts    # runs the tests
    slow/plant_mistakes.py            # sees that they catch slow/mistakes.txt
    slow/check_every_offer.sh         # compares every offer's odds with a plain model
    slow/count_truces.sh              # counts the truces in matches among computers
    stet release                      # writes the site to site/dist

## Truces

Once a swap is agreed, before the asker moves, each child who has no corner, no promise and no truce gets one chance, in turn order from the asker. That child, the seller, passes, or offers a truce for 1, 3 or 5 points from each runner. The asker answers first, and then the partner. One refusal ends that offer, and the next seller gets a chance. If both accept, nobody else may offer, and the asker moves with the same throw. Offers, passes and answers change no score or trust.

The seller has promised both runners to keep out of their swap's two corners, and otherwise moves and earns as any left-out child does. A truce ends in one of four ways.

| | When | What comes of it |
|-|-|-|
| Paid | The swap is completed. | Each runner pays the price, once. Trust in the seller rises by 10 with each runner and 5 with the rest, capped as for a swap. It isn't counted as a swap, and rubs out no mark. |
| Broken | The seller takes one of the two corners. | The swap is spoiled, and no points move. It's two broken promises, one to each runner. |
| Left | The seller enters any other corner. | No pay and no mark. |
| Lapsed | A runner breaks the swap, another child spoils it, or the bell rings. | No pay and no mark, and the seller is free at once. |

The odds suppose that a truce that's already made is kept, and an offer to swap is shown without one of its own. The seller and each runner who answers see the odds without the truce and with it, and what it would pay or cost them.

Computer children price, accept, keep and break truces for their own advantage, by the board, the price and the public tally alone. They never offer one to, or accept one from, a child whom they trust below 50%, and never buy one for a swap that's already 100%. They say why they refuse, and their passes take no time and aren't announced. When a swap is already 100% and a runner is a computer, the seller is told beside the prices that no computer child will buy, and may still offer.

In 2,000 matches of 15 rounds among computers, the average match had **3.07 truces paid and 0.26 broken,** with 0.23 left and 0.73 lapsed. **Whoever started in the middle won 7% of them,** counting shared wins, against 8% before truces.

A standing truce has a placard on the playground with its price, and a ring round each of its corners. A move that would break it has a cross, and one that would leave it has a star. A match that was saved before there were truces opens with the same places, points and tally.

## Finishing early

**Finish early** ends a match sooner, with a winner. It works on anyone's turn, paused or not. It names the round that would be the last, and play waits until that's confirmed or declined. Declining changes nothing.

That round is the next one, unless a swap needs longer to stay 100%. Then it's the soonest that leaves the swap 100%. That goes for each swap that's under way, and for an offer of a swap or a truce that's waiting for its answer. Lower odds get no more time, and may fall.

The question names each swap whose odds would fall, with both figures, as in "Ada and Cleo's swap would fall from 52% to 33%." That goes for each swap that's under way, and for an offer of a swap that's waiting for its answer. The figures are the usual worst-case odds, in whole percent, so they count a truce that's made and not one that's only offered. A swap whose two figures are the same isn't named.

Once it's confirmed, the match goes on as one of that length, for the round counter, the odds, the computer children, the last round's ban on offers, the bell and the results. No place, point, mark, promise or throw changes, and an offer that's waiting stays open. The story says once which round will be the last, and a reload keeps that.

It can be done once a match, and can't be undone. The button isn't offered when it couldn't shorten the match. The next match has the length that was chosen on the first screen.

## The rules that it keeps

These rules are proved. rulebook.stet states the game's rules apart from the code, and every offer, pass, answer, move and early finish is proved to follow it. The proofs cover the code that decides, whenever it gives an answer, and not the page that uses it. What's only tested is listed after them.

### Playing

- **A corner never holds two children.**
- **A swap scores only when both arrive,** each in the corner that the other held when they agreed. It pays both alike, and only once. Until then their combined score can't rise, except by what a corner pays at the bell.
- **Scores change only as the rules say:** by a swap, a trick, a truce's price, the bell, or waiting in the very middle with no swap to run. An offer, a pass or an answer changes no score and no tally.
- **The winners are just those with the highest score.**
- **The legal moves and offers are just those in the rules.** Nobody goes more steps than they threw, and each turn has one throw, however many offers it has.
- **A promise binds only the two who agreed to it,** until it's completed, broken or spoiled. A runner breaks it by ending a turn neither in the partner's corner nor nearer to it. Another child spoils it by taking one of its corners.
- **A truce only moves points.** Each runner pays the agreed price once, and only for a swap that's completed while the truce stands. Who may sell one, and how it ends, are as "Truces" says.
- **Nobody is forced to break a promise or a truce.** Until the bell there's always a legal move that breaks neither (forecast.stet).
- **Only the child who breaks a promise gets a mark,** one for each child who was let down. A completed swap counts once for each runner. A paid truce counts once with each runner, and never as a swap. Nothing else changes the tally.
- **Your score falls only by a trick:** you're out on the chalk, and your partner breaks the promise from a corner. You never lose more than a trick's worth, or than you have. A truce's price comes out of what its swap pays.
- **When the bell rings, every child has had the same number of turns,** one for each round (game.stet).

### Odds and finishing early

- **100% means that no throw and no other child's move can stop a swap before the bell,** so long as both run at full speed, nobody breaks a promise or a truce, and no other swap begins. Every swap that's as sure as that is given as 100%, with a truce or without (chance.stet, advice.stet). Buying a truce never takes a 100% away, but another pair's swap can.
- **Finishing early changes only the match's length,** and no place, point, mark, promise, truce, throw or waiting offer. It never makes a match longer, is done at most once, and never makes the round under way the last.
- **An early finish is given the soonest last round that takes no 100% away** from a swap that's under way or an offer that's waiting. If no round will do, the match can't be shortened (ending.stet). An offer that hasn't been made yet can lose its 100%, and lower odds can fall a long way.
- **Every swap whose odds would fall is found, with both figures,** if it's under way or waiting for its answer (ending.stet). That the question then gives them, and names no other swap, is only tested, as are the figures below 100%.

### The computer children

- **They answer offers by the board and the public tally alone,** whatever else has happened. They sell and buy truces by the same facts, along with the seller and the price (contest.stet). The board is where everyone stands, the open promises, any truce, the points, the turn, the match's length and the die that's showing. It holds no throw to come.
- **They treat people and computers by the same standard.** With the same board and tally, and the same offers and refusals this turn, a computer child asks, sells, answers and moves the same, whoever is a person (contest.stet).
- **They never choose to deal with a child whom they don't trust,** to buy a truce for a swap that's sure without one, or to refuse without a reason (mind.stet).
- **Trust follows the record.** The same record earns the same trust, and a better one never earns less. A child who has broken no promise is always trusted, and one who has broken two to you is never trusted by you (tally.stet).
- **A computer child always comes to a choice, and it's legal,** unless the page runs out of stack or memory, or the tally's sums overflow.
- **The page never chooses for a person, or finishes early by itself.** At most it leaves them in their corner, when they have no other choice. That's proved of the code that picks the page's next action. Two shortcuts add passes without it, and are only tested: one makes a computer seller's pass at once, and one fills in the passes of a match that was saved before truces.

### Only tested

- The amounts of points, the formula for trust and how much of it is enough, which paths there are, and who starts in which corner.
- That the computer children's choices are sensible, and for their own advantage. The proofs would let them refuse every offer and sell no truce. With truces and without, ten matches end with the scores on record.
- That Bo is loyal and Dev is sly. In 400 matches with truces and 400 without, Bo breaks the fewest promises, and Dev more than anyone but Effie. No test checks that Ada is steady, Cleo daring or Effie wary.
- Odds below 100%, which are compared with a plain model for every way in which the children can stand, with a truce and without.
- Which reason is given for a refusal, apart from distrust of an asker.
- All that the page draws and says, including the odds on each button and beside each truce, the caution that they can fall, the warning to a seller, the markers, the awards and every place but the first.
- That the page fits a window from 320 pixels wide, and where it's scrolled to.
- That the page uses the proved code rightly. It has to give it the right seats and actions, and play what a computer child chose. It has to show Finish early just when it's possible, and name and use the round that was worked out.
- That a saved match is replayed in order, even one from before truces, and that play survives pausing, reloading, Back and Forward, leaving in mid-run and double clicks. Whole matches, for each number of people, are played on the page beside the rules.

A saved match is checked as it's loaded. One that can't be read is dropped, and one with an action that the rules don't allow goes on from just before that action. If a save fails, the page says so, and play goes on. A reload then loses the turns that weren't saved, but a page that the browser has kept for Back still has them, unless another visit has saved something since.

## Choices that the brief left open

- The five sides are the five children, so the yard is a square.
- A die sets how far a child can go. Without one, everyone would know which swaps must fail, and the middle child would never get out.
- A child needs a promise to leave a corner, and may then enter only that swap's two corners. Without those rules, the neighbors raided each other's swaps.
- An offer's odds are the worst case. They're the chance that the swap is completed before the bell, if the pair get as near to their goals as each throw allows, and every other child makes whichever move hurts it most, knowing no throw to come. Nobody breaks a promise or a truce, and no other swap begins, so a panel that gives odds says once, "Odds can fall if another swap begins." Working them out took Chromium about 0.07 s with another swap under way, and 0.15 s in the hardest position, where a truce's two figures take 0.25 s. A computer child who trusts the asker but refuses calls it too risky just when they're under a half.
- Each computer child has a fixed character, which the first screen gives. It sets how much the child cares for its name, its corner and its rivals' points, and is the same toward everyone. The child searches about two rounds ahead, and expects a partner to cheat as often as the tally suggests.
- A computer seller asks the highest price that's good for itself and that it expects both runners to pay, judging a person as it would the computer child in that seat. If there's none, it passes. A seller is expected to break a truce as often as the warier runner's trust suggests. The children allow for a truce that's standing, and don't count on one that hasn't been offered.
- A computer runner who trusts the seller refuses because the swap needs no truce if it's 100%, because it costs too much if it would have paid 1, and otherwise because there's nothing to gain.
- A person's pass isn't announced either. A swap that the very last move completes pays for its truce. If an old match was saved just as a swap was agreed, its sellers get their chances.
- The next round can be too soon for a swap that was given as 100%, and that promise comes first, so an early finish may be two or three rounds off. The question then says why. It goes by the odds as they stand, so a swap that has become sure since it was agreed gets its time too. An offer that nobody has made yet gets none, and shows its new odds. Naming the round took Chromium up to 0.5 s in the hardest position, and finding the odds that would fall adds about 0.1 s.
- Pressing Finish early during a run ends the run at once, since that move already counts and may begin a new round.
- A second betrayal is final for the match. Swaps and truces never rub out a mark.
- The middle's head start is 10 points. Starting there is still meant as a handicap, which a rematch gives to the winner.

## The code

It's all in site/src, with each file's tests and styles beside it. truces.tests plays truces on the page, finishing.tests finishes matches early there, visits.tests goes Back and Forward, and scrolling.tests and widths.tests measure the page in small windows.

| | |
|-|-|
| The rules | yard, children, board, tally, game, standings |
| What the rules are proved against | rulebook |
| The odds on an offer | chance |
| The last round of a match that's finished early, and whose odds would fall | ending |
| The computer children | forecast, search, mind |
| Seats, dice and the page's state | contest, session |
| Words and positions | advice, narration, layout |
| Views | app, and the files that it draws |

The page uses Stet's look, data table, dialogs, tooltips and icons. It leaves out toasts, since news belongs in the speech bubbles and the story, and shortcuts, since the choices change every turn and each is a button that Tab reaches.
