# Five Children, Four Corners

A playground game of promises, for up to five people at one screen. The page plays the other children.

Four children hold corners, and the fifth waits in the middle. Offer someone a swap, and you both score once you've both arrived. But whoever runs first leaves a corner open, and a partner who stays home takes some of the runner's points. Every broken promise is chalked up, and the others remember.

Choose who is a person, and start the match. On your turn, press a button beside the playground, or a lit spot on it. Each says what it would do. **Rules** has the scoring. A match survives a reload, for as long as its tab is open.

It's written in Stet, whose pages are experimental, and has only been tried in Chromium. These need Node 22.15 or later, and some tests need Chromium.

    stet run --watch                  # serves the page
    stet prove --thorough             # proves the claims
    stet test --thorough --scripts    # runs the tests
    stet release                      # writes the site to site/dist

## The rules that it keeps

These are proved, for every call that returns.

- **A corner never holds two children** (board.stet).
- **A swap scores only when both arrive.** It's completed just when each runner stands in the corner that the other held when they agreed. It pays both alike, and only once. No other move adds to the points in play, apart from those for waiting in the middle and the corners' bonus at the bell.
- **Computer children answer offers by the board and the public tally alone.** With the same board and tally, a child gives the same answer, whatever else has happened (contest.stet). The board is where everyone stands, the open promises, the points, the turn, the match's length and the die that's showing.
- **They treat people and computers by the same standard.** A computer child asks, answers and moves the same, whichever of the others are people. The same record earns the same trust, a child who has broken no promise is always trusted, and no computer child offers or accepts a swap with someone it doesn't trust (tally.stet, mind.stet).
- **Blame and losses fall where they should.** You lose points only to a partner who breaks a promise to you. You get a mark only by your own move, against your partner, and every move that the board calls a broken promise gets one. Telling which moves break a promise is only tested.
- **The page never answers, promises or runs for a person.** The most that it does is leave them in their corner.
- **The winners are just those with the highest score.**

These are only tested.

- The amounts of points and trust, the paths, how far a throw goes, and when a swap is spoiled.
- That there's always a legal move, and always one that keeps a promise.
- That the computer children's search ends, and that its choices are legal and sensible.
- The odds on an offer, and all that the page draws and says, including that a runner isn't drawn passing through a corner.
- That the page gives the proved rules the right seats and actions, through pausing, reloading, leaving in mid-run and double clicks.

## Choices that the brief left open

- The five sides are the five children, so the yard is a square.
- A die sets how far a child can go. Without one, everyone would know which swaps must fail, and the middle child would never get out.
- A child needs a promise to leave a corner, and may then enter only that swap's two corners. Without those rules, the neighbors raided each other's swaps.
- Each computer child has a fixed character, which the first screen gives. It sets how much the child cares for its name, its corner and its rivals' points, and is the same toward everyone. The child searches about two rounds ahead, and expects a partner to cheat as often as the tally suggests.
- Starting in the middle is a handicap. In 200 matches between computer children, that child averaged 35 points and the others 48, even with its head start. So a rematch puts the winner there.

## The code

It's all in site/src, with each file's tests and styles beside it.

| | |
|-|-|
| The rules | yard, children, board, tally, game, standings |
| The computer children | forecast, search, mind |
| Seats, dice and the page's state | contest, session |
| Words and positions | advice, narration, layout |
| Views | app, and the files that it draws |

The page uses Stet's look, data table, dialogs, tooltips and icons. It leaves out toasts, since news belongs in the speech bubbles and the story, and shortcuts, since the choices change every turn and each is a button that Tab reaches.
