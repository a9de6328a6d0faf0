Mistakes for plant_mistakes.py. Each has a title, its file and the command that has to catch it,
the text that's there (-), and the text to put in its place (+).

Rules: the bell pays a runner for half a swap
board.stet: stet prove
- is_corner() { bell_points } else { 0 }
+ is_corner() { bell_points + if @promise(child)?.goal == @spot(child) { 10 } else { 0 } } else { 0 }

Rules: the first runner to arrive is paid for waiting
board.stet: stet prove
- has_waited: to == :middle and @promise(@mover()) is none
+ has_waited: (to == :middle and @promise(@mover()) is none) or (to.is_corner() and @deed(to) is :running(_))

Rules: a swap is counted for only one runner
tally.stet: stet prove
- @swaps[Int(partner)][Int(mover)] += 1
+

Rules: a refusal binds the pair
game.stet: stet prove
- @refusers.push(partner)
+ @refusers.push(partner); @board.agree(partner)

Rules: an offer brings a new throw
game.stet: stet prove
- @awaited = :swap_answer(partner)
+ @board.roll = next_roll; @awaited = :swap_answer(partner)

Rules: standing still keeps a promise
board.stet: stet prove
- distance(to, goal) < distance(@spot(@mover()), goal)
+ distance(to, goal) <= distance(@spot(@mover()), goal)

Rules: waiting in the goal breaks a promise
board.stet: stet prove
- if to == goal or distance
+ if distance

Rules: going home spoils your own swap
board.stet: stet prove
-  and promise.partner != @mover() {
+  {

Rules: a runner has to retreat, and so break a promise
board.stet: stet prove
- not yard.corners.any(corner
+ not yard.corners.all(corner

Page: a friendship's line ends at the wrong point
friendships.stet: stet test site/src/chalkboard.tests
- L{vertex(b).x} {vertex(b).y}
+ L{vertex(b).x} {vertex(a).y}

Page: the die never throws a three
session.stet: stet test site/src/session.tests
- Random.below(3)
+ Random.below(2)

Page: an abandoned run is still drawn
session.stet: stet test site/src/toolbar.tests
- stop_run()\n  @state.contest = none
+ perform.stop()\n  @state.contest = none

Page: an abandoned run goes on
session.stet: stet test site/src/toolbar.tests
- perform.stop()\n  @state.run = none
+ @state.run = none

Page: a three has two pips
turn.stet: stet test site/src/turn.tests
- M-9 9h0M0 0h0M9-9h0
+ M-9 9h0M9-9h0

Page: a two has one pip
turn.stet: stet test site/src/turn.tests
- M-7 7h0M7-7h0
+ M-7 7h0

Page: the frown is on those whom you distrust
turn.stet: stet test site/src/turn.tests
- trusts(partner, @me)
+ trusts(@me, partner)

Page: a lit spot is in the wrong place
playground.stet: stet test site/src/turn.tests
- layout.percent(@place.y)
+ layout.percent(@place.x)

Page: the lit spots are upside down
playground.stet: stet test site/src/turn.tests
- layout.percent(@place.y)
+ layout.percent(-@place.y)

Drawing: a runner jumps to the end of the run
session.stet: stet test site/src/playground.tests
- stride: spot
+ stride: if spot == to { spot } else { to }

Drawing: the others run along with the mover
layout.stet: stet test site/src/playground.tests
- child == board.mover() and stride
+ stride

Drawing: a trail leads home
playground.stet: stet test site/src/playground.tests
- yard.route(from, promise.goal)
+ yard.route(from, promise.home)

Drawing: the spotlight is on the wrong children
playground.stet: stet test site/src/playground.tests
- child == board.mover()
+ child != board.mover()

Drawing: a reply covers the words that it answers
playground.stet: stet test site/src/playground.tests
- class.under={i > 0
+ class.under={i > 1

Drawing: the chalk isn't where the paths are
scenery.stet: stet test site/src/playground.tests
- y2={b.y}
+ y2={a.y}

Seats: a reload forgets who is a person
session.stet: stet test site/src/session.tests
- @saved.value?.setup else choices.setup
+ Setup {}

Seats: a person gets the controls in mid-run
session.stet: stet test site/src/session.tests
- not (perform.running or settle.running)
+ not settle.running

Seats: a computer child's spots are lit
playground.stet: stet test site/src/turn.tests
- if session.awaits_person and
+ if session.has_begun and

Seats: a computer child takes the place of every person
lobby.stet: stet test site/src/lobby.tests
- filter(other => other != child)
+ filter(other => other != child and is_for_person)

Seats: the lobby shows the wrong button pressed
lobby.stet: stet test site/src/lobby.tests
- aria-pressed={@is_person}
+ aria-pressed={not @is_person}

Words: a completed swap is described as the mover's alone
advice.stet: stet test site/src/advice.tests
- for you and {partner.label}
+ for you and {board.mover().label}{partner.label.first_bytes(0)}

Words: a broken promise that takes nothing looks safe
advice.stet: stet test site/src/advice.tests
- for no points.", "✗", :bad
+ for no points.", "✓", :good

Words: a raid doesn't say whose swap it spoils
advice.stet: stet test site/src/advice.tests
- effect + spoils
+ effect + spoils.first_bytes(0)

Words: the way is given to a corner that's taken
advice.stet: stet test site/src/advice.tests
- free.is_empty() or free.has(corner)
+ free.is_empty() or not free.has(corner)

Words: a hopeless swap is given a chance
advice.stet: stet test site/src/advice.tests
- chance == 0 or chance == certain
+ chance == certain

Words: a refusal gives the wrong reason
narration.stet: stet test site/src/narration.tests
- ": it’s too risky"
+ ": too many broken promises"

Tally: the fifth mark doesn't cross the four
chalkboard.stet: stet test site/src/chalkboard.tests
- mark % 5 == 4
+ mark % 6 == 5

Tally: only the earlier child can end a friendship
friendships.stet: stet test site/src/chalkboard.tests
- not tally.trusts(a, b) or not tally.trusts(b, a)
+ not tally.trusts(a, b)

Tally: only the later child can shake a friendship
friendships.stet: stet test site/src/chalkboard.tests
- tally.broken(a, b) + tally.broken(b, a)
+ tally.broken(b, a)

Tally: the winner has the lowest step
results.stet: stet test site/src/results.tests
- place * 62 - 70
+ 302 - place * 62

Mind: a partner is expected to cheat as often as it's trusted
search.stet: stet test site/src/mind.tests
- (honest, trust), (trick, 1.0 - trust)
+ (trick, trust), (honest, 1.0 - trust)

Mind: a partner is judged by the wrong child's record
search.stet: stet test site/src/search.tests
- tally.trust(promise.partner, mover)
+ tally.trust(mover, promise.partner)

Mind: a child wants its rivals to score
search.stet: stet test site/src/search.tests
- - me.rivalry * field
+ + me.rivalry * field

Mind: a child asks its worst partner
mind.stet: stet test site/src/mind.tests
- offers.max_by
+ offers.min_by

Odds: they miss a swap that the asker completes
chance.stet: stet test site/src/chance.tests
- and @is_pairs_turn(board) { return certain }
+ and board.mover() == @runner { return certain }

Mind: a child bears a grudge against a person who refuses, and not against a computer
mind.stet: stet prove
- and tally.trusts(me, other))
+ and tally.trusts(me, other) and not game.events.has(:refused(me, other, :unsaid)))

Words: the Rules understate what a broken promise costs
help.stet: stet test site/src/toolbar.tests
- {tally.cost_of_breaking_with_me} with its victim
+ {tally.cost_of_breaking_with_others} with its victim

Words: a runner is told to go a step too far
turn.stet: stet test site/src/turn.tests
- board.roll.with_noun
+ (board.roll + 1).with_noun

Words: it's always the first round
turn.stet: stet test site/src/turn.tests
- {game.board.round()}
+ {min(1, game.board.round())}

Words: a screen reader calls on the asker to answer
turn.stet: stet test site/src/turn.tests
- Over to you, {game.actor().label}
+ Over to you, {@mover.label}

Words: a child shouts an offer to itself
narration.stet: stet test site/src/story.tests
- {partner.label}, swap with me?
+ {asker.label}{partner.label.first_bytes(0)}, swap with me?

Words: a partner cheers the wrong points
narration.stet: stet test site/src/story.tests
- Hooray! +{points}
+ Hooray! +{points + 1}

Drawing: a crowd huddles at its full size
playground.stet: stet test site/src/playground.tests
- scale={layout.scale(@spots, child)}
+ scale={1.0}

Advantage: a child answers for the asker
mind.stet: stet test site/src/mind.tests --only advantage
- tally, me)\n    - search.value_of_turn(board, tally, me)
+ tally, board.mover()) - search.value_of_turn(board, tally, board.mover())

Advantage: a child weighs a swap against what the asker has now
mind.stet: stet test site/src/mind.tests --only advantage
-  - search.value_of_turn(board, tally, me)
+  - search.value_of_turn(board, tally, board.mover())

Advantage: a child accepts whatever is good for either of them
mind.stet: stet test site/src/mind.tests --only advantage
- if gain >= least_gain {
+ if gain >= least_gain or best_move(board.with_agreement(me), tally).1 > best_move(board, tally).1 + least_gain {

Advantage: a child asks for the partner's sake
mind.stet: stet test site/src/mind.tests --only clearly
- best_move(board.with_agreement(partner), tally).1
+ search.value_of_turn(board.with_agreement(partner), tally, partner)

Advantage: a runner moves for the partner's sake
mind.stet: stet test site/src/mind.tests --only clearly
- tally, board.mover(), to) + ambush
+ tally, board.promise(board.mover())?.partner else board.mover(), to) + ambush

Advantage: the search ends by judging for whoever moved last
search.stet: stet test site/src/search.tests
- return worth(board, tally, me)
+ return worth(board, tally, mover)

Advantage: the search changes sides at another child's turn
search.stet: stet test site/src/search.tests
- predict(board, tally, me, depth - 1
+ predict(board, tally, board.mover(), depth - 1

Advantage: a child expects to make its own worst move
search.stet: stet test site/src/mind.tests
- max(values[honest]
+ min(values[honest]

Character: loyal Bo prizes his name least
children.stet: stet test site/src/search.tests
- | 1.8 
+ | 0.3 

Character: steady Ada is the most cautious
children.stet: stet test site/src/search.tests
- | 1.0          | 0.5
+ | 1.5          | 0.5

Character: daring Cleo is as careful as Bo
children.stet: stet test site/src/search.tests
- | 0.7          | 0.5
+ | 0.9          | 0.5

Character: sly Dev doesn't mind a leader
children.stet: stet test site/src/search.tests
- | 0.9          | 0.8
+ | 0.9          | 0.3

Character: wary Effie cares little for her corner
children.stet: stet test site/src/search.tests
- | 1.4 
+ | 0.8 

Character: two columns change places
children.stet: stet test site/src/search.tests
- honor: F64 | caution: F64
+ caution: F64 | honor: F64

Character: a name is weighed by caution
search.stet: stet test site/src/search.tests
- me.honor *
+ me.caution *

Character: everyone prizes a corner alike
search.stet: stet test site/src/search.tests
- me.caution * corner_worth
+ corner_worth

Character: the first screen describes the wrong child
lobby.stet: stet test site/src/search.tests
- {character(child)}
+ {character(Child.all[4 - Int(child)])}

Markers: a badge stays on a child
playground.stet: stet test site/src/playground.tests --only crowd
- badge={badges[Int(to)]}
+ badge={if badges.is_empty() { badges[0] } else { layout.point(to) }}

Markers: a corner that breaks the promise is quiet
playground.stet: stet test site/src/playground.tests --only quiet
- move.tone == :bad and not move.to.is_corner()
+ move.tone == :bad

Markers: the children take the presses
playground.css: stet test site/src/playground.tests --only pressed
- will-change: transform; pointer-events: none;
+ will-change: transform;

Tally: the figures run the other way from the headings
chalkboard.stet: stet test site/src/chalkboard.tests --only headings
- judge={judge} other={child}
+ judge={child} other={judge}

Truce: only the asker pays
board.stet: stet prove
- @earned[Int(truce.partner)] -= truce.price
+

Truce: another swap's completion pays the seller
board.stet: stet prove
- if is_runner and deed is :swapped(_, _) {
+ if deed is :swapped(_, _) {

Truce: the asker's yes is enough
game.stet: stet prove
- :truce_answer(truce, mover)
+ :truce_answer(truce, truce.partner)

Truce: a seller who is refused gets another chance
game.stet: stet prove
- next_seller_or_mover(@board, truce.seller)
+ next_seller_or_mover(@board, @board.mover())

Truce: the odds don't suppose that it's kept
chance.stet: stet test site/src/truces.tests
- return not board.breaks_truce(to)
+ return true

Truce: it earns twice the trust with those who watched
tally.stet: stet test site/src/tally.tests
- @truces_by(other) - deals
+ 2 * @truces_by(other) - deals

Truce: the asker's spots are lit while others bargain
playground.stet: stet test site/src/truces.tests
-  and game.awaited == :mover
+

Truce: the two odds change places
advice.stet: stet test site/src/truces.tests
- (bare, guarded) =
+ (guarded, bare) =

Truce: an old match is cut short at its first swap
contest.stet: stet test site/src/session.tests --only before
- if not @lacks_passes {
+ if @lacks_passes {

Truce: a computer child's pass takes a turn's time
session.stet: stet test site/src/session.tests --only announced
- next = next.with_computer_passes()
+

Truce: a seller asks the lowest price
mind.stet: stet test site/src/mind.tests --only seller
- prices.last_where
+ prices.first_where

Truce: a seller offers one that's bad for itself
mind.stet: stet test site/src/mind.tests --only seller
- [me, runners[0], runners[1]]
+ [runners[0], runners[1]]

Truce: a runner buys for the seller's sake
mind.stet: stet test site/src/mind.tests --only buys
- is_worthwhile(board, tally, me, seller, price) { return none }
+ is_worthwhile(board, tally, seller, seller, price) { return none }

Truce: the search forgets what breaking one costs
search.stet: stet test site/src/search.tests
- tally.record(mover, outcome)
+ var bare = copy outcome; bare.truce_end = none; tally.record(mover, bare)

Finish: the round that's under way can be the last
board.stet: stet prove
- @round() < last < @rounds
+ @round() <= last < @rounds

Finish: it can be done twice
game.stet: stet prove
- @is_shortened = true
+

Finish: it brings a new throw
game.stet: stet prove
- @board = @board.ending_after(last)
+ @board = @board.ending_after(last).with_roll(next_roll)

Finish: it withdraws the offer that's waiting
game.stet: stet prove
- @events.push(:shortened(last))
+ if @awaited is :swap_answer(_) { @awaited = :mover }; @events.push(:shortened(last))

Finish: a sure offer gets no time
ending.stet: stet prove
- keeps_certainty(offered, game.board.mover(), last)
+ keeps_certainty(offered, game.board.mover(), last) or game.awaited is :swap_answer(_)

Finish: a runner who has already moved is given a turn too many
chance.stet: stet prove
- (board.turn + child_count - 1 - Int(child)) / child_count
+ board.turn / child_count

Finish: the computer children play on behind the question
session.stet: stet test site/src/finishing.tests
- ask_to_leave.running or ask_to_finish.running
+ ask_to_leave.running

Finish: the round is named before the run has ended
session.stet: stet test site/src/finishing.tests
- catch_up()\n\n  last =
+ last =

Finish: a match that was left comes back
session.stet: stet test site/src/finishing.tests
- stop_run()\n  @state.contest = none
+ perform.stop()\n  @state.run = @state.run.map(run => Run { upcoming: run.upcoming })\n  @state.contest = none

Finish: a seller is warned of a computer child who isn't running
turn.stet: stet test site/src/truces.tests
- [board.mover(), partner].all(
+ [board.mover(), partner, Child.dev].all(

Back: a run from the earlier visit goes on
session.stet: stet test site/src/visits.tests
- @state.is_away = true\n    stop_run()
+ @state.is_away = true

Back: a question from the earlier visit stays open
session.stet: stet test site/src/visits.tests
- ask_to_finish.stop()
+

Back: Finish early brings back an earlier visit's run
session.stet: stet test site/src/visits.tests
- @state = saved_state()
+ @state = State { ..saved_state(), run: @contest.map(upcoming => Run { upcoming }) }

Back: the earlier visit's seats are kept
session.stet: stet test site/src/visits.tests
- @state = saved_state()
+ seats = @setup; @state = saved_state(); @state.choices.setup = seats

Back: the earlier visit's speed is kept
session.stet: stet test site/src/visits.tests
- @state = saved_state()
+ was_fast = @is_fast; @state = saved_state(); @state.choices.is_fast = was_fast

Back: the computer children never play again
session.stet: stet test site/src/visits.tests
- @state = saved_state()
+ @state = State { ..saved_state(), is_away: true }

Falls: an offer that's waiting isn't named
ending.stet: stet prove
- swaps.filter(swap => swap.to < swap.from)
+ swaps.filter(swap => swap.to < swap.from and board.swaps().has(swap.pair))

Falls: a swap is named twice
ending.stet: stet test site/src/finishing.tests
- board.swaps().map(
+ (board.swaps() + board.swaps()).map(

Falls: the figures count an offer that hasn't been accepted
ending.stet: stet test site/src/finishing.tests
- (agreed_chance(board, pair.first),
+ (agreed_chance(if_accepted(game) else board, pair.first),

Widths: the progress bar holds the panel open
turn.css: stet test site/src/widths.tests
- flex: 1; width: 0; max-width: 6rem;
+ width: 6rem;
