import random
import ./board { Fate, Roll, Truce }
import ./helpers {
  break_promise, deal, deal_with_truce, game_after, moments, moves, play, quiet_round, random_match,
  start,
}

test "the same offer is accepted from a clean record, and refused after a broken promise" {
  var tally = Tally()
  expect objection(start(), tally, :bo) is none
  break_promise(edit tally, :ada, :bo)
  expect objection(start(), tally, :bo) == :distrust
  expect objection(start(), tally, :dev) is none
}

test "a trusted offer is refused if the board says that it can't work" {
  var board = start()
  board.agree(:bo)
  play(edit board, [:north, :tree, :sandpit, :bench, :south, :swings, :tree])

  // Effie is one step from both Cleo's corner and Dev's.
  expect objection(board, Tally(), :dev) == :danger
}

test "a trusted offer that's refused is too risky at odds of just under a half, and not just over" {
  var under = start(rounds: 5).with_roll(1)
  play(edit under, [:tree, :swings, :sandpit])
  expect swap_chance(under, :bo) * 100 / certain == 48
  expect objection(under, Tally(), :bo) == :danger

  var over = Board(:ada, 4, 2)
  play(edit over, [:ring_north, :tree, :swings])
  expect swap_chance(over, :bo) * 100 / certain == 52
  expect objection(over, Tally(), :bo) == :no_gain
}

test "the middle child pounces on a corner that's in reach" {
  var board = start()
  play(edit board, [:tree, :swings, :sandpit, :bench, :ring_north])
  board.agree(:bo)
  play(edit board, [:north, :tree, :sandpit, :bench])
  expect best_move(board, Tally()).0 == :swings
}

// Ada and Dev have ten points each from one swap, and Ada has just left the bench to swap back.
// Effie is near enough to the bench to take it with a three.
fn tempting_dev(rounds: Int) -> Board {
  var board = start(rounds: rounds)
  board.agree(:dev)
  play(edit board, [:west, :swings, :sandpit, :tree, :ring_west])
  play(edit board, [:bench, :swings, :sandpit, :tree, :ring_west])
  board.agree(:dev)
  play(edit board, [:west, :swings, :sandpit])
  board
}

test "sly Dev keeps his word while his name is worth something, and breaks it near the bell" {
  expect best_move(tempting_dev(15), Tally()).0 == :bench
  expect best_move(tempting_dev(4), Tally()).0 == :tree
}

test "loyal Bo runs as he promised, though he could stay and take five points" {
  game = game_after(
    deal(:bo)
      + moves([:north, :tree])
      + deal(:dev)
      + moves([:south, :sandpit, :north])
      + moves([:swings, :tree, :bench])
      + deal(:cleo)
      + moves([:south, :sandpit])
      + deal(:bo)
      + moves([:north]),
    rounds: 10,
  )
  expect game.board.outcome(:tree).deed == :broke(:ada, 5) and decide(game) == :move(:swings)
}

test "a child doesn't ask someone who has cheated it" {
  var game = Game(:effie, 15, 2)
  actions: List<Action> = [
    :ask(:bo), :accept, :pass, :move(:north), :move(:swings), :move(:sandpit), :move(:bench),
    :move(:middle),
    :move(:tree), :move(:swings), :move(:sandpit), :move(:bench), :move(:middle),
    :ask(:dev), :refuse(:unsaid), :ask(:cleo), :refuse(:unsaid),
  ]
  for action in actions { expect game.play(action, 2) }

  expect game.allows(:ask(:bo)) and decide(game) == :move(:tree)
}

test "a child asks the neighbor whose corner is out of the middle child's reach" {
  for (lookout, partner) in [(Spot.ring_north, Child.dev), (:ring_west, :bo)] {
    game = game_after(moves([:tree, :swings, :sandpit, :bench, lookout, :tree, :swings]))
    expect game.actor() == :cleo and decide(game) == :ask(partner)
  }
}

test "Dev refuses an offer that would be good only for the asker" {
  game = game_after(
    deal(:dev)
      + moves([:south, :swings, :sandpit, :tree, :south, :bench])
      + deal(:dev)
      + moves([:ring_east])
      + [Action.ask(:dev)],
    rounds: 10,
  )
  expect decide(game) == :refuse(:danger)
}

// Each point in some random matches at which a child has something to decide.
fn decisions(matches: Int) -> List<Game> {
  List
    .filled_by(matches, seed => random_match(seed, 5))
    .flat_map(moments)
    .map(moment => moment.game())
}

test "a child answers for its own advantage, whether or not that's the asker's" {
  set_time_limit(120s)
  var seen = Set<(Bool, Bool)>()
  for game in decisions(150) {
    :swap_answer(me) = game.awaited else continue
    (board, tally, asker) = (game.board, game.tally, game.board.mover())
    if not tally.trusts(me, asker) { continue }
    [is_good_for_me, is_good_for_asker] = [me, asker].map(
      child => search.value_of_turn(board.with_agreement(me), tally, child)
        >= search.value_of_turn(board, tally, child) + least_gain
    ) else panic("there are two")
    expect (decide(game) == :accept) == is_good_for_me
    seen.add((is_good_for_me, is_good_for_asker))
  }

  expect seen.size == 4
}

// The most that any move is worth to the mover.
fn most_for_mover(board: Board, tally: Tally) -> F64 {
  board.moves().map(to => search.value_of_move(board, tally, board.mover(), to)).max()
    else panic("there's always a move")
}

test "a child passes over no offer or move that would be clearly better for itself" {
  set_time_limit(120s)
  for game in decisions(20) {
    if game.awaited != :mover or game.board.must_retreat() { continue }
    (board, tally, me) = (game.board, game.tally, game.board.mover())
    value = match decide(game) {
      :ask(partner) => most_for_mover(board.with_agreement(partner), tally)
      :move(to) => search.value_of_move(board, tally, me, to)
      else => panic("nobody has asked")
    }

    // A child settles for the plainer of two choices that are this close, both in asking and in
    // moving.
    enough = value + 2.0 * least_gain
    expect most_for_mover(board, tally) <= enough
    for other in me.others().filter(other => game.allows(:ask(other)) and tally.trusts(me, other)) {
      expect most_for_mover(board.with_agreement(other), tally) <= enough
    }
  }
}

fn play_out(seed: Int, has_truces: Bool = true) -> Game {
  var dice = random.new(seed)
  var game = Game(Child.all[seed % 5], 15, 1 + dice.below(3))
  while not game.board.is_over() {
    // Bargaining draws no throws, so that the dice fall as they did before there were truces.
    is_bargaining = game.awaited is :seller(_) | :truce_answer(_, _)
    roll: Roll = if is_bargaining { 1 } else { 1 + dice.below(3) }
    action: Action = if is_bargaining and not has_truces { :pass } else { decide(game) }
    expect game.play(action, roll)
  }

  game
}

test "five computer children play by the rules, and mostly but not always keep their word" {
  set_time_limit(120s)
  games = List.filled_by(20, seed => play_out(seed))
  swaps = games.sum(game => Child.all.sum(child => game.tally.swaps_by(child))) / 2
  breaks = games.sum(game => Child.all.sum(child => game.tally.broken_by(child)))
  expect swaps > breaks >= 20
}

// A child breaks less than one promise a match, so it takes hundreds to tell character from luck.
test "with truces or without, loyal Bo breaks the fewest promises, and sly Dev the most but for Effie" {
  set_time_limit(480s)
  has_truces = each(false, true)
  tallies = List.filled_by(400, seed => play_out(seed, has_truces: has_truces).tally)
  [ada, bo, cleo, dev, effie] = Child.all.map(child => tallies.sum(tally => tally.broken_by(child)))
    else panic("there are five")
  expect [ada, cleo, dev, effie].all(other => bo < other)
  expect [ada, bo, cleo].all(other => dev > other)
}

// These are a record, to be written again only when the children are meant to play differently.
test "while every seller passes, the computer children play as they always have" {
  games = List.filled_by(10, seed => play_out(seed, has_truces: false))
  expect games.map(game => Child.all.map(child => game.board.score(child))) == [
    [60, 10, 25, 15, 60], [45, 22, 60, 60, 65], [90, 85, 28, 80, 85], [22, 70, 52, 30, 50],
    [80, 75, 37, 60, 48], [22, 105, 90, 100, 65], [45, 21, 25, 70, 65], [30, 20, 9, 25, 30],
    [45, 60, 30, 32, 15], [35, 45, 43, 35, 24],
  ]
}

test "with truces too, the computer children play as they always have" {
  games = List.filled_by(10, seed => play_out(seed))
  expect games.map(game => Child.all.map(child => game.board.score(child))) == [
    [49, 90, 59, 78, 98], [72, 64, 60, 90, 82], [88, 94, 40, 99, 75], [50, 72, 69, 53, 80],
    [58, 58, 37, 37, 36], [22, 35, 38, 46, 53], [42, 35, 49, 43, 55], [89, 89, 46, 95, 95],
    [76, 65, 68, 49, 68], [68, 72, 81, 60, 49],
  ]
  expect not truces(games, :paid).is_empty() and not truces(games, :broken).is_empty()
}

// The truces in these games that ended this way.
fn truces(games: [Game], fate: Fate) -> List<Truce> {
  games.flat_map(game => game.events.filter_map(event => {
    :moved(_, _, _, outcome) = event else return none
    end = try outcome.truce_end
    if end.fate == fate { some(end.truce) } else { none }
  }))
}

// slow/count_truces.sh gives the figures for many more matches.
test "the average match has a paid truce, at every price, and some are broken but fewer" {
  set_time_limit(120s)
  games = List.filled_by(40, seed => play_out(seed))
  (paid, broken) = (truces(games, :paid), truces(games, :broken))
  expect paid.size >= games.size and 0 < broken.size < paid.size
  expect prices.all(price => paid.any(truce => truce.price == price))
  expect broken.count(truce => truce.seller == :bo) < broken.count(truce => truce.seller == :dev)
  expect Child.all.min_by(child => games.sum(game => game.tally.broken_by(child))) == :bo
}

// Ada and Cleo have agreed a swap at 72%, and Effie is on the top of the ring.
fn risky_swap() -> Board { game_after(quiet_round() + deal(:cleo)).board }

fn cheated(breaker: Child, victim: Child) -> Tally {
  var tally = Tally()
  break_promise(edit tally, breaker, victim)
  tally
}

test "a truce is neither offered to a cheat, nor bought from one, nor offered where it's no use" {
  expect best_price(risky_swap(), Tally(), :effie) is not none
  for runner in [Child.ada, :cleo] {
    expect truce_objection(risky_swap(), Tally(), runner, :effie, 1) is none
    expect truce_objection(risky_swap(), cheated(:effie, runner), runner, :effie, 1) == :distrust
    expect best_price(risky_swap(), cheated(runner, :effie), :effie) is none
    expect best_price(risky_swap(), cheated(:effie, runner), :effie) is none
  }

  expect best_price(game_after(deal(:bo)).board, Tally(), :effie) is none
}

test "a runner says whether a truce costs too much, or would be no use at any price" {
  expect truce_objection(risky_swap(), Tally(), :cleo, :effie, 5) == :too_dear

  // Cleo is one step from the swings, so Effie's truce would leave the swap at 33%.
  board = game_after(helpers.cleo_left_out() + deal(:bo, sellers: 2)).board
  expect truce_objection(board, Tally(), :bo, :effie, 1) == :no_gain
}

// What a truce at this price would add to a child's prospects.
fn gain_from_truce(game: Game, child: Child, seller: Child, price: Price) -> F64 {
  [with_one, without] = [game.board.with_truce(seller, price), game.board].map(
    board => if child == board.mover() {
      most_for_mover(board, game.tally)
    } else {
      search.value_of_turn(board, game.tally, child)
    }
  ) else panic("there are two")
  with_one - without
}

test "a runner buys a truce for its own advantage, whether or not that's the seller's" {
  set_time_limit(120s)
  var seen = Set<(Bool, Bool)>()
  for game in decisions(60) {
    :truce_answer(truce, runner) = game.awaited else continue
    answer = decide(game)
    if answer is :refuse(:distrust | :needless) { continue }
    gain = gain_from_truce(game, runner, truce.seller, truce.price)
    expect if answer == :accept { gain >= 0.0 } else { gain < 2.0 * least_gain }
    seen.add(
      (answer == :accept, gain_from_truce(game, truce.seller, truce.seller, truce.price) > 0.0)
    )
  }

  expect seen.size == 4
}

test "a seller asks the most that both runners would pay, and only if that's good for itself" {
  set_time_limit(120s)
  var seen = Set<Action>()
  for game in decisions(40).filter(game => game.allows(:pass)) {
    (me, asker) = (game.actor(), game.board.mover())
    runners = [asker, game.board.promise(asker)?.partner else panic("a swap has been agreed")]
    if not runners.all(runner => game.tally.trusts(me, runner)) { continue }
    best = prices.last_where(
      price => gain_from_truce(game, me, me, price) >= least_gain
        and runners.all(
          runner => truce_objection(game.board, game.tally, runner, me, price) is none
        )
    )
    expect decide(game) == (best.map(price => Action.offer_truce(price)) else :pass)
    seen.add(decide(game))
  }

  expect seen.size == 4
}

// Effie has sold Ada and Bo a truce, and could take the swings.
fn tempting_effie(price: Price, rounds: Int) -> Game {
  set_out = moves([:north, :tree, :sandpit, :bench])
  game_after(quiet_round() + deal_with_truce(:bo, price: price) + set_out, rounds: rounds)
}

test "a seller keeps a truce that pays well, and breaks a cheap one when her name is soon no use" {
  expect decide(tempting_effie(5, 15)) == :move(:middle)
  expect decide(tempting_effie(1, 3)) == :move(:swings)
}

// The same temptation as `tempting_dev`, after this bargaining.
fn devs_move(agreed: [Action], rounds: Int) -> Action {
  first_swap = deal(:dev) + moves([
    :west, :swings, :sandpit, :tree, :ring_west, :bench, :swings, :sandpit, :tree, :ring_west,
  ])
  decide(game_after(first_swap + agreed + moves([:west, :swings, :sandpit]), rounds: rounds))
}

test "a runner allows for a truce: a cheap one makes Dev keep his word, and a dear one tempts him" {
  expect devs_move(deal(:dev), 8) == :move(:tree)
  expect devs_move(deal_with_truce(:dev, price: 1), 8) == :move(:bench)
  expect devs_move(deal(:dev), 12) == :move(:bench)
  expect devs_move(deal_with_truce(:dev, price: 5), 12) == :move(:tree)
}
