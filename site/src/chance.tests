import ./board { Rounds, Truce, boards_for_offer }
import ./forecast { rolls }
import ./helpers { deal, game_after, moments, moves, play, random_match, start }

test "the chance of a swap counts the throws by which the middle child gets there first" {
  var board = start()
  play(edit board, [:tree, :swings, :sandpit, :bench, :ring_north])

  // Effie has one throw and needs a three. Ada and Bo are both home before she has another.
  expect swap_chance(board, :bo) == certain * 2 / 3
  expect swap_chance(start(), :bo) == certain
}

// A plain model of the odds, from the Rules' words. It tries every move on every throw, and judges
// by where the pair stands. `seen` has the chance from each position, before its throw.
type Model { asker: Child, promise: Promise, seen: Map<Position, F64> = Map() }
data Position { spots: List<Spot>, promises: List<Promise?>, truce: Truce?, turn: Int }

fn Model.new(board: Board, partner: Child) -> Model {
  asker = board.mover()
  Model { asker, promise: Promise { partner, home: board.spot(asker), goal: board.spot(partner) } }
}

fn Model.chance(edit self, board: Board) -> F64 {
  var choices = board.moves().filter(to => board.outcome(to).deed is not :broke(_, _))
  if board.truce is some(truce) and truce.seller == board.mover() {
    closed = board.promise(truce.partner) else panic("a truce has a swap")
    choices.retain(to => to != closed.home and to != closed.goal)
  }

  if board.mover() == @asker or board.mover() == @promise.partner {
    goal = if board.mover() == @asker { @promise.goal } else { @promise.home }
    nearest = board.moves().map(to => distance(to, goal)).min()
    choices.retain(to => distance(to, goal) == nearest)
  }

  var worst = 1.0
  for to in choices { worst = min(worst, @chance_after(board, to)) }

  worst
}

fn Model.chance_after(edit self, take board: Board, to: Spot) -> F64 {
  _ = board.move(to)
  if board.spot(@asker) == @promise.goal and board.spot(@promise.partner) == @promise.home {
    return 1.0
  }

  if board.promise(@asker) is none or board.is_over() { return 0.0 }
  position = Position {
    spots: Child.all.map(child => board.spot(child)),
    promises: Child.all.map(child => board.promise(child)),
    truce: board.truce,
    turn: board.turn,
  }

  if not @seen.has(position) {
    var total = 0.0
    for roll in 1..=3 {
      board.roll = roll
      total += @chance(board)
    }

    @seen[position] = total / 3.0
  }

  @seen[position]
}

fn is_about(chance: Chance, plain: F64) -> Bool {
  (F64(chance) / F64(certain) - plain).abs() < 0.000000001
}

fn expect_plain_odds(board: Board, partner: Child) {
  agreed = board.with_agreement(partner)
  var model = Model(board, partner)
  expect is_about(swap_chance(board, partner), model.chance(agreed))
  expect agreed_chance(agreed, board.mover()) == swap_chance(board, partner)
  for seller in Child.all.filter(child => agreed.can_sell(child)) {
    expect is_about(truce_chance(agreed, seller), model.chance(agreed.with_truce(seller, 5)))
  }
}

test "an offer's odds agree with a plain model, wherever Effie waits and however near the bell is" {
  lookout = each(Spot.middle, Spot.ring_north, Spot.ring_east, Spot.ring_south, Spot.ring_west)
  actions = moves(yard.corners) + moves([lookout]) + moves(yard.corners[..each(0..4)])
  var board = game_after(actions, rounds: each(3, 15)).board
  board.roll = rolls[each(0..3)]
  for partner in board.mover().others().filter(child => child != :effie) {
    expect_plain_odds(board, partner)
  }
}

test "every offer's odds agree with a plain model, in matches that are played at random" {
  set_time_limit(120s)
  whole = random_match(each(0..16), 5)
  for i, moment in moments(whole) {
    :ask(partner) = whole.actions[i] else continue
    expect_plain_odds(moment.game().board, partner)
  }
}

// The search passes some moves over, and this shows that none of them would have mattered.
fn expect_plain_odds_on_every_board(
  asker: Child,
  home: Spot,
  partner: Child,
  goal: Spot,
  rounds: Rounds,
) {
  boards = boards_for_offer(asker, home, partner, goal, rounds)
  expect boards.size > 3000
    and boards.any(board => Child.all.any(child => board.promise(child) is not none))
  expect boards.any(board => board.truce is not none)

  // The boards lead to the same positions, so they share what's been worked out.
  var swap = Swap { runner: partner }, model = Model(boards[0], partner)
  for board in boards {
    for roll in rolls {
      agreed = board.with_roll(roll).with_agreement(partner)
      expect is_about(swap.chance_after_throw(agreed), model.chance(agreed))
      for seller in Child.all.filter(child => agreed.can_sell(child)) {
        sold = agreed.with_truce(seller, 1)
        expect is_about(swap.chance_after_throw(sold), model.chance(sold))
      }
    }
  }
}

// slow/check_every_offer.sh does this for every pair, every two corners and each round near the
// bell.
test "Ada's offers to Cleo agree with a plain model, wherever the others are" {
  set_time_limit(480s)
  expect_plain_odds_on_every_board(:ada, :tree, :cleo, each(Spot.swings, Spot.sandpit), 15)
}

// In a browser, each position takes about 12 microseconds.
test "the search stays small when three children wait in the middle, and the swap is a long one" {
  set_time_limit(120s)
  var board = game_after(
    moves([:tree])
      + deal(:cleo)
      + moves([:east, :ring_south, :bench, :south])
      + moves([:tree, :middle, :middle, :bench, :sandpit])
      + moves([:tree, :middle, :middle])
      + deal(:effie, sellers: 2)
      + moves([:ring_south, :sandpit])
      + moves([:tree, :middle, :middle, :middle, :sandpit])
  ).board.with_roll(1)
  expect_plain_odds(board, :effie)
  board.agree(:effie)
  var swap = Swap { runner: :effie }
  _ = swap.chance_after_throw(board)
  expect swap.known.size < 12_000
}
