import ./contest { Contest }
import ./forecast { rolls }
import ./helpers { game_after, moves, random_match }

// A plain model of the odds, from the Rules' words. It tries every move on every throw, and judges
// by where the pair stands. `seen` has the chance from each position, before its throw.
type Model { asker: Child, promise: Promise, seen: Map<Position, F64> = Map() }
data Position { spots: List<Spot>, promises: List<Promise?>, turn: Int }

fn Model.new(board: Board, partner: Child) -> Model {
  asker = board.mover()
  Model { asker, promise: Promise { partner, home: board.spot(asker), goal: board.spot(partner) } }
}

fn Model.chance(edit self, board: Board) -> F64 {
  var choices = board.moves().filter(to => board.outcome(to).deed is not :broke(_, _))
  if board.mover() == @asker or board.mover() == @promise.partner {
    goal = if board.mover() == @asker { @promise.goal } else { @promise.home }
    nearest = board.moves().map(to => distance(to, goal)).min()
    choices.retain(to => distance(to, goal) == nearest)
  }

  var worst = 1.0
  for to in choices { worst = min(worst, @chance_after(board, to)) }

  worst
}

fn Model.chance_after(edit self, take board: Board, to: Spot) -> F64 {
  _ = board.move(to)
  if board.spot(@asker) == @promise.goal and board.spot(@promise.partner) == @promise.home {
    return 1.0
  }

  if board.promise(@asker) is none or board.is_over() { return 0.0 }
  position = Position {
    spots: Child.all.map(child => board.spot(child)),
    promises: Child.all.map(child => board.promise(child)),
    turn: board.turn,
  }

  if not @seen.has(position) {
    var total = 0.0
    for roll in 1..=3 {
      board.roll = roll
      total += @chance(board)
    }

    @seen[position] = total / 3.0
  }

  @seen[position]
}

fn expect_plain_odds(board: Board, partner: Child) {
  var agreed = copy board, model = Model(board, partner)
  agreed.agree(partner)
  chance = F64(swap_chance(board, partner)) / F64(certain)
  expect (chance - model.chance(agreed)).abs() < 0.000000001
}

test "an offer's odds agree with a plain model, wherever Effie waits and however near the bell is" {
  lookout = each(Spot.middle, Spot.ring_north, Spot.ring_east, Spot.ring_south, Spot.ring_west)
  actions = moves(yard.corners) + moves([lookout]) + moves(yard.corners[..each(0..4)])
  var board = game_after(actions, rounds: each(3, 15)).board
  board.roll = rolls[each(0..3)]
  for partner in board.mover().others().filter(child => child != :effie) {
    expect_plain_odds(board, partner)
  }
}

test "every offer's odds agree with a plain model, in matches that are played at random" {
  set_time_limit(120s)
  whole = random_match(each(0..16), 5)
  for done, action in whole.actions {
    :ask(partner) = action else continue
    expect_plain_odds(Contest { ..whole, actions: whole.actions[..done] }.game().board, partner)
  }
}
