import ./board { Promise }
import ./helpers { game_after, moves }

// A plain model of the odds. It follows every throw separately, and judges by where the pair
// stands.
fn plain_chance(take board: Board, asker: Child, promise: Promise) -> F64 {
  _ = board.move(honest_move(board))
  if board.spot(asker) == promise.goal and board.spot(promise.partner) == promise.home {
    return 1.0
  }

  if board.promise(asker) is none or board.is_over() { return 0.0 }
  if board.is_sitting(board.mover()) { return plain_chance(board, asker, promise) }

  var chance = 0.0
  for roll in 1..=3 {
    board.roll = roll
    chance += plain_chance(board, asker, promise) / 3.0
  }

  chance
}

test "an offer's odds agree with a plain model, wherever Effie waits and however near the bell is" {
  lookout = each(Spot.middle, Spot.ring_north, Spot.ring_east, Spot.ring_south, Spot.ring_west)
  actions = moves(yard.corners) + moves([lookout]) + moves(yard.corners[..each(0..4)])
  var board = game_after(actions, rounds: each(3, 15)).board
  board.roll = rolls[each(0..3)]
  asker = board.mover()
  for partner in asker.others().filter(child => child != :effie) {
    var agreed = copy board
    agreed.agree(partner)
    promise = Promise { partner, home: board.spot(asker), goal: board.spot(partner) }
    expect (swap_chance(board, partner) - plain_chance(agreed, asker, promise)).abs() < 0.000001
  }
}
