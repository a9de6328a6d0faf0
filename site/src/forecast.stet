// What anyone who looks at the board can expect the mover to do.
import ./board { Board, Roll }
import ./children { Child }
import ./rulebook
import ./yard { Spot, distance }

pub const rolls: [Roll; 3] = [1, 2, 3]

// The plain move: keep a promise, or else keep a corner, or else run for the nearest free one.
pub fn honest_move(board: Board) -> Spot {
  // So until the bell there's always a legal move, and nobody is ever forced to break a promise.
  require not board.is_over()
  claim never panics
  claim rulebook.is_legal(board, result) and not rulebook.breaks_promise(board, result)

  here = board.spot(board.mover())
  if board.promise(board.mover()) is some(promise) { return move_toward(board, promise.goal) }
  if here.is_corner() { return here }

  free = yard.corners.filter(corner => board.is_free_corner(corner))
  move_toward(board, free.min_by(corner => distance(here, corner)) else here)
}

// A corner in which the mover could sit safe while their partner is out on the chalk.
pub fn trick_move(board: Board) -> Spot? {
  promise = try board.promise(board.mover())
  if board.spot(promise.partner).is_corner() or not board.can_move(promise.home) { return none }
  promise.home
}

fn move_toward(board: Board, target: Spot) -> Spot {
  if board.can_move(target) { return target }
  board.moves().min_by(to => distance(to, target)) else panic("there's always a move")
}

// The chance that a swap which the mover agreed now would be completed, if everyone made the honest
// move on every throw.
pub fn swap_chance(board: Board, partner: Child) -> F64 {
  require board.can_agree(partner)

  // A swap is called certain just when no throw and no other child can stop it.
  claim every agreed: Board {
    if rulebook.follows_agreement(board, partner, agreed) {
      (result == 1.0) == rulebook.is_sure(agreed, partner)
    }
  }

  var agreed = copy board
  agreed.agree(partner)
  chance_of_arriving(agreed, partner)
}

// This ends long before the bell, since each honest move takes a runner nearer to the goal.
fn chance_of_arriving(take board: Board, runner: Child) -> F64 {
  proved require not board.is_over()
  decreases rulebook.turns_left(board)

  mover = board.mover()
  outcome = board.move(honest_move(board))
  if outcome.deed is :swapped(partner, _) and (runner == mover or runner == partner) { return 1.0 }
  if board.promise(runner) is none or board.is_over() { return 0.0 }

  // Throws that lead to the same move are followed only once.
  var chances = Map<Spot, F64>(), total = 0.0
  for roll in rolls {
    board.roll = roll
    to = honest_move(board)
    if not chances.has(to) { chances[to] = chance_of_arriving(board, runner) }
    total += chances[to]
  }

  total / 3.0
}
