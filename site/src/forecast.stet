// What anyone who looks at the board can expect the mover to do.
import ./board { Board, Roll }
import ./rulebook
import ./yard { Spot, distance }

pub const rolls: [Roll; 3] = [1, 2, 3]

// The plain move: keep a promise, or else keep a corner, or else run for the nearest free one. A
// seller passes over the truce's own corners, and waits in the middle if there's no other.
pub fn honest_move(board: Board) -> Spot {
  // So until the bell there's always a legal move, and nobody is ever forced to break a promise.
  require not board.is_over()
  claim never panics
  claim rulebook.is_legal(board, result) and not rulebook.breaks_promise(board, result)
  claim not rulebook.breaks_truce(board, result)

  here = board.spot(board.mover())
  if board.promise(board.mover()) is some(promise) { return move_toward(board, promise.goal) }
  if here.is_corner() { return here }

  free =
    yard.corners.filter(corner => board.is_free_corner(corner) and not board.breaks_truce(corner))
  nearest = free.min_by(corner => distance(here, corner))
  if board.is_seller(board.mover()) { return seller_move(board, nearest else :middle) }
  move_toward(board, nearest else here)
}

// A seller enters no corner on the way to somewhere else.
fn seller_move(board: Board, target: Spot) -> Spot {
  proved require board.is_seller(board.mover())
  claim never panics
  claim board.can_move(result) and (result == target or not result.is_corner())

  if board.can_move(target) { return target }
  chalk = board.moves().filter(to => not to.is_corner())
  chalk.min_by(to => distance(to, target)) else panic("there's always a move on the chalk")
}

// A corner in which the mover could sit safe while their partner is out on the chalk. For a seller,
// it's a run for the nearer of the truce's corners.
pub fn trick_move(board: Board) -> Spot? {
  if board.is_seller(board.mover()) {
    closed =
      yard.corners.filter(corner => board.is_free_corner(corner) and board.breaks_truce(corner))
    nearest = try closed.min_by(corner => distance(board.spot(board.mover()), corner))
    return move_toward(board, nearest)
  }

  promise = try board.promise(board.mover())
  if board.spot(promise.partner).is_corner() or not board.can_move(promise.home) { return none }
  promise.home
}

fn move_toward(board: Board, target: Spot) -> Spot {
  if board.can_move(target) { return target }
  board.moves().min_by(to => distance(to, target)) else panic("there's always a move")
}
