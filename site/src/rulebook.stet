// The rules as the Rules dialog gives them, for claims to hold the code to. Nothing here runs. It
// looks only at what the players can see, and calls none of the code that judges a move, so that
// one slip can't change both.
import ./board { Board }
import ./children { Child }
import ./yard { Spot, distance }

// Whether the mover has promised to swap with this child.
pub spec fn is_partner(board: Board, child: Child) -> Bool {
  board.promise(board.mover()) is some(promise) and promise.partner == child
}

// A swap is complete once each of the pair stands in the corner that the other came from.
pub spec fn completes_swap(board: Board, to: Spot) -> Bool {
  board.promise(board.mover()) is some(promise)
    and to == promise.goal
    and board.spot(promise.partner) == promise.home
}

// A runner has to end each turn nearer to the partner's corner, or in it.
pub spec fn breaks_promise(board: Board, to: Spot) -> Bool {
  board.promise(board.mover()) is some(promise)
    and to != promise.goal
    and distance(to, promise.goal) >= distance(board.spot(board.mover()), promise.goal)
}

// A child's swap is spoiled when someone outside it takes either of its corners.
pub spec fn spoils_swap(board: Board, to: Spot, child: Child) -> Bool {
  board.promise(child) is some(promise)
    and board.mover() != child
    and board.mover() != promise.partner
    and (to == promise.home or to == promise.goal)
}

// A promise stands until it's completed, broken or spoiled.
pub spec fn ends_promise(board: Board, to: Spot, child: Child) -> Bool {
  if child == board.mover() or is_partner(board, child) {
    completes_swap(board, to) or breaks_promise(board, to)
  } else {
    spoils_swap(board, to, child)
  }
}
