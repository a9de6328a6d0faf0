// The rules as the Rules dialog gives them, for claims to hold the code to. Nothing here runs. It
// looks only at what the players can see, and calls none of the code that judges a move, so that
// one slip can't change both.
import ./board {
  Board, bell_points, far_swap_points, near_swap_points, trick_points, waiting_points,
}
import ./children { Child, child_count }
import ./yard { Spot, distance }

spec fn is_empty(board: Board, spot: Spot) -> Bool {
  every child: Child { board.spot(child) != spot }
}

// Whether the mover may end the turn on this spot.
pub spec fn is_legal(board: Board, to: Spot) -> Bool {
  (from, promise) = (board.spot(board.mover()), board.promise(board.mover()))
  if board.turn == board.rounds * child_count or distance(from, to) > board.roll { return false }

  // You may always stay in a corner, but can only leave one by agreeing a swap.
  if from.zone == :corner and (to == from or promise is none) { return to == from }

  // Any empty corner may be taken, but only a swap's own two are open to its runners.
  if to.zone == :corner {
    return is_empty(board, to) and (promise is none or promise?.home == to or promise?.goal == to)
  }

  // While no corner is empty, whoever is left out has to head for the ring.
  from.zone == :corner
    or yard.corners.any(corner => is_empty(board, corner))
    or distance(to, :middle) <= 1
    or distance(to, :middle) < distance(from, :middle)
}

// Whether the mover has promised to swap with this child.
pub spec fn is_partner(board: Board, child: Child) -> Bool {
  board.promise(board.mover()) is some(promise) and promise.partner == child
}

// A swap is complete once each of the pair stands in the corner that the other came from.
pub spec fn completes_swap(board: Board, to: Spot) -> Bool {
  board.promise(board.mover()) is some(promise)
    and to == promise.goal
    and board.spot(promise.partner) == promise.home
}

// A runner has to end each turn nearer to the partner's corner, or in it.
pub spec fn breaks_promise(board: Board, to: Spot) -> Bool {
  board.promise(board.mover()) is some(promise)
    and to != promise.goal
    and distance(to, promise.goal) >= distance(board.spot(board.mover()), promise.goal)
}

// A child's swap is spoiled when someone outside it takes either of its corners.
pub spec fn spoils_swap(board: Board, to: Spot, child: Child) -> Bool {
  board.promise(child) is some(promise)
    and board.mover() != child
    and board.mover() != promise.partner
    and (to == promise.home or to == promise.goal)
}

// A promise stands until it's completed, broken or spoiled.
pub spec fn ends_promise(board: Board, to: Spot, child: Child) -> Bool {
  if child == board.mover() or is_partner(board, child) {
    completes_swap(board, to) or breaks_promise(board, to)
  } else {
    spoils_swap(board, to, child)
  }
}

// Only a child who has no promise to keep is paid for ending a turn in the very middle.
pub spec fn is_waiting(board: Board, to: Spot) -> Bool {
  to == :middle and board.promise(board.mover()) is none
}

// What the mover and the partner each get for their swap. Neighboring corners are two steps apart.
pub spec fn swap_pay(board: Board, to: Spot) -> Int {
  promise = board.promise(board.mover()) else return 0
  if not completes_swap(board, to) { return 0 }
  if distance(promise.home, promise.goal) == 2 { near_swap_points } else { far_swap_points }
}

// What the mover takes, by breaking a promise safe in a corner while the partner is out on the
// chalk.
pub spec fn loot(board: Board, to: Spot) -> Int {
  promise = board.promise(board.mover()) else return 0
  is_trick = to.zone == :corner and board.spot(promise.partner).zone != :corner
  if breaks_promise(board, to) and is_trick {
    min(trick_points, board.score(promise.partner))
  } else {
    0
  }
}

pub spec fn spot_after(board: Board, to: Spot, child: Child) -> Spot {
  if child == board.mover() { to } else { board.spot(child) }
}

// The last move rings the bell, which pays the same for every corner, whatever has been promised.
pub spec fn bell_pay(board: Board, to: Spot, child: Child) -> Int {
  is_last_move = board.turn + 1 == board.rounds * child_count
  if is_last_move and spot_after(board, to, child).zone == :corner { bell_points } else { 0 }
}

// All that a move adds to a child's score, or takes from it.
pub spec fn gain(board: Board, to: Spot, child: Child) -> Int {
  from_move = if child == board.mover() {
    swap_pay(board, to) + loot(board, to) + if is_waiting(board, to) { waiting_points } else { 0 }
  } else if is_partner(board, child) {
    swap_pay(board, to) - loot(board, to)
  } else {
    0
  }

  from_move + bell_pay(board, to, child)
}
