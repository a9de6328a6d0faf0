// The rules as the Rules dialog gives them, for claims to hold the code to. Nothing here runs. It
// looks only at what the players can see, and calls none of the code that judges a move, so that
// one slip can't change both.
import ./board {
  Board, Fate, Price, Promise, Truce, bell_points, far_swap_points, near_swap_points, trick_points,
  waiting_points,
}
import ./children { Child, child_count }
import ./tally { Tally }
import ./yard { Spot, distance }

pub spec fn turns_left(board: Board) -> Int { board.rounds * child_count - board.turn }

spec fn is_empty(board: Board, spot: Spot) -> Bool {
  every child: Child { board.spot(child) != spot }
}

// Until the last round, the mover may ask another child, if each has a corner and no promise.
pub spec fn may_offer(board: Board, partner: Child) -> Bool {
  board.turn < (board.rounds - 1) * child_count
    and partner != board.mover()
    and every child in [board.mover(), partner] {
      board.spot(child).zone == :corner and board.promise(child) is none
    }
}

// An agreement binds each of the pair to run to the other's corner, and does nothing else.
pub spec fn follows_agreement(before: Board, partner: Child, after: Board) -> Bool {
  asker = before.mover()
  (after.turn, after.rounds, after.roll) == (before.turn, before.rounds, before.roll)
    and after.truce == before.truce
    and every child: Child {
      other = if child == asker { partner } else { asker }
      promise = Promise { partner: other, home: before.spot(child), goal: before.spot(other) }
      after.spot(child) == before.spot(child)
        and after.score(child) == before.score(child)
        and after.promise(child)
          == if child == asker or child == partner { some(promise) } else { before.promise(child) }
    }
}

// A child who has no corner, no promise and no truce may offer one.
pub spec fn may_sell(board: Board, child: Child) -> Bool {
  board.spot(child).zone != :corner
    and board.promise(child) is none
    and board.truce?.seller != child
}

spec fn seats_after_asker(board: Board, child: Child) -> Int {
  (Int(child) - Int(board.mover())).floor_mod(child_count)
}

// The sellers go in turn order from the asker, once round. `next` is none if there are no more.
pub spec fn is_next_seller(board: Board, last: Child, next: Child?) -> Bool {
  (if next is some(seller) {
    may_sell(board, seller) and seats_after_asker(board, seller) > seats_after_asker(board, last)
  })
    and every child: Child {
      if may_sell(board, child)
          and seats_after_asker(board, child) > seats_after_asker(board, last) {
        next is some(seller) and seats_after_asker(board, seller) <= seats_after_asker(board, child)
      }
    }
}

// A sale binds the seller to the mover's swap, at its price, and does nothing else.
pub spec fn follows_sale(before: Board, seller: Child, price: Price, after: Board) -> Bool {
  (after.turn, after.rounds, after.roll) == (before.turn, before.rounds, before.roll)
    and after.truce is some(truce)
    and (truce.seller, truce.asker, truce.price) == (seller, before.mover(), price)
    and is_partner(before, truce.partner)
    and every child: Child {
      after.spot(child) == before.spot(child)
        and after.score(child) == before.score(child)
        and after.promise(child) == before.promise(child)
    }
}

// A match can only be made shorter, and its last round has to be one that hasn't begun.
pub spec fn may_end_after(board: Board, last: Int) -> Bool {
  board.turn < (last - 1) * child_count and last < board.rounds
}

// Finishing early changes the match's length, and nothing else.
pub spec fn follows_shortening(before: Board, last: Int, after: Board) -> Bool {
  (after.turn, after.rounds, after.roll) == (before.turn, last, before.roll)
    and after.truce == before.truce
    and every child: Child {
      after.spot(child) == before.spot(child)
        and after.score(child) == before.score(child)
        and after.promise(child) == before.promise(child)
    }
}

// Whether the mover may end the turn on this spot.
pub spec fn is_legal(board: Board, to: Spot) -> Bool {
  (from, promise) = (board.spot(board.mover()), board.promise(board.mover()))
  if turns_left(board) == 0 or distance(from, to) > board.roll { return false }

  // You may always stay in a corner, but can only leave one by agreeing a swap.
  if from.zone == :corner and (to == from or promise is none) { return to == from }

  // Any empty corner may be taken, but only a swap's own two are open to its runners.
  if to.zone == :corner {
    return is_empty(board, to) and (promise is none or promise?.home == to or promise?.goal == to)
  }

  // While no corner is empty, whoever is left out has to head for the ring.
  from.zone == :corner
    or yard.corners.any(corner => is_empty(board, corner))
    or distance(to, :middle) <= 1
    or distance(to, :middle) < distance(from, :middle)
}

// Whether the mover has promised to swap with this child.
pub spec fn is_partner(board: Board, child: Child) -> Bool {
  board.promise(board.mover()) is some(promise) and promise.partner == child
}

// A swap is complete once each of the pair stands in the corner that the other came from.
pub spec fn completes_swap(board: Board, to: Spot) -> Bool {
  board.promise(board.mover()) is some(promise)
    and to == promise.goal
    and board.spot(promise.partner) == promise.home
}

// A runner has to end each turn nearer to the partner's corner, or in it.
pub spec fn breaks_promise(board: Board, to: Spot) -> Bool {
  board.promise(board.mover()) is some(promise)
    and to != promise.goal
    and distance(to, promise.goal) >= distance(board.spot(board.mover()), promise.goal)
}

// A child's swap is spoiled when someone outside it takes either of its corners.
pub spec fn spoils_swap(board: Board, to: Spot, child: Child) -> Bool {
  board.promise(child) is some(promise)
    and board.mover() != child
    and board.mover() != promise.partner
    and (to == promise.home or to == promise.goal)
}

// A promise stands until it's completed, broken or spoiled.
spec fn ends_promise(board: Board, to: Spot, child: Child) -> Bool {
  if child == board.mover() or is_partner(board, child) {
    completes_swap(board, to) or breaks_promise(board, to)
  } else {
    spoils_swap(board, to, child)
  }
}

spec fn is_buyer(truce: Truce, child: Child) -> Bool {
  child == truce.asker or child == truce.partner
}

pub spec fn has_sold_to(board: Board, seller: Child, runner: Child) -> Bool {
  board.truce is some(truce) and seller == truce.seller and is_buyer(truce, runner)
}

// The seller has promised to keep out of the swap's two corners.
pub spec fn breaks_truce(board: Board, to: Spot) -> Bool {
  board.truce is some(truce)
    and board.mover() == truce.seller
    and spoils_swap(board, to, truce.asker)
}

// How a move ends the truce that's standing, if it does. The last move is made before the bell.
pub spec fn truce_fate(board: Board, to: Spot) -> Fate? {
  truce = try board.truce
  if is_buyer(truce, board.mover()) and completes_swap(board, to) { return :paid }
  if breaks_truce(board, to) { return :broken }
  if board.mover() == truce.seller and to.zone == :corner { return :left }
  if ends_promise(board, to, truce.asker) or turns_left(board) == 1 { :lapsed } else { none }
}

// What a child gets from a truce, or pays for one.
pub spec fn truce_pay(board: Board, to: Spot, child: Child) -> Int {
  truce = board.truce else return 0
  if truce_fate(board, to) != :paid { return 0 }
  if child == truce.seller {
    2 * truce.price
  } else if is_buyer(truce, child) {
    -truce.price
  } else {
    0
  }
}

// Only a child who has no promise to keep is paid for ending a turn in the very middle.
pub spec fn is_waiting(board: Board, to: Spot) -> Bool {
  to == :middle and board.promise(board.mover()) is none
}

// What the mover and the partner each get for their swap. Neighboring corners are two steps apart.
pub spec fn swap_pay(board: Board, to: Spot) -> Int {
  promise = board.promise(board.mover()) else return 0
  if not completes_swap(board, to) { return 0 }
  if distance(promise.home, promise.goal) == 2 { near_swap_points } else { far_swap_points }
}

// What the mover takes, by breaking a promise safe in a corner while the partner is out on the
// chalk.
pub spec fn loot(board: Board, to: Spot) -> Int {
  promise = board.promise(board.mover()) else return 0
  is_trick = to.zone == :corner and board.spot(promise.partner).zone != :corner
  if breaks_promise(board, to) and is_trick {
    min(trick_points, board.score(promise.partner))
  } else {
    0
  }
}

spec fn spot_after(board: Board, to: Spot, child: Child) -> Spot {
  if child == board.mover() { to } else { board.spot(child) }
}

// The last move rings the bell, which pays the same for every corner, whatever has been promised.
spec fn bell_pay(board: Board, to: Spot, child: Child) -> Int {
  if turns_left(board) == 1 and spot_after(board, to, child).zone == :corner {
    bell_points
  } else {
    0
  }
}

// What a child gains or loses by a swap, a trick or waiting.
spec fn move_pay(board: Board, to: Spot, child: Child) -> Int {
  if child == board.mover() {
    swap_pay(board, to) + loot(board, to) + if is_waiting(board, to) { waiting_points } else { 0 }
  } else if is_partner(board, child) {
    swap_pay(board, to) - loot(board, to)
  } else {
    0
  }
}

// All that a move adds to a child's score, or takes from it.
spec fn gain(board: Board, to: Spot, child: Child) -> Int {
  move_pay(board, to, child) + truce_pay(board, to, child) + bell_pay(board, to, child)
}

// All that a move does to the board. It can end a promise or a truce, but never makes one or
// changes its terms.
pub spec fn follows_move(before: Board, to: Spot, after: Board) -> Bool {
  after.turn == before.turn + 1
    and after.rounds == before.rounds
    and after.is_over() == (turns_left(after) == 0)
    and Int(after.mover()) == (Int(before.mover()) + 1) % child_count
    and after.truce == (if truce_fate(before, to) is none { before.truce } else { none })
    and every child: Child {
      after.spot(child) == spot_after(before, to, child)
        and after.score(child) == before.score(child) + gain(before, to, child)
        and after.promise(child)
          == if ends_promise(before, to, child) { none } else { before.promise(child) }
    }
}

// All that a move does to the tally: a mark for each broken promise, a swap for each runner, and a
// truce that's been paid for.
pub spec fn chalks_up_move(board: Board, to: Spot, before: Tally, after: Tally) -> Bool {
  every a: Child {
    every b: Child {
      a_runs_for_b = a == board.mover() and is_partner(board, b)
      b_runs_for_a = b == board.mover() and is_partner(board, a)
      a_sold_to_b = has_sold_to(board, a, b)
      is_mark =
        (breaks_promise(board, to) and a_runs_for_b) or (breaks_truce(board, to) and a_sold_to_b)
      is_paid_truce = truce_fate(board, to) == :paid and a_sold_to_b
      is_swap = completes_swap(board, to) and (a_runs_for_b or b_runs_for_a)
      after.broken(a, b) == before.broken(a, b) + (if is_mark { 1 } else { 0 })
        and after.swapped(a, b) == before.swapped(a, b) + (if is_swap { 1 } else { 0 })
        and after.paid_truces(a, b)
          == before.paid_truces(a, b) + (if is_paid_truce { 1 } else { 0 })
    }
  }
}

spec fn is_pairs_turn(board: Board, runner: Child) -> Bool {
  board.mover() == runner or is_partner(board, runner)
}

// The moves that the odds on a runner's swap allow for. Nobody breaks a promise or a truce, and the
// swap's own pair get as near to their goals as they can.
pub spec fn is_supposed(board: Board, runner: Child, to: Spot) -> Bool {
  is_legal(board, to)
    and not breaks_promise(board, to)
    and not breaks_truce(board, to)
    and if is_pairs_turn(board, runner) and board.promise(board.mover()) is some(promise) {
      every other: Spot {
        not is_legal(board, other) or distance(to, promise.goal) <= distance(other, promise.goal)
      }
    }
}

// A runner's swap is sure if it's completed before the bell, whichever of those moves are made.
pub spec fn is_sure(board: Board, runner: Child) -> Bool {
  decreases (turns_left(board), 1)

  board.promise(runner) is not none and turns_left(board) > 0 and every to: Spot {
    if is_supposed(board, runner, to) { is_sure_after(board, runner, to) }
  }
}

// A move says nothing of the next throw, so the boards that can follow it have every one.
pub spec fn is_sure_after(board: Board, runner: Child, to: Spot) -> Bool {
  decreases (turns_left(board), 0)

  (is_pairs_turn(board, runner) and completes_swap(board, to)) or every after: Board {
    if follows_move(board, to, after) { is_sure(after, runner) }
  }
}

// The lemmas below check the rulebook itself, against the harm that it must never allow.

pub proof fn a_corner_never_holds_two(board: Board, a: Child, b: Child) {
  claim every corner in yard.corners {
    a == b or board.spot(a) != corner or board.spot(b) != corner
  }
}

// Until both have arrived, a pair gains nothing between them but the bell's points for corners.
pub proof fn a_swap_scores_only_when_both_arrive(
  before: Board,
  to: Spot,
  after: Board,
  child: Child,
  promise: Promise,
) {
  require follows_move(before, to, after) and before.promise(child) == promise
  require after.spot(child) != promise.goal or after.spot(promise.partner) != promise.home
  claim score_without_bell(after, child) + score_without_bell(after, promise.partner)
    == before.score(child) + before.score(promise.partner)
}

// A move makes points only by a swap or by waiting, so a truce can only move them.
pub proof fn a_truce_only_moves_points(before: Board, to: Spot, after: Board) {
  require follows_move(before, to, after) and not before.is_over()
  claim Child.all.sum(child => score_without_bell(after, child) - before.score(child))
    == 2 * swap_pay(before, to) + if is_waiting(before, to) { waiting_points } else { 0 }

  // The seller gets just what the two runners pay.
  prove Child.all.sum(child => truce_pay(before, to, child)) == 0
  prove every child: Child {
    score_without_bell(after, child) - before.score(child)
      == move_pay(before, to, child) + truce_pay(before, to, child)
  }

  prove Child.all.sum(child => move_pay(before, to, child))
    == 2 * swap_pay(before, to) + if is_waiting(before, to) { waiting_points } else { 0 }
}

// The second runner's arrival pays the seller, and ends the truce so that it can't be paid again.
// Nothing else brings a seller any points, but for waiting.
pub proof fn a_truce_is_paid_just_when_both_arrive(
  before: Board,
  to: Spot,
  after: Board,
  truce: Truce,
  promise: Promise,
) {
  require follows_move(before, to, after)
  require before.truce == truce and before.promise(truce.asker) == promise

  spec have_arrived = is_buyer(truce, before.mover())
    and after.spot(truce.asker) == promise.goal
    and after.spot(truce.partner) == promise.home
  spec takings = score_without_bell(after, truce.seller) - before.score(truce.seller)
  claim if have_arrived {
    after.truce is none
      and takings == 2 * truce.price
      and every runner in [truce.asker, truce.partner] {
        score_without_bell(after, runner)
          == before.score(runner) + swap_pay(before, to) - truce.price
      }
  } else {
    takings == if before.mover() == truce.seller and to == :middle { waiting_points } else { 0 }
  }
}

spec fn score_without_bell(board: Board, child: Child) -> Int {
  has_corner_at_bell = board.is_over() and board.spot(child).zone == :corner
  board.score(child) - if has_corner_at_bell { bell_points } else { 0 }
}

// A score falls only while its child is out on the chalk, and a partner sits safe in a corner.
pub proof fn only_a_stranded_runner_loses_points(
  before: Board,
  to: Spot,
  after: Board,
  child: Child,
) {
  require follows_move(before, to, after) and after.score(child) < before.score(child)
  claim before.promise(child)?.partner == before.mover()
  claim after.spot(child).zone != :corner and after.spot(before.mover()).zone == :corner
  claim after.score(child) >= max(0, before.score(child) - trick_points)
}
