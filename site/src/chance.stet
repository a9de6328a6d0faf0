// The odds on an offer, which are the worst case: the pair run as fast as they can, and every other
// child does whatever hurts their swap most, short of breaking a promise or a truce.
import ./board { Board, Price, Promise, Roll }
import ./children { Child, child_count }
import ./rulebook { is_sure, is_sure_after, turns_left }
import ./yard { Spot, distance }

// A swap is settled within three rounds, which have 14 throws after the one that's showing. A
// chance counts the ways in which those can fall, so it's exact.
pub const certain = 3.pow(14)
pub type Chance = Int where 0 <= it <= certain

// The chance that a swap which the mover agreed now would be completed before the bell.
pub fn swap_chance(board: Board, partner: Child) -> Chance {
  require board.can_agree(partner)

  // A swap is called certain just when no throw and no other child can stop it.
  claim every agreed: Board {
    if rulebook.follows_agreement(board, partner, agreed) {
      (result == certain) == is_sure(agreed, partner)
    }
  }

  agreed_chance(board.with_agreement(partner), partner)
}

// The same for a swap that `runner` has already agreed.
pub fn agreed_chance(board: Board, runner: Child) -> Chance {
  claim (result == certain) == is_sure(board, runner)

  var swap = Swap { runner }
  swap.chance_after_throw(board)
}

// The chance of the mover's swap, if it had this seller's truce. The price makes no difference.
pub fn truce_chance(board: Board, seller: Child) -> Chance {
  proved require board.can_sell(seller)
  claim every price: Price {
    every sold: Board {
      if rulebook.follows_sale(board, seller, price, sold) {
        (result == certain) == is_sure(sold, board.mover())
      }
    }
  }

  spec cheapest = board.with_truce(seller, 1)
  prove every sold: Board {
    if is_as_safe(sold, cheapest, board.mover()) and is_as_safe(cheapest, sold, board.mover()) {
      is_sure(sold, board.mover()) == is_sure(cheapest, board.mover())
    }
  } by {
    stays_sure(sold, cheapest, board.mover())

    // Each of the two is as safe as the other, so the lemma goes both ways.
    stays_sure(cheapest, sold, board.mover())
  }

  agreed_chance(board.with_truce(seller, 1), board.mover())
}

// Whether the bell can't cut this swap short, since both runners would beat it at one step a turn.
pub fn has_time(board: Board, runner: Child) -> Bool {
  Promise { partner, home, goal } = board.promise(runner) else return false
  (steps, partners_steps) =
    (distance(board.spot(runner), goal), distance(board.spot(partner), home))
  steps + partners_steps > 0
    and steps <= turns_to_come(board, runner)
    and partners_steps <= turns_to_come(board, partner)
}

fn turns_to_come(board: Board, child: Child) -> Int {
  board.rounds - (board.turn + child_count - 1 - Int(child)) / child_count
}

// An offer is shown without a truce of its own, so buying one mustn't spoil its 100%.
pub proof fn a_truce_leaves_a_sure_swap_sure(
  board: Board,
  seller: Child,
  price: Price,
  sold: Board,
  runner: Child,
) {
  require board.can_sell(seller) and rulebook.follows_sale(board, seller, price, sold)
  claim if is_sure(board, runner) { is_sure(sold, runner) }

  stays_sure(sold, board, runner)
}

pub proof fn a_swap_with_time_stays_sure(board: Board, shorter: Board, runner: Child) {
  require rulebook.follows_shortening(board, shorter.rounds, shorter) and has_time(shorter, runner)
  claim if is_sure(board, runner) { is_sure(shorter, runner) }

  stays_sure(shorter, board, runner)
}

pub proof fn a_swap_is_sure_for_both(board: Board, runner: Child, partner: Child) {
  require board.promise(runner)?.partner == partner
  decreases turns_left(board)
  claim if is_sure(board, runner) { is_sure(board, partner) }

  prove every to: Spot {
    every after: Board {
      if rulebook.follows_move(board, to, after) and is_sure(after, runner) {
        is_sure(after, partner)
      }
    }
  } by {
    if rulebook.follows_move(board, to, after) and is_sure(after, runner) {
      a_swap_is_sure_for_both(after, runner, partner)
    }
  }
}

// The two differ only in their points, a truce's price, a truce that `other` lacks, or a length
// that leaves the runner's swap its time.
spec fn is_as_safe(board: Board, other: Board, runner: Child) -> Bool {
  (board.turn, board.roll) == (other.turn, other.roll)
    and (board.rounds == other.rounds or has_time(board, runner))
    and (if other.truce is some(theirs) {
      board.truce is some(ours)
        and (ours.seller, ours.asker, ours.partner) == (theirs.seller, theirs.asker, theirs.partner)
    })
    and every child: Child {
      board.spot(child) == other.spot(child) and board.promise(child) == other.promise(child)
    }
}

// Each move that's supposed on the safer board can be matched on the other.
proof fn stays_sure(board: Board, other: Board, runner: Child) {
  require is_as_safe(board, other, runner)
  decreases (turns_left(board), 1)
  claim if is_sure(other, runner) { is_sure(board, runner) }

  prove every to: Spot {
    if is_sure(other, runner) and rulebook.is_supposed(board, runner, to) {
      is_sure_after(board, runner, to)
    }
  } by {
    prove every spot: Spot {
      rulebook.is_legal(board, spot) == rulebook.is_legal(other, spot)
    }

    prove rulebook.is_supposed(other, runner, to)
    stays_sure_after(board, other, runner, to)
  }
}

proof fn stays_sure_after(board: Board, other: Board, runner: Child, to: Spot) {
  require is_as_safe(board, other, runner) and other.can_move(to)
  require rulebook.is_supposed(board, runner, to)
  decreases (turns_left(board), 0)
  claim if is_sure_after(other, runner, to) { is_sure_after(board, runner, to) }

  if (board.mover() == runner or rulebook.is_partner(board, runner))
      and rulebook.completes_swap(board, to) {
    return
  }

  prove every after: Board {
    if rulebook.follows_move(board, to, after) {
      is_sure(after, runner) or any next: Board {
        rulebook.follows_move(other, to, next) and not is_sure(next, runner)
      }
    }
  } by {
    next = moved(other, to, after.roll)
    if next.promise(runner) is not none {
      if has_time(board, runner) { still_has_time(board, to, after, runner) }
      prove is_as_safe(after, next, runner)
      stays_sure(after, next, runner)
    }
  }
}

// A runner who keeps a promise spends a turn, and gains at least a step.
proof fn still_has_time(board: Board, to: Spot, after: Board, runner: Child) {
  require has_time(board, runner) and rulebook.follows_move(board, to, after)
  require after.promise(runner) is not none
  claim has_time(after, runner) and rulebook.turns_left(board) > 1

  prove every child: Child {
    turns_to_come(after, child)
      == turns_to_come(board, child) - if child == board.mover() { 1 } else { 0 }
  }
}

fn moved(take board: Board, to: Spot, roll: Roll) -> Board {
  proved require board.can_move(to)
  claim never panics
  claim rulebook.follows_move(old board, to, result) and result.roll == roll

  _ = board.move(to)
  board.with_roll(roll)
}

// The swap that `runner` has promised, and its chance before the throw on each board seen so far.
type Swap { runner: Child, known: Map<Board, Chance> = Map() }
  claim every board, chance in @known {
    (chance == certain) == is_sure_on_any_throw(board, @runner)
  }

spec fn is_sure_on_any_throw(board: Board, runner: Child) -> Bool {
  is_sure(board.with_roll(1), runner)
    and is_sure(board.with_roll(2), runner)
    and is_sure(board.with_roll(3), runner)
}

fn Swap.chance_before_throw(edit self, board: Board) -> Chance {
  decreases (turns_left(board), 2)
  claim @runner == old @runner and (result == certain) == is_sure_on_any_throw(board, @runner)

  if @known.get(board) is some(chance) { return chance }
  one = @chance_after_throw(board.with_roll(1))
  two = @chance_after_throw(board.with_roll(2))
  three = @chance_after_throw(board.with_roll(3))
  chance = (one + two + three) / 3
  @known[board] = chance
  chance
}

fn Swap.chance_after_throw(edit self, board: Board) -> Chance {
  decreases (turns_left(board), 1)
  claim @runner == old @runner and (result == certain) == is_sure(board, @runner)

  Promise { home, goal, .. } = board.promise(@runner) else return 0
  if board.is_over() { return 0 }

  // The most threatening moves come first, so that the rest can mostly be passed over.
  moves = @supposed_moves(board).sorted_by(to => min(distance(to, home), distance(to, goal)))
  var worst = certain
  for done, to in moves {
    invariant @runner == old @runner and 0 <= worst <= certain
    invariant (worst == certain) == every i in 0..done { is_sure_after(board, @runner, moves[i]) }

    // No move is passed over while the swap looks certain, so that the claim needn't trust this.
    if worst == 0 or (worst < certain and @is_outdone(board, to, moves[..done])) { continue }
    worst = min(worst, @chance_after_move(board, to))
  }

  worst
}

fn Swap.chance_after_move(edit self, board: Board, to: Spot) -> Chance {
  proved require board.can_move(to)
  decreases (turns_left(board), 0)
  claim @runner == old @runner and (result == certain) == is_sure_after(board, @runner, to)

  var next = copy board
  if next.move(to).deed is :swapped(_, _) and @is_pairs_turn(board) { return certain }
  prove every after: Board {
    if rulebook.follows_move(board, to, after) { identical(after, next.with_roll(after.roll)) }
  }

  // The die is always left showing the same face, so that `known` has each position only once.
  @chance_before_throw(next.with_roll(1))
}

fn Swap.is_pairs_turn(self, board: Board) -> Bool {
  board.mover() == @runner or board.promise(board.mover())?.partner == @runner
}

fn Swap.supposed_moves(self, board: Board) -> List<Spot> {
  claim every to: Spot { result.has(to) == rulebook.is_supposed(board, @runner, to) }

  Spot.all.filter(to => board.can_move(to) and @is_supposed(board, to))
}

fn Swap.is_supposed(self, board: Board, to: Spot) -> Bool {
  proved require board.can_move(to)
  claim result == rulebook.is_supposed(board, @runner, to)

  Promise { goal, .. } = board.promise(board.mover()) else return not board.breaks_truce(to)
  if board.outcome(to).deed is :broke(_, _) { return false }
  not @is_pairs_turn(board)
    or not Spot.all.any(
      other => distance(other, goal) < distance(to, goal) and board.can_move(other)
    )
}

// Whether one of the `earlier` moves hurts the swap at least as much as this one. The pair's own
// moves all leave them as far to go. For anyone else, it's best to be near the corners of the swaps
// that are under way, since spoiling another swap sets its runners loose on this one.
fn Swap.is_outdone(self, board: Board, to: Spot, earlier: [Spot]) -> Bool {
  if @is_pairs_turn(board) { return not earlier.is_empty() }
  goals = Child.all.filter_map(child => board.promise(child)?.goal)
  earlier.any(other => goals.all(goal => distance(other, goal) <= distance(to, goal)))
}
