// An expectimax search for one child's advantage. It averages over the throws to come, picks that
// child's own best moves, and expects each other child to play fair as often as the tally suggests.
import ./board { Board }
import ./children { Child, child_count }
import ./forecast { honest_move, trick_move }
import ./tally { Tally }
import ./yard { Spot }

// Two rounds see nearly every swap to its end.
const turns_ahead = 10

// A line of play that's less likely than this isn't followed further.
const least_likelihood = 0.004

// What a corner, and one percent of another child's trust, are worth in points early in a match.
const corner_worth = 8.0
const trust_worth = 0.06

// How well off `me` can expect to be if the mover goes to `to`.
pub fn value_of_move(board: Board, tally: Tally, me: Child, to: Spot) -> F64 {
  proved require board.can_move(to)

  follow(board, tally, me, to, turns_ahead, 1.0)
}

// How well off `me` can expect to be, when the mover is another child who has already thrown.
pub fn value_of_turn(board: Board, tally: Tally, me: Child) -> F64 {
  proved require not board.is_over()

  likely_moves(board, tally).sum(((to, chance)) => chance * value_of_move(board, tally, me, to))
}

fn follow(
  take board: Board,
  earlier: Tally,
  me: Child,
  to: Spot,
  depth: Size,
  likelihood: F64,
) -> F64 {
  proved require board.can_move(to)
  decreases (depth, 0)

  mover = board.mover()
  var tally = earlier
  outcome = board.move(to)
  tally.record(mover, outcome)
  if depth == 0 or likelihood < least_likelihood or board.is_over() or is_quiet(board) {
    return worth(board, tally, me)
  }

  if board.mover() == me {
    choose(board, tally, me, depth - 1, likelihood)
  } else {
    predict(board, tally, me, depth - 1, likelihood)
  }
}

// My own turn: for each throw, I take the better of the honest move and the trick.
fn choose(take board: Board, tally: Tally, me: Child, depth: Size, likelihood: F64) -> F64 {
  proved require not board.is_over()
  decreases (depth, 1)

  var values = Map<Spot, F64>(), total = 0.0
  for roll in forecast.rolls {
    board.roll = roll
    honest = honest_move(board)
    trick = trick_move(board) else honest
    for to in [honest, trick] {
      if not values.has(to) { values[to] = follow(board, tally, me, to, depth, likelihood) }
    }

    total += max(values[honest], values[trick])
  }

  total / 3.0
}

// Another child's turn. Throws that lead to the same move are followed only once.
fn predict(take board: Board, tally: Tally, me: Child, depth: Size, likelihood: F64) -> F64 {
  proved require not board.is_over()
  decreases (depth, 1)

  spec lucky = board.with_roll(3)
  var chances = Map<Spot, F64>()
  for done, roll in forecast.rolls {
    invariant identical(board.with_roll(3), lucky) and (done < 3 or board.roll == 3)
    invariant every to, _ in chances { lucky.can_move(to) }

    board.roll = roll
    for (to, chance) in likely_moves(board, tally) {
      invariant every spot, _ in chances { lucky.can_move(spot) }

      chances.get_or_insert(to, 0.0) += chance / 3.0
    }
  }

  // The die now shows the highest throw, which allows every one of those moves.
  var total = 0.0
  for to, chance in chances {
    total += chance * follow(board, tally, me, to, depth, likelihood * chance)
  }

  total
}

fn likely_moves(board: Board, tally: Tally) -> List<(Spot, F64)> {
  proved require not board.is_over()
  claim every move in result { board.can_move(move.0) }

  honest = honest_move(board)
  trick = trick_move(board) else return [(honest, 1.0)]
  trust = F64(trust_in_mover(board, tally)) / 100.0
  [(honest, trust), (trick, 1.0 - trust)]
}

// A runner is judged as their partner sees them, and a seller as the warier of the two runners
// does.
fn trust_in_mover(board: Board, tally: Tally) -> Int {
  mover = board.mover()
  if board.promise(mover) is some(promise) { return tally.trust(promise.partner, mover) }
  if board.truce is some(truce) and truce.seller == mover {
    return min(tally.trust(truce.asker, mover), tally.trust(truce.partner, mover))
  }

  100
}

// Nothing more will happen until somebody makes an offer.
fn is_quiet(board: Board) -> Bool {
  Child.all.all(child => board.promise(child) is none)
    and not yard.corners.any(corner => board.is_free_corner(corner))
}

// How well off `me` is, in points. A corner and a good name both bring more swaps, so they're worth
// less as the bell gets near, which is why friendships tend to sour late in a match.
fn worth(board: Board, tally: Tally, me: Child) -> F64 {
  others = me.others()
  best_rival = others.map(other => board.score(other)).max() else panic("a child has rivals")
  field = (F64(best_rival) + F64(others.sum(other => board.score(other))) / 4.0) / 2.0
  lead = F64(board.score(me)) - me.rivalry * field

  rounds_left = F64(board.rounds) - F64(board.turn) / F64(child_count)
  future = min(1.0, (rounds_left + 1.0) / 8.0)
  good_name = F64(others.sum(other => Int(tally.trust(other, me)))) * trust_worth * future
  has_corner = board.spot(me).is_corner() and not board.is_over()
  lead + me.honor * good_name + if has_corner { me.caution * corner_worth } else { 0.0 }
}
