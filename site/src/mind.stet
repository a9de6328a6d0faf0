// How a computer child decides what to do.
import ./board { Board }
import ./chance { certain, swap_chance }
import ./children { Child }
import ./forecast
import ./game { Action, Game, Reason }
import ./search
import ./tally { Tally }
import ./yard { Spot, distance }

// A swap has to be worth this many points more than doing without it.
const least_gain = 0.05

// The points that it's worth to wait near a corner, for each child who'd swap with its holder.
const ambush_per_friendship = 0.5

// What the child whom everyone is waiting for would do.
pub fn decide(game: Game) -> Action {
  require not game.board.is_over()
  claim game.allows(result)

  // A panic here would stop a match for good, since a reload comes back to the same position. The
  // tally is let off because nothing here says that its counts are too small to overflow.
  claim terminates
  claim never panics except ["deep recursion", Tally.record, Tally.trust]

  // No swap is offered or accepted without trust.
  claim if result is :ask(partner) { game.tally.trusts(game.actor(), partner) }
  claim if result == :accept { game.tally.trusts(game.actor(), game.board.mover()) }

  if game.truce_offer() is not none { return :refuse(:no_gain) }
  if game.bargain is not none { return :pass }
  if game.asked is some(me) {
    return if objection(game.board, game.tally, me) is some(reason) {
      :refuse(reason)
    } else {
      :accept
    }
  }

  if best_offer(game) is some(partner) {
    :ask(partner)
  } else {
    :move(best_move(game.board, game.tally).0)
  }
}

// Why `me` would turn down the mover's offer, or none if it would accept.
pub fn objection(board: Board, tally: Tally, me: Child) -> Reason? {
  proved require board.can_agree(me)
  claim (result == :distrust) == not tally.trusts(me, board.mover())

  if not tally.trusts(me, board.mover()) { return :distrust }
  gain = search.value_of_turn(agreed(board, me), tally, me) - search.value_of_turn(board, tally, me)
  if gain >= least_gain { return none }
  if swap_chance(board, me) * 2 < certain { :danger } else { :no_gain }
}

fn agreed(take board: Board, partner: Child) -> Board {
  proved require board.can_agree(partner)

  board.agree(partner)
  board
}

// The best partner who's left to ask. A child doesn't ask anyone whom it wouldn't say yes to.
fn best_offer(game: Game) -> Child? {
  (board, tally, me) = (game.board, game.tally, game.board.mover())
  partners = me.others().filter(other => game.allows(:ask(other)) and tally.trusts(me, other))
  offers = partners.map(partner => (partner, best_move(agreed(board, partner), tally).1))
  (partner, value) = try offers.max_by(offer => offer.1)
  if value >= best_move(board, tally).1 + least_gain { partner } else { none }
}

// The mover's best move and its value. The honest move is tried first, so that it wins a tie.
fn best_move(board: Board, tally: Tally) -> (Spot, F64) {
  proved require not board.is_over()
  claim board.can_move(result.0)

  honest = forecast.honest_move(board)
  var best = (honest, value_of(board, tally, honest))
  for to in board.moves() {
    if to == honest { continue }
    value = value_of(board, tally, to)
    if value > best.1 + least_gain { best = (to, value) }
  }

  best
}

fn value_of(board: Board, tally: Tally, to: Spot) -> F64 {
  proved require board.can_move(to)

  ambush = if board.must_retreat() { ambush_worth(board, tally, to) } else { 0.0 }
  search.value_of_move(board, tally, board.mover(), to) + ambush
}

// The search doesn't foresee offers, so this stands in for them: a place to wait is good if it's
// near the corners of children who are likely to find a partner.
fn ambush_worth(board: Board, tally: Tally, spot: Spot) -> F64 {
  if board.round() + 1 >= board.rounds { return 0.0 }
  holders = board.mover().others()
  near = holders.filter(holder => distance(spot, board.spot(holder)) <= 3)
  friendships =
    near.sum(a => holders.count(b => a != b and tally.trusts(a, b) and tally.trusts(b, a)))
  F64(friendships) * ambush_per_friendship * board.mover().caution
}
