// How a computer child decides what to do.
import ./board { Board, Price, prices }
import ./chance { agreed_chance, certain, swap_chance }
import ./children { Child }
import ./forecast
import ./game { Action, Game, Reason }
import ./rulebook
import ./search
import ./tally { Tally }
import ./yard { Spot, distance }

// A swap or a truce has to be worth this many points more than doing without it.
const least_gain = 0.05

// The points that it's worth to wait near a corner, for each child who'd swap with its holder.
const ambush_per_friendship = 0.5

// What the child whom everyone is waiting for would do.
pub fn decide(game: Game) -> Action {
  require not game.board.is_over()
  claim game.allows(result)

  // A panic here would stop a match for good, since a reload comes back to the same position. The
  // tally is let off because nothing here says that its counts are too small to overflow.
  claim terminates
  claim never panics except ["deep recursion", Tally.record_deed, Tally.record_truce, Tally.trust]

  // No swap is offered or accepted without trust.
  claim if result is :ask(partner) { game.tally.trusts(game.actor(), partner) }
  claim if result == :accept and game.awaited is :swap_answer(_) {
    game.tally.trusts(game.actor(), game.board.mover())
  }

  // Nor is a truce, and none is bought for a swap that's sure without it.
  claim if result is :offer_truce(_) {
    every runner: Child {
      if runner == game.board.mover() or rulebook.is_partner(game.board, runner) {
        game.tally.trusts(game.actor(), runner)
      }
    }
  }

  claim if result == :accept and game.awaited is :truce_answer(truce, _) {
    game.tally.trusts(game.actor(), truce.seller)
      and not rulebook.is_sure(game.board, game.board.mover())
  }

  // A computer child always says why it refuses.
  claim result != :refuse(:unsaid)

  match game.awaited {
    :mover => if best_offer(game) is some(partner) {
      :ask(partner)
    } else {
      :move(best_move(game.board, game.tally).0)
    }
    :swap_answer(me) => answer(objection(game.board, game.tally, me))
    :seller(me) => {
      price = best_price(game.board, game.tally, me) else return :pass
      :offer_truce(price)
    }
    :truce_answer(truce, me) =>
      answer(truce_objection(game.board, game.tally, me, truce.seller, truce.price))
  }
}

fn answer(refusal: Reason?) -> Action {
  if refusal is some(reason) { :refuse(reason) } else { :accept }
}

// Why `me` would turn down the mover's offer, or none if it would accept.
pub fn objection(board: Board, tally: Tally, me: Child) -> Reason? {
  proved require board.can_agree(me)
  claim (result == :distrust) == not tally.trusts(me, board.mover())

  if not tally.trusts(me, board.mover()) { return :distrust }
  gain = search.value_of_turn(board.with_agreement(me), tally, me)
    - search.value_of_turn(board, tally, me)
  if gain >= least_gain { return none }
  if swap_chance(board, me) * 2 < certain { :danger } else { :no_gain }
}

// Why the runner `me` would turn down this truce, or none if it would accept.
fn truce_objection(board: Board, tally: Tally, me: Child, seller: Child, price: Price) -> Reason? {
  proved require board.can_sell(seller)

  if not tally.trusts(me, seller) { return :distrust }
  if agreed_chance(board, board.mover()) == certain { return :needless }
  if is_worthwhile(board, tally, me, seller, price) { return none }
  if is_worthwhile(board, tally, me, seller, prices[0]) { :too_dear } else { :no_gain }
}

// The highest price that's good for `me`, and that it expects both runners to pay. It expects the
// same of a person as of a computer child in their place.
fn best_price(board: Board, tally: Tally, me: Child) -> Price? {
  proved require board.can_sell(me)

  // The asker comes last, since the asker's prospects take the most searching.
  runners = [try board.promise(board.mover())?.partner, board.mover()]
  if not runners.all(runner => tally.trusts(me, runner) and tally.trusts(runner, me)) {
    return none
  }

  price = try prices.last_where(
    price => [me, runners[0], runners[1]].all(
      child => is_worthwhile(board, tally, child, me, price)
    )
  )

  // The odds take the longest to work out, so they're left until they matter.
  if agreed_chance(board, board.mover()) == certain { none } else { price }
}

// Whether `me`, as its seller or as a runner, would be better off with this truce than with none.
fn is_worthwhile(board: Board, tally: Tally, me: Child, seller: Child, price: Price) -> Bool {
  proved require board.can_sell(seller)

  prospects(board.with_truce(seller, price), tally, me) >= prospects(board, tally, me) + least_gain
}

// How well off `me` can expect to be, once the mover has thrown.
fn prospects(board: Board, tally: Tally, me: Child) -> F64 {
  proved require not board.is_over()

  if me == board.mover() {
    best_move(board, tally).1
  } else {
    search.value_of_turn(board, tally, me)
  }
}

// The best partner who's left to ask. A child doesn't ask anyone whom it wouldn't say yes to.
fn best_offer(game: Game) -> Child? {
  (board, tally, me) = (game.board, game.tally, game.board.mover())
  partners = me.others().filter(other => game.can_ask(other) and tally.trusts(me, other))
  offers = partners.map(partner => (partner, best_move(board.with_agreement(partner), tally).1))
  (partner, value) = try offers.max_by(offer => offer.1)
  if value >= best_move(board, tally).1 + least_gain { partner } else { none }
}

// The mover's best move and its value. The honest move is tried first, so that it wins a tie.
fn best_move(board: Board, tally: Tally) -> (Spot, F64) {
  proved require not board.is_over()
  claim board.can_move(result.0)

  honest = forecast.honest_move(board)
  var best = (honest, value_of(board, tally, honest))
  for to in board.moves() {
    if to == honest { continue }
    value = value_of(board, tally, to)
    if value > best.1 + least_gain { best = (to, value) }
  }

  best
}

fn value_of(board: Board, tally: Tally, to: Spot) -> F64 {
  proved require board.can_move(to)

  ambush = if board.must_retreat() { ambush_worth(board, tally, to) } else { 0.0 }
  search.value_of_move(board, tally, board.mover(), to) + ambush
}

// The search doesn't foresee offers, so this stands in for them: a place to wait is good if it's
// near the corners of children who are likely to find a partner.
fn ambush_worth(board: Board, tally: Tally, spot: Spot) -> F64 {
  if board.round() + 1 >= board.rounds { return 0.0 }
  holders = board.mover().others()
  near = holders.filter(holder => distance(spot, board.spot(holder)) <= 3)
  friendships =
    near.sum(a => holders.count(b => a != b and tally.trusts(a, b) and tally.trusts(b, a)))
  F64(friendships) * ambush_per_friendship * board.mover().caution
}
