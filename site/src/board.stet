// Where everyone stands, what they've promised and what they've scored. Only this file can change a
// Board, so the claims here hold for every board in the program.
import ./children { Child, Pair, child_count }
import ./rulebook
import ./yard { Spot, distance }

pub const near_swap_points = 10
pub const far_swap_points = 15
pub const trick_points = 5
pub const waiting_points = 2
pub const bell_points = 5

// In matches between computer children, this made up about half of what starting in the middle
// cost.
pub const head_start_points = 10

pub type Roll = Int where 1 <= it <= 3
pub type Rounds = Int where 1 <= it <= 99
pub type Price = Int where it == 1 or it == 3 or it == 5

pub const prices: [Price; 3] = [1, 3, 5]

// One child's half of an agreed swap: to run from the corner `home` to the partner's, `goal`.
pub data Promise { partner: Child, home: Spot, goal: Spot }

// The seller's promise to keep out of a swap's two corners, for `price` points from each runner.
pub data Truce { seller: Child, asker: Child, partner: Child, price: Price } where asker != partner

pub type Fate = paid | broken | left | lapsed
pub data TruceEnd { truce: Truce, fate: Fate }

// What a move does to the mover's own promise.
pub type Deed =
  | unbound
  | running(partner: Child)
  | swapped(partner: Child, points: Int)
  | broke(partner: Child, taken: Int)

// `foiled` is the pair whose swap ended because the mover took one of its corners.
pub data Outcome {
  deed: Deed,
  foiled: (Child, Child)?,
  has_waited: Bool,
  truce_end: TruceEnd? = none,
}

// What each runner pays for a truce, out of the swap that this move completes.
pub fn Outcome.price_paid(self) -> Int {
  if @truce_end is some(TruceEnd { truce, fate: :paid }) { truce.price } else { 0 }
}

pub type Board {
  spots: [Spot; child_count],
  promises: [Promise?; child_count] = [none; child_count],
  // There's never a second, since a swap beside this one leaves nobody over to sell it.
  pub readonly truce: Truce? = none,
  earned: [Int; child_count],
  pub readonly turn: Size = 0,
  pub readonly rounds: Rounds,
  // The die that the mover has just thrown. Later throws aren't known to the board.
  pub roll: Roll,
}
  // A corner never holds two children.
  claim every a: Child {
    every b: Child {
      a == b or @spots[Int(a)] != @spots[Int(b)] or @spots[Int(a)].zone != :corner
    }
  }
  // Every promise has its mirror image in another child's.
  claim every child: Child {
    if @promises[Int(child)] is some(promise) {
      promise.partner != child
        and promise.goal.zone == :corner
        and promise.goal != promise.home
        and @promises[Int(promise.partner)]
          == Promise { partner: child, home: promise.goal, goal: promise.home }
    }
  }
  // A swap's corners are its own: no other child stands in one, or has promised to run to one.
  claim every child: Child {
    every other: Child {
      if @promises[Int(child)] is some(promise) and other != child and other != promise.partner {
        @spots[Int(other)] != promise.goal and @promises[Int(other)]?.goal != promise.goal
      }
    }
  }
  // A runner who has set out is nearer to the goal, and the partner leaves it before that runner's
  // next turn. That's why a promise can always be kept.
  claim every child: Child {
    if @promises[Int(child)] is some(Promise { partner, home, goal })
        and @spots[Int(child)] != home {
      distance(@spots[Int(child)], goal) < distance(home, goal)
        and (@spots[Int(partner)] != goal
          or turns_until(partner, @turn) < turns_until(child, @turn))
    }
  }
  // A truce stands only while its swap is under way and its seller is left out, and until the bell.
  claim if @truce is some(truce) {
    @promises[Int(truce.asker)]?.partner == truce.partner
      and @promises[Int(truce.seller)] is none
      and @spots[Int(truce.seller)].zone != :corner
      and @turn < @rounds * child_count
  }
  // Nobody is ever in debt, or has more than a far swap on every turn would have paid.
  claim every child: Child {
    0 <= @earned[Int(child)] <= head_start_points + @turn * far_swap_points
  }
  claim @turn <= @rounds * child_count

spec fn turns_until(child: Child, turn: Int) -> Int { (Int(child) - turn).floor_mod(child_count) }

// The other four take the corners in turn order, clockwise from the tree.
pub fn Board.new(in_middle: Child, rounds: Rounds, roll: Roll) -> Board {
  claim result.spot(in_middle) == :middle
  claim every child: Child { child == in_middle or result.spot(child).is_corner() }
  claim every child: Child {
    result.score(child) == if child == in_middle { head_start_points } else { 0 }
  }

  claim result.truce is none and every child: Child { result.promise(child) is none }
  claim result.turn == 0 and result.rounds == rounds and result.roll == roll

  var spots = [Spot.middle; child_count]
  for seat in 0..child_count {
    if seat < Int(in_middle) { spots[seat] = yard.corners[seat] }
    if seat > Int(in_middle) { spots[seat] = yard.corners[seat - 1] }
  }

  var earned = [0; child_count]
  earned[Int(in_middle)] = head_start_points
  Board { spots, earned, rounds, roll }
}

pub fn Board.spot(self, child: Child) -> Spot { @spots[Int(child)] }
pub fn Board.promise(self, child: Child) -> Promise? { @promises[Int(child)] }
pub fn Board.mover(self) -> Child { Child.all[@turn % child_count] }
pub fn Board.is_over(self) -> Bool { @turn >= @rounds * child_count }
pub fn Board.round(self) -> Int { min(@turn / child_count + 1, @rounds) }

pub fn Board.with_roll(take self, roll: Roll) -> Board {
  @roll = roll
  self
}

// The round that's under way is never made the last, so that everyone has notice.
pub fn Board.can_end_after(self, last: Int) -> Bool {
  claim result == rulebook.may_end_after(self, last)

  @round() < last < @rounds
}

pub fn Board.ending_after(take self, last: Rounds) -> Board {
  proved require @can_end_after(last)
  claim rulebook.follows_shortening(old self, last, result)
  claim identical(result, Board { ..old self, rounds: last })

  @rounds = last
  self
}

pub fn Board.score(self, child: Child) -> Int {
  claim never panics

  @earned[Int(child)] + if @is_over() and @spot(child).is_corner() { bell_points } else { 0 }
}

pub fn Board.is_free_corner(self, spot: Spot) -> Bool { spot.is_corner() and not @spots.has(spot) }

pub fn swap_points(from: Spot, to: Spot) -> Int {
  if from.x == to.x or from.y == to.y { near_swap_points } else { far_swap_points }
}

// The runners of each swap that's under way, once.
pub fn Board.swaps(self) -> List<Pair> {
  claim every pair: Pair {
    result.has(pair) == (@promise(pair.first)?.partner == pair.second)
  }

  Child.all.filter_map(first => {
    second = try @promise(first)?.partner
    if Int(first) < Int(second) { Pair { first, second } } else { none }
  })
}

pub fn Board.is_sitting(self, child: Child) -> Bool {
  @spot(child).is_corner() and @promise(child) is none
}

// Whoever asks needs a second turn in which to arrive, so the last round is too late.
pub fn Board.can_agree(self, partner: Child) -> Bool {
  claim result == rulebook.may_offer(self, partner)

  @round() < @rounds and partner != @mover() and @is_sitting(@mover()) and @is_sitting(partner)
}

// The mover and `partner` each promise to run to the other's corner.
// allow(slow-guard): The check looks at only five children.
pub fn Board.agree(edit self, partner: Child) {
  require @can_agree(partner)
  claim rulebook.follows_agreement(old self, partner, self)
  claim identical(self, Board { ..old self, promises: @promises })

  mover = @mover()
  (here, there) = (@spot(mover), @spot(partner))
  @promises[Int(mover)] = Promise { partner, home: here, goal: there }
  @promises[Int(partner)] = Promise { partner: mover, home: there, goal: here }
}

// The board as it would be if `partner` accepted the mover's offer.
pub fn Board.with_agreement(take self, partner: Child) -> Board {
  proved require @can_agree(partner)

  @agree(partner)
  self
}

// Whether this child could sell a truce to the mover's swap. The game says when one may be offered.
pub fn Board.can_sell(self, seller: Child) -> Bool {
  not @is_over()
    and @truce is none
    and @promise(@mover()) is not none
    and @promise(seller) is none
    and not @spot(seller).is_corner()
}

// The truce that `seller` would be offering at this price.
pub fn Board.truce_from(self, seller: Child, price: Price) -> Truce {
  proved require @can_sell(seller)

  partner = @promise(@mover())?.partner else panic("a truce is sold to a swap")
  Truce { seller, asker: @mover(), partner, price }
}

pub fn Board.with_truce(take self, seller: Child, price: Price) -> Board {
  proved require @can_sell(seller)
  claim rulebook.follows_sale(old self, seller, price, result)
  claim identical(result, Board { ..old self, truce: result.truce })

  @truce = @truce_from(seller, price)
  self
}

pub fn Board.is_seller(self, child: Child) -> Bool { @truce?.seller == child }

// Whether the mover has sold a truce, and this is one of its two corners.
pub fn Board.breaks_truce(self, to: Spot) -> Bool {
  claim result == rulebook.breaks_truce(self, to)

  truce = @truce else return false
  truce.seller == @mover()
    and (@promise(truce.asker)?.goal == to or @promise(truce.partner)?.goal == to)
}

// Nobody may guard a corner: with none free, the child who's left out has to head for the ring.
pub fn Board.must_retreat(self) -> Bool {
  not @spot(@mover()).is_corner() and not yard.corners.any(corner => @is_free_corner(corner))
}

// Staying put counts as a move, to the spot that the mover is on. Only a promise lets a child leave
// a corner, and it opens just that swap's two corners, or else the neighbors could spoil every
// swap.
pub fn Board.can_move(self, to: Spot) -> Bool {
  claim result == rulebook.is_legal(self, to)

  from = @spot(@mover())
  if @is_over() or distance(from, to) > @roll { return false }
  if @is_sitting(@mover()) { return to == from }
  if to.is_corner() {
    is_open = if @promise(@mover()) is some(promise) {
      to == promise.goal or to == promise.home
    } else {
      true
    }

    return to == from or (is_open and @is_free_corner(to))
  }

  to.is_in_ring() or distance(to, :middle) < distance(from, :middle) or not @must_retreat()
}

pub fn Board.moves(self) -> List<Spot> {
  claim every to: Spot { result.has(to) == @can_move(to) }

  Spot.all.filter(to => @can_move(to))
}

// What would come of a move. The page shows this before the move is made.
pub fn Board.outcome(self, to: Spot) -> Outcome {
  claim (result.deed == :unbound) == (@promise(@mover()) is none)
  claim (result.deed is :swapped(_, _)) == rulebook.completes_swap(self, to)
  claim (result.deed is :broke(_, _)) == rulebook.breaks_promise(self, to)
  claim if result.deed is :running(partner) | :swapped(partner, _) | :broke(partner, _) {
    rulebook.is_partner(self, partner)
  }

  claim every child: Child {
    (result.foiled is some((a, b)) and (child == a or child == b))
      == rulebook.spoils_swap(self, to, child)
  }

  claim result.has_waited == rulebook.is_waiting(self, to)
  claim if result.deed is :swapped(_, points) { points == rulebook.swap_pay(self, to) }
  claim if not @is_over() and result.deed is :broke(_, taken) { taken == rulebook.loot(self, to) }
  claim if result.truce_end is some(end) { end.truce == @truce }
  claim result.truce_end?.fate == rulebook.truce_fate(self, to)

  (deed, foiled) = (@deed(to), @foiled_by(to))
  Outcome {
    deed,
    foiled,
    has_waited: to == :middle and @promise(@mover()) is none,
    truce_end: @truce_end(to, deed, foiled),
  }
}

fn Board.truce_end(self, to: Spot, deed: Deed, foiled: (Child, Child)?) -> TruceEnd? {
  truce = try @truce
  is_runner = @mover() == truce.asker or @mover() == truce.partner
  is_spoiled = foiled is some((a, b)) and (a == truce.asker or b == truce.asker)
  is_last_move = @turn + 1 == @rounds * child_count
  fate: Fate = if is_runner and deed is :swapped(_, _) {
    :paid
  } else if @mover() == truce.seller and to.is_corner() {
    if is_spoiled { :broken } else { :left }
  } else if (is_runner and deed is :broke(_, _)) or is_spoiled or is_last_move {
    :lapsed
  } else {
    return none
  }

  TruceEnd { truce, fate }
}

fn Board.deed(self, to: Spot) -> Deed {
  Promise { partner, home, goal } = @promise(@mover()) else return :unbound
  if to == goal and @spot(partner) == home { return :swapped(partner, swap_points(home, goal)) }
  if to == goal or distance(to, goal) < distance(@spot(@mover()), goal) { return :running(partner) }

  is_trick = to.is_corner() and not @spot(partner).is_corner()
  :broke(partner, if is_trick { min(trick_points, @earned[Int(partner)]) } else { 0 })
}

fn Board.foiled_by(self, to: Spot) -> (Child, Child)? {
  for child in Child.all {
    promise = @promise(child) else continue
    if promise.goal == to and child != @mover() and promise.partner != @mover() {
      return (child, promise.partner)
    }
  }

  none
}

// Moves the mover, and passes the turn on.
// allow(slow-guard): The check looks at only five children.
pub fn Board.move(edit self, to: Spot) -> Outcome {
  require @can_move(to)
  spec runner = old @mover()
  claim result == old @outcome(to)
  claim rulebook.follows_move(old self, to, self)

  // A swap is completed just when each of the pair stands in the corner that the other came from.
  claim (result.deed is :swapped(_, _))
    == ((old self).promise(runner) is some(promise)
      and @spot(runner) == promise.goal
      and @spot(promise.partner) == promise.home)

  // A swap pays both of them alike, before any truce is paid for, and can't be paid again.
  claim if result.deed is :swapped(partner, points) {
    points > 0 and @promise(runner) is none and @promise(partner) is none and every child: Child {
      @earned[Int(child)] - rulebook.truce_pay(old self, to, child)
        == (old @earned)[Int(child)] + if child == runner or child == partner { points } else { 0 }
    }
  }

  // No other move makes any points, but for those for waiting in the middle.
  claim if result.deed is not :swapped(_, _) {
    @earned.sum() == old @earned.sum() + if result.has_waited { waiting_points } else { 0 }
  }

  // Nobody loses points except to a partner who breaks a promise to them.
  claim every child: Child {
    if @earned[Int(child)] < (old @earned)[Int(child)] {
      result.deed is :broke(_, _) and (old self).promise(child)?.partner == runner
    }
  }

  mover = @mover()
  outcome = @outcome(to)
  if outcome.foiled is some((child, _)) { release(edit @promises, child) }
  match outcome.deed {
    :unbound | :running(_) => {}
    :swapped(partner, points) => {
      release(edit @promises, mover)
      @earned[Int(mover)] += points
      @earned[Int(partner)] += points
    }
    :broke(partner, taken) => {
      release(edit @promises, mover)
      @earned[Int(mover)] += taken
      @earned[Int(partner)] -= taken
    }
  }

  if outcome.truce_end is some(TruceEnd { truce, fate }) {
    @truce = none
    if fate == :paid {
      @earned[Int(truce.asker)] -= truce.price
      @earned[Int(truce.partner)] -= truce.price
      @earned[Int(truce.seller)] += 2 * truce.price
    }
  }

  if outcome.has_waited { @earned[Int(mover)] += waiting_points }
  @spots[Int(mover)] = to
  @turn += 1
  outcome
}

// Ends a child's promise, and the partner's with it.
fn release(edit promises: [Promise?; child_count], child: Child) {
  claim every other: Child {
    is_released = other == child or other == (old promises)[Int(child)]?.partner
    promises[Int(other)] == if is_released { none } else { (old promises)[Int(other)] }
  }

  partner = promises[Int(child)]?.partner else return
  promises[Int(child)] = none
  promises[Int(partner)] = none
}
