import ./helpers { play, start }

fn Board.scores(self) -> List<Int> { Child.all.map(child => @score(child)) }

// Ada and Bo have changed places for ten points each, and it's Ada's turn again.
fn after_a_swap() -> Board {
  var board = start()
  board.agree(:bo)
  play(edit board, [:north, :tree, :sandpit, :bench, :ring_south])
  play(edit board, [:swings, :tree, :sandpit, :bench, :ring_south])
  board
}

test "a swap pays nothing until the second runner arrives" {
  var board = start()
  board.agree(:bo)
  expect board.move(:north).deed == :running(:bo)
  expect board.move(:tree).deed == :running(:ada)
  play(edit board, [:sandpit, :bench, :ring_south])
  expect board.scores() == [0, 0, 0, 0, 10]
  expect board.move(:swings).deed == :swapped(:bo, 10)
  expect board.scores() == [10, 10, 0, 0, 10]
}

test "a swap across the yard pays more, and the first to arrive may wait there" {
  var board = start()
  board.agree(:cleo)
  play(edit board, [:east, :swings, :south, :bench, :ring_south])
  play(edit board, [:sandpit, :swings, :west, :bench, :ring_south])
  expect board.move(:sandpit).deed == :running(:cleo)
  play(edit board, [:swings, :tree])
  expect board.scores() == [15, 0, 15, 0, 10]
}

test "a partner's corner can't be entered until the partner has left" {
  var board = start()
  board.agree(:bo)
  expect not board.can_move(:swings)
}

test "only a promise lets a child leave a corner, and the die limits how far" {
  var board = Board(:effie, 12, 1)
  expect board.moves() == [:tree]
  board.agree(:bo)
  expect board.moves() == [:tree, :north, :west]
}

test "staying home while your partner runs takes five of their points" {
  var board = after_a_swap()
  board.agree(:bo)
  play(edit board, [:north])
  expect board.move(:tree).deed == :broke(:ada, 5)
  expect board.scores() == [5, 15, 0, 0, 10]
  expect board.promise(:ada) is none
}

test "so does doubling back" {
  var board = after_a_swap()
  board.agree(:bo)
  play(edit board, [:north, :north, :sandpit, :bench, :ring_south])
  expect board.move(:swings).deed == :broke(:bo, 5)
}

test "a broken promise takes nothing from a partner who is safe, or who has nothing" {
  var safe = after_a_swap()
  safe.agree(:bo)
  expect safe.move(:swings).deed == :broke(:bo, 0)

  var poor = start()
  poor.agree(:bo)
  play(edit poor, [:north])
  expect poor.move(:swings).deed == :broke(:ada, 0)
}

test "a promise is no excuse to raid another swap's corner" {
  var board = start()
  board.agree(:dev)
  play(edit board, [:west])
  board.agree(:cleo)
  expect board.is_free_corner(:tree) and not board.can_move(:tree)
}

test "running the wrong way breaks a promise" {
  var board = start()
  board.agree(:bo)
  expect board.move(:west).deed == :broke(:bo, 0)
}

test "leaving first exposes your corner, and losing it ends the swap" {
  var board = Board(:bo, 12, 3)
  play(edit board, [:tree, :ring_north, :swings, :sandpit, :bench])
  board.agree(:cleo)
  play(edit board, [:north])
  expect board.move(:tree) == Outcome { deed: :unbound, foiled: (:cleo, :ada), has_waited: false }
  expect board.move(:swings).deed == :unbound
  play(edit board, [:sandpit, :bench])

  // Ada is left out, and may not stay to guard the corners.
  expect board.moves() == [
    :lane_north, :lane_east, :lane_south, :lane_west, :ring_north, :ring_east, :ring_west, :middle,
  ]
}

test "waiting in the middle pays, unless you break a promise to go there" {
  var board = start()
  play(edit board, [:tree, :swings, :sandpit, :bench, :middle])
  expect board.scores() == [0, 0, 0, 0, 12]
  board.agree(:bo)
  play(edit board, [:north, :tree, :sandpit, :bench, :middle, :middle])
  expect board.scores() == [0, 0, 0, 0, 14]
}

test "the last round has no offers, and the bell pays for each corner" {
  var board = start(rounds: 1)
  expect not board.can_agree(:bo)
  play(edit board, [:tree, :swings, :sandpit, :bench, :ring_north])
  expect board.is_over() and board.moves().is_empty()
  expect board.scores() == [5, 5, 5, 5, 10]
}

test "an unfinished swap is worth nothing at the bell, even to the runner who has arrived" {
  var board = start(rounds: 2)
  board.agree(:cleo)
  play(edit board, [:north, :swings, :tree, :bench, :ring_south])
  play(edit board, [:east, :swings, :tree, :bench, :ring_south])
  expect board.is_over() and board.promise(:cleo)?.goal == board.spot(:cleo)
  expect board.scores() == [0, 5, 5, 5, 10]
}

// Effie is on the top of the ring, and has sold a truce to Ada's swap. It's round 2.
fn with_a_truce(partner: Child, price: Price = 3, rounds: Rounds = 12) -> Board {
  var board = start(rounds: rounds)
  play(edit board, [:tree, :swings, :sandpit, :bench, :ring_north])
  board.agree(partner)
  board.with_truce(:effie, price)
}

test "each runner pays for a truce once, when the swap is completed, and the middle pays as well" {
  price = prices[each(0..3)]
  var board = with_a_truce(:cleo, price: price)
  play(edit board, [:east, :swings, :tree, :bench, :middle])
  expect board.scores() == [0, 0, 0, 0, 12]
  expect board.move(:sandpit).truce_end?.fate == :paid and board.truce is none
  play(edit board, [:swings, :tree, :bench, :ring_north, :sandpit])
  expect board.scores() == [15 - price, 0, 15 - price, 0, 12 + 2 * price]
}

test "a seller who takes either corner breaks the truce and spoils the swap, for no points" {
  var board = with_a_truce(:bo)
  play(edit board, [:north, :north, :sandpit, :bench])
  outcome = board.move(each(Spot.tree, Spot.swings))
  expect outcome.truce_end?.fate == :broken and outcome.foiled is not none
  expect board.truce is none and board.promise(:ada) is none and board.scores() == [0, 0, 0, 0, 10]
}

test "another swap's trick or completion leaves a truce standing, and pays its seller nothing" {
  var board = with_a_truce(:cleo)
  play(edit board, [:north])
  board.agree(:dev)
  play(edit board, [:west, :east, each(Spot.swings, Spot.bench), :ring_north, :east, :south])
  expect board.truce is not none and board.score(:effie) == 10
}

test "a seller who enters another corner leaves the truce, and the runners pay nothing" {
  var board = with_a_truce(:cleo)
  play(edit board, [:east])
  board.agree(:dev)
  play(edit board, [:west, :tree, :south])
  expect board.move(:swings).truce_end?.fate == :left
  expect board.move(:sandpit).truce_end is none and board.scores() == [15, 0, 15, 0, 10]
}

test "a truce lapses when either runner breaks the swap" {
  var asker_stays = with_a_truce(:bo)
  expect asker_stays.move(:tree).truce_end?.fate == :lapsed and asker_stays.truce is none

  var partner_stays = with_a_truce(:bo)
  play(edit partner_stays, [:north])
  expect partner_stays.move(:swings).truce_end?.fate == :lapsed
  play(edit partner_stays, [:sandpit, :bench])
  expect partner_stays.move(:tree).truce_end is none and partner_stays.scores() == [0, 0, 0, 0, 10]
}

test "a truce lapses when another child spoils the swap" {
  var board = start()
  play(edit board, [:tree, :swings])
  board.agree(:dev)
  play(edit board, [:ring_east, :bench, :middle])
  board.agree(:bo)
  board = board.with_truce(:effie, 5)
  play(edit board, [:north, :north])
  expect board.move(:swings).truce_end?.fate == :lapsed and board.scores() == [0, 0, 0, 0, 12]
}

test "a truce lapses at the bell" {
  var board = with_a_truce(:cleo, rounds: 3)
  play(edit board, [:north, :swings, :tree, :bench, :ring_north, :east, :swings, :tree, :bench])
  expect board.move(:ring_north).truce_end?.fate == :lapsed and board.truce is none
  expect board.scores() == [0, 5, 5, 5, 10]
}

test "a swap that the very last move completes still pays for its truce" {
  var board = Board(:ada, 2, 3)
  play(edit board, [:middle, :tree, :swings, :sandpit])
  board.agree(:dev)
  board = board.with_truce(:ada, 5)
  play(edit board, [:south, :middle, :tree, :swings, :bench])
  expect board.move(:sandpit).truce_end?.fate == :paid and board.scores() == [24, 5, 5, 10, 10]
}

// Every way in which the other three could stand and be bound, in the first round, when `asker` is
// at `home` and is about to ask `partner` at `goal`.
pub fn boards_for_offer(
  asker: Child,
  home: Spot,
  partner: Child,
  goal: Spot,
  rounds: Rounds,
) -> List<Board> {
  others = asker.others().filter(child => child != partner)
  open = Spot.all.filter(spot => spot != home and spot != goal)
  corners = open.filter(spot => spot.is_corner())
  var boards = List<Board>(), spots = [home; child_count]
  spots[Int(partner)] = goal
  for places in open.flat_map(a => open.flat_map(b => open.map(c => [a, b, c]))) {
    if corners.any(corner => places.count(spot => spot == corner) > 1) { continue }
    for i, child in others { spots[Int(child)] = places[i] }

    unbound = Board { spots, earned: [0; child_count], turn: Int(asker), rounds, roll: 1 }
    boards.push(unbound)
    for first in others {
      for second in others.filter(child => child != first) {
        if unbound.with_swap(first, corners[0], second, corners[1]) is some(bound) {
          boards.push(bound)
          seller = others.first_where(child => child != first and child != second)
            else panic("there are three")
          boards.push(Board {
            ..bound,
            truce: Truce { seller, asker: first, partner: second, price: 1 },
          })
        }
      }
    }
  }

  boards
}

// The same board with a swap under way, or none if its runners couldn't be where they are.
fn Board.with_swap(self, first: Child, home: Spot, second: Child, goal: Spot) -> Board? {
  var promises = @promises
  promises[Int(first)] = Promise { partner: second, home, goal }
  promises[Int(second)] = Promise { partner: first, home: goal, goal: home }
  for child in Child.all {
    spot = @spot(child)
    promise = promises[Int(child)] else {
      if spot == home or spot == goal { return none }
      continue
    }

    if spot == promise.home { continue }
    if spot.is_corner() and spot != promise.goal { return none }
    if distance(spot, promise.goal) >= distance(home, goal) { return none }
    moves_sooner = (Int(child) - @turn).floor_mod(5) < (Int(promise.partner) - @turn).floor_mod(5)
    if @spot(promise.partner) == promise.goal and moves_sooner { return none }
  }

  if @spot(first) == goal and @spot(second) == home { return none }
  Board { ..self, promises }
}
