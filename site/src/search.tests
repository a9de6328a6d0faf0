import ./helpers { deal, game_after, moves, one_swap }

test "a partner is expected to stay home as often as its own record suggests" {
  // Ada has set out, and Bo could stay at the swings.
  board = game_after(deal(:bo) + moves([:north])).board
  var tally = Tally()
  tally.record(:ada, :broke(:bo, 0))
  expect likely_moves(board, tally) == [(Spot.tree, 0.75), (:swings, 0.25)]
  tally.record(:bo, :broke(:ada, 0))
  expect likely_moves(board, tally) == [(Spot.tree, 0.4), (:swings, 0.6)]
}

test "a child is better off for its own points and its good name, and worse off for its rivals' points" {
  idle_round = moves([:tree, :swings, :sandpit, :bench])
  idle = game_after(idle_round + moves([:middle]) + idle_round + moves([:ring_south])).board
  swapped = game_after(one_swap()).board
  expect worth(swapped, Tally(), :ada) > worth(idle, Tally(), :ada)
  expect worth(swapped, Tally(), :dev) < worth(idle, Tally(), :dev)

  var marked = Tally()
  marked.record(:ada, :broke(:bo, 0))
  expect worth(idle, marked, :ada) < worth(idle, Tally(), :ada)
}

// Two rounds in which the four sit still. The child in the middle ends on the ring either way, but
// has earned two points more if it waited first.
fn after_two_rounds(in_middle: Child, has_waited: Bool) -> Board {
  var board = Board(in_middle, 15, 3)
  for lookout in [if has_waited { Spot.middle } else { Spot.ring_south }, :ring_south] {
    for child in Child.all {
      _ = board.move(if child == in_middle { lookout } else { board.spot(child) })
    }
  }

  board
}

test "however a swap may turn out, the search counts a child's points for it, and a rival's against it" {
  richer = Child.all[each(1..5)]
  partner = Child.ada.others().filter(child => child != richer)[each(0..3)]
  var before = after_two_rounds(richer, false), after = after_two_rounds(richer, true)
  before.agree(partner)
  after.agree(partner)
  for me in Child.all {
    gain = value_of_turn(after, Tally(), me) - value_of_turn(before, Tally(), me)
    expect if me == richer { (gain - 2.0).abs() < 0.000001 } else { gain < 0.0 }
  }
}
