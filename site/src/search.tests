import ./helpers { deal, game_after, moves, one_swap }

test "a partner is expected to stay home as often as its own record suggests" {
  // Ada has set out, and Bo could stay at the swings.
  board = game_after(deal(:bo) + moves([:north])).board
  var tally = Tally()
  tally.record(:ada, :broke(:bo, 0))
  expect likely_moves(board, tally) == [(Spot.tree, 0.75), (:swings, 0.25)]
  tally.record(:bo, :broke(:ada, 0))
  expect likely_moves(board, tally) == [(Spot.tree, 0.4), (:swings, 0.6)]
}

test "a child is better off for its own points and its good name, and worse off for its rivals' points" {
  idle_round = moves([:tree, :swings, :sandpit, :bench])
  idle = game_after(idle_round + moves([:middle]) + idle_round + moves([:ring_south])).board
  swapped = game_after(one_swap()).board
  expect worth(swapped, Tally(), :ada) > worth(idle, Tally(), :ada)
  expect worth(swapped, Tally(), :dev) < worth(idle, Tally(), :dev)

  var marked = Tally()
  marked.record(:ada, :broke(:bo, 0))
  expect worth(idle, marked, :ada) < worth(idle, Tally(), :ada)
}
