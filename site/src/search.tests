import test_tabs { css, open_tab }
import ./helpers { break_promise, deal, deal_with_truce, game_after, moves, one_swap, quiet_round }

test "a partner is expected to stay home as often as its own record suggests" {
  // Ada has set out, and Bo could stay at the swings.
  board = game_after(deal(:bo) + moves([:north])).board
  var tally = Tally()
  break_promise(edit tally, :ada, :bo)
  expect likely_moves(board, tally) == [(Spot.tree, 0.75), (:swings, 0.25)]
  break_promise(edit tally, :bo, :ada)
  expect likely_moves(board, tally) == [(Spot.tree, 0.4), (:swings, 0.6)]
}

test "a seller is expected to keep out as often as the warier runner trusts her to" {
  set_out = moves([:north, :tree, :sandpit, :bench])
  expect likely_moves(game_after(quiet_round() + deal(:bo) + set_out).board, Tally())
    == [(Spot.swings, 1.0)]

  board = game_after(quiet_round() + deal_with_truce(:bo) + set_out).board
  var tally = Tally()
  expect likely_moves(board, tally) == [(Spot.middle, 0.75), (:swings, 0.25)]
  break_promise(edit tally, :effie, each(Child.ada, Child.bo))
  expect likely_moves(board, tally) == [(Spot.middle, 0.4), (:swings, 0.6)]
}

test "a seller counts what breaking a truce would do to her name" {
  set_out = moves([:north, :tree, :sandpit, :bench])
  [bound, free] = [deal_with_truce(:bo), deal(:bo)].map(
    agreed => value_of_move(
      game_after(quiet_round() + agreed + set_out).board,
      Tally(),
      :effie,
      :swings,
    )
  ) else panic("there are two")

  // She loses 45% with each runner, and 20% with each of the others.
  expect (free - bound - 130.0 * trust_worth * Child.effie.honor).abs() < 0.000001
}

test "a child is better off for its own points and its good name, and worse off for its rivals' points" {
  idle_round = moves([:tree, :swings, :sandpit, :bench])
  idle = game_after(idle_round + moves([:middle]) + idle_round + moves([:ring_south])).board
  swapped = game_after(one_swap()).board
  expect worth(swapped, Tally(), :ada) > worth(idle, Tally(), :ada)
  expect worth(swapped, Tally(), :dev) < worth(idle, Tally(), :dev)

  var marked = Tally()
  break_promise(edit marked, :ada, :bo)
  expect worth(idle, marked, :ada) < worth(idle, Tally(), :ada)
}

// Two rounds in which the four sit still. The child in the middle ends on the ring either way, but
// has earned two points more if it waited first.
fn after_two_rounds(in_middle: Child, has_waited: Bool) -> Board {
  var board = Board(in_middle, 15, 3)
  for lookout in [if has_waited { Spot.middle } else { Spot.ring_south }, :ring_south] {
    for child in Child.all {
      _ = board.move(if child == in_middle { lookout } else { board.spot(child) })
    }
  }

  board
}

test "however a swap may turn out, the search counts a child's points for it, and a rival's against it" {
  richer = Child.all[each(1..5)]
  partner = Child.ada.others().filter(child => child != richer)[each(0..3)]
  var before = after_two_rounds(richer, false), after = after_two_rounds(richer, true)
  before.agree(partner)
  after.agree(partner)
  for me in Child.all {
    gain = value_of_turn(after, Tally(), me) - value_of_turn(before, Tally(), me)
    expect if me == richer { (gain - 2.0).abs() < 0.000001 } else { gain < 0.0 }
  }
}

// What a child would give, in points, to be spared a mark.
fn care_for_name(child: Child) -> F64 {
  board = Board(child.others()[0], 15, 3)
  var marked = Tally()
  break_promise(edit marked, child, child.others()[0])
  worth(board, Tally(), child) - worth(board, marked, child)
}

// What a child would give to be in a corner and not on the chalk.
fn care_for_corner(child: Child) -> F64 {
  var board = Board(child.others()[0], 15, 3)
  while board.mover() != child { _ = board.move(board.spot(board.mover())) }

  var stayed = copy board, left = copy board
  _ = stayed.move(board.spot(child))
  left.agree(child.others()[1])
  _ = left.move(honest_move(left))
  worth(stayed, Tally(), child) - worth(left, Tally(), child)
}

// What a child would give to keep the leader from two more points.
fn care_for_lead(child: Child) -> F64 {
  leader = child.others()[0]
  worth(after_two_rounds(leader, false), Tally(), child)
    - worth(after_two_rounds(leader, true), Tally(), child)
}

type Rank = least | between | most

fn rank(child: Child, care: fn(Child) -> F64) -> Rank {
  expect care(child) > 0.0
  if child.others().all(other => care(other) > care(child) + 0.001) { return :least }
  if child.others().all(other => care(other) < care(child) - 0.001) { return :most }
  :between
}

test "each computer child cares for what the first screen says that it does" with test_tabs {
  tab = open_tab("/")
  tab.click("Computer plays Ada")
  descriptions = tab.texts(css(".lobby li small"))
  expect Set.of(descriptions).size == child_count
  for child in Child.all {
    ranks = [rank(child, care_for_name), rank(child, care_for_corner), rank(child, care_for_lead)]
    [name, corner, lead] = ranks else panic("there are three")
    expect match descriptions[Int(child)] {
      "Steady. Weighs it all up." => ranks.all(each_rank => each_rank == :between)
      "Loyal. Prizes a good name." => name == :most and lead == :least
      "Daring. Will risk a corner." => corner == :least
      "Sly. Hates a leader." => name == :least and lead == :most
      "Wary. Clings to her corner." => corner == :most
      else => false
    }
  }
}
