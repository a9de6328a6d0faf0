expect distance(:tree, :swings) == 2
expect distance(:tree, :sandpit) == 3
expect corners.all(corner => distance(:middle, corner) == 4)
expect corners.map(corner => distance(:ring_north, corner)) == [3, 3, 4, 4]
expect route(:middle, :swings) == [:ring_north, :lane_north, :north, :swings]

test "a route follows the chalk, and passes through no corner" {
  (from, to) = (Spot.all[each(0..spot_count)], Spot.all[each(0..spot_count)])
  var here = from
  for step in route(from, to) {
    expect paths.has((here, step)) or paths.has((step, here))
    expect step == to or not step.is_corner()
    here = step
  }

  expect here == to
}
