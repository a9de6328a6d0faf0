test "the first of three children on the right side isn't drawn in the right lane" {
  spots: [Spot; 5] = [:east, :east, :east, :bench, :middle]
  x = standing_point(spots, :ada).x
  expect (x - point(:east).x).abs() < (x - point(:lane_east).x).abs()
}
