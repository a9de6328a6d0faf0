test "two children on one spot stand either side of it" {
  spots: [Spot; 5] = [:north, :tree, :north, :bench, :middle]
  expect Child.all.map(child => standing_point(spots, child).x)
    == [-42.0, -336.0, 42.0, -336.0, 0.0]
}

test "the first of three children on the right side isn't drawn in the right lane" {
  spots: [Spot; 5] = [:east, :east, :east, :bench, :middle]
  x = standing_point(spots, :ada).x
  expect (x - point(:east).x).abs() < (x - point(:lane_east).x).abs()
}

fn gap(a: Point, b: Point) -> F64 {
  ((a.x - b.x) * (a.x - b.x) + (a.y - b.y) * (a.y - b.y)).sqrt()
}

test "in any crowd on any spot, each child is nearest to that spot, in sight and apart" {
  spot = Spot.all[each(0..Spot.all.size)]
  crowd = if spot.is_corner() { 1 } else { each(1..=5) }
  spots = List.filled(crowd, spot)
  places = Child.all[..crowd].map(child => standing_point(spots, child))
  for i, place in places {
    expect Spot.all.all(
      other => other == spot or gap(place, point(spot)) < gap(place, point(other))
    )
    expect max(place.x.abs(), place.y.abs()) <= 450.0
    expect places[..i].all(other => gap(place, other) >= 50.0)
  }
}
