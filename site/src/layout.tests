test "two children on one spot stand either side of it" {
  spots: [Spot; 5] = [:north, :tree, :north, :bench, :middle]
  expect Child.all.map(child => standing_point(spots, child).x)
    == [-42.0, -336.0, 42.0, -336.0, 0.0]
}

test "the first of three children on the right side isn't drawn in the right lane" {
  spots: [Spot; 5] = [:east, :east, :east, :bench, :middle]
  x = standing_point(spots, :ada).x
  expect (x - point(:east).x).abs() < (x - point(:lane_east).x).abs()
}

fn gap(a: Point, b: Point) -> F64 {
  ((a.x - b.x) * (a.x - b.x) + (a.y - b.y) * (a.y - b.y)).sqrt()
}

test "in any crowd on any spot, each child is nearest to that spot, in sight and apart" {
  spot = Spot.all[each(0..Spot.all.size)]
  crowd = if spot.is_corner() { 1 } else { each(1..=5) }
  spots = List.filled(crowd, spot)
  places = Child.all[..crowd].map(child => standing_point(spots, child))
  for i, place in places {
    expect Spot.all.all(
      other => other == spot or gap(place, point(spot)) < gap(place, point(other))
    )
    expect max(place.x.abs(), place.y.abs()) <= 450.0
    expect places[..i].all(other => gap(place, other) >= 50.0)
  }
}

// Every way to put five children on the spots, without regard to which child is which.
fn arrangements(first: Int) -> List<List<Spot>> {
  var found: List<List<Spot>> = [[Spot.all[first]]]
  for _ in 1..5 {
    found =
      found.flat_map(spots => Spot.all[Int(spots[spots.size - 1])..].map(next => spots + [next]))
  }

  found.filter(spots => yard.corners.all(corner => spots.count(spot => spot == corner) <= 1))
}

test "however the children stand, every spot's badge has room in the picture" {
  set_time_limit(120s)
  for spots in arrangements(each(0..Spot.all.size)) {
    for i, place in badge_points(spots) {
      expect max(place.x.abs(), place.y.abs()) <= 480.0
      spot = Spot.all[i]
      if spots.all(other => yard.distance(other, spot) > 1) { expect place == point(spot) }
    }
  }
}
