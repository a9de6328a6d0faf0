// Where things are drawn, in a picture that's 1,000 units square with the middle at its origin.
import ./board { Board }
import ./children { Child }
import ./yard { Spot }

const step = 112.0
const shoulder_room = 84.0

pub data Point { x: F64, y: F64 }

pub fn point(spot: Spot) -> Point { Point { x: F64(spot.x) * step, y: F64(spot.y) * step } }

// Where each child is seen. `stride` is how far the mover has got, if a move is being shown.
pub fn shown_spots(board: Board, stride: Spot?) -> List<Spot> {
  Child.all.map(child => if child == board.mover() and stride is some(spot) {
    spot
  } else {
    board.spot(child)
  })
}

// Children who share a spot stand side by side. `spots` is in the order of the children.
pub fn standing_point(spots: [Spot], child: Child) -> Point {
  spot = spots[Int(child)]
  crowd = spots.count(other => other == spot)
  place = spots[..Int(child)].count(other => other == spot)
  center = point(spot)
  Point { ..center, x: center.x + (F64(place) - F64(crowd - 1) / 2.0) * shoulder_room }
}

// How far across or down the picture a coordinate is, for the HTML that lies over it.
pub fn percent(coordinate: F64) -> F64 { 50.0 + coordinate / 10.0 }

test "two children on one spot stand either side of it" {
  spots: [Spot; 5] = [:north, :tree, :north, :bench, :middle]
  expect Child.all.map(child => standing_point(spots, child).x)
    == [-42.0, -336.0, 42.0, -336.0, 0.0]
}
