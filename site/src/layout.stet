// Where things are drawn, in a picture that's 1,000 units square with the middle at its origin.
import ./board { Board }
import ./children { Child }
import ./yard { Spot }

const step = 112.0
const shoulder_room = 84.0
const head_room = 140.0
const row_size = 3

pub data Point { x: F64, y: F64 }

pub fn point(spot: Spot) -> Point { Point { x: F64(spot.x) * step, y: F64(spot.y) * step } }

// Where each child is seen. `stride` is how far the mover has got, if a move is being shown.
pub fn shown_spots(board: Board, stride: Spot?) -> List<Spot> {
  Child.all.map(child => if child == board.mover() and stride is some(spot) {
    spot
  } else {
    board.spot(child)
  })
}

// More than two on a spot are drawn smaller, so that none of them seems to stand on the next.
pub fn scale(spots: [Spot], child: Child) -> F64 {
  if spots.count(other => other == spots[Int(child)]) > 2 { 0.65 } else { 1.0 }
}

// Children who share a spot stand in rows. `spots` is in the order of the children.
pub fn standing_point(spots: [Spot], child: Child) -> Point {
  spot = spots[Int(child)]
  crowd = spots.count(other => other == spot)
  place = spots[..Int(child)].count(other => other == spot)
  row = place / row_size
  across = from_center(place % row_size, min(row_size, crowd - row * row_size)) * shoulder_room
  down = from_center(row, crowd.ceil_div(row_size)) * head_room
  (center, size) = (point(spot), scale(spots, child))
  Point { x: center.x + across * size, y: center.y + down * size }
}

fn from_center(index: Int, count: Int) -> F64 { F64(index) - F64(count - 1) / 2.0 }

// A child's words go above or below the whole crowd, whichever row the child is in.
pub fn speaking_point(spots: [Spot], child: Child) -> Point {
  Point { x: standing_point(spots, child).x, y: point(spots[Int(child)]).y }
}

// How far across or down the picture a coordinate is, for the HTML that lies over it.
pub fn percent(coordinate: F64) -> F64 { 50.0 + coordinate / 10.0 }
