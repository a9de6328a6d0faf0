// Where things are drawn, in a picture that's 1,000 units square with the middle at its origin.
import ./board { Board }
import ./children { Child }
import ./yard { Spot }

const step = 112.0
const shoulder_room = 84.0
const head_room = 140.0
const row_size = 3

// A child's feet are this far below the place where it stands.
pub const feet_offset = 22.0

pub data Point { x: F64, y: F64 }

pub fn point(spot: Spot) -> Point { Point { x: F64(spot.x) * step, y: F64(spot.y) * step } }

// Where each child is seen. `stride` is how far the mover has got, if a move is being shown.
pub fn shown_spots(board: Board, stride: Spot?) -> List<Spot> {
  Child.all.map(child => if child == board.mover() and stride is some(spot) {
    spot
  } else {
    board.spot(child)
  })
}

// More than two on a spot are drawn smaller, so that none of them seems to stand on the next.
pub fn scale(spots: [Spot], child: Child) -> F64 {
  if spots.count(other => other == spots[Int(child)]) > 2 { 0.65 } else { 1.0 }
}

// Children who share a spot stand in rows. `spots` is in the order of the children.
pub fn standing_point(spots: [Spot], child: Child) -> Point {
  spot = spots[Int(child)]
  crowd = spots.count(other => other == spot)
  place = spots[..Int(child)].count(other => other == spot)
  row = place / row_size
  across = from_center(place % row_size, min(row_size, crowd - row * row_size)) * shoulder_room
  down = from_center(row, crowd.ceil_div(row_size)) * head_room
  (center, size) = (point(spot), scale(spots, child))
  Point { x: center.x + across * size, y: center.y + down * size }
}

fn from_center(index: Int, count: Int) -> F64 { F64(index) - F64(count - 1) / 2.0 }

// A child's words go above or below the whole crowd, whichever row the child is in.
pub fn speaking_point(spots: [Spot], child: Child) -> Point {
  Point { x: standing_point(spots, child).x, y: point(spots[Int(child)]).y }
}

// A patch of the picture, by its center and how far it reaches to each side, and up and down.
data Patch { center: Point, across: F64, down: F64 }

fn Patch.overlaps(self, other: Patch) -> Bool {
  (@center.x - other.center.x).abs() < @across + other.across
    and (@center.y - other.center.y).abs() < @down + other.down
}

// A child, from the top of the hair to the bottom of the name tag.
fn figure_patch(spots: [Spot], child: Child) -> Patch {
  (place, size) = (standing_point(spots, child), scale(spots, child))
  Patch {
    center: Point { x: place.x, y: place.y + feet_offset - 41.0 * size },
    across: 45.0 * size,
    down: 77.0 * size,
  }
}

// The part of a spot that can be pressed.
fn target_patch(spot: Spot) -> Patch { Patch { center: point(spot), across: 48.0, down: 48.0 } }

// How far right and down of its spot a badge may go, with the best first.
const badge_offsets: List<(F64, F64)> = [
  // On the spot, or just high enough to clear the hair of a child on the spot below.
  (0.0, 0.0), (0.0, -8.0),
  // Straight beside a child or a crowd.
  (0.0, 80.0), (80.0, 0.0), (-80.0, 0.0), (0.0, -80.0),
  (0.0, 115.0), (115.0, 0.0), (-115.0, 0.0), (0.0, -115.0),
  // Between the paths.
  (80.0, 80.0), (-80.0, 80.0), (80.0, -80.0), (-80.0, -80.0),
  (115.0, 115.0), (-115.0, 115.0), (115.0, -115.0), (-115.0, -115.0),
  (150.0, 150.0), (-150.0, 150.0),
]

// Each place has room for the longest badge that the spot can have, which is "✗ +5" in a corner,
// "+2" in the middle, and elsewhere one sign.
fn badge_places(spot: Spot) -> List<Patch> {
  Point { x, y } = point(spot)
  across = if spot.is_corner() { 50.0 } else if spot == :middle { 30.0 } else { 20.0 }
  badge_offsets.map(((right, down)) => Patch {
    center: Point { x: x + right, y: y + down },
    across,
    down: 20.0,
  })
}

// Where each spot's badge goes, in the order of the spots. It's on the spot if that hides no child,
// and otherwise at the nearest place that's clear of the children, the other badges and the other
// spots.
pub fn badge_points(spots: [Spot]) -> List<Point> {
  figures = Child.all.map(child => figure_patch(spots, child))
  var badges = List<Patch>()
  for spot in Spot.all {
    in_the_way =
      Spot.all.filter(other => other != spot).map(target_patch) + figures[..] + badges[..]
    clear =
      badge_places(spot).first_where(place => not in_the_way.any(patch => patch.overlaps(place)))
    badges.push(clear else panic("five children always leave room"))
  }

  badges.map(badge => badge.center)
}

// How far across or down the picture a coordinate is, for the HTML that lies over it.
pub fn percent(coordinate: F64) -> F64 { 50.0 + coordinate / 10.0 }
