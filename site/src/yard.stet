// The chalk drawing: seventeen spots, and the paths between them.
import json { Json }

pub type Zone = middle | ring | lane | side | corner

// x runs east and y runs south, from the middle.
pub table Spot | zone: Zone | x: Int | y: Int | label: Str {
  tree         | :corner    | -3     | -3     | "the tree"
  swings       | :corner    | 3      | -3     | "the swings"
  sandpit      | :corner    | 3      | 3      | "the sandpit"
  bench        | :corner    | -3     | 3      | "the bench"
  north        | :side      | 0      | -3     | "the top side"
  east         | :side      | 3      | 0      | "the right side"
  south        | :side      | 0      | 3      | "the bottom side"
  west         | :side      | -3     | 0      | "the left side"
  lane_north   | :lane      | 0      | -2     | "the top lane"
  lane_east    | :lane      | 2      | 0      | "the right lane"
  lane_south   | :lane      | 0      | 2      | "the bottom lane"
  lane_west    | :lane      | -2     | 0      | "the left lane"
  ring_north   | :ring      | 0      | -1     | "the top of the ring"
  ring_east    | :ring      | 1      | 0      | "the right of the ring"
  ring_south   | :ring      | 0      | 1      | "the bottom of the ring"
  ring_west    | :ring      | -1     | 0      | "the left of the ring"
  middle       | :middle    | 0      | 0      | "the middle"
}

pub Spot is Json

pub const corners: [Spot; 4] = [:tree, :swings, :sandpit, :bench]

// Each path is one step long, and can be run either way.
pub const paths: List<(Spot, Spot)> = [
  // The square.
  (:tree, :north), (:north, :swings), (:swings, :east), (:east, :sandpit),
  (:sandpit, :south), (:south, :bench), (:bench, :west), (:west, :tree),
  // The diamond, which leads past a corner to the one beyond it.
  (:north, :east), (:east, :south), (:south, :west), (:west, :north),
  // The cross.
  (:north, :lane_north), (:lane_north, :ring_north), (:ring_north, :middle),
  (:east, :lane_east), (:lane_east, :ring_east), (:ring_east, :middle),
  (:south, :lane_south), (:lane_south, :ring_south), (:ring_south, :middle),
  (:west, :lane_west), (:lane_west, :ring_west), (:ring_west, :middle),
]

const spot_count = 17
const distances = measure_distances()

pub fn Spot.is_corner(self) -> Bool { @zone == :corner }

pub fn Spot.is_in_ring(self) -> Bool { @zone is :middle | :ring }

// The fewest steps from one spot to another.
pub fn distance(from: Spot, to: Spot) -> Int { distances[Int(from)][Int(to)] }

spec fn are_joined(a: Spot, b: Spot) -> Bool { paths.has((a, b)) or paths.has((b, a)) }

// The rulebook's "nearer" rests on this: no step saves more than one, and some step saves one.
pub proof fn distance_is_the_fewest_steps(from: Spot, to: Spot) {
  claim (distance(from, to) == 0) == (from == to)
  claim every next: Spot {
    if are_joined(from, next) { distance(next, to) >= distance(from, to) - 1 }
  }

  claim from == to or any next: Spot {
    are_joined(from, next) and distance(next, to) == distance(from, to) - 1
  }
}

// The spots that a runner steps on, ending with `to`. No corner is ever on the way to another spot,
// so a child who holds one blocks nobody.
pub fn route(from: Spot, to: Spot) -> List<Spot> {
  claim result.size == distance(from, to)
  claim every step in result { step == to or step.zone != :corner }

  var steps = List<Spot>(), here = from
  for left in reverse 0..distance(from, to) {
    invariant distance(here, to) == left

    next = Spot.all.first_where(spot => distance(here, spot) == 1 and distance(spot, to) == left)
    here = next else panic("a shortest way always has a next step")
    steps.push(here)
  }

  steps
}

// This is the Floyd-Warshall algorithm.
fn measure_distances() -> [[u8; spot_count]; spot_count] {
  var steps = [[u8(spot_count); spot_count]; spot_count]
  for spot in 0..spot_count { steps[spot][spot] = 0 }
  for (a, b) in paths {
    steps[Int(a)][Int(b)] = 1
    steps[Int(b)][Int(a)] = 1
  }

  for via in 0..spot_count {
    for a in 0..spot_count {
      for b in 0..spot_count {
        steps[a][b] = min(steps[a][b], steps[a][via] + steps[via][b])
      }
    }
  }

  steps
}
