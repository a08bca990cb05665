// The ways that the tests' hands go. A place is in hundreds, and a spot is in the code's units.
import ../puzzles/figures { by_hand }
import ../shapes/plane { Vector, at, polar }

// Straight from each place to the next, in the small steps of a real drag.
pub fn in_small_steps(places: [Vector]) -> List<Vector> {
  var spots: List<Vector> = places[..1]
  for i in 1..places.size {
    steps = (plane.distance(places[i - 1], places[i]) / 50.0).ceil().to_int_clamped()
    for step in 1..=steps {
      spots.push(places[i - 1].mix(places[i], F64(step) / F64(steps)))
    }
  }

  spots
}

// A clockwise circle, which ends where it began.
pub fn circle(x: F64, y: F64, radius: F64) -> List<Vector> {
  List.filled_by(13, i => plane.at(x, y) + polar(radius, 30.0 * F64(i)))
}

// Clockwise around First Light's sample, with its left side at this x.
pub fn box(left: F64) -> List<Vector> {
  by_hand([(10, -20), (20, -20), (20, 20)])
    + [at(left, 2000.0), at(left, -2000.0), at(1000.0, -2000.0)]
}

// The way that a hand goes on each of many tugs, which is there and back in turn.
pub fn to_and_fro(there: [(Int, Int)], tug: Int) -> List<Vector> {
  by_hand(if tug % 2 == 1 { there.list() } else { there.reversed() })
}

// Part of a circle, which widens as it goes by `drift` for each degree.
pub fn arc(from: Int, to: Int, drift: F64 = 0.0) -> List<Vector> {
  List.filled_by((to - from) / 5 + 1, i => polar(2000.0 + drift * F64(5 * i), F64(from + 5 * i)))
}

// Clockwise around First Light's sample, and back to its start.
pub const diamond: List<(Int, Int)> = [(0, -20), (20, 0), (0, 20), (-20, 0), (0, -20)]

// It begins in a curl around Inner Fire's inner sample, and stops 7 short of its dot.
pub const around_inner_fire: List<(Int, Int)> = [
  (0, 3), (5, 8), (0, 14), (-22, 24), (-36, 0), (-20, -30), (20, -30), (36, 0), (22, 24), (0, 14),
  (-5, 8),
]

// This solves Twins.
pub const eight: List<Vector> = by_hand([
  (-10, 10), (-25, 17), (-40, 0), (-25, -17), (-10, -10), (10, 10), (25, 17), (40, 0), (25, -17),
  (10, -10), (-10, 10),
])

// The knots of a loop that's nearly as long as one can be.
pub fn longest_spiral() -> List<Vector> {
  List.filled_by(72, i => polar(4800.0 - 25.0 * F64(i), 30.0 * F64(i)))
}
