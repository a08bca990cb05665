// Ways to write down a figure, as knots for a curve to pass through.
import ../shapes/plane { Vector, at, polar }

// An arm of this length, which goes around clockwise this many times while the figure is drawn.
pub data Arm { length: F64, laps: Int, start: F64 = 0.0 }

pub fn arm(length: F64, laps: Int) -> Arm { Arm { length, laps } }

// The path of a pen on a chain of turning arms, as in a spirograph.
pub fn spirograph(arms: [Arm]) -> List<Vector> {
  List.filled_by(180, i => {
    var spot = Vector.zero()
    for it in arms { spot += polar(it.length, it.start + F64(2 * i * it.laps)) }
    spot
  })
}

// These knots are given in hundreds.
pub fn by_hand(knots: [(Int, Int)]) -> List<Vector> {
  knots.map(((x, y)) => at(F64(x), F64(y)) * 100.0)
}

// Each of these knots is a distance from the middle, in hundreds, and a bearing.
pub fn by_bearing(knots: [(Int, Int)]) -> List<Vector> {
  knots.map(((radius, bearing)) => polar(F64(radius) * 100.0, F64(bearing)))
}
