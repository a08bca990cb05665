// The tests' own measures of a line. Some look like the program's, but they check it, so they have
// to stay apart from it.
import ../rules/geometry { Point }
import ../shapes/crystal { Crystal }
import ../shapes/plane { Vector, distance, of_point }
import ../shapes/symmetry { Folds, has_folds }
import ../sketch { Line }

// How near a path comes to a spot.
pub fn gap_from(path: [Vector], spot: Vector) -> F64 {
  steps = List.filled_by(path.size, i => plane.nearest_between(path[max(i - 1, 0)], path[i], spot))
  steps.map(it => distance(it, spot)).min() else panic("a path has spots")
}

// The most that any of the spots misses the loop by.
pub fn worst_miss(spots: [Vector], corners: [Vector]) -> F64 {
  around = corners + corners[..1]
  spots.map(spot => gap_from(around, spot)).max() else panic("there are no spots")
}

// How far the loop is from itself, when it's turned by one fold.
pub fn lopsidedness(corners: [Vector], folds: Folds) -> F64 {
  worst_miss(corners.map(spot => plane.turned(spot, 360.0 / F64(folds))), corners)
}

// The corners of a box that are beside First Light's sample.
pub fn left_side(corners: [Vector]) -> List<Vector> {
  corners.filter(spot => spot.x < 0.0 and spot.y.abs() <= 1000.0)
}

// How near each of the line's edges comes to the sample's middle.
fn gaps(crystal: Crystal, sample: Point) -> List<F64> {
  crystal.line.edges.map(edge => {
    nearest = plane.nearest_between(of_point(edge.from), of_point(edge.to), of_point(sample))
    distance(nearest, of_point(sample))
  })
}

pub fn least_gap(crystal: Crystal, sample: Point) -> F64 {
  gaps(crystal, sample).min() else panic("a loop has edges")
}

// The same, for each time that the line passes within 400.
pub fn passes(crystal: Crystal, sample: Point) -> List<F64> {
  var found = List<F64>(), nearest = 400.0
  for gap in gaps(crystal, sample) + [400.0] {
    nearest = min(nearest, gap)
    if gap >= 400.0 and nearest < 400.0 { found.push(replace(edit nearest, 400.0)) }
  }

  found
}

// The turns around the middle and the number of crossings, if the line is closed.
pub fn turns_and_crossings(line: Line) -> (Int, Int)? {
  :closed(crystal) = line else return none
  (crystal.line.turns_around(Point { x: 0, y: 0 }), crystal.line.crossings().size)
}

// Whether the loop is its first part repeated, as nearly as the eye can tell.
pub fn looks_repeated(corners: [Vector], folds: Folds) -> Bool {
  has_folds(corners, folds, within: 40.0)
}

// The least and the greatest x of the corners.
pub fn sides(corners: [Vector]) -> (F64, F64) {
  across = corners.map(spot => spot.x).sorted()
  (across[0], across[across.size - 1])
}
