// A crystal is a loop together with its regions. This is where a curve, which is only roughly
// anywhere, becomes something exact that can be judged.
import random
import ../rules/geometry { Point, slide_radius }
import ../rules/loops { Loop }
import ./curve
import ./plane { Vector }
import ./regions { Region }
import ./symmetry { Folds, repeated }

// The work of finding crossings grows with the square of the length, so the line has to end
// somewhere. This is fifteen times across the slide.
pub const longest_line = 150_000.0

const farthest_out = F64(slide_radius) - 40.0

pub type Crystal {
  pub readonly line: Loop,
  pub readonly regions: List<Region>,
  pub readonly crossing_spots: List<Vector>,
}

pub fn Crystal.with_corners(corners: [Point]) -> Crystal? {
  line = try Loop.through(corners)
  Crystal {
    regions: try regions.enclosed_by(line),
    crossing_spots: regions.crossing_spots(line),
    line,
  }
}

// The crystal for a smooth curve through the knots, or none if they don't make a loop.
pub fn Crystal.through(knots: [Vector], folds: Folds = 1) -> Crystal? {
  if knots.size * folds < 3 { return none }
  Crystal.along(curve.smoothed(curve.respaced(curve.through(repeated(knots, folds)), folds)))
}

// Where a curve happens to touch itself exactly, its corners are nudged by less than a pixel, until
// it either crosses or misses. The same curve is always nudged in the same way.
pub fn Crystal.along(spots: [Vector]) -> Crystal? {
  if spots.size < 3 or curve.length(spots) > longest_line { return none }
  var corners = spots.map(spot => plane.nearest_point(on_slide(spot))), rng = random.new(1)
  for _ in 0..24 {
    if Crystal.with_corners(corners) is some(crystal) { return crystal }
    for i in corners_to_nudge(corners) {
      corners[i] =
        plane.nearest_point(plane.of_point(corners[i]) + plane.polar(4.0, rng.float() * 360.0))
    }
  }

  none
}

// These are the corners that lie on another edge. If none does, then three strands meet at a point,
// which is rare enough that it will do to nudge them all.
fn corners_to_nudge(corners: [Point]) -> List<Size> {
  edges = loops.edges_through(corners)
  positions = List.filled_by(corners.size, i => Size(i))
  touching = positions.filter(i => edges.count(edge => edge.covers(corners[i])) > 2)
  if touching.is_empty() { positions } else { touching }
}

pub fn on_slide(spot: Vector) -> Vector {
  if spot.length() <= farthest_out { spot } else { spot * (farthest_out / spot.length()) }
}

pub fn Crystal.spots(self) -> List<Vector> { @line.corners().map(plane.of_point) }
