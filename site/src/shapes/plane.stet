// Positions with fractions, for shaping and painting. The units and axes are those of the rules.
import vectors
import ../rules/geometry { Point, slide_radius }

pub type Vector = vectors.Vec2<F64>

// A line keeps a little inside the slide's rim.
const farthest_out = F64(slide_radius) - 40.0

pub fn at(x: F64, y: F64) -> Vector { vectors.vec2(x, y) }

// An angle is in degrees, clockwise from the top, as on a clock's face.
pub fn polar(radius: F64, degrees: F64) -> Vector {
  at(radius * degrees.to_radians().sin(), -radius * degrees.to_radians().cos())
}

pub fn bearing(spot: Vector) -> F64 { spot.x.atan2(-spot.y).to_degrees() }

pub fn distance(a: Vector, b: Vector) -> F64 { (a - b).length() }

// The place on a straight step that's nearest to the spot.
pub fn nearest_between(from: Vector, to: Vector, spot: Vector) -> Vector {
  if from == to { return from }
  from.mix(to, ((spot - from).dot(to - from) / (to - from).length_squared()).clamp(0.0, 1.0))
}

pub fn of_point(point: Point) -> Vector { at(F64(point.x), F64(point.y)) }

pub fn nearest_point(spot: Vector) -> Point {
  Point {
    x: spot.x.round().to_int_clamped(-slide_radius, slide_radius),
    y: spot.y.round().to_int_clamped(-slide_radius, slide_radius),
  }
}

// A spot that strays off the slide is brought back to its rim.
pub fn on_slide(spot: Vector) -> Vector {
  if spot.length() <= farthest_out { spot } else { spot * (farthest_out / spot.length()) }
}

pub fn corner_at(spot: Vector) -> Point { nearest_point(on_slide(spot)) }

// The area inside a closed outline, which is negative if the outline runs counterclockwise.
pub fn signed_area(outline: [Vector]) -> F64 {
  var twice = 0.0
  for i, corner in outline { twice += corner.cross(outline[(i + 1) % outline.size]) }
  twice / 2.0
}

// The spot after a clockwise turn around the middle of the slide.
pub fn turned(spot: Vector, degrees: F64) -> Vector {
  spot.rotate(at(degrees.to_radians().cos(), degrees.to_radians().sin()))
}
