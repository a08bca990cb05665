// How far a pointer has gone since it was in the glow of a line's starting dot. The knots can't
// tell that, since a pointer leaves none when it's beside the last, or when the line has run out.
import ./measures { glow_reach, is_in_glow, knot_gap }
import ./plane { Vector, distance }

// How much line there is from the glow to `mark`. That moves on as a knot does, so that a hand
// that trembles on the spot adds nothing.
data Overshoot { mark: Vector, length: F64 = 0.0 }

// There's no overshoot until the pointer has been in the glow.
pub type Trail { pub readonly dot: Vector, pointer: Vector, overshoot: Overshoot? }

pub fn Trail.new(dot: Vector, pointer: Vector) -> Trail {
  Trail {
    dot,
    pointer,
    overshoot: if is_in_glow(dot, pointer) { Overshoot { mark: pointer } } else { none },
  }
}

pub fn Trail.since_the_glow(self) -> F64? {
  past = try @overshoot
  past.length + distance(past.mark, @pointer)
}

pub fn Trail.follow(edit self, spot: Vector) {
  if last_in_glow(@dot, @pointer, spot) is some(mark) { @overshoot = Overshoot { mark } }
  if @overshoot is some(past) and distance(past.mark, spot) >= knot_gap {
    @overshoot = Overshoot { mark: spot, length: past.length + distance(past.mark, spot) }
  }

  @pointer = spot
}

// The last place on a straight step that's in the glow. A quick hand can cross it all in one step.
fn last_in_glow(dot: Vector, from: Vector, to: Vector) -> Vector? {
  if is_in_glow(dot, to) { return to }
  heading = try (to - from).normalize()
  aside = heading.cross(dot - from)
  if aside.abs() > glow_reach { return none }
  leaving = heading.dot(dot - from) + (glow_reach.powi(2) - aside.powi(2)).sqrt()
  if 0.0 <= leaving <= distance(from, to) { from + heading * leaving } else { none }
}
