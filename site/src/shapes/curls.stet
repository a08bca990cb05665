// Telling a curl, which closing keeps, from an overshoot, which it trims.
import ../rules/disks { sample_radius }
import ./curve
import ./measures { glow_reach, is_in_glow }
import ./plane { Vector, distance }
import ./regions

// There's room for a sample at a spot that's this far from the line. That's a little less than its
// radius, since knots cut corners.
const least_room = 0.9 * F64(sample_radius)

// Room is looked for at spots that are this far apart.
const room_step = 25.0

// A convex outline around a disk has at least half the disk's radius in area for each unit of its
// length. This is a little less than that for a sample, since knots cut corners.
const least_plumpness = 0.4 * F64(sample_radius)

// Whether the two tails that a join would trim come together again, as a curl that the player
// meant. `leading` runs from the dot to the join, and `trailing` runs on from the join.
//
// Each test finds curls that the other misses. A long neck keeps a curl from being plump, and a
// plump one can be too narrow for a sample, or can close up away from the glow.
pub fn is_a_curl(leading: [Vector], trailing: [Vector]) -> Bool {
  has_a_plump_part(leading, trailing) or goes_around_room(leading, trailing)
}

fn has_a_plump_part(leading: [Vector], trailing: [Vector]) -> Bool {
  for first, from in leading {
    for last, to in trailing {
      if distance(from, to) < glow_reach and is_plump(leading[first..] + trailing[..=last]) {
        return true
      }
    }
  }

  false
}

fn is_plump(outline: [Vector]) -> Bool {
  plane.signed_area(outline).abs() > least_plumpness * curve.length(outline)
}

// Whether the tails have room for a sample between them, by the last time that they're in the glow.
fn goes_around_room(leading: [Vector], trailing: [Vector]) -> Bool {
  back = trailing.find_last_where(knot => is_in_glow(leading[0], knot)) else return false
  returning = trailing[..=back]
  outline = leading + returning
  rows = steps_across(outline.map(knot => knot.y))
  for x in steps_across(outline.map(knot => knot.x)) {
    for y in rows {
      spot = plane.at(x, y)
      if regions.holds(outline, spot)
          and min(curve.gap_from(leading, spot), curve.gap_from(returning, spot)) > least_room {
        return true
      }
    }
  }

  false
}

// From the least of the coordinates to the greatest.
fn steps_across(coordinates: [F64]) -> List<F64> {
  (some(low), some(high)) = (coordinates.min(), coordinates.max()) else return []
  List.filled_by(((high - low) / room_step).to_int_clamped(), i => low + F64(i) * room_step)
}
