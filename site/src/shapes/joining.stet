// Closing a line whose end has come back to its start.
import ./curve
import ./plane { Vector, distance }

// The ends of a line join if they come this close.
pub const joining_reach = 480.0

// If the line's two ends meet, this is the line between the places where they do. A hand usually
// overshoots its start, and the tails that are cut off here would cost it a crossing.
pub fn joined(knots: [Vector]) -> List<Vector>? {
  total = curve.open_length(knots)
  if total < 4.0 * joining_reach { return none }
  slack = min(total / 5.0, 1500.0)
  var nearest = joining_reach, ends: (Size, Size)? = none
  for first in 0..count_within(knots, slack) {
    for last in knots.size - count_within(knots.reversed(), slack)..knots.size {
      gap = distance(knots[first], knots[last])
      if gap < nearest { (nearest, ends) = (gap, (first, last)) }
    }
  }

  (first, last) = try ends
  var kept: List<Vector> = knots[first..last]

  // With some room before the join, the curve eases into it and doesn't kink.
  while kept.size > 8 and distance(kept[kept.size - 1], kept[0]) < 2.5 * nearest { _ = kept.pop() }
  if kept.size < 3 { none } else { kept }
}

// How many of the knots are within this length of line from the first.
fn count_within(knots: [Vector], length: F64) -> Size {
  var walked = 0.0
  for i in 1..knots.size {
    walked += distance(knots[i - 1], knots[i])
    if walked > length { return i }
  }

  knots.size
}
