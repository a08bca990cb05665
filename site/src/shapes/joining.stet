// Closing a line whose end has come back to its start.
import ./curls { is_a_curl }
import ./curve
import ./measures { glow_reach, is_in_glow, knot_gap, longest_overshoot, tap_reach }
import ./plane { Vector, distance }

// A line that's shorter than this hasn't been anywhere.
pub const shortest_joined = 4.0 * glow_reach

// If the line's two ends meet, this is the line between the places where they do. A hand usually
// overshoots its start, and the tails that are cut off here would cost it a crossing.
pub fn joined(knots: [Vector]) -> List<Vector>? {
  total = curve.open_length(knots)
  if total < shortest_joined { return none }
  slack = min(total / 5.0, longest_overshoot)
  (first_hop, last_hop) = hops_to_keep(knots, slack) else (knots.size, 0)

  // The very edge of the glow is near enough.
  var nearest = glow_reach.nextafter(1e9), ends: (Size, Size)? = none
  for first in 0..min(count_within(knots, slack), first_hop) {
    for last in max(tail_start(knots, slack), last_hop + 1)..knots.size {
      gap = distance(knots[first], knots[last])
      if gap < nearest and not is_a_curl(knots[..=first], knots[last..]) {
        (nearest, ends) = (gap, (first, last))
      }
    }
  }

  (first, last) = try ends
  var kept: List<Vector> = knots[first..last]

  // With some room before the join, the curve eases into it and doesn't kink.
  while kept.size > 8
      and first + kept.size > last_hop + 1
      and distance(kept[kept.size - 1], kept[0]) < 2.5 * nearest
      and ends_as_it_began(kept) {
    _ = kept.pop()
  }

  if kept.size < 3 { none } else { kept }
}

// A tap on the dot would keep every tap, so a line that ends elsewhere in the glow has to as well.
// These are the first and last knots that it hops to, before its tail of this length gets to the
// glow. It's none for a line that ends right by the dot, since it's as if that had been tapped.
pub fn hops_to_keep(knots: [Vector], tail: F64) -> (Size, Size)? {
  (dot, tip) = (knots[0], knots[knots.size - 1])
  if distance(dot, tip) < knot_gap or not is_in_glow(dot, tip) { return none }
  start = tail_start(knots, tail)
  arrival = start + try knots[start..].find_where(knot => is_in_glow(dot, knot))
  hops = List
    .filled_by(arrival, i => Size(i))
    .filter(i => i > 0 and distance(knots[i - 1], knots[i]) >= tap_reach)
  (try hops.first(), try hops.last())
}

// Whether the line ends up heading roughly the way that it set out. If not, it bends near the join,
// and easing it would cut across the bend.
fn ends_as_it_began(knots: [Vector]) -> Bool {
  arriving = knots[knots.size - 1] - knots[knots.size - 2]
  arriving.normalize_or_zero().dot((knots[1] - knots[0]).normalize_or_zero()) > 0.7
}

// The first of the knots that are within this length of line from the last.
fn tail_start(knots: [Vector], length: F64) -> Size {
  knots.size - count_within(knots.reversed(), length)
}

// How many of the knots are within this length of line from the first.
fn count_within(knots: [Vector], length: F64) -> Size {
  var walked = 0.0
  for i in 1..knots.size {
    walked += distance(knots[i - 1], knots[i])
    if walked > length { return i }
  }

  knots.size
}
