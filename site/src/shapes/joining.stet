// Closing a line whose end has come back to its start.
import ./curls { is_a_curl }
import ./curve
import ./measures { glow_reach, is_in_glow, knot_gap, longest_overshoot, tap_reach }
import ./plane { Vector, distance }

// A line that's shorter than this hasn't been anywhere.
pub const shortest_joined = 4.0 * glow_reach

// A line is at least this many times as long as either tail, so a small loop isn't trimmed away.
const tails_in_a_line = 5.0

// A run-up is this many times as long as the gap that it crosses.
const run_up_gaps = 2.5

// A loop with no more knots than this has none to spare for a run-up.
const few_knots = 8

// Two headings are roughly alike if the cosine between them is above this, which is about 45°.
const alike_headings = 0.7

// The two knots at which a line's ends meet, and the gap between them. The loop keeps the first,
// and goes back to it in place of the last.
data Join { first: Size, last: Size, gap: F64 }

// If the line's two ends meet, this is the line between the places where they do. A hand usually
// overshoots its start, and the tails that are cut off here would cost it a crossing.
pub fn joined(knots: [Vector]) -> List<Vector>? {
  total = curve.open_length(knots)
  if total < shortest_joined { return none }
  tail = min(total / tails_in_a_line, longest_overshoot)
  taps = taps_to_keep(knots, tail)
  join = try possible_joins(knots, tail)
    .filter(it => taps.all(tap => it.first < tap < it.last))
    .sorted_by(it => it.gap)
    .first_where(it => not is_a_curl(knots[..=it.first], knots[it.last..]))
  kept = with_a_run_up(knots, join, taps)
  if kept.size < 3 { none } else { kept }
}

// A tap on the dot would keep every tap, so a line that ends elsewhere in the glow has to as well.
// These are the positions of its taps, before its tail of this length gets to the glow. A line that
// ends right by the dot needs none kept, since it's as if that had been tapped.
pub fn taps_to_keep(knots: [Vector], tail: F64) -> List<Size> {
  (dot, tip) = (knots[0], knots[knots.size - 1])
  if distance(dot, tip) < knot_gap or not is_in_glow(dot, tip) { return [] }
  start = tail_start(knots, tail)
  arrival = knots[start..].find_where(knot => is_in_glow(dot, knot)) else panic("the tip is in it")
  List.filled_by(start + arrival, i => Size(i)).filter(i => looks_tapped(knots, i))
}

// A line doesn't record its taps, but a drag leaves its knots closer together, unless it's quick.
fn looks_tapped(knots: [Vector], i: Size) -> Bool {
  i > 0 and distance(knots[i - 1], knots[i]) >= tap_reach
}

// Each way that a knot near the line's start is within a glow's reach of one near its end.
fn possible_joins(knots: [Vector], tail: F64) -> List<Join> {
  start = tail_start(knots, tail)
  var joins = List<Join>()
  for first in 0..count_within(knots, tail) {
    for last in start..knots.size {
      gap = distance(knots[first], knots[last])
      if gap <= glow_reach { joins.push(Join { first, last, gap }) }
    }
  }

  joins
}

// The knots from one end of the join to the other, without those that are just short of it. The
// curve then has a run-up to the join, and doesn't kink there.
fn with_a_run_up(knots: [Vector], join: Join, taps: [Size]) -> List<Vector> {
  var kept: List<Vector> = knots[join.first..join.last]
  while kept.size > few_knots
      and distance(kept[kept.size - 1], kept[0]) < run_up_gaps * join.gap
      and not taps.has(join.first + kept.size - 1)
      and ends_as_it_began(kept) {
    _ = kept.pop()
  }

  kept
}

// Whether the line ends up heading roughly the way that it set out. If not, it bends near the join,
// and a run-up would cut across the bend.
fn ends_as_it_began(knots: [Vector]) -> Bool {
  arriving = knots[knots.size - 1] - knots[knots.size - 2]
  arriving.normalize_or_zero().dot((knots[1] - knots[0]).normalize_or_zero()) > alike_headings
}

// The first of the knots that are within this length of line from the last.
fn tail_start(knots: [Vector], length: F64) -> Size {
  knots.size - count_within(knots.reversed(), length)
}

// How many of the knots are within this length of line from the first.
fn count_within(knots: [Vector], length: F64) -> Size {
  var walked = 0.0
  for i in 1..knots.size {
    walked += distance(knots[i - 1], knots[i])
    if walked > length { return i }
  }

  knots.size
}
