// Filling the gap in a snipped line. Only the new stretch is trimmed and smoothed.
import ./curls { is_a_curl }
import ./curve
import ./joining { hops_to_keep }
import ./measures { glow_reach, longest_overshoot }
import ./plane { Vector, distance }

// The spots that lead from the end of what was kept back to its start, by way of the knots.
pub fn bridge(kept: [Vector], knots: [Vector]) -> List<Vector> {
  require kept.size >= 2

  (dot, loose_end) = (kept[0], kept[kept.size - 1])
  (_, last_hop) = hops_to_keep(kept + knots, longest_overshoot) else (0, 0)
  arriving = without_overshoot(loose_end, knots, dot, spared: max(last_hop + 1 - kept.size, 0))

  // A press that misses the loose end overshoots too, as it's seen from the other direction.
  all = kept + without_overshoot(dot, arriving.reversed(), loose_end).reversed()
  var spots = List<Vector>()
  for i in kept.size - 1..all.size { spots.append(curve.span(all, i)) }
  curve.smoothed_between_ends(spots + [dot])
}

// If the way from `start` through the knots ends by passing `goal`, these are the knots until then.
// The first `spared` of them are no overshoot, wherever they go.
fn without_overshoot(
  start: Vector,
  knots: [Vector],
  goal: Vector,
  spared: Size = 0,
) -> List<Vector> {
  way = [start] + knots
  var rest = curve.open_length(way), farthest = 0.0
  var nearest = glow_reach, count = knots.size, room = 0.0
  for i, knot in knots {
    rest -= distance(way[i], knot)

    // A short gap begins near its goal, so the way only arrives once it has halved the distance.
    farthest = max(farthest, distance(way[i], goal))
    reach = min(glow_reach, farthest / 2.0)
    passing = plane.nearest_between(way[i], knot, goal)
    gap = distance(passing, goal)
    if i >= spared
        and gap < min(nearest, reach)
        and distance(passing, knot) + rest <= longest_overshoot + glow_reach
        and not is_a_curl([goal], [passing] + knots[i..]) {
      (nearest, count, room) = (gap, i, reach)
    }
  }

  // With some room before the join, the curve eases into it, and doesn't stray over what was kept.
  while count > 0 and distance(knots[count - 1], goal) < room { count -= 1 }
  knots[..count]
}
