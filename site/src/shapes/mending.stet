// Filling the gap in a snipped line. Only the new stretch is trimmed and smoothed.
import ./curls { is_a_curl }
import ./curve
import ./joining { taps_to_keep }
import ./measures { glow_reach, longest_overshoot }
import ./plane { Vector, distance }

// A way passes `gap` from its goal at `spot`, on the step to one of its knots. That's within the
// `reach` that counts as arriving there.
data Arrival { knot: Size, spot: Vector, gap: F64, reach: F64 }

// The spots that lead from the end of what was kept back to its start, by way of the knots.
pub fn bridge(kept: [Vector], knots: [Vector]) -> List<Vector> {
  require kept.size >= 2

  (dot, loose_end) = (kept[0], kept[kept.size - 1])
  taps = taps_to_keep(kept + knots, longest_overshoot)
  after_the_taps =
    arrivals(loose_end, knots, dot).filter(it => taps.all(tap => tap < kept.size + it.knot))
  backward = without_overshoot(knots, dot, after_the_taps).reversed()

  // A press that misses the loose end overshoots too, as it's seen from the other direction.
  all = kept + without_overshoot(backward, loose_end, arrivals(dot, backward, loose_end)).reversed()
  var spots = List<Vector>()
  for i in kept.size - 1..all.size { spots.append(curve.span(all, i)) }
  curve.smoothed_between_ends(spots + [dot])
}

// Each time that the way from `start` through the knots passes `goal`, near enough to its end for
// the rest to be an overshoot.
fn arrivals(start: Vector, knots: [Vector], goal: Vector) -> List<Arrival> {
  way = [start] + knots
  var found = List<Arrival>(), rest = curve.open_length(way), farthest = 0.0
  for knot, to in knots {
    from = way[knot]
    rest -= distance(from, to)
    farthest = max(farthest, distance(from, goal))

    // A short gap begins near its goal, so the way only arrives once it has halved the distance.
    reach = min(glow_reach, farthest / 2.0)
    spot = plane.nearest_between(from, to, goal)
    gap = distance(spot, goal)

    // An overshoot is measured from the edge of the glow, and the spot may be at its middle.
    if gap < reach and distance(spot, to) + rest <= glow_reach + longest_overshoot {
      found.push(Arrival { knot, spot, gap, reach })
    }
  }

  found
}

// The knots before the nearest of these arrivals that isn't followed by a curl.
fn without_overshoot(knots: [Vector], goal: Vector, candidates: [Arrival]) -> List<Vector> {
  arrival = candidates
      .sorted_by(it => it.gap)
      .first_where(it => not is_a_curl([goal], [it.spot] + knots[it.knot..]))
    else return knots

  // With a run-up to the join, the curve doesn't stray over what was kept.
  last = knots[..arrival.knot].find_last_where(knot => distance(knot, goal) >= arrival.reach)
    else return []
  knots[..=last]
}
