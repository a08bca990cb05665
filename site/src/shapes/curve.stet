// Shaping a closed curve, which is a list of spots whose last one leads back to its first.
import ./plane { Vector, distance }
import ./symmetry { Folds }

// The distance between neighboring spots on a finished curve. It's short enough to look smooth.
pub const spacing = 90.0

const smoothing_passes = 24
const pull_in = 0.6
const push_out = -0.5

// A smooth closed curve that passes through each knot in turn.
pub fn through(knots: [Vector]) -> List<Vector> {
  var spots = List<Vector>()
  for i in 0..knots.size { spots.append(span(knots, i)) }
  spots
}

// The part of that curve from one knot until just before the next.
pub fn span(knots: [Vector], i: Size) -> List<Vector> {
  (from, to) = (knots[i], knots[(i + 1) % knots.size])
  gap = distance(from, to)
  leaving = from + heading_at(knots, i) * (gap * 0.37)
  arriving = to - heading_at(knots, (i + 1) % knots.size) * (gap * 0.37)
  steps = max((gap / spacing).ceil().to_int_clamped(), 1)
  List.filled_by(steps, step => bezier(from, leaving, arriving, to, F64(step) / F64(steps)))
}

// Halfway between the direction in which the curve arrives at a knot and that in which it leaves.
fn heading_at(knots: [Vector], i: Size) -> Vector {
  arriving = knots[i] - knots[(i + knots.size - 1) % knots.size]
  leaving = knots[(i + 1) % knots.size] - knots[i]
  (arriving.normalize_or_zero() + leaving.normalize_or_zero()).normalize_or_zero()
}

fn bezier(a: Vector, b: Vector, c: Vector, d: Vector, t: F64) -> Vector {
  middle = b.mix(c, t)
  a.mix(b, t).mix(middle, t).mix(middle.mix(c.mix(d, t), t), t)
}

// The length from the first spot to the last, without the way back.
pub fn open_length(spots: [Vector]) -> F64 {
  var total = 0.0
  for i in 1..spots.size { total += distance(spots[i - 1], spots[i]) }
  total
}

pub fn length(spots: [Vector]) -> F64 {
  if spots.is_empty() { return 0.0 }
  open_length(spots) + distance(spots[spots.size - 1], spots[0])
}

// How near a spot is to the way from the first of the spots to the last.
pub fn gap_from(spots: [Vector], spot: Vector) -> F64 {
  var gap = distance(spots[0], spot)
  for i in 1..spots.size {
    gap = min(gap, distance(plane.nearest_between(spots[i - 1], spots[i], spot), spot))
  }

  gap
}

// The same curve, with its spots at equal distances along it, and as many in each fold.
pub fn respaced(spots: [Vector], folds: Folds) -> List<Vector> {
  total = length(spots)
  spread_along(spots, total, (total / spacing / F64(folds)).ceil().to_int_clamped() * folds)
}

// Spots at equal distances along the curve through the knots, after one knot and before a later
// one.
pub fn respaced_between(knots: [Vector], from: Size, to: Size) -> List<Vector> {
  var stretch = List<Vector>()
  for i in from..to { stretch.append(span(knots, i)) }
  stretch.push(knots[to % knots.size])
  total = open_length(stretch)
  if total <= spacing { return [] }
  spread_along(stretch, total, (total / spacing).ceil().to_int_clamped())[1..]
}

// This many spots, at equal distances along the first `total` of the curve.
fn spread_along(spots: [Vector], total: F64, count: Int) -> List<Vector> {
  var even = List<Vector>(), walked = 0.0
  for i, from in spots {
    to = spots[(i + 1) % spots.size]
    gap = distance(from, to)
    while even.size < count and total * F64(even.size) / F64(count) < walked + gap {
      even.push(from.mix(to, (total * F64(even.size) / F64(count) - walked) / gap))
    }

    walked += gap
  }

  even
}

// Takes out the shake of a hand. Each pull toward the neighbors is followed by a push away from
// them, which keeps a small loop from shrinking.
pub fn smoothed(take spots: List<Vector>) -> List<Vector> {
  for _ in 0..smoothing_passes { spots = relaxed(relaxed(spots, pull_in), push_out) }
  spots
}

// An open stretch, respaced and smoothed while its two ends are held. They aren't in the result.
pub fn smoothed_between_ends(stretch: [Vector]) -> List<Vector> {
  (total, end) = (open_length(stretch), stretch[stretch.size - 1])
  if total <= spacing { return [] }
  var spots = spread_along(stretch, total, (total / spacing).ceil().to_int_clamped()) + [end]
  for _ in 0..smoothing_passes {
    for amount in [pull_in, push_out] {
      spots = relaxed(spots, amount)
      spots[0] = stretch[0]
      spots[spots.size - 1] = end
    }
  }

  spots[1..spots.size - 1]
}

fn relaxed(spots: [Vector], amount: F64) -> List<Vector> {
  List.filled_by(spots.size, i => {
    between = spots[(i + spots.size - 1) % spots.size].mix(spots[(i + 1) % spots.size], 0.5)
    spots[i].mix(between, amount)
  })
}
