// Forgiving a graze: as a line closes, it's bent away from each sample whose rim it clips.
import ../rules/disks { comes_near, core_radius, enters_disk, grazes, is_grazing, runs_over }
import ../rules/geometry { Edge, Point }
import ../rules/loops { crossings_among, edges_through }
import ./crystal { Crystal, longest_line, too_many_spots }
import ./curve
import ./plane { Vector, corner_at, distance, of_point }

// Only line that's this close to a sample's middle is moved.
const easing_reach = 800.0

// How far the deepest graze is pushed out, which leaves every graze about 280 to 346 from the
// middle. The later ones are tried if rounding makes the bend touch or cross a strand beside it.
const pushes: List<F64> = [140.0, 137.0, 134.0, 131.0]

// The first `kept` corners are what a snip kept, and stay where they are.
pub fn eased(take crystal: Crystal, samples: [Point], kept: Size = 0) -> Crystal {
  claim crossings_among(result.line.edges) == crossings_among(crystal.line.edges)
  claim every sample in samples {
    result.line.turns_around(sample) == crystal.line.turns_around(sample)
  }

  claim (any sample in samples { is_grazing(crystal.line, sample) }) or identical(result, crystal)

  // No sample that was clear ends up under the line.
  claim every sample in samples {
    if enters_disk(result.line, sample) { enters_disk(crystal.line, sample) }
  }

  claim begin_alike(crystal.line.corners(), result.line.corners(), kept)

  var corners = crystal.line.corners()
  prove edges_through(corners) == crystal.line.edges
  for sample in samples {
    invariant corners == crystal.line.corners()
      or any it in samples { is_grazing(crystal.line, it) }
    invariant begin_alike(crystal.line.corners(), corners, kept)
    invariant every other in samples {
      if is_over(edges_through(corners), other) { is_over(crystal.line.edges, other) }
    }

    if not grazes(crystal.line, sample) { continue }
    corners = eased_off(corners, sample, samples, kept) else continue
  }

  // This runs at each step of a stroke, and a long crystal is slow to make. So each bend was only
  // checked near its sample, and the whole loop is checked once.
  if corners == crystal.line.corners() { return crystal }
  other = Crystal.with_corners(corners) else return crystal
  prove other.line.edges == edges_through(corners)
  prove every it in samples {
    runs_over(other.line, it) == is_over(other.line.edges, it)
      and runs_over(crystal.line, it) == is_over(crystal.line.edges, it)
  }

  is_alike = other.crossing_spots.size == crystal.crossing_spots.size
    and samples.all(it => other.line.turns_around(it) == crystal.line.turns_around(it))
  if is_alike { other } else { crystal }
}

spec fn begin_alike(before: [Point], after: [Point], count: Size) -> Bool {
  if count <= before.size {
    count <= after.size and every i in 0..count { after[i] == before[i] }
  }
}

fn eased_off(corners: [Point], sample: Point, samples: [Point], kept: Size) -> List<Point>? {
  claim if result is some(bent) { begin_alike(corners, bent, kept) }
  claim if result is some(bent) {
    every other in samples {
      if is_over(edges_through(bent), other) { is_over(edges_through(corners), other) }
    }
  }

  before = edges_through(corners)
  for push in pushes {
    bent = bent_away(before, sample, kept, push)
    after = edges_through(bent)
    if not is_over(after, sample)
        and samples.all(other => not is_over(after, other) or is_over(before, other))
        and bent.size < too_many_spots
        and curve.length(bent.map(of_point)) <= longest_line
        and crossings_near(after, sample) == crossings_near(before, sample) {
      return bent
    }
  }

  none
}

fn is_over(edges: [Edge], sample: Point) -> Bool { edges.any(edge => comes_near(edge, sample)) }

// Crossings are counted among the edges that a bend could meet. It's none if two of them touch.
fn crossings_near(edges: [Edge], sample: Point) -> Int? {
  near = edges.filter(edge => {
    nearest = plane.nearest_between(of_point(edge.from), of_point(edge.to), of_point(sample))
    distance(nearest, of_point(sample)) <= easing_reach
  })

  var crossings = 0
  for i, edge in near {
    if near.count(other => other.covers(edge.from)) > 2 { return none }
    crossings += near[..i].count(other => other.crosses(edge))
  }

  crossings
}

fn bent_away(edges: [Edge], sample: Point, kept: Size, push: F64) -> List<Point> {
  claim if kept <= edges.size {
    kept <= result.size and every i in 0..kept { result[i] == edges[i].from }
  }

  var corners = List<Point>()
  for i, edge in edges {
    invariant corners.size >= i and (i >= kept or corners.size == i)
    invariant every done in 0..min(i, kept) { corners[done] == edges[done].from }

    arriving = edges[if i == 0 { edges.size - 1 } else { i - 1 }]
    is_free = i >= kept and is_in_reach(arriving, sample) and is_in_reach(edge, sample)
    corners.push(if is_free { pushed(of_point(edge.from), sample, push) } else { edge.from })

    // An edge that's over the sample is stretched the most, so it's split to keep the bend smooth.
    if i + 1 >= kept and is_in_reach(edge, sample) and comes_near(edge, sample) {
      corners.push(pushed(of_point(edge.from).mix(of_point(edge.to), 0.5), sample, push))
    }
  }

  corners
}

fn is_in_reach(edge: Edge, sample: Point) -> Bool {
  distance(of_point(edge.from), of_point(sample)) <= easing_reach
    and distance(of_point(edge.to), of_point(sample)) <= easing_reach
}

// A spot moves straight away from the middle. The push fades slowly enough that it never passes one
// that was farther out, so strands that lie side by side make room for each other.
fn pushed(spot: Vector, sample: Point, push: F64) -> Point {
  outward = spot - of_point(sample)
  nearness = (easing_reach - outward.length()) / (easing_reach - F64(core_radius))
  corner_at(spot + outward.normalize_or_zero() * (push * nearness.powi(3)))
}
