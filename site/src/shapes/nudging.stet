// Where a curve happens to touch itself exactly, its corners are nudged by less than a pixel, until
// it either crosses or misses. The same curve is always nudged in the same way.
import random
import ../rules/geometry { Point }
import ../rules/loops { edges_through }
import ./crystal { Crystal }
import ./plane

// How far a corner moves in one nudge, and how many rounds of them are tried.
const nudge_length = 4.0
const most_rounds = 24

// A pinned corner is never nudged.
pub data Corner { at: Point, is_pinned: Bool }

pub fn points_of(corners: [Corner]) -> List<Point> { corners.map(corner => corner.at) }

// It's none if the line is too tangled to nudge apart.
pub fn nudged_apart(take corners: List<Corner>) -> Crystal? {
  claim if Crystal.with_corners(points_of(old corners)) is not none {
    result?.line.corners() == points_of(old corners)
  }

  claim if result is some(made) {
    made.line.corners().size == old corners.size and every i, corner in old corners {
      not corner.is_pinned or made.line.corners()[i] == corner.at
    }
  }

  spec given = corners
  var rng = random.new(1)
  for round in 0..most_rounds {
    invariant if round == 0 {
      corners == given
    } else {
      Crystal.with_corners(points_of(given)) is none
    }

    invariant are_pinned_alike(given, corners)

    if Crystal.with_corners(points_of(corners)) is some(crystal) { return crystal }
    for i in corners_to_nudge(corners) {
      invariant are_pinned_alike(given, corners)

      nudge = plane.polar(nudge_length, rng.float() * 360.0)
      corners[i].at = plane.nearest_point(plane.of_point(corners[i].at) + nudge)
    }
  }

  none
}

spec fn are_pinned_alike(before: [Corner], after: [Corner]) -> Bool {
  after.size == before.size
    and every i in 0..before.size { not before[i].is_pinned or after[i] == before[i] }
}

// These are the corners that lie on another edge, and for a pinned one, the start of that edge. If
// none does, then three strands meet at a point, which is rare enough that it will do to nudge all
// that aren't pinned.
fn corners_to_nudge(corners: [Corner]) -> List<Size> {
  edges = edges_through(points_of(corners))
  positions = List.filled_by(corners.size, i => Size(i))
  touching = positions.filter(i => edges.count(edge => edge.covers(corners[i].at)) > 2)
  stuck = touching.filter(i => corners[i].is_pinned)
  loose = positions.filter(i => not corners[i].is_pinned)
  to_blame = loose.filter(i => touching.has(i) or stuck.any(it => edges[i].covers(corners[it].at)))
  if to_blame.is_empty() { loose } else { to_blame }
}
