// Whether the line runs over a sample.
import ./geometry { Edge, Point, Share }
import ./loops { Loop }

part proofs/disks

// A sample is a small disk, and the line has to keep off it.
pub const sample_radius = 270

// Some place on the line is less than a sample's radius from the center. This is the yardstick for
// `runs_over`, so it uses none of its helpers.
pub spec fn enters_disk(line: Loop, center: Point) -> Bool {
  any edge in line.edges { edge_enters_disk(edge, center) }
}

spec fn edge_enters_disk(edge: Edge, center: Point) -> Bool {
  any share: Share { is_in_disk(edge, share, center) }
}

// Every length here is multiplied by `whole`, to keep it a whole number.
spec fn is_in_disk(edge: Edge, share: Share, center: Point) -> Bool {
  x = (edge.from.x - center.x) * share.whole + (edge.to.x - edge.from.x) * share.part
  y = (edge.from.y - center.y) * share.whole + (edge.to.y - edge.from.y) * share.part
  radius = sample_radius * share.whole
  0 <= share.part <= share.whole and x * x + y * y < radius * radius
}

pub fn runs_over(line: Loop, center: Point) -> Bool {
  claim result == enters_disk(line, center)

  line.edges.any(edge => comes_near(edge, center))
}

pub proof fn either_way(line: Loop, center: Point) {
  claim enters_disk(line.reversed(), center) == enters_disk(line, center)

  prove every edge: Edge {
    comes_near(edge.reversed(), center) == comes_near(edge, center)
  }

  prove runs_over(line.reversed(), center) == runs_over(line, center)
}

fn comes_near(edge: Edge, point: Point) -> Bool {
  claim result == edge_enters_disk(edge, point)

  // A sample that lies right on the line is never given a thickness.
  claim if edge.covers(point) { result }

  proof the_nearest_place_decides(edge, point)
  reach = sample_radius * sample_radius
  if progress_along(edge, point) <= 0 { return distance_squared(edge.from, point) < reach }
  length_squared = distance_squared(edge.from, edge.to)
  if progress_along(edge, point) >= length_squared {
    return distance_squared(edge.to, point) < reach
  }

  edge.side_of(point) * edge.side_of(point) < reach * length_squared
}

// How far along the edge the point is, times the edge's length.
fn progress_along(edge: Edge, point: Point) -> Int {
  (edge.to.x - edge.from.x) * (point.x - edge.from.x)
    + (edge.to.y - edge.from.y) * (point.y - edge.from.y)
}

fn distance_squared(a: Point, b: Point) -> Int {
  (a.x - b.x) * (a.x - b.x) + (a.y - b.y) * (a.y - b.y)
}
