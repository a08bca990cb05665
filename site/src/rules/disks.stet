// Whether the line runs over a sample, and whether it only grazes it.
import ./geometry { Edge, Point, Share }
import ./loops { Loop }

part proofs/disks

// A sample is a small disk, and the line has to keep off it.
pub const sample_radius = 270

// A line that runs over a sample only grazes it if it keeps at least this far from its middle.
pub const core_radius = 150

pub type Radius = Int where 0 < it <= sample_radius

// Some place on the line is less than a sample's radius from the center. This is the yardstick for
// `runs_over`, so it uses none of its helpers.
pub spec fn enters_disk(line: Loop, center: Point) -> Bool {
  any edge in line.edges { edge_enters_disk(edge, center, sample_radius) }
}

// The line enters the sample, but no place on it is in the sample's core.
pub spec fn is_grazing(line: Loop, center: Point) -> Bool {
  enters_disk(line, center)
    and every edge in line.edges { not edge_enters_disk(edge, center, core_radius) }
}

spec fn edge_enters_disk(edge: Edge, center: Point, radius: Radius) -> Bool {
  any share: Share { is_in_disk(edge, share, center, radius) }
}

// Every length here is multiplied by `whole`, to keep it a whole number.
spec fn is_in_disk(edge: Edge, share: Share, center: Point, radius: Radius) -> Bool {
  x = (edge.from.x - center.x) * share.whole + (edge.to.x - edge.from.x) * share.part
  y = (edge.from.y - center.y) * share.whole + (edge.to.y - edge.from.y) * share.part
  reach = radius * share.whole
  0 <= share.part <= share.whole and x * x + y * y < reach * reach
}

pub fn runs_over(line: Loop, center: Point) -> Bool {
  claim result == enters_disk(line, center)

  line.edges.any(edge => comes_near(edge, center))
}

pub fn grazes(line: Loop, center: Point) -> Bool {
  claim result == is_grazing(line, center)

  runs_over(line, center)
    and not line.edges.any(edge => comes_near(edge, center, radius: core_radius))
}

pub proof fn either_way(line: Loop, center: Point) {
  claim enters_disk(line.reversed(), center) == enters_disk(line, center)

  prove every edge: Edge {
    comes_near(edge.reversed(), center) == comes_near(edge, center)
  }

  prove runs_over(line.reversed(), center) == runs_over(line, center)
}

pub fn comes_near(edge: Edge, point: Point, radius: Radius = sample_radius) -> Bool {
  claim result == edge_enters_disk(edge, point, radius)

  // A sample that lies right on the line is never given a thickness.
  claim if edge.covers(point) { result }

  proof the_nearest_place_decides(edge, point, radius)
  reach = radius * radius
  if progress_along(edge, point) <= 0 { return distance_squared(edge.from, point) < reach }
  length_squared = distance_squared(edge.from, edge.to)
  if progress_along(edge, point) >= length_squared {
    return distance_squared(edge.to, point) < reach
  }

  prove reach * length_squared > 0
  edge.side_of(point) * edge.side_of(point) < reach * length_squared
}

// How far along the edge the point is, times the edge's length.
fn progress_along(edge: Edge, point: Point) -> Int {
  (edge.to.x - edge.from.x) * (point.x - edge.from.x)
    + (edge.to.y - edge.from.y) * (point.y - edge.from.y)
}

fn distance_squared(a: Point, b: Point) -> Int {
  (a.x - b.x) * (a.x - b.x) + (a.y - b.y) * (a.y - b.y)
}
