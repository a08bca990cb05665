// The proof that depth costs crossings: two counts of turns differ by at most one more than the
// number of crossings.
//
// Someone who walks along the line, just to its left, sees the count change only at crossings. They
// pass each crossing twice, going up once and down once. And every point's count is that of one
// side or the other of the nearest strand to its east.
import ./geometry { Coordinate, Edge, Point }
import ./loops { Loop, crossings_among, following }
import ./strands { along_one_edge, is_clear_of, passage, shadow }

part proofs/rows
part proofs/walk
part proofs/climbs

pub proof fn depth_costs_crossings(line: Loop, a: Point, b: Point) {
  spec most = crossings_among(line.edges) + 1
  claim line.turns_around(a) - line.turns_around(b) <= most
  claim line.turns_around(a).abs() <= most

  // Nothing turns around the southernmost corner, so zero is beside the line too.
  outside = southernmost(line.edges)
  prove line.turns_around(line.edges[outside].from) == 0
  prove is_beside(line, outside, 0)
  (near_a, near_b) = (edge_beside(line, a), edge_beside(line, b))
  from_edge_to_edge(line, near_a, line.turns_around(a), near_b, line.turns_around(b))
  from_edge_to_edge(line, near_a, line.turns_around(a), outside, 0)
  from_edge_to_edge(line, outside, 0, near_a, line.turns_around(a))
}

// The count just to the left of the line, at the start of this edge.
spec fn left_of(line: Loop, i: Int) -> Int {
  require 0 <= i < line.edges.size

  line.turns_around(line.edges[i].from)
    - east_of_corner(line.edges[preceding(i, line.edges.size)], line.edges[i])
}

// How many of the edges take the count up along the step, if `way` is 1, or down if it's -1.
spec fn climbs(edges: [Edge], step: Edge, way: Int) -> Int {
  edges.count(other => passage(other, step) == way)
}

// The count is within what either side of this edge could have, somewhere along it.
spec fn is_beside(line: Loop, i: Int, turns: Int) -> Bool {
  0 <= i < line.edges.size
    and left_of(line, i) - climbs(line.edges, line.edges[i], -1) <= turns
    and turns <= left_of(line, i) + 1 + climbs(line.edges, line.edges[i], 1)
}

spec fn edge_beside(line: Loop, point: Point) -> Int {
  claim is_beside(line, result, line.turns_around(point))

  if nearest_east(line.edges, point) is some(i) {
    proof toward_an_edge(line, point, i, line.edges.size)
    return i
  }

  prove line.turns_around(point) == 0
  prove line.turns_around(line.edges[southernmost(line.edges)].from) == 0
  southernmost(line.edges)
}

spec fn southernmost(edges: [Edge]) -> Int {
  require edges.size > 0
  claim 0 <= result < edges.size
  claim every edge in edges { edge.from.y <= edges[result].from.y }

  last = edges.size - 1
  if last == 0 { return 0 }
  earlier = southernmost(edges[..last])
  if edges[earlier].from.y < edges[last].from.y { last } else { earlier }
}
