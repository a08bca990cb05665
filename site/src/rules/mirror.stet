// The proof that reversing a loop negates its turns, and keeps its crossings. That it runs over the
// same samples is `disks.either_way`.
import ./geometry { Edge, Point }
import ./loops { Loop, crossings_among }

pub proof fn reversing_twice(line: Loop) { claim line.reversed().reversed() == line }

pub proof fn turns_are_negated(line: Loop, point: Point) {
  claim line.reversed().turns_around(point) == -line.turns_around(point)

  turns_along(line.edges, point)
}

pub proof fn crossings_stay(line: Loop) {
  claim crossings_among(line.reversed().edges) == crossings_among(line.edges)

  crossings_along(line.edges)
}

spec fn backward(edges: [Edge]) -> [Edge] { edges.reversed().map(edge => edge.reversed()) }

proof fn turns_along(edges: [Edge], point: Point) {
  claim backward(edges).sum(edge => edge.turn_around(point))
    == -edges.sum(edge => edge.turn_around(point))

  if edges.size > 0 {
    prove backward(edges) == backward(edges[1..]) + [edges[0].reversed()]
    turns_along(edges[1..], point)
  }
}

proof fn crossings_along(edges: [Edge]) {
  claim crossings_among(backward(edges)) == crossings_among(edges)

  if edges.size > 0 {
    prove backward(edges) == backward(edges[1..]) + [edges[0].reversed()]
    crossings_along(edges[1..])
    from_the_front(edges)
    crossed_either_way(edges[1..], edges[0])
  }
}

proof fn crossed_either_way(edges: [Edge], other: Edge) {
  claim backward(edges).count(edge => edge.crosses(other.reversed()))
    == edges.count(edge => other.crosses(edge))

  if edges.size > 0 {
    prove backward(edges) == backward(edges[1..]) + [edges[0].reversed()]
    crossed_either_way(edges[1..], other)
  }
}

// `crossings_among` takes off the last edge, but taking off the first gives the same count.
proof fn from_the_front(edges: [Edge]) {
  require edges.size > 0
  claim crossings_among(edges)
    == crossings_among(edges[1..]) + edges[1..].count(edge => edges[0].crosses(edge))

  if edges.size > 1 { from_the_front(edges[..edges.size - 1]) }
}
