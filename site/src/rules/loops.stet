// A closed line, and the two things that the puzzle asks about it: how often it turns around a
// point, and how often it crosses itself.
import ./geometry { Edge, Point }

pub type Loop { pub readonly edges: List<Edge> }
  claim @edges.size >= 3
  // It's one unbroken line, which ends where it began.
  claim every i in 0..@edges.size { @edges[i].to == @edges[following(i, @edges.size)].from }
  // It meets itself only by crossing. So two strands never lie on top of each other, where they
  // would look like one strand that changes the thickness by two layers, or by none.
  claim is_tidy(@edges)

// The position after this one in a ring of `size` items.
pub fn following(position: Size, size: Size) -> Size {
  if position + 1 >= size { 0 } else { position + 1 }
}

// No corner lies on an edge, apart from the two edges that it joins.
spec fn is_tidy(edges: [Edge]) -> Bool {
  every i in 0..edges.size {
    every j in 0..edges.size {
      if edges[i].covers(edges[j].from) { j == i or j == following(i, edges.size) }
    }
  }
}

fn check_tidy(edges: [Edge]) -> Bool {
  claim result == is_tidy(edges)

  for i, edge in edges {
    for j, other in edges {
      if edge.covers(other.from) and j != i and j != following(i, edges.size) { return false }
    }
  }

  true
}

pub fn edges_through(corners: [Point]) -> List<Edge> {
  List.filled_by(corners.size, i => Edge {
    from: corners[i],
    to: corners[following(i, corners.size)],
  })
}

// Joins the corners in order. It's none if the line would touch itself without crossing.
pub fn Loop.through(corners: [Point]) -> Loop? {
  claim (result is not none) == (corners.size >= 3 and is_tidy(edges_through(corners)))
  claim if result is some(made) { made.corners() == corners }

  edges = edges_through(corners)
  if edges.size < 3 or not check_tidy(edges) { return none }
  Loop { edges }
}

pub fn Loop.corners(self) -> List<Point> { @edges.map(edge => edge.from) }

// The same edges, run the other way from the same first corner.
pub fn Loop.reversed(self) -> Loop {
  Loop { edges: @edges.reversed().map(edge => edge.reversed()) }
}

// The line's net clockwise turns around a point that it doesn't pass through.
pub fn Loop.turns_around(self, point: Point) -> Int { @edges.sum(edge => edge.turn_around(point)) }

// The positions of two edges that cross.
pub data Crossing { earlier: Size, later: Size }

// Every pair of edges that cross. Three strands through one point make three crossings.
pub fn Loop.crossings(self) -> List<Crossing> {
  claim lists_crossings(result, @edges, @edges.size, 0)
  claim result.size == crossings_among(@edges)

  var found = List<Crossing>()
  for later, edge in @edges {
    invariant found.size == crossings_among(@edges[..later])

    for earlier in 0..later {
      invariant lists_crossings(found, @edges, later, earlier)
      invariant found.size
        == crossings_among(@edges[..later]) + @edges[..earlier].count(it => it.crosses(edge))

      if @edges[earlier].crosses(edge) { found.push(Crossing { earlier, later }) }
    }
  }

  found
}

// How many pairs of the edges cross.
pub spec fn crossings_among(edges: [Edge]) -> Int {
  claim result >= 0

  last = edges.last() else return 0
  earlier = edges[..edges.size - 1]
  crossings_among(earlier) + earlier.count(edge => edge.crosses(last))
}

// Of the pairs that come before (`later`, `earlier`), the list has each one that crosses, once, and
// nothing else.
spec fn lists_crossings(found: [Crossing], edges: [Edge], later: Int, earlier: Int) -> Bool {
  (every pair: Crossing {
    found.has(pair)
      == (is_crossing(pair, edges)
        and (pair.later < later or (pair.later == later and pair.earlier < earlier)))
  })
    and (every j in 0..found.size {
      every i in 0..j { found[i] != found[j] }
    })
}

spec fn is_crossing(pair: Crossing, edges: [Edge]) -> Bool {
  pair.earlier < pair.later < edges.size and edges[pair.earlier].crosses(edges[pair.later])
}
