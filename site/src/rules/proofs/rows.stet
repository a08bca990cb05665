// How two edges lie along a row of the slide, and which is the nearer to a point.
//
// `Edge.turn_around` treats a point as if it were a hair to the east, and a much smaller hair to
// the south. So a tie on a row is settled by what happens just below it.
part of spread

spec fn spans(edge: Edge, row: Int) -> Bool {
  edge.from.y <= row < edge.to.y or edge.to.y <= row < edge.from.y
}

spec fn height(edge: Edge) -> Int { (edge.to.y - edge.from.y).abs() }

// How far east of the point the edge passes, a billionth of a unit below it. That's multiplied by a
// billion, and by the edge's height.
spec fn reach(edge: Edge, point: Point) -> Int {
  opaque
  across = 1_000_000_000 * edge.side_of(point) + edge.to.x - edge.from.x
  if edge.from.y < edge.to.y { across } else { -across }
}

// The other edge passes east of the point, and nearer than `edge` does.
spec fn hides(other: Edge, edge: Edge, point: Point) -> Bool {
  other.turn_around(point) != 0
    and reach(other, point) * height(edge) < reach(edge, point) * height(other)
}

spec fn nearest_east(edges: [Edge], point: Point) -> Int? {
  claim match result {
    none => every edge in edges { edge.turn_around(point) == 0 }
    some(i) => 0 <= i < edges.size
      and edges[i].turn_around(point) != 0
      and every other in edges { not hides(other, edges[i], point) }
  }

  last = edges.last() else return none
  earlier = nearest_east(edges[..edges.size - 1], point) else {
    return if last.turn_around(point) != 0 { edges.size - 1 } else { none }
  }

  if not hides(last, edges[earlier], point) { return earlier }
  prove every other in edges {
    if hides(other, last, point) { hides(other, edges[earlier], point) }
  } by {
    ratios_are_ordered(
      reach(other, point),
      height(other),
      reach(last, point),
      height(last),
      reach(edges[earlier], point),
      height(edges[earlier]),
    )
  }

  edges.size - 1
}

proof fn ratios_are_ordered(a: Int, b: Int, c: Int, d: Int, e: Int, f: Int) {
  require b > 0, d > 0, f > 0, a * d < c * b, c * f < e * d
  claim a * f < e * b
}

// Its sign says which side of `edge` the other one is on, at this row.
spec fn side_at(edge: Edge, other: Edge, row: Int) -> Int {
  opaque
  edge.side_of(other.from) * (other.to.y - row) + edge.side_of(other.to) * (row - other.from.y)
}

// How much `side_at` grows from one row to the next.
spec fn slant(edge: Edge, other: Edge) -> Int { edge.side_of(other.to) - edge.side_of(other.from) }

// Whether `other` is east of `edge` at this row.
spec fn is_behind(other: Edge, edge: Edge, row: Int) -> Bool {
  side = if side_at(edge, other, row) != 0 { side_at(edge, other, row) } else { slant(edge, other) }
  if (edge.from.y < edge.to.y) == (other.from.y < other.to.y) { side <= 0 } else { side >= 0 }
}

spec fn turn_if_behind(other: Edge, edge: Edge, row: Int) -> Int {
  if not spans(other, row) or not is_behind(other, edge, row) { return 0 }
  if other.from.y < other.to.y { 1 } else { -1 }
}

// The edges that pass east of a point are those behind the nearest one.
proof fn passes_east_if_behind(point: Point, edge: Edge, other: Edge) {
  require edge.turn_around(point) != 0, not hides(other, edge, point)
  claim other.turn_around(point) == turn_if_behind(other, edge, point.y)

  drop = edge.to.y - edge.from.y
  other_drop = other.to.y - other.from.y
  side = side_at(edge, other, point.y)
  prove side == edge.side_of(point) * other_drop - other.side_of(point) * drop
  if other.turn_around(point) != 0 {
    lead = 1_000_000_000 * side + slant(edge, other)
    prove reach(edge, point) * height(other) - reach(other, point) * height(edge)
      == if (drop > 0) == (other_drop > 0) { lead } else { -lead }
  } else if spans(other, point.y) {
    sign_of_product(edge.side_of(point), other_drop)
    sign_of_product(other.side_of(point), drop)
  }
}

spec fn has_sign_of_product(value: Int, a: Int, b: Int) -> Bool {
  (value == 0) == (a == 0 or b == 0) and (value > 0) == ((a > 0 and b > 0) or (a < 0 and b < 0))
}

proof fn sign_of_product(a: Int, b: Int) { claim has_sign_of_product(a * b, a, b) }

proof fn between_rows(edge: Edge, other: Edge, row: Int, other_row: Int) {
  spec growth = side_at(edge, other, row) - side_at(edge, other, other_row)
  claim has_sign_of_product(growth, slant(edge, other), row - other_row)

  prove growth == slant(edge, other) * (row - other_row)
}

// What's known at the rows of the other edge's two ends.
proof fn at_the_ends(edge: Edge, other: Edge) {
  spec drop = other.to.y - other.from.y
  claim has_sign_of_product(side_at(edge, other, other.from.y), edge.side_of(other.from), drop)
  claim has_sign_of_product(side_at(edge, other, other.to.y), edge.side_of(other.to), drop)
}

proof fn either_way(edge: Edge, other: Edge, row: Int) {
  claim side_at(edge, other, row) == -side_at(other, edge, row)
  claim slant(edge, other) == -slant(other, edge)
}

proof fn covers_by_row(edge: Edge, point: Point) {
  spec is_level = min(edge.from.y, edge.to.y) <= point.y <= max(edge.from.y, edge.to.y)
  claim if height(edge) > 0 and is_level and edge.side_of(point) == 0 { edge.covers(point) }
}
