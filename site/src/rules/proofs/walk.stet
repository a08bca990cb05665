// What happens to the count on the left of someone who walks along an edge: first for the whole
// edge, and then as far as a row. As in strands.stet, the shadows cancel around a closed line.
part of spread

spec fn preceding(position: Int, size: Int) -> Int {
  if position == 0 { size - 1 } else { position - 1 }
}

// This is 1 if east is on the edge's right, and otherwise 0.
spec fn east_of(edge: Edge) -> Int {
  Int(edge.to.y < edge.from.y or (edge.to.y == edge.from.y and edge.from.x < edge.to.x))
}

// The same for the corner between two edges.
spec fn east_of_corner(arriving: Edge, leaving: Edge) -> Int {
  claim 0 <= result <= 1

  if arriving.side_of(leaving.to) > 0 {
    min(east_of(arriving), east_of(leaving))
  } else {
    max(east_of(arriving), east_of(leaving))
  }
}

spec fn is_bend(arriving: Edge, leaving: Edge) -> Bool {
  arriving.to == leaving.from
    and not arriving.covers(leaving.to)
    and not leaving.covers(arriving.from)
}

proof fn are_neighbors_or_apart(line: Loop, i: Size, k: Size) {
  require i < line.edges.size, k < line.edges.size

  spec edges = line.edges
  claim edges[k].to == edges[following(k, edges.size)].from
  claim if k == preceding(i, edges.size) {
    is_bend(edges[k], edges[i])
  } else if k == following(i, edges.size) {
    is_bend(edges[i], edges[k])
  } else {
    k == i or is_clear_of(edges[k], edges[i])
  }
}

spec fn change_along(edge: Edge, other: Edge) -> Int {
  other.turn_around(edge.to)
    - other.turn_around(edge.from)
    - shadow(edge, other.from)
    + shadow(edge, other.to)
}

proof fn along_after(other: Edge, edge: Edge) {
  require is_bend(other, edge)
  claim change_along(edge, other) == east_of(edge) - east_of_corner(other, edge)
  claim passage(other, edge) == 0
}

proof fn along_before(other: Edge, edge: Edge) {
  require is_bend(edge, other)
  claim change_along(edge, other) == east_of_corner(edge, other) - east_of(edge)
  claim passage(other, edge) == 0
}

proof fn along_itself(edge: Edge) {
  claim change_along(edge, edge) == 0, passage(edge, edge) == 0
}

spec fn corner_after(line: Loop, done: Int) -> Point {
  require 0 <= done <= line.edges.size

  line.edges[if done == line.edges.size { 0 } else { done }].from
}

// This counts what the first `done` edges add along edge `i`.
proof fn along_an_edge(line: Loop, i: Size, done: Size) {
  require i < line.edges.size, done <= line.edges.size

  spec (edge, others) = (line.edges[i], line.edges[..done])
  spec (before, after) = (preceding(i, line.edges.size), following(i, line.edges.size))
  claim others.sum(other => other.turn_around(edge.to))
      - others.sum(other => other.turn_around(edge.from))
    == climbs(others, edge, 1)
      - climbs(others, edge, -1)
      + shadow(edge, corner_after(line, 0))
      - shadow(edge, corner_after(line, done))
      + (if before < done { east_of(edge) - east_of_corner(line.edges[before], edge) } else { 0 })
      + (if after < done { east_of_corner(edge, line.edges[after]) - east_of(edge) } else { 0 })

  if done == 0 { return }
  along_an_edge(line, i, done - 1)
  are_neighbors_or_apart(line, i, done - 1)
  other = line.edges[done - 1]
  if done - 1 == before {
    along_after(other, edge)
  } else if done - 1 == after {
    along_before(other, edge)
  } else if done - 1 == i {
    along_itself(edge)
  } else {
    along_one_edge(other, edge)
  }
}

// The shadow of the part of the edge that comes before this row.
spec fn short_shadow(edge: Edge, row: Int, corner: Point) -> Int {
  if edge.from.y < corner.y <= row and edge.side_of(corner) < 0 { return 1 }
  if row < corner.y <= edge.from.y and edge.side_of(corner) > 0 { return -1 }
  0
}

spec fn change_to_row(row: Int, edge: Edge, other: Edge) -> Int {
  turn_if_behind(other, edge, row)
    - other.turn_around(edge.from)
    - short_shadow(edge, row, other.from)
    + short_shadow(edge, row, other.to)
}

// A crossing counts if it comes before the row, and otherwise doesn't.
proof fn to_row_apart(row: Coordinate, edge: Edge, other: Edge) {
  require spans(edge, row), is_clear_of(other, edge)

  spec change = change_to_row(row, edge, other)
  claim change == 0 or change == passage(other, edge)

  if height(other) == 0 { return }
  at_the_ends(edge, other)
  at_the_ends(other, edge)
  either_way(edge, other, edge.from.y)
  covers_by_row(edge, other.from)
  covers_by_row(edge, other.to)
  covers_by_row(other, edge.from)
  covers_by_row(other, edge.to)
  between_rows(edge, other, row, edge.from.y)
  between_rows(edge, other, row, edge.to.y)
  between_rows(edge, other, row, other.from.y)
  between_rows(edge, other, row, other.to.y)
  between_rows(edge, other, edge.from.y, other.from.y)
}

proof fn to_row_after(row: Coordinate, edge: Edge, other: Edge) {
  require spans(edge, row), is_bend(other, edge)
  claim change_to_row(row, edge, other) == east_of(edge) - east_of_corner(other, edge)

  at_the_ends(edge, other)
  between_rows(edge, other, row, other.to.y)
  covers_by_row(edge, other.from)
  prove other.side_of(edge.to) == edge.side_of(other.from)
}

proof fn to_row_before(row: Coordinate, edge: Edge, other: Edge) {
  require spans(edge, row), is_bend(edge, other)
  claim change_to_row(row, edge, other) == 0

  at_the_ends(edge, other)
  between_rows(edge, other, row, other.from.y)
  covers_by_row(other, edge.from)
}

// This counts what the first `done` edges add from the start of edge `i` to a point, for which it's
// the nearest edge to the east.
proof fn toward_an_edge(line: Loop, point: Point, i: Size, done: Size) {
  require i < line.edges.size, done <= line.edges.size
  require line.edges[i].turn_around(point) != 0
  require every other in line.edges { not hides(other, line.edges[i], point) }

  spec (edge, others) = (line.edges[i], line.edges[..done])
  spec before = preceding(i, line.edges.size)
  spec by_crossings = others.sum(other => other.turn_around(point))
    - others.sum(other => other.turn_around(edge.from))
    - short_shadow(edge, point.y, corner_after(line, 0))
    + short_shadow(edge, point.y, corner_after(line, done))
    - (if before < done { east_of(edge) - east_of_corner(line.edges[before], edge) } else { 0 })
    - (if i < done { 1 - 2 * east_of(edge) } else { 0 })
  claim -climbs(others, edge, -1) <= by_crossings <= climbs(others, edge, 1)

  if done == 0 { return }
  toward_an_edge(line, point, i, done - 1)
  are_neighbors_or_apart(line, i, done - 1)
  other = line.edges[done - 1]
  passes_east_if_behind(point, edge, other)
  if done - 1 == before {
    to_row_after(point.y, edge, other)
  } else if done - 1 == following(i, line.edges.size) {
    to_row_before(point.y, edge, other)
  } else if done - 1 != i {
    to_row_apart(point.y, edge, other)
  }
}
