// Adding up the climbs of a walk along the line. Each crossing is one climb up and one climb down.
part of spread

// The climbs along each of the steps.
spec fn all_climbs(edges: [Edge], steps: [Edge], way: Int) -> Int {
  claim result >= 0

  last = steps.last() else return 0
  all_climbs(edges, steps[..steps.size - 1], way) + climbs(edges, last, way)
}

proof fn up_one_way_is_down_the_other(a: Edge, b: Edge) {
  claim passage(a, b) == -passage(b, a), a.crosses(b) == b.crosses(a)
}

proof fn with_one_more_edge(edges: [Edge], steps: [Edge], way: Int) {
  require edges.size > 0

  spec last = edges[edges.size - 1]
  claim all_climbs(edges, steps, way)
    == all_climbs(edges[..edges.size - 1], steps, way) + climbs(steps, last, -way)

  if steps.size == 0 { return }
  with_one_more_edge(edges, steps[..steps.size - 1], way)
  up_one_way_is_down_the_other(last, steps[steps.size - 1])
}

proof fn each_crossing_is_a_climb(edges: [Edge], step: Edge) {
  claim climbs(edges, step, 1) + climbs(edges, step, -1) == edges.count(edge => edge.crosses(step))

  if edges.size > 0 { each_crossing_is_a_climb(edges[..edges.size - 1], step) }
}

proof fn as_many_climbs_as_crossings(edges: [Edge], way: Int) {
  require way == 1 or way == -1
  claim all_climbs(edges, edges, way) == crossings_among(edges)

  if edges.size == 0 { return }
  (earlier, last) = (edges[..edges.size - 1], edges[edges.size - 1])
  as_many_climbs_as_crossings(earlier, way)
  with_one_more_edge(edges, earlier, way)
  each_crossing_is_a_climb(earlier, last)
}

proof fn no_edge_has_more_than_all(edges: [Edge], i: Size) {
  require i < edges.size
  claim edges.count(edge => edge.crosses(edges[i])) <= crossings_among(edges)

  (earlier, last) = (edges[..edges.size - 1], edges[edges.size - 1])
  if i < earlier.size { no_edge_has_more_than_all(earlier, i) }
}

proof fn to_the_next_edge(line: Loop, i: Size) {
  require i + 1 < line.edges.size

  spec edges = line.edges
  claim left_of(line, i + 1) - left_of(line, i)
    == climbs(edges, edges[i], 1) - climbs(edges, edges[i], -1)

  along_an_edge(line, i, edges.size)
  prove edges[..edges.size] == edges
  prove edges[i].to == edges[i + 1].from
}

// From the start of one edge to the start of a later one, or of the same.
proof fn along_a_stretch(line: Loop, from: Size, to: Size) {
  require from <= to < line.edges.size

  spec edges = line.edges
  claim left_of(line, to) - left_of(line, from)
    == (all_climbs(edges, edges[..to], 1) - all_climbs(edges, edges[..from], 1))
      - (all_climbs(edges, edges[..to], -1) - all_climbs(edges, edges[..from], -1))

  if from == to { return }
  along_a_stretch(line, from, to - 1)
  to_the_next_edge(line, to - 1)
}

proof fn climbs_add_up(edges: [Edge], earlier: Size, later: Size, way: Int) {
  require earlier < later <= edges.size
  claim all_climbs(edges, edges[..earlier], way) + climbs(edges, edges[earlier], way)
    <= all_climbs(edges, edges[..later], way)

  if earlier + 1 < later { climbs_add_up(edges, earlier, later - 1, way) }
}

proof fn from_edge_to_edge(line: Loop, i: Int, high: Int, j: Int, low: Int) {
  require is_beside(line, i, high), is_beside(line, j, low)
  claim high - low <= crossings_among(line.edges) + 1

  edges = line.edges
  if i == j {
    each_crossing_is_a_climb(edges, edges[i])
    no_edge_has_more_than_all(edges, i)
    return
  }

  // The walk goes up to the high count, or else down from it.
  (first, last, way) = if j < i { (j, i, 1) } else { (i, j, -1) }
  along_a_stretch(line, first, last)
  climbs_add_up(edges, first, last, -way)
  climbs_add_up(edges, last, edges.size, way)
  as_many_climbs_as_crossings(edges, way)
}
