// The proof that `Loop.turns_around` is the number that the puzzle means. It's zero outside the
// loop, and on any straight step it changes by one for each strand that's crossed. Every point can
// be reached from outside by such steps, so no other way of counting has both properties.
import ./geometry { Edge, Point }
import ./loops { Loop }

// The step neither starts nor ends on the line, and doesn't go through one of its corners.
pub spec fn is_clear(line: Loop, step: Edge) -> Bool {
  every edge in line.edges { is_clear_of(edge, step) }
}

pub spec fn is_clear_of(edge: Edge, step: Edge) -> Bool {
  not (edge.covers(step.from)
    or edge.covers(step.to)
    or step.covers(edge.from)
    or step.covers(edge.to))
}

// This is 1 if the step crosses the edge from its left to its right, which is the way into a
// clockwise loop. It's -1 for the other way, and 0 if they don't cross.
pub spec fn passage(edge: Edge, step: Edge) -> Int {
  if not edge.crosses(step) { 0 } else if edge.side_of(step.to) > 0 { 1 } else { -1 }
}

pub proof fn turns_change_by_the_strands_crossed(line: Loop, step: Edge) {
  require is_clear(line, step)
  claim line.turns_around(step.to) - line.turns_around(step.from)
    == line.edges.sum(edge => passage(edge, step))

  along_a_path(line.edges, step)
}

// A way from one point to another in clear steps, which can follow a region around its bends.
pub spec fn is_route(line: Loop, steps: [Edge], from: Point, to: Point) -> Bool {
  steps.size >= 1
    and steps[0].from == from
    and steps[steps.size - 1].to == to
    and (every i in 1..steps.size { steps[i - 1].to == steps[i].from })
    and (every step in steps { is_clear(line, step) })
}

pub spec fn strands_crossed(line: Loop, steps: [Edge]) -> Int {
  claim result >= 0

  steps.sum(step => line.edges.count(edge => edge.crosses(step)))
}

// The count stays the same on a route that crosses no strand, and changes by one if it crosses one.
pub proof fn along_a_route(line: Loop, steps: [Edge], from: Point, to: Point) {
  require is_route(line, steps, from, to), strands_crossed(line, steps) <= 1
  claim (line.turns_around(to) - line.turns_around(from)).abs() == strands_crossed(line, steps)

  last = steps[steps.size - 1]
  turns_change_by_the_strands_crossed(line, last)
  with_few_crossed(line.edges, last)
  if steps.size > 1 {
    along_a_route(line, steps[..steps.size - 1], from, last.from)
  }
}

pub proof fn no_turns_outside(line: Loop, point: Point) {
  require (every edge in line.edges { point.y < edge.from.y })
    or (every edge in line.edges { point.y > edge.from.y })
  claim line.turns_around(point) == 0
}

// The step casts a shadow to its right. This is 1 or -1 for a corner in that shadow, by whether the
// step goes down or up, and otherwise 0.
pub spec fn shadow(step: Edge, corner: Point) -> Int {
  if step.from.y < corner.y <= step.to.y and step.side_of(corner) < 0 { return 1 }
  if step.to.y < corner.y <= step.from.y and step.side_of(corner) > 0 { return -1 }
  0
}

// An edge can only enter or leave the shadow by its top, by its bottom or across the step.
pub proof fn along_one_edge(edge: Edge, step: Edge) {
  require is_clear_of(edge, step)
  claim edge.turn_around(step.to) - edge.turn_around(step.from)
    == passage(edge, step) + shadow(step, edge.from) - shadow(step, edge.to)
}

// Along a path, the shadows of the inner corners cancel. If the path is closed, they all do.
proof fn along_a_path(path: [Edge], step: Edge) {
  require path.size >= 1
  require every i in 1..path.size { path[i - 1].to == path[i].from }
  require every edge in path { is_clear_of(edge, step) }
  claim path.sum(edge => edge.turn_around(step.to)) - path.sum(edge => edge.turn_around(step.from))
    == path.sum(edge => passage(edge, step))
      + shadow(step, path[0].from)
      - shadow(step, path[path.size - 1].to)

  along_one_edge(path[path.size - 1], step)
  if path.size > 1 { along_a_path(path[..path.size - 1], step) }
}

proof fn with_few_crossed(edges: [Edge], step: Edge) {
  spec crossed = edges.count(edge => edge.crosses(step))
  claim if crossed <= 1 { edges.sum(edge => passage(edge, step)).abs() == crossed }

  if edges.size > 0 { with_few_crossed(edges[..edges.size - 1], step) }
}
