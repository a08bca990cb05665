// Picking two places on a loop, and parting it there.
import ../rules/geometry { Edge, Point }
import ../rules/loops { Loop }
import ./curve
import ./plane { Vector, distance, of_point }

// A tap this close to the line picks a place on it.
const picking_reach = 400.0

// The two places have to be at least this much line apart.
const shortest_cut = 300.0

// Two lengths are the same if only rounding could tell them apart.
const rounding = 0.001

// A shorter edge than this, between whole-number points, would head the wrong way.
const shortest_edge = 10.0

// A place on one of a loop's edges, which is `walked` along the line from its first corner.
pub data Mark { edge: Size, spot: Vector, walked: F64 }

// The stretch that goes runs forward from `from` to `to`.
pub data Cut { from: Mark, to: Mark }

pub fn Mark.near(line: Loop, tap: Vector) -> Mark? {
  var nearest: Mark? = none, reach = picking_reach + rounding, walked = 0.0
  for i, edge in line.edges {
    (from, to) = (of_point(edge.from), of_point(edge.to))
    spot = plane.nearest_between(from, to, tap)
    if distance(spot, tap) < reach {
      nearest = Mark { edge: i, spot, walked: walked + distance(from, spot) }
      reach = distance(spot, tap)
    }

    walked += distance(from, to)
  }

  nearest
}

// The shorter stretch goes, or in a tie the one that runs forward from the first mark.
pub fn Cut.between(line: Loop, first: Mark, second: Mark) -> Cut? {
  total = curve.length(line.corners().map(of_point))
  forward = (second.walked - first.walked).floor_mod(total)
  backward = total - forward
  if min(forward, backward) < shortest_cut - rounding { return none }
  if forward <= backward + rounding { return Cut { from: first, to: second } }
  Cut { from: second, to: first }
}

pub fn Cut.removed(self, line: Loop) -> List<Point> { stretch(line, @from, @to) }

pub fn Cut.kept(self, line: Loop) -> List<Point> {
  require @from.edge < line.edges.size, @to.edge < line.edges.size

  // Every edge that the cut doesn't touch is kept where it was, running the same way.
  claim every i, edge in line.edges {
    if @spares(i) {
      any at in 1..result.size { Edge { from: result[at - 1], to: result[at] } == edge }
    }
  }

  // Apart from its two ends, what's kept is nothing but the loop's own edges.
  claim every at in 2..result.size - 1 {
    line.edges.has(Edge { from: result[at - 1], to: result[at] })
  }

  stretch(line, @to, @from)
}

spec fn Cut.spares(self, edge: Size) -> Bool {
  if @from.edge < @to.edge or (@from.edge == @to.edge and @from.walked < @to.walked) {
    edge < @from.edge or edge > @to.edge
  } else {
    @to.edge < edge < @from.edge
  }
}

// The way forward along the line from one mark to another. A mark that's all but on the corner
// beside it is taken to be that corner.
fn stretch(line: Loop, from: Mark, to: Mark) -> List<Point> {
  var points = corners_between(line, from, to)
  if not is_beside(points.first(), from) { points.insert(0, plane.nearest_point(from.spot)) }
  if not is_beside(points.last(), to) { points.push(plane.nearest_point(to.spot)) }
  points
}

fn is_beside(corner: Point?, mark: Mark) -> Bool {
  corner is some(point) and distance(of_point(point), mark.spot) < shortest_edge
}

fn corners_between(line: Loop, from: Mark, to: Mark) -> List<Point> {
  passed = if from.edge < to.edge or (from.edge == to.edge and from.walked <= to.walked) {
    line.edges[from.edge..to.edge].list()
  } else {
    line.edges[from.edge..] + line.edges[..to.edge]
  }

  passed.map(edge => edge.to)
}
