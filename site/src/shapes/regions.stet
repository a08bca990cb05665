// Cuts a loop into the regions that it encloses, so that each can be painted.
//
// The crossings divide the line into arcs. Someone who walks along an arc, and turns right at every
// crossing, goes once around the region on their right hand. That gives only its outline. Its count
// comes from the rules, which are asked about a point inside it.
import ../rules/geometry { Coordinate, Edge, Point, slide_radius }
import ../rules/loops { Crossing, Loop }
import ./plane { Vector }

// A region's border, which runs clockwise.
pub type Outline = List<Vector>

// `turns` is the line's net clockwise turns around the region, as counted at the point `inside`.
pub data Region { outline: Outline, inside: Point, turns: Int }

// The region has the rules' own count, for a point that's in its outline and off the line.
pub spec fn Region.is_counted_by(self, line: Loop) -> Bool {
  @turns == line.turns_around(@inside)
    and holds(@outline, plane.of_point(@inside))
    and every edge in line.edges { not edge.covers(@inside) }
}

pub fn holds(outline: [Vector], spot: Vector) -> Bool {
  var is_inside = false
  for i, a in outline {
    b = outline[(i + 1) % outline.size]
    if (a.y > spot.y) != (b.y > spot.y)
        and spot.x < a.x + (spot.y - a.y) / (b.y - a.y) * (b.x - a.x) {
      is_inside = not is_inside
    }
  }

  is_inside
}

// It's none for a sliver that has no whole-number point in it. That's far thinner than a pixel, and
// the line is painted over it.
pub fn Region.within(take outline: Outline, line: Loop) -> Region? {
  claim if result is some(region) {
    region.is_counted_by(line) and identical(region.outline, outline)
  }

  inside = try point_within(outline, line)
  Region { outline, inside, turns: line.turns_around(inside) }
}

// This begins in the middle of the middle row, which nearly always does.
fn point_within(outline: [Vector], line: Loop) -> Point? {
  claim if result is some(point) {
    holds(outline, plane.of_point(point)) and every edge in line.edges { not edge.covers(point) }
  }

  top = plane.nearest_point(try outline.min_by(spot => spot.y)).y
  bottom = plane.nearest_point(try outline.max_by(spot => spot.y)).y
  for row in 0..=bottom - top {
    y = from_the_middle(top, bottom, row)
    for (left, right) in stretches_along(outline, y) {
      for column in 0..=right - left {
        point = Point { x: from_the_middle(left, right, column), y }
        if holds(outline, plane.of_point(point))
            and not line.edges.any(edge => edge.covers(point)) {
          return point
        }
      }
    }
  }

  none
}

// Counts up from the middle of the range, and then from its start.
fn from_the_middle(first: Coordinate, last: Coordinate, step: Int) -> Coordinate {
  first + ((last - first) / 2 + step) % (last - first + 1)
}

// The first and last whole numbers in each stretch of this row that's inside the outline.
fn stretches_along(outline: [Vector], row: Coordinate) -> List<(Coordinate, Coordinate)> {
  y = F64(row)
  var borders = List<F64>()
  for i, a in outline {
    b = outline[(i + 1) % outline.size]
    if (a.y > y) != (b.y > y) { borders.push(a.x + (y - a.y) / (b.y - a.y) * (b.x - a.x)) }
  }

  borders.sort_by(x => x)
  borders.chunks(2).map(
    ends => (
      ends[0].ceil().to_int_clamped(-slide_radius, slide_radius),
      ends[1].floor().to_int_clamped(-slide_radius, slide_radius),
    )
  )
}

// The line visits each crossing twice. Arc number n runs from visit n to the next one.
data Visit { crossing: Size, edge: Size, fraction: F64, spot: Vector, other_heads_right: Bool }

// One way of walking along an arc.
data Walk { arc: Size, is_forward: Bool }

type Network { corners: List<Vector>, visits: List<Visit>, partners: List<Size> }

// It's none if three strands meet at one point, since there's then no telling which turn is next.
pub fn outlines(line: Loop, crossings: [Crossing]) -> List<Outline>? {
  corners = line.corners().map(plane.of_point)
  visits = visits_in_order(line, crossings)
  if visits.is_empty() {
    return [if plane.signed_area(corners) > 0.0 { corners } else { corners.reversed() }]
  }

  for i in 1..visits.size {
    if visits[i - 1].edge == visits[i].edge and visits[i - 1].fraction == visits[i].fraction {
      return none
    }
  }

  var found = Network { corners, partners: partners_of(visits), visits }.outlines()

  // Only the outside is walked around counterclockwise.
  found.sort_by(outline => -plane.signed_area(outline))
  _ = found.pop()
  found
}

pub fn crossing_spot(line: Loop, crossing: Crossing) -> Vector {
  visit_to(0, line, crossing.earlier, line.edges[crossing.later]).spot
}

fn visits_in_order(line: Loop, crossings: [Crossing]) -> List<Visit> {
  var visits = List<Visit>()
  for number, crossing in crossings {
    visits.push(visit_to(number, line, crossing.earlier, line.edges[crossing.later]))
    visits.push(visit_to(number, line, crossing.later, line.edges[crossing.earlier]))
  }

  visits.sort_by(visit => (visit.edge, visit.fraction))
  visits
}

fn visit_to(crossing: Size, line: Loop, edge: Size, other: Edge) -> Visit {
  own = line.edges[edge]
  fraction = F64(other.side_of(own.from)) / F64(other.side_of(own.from) - other.side_of(own.to))
  spot = plane.of_point(own.from).mix(plane.of_point(own.to), fraction)
  Visit { crossing, edge, fraction, spot, other_heads_right: own.side_of(other.to) > 0 }
}

// For each visit, the position of the other visit to the same crossing.
fn partners_of(visits: [Visit]) -> List<Size> {
  var partners = List.filled(visits.size, Size(0)), first_visits = Map<Size, Size>()
  for position, visit in visits {
    first = first_visits.get_or_insert(visit.crossing, position)
    partners[first] = position
    partners[position] = first
  }

  partners
}

// Every region's outline, including that of the outside.
fn Network.outlines(self) -> List<Outline> {
  var found = List<Outline>(), walked = Set<Walk>()
  for arc in 0..@visits.size {
    for is_forward in [true, false] {
      start = Walk { arc, is_forward }
      if not walked.has(start) { found.push(@outline_from(start, edit walked)) }
    }
  }

  found
}

fn Network.outline_from(self, start: Walk, edit walked: Set<Walk>) -> Outline {
  var outline = List<Vector>(), walk = start
  while not walked.has(walk) {
    walked.add(walk)
    spots = if walk.is_forward { @spots_on(walk.arc) } else { @spots_on(walk.arc).reversed() }
    outline.extend(spots[..spots.size - 1])
    walk = @turn_right(walk)
  }

  outline
}

fn Network.turn_right(self, walk: Walk) -> Walk {
  arrival = if walk.is_forward { (walk.arc + 1) % @visits.size } else { walk.arc }
  other = @partners[arrival]
  if @visits[arrival].other_heads_right == walk.is_forward {
    return Walk { arc: other, is_forward: true }
  }

  Walk { arc: (other + @visits.size - 1) % @visits.size, is_forward: false }
}

// The arc's two crossings, and the corners between them.
fn Network.spots_on(self, arc: Size) -> List<Vector> {
  is_last = arc + 1 == @visits.size
  (from, to) = (@visits[arc], @visits[if is_last { 0 } else { arc + 1 }])
  last_corner = if is_last { to.edge + @corners.size } else { to.edge }
  var spots: List<Vector> = [from.spot]
  for corner in from.edge + 1..=last_corner { spots.push(@corners[corner % @corners.size]) }
  spots.push(to.spot)
  spots
}
