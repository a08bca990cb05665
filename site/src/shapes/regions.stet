// Cuts a loop into the regions that it encloses, so that each can be painted.
//
// The crossings divide the line into arcs. Someone who walks along an arc, and turns right at every
// crossing, goes once around the region on their right hand.
import ../rules/geometry { Edge }
import ../rules/loops { Loop }
import ./plane { Vector }

// The outline runs clockwise, and `turns` is the line's net clockwise turns around the region.
pub data Region { outline: List<Vector>, turns: Int }

pub fn Region.holds(self, spot: Vector) -> Bool {
  var is_inside = false
  for i, a in @outline {
    b = @outline[(i + 1) % @outline.size]
    if (a.y > spot.y) != (b.y > spot.y)
        and spot.x < a.x + (spot.y - a.y) / (b.y - a.y) * (b.x - a.x) {
      is_inside = not is_inside
    }
  }

  is_inside
}

// The line visits each crossing twice. Arc number n runs from visit n to the next one.
data Visit { crossing: Size, edge: Size, fraction: F64, spot: Vector, other_heads_right: Bool }

// One way of walking along an arc.
data Walk { arc: Size, is_forward: Bool }

type Network { corners: List<Vector>, visits: List<Visit>, partners: List<Size> }

// It's none if three strands meet at one point, since there's then no telling which turn is next.
pub fn enclosed_by(line: Loop) -> List<Region>? {
  corners = line.corners().map(plane.of_point)
  visits = visits_in_order(line)
  if visits.is_empty() { return [inside_of(corners)] }
  for i in 1..visits.size {
    if visits[i - 1].edge == visits[i].edge and visits[i - 1].fraction == visits[i].fraction {
      return none
    }
  }

  var regions = Network { corners, partners: partners_of(visits), visits }.regions()

  // Only the outside is walked around counterclockwise, and it has no turns by definition.
  regions.sort_by(region => -plane.signed_area(region.outline))
  outside = regions.pop() else panic("a line with crossings has regions")
  for edit region in regions { region.turns -= outside.turns }
  regions
}

pub fn crossing_spots(line: Loop) -> List<Vector> {
  line.crossings().map(it => visit_to(0, line, it.earlier, line.edges[it.later]).spot)
}

fn inside_of(corners: [Vector]) -> Region {
  if plane.signed_area(corners) > 0.0 { return Region { outline: corners, turns: 1 } }
  Region { outline: corners.reversed(), turns: -1 }
}

fn visits_in_order(line: Loop) -> List<Visit> {
  var visits = List<Visit>()
  for number, crossing in line.crossings() {
    visits.push(visit_to(number, line, crossing.earlier, line.edges[crossing.later]))
    visits.push(visit_to(number, line, crossing.later, line.edges[crossing.earlier]))
  }

  visits.sort_by(visit => (visit.edge, visit.fraction))
  visits
}

fn visit_to(crossing: Size, line: Loop, edge: Size, other: Edge) -> Visit {
  own = line.edges[edge]
  fraction = F64(other.side_of(own.from)) / F64(other.side_of(own.from) - other.side_of(own.to))
  spot = plane.of_point(own.from).mix(plane.of_point(own.to), fraction)
  Visit { crossing, edge, fraction, spot, other_heads_right: own.side_of(other.to) > 0 }
}

// For each visit, the position of the other visit to the same crossing.
fn partners_of(visits: [Visit]) -> List<Size> {
  var partners = List.filled(visits.size, Size(0)), first_visits = Map<Size, Size>()
  for position, visit in visits {
    first = first_visits.get_or_insert(visit.crossing, position)
    partners[first] = position
    partners[position] = first
  }

  partners
}

// Every region, including the outside. Their turns are all off by the same amount.
fn Network.regions(self) -> List<Region> {
  var regions = List<Region>(), walked = Set<Walk>(), turns_on_left = 0
  for arc, visit in @visits {
    turns_on_left += if visit.other_heads_right { -1 } else { 1 }
    for is_forward in [true, false] {
      start = Walk { arc, is_forward }
      if walked.has(start) { continue }
      turns = if is_forward { turns_on_left + 1 } else { turns_on_left }
      regions.push(Region { outline: @outline_from(start, edit walked), turns })
    }
  }

  regions
}

fn Network.outline_from(self, start: Walk, edit walked: Set<Walk>) -> List<Vector> {
  var outline = List<Vector>(), walk = start
  while not walked.has(walk) {
    walked.add(walk)
    spots = if walk.is_forward { @spots_on(walk.arc) } else { @spots_on(walk.arc).reversed() }
    outline.extend(spots[..spots.size - 1])
    walk = @turn_right(walk)
  }

  outline
}

fn Network.turn_right(self, walk: Walk) -> Walk {
  arrival = if walk.is_forward { (walk.arc + 1) % @visits.size } else { walk.arc }
  other = @partners[arrival]
  if @visits[arrival].other_heads_right == walk.is_forward {
    return Walk { arc: other, is_forward: true }
  }

  Walk { arc: (other + @visits.size - 1) % @visits.size, is_forward: false }
}

// The arc's two crossings, and the corners between them.
fn Network.spots_on(self, arc: Size) -> List<Vector> {
  is_last = arc + 1 == @visits.size
  (from, to) = (@visits[arc], @visits[if is_last { 0 } else { arc + 1 }])
  last_corner = if is_last { to.edge + @corners.size } else { to.edge }
  var spots: List<Vector> = [from.spot]
  for corner in from.edge + 1..=last_corner { spots.push(@corners[corner % @corners.size]) }
  spots.push(to.spot)
  spots
}
