// Points and straight edges, in whole numbers, so that no verdict depends on rounding.
// The origin is the middle of the slide, and y points down, as it does on a screen.

part proofs/crossing

pub const slide_radius = 5000

pub type Coordinate = Int where -slide_radius <= it <= slide_radius

pub data Point { x: Coordinate, y: Coordinate }

// A straight piece of line, with the direction that it was drawn in.
pub data Edge { from: Point, to: Point }

// A place on an edge, which is `part` out of `whole` of the way along it.
pub spec data Share { part: Int, whole: Int }

// Positive if the point is on the right hand of someone who walks along the edge, negative if it's
// on their left, and zero if it's dead ahead or behind.
pub fn Edge.side_of(self, point: Point) -> Int {
  (@to.x - @from.x) * (point.y - @from.y) - (@to.y - @from.y) * (point.x - @from.x)
}

pub fn Edge.reversed(self) -> Edge { Edge { from: @to, to: @from } }

// Whether the point lies on the edge, counting its ends.
pub fn Edge.covers(self, point: Point) -> Bool {
  is_between(point.x, @from.x, @to.x)
    and is_between(point.y, @from.y, @to.y)
    and @side_of(point) == 0
}

fn is_between(value: Coordinate, a: Coordinate, b: Coordinate) -> Bool {
  a <= value <= b or b <= value <= a
}

// Whether the two edges pass right through each other. Merely touching isn't crossing.
pub fn Edge.crosses(self, other: Edge) -> Bool {
  @separates_ends(other) and other.separates_ends(self)
}

fn Edge.separates_ends(self, other: Edge) -> Bool {
  (start, end) = (@side_of(other.from), @side_of(other.to))
  start < 0 < end or end < 0 < start
}

// What this edge adds to a loop's clockwise turns around the point. The turns are counted as the
// loop passes due right of the point: going down there is clockwise, and going up is the other way.
// An edge owns its top end and not its bottom one, so a corner that's level with the point counts
// just once.
pub fn Edge.turn_around(self, point: Point) -> Int {
  claim -1 <= result <= 1

  if @from.y <= point.y < @to.y and @side_of(point) > 0 { return 1 }
  if @to.y <= point.y < @from.y and @side_of(point) < 0 { return -1 }
  0
}
