import math { tau }

pub fn loop_through(corners: [(Int, Int)]) -> Loop {
  Loop.through(points(corners)) else panic("the line touches itself")
}

fn points(pairs: [(Int, Int)]) -> List<Point> { pairs.map(((x, y)) => Point { x, y }) }

// On a screen, this goes right along the top, and then down.
const clockwise_square: List<(Int, Int)> = [(-10, -10), (10, -10), (10, 10), (-10, 10)]
const pentagram: List<(Int, Int)> = [(0, -100), (59, 81), (-95, -31), (95, -31), (-59, 81)]
const middle = Point { x: 0, y: 0 }

test "clockwise is one turn, the other way is minus one, and outside is none" {
  expect loop_through(clockwise_square).turns_around(middle) == 1
  expect loop_through(clockwise_square.reversed()).turns_around(middle) == -1
  expect loop_through(clockwise_square).turns_around(Point { x: -20, y: 0 }) == 0
}

test "a pentagram turns twice around its middle, once around a tip, and crosses five times" {
  star = loop_through(pentagram)
  expect star.turns_around(middle) == 2
  expect star.turns_around(Point { x: 0, y: -60 }) == 1
  expect star.crossings().size == 5
}

test "the lobes of a figure of eight turn opposite ways" {
  eight = loop_through([(-10, -5), (10, 5), (10, -5), (-10, 5)])
  expect eight.turns_around(Point { x: -8, y: 0 }) == 1
  expect eight.turns_around(Point { x: 8, y: 0 }) == -1
  expect eight.crossings() == [Crossing { earlier: 0, later: 2 }]
}

test "a line that retraces or touches itself isn't a loop" {
  expect Loop.through(points(clockwise_square + clockwise_square)) is none
  expect Loop.through(points([(0, 0), (10, 0), (5, 0)])) is none
  expect Loop.through(points([(0, 0), (10, 0), (10, 10), (5, 0), (0, 10)])) is none
  expect Loop.through(points([(0, 0), (10, 0)])) is none
}

// A small grid makes it common for a point to be level with a corner.
type Near = Int where -6 <= it <= 6

// A slow model, which watches the line from the point and adds up the angles that it sweeps.
fn turns_by_angle(line: Loop, point: Point) -> F64 {
  var angle = 0.0
  for edge in line.edges {
    (ax, ay) = (F64(edge.from.x - point.x), F64(edge.from.y - point.y))
    (bx, by) = (F64(edge.to.x - point.x), F64(edge.to.y - point.y))
    angle += (ax * by - ay * bx).atan2(ax * bx + ay * by)
  }

  angle / tau
}

test "the turns are the angle that the line sweeps around a point" (corners: List<(Near, Near)>) {
  line = Loop.through(corners.map(((x, y)) => Point { x, y })) else return
  for x in -7..=7 {
    for y in -7..=7 {
      point = Point { x, y }
      if line.edges.any(edge => edge.covers(point)) { continue }
      expect F64(line.turns_around(point)).is_near(turns_by_angle(line, point), 1e-9)
    }
  }
}
