import ./loops { loop_through }

// The first edge goes 4 across for each 3 down, so (-162, 216) is exactly 270 from its middle.
test "a slanted edge has to clear a sample by its whole radius, on either side" {
  (across, down) = (each(1, -1), each(1, -1))
  corners: List<(Int, Int)> = [(-2000, -1500), (2000, 1500), (2000, -4000)]
  line = loop_through(corners.map(((x, y)) => (x * across, y * down)))
  side = each(1, -1)
  expect not runs_over(line, Point { x: -162 * side * across, y: 216 * side * down })
  expect runs_over(line, Point { x: -161 * side * across, y: 216 * side * down })
}

test "past the end of a slanted edge, a sample that's in line with it is clear" {
  line = loop_through([(0, 0), (2000, 1500), (2000, -1500)])
  expect not runs_over(line, Point { x: -216, y: -162 })
  expect runs_over(line, Point { x: -215, y: -162 })
}

test "a line grazes a sample from exactly 150 from its middle until just before 270" {
  (gap, is_grazed) = each((0, false), (149, false), (150, true), (269, true), (270, false))
  line = loop_through([(-gap, -2000), (2000, 0), (-gap, 2000)])
  expect grazes(line, Point { x: 0, y: 0 }) == is_grazed
}

test "a graze by one strand doesn't count if another comes nearer" {
  line = loop_through([(-200, -2000), (100, -2000), (100, 2000), (-200, 2000)])
  expect not grazes(line, Point { x: 0, y: 0 }) and grazes(line, Point { x: -50, y: 0 })
}

type Near = Int where -9 <= it <= 9

// A slow model, which walks along the edge in steps of less than two units.
fn least_distance(edge: Edge, center: Point) -> F64 {
  var least = 1e9
  for step in 0..=1000 {
    x = F64(edge.from.x - center.x) + F64((edge.to.x - edge.from.x) * step) / 1000.0
    y = F64(edge.from.y - center.y) + F64((edge.to.y - edge.from.y) * step) / 1000.0
    least = min(least, (x * x + y * y).sqrt())
  }

  least
}

test "an edge at any slant is near a sample if a walk along it comes within 270" (
  spots: [(Near, Near); 3],
) {
  [from, to, center] = spots.map(((x, y)) => Point { x: 71 * x, y: 67 * y })[..] else return
  distance = least_distance(Edge { from, to }, center)
  if distance.is_near(270.0, 0.01) { return }
  expect comes_near(Edge { from, to }, center) == (distance < 270.0)
}
