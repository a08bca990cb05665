import ../helpers/sketches { crystal_through }
import ../puzzles/figures { by_hand }
import ./plane { at, polar }

fn ring(radius: F64, laps: Int) -> List<Vector> {
  List.filled_by(8 * laps, i => polar(radius, 45.0 * F64(i)))
}

test "knots around a circle make that circle" {
  crystal = crystal_through(ring(2000.0, 1))
  expect crystal.spots().all(spot => 1970.0 < spot.length() < 2030.0)
  expect crystal.regions.map(region => region.turns) == [1]
}

test "a shaky circle comes out with no crossings" {
  knots =
    List.filled_by(90, i => polar(2000.0 + F64(i % 3) * 60.0, 4.0 * F64(i) + F64(i % 2) * 4.5))
  expect crystal_through(knots).line.crossings().is_empty()
}

test "going twice around one circle is two turns, and has to cross somewhere" {
  lap = List.filled_by(40, i => polar(2000.0, 9.0 * F64(i)))
  crystal = Crystal.along(lap + lap) else panic("no crystal")
  expect crystal.line.turns_around(Point { x: 0, y: 0 }) == 2
  expect crystal.line.crossings().size >= 1
}

test "a straight line that's retraced exactly still makes a crystal" {
  out = List.filled_by(100, i => at(90.0 * F64(i) - 4500.0, 0.0))
  expect Crystal.along(out + out.reversed() + out + out.reversed()) is not none
}

test "a curve that leaves the slide follows its rim" {
  expect crystal_through(ring(7000.0, 1)).spots().all(spot => 4900.0 < spot.length() < 5000.0)
}

test "two knots, one spot or too long a line make no crystal" {
  expect Crystal.through([at(0.0, 0.0), at(900.0, 0.0)]) is none
  expect Crystal.through(List.filled(5, at(10.0, 10.0))) is none
  expect Crystal.through(ring(4000.0, 7)) is none
}

// This used to make a loop that was saved, and then couldn't be read back.
test "a zigzag in several folds makes no crystal if it has too many spots, however short it gets" {
  zigzag = List.filled_by(400, i => polar(1000.0 + F64(i % 2) * 160.0, F64(i) * 0.1))
  expect Crystal.through(zigzag, folds: 4) is none
  expect Crystal.through(zigzag, folds: 3) is not none
}

type Near = Int where -4 <= it <= 4
type Knots = List<(Near, Near)> where 3 <= it.size <= 7

test "a reversed crystal has the same shape and opposite counts, and reverses back" (knots: Knots) {
  crystal = Crystal.through(knots.map(((x, y)) => at(F64(x), F64(y)) * 500.0)) else return
  other = crystal.reversed() else panic("it can't be reversed")
  expect other.spots()[0] == crystal.spots()[0]
  expect other.spots()[1..] == crystal.spots()[1..].reversed()
  expect other.crossing_spots.size == crystal.crossing_spots.size
  expect other.regions.size + other.slivers == crystal.regions.size + crystal.slivers
  expect other.regions.all(region => region.turns == -crystal.line.turns_around(region.inside))
  expect other.reversed() == crystal
}

// In the first, the fourth corner lies on the first edge. In the second, three strands meet.
test "a pinned corner isn't nudged, whether it's in the way or not" {
  places = each(
    [(-20, 0), (20, 0), (20, 20), (0, 0), (-20, 20)].list(),
    [(-20, 0), (20, 0), (10, 20), (-10, -20), (10, -20), (-10, 20)].list(),
  )
  points = places.map(((x, y)) => plane.nearest_point(at(F64(x), F64(y)) * 100.0))
  corners = List.filled_by(points.size, i => Corner { at: points[i], is_pinned: i >= 2 })
  made = (Crystal.reshaped(corners) else panic("no crystal")).line.corners()
  expect made[..2] != points[..2] and made[2..] == points[2..]
}

// The fourth corner lies on the first edge.
test "a corner that a snip kept is nudged if it's in the way, since it isn't pinned" {
  kept = by_hand([(-20, 0), (20, 0), (20, 20), (0, 0)]).map(plane.nearest_point)
  made = (Crystal.along(by_hand([(-20, 20)]), kept: kept) else panic("no crystal")).line.corners()
  expect made[..3] == kept[..3] and made[3] != kept[3]
}
