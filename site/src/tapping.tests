// What a press does to an open line, whether it's a tap or a drag.
import ./hands { gap_from, stroke }
import ./puzzles/figures { by_hand }
import ./shapes/plane { Vector, at, distance, polar }
import ./shapes/symmetry { Folds }
import ./sketch { Line, Sketch }
import ./shapes/open_line { OpenLine }

type Near = Int where -30 <= it <= 30
type Bearing = Int where 0 <= it < 360
type Slip = Int where 0 <= it < 300
type Slips = List<(Slip, Bearing)> where it.size <= 12
data Tap { place: (Near, Near), slips: Slips }
type Taps = List<Tap> where it.size <= 8

fn slipping(start: Vector, slips: Slips) -> List<Vector> {
  [start] + slips.map(((length, bearing)) => start + polar(F64(length), F64(bearing)))
}

test "however taps slip by less than 3, outside the glow they make the same line as steady ones" (
  taps: Taps,
  folds: Folds,
  is_snipped: Bool,
) {
  kept = by_hand(if is_snipped { [(0, -20), (20, 0), (0, 20)] } else { [] })
  var steady = Sketch(line: :open(OpenLine { kept: kept.map(plane.nearest_point) }), folds: folds)
  var shaky = copy steady
  for tap in taps {
    path = slipping(by_hand([tap.place])[0], tap.slips)
    :open(open) = steady.line else panic("it closed")
    if folds == 1 and open.dot() is some(dot) and gap_from(path, dot) <= 481.0 { continue }
    stroke(edit steady, path[..1])
    stroke(edit shaky, path)
    expect shaky.line == steady.line
  }
}

const diamond: List<Vector> = by_hand([(0, -20), (20, 0), (0, 20), (-20, 0)])

type FromTheDot = Int where 0 <= it < 780

test "a tap closes the line just if it lands in the glow or slips into it" (
  from_the_dot: FromTheDot,
  bearing: Bearing,
  slips: Slips,
) {
  path = slipping(diamond[0] + polar(F64(from_the_dot), F64(bearing)), slips)
  gap = gap_from(path, diamond[0])
  var sketch = Sketch(line: Line.open_through(diamond))
  stroke(edit sketch, path)
  expect (sketch.line is :closed(_)) == (gap < 480.0) or gap.is_near(480.0, 0.01)
}

test "a press that gets 3 from where it began is a drag from its start, even if it comes back" (
  slips: Slips,
  later: Slips,
) {
  start = at(-1000.0, 1000.0)
  path = slipping(start, slips) + [start + at(300.0, 0.0)] + slipping(start, later)
  var sketch = Sketch(line: Line.open_through(diamond)), knots = copy diamond
  stroke(edit sketch, path)
  for spot in path {
    if distance(knots[knots.size - 1], spot) >= 150.0 { knots.push(spot) }
  }

  expect sketch.line == Line.open_through(knots)
}
