// What a press does to an open line, whether it's a tap or a drag.
import random
import ./helpers/paths { in_small_steps }
import ./helpers/rulers { gap_from }
import ./helpers/sketches { corners_of, open_through, stroke, tap_each }
import ./puzzles/figures { by_hand }
import ./shapes/open_line { OpenLine }
import ./shapes/plane { Vector, at, distance, polar }
import ./shapes/symmetry { Folds }
import ./sketch { Sketch }

type Near = Int where -30 <= it <= 30
type Bearing = Int where 0 <= it < 360
type Slip = Int where 0 <= it < 300
type Slips = List<(Slip, Bearing)> where it.size <= 12
data Tap { place: (Near, Near), slips: Slips }
type Taps = List<Tap> where it.size <= 8

fn slipping(start: Vector, slips: Slips) -> List<Vector> {
  [start] + slips.map(((length, bearing)) => start + polar(F64(length), F64(bearing)))
}

test "however taps slip by less than 3, outside the glow they make the same line as steady ones" (
  taps: Taps,
  folds: Folds,
  is_snipped: Bool,
) {
  kept = by_hand(if is_snipped { [(0, -20), (20, 0), (0, 20)] } else { [] })
  var steady = Sketch(line: :open(OpenLine { kept: kept.map(plane.nearest_point) }), folds: folds)
  var shaky = copy steady
  for tap in taps {
    path = slipping(by_hand([tap.place])[0], tap.slips)
    :open(open) = steady.line else panic("it closed")
    if folds == 1 and open.dot() is some(dot) and gap_from(path, dot) <= 481.0 { continue }
    stroke(edit steady, path[..1])
    stroke(edit shaky, path)
    expect shaky.line == steady.line
  }
}

const diamond: List<Vector> = by_hand([(0, -20), (20, 0), (0, 20), (-20, 0)])

type FromTheDot = Int where 0 <= it < 780

test "a tap closes the line just if it lands in the glow or slips into it" (
  from_the_dot: FromTheDot,
  bearing: Bearing,
  slips: Slips,
) {
  path = slipping(diamond[0] + polar(F64(from_the_dot), F64(bearing)), slips)
  gap = gap_from(path, diamond[0])
  var sketch = Sketch(line: open_through(diamond))
  stroke(edit sketch, path)
  expect (sketch.line is :closed(_)) == (gap < 480.0) or gap.is_near(480.0, 0.01)
}

test "a press that gets 3 from where it began is a drag from its start, even if it comes back" (
  slips: Slips,
  later: Slips,
) {
  start = at(-1000.0, 1000.0)
  path = slipping(start, slips) + [start + at(300.0, 0.0)] + slipping(start, later)
  var sketch = Sketch(line: open_through(diamond)), knots = copy diamond
  stroke(edit sketch, path)
  for spot in path {
    if distance(knots[knots.size - 1], spot) >= 150.0 { knots.push(spot) }
  }

  expect sketch.line == open_through(knots)
}

type InTheGlow = Int where 0 <= it < 480
type ByTheDot = Int where 481 <= it <= 1500
type LastTaps = List<(ByTheDot, Bearing)> where it.size <= 3

test "where a tap on the dot closes a line, a tap anywhere in the glow makes the same loop" (
  last_taps: LastTaps,
  is_snipped: Bool,
  from_the_dot: InTheGlow,
  bearing: Bearing,
  slips: Slips,
) {
  set_time_limit(120s)
  ring = List.filled_by(9, i => polar(2000.0, 36.0 * F64(i)))
  kept = if is_snipped { ring[..3].map(plane.nearest_point) } else { [] }
  knots = ring[kept.size..] + last_taps.map(((gap, way)) => ring[0] + polar(F64(gap), F64(way)))
  var on_the_dot = Sketch(line: :open(OpenLine { kept, knots }))
  var elsewhere = copy on_the_dot
  stroke(edit on_the_dot, ring[..1])
  stroke(edit elsewhere, slipping(ring[0] + polar(F64(from_the_dot), F64(bearing)), slips))
  expect on_the_dot.line is :closed(_) and elsewhere.line == on_the_dot.line
}

fn loop_after(taps: [Vector], closing: [Vector]) -> List<Vector> {
  var sketch = Sketch()
  tap_each(edit sketch, taps)
  stroke(edit sketch, closing)
  corners_of(sketch.line)
}

// The taps go around the middle, and the first and last hops are short. Smoothing rounds off a
// tap's corner by more or less, as the line beside it changes.
test "a drag that ends in the glow keeps every tap that a tap on the dot would" (seed: u32) {
  var rng = random.new(seed)
  dot = diamond[0]
  second = dot + polar(500.0 + 700.0 * rng.float(), 45.0 + 90.0 * rng.float())
  last = dot + polar(800.0 + 400.0 * rng.float(), 200.0 + 140.0 * rng.float())
  taps = [dot, second] + List.filled_by(8, i => polar(3000.0, 50.0 + 36.0 * F64(i))) + [last]
  press = if rng.chance(0.5) { last } else { dot + polar(800.0, 270.0 + 150.0 * rng.float()) }
  ending = dot + polar(150.0 + 329.0 * rng.float().sqrt(), 360.0 * rng.float())
  (tapped, dragged) = (loop_after(taps, [dot]), loop_after(taps, in_small_steps([press, ending])))
  for tap in taps {
    expect gap_from(dragged, tap) < gap_from(tapped, tap) + 200.0
  }
}

test "a drag back into the glow keeps a tap that went past the dot, on a snipped line too" {
  (start, taps) =
    (by_hand([(0, -20), (0, -40), (-30, -40), (-30, -20)]), by_hand([(-9, -19), (9, -19)]))
  var sketch = Sketch(
    line: each(open_through(start), :open(OpenLine { kept: start.map(plane.nearest_point) }))
  )
  tap_each(edit sketch, taps)
  stroke(edit sketch, in_small_steps(by_hand([(9, -19), (3, -21)])))
  expect sketch.line is :closed(crystal) and crystal.spots().any(spot => spot.x > 600.0)
}

// The keyboard's pen moves 4 at a time, so it leaves knots as far apart as taps do.
test "a drag in long steps that overshoots, and comes back into the glow, is still trimmed" {
  around = List.filled_by(32, i => polar(2000.0, 11.25 * F64(i)))
  var sketch = Sketch()
  stroke(edit sketch, around + by_hand([(0, -19), (4, -19), (8, -19), (4, -18)]))
  expect sketch.line is :closed(crystal) and crystal.crossing_spots.is_empty()
}
