// What a press does to an open line, whether it's a tap or a drag, and when it's back at the dot.
import random
import ./helpers/paths { diamond, in_small_steps }
import ./helpers/rulers { gap_from, turns_and_crossings }
import ./helpers/sketches { corners_of, open_through, stroke, tap_each }
import ./puzzles/figures { by_hand }
import ./puzzles/levels { levels }
import ./remarks
import ./shapes/curve
import ./shapes/joining { joined }
import ./shapes/open_line { OpenLine }
import ./shapes/plane { Vector, at, distance, polar }
import ./shapes/symmetry { Folds }
import ./sketch { Sketch }

type Near = Int where -30 <= it <= 30
type Bearing = Int where 0 <= it < 360
type Slip = Int where 0 <= it < 300
type Slips = List<(Slip, Bearing)> where it.size <= 12
data Tap { place: (Near, Near), slips: Slips }
type Taps = List<Tap> where it.size <= 8

fn slipping(start: Vector, slips: Slips) -> List<Vector> {
  [start] + slips.map(((length, bearing)) => start + polar(F64(length), F64(bearing)))
}

test "however taps slip by less than 3, outside the glow they make the same line as steady ones" (
  taps: Taps,
  folds: Folds,
  is_snipped: Bool,
) {
  kept = by_hand(if is_snipped { [(0, -20), (20, 0), (0, 20)] } else { [] })
  var steady = Sketch(line: :open(OpenLine { kept: kept.map(plane.nearest_point) }), folds: folds)
  var shaky = copy steady
  for tap in taps {
    path = slipping(by_hand([tap.place])[0], tap.slips)
    :open(open) = steady.line else panic("it closed")
    if folds == 1 and open.dot() is some(dot) and gap_from(path, dot) <= 481.0 { continue }
    stroke(edit steady, path[..1])
    stroke(edit shaky, path)
    expect shaky.line == steady.line
  }
}

const open_diamond: List<Vector> = by_hand(diamond[..4])

type FromTheDot = Int where 0 <= it < 780

test "a tap closes the line just if it lands in the glow or slips into it" (
  from_the_dot: FromTheDot,
  bearing: Bearing,
  slips: Slips,
) {
  path = slipping(open_diamond[0] + polar(F64(from_the_dot), F64(bearing)), slips)
  gap = gap_from(path, open_diamond[0])
  var sketch = Sketch(line: open_through(open_diamond))
  stroke(edit sketch, path)
  expect (sketch.line is :closed(_)) == (gap < 480.0) or gap.is_near(480.0, 0.01)
}

test "a press that gets 3 from where it began is a drag from its start, even if it comes back" (
  slips: Slips,
  later: Slips,
) {
  start = at(-1000.0, 1000.0)
  path = slipping(start, slips) + [start + at(300.0, 0.0)] + slipping(start, later)
  var sketch = Sketch(line: open_through(open_diamond)), knots = copy open_diamond
  stroke(edit sketch, path)
  for spot in path {
    if distance(knots[knots.size - 1], spot) >= 150.0 { knots.push(spot) }
  }

  expect sketch.line == open_through(knots)
}

type InTheGlow = Int where 0 <= it < 480
type ByTheDot = Int where 481 <= it <= 1500
type LastTaps = List<(ByTheDot, Bearing)> where it.size <= 3

test "where a tap on the dot closes a line, a tap anywhere in the glow makes the same loop" (
  last_taps: LastTaps,
  is_snipped: Bool,
  from_the_dot: InTheGlow,
  bearing: Bearing,
  slips: Slips,
) {
  set_time_limit(120s)
  ring = List.filled_by(9, i => polar(2000.0, 36.0 * F64(i)))
  kept = if is_snipped { ring[..3].map(plane.nearest_point) } else { [] }
  knots = ring[kept.size..] + last_taps.map(((gap, way)) => ring[0] + polar(F64(gap), F64(way)))
  var on_the_dot = Sketch(line: :open(OpenLine { kept, knots }))
  var elsewhere = copy on_the_dot
  stroke(edit on_the_dot, ring[..1])
  stroke(edit elsewhere, slipping(ring[0] + polar(F64(from_the_dot), F64(bearing)), slips))
  expect on_the_dot.line is :closed(_) and elsewhere.line == on_the_dot.line
}

fn loop_after(taps: [Vector], closing: [Vector]) -> List<Vector> {
  var sketch = Sketch()
  tap_each(edit sketch, taps)
  stroke(edit sketch, closing)
  corners_of(sketch.line)
}

// The taps go around the middle, and the first and last hops are short. Smoothing rounds off a
// tap's corner by more or less, as the line beside it changes.
test "a drag that ends in the glow keeps every tap that a tap on the dot would" (seed: u32) {
  var rng = random.new(seed)
  dot = open_diamond[0]
  second = dot + polar(500.0 + 700.0 * rng.float(), 45.0 + 90.0 * rng.float())
  last = dot + polar(800.0 + 400.0 * rng.float(), 200.0 + 140.0 * rng.float())
  taps = [dot, second] + List.filled_by(8, i => polar(3000.0, 50.0 + 36.0 * F64(i))) + [last]
  press = if rng.chance(0.5) { last } else { dot + polar(800.0, 270.0 + 150.0 * rng.float()) }
  ending = dot + polar(150.0 + 329.0 * rng.float().sqrt(), 360.0 * rng.float())
  (tapped, dragged) = (loop_after(taps, [dot]), loop_after(taps, in_small_steps([press, ending])))
  for tap in taps {
    expect gap_from(dragged, tap) < gap_from(tapped, tap) + 200.0
  }
}

test "a drag back into the glow keeps a tap that went past the dot, on a snipped line too" {
  (start, taps) =
    (by_hand([(0, -20), (0, -40), (-30, -40), (-30, -20)]), by_hand([(-9, -19), (9, -19)]))
  var sketch = Sketch(
    line: each(open_through(start), :open(OpenLine { kept: start.map(plane.nearest_point) }))
  )
  tap_each(edit sketch, taps)
  stroke(edit sketch, in_small_steps(by_hand([(9, -19), (3, -21)])))
  expect sketch.line is :closed(crystal) and crystal.spots().any(spot => spot.x > 600.0)
}

// The keyboard's pen moves 4 at a time, so it leaves knots as far apart as taps do.
test "a drag in long steps that overshoots, and comes back into the glow, is still trimmed" {
  around = List.filled_by(32, i => polar(2000.0, 11.25 * F64(i)))
  var sketch = Sketch()
  stroke(edit sketch, around + by_hand([(0, -19), (4, -19), (8, -19), (4, -18)]))
  expect sketch.line is :closed(crystal) and crystal.crossing_spots.is_empty()
}

test "a line can be tapped out, and a tap on its start closes it" {
  var sketch = Sketch()
  for degrees in [0.0, -120.0, -240.0] { stroke(edit sketch, [polar(2000.0, degrees)]) }
  expect turns_and_crossings(sketch.line) is none
  stroke(edit sketch, [polar(2100.0, 3.0)])
  expect turns_and_crossings(sketch.line) == (-1, 0)
}

test "an answer that's tapped out from any start stays open until a tap lands in the glow" {
  set_time_limit(120s)
  track = curve.respaced(curve.through(levels[each(0..levels.size)].answer), 1)
  for thirtieth in 0..30 {
    start = thirtieth * track.size / 30
    taps = (track[start..] + track[..start]).chunks(15).map(spots => spots[0])
    var sketch = Sketch()
    for tap in taps + [taps[0]] {
      stroke(edit sketch, [tap])
      if sketch.line is :closed(_) {
        expect distance(tap, taps[0]) <= 480.0
        break
      }
    }

    expect sketch.line is :closed(_)
  }
}

// Whether the last part of a path, of this length, comes within `reach` of the dot. It's found by
// walking back along the path, a unit at a time.
fn ends_by_way_of(path: [Vector], dot: Vector, reach: F64, length: F64) -> Bool {
  var walked = 0.0
  for i in reverse 1..path.size {
    gap = distance(path[i], path[i - 1])
    for step in 1..=gap.to_int_clamped() {
      spot = path[i].mix(path[i - 1], F64(step) / gap)
      if walked + F64(step) <= length and distance(spot, dot) <= reach { return true }
    }

    walked += gap
  }

  distance(path[path.size - 1], dot) <= reach
}

type Nearby = Int where -14 <= it <= 14

// It's a tap if it has just one place.
type Places = List<(Nearby, Nearby)> where 1 <= it.size <= 4
data Touch { places: Places, is_slow: Bool }
type Touches = List<Touch> where it.size <= 6

// The line goes from its dot to the middle, and then around, so its first stretch is among the
// places that are touched next.
test "whatever is tapped or dragged, a line closes by itself just when it has come back to its dot" (
  start: (Nearby, Nearby),
  touches: Touches,
) {
  set_time_limit(120s)
  dot = by_hand([start])[0]
  var sketch = Sketch()
  stroke(edit sketch, in_small_steps([dot] + by_hand([(0, 0), (30, 0), (0, 40), (-40, 0)])))
  for touch in touches {
    path = touch.places.map(((x, y)) => at(F64(x), F64(y)) * 100.0)
    sketch.press(path[0])
    for spot in if touch.is_slow { in_small_steps(path) } else { path } { sketch.move(spot) }
    (drawn, is_lit) = (copy sketch.line, sketch.is_joining())
    :open(open) = drawn else panic("it closed before it was let go")
    preview = drawn.crystal(1)
    hint = remarks.on_open_line(sketch, preview is not none)
    sketch.release()
    if sketch.line is :closed(crystal) {
      expect crystal == preview and is_lit
    } else {
      expect sketch.line == drawn and hint != :let_go
    }

    // A line cuts each corner of a drag by up to two knots' worth.
    corners = F64(max(path.size - 2, 0))
    if not ends_by_way_of(path, dot, 481.0, 1501.0 + 300.0 * corners) {
      expect sketch.line == drawn and not is_lit
    } else if ends_by_way_of(path, dot, 479.0, 1499.0) {
      expect (sketch.line is :closed(_)) == (joined(open.knots) is not none and preview is not none)
    }

    if sketch.line is :closed(_) { sketch.undo() }
  }
}

// Its dot is at (-10, -20), and its first stretch leads to (4, -16).
const most_of_a_ring: List<Vector> = by_hand([(-10, -20), (4, -16), (25, 0), (0, 25), (-25, 0)])

// Whether the line's ends meet, so that only the dot can be keeping it open.
fn is_held_open(sketch: Sketch) -> Bool {
  sketch.line is :open(open) and joined(open.knots) is not none
}

test "a tap counts where it lands, even if that's too near the last knot to leave one" {
  (tip, tap, closes) = each((-510.0, -530.0, true), (-530.0, -510.0, false))
  var sketch = Sketch(line: open_through(most_of_a_ring + by_hand([(0, -16)]) + [at(tip, -2000.0)]))
  stroke(edit sketch, [at(tap, -2000.0)])
  expect if closes { sketch.line is :closed(_) } else { is_held_open(sketch) }
}

// This drag passes 384 from the dot, so it leaves the glow 288 further on.
test "a drag may go 15 past the glow and no more, however quick or shaky it is" {
  (past, closes) = each((1490.0, true), (1510.0, false))
  (from, to) = (at(-1800.0, -1616.0), at(-1000.0 + 288.0 + past, -1616.0))
  trembling = List.filled_by(200, i => to - at(F64(i % 2) * 5.0, 0.0))
  var sketch = Sketch(line: open_through(most_of_a_ring))
  stroke(edit sketch, each([from, to][..], in_small_steps([from, to])[..]) + trembling)
  expect if closes { sketch.line is :closed(_) } else { is_held_open(sketch) }
}

test "setting out through the glow isn't coming back to it" {
  var sketch = Sketch()
  stroke(edit sketch, in_small_steps(by_hand([(0, 0), (4, 0), (0, 3), (0, -4), (8, -6), (7, 0)])))
  expect is_held_open(sketch)
}

test "a line that has run out closes for a tap on its dot, and for none elsewhere" {
  laps = List.filled_by(13, i => polar(4900.0 - 20.0 * F64(i), 120.0 * F64(i)))
  var sketch = Sketch(line: open_through(laps + [laps[0] + at(0.0, 100.0)]))
  before = copy sketch.line
  stroke(edit sketch, [at(0.0, 4000.0)])
  expect sketch.line == before and is_held_open(sketch)
  stroke(edit sketch, [laps[0]])
  expect sketch.line is :closed(_)
}
