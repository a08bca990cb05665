import ./helpers/paths { box, in_small_steps }
import ./helpers/sketches { corners_of, loop_of, open_through, stroke }
import ./puzzles/figures { arm, by_hand, spirograph }
import ./puzzles/levels { levels }
import ./remarks
import ./rules/disks { runs_over }
import ./shapes/curve
import ./shapes/joining { joined }
import ./shapes/plane { at, polar }
import ./shapes/symmetry { has_folds }

// Part of a circle, which widens as it goes by `drift` for each degree.
fn arc(from: Int, to: Int, drift: F64 = 0.0) -> List<Vector> {
  List.filled_by((to - from) / 5 + 1, i => polar(2000.0 + drift * F64(5 * i), F64(from + 5 * i)))
}

// The turns around the middle and the number of crossings, if the line is closed.
fn Sketch.summary(self) -> (Int, Int)? {
  :closed(crystal) = @line else return none
  (crystal.line.turns_around(Point { x: 0, y: 0 }), crystal.line.crossings().size)
}

fn circled() -> Sketch {
  var sketch = Sketch()
  stroke(edit sketch, arc(0, 355))
  sketch
}

test "a stroke that comes back to its start closes" { expect circled().summary() == (1, 0) }

test "overshooting the start, on either side, costs no crossing" {
  var sketch = Sketch()
  stroke(edit sketch, arc(0, each(360, 375, 400), drift: each(-0.9, 0.0, 0.9)))
  expect sketch.summary() == (1, 0)
}

test "a tight circle that stops a little short of its start still solves the first puzzle" {
  var sketch = Sketch()
  stroke(edit sketch, List.filled_by(64, i => polar(450.0, 5.0 * F64(i))))
  expect sketch.line is :closed(crystal) and levels[0].puzzle.judge(crystal.line).grade == :flawless
}

// A clockwise curl of this radius around the middle, which begins at its tip. The rest of the loop
// lies between the two times that it passes the curl's crossing.
fn curl(radius: F64, rest: [Vector]) -> List<Vector> {
  crossing = at(0.0, -1.5 * radius)
  knots = [at(0.0, radius), at(-radius, 0.0), crossing] + rest + [crossing, at(radius, 0.0)]
  curve.respaced(curve.through(knots), 1)
}

const all_around: List<Vector> = by_hand([(20, -15), (25, 15), (-25, 15), (-20, -15)])

test "a stroke that begins and ends in a small curl keeps the curl" {
  track = curl(400.0, all_around)
  var sketch = Sketch()
  stroke(edit sketch, track + [track[0]])
  expect sketch.summary() == (2, 1)
}

type Figure = ring | curl_inside | curl_outside
type Radius = Int where 400 <= it <= 900

// These count spots along the figure, which are about 90 apart.
type Start = Int where -15 <= it <= 15
type Overshoot = Int where -3 <= it <= 10

test "wherever a figure is begun and ended, closing it keeps what it circles and adds no crossing" (
  figure: Figure,
  radius: Radius,
  start: Start,
  overshoot: Overshoot,
) {
  track = match figure {
    :ring => curve.respaced(curve.through(spirograph([arm(F64(radius), 1)])), 1)
    :curl_inside => curl(F64(radius), all_around)
    :curl_outside => curl(F64(radius), by_hand([(15, -30), (-15, -30)]))
  }

  var sketch = Sketch()
  stroke(
    edit sketch,
    List.filled_by(track.size + 1 + overshoot, i => track[(start + i).floor_mod(track.size)]),
  )
  closed = loop_of(sketch.line).line
  meant = (Crystal.along(track) else panic("the figure is no loop")).line
  expect closed.crossings().size == meant.crossings().size
  for x in -1200..=1200 by 200 {
    for y in -1200..=1200 by 200 {
      point = Point { x, y }
      if track.any(spot => distance(spot, plane.of_point(point)) < 390.0) { continue }
      expect closed.turns_around(point) == meant.turns_around(point)
      expect not runs_over(closed, point)
    }
  }
}

test "an answer that's tapped out from any start stays open until a tap lands in the glow" {
  set_time_limit(120s)
  track = curve.respaced(curve.through(levels[each(0..levels.size)].answer), 1)
  for thirtieth in 0..30 {
    start = thirtieth * track.size / 30
    taps = (track[start..] + track[..start]).chunks(15).map(spots => spots[0])
    var sketch = Sketch()
    for tap in taps + [taps[0]] {
      stroke(edit sketch, [tap])
      if sketch.line is :closed(_) {
        expect distance(tap, taps[0]) <= 480.0
        break
      }
    }

    expect sketch.line is :closed(_)
  }
}

// Whether the last part of a path, of this length, comes within `reach` of the dot. It's found by
// walking back along the path, a unit at a time.
fn ends_by_way_of(path: [Vector], dot: Vector, reach: F64, length: F64) -> Bool {
  var walked = 0.0
  for i in reverse 1..path.size {
    gap = distance(path[i], path[i - 1])
    for step in 1..=gap.to_int_clamped() {
      spot = path[i].mix(path[i - 1], F64(step) / gap)
      if walked + F64(step) <= length and distance(spot, dot) <= reach { return true }
    }

    walked += gap
  }

  distance(path[path.size - 1], dot) <= reach
}

type Nearby = Int where -14 <= it <= 14

// It's a tap if it has just one place.
type Places = List<(Nearby, Nearby)> where 1 <= it.size <= 4
data Touch { places: Places, is_slow: Bool }
type Touches = List<Touch> where it.size <= 6

// The line goes from its dot to the middle, and then around, so its first stretch is among the
// places that are touched next.
test "whatever is tapped or dragged, a line closes by itself just when it has come back to its dot" (
  start: (Nearby, Nearby),
  touches: Touches,
) {
  set_time_limit(120s)
  dot = by_hand([start])[0]
  var sketch = Sketch()
  stroke(edit sketch, in_small_steps([dot] + by_hand([(0, 0), (30, 0), (0, 40), (-40, 0)])))
  for touch in touches {
    path = touch.places.map(((x, y)) => at(F64(x), F64(y)) * 100.0)
    sketch.press(path[0])
    for spot in if touch.is_slow { in_small_steps(path) } else { path } { sketch.move(spot) }
    (drawn, is_lit) = (copy sketch.line, sketch.is_joining())
    :open(open) = drawn else panic("it closed before it was let go")
    preview = drawn.crystal(1)
    hint = remarks.on_open_line(sketch, preview is not none)
    sketch.release()
    if sketch.line is :closed(crystal) {
      expect crystal == preview and is_lit
    } else {
      expect sketch.line == drawn and hint != :let_go
    }

    // A line cuts each corner of a drag by up to two knots' worth.
    corners = F64(max(path.size - 2, 0))
    if not ends_by_way_of(path, dot, 481.0, 1501.0 + 300.0 * corners) {
      expect sketch.line == drawn and not is_lit
    } else if ends_by_way_of(path, dot, 479.0, 1499.0) {
      expect (sketch.line is :closed(_)) == (joined(open.knots) is not none and preview is not none)
    }

    if sketch.line is :closed(_) { sketch.undo() }
  }
}

// Its dot is at (-10, -20), and its first stretch leads to (4, -16).
const most_of_a_ring: List<Vector> = by_hand([(-10, -20), (4, -16), (25, 0), (0, 25), (-25, 0)])

// Whether the line's ends meet, so that only the dot can be keeping it open.
fn Sketch.is_held_open(self) -> Bool { @line is :open(open) and joined(open.knots) is not none }

test "a tap counts where it lands, even if that's too near the last knot to leave one" {
  (tip, tap, closes) = each((-510.0, -530.0, true), (-530.0, -510.0, false))
  var sketch = Sketch(line: open_through(most_of_a_ring + by_hand([(0, -16)]) + [at(tip, -2000.0)]))
  stroke(edit sketch, [at(tap, -2000.0)])
  expect if closes { sketch.line is :closed(_) } else { sketch.is_held_open() }
}

// This drag passes 384 from the dot, so it leaves the glow 288 further on.
test "a drag may go 15 past the glow and no more, however quick or shaky it is" {
  (past, closes) = each((1490.0, true), (1510.0, false))
  (from, to) = (at(-1800.0, -1616.0), at(-1000.0 + 288.0 + past, -1616.0))
  trembling = List.filled_by(200, i => to - at(F64(i % 2) * 5.0, 0.0))
  var sketch = Sketch(line: open_through(most_of_a_ring))
  stroke(edit sketch, each([from, to][..], in_small_steps([from, to])[..]) + trembling)
  expect if closes { sketch.line is :closed(_) } else { sketch.is_held_open() }
}

test "setting out through the glow isn't coming back to it" {
  var sketch = Sketch()
  stroke(edit sketch, in_small_steps(by_hand([(0, 0), (4, 0), (0, 3), (0, -4), (8, -6), (7, 0)])))
  expect sketch.is_held_open()
}

test "a line that has run out closes for a tap on its dot, and for none elsewhere" {
  laps = List.filled_by(13, i => polar(4900.0 - 20.0 * F64(i), 120.0 * F64(i)))
  var sketch = Sketch(line: open_through(laps + [laps[0] + at(0.0, 100.0)]))
  before = copy sketch.line
  stroke(edit sketch, [at(0.0, 4000.0)])
  expect sketch.line == before and sketch.is_held_open()
  stroke(edit sketch, [laps[0]])
  expect sketch.line is :closed(_)
}

test "a line can be drawn in several strokes" {
  var sketch = Sketch()
  stroke(edit sketch, arc(0, 180))
  expect sketch.summary() is none
  stroke(edit sketch, arc(185, 355))
  expect sketch.summary() == (1, 0)
}

test "a line can be tapped out, and a tap on its start closes it" {
  var sketch = Sketch()
  for degrees in [0.0, -120.0, -240.0] { stroke(edit sketch, [polar(2000.0, degrees)]) }
  expect sketch.summary() is none
  stroke(edit sketch, [polar(2100.0, 3.0)])
  expect sketch.summary() == (-1, 0)
}

test "Close needs three knots, and is one step to undo" {
  var sketch = Sketch()
  for degrees in [0.0, 120.0] { stroke(edit sketch, [polar(2000.0, degrees)]) }
  sketch.close()
  expect sketch.summary() is none
  stroke(edit sketch, [polar(2000.0, 240.0)])
  sketch.close()
  sketch.close()
  expect sketch.summary() == (1, 0)
  sketch.undo()
  expect sketch.line is :open(open) and open.knots.size == 3
}

test "a tap leaves a loop alone, and a stroke begins another that Undo takes back" {
  var sketch = circled()
  stroke(edit sketch, [at(0.0, 0.0), at(50.0, 0.0)])
  expect sketch.line == circled().line
  stroke(edit sketch, [at(0.0, 0.0), at(900.0, 0.0)])
  expect sketch.line == open_through([at(0.0, 0.0), at(900.0, 0.0)])
  sketch.undo()
  expect sketch.line == circled().line
}

test "a closed line can be tugged past a point, in one step that Undo takes back" {
  var sketch = circled()
  stroke(edit sketch, [at(0.0, -2100.0), at(0.0, -1000.0), at(0.0, 800.0)])
  expect sketch.summary() == (0, 0)
  sketch.undo()
  expect sketch.line == circled().line
}

test "a tug leaves the far side of the loop where it was" {
  var sketch = circled()
  stroke(edit sketch, [at(0.0, -2000.0), at(0.0, -3000.0)])
  spots = corners_of(sketch.line)
  expect spots.any(spot => distance(spot, at(0.0, -3000.0)) < 100.0)
  expect spots.all(spot => spot.y < 0.0 or spot.length().is_near(2000.0, 20.0))
}

test "a tug elsewhere doesn't bring back a graze that was eased" {
  (middle, x) = (Point { x: 0, y: 0 }, each(-152.0, -200.0, -265.0))
  var sketch = Sketch(samples: [middle])
  stroke(edit sketch, in_small_steps(box(x)))
  for step in 0..4 {
    stroke(edit sketch, by_hand([(20 + 5 * step, 0), (25 + 5 * step, 0)]))
    expect sketch.line is :closed(crystal) and not runs_over(crystal.line, middle)
  }
}

test "a tap on the line, or a tug that's interrupted, changes nothing" {
  var sketch = Sketch(line: circled().line)
  stroke(edit sketch, [at(0.0, -2000.0)])
  sketch.press(at(0.0, -2000.0))
  sketch.move(at(0.0, -3000.0))
  sketch.cancel()
  expect sketch.line == circled().line and not sketch.can_undo()
}

test "a line that has run out can still be closed" {
  var sketch = Sketch()
  stroke(edit sketch, List.filled_by(400, i => polar(4900.0, 131.0 * F64(i))))
  sketch.close()
  expect sketch.summary() is not none
}

fn rosette() -> Sketch {
  var sketch = Sketch(folds: 5)
  stroke(edit sketch, [
    polar(1500.0, 0.0), polar(3500.0, 40.0), polar(3500.0, 80.0), polar(1500.0, 120.0),
  ])
  sketch
}

fn Sketch.has_five_folds(self) -> Bool {
  @line is :closed(crystal) and has_folds(crystal.spots(), 5)
}

test "with five folds, one stroke makes a closed line that repeats five times" {
  expect rosette().has_five_folds()
  expect rosette().summary().map(it => it.1 > 0 and it.1 % 5 == 0) == true
}

test "a tug on a symmetric line pulls every fold" {
  var sketch = rosette()
  stroke(edit sketch, [polar(3500.0, 40.0), polar(4200.0, 30.0)])
  expect sketch.line != rosette().line and sketch.has_five_folds()
}

test "a tug on a reversed rosette pulls every fold, just as it would have before" {
  folds: Folds = each(2..=8)
  var forward = Sketch(folds: folds)
  stroke(edit forward, [
    polar(1500.0, 0.0), polar(3500.0, 20.0), polar(3500.0, 50.0), polar(1500.0, 70.0),
  ])
  var backward = copy forward
  backward.reverse()
  expect backward.line != forward.line
  pull = [polar(3500.0, 20.0), polar(4200.0, 15.0)]
  stroke(edit forward, pull)
  stroke(edit backward, pull)
  (meant, found) = (corners_of(forward.line), corners_of(backward.line).reversed())
  expect has_folds(found, folds) and found.any(spot => distance(spot, pull[1]) < 150.0)
  expect found.all(spot => meant.any(other => distance(spot, other) < 60.0))
}

type Near = Int where -5 <= it <= 5

type Step =
  | press(Near, Near)
  | move(Near, Near)
  | release
  | cancel
  | close
  | clear
  | snip
  | tap(Near, Near)
  | back_up
  | reverse
  | fold(Folds)
  | undo
  | redo

fn Sketch.take_step(edit self, step: Step) {
  match step {
    :press(x, y) => @press(at(F64(x), F64(y)) * 700.0)
    :move(x, y) => @move(at(F64(x), F64(y)) * 700.0)
    :release => @release()
    :cancel => @cancel()
    :close => @close()
    :clear => @replace(Line.blank())
    :snip => @toggle_snip()
    :tap(x, y) => stroke(edit self, [at(F64(x), F64(y)) * 700.0])
    :back_up => @back_up()
    :reverse => @reverse()
    :fold(folds) => @set_folds(folds)
    :undo => @undo()
    :redo => @redo()
  }
}

test "whatever is done, Undo leads back to a blank slide, and Redo back from there" (
  steps: List<Step>,
) {
  var sketch = Sketch()
  for step in steps { sketch.take_step(step) }
  sketch.release()
  latest = copy sketch.line
  var undone = 0
  while sketch.can_undo() {
    sketch.undo()
    undone += 1
  }

  // The history only holds 200 steps.
  expect sketch.is_blank() or undone == 200
  for _ in 0..undone { sketch.redo() }
  expect sketch.line == latest
}
