// Closing a drag that began in a curl, or that ends in one.
import random
import ./helpers/paths { around_inner_fire, in_small_steps }
import ./helpers/rulers { gap_from, turns_and_crossings }
import ./helpers/sketches { loop_of, stroke }
import ./puzzles/figures { arm, by_hand, spirograph }
import ./puzzles/levels { levels }
import ./rules/disks { runs_over }
import ./rules/geometry { Point }
import ./shapes/crystal { Crystal }
import ./shapes/curls { is_a_curl }
import ./shapes/curve
import ./shapes/open_line { OpenLine }
import ./shapes/plane { Vector, at, distance, polar }
import ./sketch { Sketch }

test "Inner Fire's curl is kept, wherever in the glow the drag ends" {
  (puzzle, last) = (levels[3].puzzle, each((-3, 6), (-4, 5), (-2, 5), (0, 3)))
  var sketch = Sketch(samples: puzzle.samples.map(sample => sample.at))
  stroke(edit sketch, in_small_steps(by_hand(around_inner_fire + [last])))
  verdict = puzzle.judge(loop_of(sketch.line).line)
  expect verdict.grade == :flawless and verdict.crossings == 1 and verdict.readings[0] == :layers(3)
}

const middle = Point { x: 0, y: 0 }

// The rest of a loop that has a curl inside it.
const all_around: List<Vector> = by_hand([(20, -15), (25, 15), (-25, 15), (-20, -15)])

type Curl = inside | outside | pointed | necked

// A loop with a clockwise curl around the middle. It begins at the curl's far end, and its spots
// are about 90 apart.
fn track(curl: Curl, radius: F64) -> List<Vector> {
  half = match curl {
    :inside | :outside => [at(0.0, radius), at(-radius, 0.0), at(0.0, -1.5 * radius)].list()
    :pointed => [at(0.0, 1.4 * radius), at(-1.4 * radius, 0.0), at(0.0, -1.5 * radius)].list()
    :necked =>
      List.filled_by(17, i => polar(radius, 180.0 + 10.0 * F64(i))) + [at(0.0, -radius - 600.0)]
  }

  rest = if curl == :outside { by_hand([(15, -30), (-15, -30)]) } else { all_around }
  knots = half + rest + half[1..].reversed().map(knot => at(-knot.x, knot.y))
  curve.respaced(if curl is :inside | :outside { curve.through(knots) } else { knots }, 1)
}

// The loop has to go around the middle as often as the hand did, if that left room for a sample.
fn check_curl_is_kept(path: [Vector], kept: [Point] = []) {
  var sketch = Sketch(line: :open(OpenLine { kept }), samples: [middle])
  stroke(edit sketch, in_small_steps(path))
  crystal = loop_of(sketch.line)
  drawn = kept.map(plane.of_point) + path
  if gap_from(drawn + drawn[..1], Vector.zero()) < 280.0 { return }
  meant = Crystal.along(drawn) else panic("the path is no loop")
  expect crystal.line.turns_around(middle) == meant.line.turns_around(middle)
  expect not runs_over(crystal.line, middle)
}

test "wherever in the glow a drag ends, it closes, and keeps the curl that it began in" (
  curl: Curl,
  seed: u32,
) {
  set_time_limit(120s)
  var rng = random.new(seed)
  for _ in 0..4 {
    spots = track(curl, 290.0 + 400.0 * rng.float().powi(3))
    (start, count) = (rng.between(-22, 22), spots.size - rng.below(10))
    path = List.filled_by(count, i => spots[(start + i).floor_mod(spots.size)])
    check_curl_is_kept(path + [path[0] + polar(479.9 * rng.float().sqrt(), 360.0 * rng.float())])
  }
}

test "a curl with a long neck is kept, though its tails come nearer in the neck than at the dot" {
  spots = track(:necked, 292.0)
  start = each(-3..=3)
  check_curl_is_kept(
    List.filled_by(spots.size + 1 - each(0..5), i => spots[(start + i).floor_mod(spots.size)])
  )
}

test "a drag that only clips the glow, and ends just outside it, keeps its curl too" {
  clipping = [at(-330.0, 640.0), at(each(-400.0, -480.0), 600.0)]
  path = by_hand(around_inner_fire) + clipping
  check_curl_is_kept(path.map(spot => spot - at(0.0, 800.0)))
}

// The drag passes the dot, goes around the middle, and is on its way back to the dot.
test "a curl at the end of a snip's new stretch is kept, wherever in the glow it ends" {
  kept = in_small_steps([at(0.0, -300.0)] + by_hand([(0, -30), (-30, -30), (-30, -3)]))
  curl = List.filled_by(each(52..=72), i => polar(300.0, 5.0 * F64(i)))
  check_curl_is_kept([at(-3000.0, -300.0)] + curl, kept: kept.map(plane.nearest_point))
}

test "a drag that ends at the very edge of the glow closes, however far behind its last knot is" {
  path = by_hand([(0, -20), (20, 0), (0, 20), (-20, 0), (each(-20..=-12), -20)])
  check_curl_is_kept(path + [at(-480.0, -2000.0)])
}

// A clockwise curl of this radius around the middle, which begins at its tip. The rest of the loop
// lies between the two times that it passes the curl's crossing.
fn curled(radius: F64, rest: [Vector]) -> List<Vector> {
  crossing = at(0.0, -1.5 * radius)
  knots = [at(0.0, radius), at(-radius, 0.0), crossing] + rest + [crossing, at(radius, 0.0)]
  curve.respaced(curve.through(knots), 1)
}

test "a stroke that begins and ends in a small curl keeps the curl" {
  track = curled(400.0, all_around)
  var sketch = Sketch()
  stroke(edit sketch, track + [track[0]])
  expect turns_and_crossings(sketch.line) == (2, 1)
}

type Figure = ring | curl_inside | curl_outside
type Radius = Int where 400 <= it <= 900

// These count spots along the figure, which are about 90 apart.
type Start = Int where -15 <= it <= 15
type Overshoot = Int where -3 <= it <= 10

test "wherever a figure is begun and ended, closing it keeps what it circles and adds no crossing" (
  figure: Figure,
  radius: Radius,
  start: Start,
  overshoot: Overshoot,
) {
  track = match figure {
    :ring => curve.respaced(curve.through(spirograph([arm(F64(radius), 1)])), 1)
    :curl_inside => curled(F64(radius), all_around)
    :curl_outside => curled(F64(radius), by_hand([(15, -30), (-15, -30)]))
  }

  var sketch = Sketch()
  stroke(
    edit sketch,
    List.filled_by(track.size + 1 + overshoot, i => track[(start + i).floor_mod(track.size)]),
  )
  closed = loop_of(sketch.line).line
  meant = (Crystal.along(track) else panic("the figure is no loop")).line
  expect closed.crossings().size == meant.crossings().size
  for x in -1200..=1200 by 200 {
    for y in -1200..=1200 by 200 {
      point = Point { x, y }
      if track.any(spot => distance(spot, plane.of_point(point)) < 390.0) { continue }
      expect closed.turns_around(point) == meant.turns_around(point)
      expect not runs_over(closed, point)
    }
  }
}

// The trailing tail is the leading one's mirror image.
fn is_a_curl_with_its_twin(leading: [(Int, Int)]) -> Bool {
  knots = leading.map(((x, y)) => at(F64(x), F64(y)))
  is_a_curl(knots, knots.reversed().map(knot => at(-knot.x, knot.y)))
}

test "tails are a curl if they're plump, or else if they go around room for a sample" {
  plump_but_narrow = [(0, 0), (200, 200), (200, 1000), (0, 1200)]
  roomy_but_necked = [(0, 0), (260, 0), (260, 520), (0, 520), (0, 1400)]
  neither = [(0, 0), (300, 300), (0, 600), (0, 1400)]
  expect is_a_curl_with_its_twin(plump_but_narrow) and is_a_curl_with_its_twin(roomy_but_necked)
  expect not is_a_curl_with_its_twin(neither)
}
