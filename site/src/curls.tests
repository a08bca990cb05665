// Closing a drag that began in a curl, or that ends in one.
import random
import ./helpers/paths { in_small_steps }
import ./helpers/rulers { gap_from }
import ./helpers/sketches { loop_of, stroke }
import ./puzzles/figures { by_hand }
import ./puzzles/levels { levels }
import ./rules/disks { runs_over }
import ./rules/geometry { Point }
import ./shapes/crystal { Crystal }
import ./shapes/curve
import ./shapes/open_line { OpenLine }
import ./shapes/plane { Vector, at, distance, polar }
import ./sketch { Sketch }

const around_inner_fire: List<(Int, Int)> = [
  (0, 3), (5, 8), (0, 14), (-22, 24), (-36, 0), (-20, -30), (20, -30), (36, 0), (22, 24), (0, 14),
  (-5, 8),
]

test "Inner Fire's curl is kept, wherever in the glow the drag ends" {
  (puzzle, last) = (levels[3].puzzle, each((-3, 6), (-4, 5), (-2, 5), (0, 3)))
  var sketch = Sketch(samples: puzzle.samples.map(sample => sample.at))
  stroke(edit sketch, in_small_steps(by_hand(around_inner_fire + [last])))
  verdict = puzzle.judge(loop_of(sketch.line).line)
  expect verdict.grade == :flawless and verdict.crossings == 1 and verdict.readings[0] == :layers(3)
}

const middle = Point { x: 0, y: 0 }

type Curl = inside | outside | pointed | necked

// A loop with a clockwise curl around the middle. It begins at the curl's far end, and its spots
// are about 90 apart.
fn track(curl: Curl, radius: F64) -> List<Vector> {
  around = by_hand([(20, -15), (25, 15), (-25, 15), (-20, -15)])
  half = match curl {
    :inside | :outside => [at(0.0, radius), at(-radius, 0.0), at(0.0, -1.5 * radius)].list()
    :pointed => [at(0.0, 1.4 * radius), at(-1.4 * radius, 0.0), at(0.0, -1.5 * radius)].list()
    :necked =>
      List.filled_by(17, i => polar(radius, 180.0 + 10.0 * F64(i))) + [at(0.0, -radius - 600.0)]
  }

  rest = if curl == :outside { by_hand([(15, -30), (-15, -30)]) } else { around }
  knots = half + rest + half[1..].reversed().map(knot => at(-knot.x, knot.y))
  curve.respaced(if curl is :inside | :outside { curve.through(knots) } else { knots }, 1)
}

// The loop has to go around the middle as often as the hand did, if that left room for a sample.
fn check_curl_is_kept(path: [Vector], kept: [Point] = []) {
  var sketch = Sketch(line: :open(OpenLine { kept }), samples: [middle])
  stroke(edit sketch, in_small_steps(path))
  crystal = loop_of(sketch.line)
  drawn = kept.map(plane.of_point) + path
  if gap_from(drawn + drawn[..1], Vector.zero()) < 280.0 { return }
  meant = Crystal.along(drawn) else panic("the path is no loop")
  expect crystal.line.turns_around(middle) == meant.line.turns_around(middle)
  expect not runs_over(crystal.line, middle)
}

test "wherever in the glow a drag ends, it closes, and keeps the curl that it began in" (
  curl: Curl,
  seed: u32,
) {
  set_time_limit(120s)
  var rng = random.new(seed)
  for _ in 0..4 {
    spots = track(curl, 290.0 + 400.0 * rng.float().powi(3))
    (start, count) = (rng.between(-22, 22), spots.size - rng.below(10))
    path = List.filled_by(count, i => spots[(start + i).floor_mod(spots.size)])
    check_curl_is_kept(path + [path[0] + polar(479.9 * rng.float().sqrt(), 360.0 * rng.float())])
  }
}

test "a curl with a long neck is kept, though its tails come nearer in the neck than at the dot" {
  spots = track(:necked, 292.0)
  start = each(-3..=3)
  check_curl_is_kept(
    List.filled_by(spots.size + 1 - each(0..5), i => spots[(start + i).floor_mod(spots.size)])
  )
}

test "a drag that only clips the glow, and ends just outside it, keeps its curl too" {
  clipping = [at(-330.0, 640.0), at(each(-400.0, -480.0), 600.0)]
  path = by_hand(around_inner_fire) + clipping
  check_curl_is_kept(path.map(spot => spot - at(0.0, 800.0)))
}

// The drag passes the dot, goes around the middle, and is on its way back to the dot.
test "a curl at the end of a snip's new stretch is kept, wherever in the glow it ends" {
  kept = in_small_steps([at(0.0, -300.0)] + by_hand([(0, -30), (-30, -30), (-30, -3)]))
  curl = List.filled_by(each(52..=72), i => polar(300.0, 5.0 * F64(i)))
  check_curl_is_kept([at(-3000.0, -300.0)] + curl, kept: kept.map(plane.nearest_point))
}

test "a drag that ends at the very edge of the glow closes, however far behind its last knot is" {
  path = by_hand([(0, -20), (20, 0), (0, 20), (-20, 0), (each(-20..=-12), -20)])
  check_curl_is_kept(path + [at(-480.0, -2000.0)])
}
