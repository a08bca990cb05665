// Drawing on from a snipped line, and closing it.
import ./helpers/paths { in_small_steps }
import ./helpers/rulers { least_gap }
import ./helpers/sketches { loop_of, stroke }
import ./puzzles/figures { by_hand }
import ./rules/disks { grazes, runs_over }
import ./rules/geometry { Point }
import ./shapes/crystal { Crystal }
import ./shapes/curve
import ./shapes/open_line { OpenLine }
import ./shapes/plane { Vector, at, distance, polar }
import ./sketch { Line, Sketch }

// What's left of a clockwise ring of radius 25, with a gap of this length at its top. The loose end
// is on the gap's left, and the dot is on its right.
fn ring_with_gap(gap: F64) -> OpenLine {
  half = (gap / 2.0 / 2500.0).to_degrees()
  kept = List.filled_by(161, i => polar(2500.0, half + (360.0 - 2.0 * half) * F64(i) / 160.0))
  OpenLine { kept: kept.map(plane.nearest_point) }
}

fn ends(open: OpenLine) -> (Vector, Vector) {
  (open.tip() else panic("it's blank"), open.dot() else panic("it's blank"))
}

fn after_stroke(open: OpenLine, spots: [Vector]) -> Line {
  var sketch = Sketch(line: :open(open))
  stroke(edit sketch, spots)
  sketch.line
}

fn after_drag(open: OpenLine, places: [Vector]) -> Line {
  after_stroke(open, in_small_steps(places))
}

test "with nothing drawn, the gap is bridged and no kept corner moves" {
  open = ring_with_gap(each(0.0, 50.0, 300.0, 2000.0))
  crystal = open.crystal(1) else panic("it makes no loop")
  expect crystal.line.corners()[1..160] == open.kept[1..160] and crystal.crossing_spots.is_empty()
  expect crystal.spots().all(spot => 2350.0 < spot.length() < 2520.0)
}

type Gap = Int where 3 <= it <= 30
type Miss = Int where -3 <= it <= 3
type Overshoot = Int where 0 <= it <= 14
type Lean = Int where -45 <= it <= 45

data Attempt {
  gap: Gap,
  is_outward: Bool,
  press: (Miss, Miss),
  miss: (Miss, Miss),
  overshoot: Overshoot,
  lean: Lean,
}

// The drag begins near the loose end, goes out or in, and comes back past the dot.
fn check_mending(it: Attempt) {
  open = ring_with_gap(100.0 * F64(it.gap))
  (loose_end, dot) = ends(open)
  row = if it.is_outward { -4000.0 } else { -700.0 }
  passing = dot + at(F64(it.miss.0), F64(it.miss.1)) * 100.0
  heading = plane.turned(at(0.0, dot.y - row).normalize_or_zero(), F64(it.lean))
  going = in_small_steps([
    loose_end + at(F64(it.press.0), F64(it.press.1)) * 100.0,
    at(loose_end.x - 600.0, row),
    at(0.0, row),
  ])
  coming = in_small_steps([
    at(0.0, row),
    at(dot.x + 600.0, row),
    passing,
    passing + heading * (100.0 * F64(it.overshoot)),
  ])
  crystal = loop_of(after_stroke(open, going + coming))
  expect crystal.line.corners()[..161] == open.kept
  between = Point { x: 0, y: if it.is_outward { -3500 } else { -1100 } }
  expect crystal.line.turns_around(between) == if it.is_outward { 1 } else { 0 }

  // It's no overshoot if the drag crosses itself, or crosses the ring well between its two ends.
  if going[0].x >= passing.x { return }
  own = beyond(going, loose_end) + beyond(coming.reversed(), dot)
  expect crystal.crossing_spots.all(crossing => own.any(spot => distance(spot, crossing) < 40.0))
}

// The path, from 1.5 after the place where it's nearest to the end.
fn beyond(path: [Vector], end: Vector) -> List<Vector> {
  nearest = List.filled_by(path.size, i => Size(i)).min_by(i => distance(path[i], end))
  path[(nearest else panic("it's empty")) + 3..]
}

test "however roughly a new stretch meets the two ends, it closes, and its tails cost no crossing" (
  attempt: Attempt,
) {
  check_mending(attempt)
}

test "a press beyond the loose end, or a drag that slides back to the dot, costs no crossing" {
  check_mending(Attempt {
    gap: 22,
    is_outward: false,
    press: (-2, 3),
    miss: (3, 2),
    overshoot: 11,
    lean: -43,
  })

  check_mending(Attempt {
    gap: 3,
    is_outward: true,
    press: (1, 3),
    miss: (0, 0),
    overshoot: 0,
    lean: 0,
  })
}

test "a drag that begins back along the kept line and runs on along its start is trimmed" {
  open = ring_with_gap(1500.0)
  crystal = loop_of(after_stroke(open, List.filled_by(45, i => {
    polar(2500.0 + 120.0 * (F64(i) / 3.0).sin(), 2.0 * F64(i) - 44.0)
  })))

  expect crystal.crossing_spots.is_empty() and curve.length(crystal.spots()) < 16_000.0
}

test "a curl that's drawn just before the dot is no overshoot" {
  open = ring_with_gap(2000.0)
  (loose_end, dot) = ends(open)
  middle = dot + at(-100.0, 320.0)
  curl = List.filled_by(25, i => middle + polar(320.0, 15.0 * F64(i) - 20.0))
  crystal = loop_of(after_drag(open, [loose_end] + curl + [dot + at(100.0, 150.0)]))
  expect crystal.line.turns_around(plane.nearest_point(middle)) == 2
}

test "a line that stops short of the glow stays open, with all that was drawn" {
  open = ring_with_gap(2000.0)
  (loose_end, dot) = ends(open)
  line = after_drag(open, [loose_end, dot - at(520.0, 0.0)])
  expect line is :open(left) and left.kept == open.kept and left.knots.size >= 7
}

test "from a loose end that's in the glow, setting out doesn't close, and making for the dot does" {
  open = ring_with_gap(400.0)
  (loose_end, dot) = ends(open)
  expect after_drag(open, [loose_end, loose_end - at(0.0, 1000.0)]) is :open(_)
  expect loop_of(after_drag(open, [loose_end, dot + at(900.0, 0.0)])).crossing_spots.is_empty()
  expect loop_of(after_stroke(open, [dot])).crossing_spots.is_empty()
}

test "a drag from the dot to the loose end leaves the line open, unless it's a mere overshoot" {
  (gap, stays_open) = each((1900.0, false), (2100.0, true))
  open = ring_with_gap(gap)
  (loose_end, dot) = ends(open)
  expect (after_drag(open, [dot, loose_end]) is :open(_)) == stays_open
}

test "a small bump across a short gap isn't taken for an overshoot" {
  open = ring_with_gap(500.0)
  (loose_end, dot) = ends(open)
  var sketch = Sketch(line: :open(open))
  stroke(edit sketch, [at(0.0, -3300.0)])
  sketch.close()
  expect loop_of(sketch.line).line.turns_around(Point { x: 0, y: -3100 }) == 1
  dragged = after_drag(open, [loose_end, at(0.0, -3100.0), dot - at(0.0, 300.0)])
  expect loop_of(dragged).line.turns_around(Point { x: 0, y: -2800 }) == 1
}

test "what was kept counts toward the line's length" {
  spiral = List.filled_by(1200, i => polar(4900.0 - F64(i), 1.25 * F64(i)))
  open = OpenLine { kept: spiral.map(plane.nearest_point) }
  var sketch = Sketch(line: :open(open))
  stroke(edit sketch, [at(0.0, 0.0)])
  expect sketch.line == :open(open) and sketch.is_running_out()
}

test "in several folds, a snipped line repeats like any open line" {
  open = OpenLine { kept: ring_with_gap(2000.0).kept[..40], knots: by_hand([(10, 10)]) }
  expect open.crystal(3) is not none
  expect open.crystal(3) == OpenLine { knots: open.spots() }.crystal(3)
}

test "Back up goes on into what was kept, and the rest of that is still kept" {
  ring = ring_with_gap(2000.0)
  open = OpenLine { ..ring, knots: [ends(ring).0 + at(300.0, 0.0)] }.backed_up()
  expect open.knots.is_empty() and open.kept == ring.kept[..open.kept.size]
  expect 500.0 <= curve.open_length(ring.spots()[open.kept.size - 1..]) < 590.0
}

const sample = Point { x: 0, y: 0 }

fn kept_along(places: [Vector]) -> OpenLine {
  OpenLine { kept: in_small_steps(places).map(plane.nearest_point) }
}

// A clockwise box whose left side is 2 from the sample, with a gap from `loose_end` up to `dot`.
fn box_with_gap(loose_end: F64, dot: F64) -> OpenLine {
  corners = by_hand([(-2, -20), (20, -20), (20, 20), (-2, 20)])
  kept_along([at(-200.0, dot)] + corners + [at(-200.0, loose_end)])
}

// This checks that it does graze the sample, before it's eased.
fn closed_on_a_graze(open: OpenLine) -> Frozen<Crystal> {
  expect open.crystal(1) is some(uneased) and grazes(uneased.line, sample)
  var sketch = Sketch(line: :open(open), samples: [sample])
  sketch.close()
  loop_of(sketch.line)
}

// At 190, an end is only just clear of the sample.
test "a new stretch is eased off a sample, and no kept corner moves, however near it is" {
  open = box_with_gap(each(190.0, 300.0, 500.0, 1500.0), each(-190.0, -400.0, -1500.0))
  crystal = closed_on_a_graze(open)
  expect 270.0 <= least_gap(crystal, sample) <= 350.0 and crystal.crossing_spots.is_empty()
  expect crystal.line.corners()[..open.kept.size] == open.kept
}

test "if what was kept grazes a sample, the line is left as it is there" {
  open = box_with_gap(each(-1000.0, 100.0), -1500.0)
  expect open.crystal(1)?.line == closed_on_a_graze(open).line
}

test "a new stretch isn't eased if that would take it across what was kept" {
  (x, is_eased) = each((-280.0, false), (-400.0, true))
  open = kept_along([
    at(-200.0, -1000.0),
    at(-200.0, -2000.0),
    at(x, -2000.0),
    at(x, 2000.0),
    at(-200.0, 2000.0),
    at(-200.0, 1000.0),
  ])
  crystal = closed_on_a_graze(open)
  expect runs_over(crystal.line, sample) != is_eased and crystal.crossing_spots.is_empty()
  expect is_eased or open.crystal(1)?.line == crystal.line
}
