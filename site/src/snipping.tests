// Picking the two ends of a snip, and what it keeps. Places are given in hundreds.
import ./helpers/paths { in_small_steps }
import ./helpers/sketches { corners_of, crystal_through, stroke, tap_each }
import ./puzzles/figures { by_hand }
import ./puzzles/levels { levels }
import ./rules/geometry { Point }
import ./shapes/crystal { Crystal }
import ./shapes/curve
import ./shapes/plane { Vector, at, distance }
import ./sketch { Line, Sketch }

fn points(places: [(Int, Int)]) -> List<Point> { by_hand(places).map(plane.nearest_point) }

fn square() -> Line {
  corners = points([(-20, -20), (20, -20), (20, 20), (-20, 20)])
  :closed(Frozen.of(Crystal.with_corners(corners) else panic("it's no loop")))
}

// A snip of a clockwise square has begun, and these spots have been tapped.
fn snipping(spots: [Vector]) -> Sketch {
  var sketch = Sketch(line: square())
  sketch.toggle_snip()
  tap_each(edit sketch, spots)
  sketch
}

fn kept_by(places: [(Int, Int)]) -> List<Point>? {
  if snipping(by_hand(places)).line is :open(open) { open.kept } else { none }
}

test "the shorter stretch goes, whichever end is tapped first, and the rest runs the same way" {
  (first, second, kept) = each(
    (
      (-5, -24),
      (5, -17),
      points([(5, -20), (20, -20), (20, 20), (-20, 20), (-20, -20), (-5, -20)]),
    ),
    ((-20, 0), (0, -20), points([(0, -20), (20, -20), (20, 20), (-20, 20), (-20, 0)])),
    ((22, -22), (20, 10), points([(20, 10), (20, 20), (-20, 20), (-20, -20), (20, -20)])),
  )
  expect kept_by([first, second]) == kept and kept_by([second, first]) == kept
}

test "in a tie, the stretch that runs forward from the first place goes" {
  expect kept_by([(3, -20), (-3, 20)]) == points([(-3, 20), (-20, 20), (-20, -20), (3, -20)])
  expect kept_by([(-3, 20), (3, -20)]) == points([(3, -20), (20, -20), (20, 20), (-3, 20)])
}

test "a tap has to be within 4 of the line, and the second at least 3 of line from the first" {
  expect snipping([at(0.0, -2401.0)]).snip is :begun
  marked = snipping([at(0.0, -2400.0)]).snip
  expect marked is :marked(mark) and mark.spot == at(0.0, -2000.0)
  for ignored in [at(299.0, -2300.0), at(-299.0, -2000.0), at(1000.0, -1599.0)] {
    expect snipping([at(0.0, -2400.0), ignored]).snip == marked
  }

  // These are less than 3 apart, but not along the line, which has its first corner between them.
  expect kept_by([(-20, -18), (-19, -20)]) is not none
  expect kept_by([(-20, -19), (-19, -20)]) is none
}

test "while snipping, a drag neither picks, tugs nor draws, even if it comes back" {
  var sketch = snipping(by_hand([(0, -20)]))
  marked = copy sketch.snip
  for places in [[(20, 0), (30, 0), (20, 0)], [(0, 0), (10, 0), (20, 0)]] {
    stroke(edit sketch, by_hand(places))
    expect sketch.line == square() and sketch.snip == marked and not sketch.can_undo()
  }

  stroke(edit sketch, by_hand([(20, 0), (21, 1)]))
  expect sketch.line is :open(open) and open.dot() == at(2000.0, 0.0)
}

type Deed = snip | escape | fold | clear | reverse | undo | redo | close | back_up | one_fold

fn perform(edit sketch: Sketch, deed: Deed) {
  match deed {
    :snip => sketch.toggle_snip()
    :escape => sketch.call_off_snip()
    :fold => sketch.set_folds(2)
    :clear => sketch.replace(Line.blank())
    :reverse => sketch.reverse()
    :undo => sketch.undo()
    :redo => sketch.redo()
    :close => sketch.close()
    :back_up => sketch.back_up()
    :one_fold => sketch.set_folds(1)
  }
}

test "a snip is called off by any change to the line, but not by a tool that does nothing" {
  (deed, has_history) = (each(Deed.all), each(true, false))
  var sketch = Sketch(line: square())
  if has_history {
    for step in [Deed.reverse, :reverse, :undo] { perform(edit sketch, step) }
  }

  sketch.toggle_snip()
  tap_each(edit sketch, by_hand([(0, -20)]))
  before = copy sketch.line
  perform(edit sketch, deed)
  expect sketch.is_snipping() == (sketch.line == before and deed is not :snip | :escape | :fold)
}

test "a press that's under way when the snip is called off does nothing" {
  var sketch = snipping(by_hand([(0, -20)]))
  sketch.press(at(2000.0, 0.0))
  perform(edit sketch, each(Deed.escape, Deed.fold))
  if each(true, false) { sketch.move(at(3000.0, 0.0)) }
  sketch.release()
  expect sketch.line == square() and not sketch.is_snipping()
}

type Answer = Int where 0 <= it < 12
type Percent = Int where 0 <= it < 100
type Near = Int where -30 <= it <= 30
data Rework { first: Percent, second: Percent, by_way_of: (Near, Near)? }
type Reworks = List<Rework> where 1 <= it.size <= 4

// The taps are on corners, so the slow way to find what's kept is to measure both stretches.
test "however often a loop is snipped and closed, the longer stretch stays where it was" (
  answer: Answer,
  reworks: Reworks,
) {
  set_time_limit(120s)
  var sketch = Sketch(line: :closed(crystal_through(levels[answer].answer)))
  for rework in reworks {
    before = corners_of(sketch.line)
    (first, second) = (rework.first * before.size / 100, rework.second * before.size / 100)
    around = before[first..] + before[..=first]
    middle = (second - first).floor_mod(before.size)
    (forward, backward) = (around[..=middle], around[middle..])
    lengths = [curve.open_length(forward), curve.open_length(backward)]
    if lengths.any(it => it < 300.0) or lengths[0].is_near(lengths[1], 0.01) { continue }
    longer = if lengths[0] > lengths[1] { forward } else { backward }
    sketch.toggle_snip()
    tap_each(edit sketch, [before[first], before[second]])
    expect sketch.line is :open(open) and open.spots() == longer
    if rework.by_way_of is some((x, y)) {
      stroke(
        edit sketch,
        in_small_steps([longer[longer.size - 1]] + by_hand([(x, y)]) + longer[..1]),
      )
    }

    sketch.close()
    after = corners_of(sketch.line)

    // A nudge moves a corner by about 4.
    for i, spot in longer { expect distance(after[i], spot) <= 15.0 }
  }
}
