// Reshaping a closed loop, once or many times over.
import random { Rng }
import test_tabs
import ./helpers/drafts { saved_loop, saved_open_line }
import ./helpers/hands { draw, open_first_puzzle, tap }
import ./helpers/paths { box, diamond, in_small_steps, to_and_fro }
import ./helpers/rulers {
  gap_from, left_side, looks_repeated, lopsidedness, turns_and_crossings, worst_miss,
}
import ./helpers/sketches { circled, corners_of, rosette, stroke }
import ./notebook { Notebook }
import ./puzzles/figures { by_hand }
import ./puzzles/levels { levels }
import ./rules/disks { runs_over }
import ./rules/geometry { Point }
import ./shapes/crystal { Crystal }
import ./shapes/curve
import ./shapes/plane { Vector, at, distance, polar }
import ./shapes/symmetry { Folds }
import ./sketch { Line, Sketch }

fn reloaded(sketch: Sketch) -> Sketch {
  var drafts = Notebook {}
  drafts.write("The Studio", sketch.line)
  Sketch(line: drafts.read("The Studio") else panic("it was saved"), folds: sketch.folds)
}

fn star() -> Sketch {
  var sketch = Sketch(folds: 5)
  stroke(edit sketch, in_small_steps(by_hand([(0, -15), (15, -40)])))
  sketch
}

test "a star tugs in all five folds 100 times, with or without a Reverse and a reload" {
  set_time_limit(240s)
  var sketch = star()
  is_interrupted = each(false, true)
  for tug in 1..=100 {
    path = to_and_fro([(15, -39), (15, -29)], tug)
    stroke(edit sketch, path)
    expect lopsidedness(corners_of(sketch.line), 5) <= 50.0
      and gap_from(corners_of(sketch.line), path[1]) < 400.0
    if is_interrupted and tug == 10 { sketch.reverse() }
    if is_interrupted and tug == 17 { sketch = reloaded(sketch) }
  }
}

fn anywhere(edit rng: Rng, within: F64) -> Vector {
  polar(within * rng.float(), 360.0 * rng.float())
}

// A rosette's strands all meet in the middle, and a line that's pulled off the slide follows the
// rim.
type Pull = short | long | to_the_middle | off_the_slide

fn goal_of(pull: Pull, from: Vector, edit rng: Rng) -> Vector {
  match pull {
    :short => from + anywhere(edit rng, 400.0)
    :long => from + anywhere(edit rng, 2000.0)
    :to_the_middle => Vector.zero()
    :off_the_slide => from.normalize_or_zero() * 5600.0
  }
}

type Deed = tug(Pull) | reverse | undo | redo | reload
type Deeds = List<Deed> where it.size <= 12
type SeveralFolds = Int where 2 <= it <= 8

// Rounding and a nudge or two are all that may come between the folds, so any drift soon shows.
fn check_rosette(folds: Folds, deeds: [Deed], seed: u32) {
  var rng = random.new(seed), sketch = Sketch(folds: folds)
  start = polar(1000.0, 0.0) + anywhere(edit rng, 500.0)
  stroke(edit sketch, in_small_steps([start, start + polar(1500.0, 90.0 * rng.float())]))
  sketch = reloaded(sketch)
  for deed in deeds {
    match deed {
      :tug(pull) => for _ in 0..3 {
        from = rng.choice(corners_of(sketch.line)) else panic("a loop has corners")
        stroke(edit sketch, [from, goal_of(pull, from, edit rng)])
      }
      :reverse => sketch.reverse()
      :undo => sketch.undo()
      :redo => sketch.redo()
      :reload => sketch = reloaded(sketch)
    }

    expect lopsidedness(corners_of(sketch.line), folds) <= 20.0
  }
}

test "whatever is done to a rosette, each tug moves every fold alike" (
  folds: SeveralFolds,
  deeds: Deeds,
  seed: u32,
) {
  set_time_limit(240s)
  check_rosette(folds, deeds, seed)
}

test "a rosette that's tugged along the rim isn't nudged out of shape" {
  (long, rim) = (Deed.tug(:long), Deed.tug(:off_the_slide))
  check_rosette(
    3,
    [:reverse, long, rim, :tug(:to_the_middle), rim, :reverse, long, :reverse, rim, :tug(:short)],
    30,
  )
}

// Tugs used to let each fold's corners slide along the line, by up to 0.8 before any was lopsided.
test "a saved star whose folds have drifted along the line still tugs in all of them" {
  spots = corners_of(star().line)
  slid = List.filled_by(spots.size, i => {
    spots[i].mix(spots[(i + 1) % spots.size], 0.9 * F64(i * 5 / spots.size % 2))
  })

  crystal = Crystal.along(slid) else panic("it's no loop")
  var sketch = Sketch(line: :closed(Frozen.of(crystal)), folds: 5)
  if each(false, true) { sketch.reverse() }
  stroke(edit sketch, by_hand([(15, -39), (15, -29)]))
  expect worst_miss(spots, corners_of(sketch.line)) > 500.0
    and lopsidedness(corners_of(sketch.line), 5) <= 50.0
}

test "100 tugs on the right of a box leave its left side where it was, and clear of the sample" {
  set_time_limit(240s)
  puzzle = levels[0].puzzle
  var sketch = Sketch(samples: puzzle.samples.map(sample => sample.at))
  stroke(edit sketch, in_small_steps(box(-160.0)))
  at_first = corners_of(sketch.line)
  for tug in 1..=100 {
    path = to_and_fro([(20, 0), (23, 0)], tug)
    stroke(edit sketch, in_small_steps(path))
    expect sketch.line is :closed(crystal) and puzzle.judge(crystal.line).grade == :flawless
    expect gap_from(corners_of(sketch.line), path[1]) < 50.0
  }

  expect worst_miss(left_side(corners_of(sketch.line)), at_first) <= 5.0
}

// The edges that are more than this much line from the held corner, and from its copy in each fold.
fn edges_beyond(corners: [Vector], held: Int, folds: Folds, reach: F64) -> List<(Vector, Vector)> {
  around = corners[held..] + corners[..=held]
  (size, fold_length) = (corners.size / folds, curve.length(corners) / F64(folds))
  var edges = List<(Vector, Vector)>()
  for i in 0..corners.size {
    walked = curve.open_length(around[i - i % size..=i])
    if walked > reach and fold_length - walked - distance(around[i], around[i + 1]) > reach {
      edges.push((around[i], around[i + 1]))
    }
  }

  edges
}

type Answer = Int where 0 <= it < 12
type Pulls = List<Pull> where 1 <= it.size <= 6

// In several folds, the answer's first third is drawn as a rosette.
test "a tug leaves all line that's out of its reach exactly where it was" (
  answer: Answer,
  folds: Folds,
  pulls: Pulls,
  seed: u32,
) {
  set_time_limit(240s)
  knots = levels[answer].answer
  crystal = Crystal.through(knots[..knots.size / min(folds, 3)], folds: folds) else return
  var rng = random.new(seed), sketch = Sketch(line: :closed(Frozen.of(crystal)), folds: folds)
  for pull in pulls {
    if rng.chance(0.3) { sketch.reverse() }
    before = corners_of(sketch.line)
    held = rng.below(before.size)
    goal = goal_of(pull, before[held], edit rng)
    stroke(edit sketch, [before[held], goal])
    after = corners_of(sketch.line)
    reach = 2100.0 + 1.2 * distance(before[held], goal)
    for (from, to) in edges_beyond(before, held, folds, reach) {
      expect after.find(from) is some(i) and after[(i + 1) % after.size] == to
    }
  }
}

test "the line by the hand follows it in a bell curve" {
  var sketch = Sketch()
  stroke(edit sketch, in_small_steps(by_hand([
    (0, -40), (20, -40), (20, 40), (-20, 40), (-20, -40), (0, -40),
  ])))
  stroke(edit sketch, by_hand([(20, 0), (30, 0)]))
  bell = [(3000.0, 0.0), (2814.0, 500.0), (2440.0, 1000.0), (2157.0, 1500.0), (2037.0, 2000.0)]
  expect worst_miss(bell.flat_map(((x, y)) => [at(x, y), at(x, -y)]), corners_of(sketch.line))
    < 40.0
}

test "a closed line can be tugged past a point, in one step that Undo takes back" {
  var sketch = circled()
  stroke(edit sketch, [at(0.0, -2100.0), at(0.0, -1000.0), at(0.0, 800.0)])
  expect turns_and_crossings(sketch.line) == (0, 0)
  sketch.undo()
  expect sketch.line == circled().line
}

test "a tug leaves the far side of the loop where it was" {
  var sketch = circled()
  stroke(edit sketch, [at(0.0, -2000.0), at(0.0, -3000.0)])
  spots = corners_of(sketch.line)
  expect spots.any(spot => distance(spot, at(0.0, -3000.0)) < 100.0)
  expect spots.all(spot => spot.y < 0.0 or spot.length().is_near(2000.0, 20.0))
}

test "a tug elsewhere doesn't bring back a graze that was eased" {
  (middle, x) = (Point { x: 0, y: 0 }, each(-152.0, -200.0, -265.0))
  var sketch = Sketch(samples: [middle])
  stroke(edit sketch, in_small_steps(box(x)))
  for step in 0..4 {
    stroke(edit sketch, by_hand([(20 + 5 * step, 0), (25 + 5 * step, 0)]))
    expect sketch.line is :closed(crystal) and not runs_over(crystal.line, middle)
  }
}

test "a tap on the line, or a tug that's interrupted, changes nothing" {
  var sketch = Sketch(line: circled().line)
  stroke(edit sketch, [at(0.0, -2000.0)])
  sketch.press(at(0.0, -2000.0))
  sketch.move(at(0.0, -3000.0))
  sketch.cancel()
  expect sketch.line == circled().line and not sketch.can_undo()
}

test "a tug on a symmetric line pulls every fold" {
  var sketch = rosette()
  stroke(edit sketch, [polar(3500.0, 40.0), polar(4200.0, 30.0)])
  expect sketch.line != rosette().line and looks_repeated(corners_of(sketch.line), 5)
}

test "a tug on a reversed rosette pulls every fold, just as it would have before" {
  folds: Folds = each(2..=8)
  var forward = Sketch(folds: folds)
  stroke(edit forward, [
    polar(1500.0, 0.0), polar(3500.0, 20.0), polar(3500.0, 50.0), polar(1500.0, 70.0),
  ])
  var backward = copy forward
  backward.reverse()
  expect backward.line != forward.line
  pull = [polar(3500.0, 20.0), polar(4200.0, 15.0)]
  stroke(edit forward, pull)
  stroke(edit backward, pull)
  (meant, found) = (corners_of(forward.line), corners_of(backward.line).reversed())
  expect looks_repeated(found, folds) and found.any(spot => distance(spot, pull[1]) < 150.0)
  expect found.all(spot => meant.any(other => distance(spot, other) < 60.0))
}

test "a tug of 0.1 changes nothing, and is no step for Undo" with test_tabs {
  tab = open_first_puzzle()
  tap(tab, diamond)
  closed = saved_loop(tab)
  draw(tab, [at(2000.0, 0.0), at(2010.0, 0.0)])
  expect saved_loop(tab) == closed
  tab.click("Undo")
  expect saved_open_line(tab).knots == by_hand(diamond[..4])
}

test "a tug of 0.5 moves the line that far, and Undo gives the loop as it was" with test_tabs {
  tab = open_first_puzzle()
  tap(tab, diamond)
  closed = saved_loop(tab)
  draw(tab, [at(2000.0, 0.0), at(2050.0, 0.0)])
  expect worst_miss(saved_loop(tab).spots(), closed.spots()).is_near(50.0, 5.0)
  tab.click("Undo")
  expect saved_loop(tab) == closed
}
