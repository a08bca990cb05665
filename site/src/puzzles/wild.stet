// Endless puzzles. Each is made backward from its answer: a random figure is drawn, and samples are
// pinned where it leaves room for them, wanting whatever thickness it gives.
import random { Rng }
import ../rules/puzzle { Layers, Puzzle, Sample }
import ../shapes/crystal { Crystal }
import ../shapes/gems
import ../shapes/plane { Vector, distance, polar }
import ../shapes/symmetry { Folds, repeated }
import ./figures { Arm, spirograph }
import ./flawless
import ./levels { Level }

const most_crossings = 9
const thickest = 6

// These leave room for a finger to draw between the samples, and around them.
const from_the_line = 480.0
const from_each_other = 1450.0
const from_the_middle = 4100.0

// The same number always gives the same puzzle.
pub fn level(number: Int) -> Level {
  claim Crystal.through(result.answer) is some(crystal) and result.puzzle.is_solved_by(crystal.line)

  // The page tells the player that it can be done with the fewest crossings.
  claim any stroke: List<Vector> { flawless.is_flawless(stroke, result.puzzle) }

  var rng = random.new(number)
  most_samples = min(7 + number, 15)
  least_depth = if number % 3 == 0 { 2 } else { 1 }
  loop {
    folds = rng.between(1, 5)
    answer = random_figure(edit rng, folds)
    if not looks_promising(answer, least_depth) { continue }
    crystal = Crystal.through(answer) else continue
    if crystal.crossing_spots.size > most_crossings or not is_easy_to_trace(crystal) { continue }
    puzzle =
      puzzle_for(crystal, pin_spots(edit rng, crystal, folds, most_samples), edit rng) else continue
    if puzzle.samples.size < 7 or puzzle.fewest_crossings() < least_depth { continue }
    if puzzle.judge(crystal.line).grade == :unsolved { continue }
    if flawless.stroke_for(puzzle) is none { continue }
    advice = "This one was grown at random, from a loop that solves it. There are always more."
    return Level { name: "Wild Crystal {number}", advice, puzzle, answer }
  }
}

// If the arms' laps all differ by multiples of `folds`, the figure has that symmetry.
fn random_figure(edit rng: Rng, folds: Folds) -> List<Vector> {
  laps = rng.choice([-2, -1, 1, 2]) else 1
  var arms: List<Arm> = [Arm { length: 1.0, laps }]
  for largest in [1.1, 0.45] {
    steps = rng.between(1, max(4 / folds, 1)) * if rng.chance(0.5) { 1 } else { -1 }
    arms.push(Arm {
      length: largest * (0.4 + 0.6 * rng.float()),
      laps: laps + folds * steps,
      start: 360.0 * rng.float(),
    })
  }

  knots = spirograph(arms)
  widest = knots.map(knot => knot.length()).max() else 1.0
  knots.map(knot => knot * (4600.0 / widest))
}

// Most figures are no good, and a rough copy shows that in a small part of the time.
fn looks_promising(knots: [Vector], least_depth: Int) -> Bool {
  rough = Crystal.along(knots.chunks(3).map(three => three[0])) else return false
  turns = rough.regions.map(region => region.turns) + [0]
  rough.crossing_spots.size <= most_crossings
    and (turns.max() else 0) - (turns.min() else 0) > least_depth
    and rough.slivers == 0
    and rough.regions.all(region => plane.signed_area(region.outline) > 800_000.0)
}

// Two strands come close only where they cross.
fn is_easy_to_trace(crystal: Crystal) -> Bool {
  spots = crystal.spots()
  for i, spot in spots {
    if crystal.crossing_spots.any(it => distance(it, spot) < 700.0) { continue }
    for ahead in 10..spots.size - 10 by 2 {
      if distance(spot, spots[(i + ahead) % spots.size]) < 350.0 { return false }
    }
  }

  true
}

// Each region's heart is tried first, so that every part of the figure matters.
fn pin_spots(edit rng: Rng, crystal: Crystal, folds: Folds, most: Int) -> List<Vector> {
  var candidates = crystal.regions.map(region => gems.cut(region).heart)
  for _ in 0..60 {
    candidates.push(polar(from_the_middle * rng.float().sqrt(), 360.0 * rng.float()))
  }

  line = crystal.spots()
  var chosen = List<Vector>()
  for candidate in candidates {
    is_central = folds > 1 and candidate.length() < 300.0
    copies = if is_central { repeated([Vector.zero()], 1) } else { repeated([candidate], folds) }
    if chosen.size + copies.size <= most and has_room(copies, chosen, line) {
      chosen.append(copies)
    }
  }

  chosen
}

fn has_room(spots: [Vector], chosen: [Vector], line: [Vector]) -> Bool {
  spots.all(spot => {
    spot.length() <= from_the_middle
      and line.all(it => distance(it, spot) >= from_the_line)
      and chosen.all(it => distance(it, spot) >= from_each_other)
      and spots.count(it => distance(it, spot) < from_each_other) == 1
  })
}

// The base is chosen so that every region's thickness is in the key to the colors.
fn puzzle_for(crystal: Crystal, spots: [Vector], edit rng: Rng) -> Puzzle? {
  turns = crystal.regions.map(region => region.turns) + [0]
  (thinnest_base, thickest_base) = (-(try turns.min()), thickest - (try turns.max()))
  if thinnest_base > thickest_base { return none }
  base = try Layers.of(rng.between(thinnest_base, thickest_base))
  var samples = List<Sample>()
  for at in spots.map(plane.nearest_point) {
    samples.push(Sample { at, wanted: try Layers.of(base + crystal.line.turns_around(at)) })
  }

  Puzzle { base, samples, crossing_limit: crystal.crossing_spots.size }
}

test "a wild puzzle is solved by its answer, needs a crossing, and is the same each time" {
  set_time_limit(120s)
  number = each(1..=40)
  made = level(number)
  answer = Crystal.through(made.answer) else panic("the answer is no loop")
  expect made.puzzle.judge(answer.line).grade != :unsolved
  expect 1 <= made.puzzle.fewest_crossings() <= made.puzzle.crossing_limit <= 9
  expect level(number) == made
}

// The flawless line for number 20 is nearly as long as a line can be, and that for 107 takes many
// tries.
test "a wild puzzle has a stroke with just the crossings that the page asks for" {
  set_time_limit(120s)
  puzzle = level(each(1, 2, 3, 20, 107, 160, 999_999)).puzzle
  line = flawless.drawn_by(flawless.stroke_for(puzzle) else []) else panic("none was found")
  expect puzzle.samples.all(it => puzzle.base + line.turns_around(it.at) == it.wanted)
  expect line.crossings().size == puzzle.fewest_crossings()
}
