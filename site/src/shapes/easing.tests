import random
import ../helpers/paths { in_small_steps }
import ../helpers/rulers { least_gap, passes }
import ../puzzles/figures { by_hand }
import ../puzzles/levels { levels }
import ../rules/disks { runs_over }
import ./plane { at, polar }

const middle = Point { x: 0, y: 0 }

// The edges that reach more than 800 from each of the samples.
fn far_edges(crystal: Crystal, samples: [Point]) -> List<Edge> {
  crystal.line.edges.filter(edge => samples.all(sample => {
    [edge.from, edge.to].any(end => distance(of_point(end), of_point(sample)) > 800.0)
  }))
}

// Straight from each place to the next, with corners as far apart as a drawn loop's are.
fn polygon(places: [Vector]) -> Crystal {
  Crystal.along(curve.respaced(places, 1)) else panic("it's no loop")
}

// A clockwise box, whose left side is at x.
fn box(x: F64) -> Crystal {
  polygon([at(2000.0, -2000.0), at(2000.0, 2000.0), at(x, 2000.0), at(x, -2000.0)])
}

test "a graze of any depth is bent clear on its own side, by less than 20 degrees at a corner" {
  x = F64(each(150..270)) * each(-1.0, 1.0)
  (before, after) = (box(x), eased(box(x), [middle]))
  expect 270.0 <= least_gap(after, middle) <= 350.0
  expect after.line.turns_around(middle) == if x < 0.0 { 1 } else { 0 }
  expect far_edges(after, [middle]) == far_edges(before, [middle])
  spots = after.spots().filter(spot => spot.length() < 1000.0)
  for i in 2..spots.size {
    (arriving, leaving) = (spots[i - 1] - spots[i - 2], spots[i] - spots[i - 1])
    expect arriving.cross(leaving).atan2(arriving.dot(leaving)).to_degrees().abs() < 20.0
  }
}

test "a line that's clear of a sample, or comes nearer than 150, isn't moved" {
  line = box(each(-500.0, -270.0, -149.0, 0.0, 149.0, 270.0))
  expect eased(line, [middle]) == line
}

test "two strands that graze one sample both pass within 350, on one side or on two" {
  x = each(-260.0, -190.0, 260.0)
  before = polygon([at(x, -2000.0), at(x, 2000.0), at(-160.0, 2000.0), at(-160.0, -2000.0)])
  after = eased(before, [middle])
  expect passes(after, middle).map(gap => 270.0 <= gap <= 350.0) == [true, true]
  expect after.crossing_spots.is_empty()
}

test "a bend that would touch another strand exactly is made a little smaller" {
  before = polygon([at(-219.0, -2000.0), at(-219.0, 2000.0), at(-2000.0, 600.0), at(2000.0, 400.0)])
  expect Crystal.with_corners(bent_away(before.line.edges, middle, 0, pushes[0])) is none
  after = eased(before, [middle])
  expect 270.0 <= least_gap(after, middle) <= 350.0 and after.line.crossings().size == 1
}

test "a graze is left if easing would put the line over another sample, and the next is eased" {
  (beside, next) = (Point { x: -500, y: 0 }, Point { x: 1800, y: 0 })
  after = eased(box(-200.0), [middle, beside, next])
  expect far_edges(after, [next]) == far_edges(box(-200.0), [next])
  expect not runs_over(after.line, next)
}

// A box whose left side grazes the middle, on the end of a zigzag that makes it about this long.
fn box_of_length(length: F64) -> Crystal {
  zigzag = List.filled_by(23, i => at(1000.0 + 50.0 * F64(i), F64(i % 2) * 6000.0 - 3000.0))
  side = in_small_steps([at(-160.0, 3500.0), at(-160.0, -3500.0)])
  spots = side + zigzag + [at(2200.0, 3500.0)]

  // The rest is made up by a spike, in place of the side's first step of 50.
  spike = [at(-160.0 - (length + 50.0 - curve.length(spots)) / 2.0, 3500.0)]
  Crystal.along(spots[..1] + spike + spots[1..]) else panic("it's no loop")
}

test "a graze is left if easing would make the line too long to close" {
  (roomy, full) = (box_of_length(149_800.0), box_of_length(149_980.0))
  expect not runs_over(eased(roomy, [middle]).line, middle)
  expect eased(full, [middle]) == full
}

test "a graze is left if easing would make too many corners for the loop to be read back" {
  (count, is_eased) = each((2400, true), (2499, false))
  side = in_small_steps(by_hand([(-2, 20), (-2, -20)]))
  rest = count - side.size
  arc = List.filled_by(rest, i => polar(4000.0, 180.0 * F64(i) / F64(rest)))
  before = Crystal.along(side + arc) else panic("it's no loop")
  expect runs_over(eased(before, [middle]).line, middle) != is_eased
}

type Near = Int where -12 <= it <= 12
type Knots = List<(Near, Near)> where 3 <= it.size <= 9

// A line that's retraced has strands too close to ease, so this can't ask for every graze to go.
test "whatever is drawn, a graze is eased or left, and nothing else changes" (knots: Knots) {
  before = Crystal.through(knots.map(((x, y)) => at(F64(x), F64(y)) * 170.0)) else return
  samples = by_hand([(0, 0), (15, 0), (0, 15), (-11, -11)]).map(plane.nearest_point)
  after = eased(before, samples)
  grazed = samples.filter(it => 149.999 < least_gap(before, it) < 269.999)
  cleared = grazed.filter(it => 270.0 <= least_gap(after, it) <= 350.0)
  expect far_edges(after, cleared) == far_edges(before, cleared)
  expect after.line.crossings().size == before.line.crossings().size
  expect samples.all(it => after.line.turns_around(it) == before.line.turns_around(it))
}

fn wobbly(answer: [Vector], seed: Int) -> Crystal {
  var rng = random.new(seed), knots = curve.respaced(curve.through(answer), 1)
  for size in [250.0, 200.0] {
    (start, laps) = (360.0 * rng.float(), F64(rng.between(-20, 20)))
    for i in 0..knots.size {
      knots[i] += polar(size, start + laps * 360.0 * F64(i) / F64(knots.size))
    }
  }

  Crystal.through(knots) else panic("it's no loop")
}

test "every graze by 360 wobbly tracings of the answers is eased" {
  set_time_limit(120s)
  var count = 0
  for seed in 0..360 {
    level = levels[seed % levels.size]
    (before, samples) = (wobbly(level.answer, seed), level.puzzle.samples.map(it => it.at))
    after = eased(before, samples)
    grazed = samples.filter(it => 150.0 <= least_gap(before, it) < 270.0)
    expect grazed.all(it => 270.0 <= least_gap(after, it) <= 350.0)
    expect far_edges(after, grazed) == far_edges(before, grazed)
    count += grazed.size
  }

  expect count > 60
}
