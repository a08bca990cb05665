import ../rules/geometry { Point }
import ../rules/loops { loop_through }

fn turns_of(corners: [(Int, Int)]) -> List<Int>? {
  enclosed_by(loop_through(corners)).map(regions => regions.map(region => region.turns).sorted())
}

test "a plain loop encloses one region, whichever way it runs" {
  expect turns_of([(0, 0), (90, 0), (0, 90)]) == [1]
  expect turns_of([(0, 0), (0, 90), (90, 0)]) == [-1]
}

test "a figure of eight has two regions, and a pentagram has six" {
  expect turns_of([(-10, -5), (10, 5), (10, -5), (-10, 5)]) == [-1, 1]
  expect turns_of([(0, -100), (59, 81), (-95, -31), (95, -31), (-59, 81)]) == [1, 1, 1, 1, 1, 2]
}

test "three strands through one point are refused" {
  expect turns_of([(-10, 0), (10, 0), (5, 9), (-5, -9), (5, -9), (-5, 9)]) is none
}

type Near = Int where -40 <= it <= 40

fn tangle(corners: [(Near, Near)]) -> Loop? {
  Loop.through(corners.map(((x, y)) => Point { x: 100 * x, y: 100 * y }))
}

test "each point is in at most one region, which has the proved number of turns" (
  corners: List<(Near, Near)>,
) {
  line = tangle(corners) else return
  regions = enclosed_by(line) else return
  for x in -4003..4000 by 401 {
    for y in -4007..4000 by 409 {
      point = Point { x, y }
      if line.edges.any(edge => edge.covers(point)) { continue }
      found =
        regions.filter(region => region.holds(plane.of_point(point))).map(region => region.turns)
      expect found == [line.turns_around(point)]
        or (found.is_empty() and line.turns_around(point) == 0)
    }
  }
}

test "each crossing makes one more region, and widens the spread of turns by one at most" (
  corners: List<(Near, Near)>,
) {
  line = tangle(corners) else return
  regions = enclosed_by(line) else return
  expect regions.size == line.crossings().size + 1

  // `Puzzle.fewest_crossings` relies on this.
  turns = regions.map(region => region.turns) + [0]
  expect (turns.max() else 0) - (turns.min() else 0) - 1 <= line.crossings().size
}
