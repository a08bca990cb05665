import ../rules/loops { loop_through }
import ./crystal { Crystal }

fn enclosed_by(line: Loop) -> List<Region>? { Crystal.with_corners(line.corners())?.regions }

fn turns_of(corners: [(Int, Int)]) -> List<Int>? {
  enclosed_by(loop_through(corners)).map(regions => regions.map(region => region.turns).sorted())
}

test "a plain loop encloses one region, whichever way it runs" {
  expect turns_of([(0, 0), (90, 0), (0, 90)]) == [1]
  expect turns_of([(0, 0), (0, 90), (90, 0)]) == [-1]
}

test "a figure of eight has two regions, and a pentagram has six" {
  expect turns_of([(-10, -5), (10, 5), (10, -5), (-10, 5)]) == [-1, 1]
  expect turns_of([(0, -100), (59, 81), (-95, -31), (95, -31), (-59, 81)]) == [1, 1, 1, 1, 1, 2]
}

test "three strands through one point are refused" {
  expect turns_of([(-10, 0), (10, 0), (5, 9), (-5, -9), (5, -9), (-5, 9)]) is none
}

type Near = Int where -40 <= it <= 40

fn tangle(corners: [(Near, Near)]) -> Loop? {
  Loop.through(corners.map(((x, y)) => Point { x: 100 * x, y: 100 * y }))
}

test "each point is in at most one region, which has the proved number of turns" (
  corners: List<(Near, Near)>,
) {
  line = tangle(corners) else return
  regions = enclosed_by(line) else return
  for x in -4003..4000 by 401 {
    for y in -4007..4000 by 409 {
      point = Point { x, y }
      if line.edges.any(edge => edge.covers(point)) { continue }
      found = regions
        .filter(region => holds(region.outline, plane.of_point(point)))
        .map(region => region.turns)
      expect found == [line.turns_around(point)]
        or (found.is_empty() and line.turns_around(point) == 0)
    }
  }
}

test "each crossing makes one more region, and widens the spread of turns by one at most" (
  corners: List<(Near, Near)>,
) {
  line = tangle(corners) else return
  crystal = Crystal.with_corners(line.corners()) else return
  expect crystal.regions.size + crystal.slivers == line.crossings().size + 1
  turns = crystal.regions.map(region => region.turns) + [0]
  expect (turns.max() else 0) - (turns.min() else 0) - 1 <= line.crossings().size
}

// The turns of the region whose outline goes straight from one spot to the other, if one does.
fn turns_on_the_right(crystal: Crystal, from: Vector, to: Vector) -> Int? {
  for region in crystal.regions {
    for i, spot in region.outline {
      next = region.outline[(i + 1) % region.outline.size]
      if plane.distance(spot, from) < 1e-6 and plane.distance(next, to) < 1e-6 {
        return region.turns
      }
    }
  }

  none
}

test "all along the line, the region on its right has one more turn than the one on its left" (
  corners: [(Near, Near); 9],
) {
  line = tangle(corners) else return
  crystal = Crystal.with_corners(line.corners()) else return
  if crystal.slivers > 0 { return }
  for edge in line.edges {
    (from, to) = (plane.of_point(edge.from), plane.of_point(edge.to))
    stops = line.edges
      .filter(other => other.crosses(edge))
      .map(
        other => from.mix(
          to,
          F64(other.side_of(edge.from)) / F64(other.side_of(edge.from) - other.side_of(edge.to)),
        )
      )
      .sorted_by(spot => plane.distance(from, spot))
    spots = [from] + stops + [to]
    for i in 1..spots.size {
      // A side that has no region is the outside.
      right = turns_on_the_right(crystal, spots[i - 1], spots[i]) else 0
      left = turns_on_the_right(crystal, spots[i], spots[i - 1]) else 0
      expect right == left + 1
    }
  }
}

test "a region is counted even if its middle row is too narrow to hold a point" {
  expect turns_of([(0, -900), (1, 100), (300, 200), (-300, 200), (0, 100)]) == [1]
  expect turns_of([(0, 900), (1, -100), (300, -200), (-300, -200), (0, -100)]) == [-1]
}

test "a region is counted even if the line touches the middle of each of its rows" {
  line = loop_through([(-3, 0), (-2, 0), (0, -1), (0, 0), (-1, -1), (-1, -2), (0, 1)])
  expect enclosed_by(line)?.size == 1
}

test "a region is a sliver only if it has no whole-number point in it" (
  corners: [(Near, Near); 7],
) {
  line = Loop.through(corners.map(((x, y)) => Point { x: x / 4, y: y / 4 })) else return
  for outline in outlines(line, line.crossings()) else [] {
    var has_a_point = false
    for x in -10..=10 {
      for y in -10..=10 {
        point = Point { x, y }
        if line.edges.any(edge => edge.covers(point)) { continue }
        if holds(outline, plane.of_point(point)) { has_a_point = true }
      }
    }

    expect (Region.within(outline, line) is not none) == has_a_point
  }
}
