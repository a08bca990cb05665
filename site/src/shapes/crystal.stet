// A crystal is a loop together with its regions. This is where a curve, which is only roughly
// anywhere, becomes something exact that can be judged.
import ../rules/geometry { Edge, Point }
import ../rules/loops { Loop, crossings_among }
import ../rules/mirror
import ../rules/strands { is_route, strands_crossed }
import ./curve
import ./nudging { Corner, nudged_apart, points_of }
import ./plane { Vector, corner_at }
import ./regions { Region }
import ./symmetry { Folds, repeated }

// The work of finding crossings grows with the square of the length, so the line has to end
// somewhere. This is fifteen times across the slide.
pub const longest_line = 150_000.0

// Judging a line with as many spots as this could hang the page. Only a saved line that has been
// tampered with has so many, or a tight zigzag in several folds, which is short once it's smoothed.
pub const too_many_spots = 2500

pub type Crystal {
  pub readonly line: Loop,
  pub readonly regions: List<Region>,
  // How many more regions there are, which are too thin to be seen or to hold a point.
  pub readonly slivers: Size,
  pub readonly crossing_spots: List<Vector>,
}
  claim every region in @regions { region.is_counted_by(@line) }
  claim @crossing_spots.size == crossings_among(@line.edges)
  claim can_be_cut(@line)

spec fn can_be_cut(line: Loop) -> Bool {
  line.edges.size < too_many_spots and regions.outlines(line, line.crossings()) is not none
}

// So a crystal can be saved as just its corners.
pub proof fn Crystal.is_made_by_its_corners(self) {
  claim if Crystal.with_corners(@line.corners()) returns again { again?.line == @line }
  claim @line.corners().size < too_many_spots
}

// The first rule: a region's count is the line's turns around any point that can be reached from
// inside it without crossing the line.
pub proof fn a_count_holds_throughout(crystal: Crystal, i: Size, point: Point, steps: [Edge]) {
  require i < crystal.regions.size
  require is_route(crystal.line, steps, crystal.regions[i].inside, point)
  require strands_crossed(crystal.line, steps) == 0
  claim crystal.regions[i].turns == crystal.line.turns_around(point)

  strands.along_a_route(crystal.line, steps, crystal.regions[i].inside, point)
}

// The second rule: regions that have one strand between them differ by one.
pub proof fn neighbors_differ_by_one(crystal: Crystal, i: Size, j: Size, steps: [Edge]) {
  require i < crystal.regions.size, j < crystal.regions.size
  require is_route(crystal.line, steps, crystal.regions[i].inside, crystal.regions[j].inside)
  require strands_crossed(crystal.line, steps) == 1
  claim (crystal.regions[i].turns - crystal.regions[j].turns).abs() == 1

  strands.along_a_route(crystal.line, steps, crystal.regions[i].inside, crystal.regions[j].inside)
}

pub fn Crystal.with_corners(corners: [Point]) -> Crystal? {
  claim if Loop.through(corners) is some(line) and can_be_cut(line) { result?.line == line }
  claim if result is some(made) { made.line.edges == loops.edges_through(corners) }

  if corners.size >= too_many_spots { return none }
  line = try Loop.through(corners)
  crossings = line.crossings()
  var found = List<Region>(), slivers = 0
  for outline in take (try regions.outlines(line, crossings)) {
    if Region.within(outline, line) is some(region) { found.push(region) } else { slivers += 1 }
  }

  crossing_spots = crossings.map(crossing => regions.crossing_spot(line, crossing))
  Crystal { line, regions: found, slivers, crossing_spots }
}

// Nothing is smoothed or nudged. It's none only if rounding can't tell two crossings on one edge
// apart from this side, which takes far longer edges than a drawn line has.
pub fn Crystal.reversed(self) -> Crystal? {
  claim if result is some(other) { other.line == @line.reversed() }

  Crystal.with_corners(@line.reversed().corners())
}

pub proof fn Crystal.reverses_back(self) {
  claim if @reversed() is some(other) {
    if other.reversed() returns again { again?.line == @line }
  }

  mirror.reversing_twice(@line)
  @is_made_by_its_corners()
}

// The crystal for a smooth curve through the knots, or none if they don't make a loop.
pub fn Crystal.through(knots: [Vector], folds: Folds = 1) -> Crystal? {
  if knots.size * folds < 3 { return none }
  Crystal.along(curve.smoothed(curve.respaced(curve.through(repeated(knots, folds)), folds)))
}

// The loop begins with any corners that a snip `kept`, and goes on through the spots. The kept ones
// aren't pinned, so they're nudged like any others if the line touches itself.
pub fn Crystal.along(spots: [Vector], kept: [Point] = []) -> Crystal? {
  if not can_be_a_loop(kept.map(plane.of_point) + spots) { return none }
  nudged_apart((kept + spots.map(corner_at)).map(at => Corner { at, is_pinned: false }))
}

// The loop that a tug leaves. Unlike a snip, a tug pins the corners that it leaves alone.
pub fn Crystal.reshaped(corners: [Corner]) -> Crystal? {
  claim if result is some(made) {
    every corner in corners { not corner.is_pinned or made.line.corners().has(corner.at) }
  }

  if not can_be_a_loop(points_of(corners).map(plane.of_point)) { return none }
  nudged_apart(corners)
}

fn can_be_a_loop(spots: [Vector]) -> Bool {
  3 <= spots.size < too_many_spots and curve.length(spots) <= longest_line
}

pub fn Crystal.spots(self) -> List<Vector> { @line.corners().map(plane.of_point) }
