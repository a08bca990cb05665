// Reshaping a loop by pulling one of its corners.
import ../rules/geometry { Point }
import ./crystal { Crystal }
import ./curve { spacing }
import ./nudging { Corner }
import ./plane { Vector, corner_at, on_slide, turned }
import ./symmetry { Folds, has_folds }

// A tug changes at most 21 of line each way, plus 1.2 times as far as the hand has moved. Its pull
// stops two edges short of that, since the edge after the last corner that it moves is redrawn too,
// and an edge is only roughly `spacing` long.
const least_reach = 2100.0 - 2.0 * spacing
const reach_per_pull = 1.2

// A pull fades along the line as a bell curve does. Its reach is this many standard deviations, by
// when it has all but gone.
const deviations_reached = 4.0

// A corner may be this far from its copy in another fold. Rounding needs far less, but a rosette
// may have been saved with its corners slid along the line.
const most_drift = 120.0

// The loop has `folds` parts alike, each of `size` corners and `turn` degrees on from the last.
data Tug { held: Size, offset: Vector, folds: Folds, size: Size, turn: F64 }

// Pulls one corner by `offset`, and in a rosette its copy in each other fold likewise. Its
// neighbors along the line follow, and a longer pull brings more of them. A strand that merely
// passes nearby stays where it is. It's none if the line can't stretch that far.
pub fn tugged(crystal: Crystal, held: Size, offset: Vector, folds: Folds) -> Crystal? {
  // A corner that's out of reach is still a corner, exactly where it was.
  claim if result is some(after) {
    every i, corner in crystal.line.corners() {
      Tug.of(crystal.spots(), held, offset, folds).reaches(i) or after.line.corners().has(corner)
    }
  }

  tug = Tug.of(crystal.spots(), held, offset, folds)
  stretches = tug.stretches(crystal.spots())
  var corners = List<Corner>()
  for i, corner in crystal.line.corners() {
    invariant tug.pins(crystal.line.corners()[..i], corners)

    if not tug.reaches(i) { corners.push(Corner { at: corner, is_pinned: true }) }

    // Every fold gets copies of the first's, or rounding would part them further with each tug.
    for spot in stretches[i % tug.size] {
      invariant tug.pins(crystal.line.corners()[..=i], corners)

      at = corner_at(turned(spot, tug.turn * F64(i / tug.size)))
      corners.push(Corner { at, is_pinned: false })
    }
  }

  Crystal.reshaped(corners)
}

spec fn Tug.pins(self, before: [Point], after: [Corner]) -> Bool {
  every i, at in before { @reaches(i) or after.has(Corner { at, is_pinned: true }) }
}

// A rosette's folds follow one another clockwise, unless it has been reversed.
fn Tug.of(spots: [Vector], held: Size, offset: Vector, wanted: Folds) -> Tug {
  is_clockwise = has_folds(spots, wanted, within: most_drift)
  is_rosette = is_clockwise or has_folds(spots.reversed(), wanted, within: most_drift)
  folds: Folds = if is_rosette { wanted } else { 1 }
  turn = (if is_clockwise { 360.0 } else { -360.0 }) / F64(folds)
  Tug { held, offset, folds, size: spots.size / folds, turn }
}

// How much of the tug's reach this many edges take up.
fn Tug.share_of_reach(self, edges: Int) -> F64 {
  F64(edges) * spacing / (least_reach + reach_per_pull * @offset.length())
}

fn Tug.reaches(self, corner: Size) -> Bool { @share_of_reach(apart(corner, @held, @size)) < 1.0 }

// How many steps there are between two places in a ring of this size.
fn apart(a: Int, b: Int, size: Size) -> Int {
  min((a - b).floor_mod(size), (b - a).floor_mod(size))
}

fn Tug.pulled(self, spots: [Vector]) -> List<Vector> {
  List.filled_by(spots.size, i => {
    var spot = spots[i]
    for fold in 0..@folds {
      share = @share_of_reach(apart(i, @held + fold * @size, spots.size))
      if share >= 1.0 { continue }
      bell = (-(share * deviations_reached).powi(2) / 2.0).exp()
      spot += turned(@offset, @turn * F64(fold)) * bell
    }

    on_slide(spot)
  })
}

// For each corner of the first fold, the new spots that take its place, or that follow it if it's
// out of reach.
fn Tug.stretches(self, spots: [Vector]) -> List<List<Vector>> {
  pulled = @pulled(spots)
  var stretches = List.filled(@size, List<Vector>()), from: Size = 0
  for to in 1..=@size {
    // Respacing cuts bends, so it stops at the held corner, which may be a sharp point. It stops at
    // the first too, so that the line's arrows and facets begin where they did.
    if to < @size and to != @held % @size and @reaches(to) { continue }
    if @reaches(from) { stretches[from].push(pulled[from]) }
    if @reaches(from) or @reaches(from + 1) {
      stretches[from].append(curve.respaced_between(pulled, from, to))
    }

    from = to
  }

  stretches
}
