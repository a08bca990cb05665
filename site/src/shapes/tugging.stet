// Reshaping a loop by pulling one of its corners.
import ./crystal { Crystal, on_slide }
import ./curve { spacing }
import ./plane { Vector, turned }
import ./symmetry { Folds, has_folds }

// A corner may be this far from its copy in another fold. Rounding needs far less, but a rosette may
// have been saved with its corners slid along the line.
const most_drift = 120.0

// The loop has `folds` parts alike, each of `size` corners and `turn` degrees on from the last.
data Tug { held: Size, offset: Vector, folds: Folds, size: Size, turn: F64 }

// Pulls one corner by `offset`, and in a rosette its copy in each other fold likewise. Its neighbors
// along the line follow, and a longer pull brings more of them. A strand that merely passes nearby
// stays where it is. It's none if the line can't stretch that far.
pub fn tugged(crystal: Crystal, held: Size, offset: Vector, folds: Folds) -> Crystal? {
  tug = Tug.of(crystal.spots(), held, offset, folds)
  first_fold = tug.first_fold(crystal.spots())

  // Every fold is a copy of the first, or rounding would part them further with each tug.
  var spots = List<Vector>()
  for fold in 0..tug.folds { spots.append(first_fold.map(it => turned(it, tug.turn * F64(fold)))) }
  Crystal.along(spots)
}

// A rosette's folds follow one another clockwise, unless it has been reversed.
fn Tug.of(spots: [Vector], held: Size, offset: Vector, wanted: Folds) -> Tug {
  is_clockwise = has_folds(spots, wanted, within: most_drift)
  is_rosette = is_clockwise or has_folds(spots.reversed(), wanted, within: most_drift)
  folds: Folds = if is_rosette { wanted } else { 1 }
  turn = (if is_clockwise { 360.0 } else { -360.0 }) / F64(folds)
  Tug { held, offset, folds, size: spots.size / folds, turn }
}

// How far a corner is along the line from the held one, in slacks, when it's this many corners away.
fn Tug.slacks(self, corners: Int) -> F64 {
  F64(corners) * spacing / (480.0 + 0.3 * @offset.length())
}

// How many steps there are between two places in a ring of this size.
fn apart(a: Int, b: Int, size: Size) -> Int { min((a - b).floor_mod(size), (b - a).floor_mod(size)) }

fn Tug.pulled(self, spots: [Vector]) -> List<Vector> {
  List.filled_by(spots.size, i => {
    var spot = spots[i]
    for fold in 0..@folds {
      slacks = @slacks(apart(i, @held + fold * @size, spots.size))
      spot += turned(@offset, @turn * F64(fold)) * (-slacks.powi(2) / 2.0).exp()
    }

    on_slide(spot)
  })
}

fn Tug.first_fold(self, spots: [Vector]) -> List<Vector> {
  pulled = @pulled(spots)
  var even = List<Vector>(), from: Size = 0
  for to in 1..=@size {
    // Respacing cuts corners, so it runs up to the held one, which may be a sharp point.
    if to < @size and to != @held % @size { continue }
    even.append([pulled[from]] + curve.respaced_between(pulled, from, to))
    from = to
  }

  even
}
