// Figures that look the same after part of a turn around the middle of the slide.
import ./plane { Vector, distance, turned }

// How many times a figure repeats. A figure of one fold has no symmetry.
pub type Folds = Int where 1 <= it <= 8

// The spots, and then copies of them that are turned clockwise, until they've gone all around.
pub fn repeated(spots: [Vector], folds: Folds) -> List<Vector> {
  var all = List<Vector>()
  for fold in 0..folds {
    all.append(spots.map(spot => turned(spot, 360.0 * F64(fold) / F64(folds))))
  }

  all
}

// Whether the curve is its first part repeated, with no spot farther than `within` from its copy.
pub fn has_folds(spots: [Vector], folds: Folds, within: F64) -> Bool {
  if spots.size % folds != 0 { return false }
  for i, spot in repeated(spots[..spots.size / folds], folds) {
    if distance(spot, spots[i]) > within { return false }
  }

  true
}
