// A line that's still being drawn, from its starting dot to its tip.
import ./crystal { Crystal }
import ./joining { joined }
import ./plane { Vector, distance }
import ./symmetry { Folds }

// Backing up takes off at least this much line.
const least_backed_up = 800.0

pub data OpenLine { knots: List<Vector> = [] }

pub fn OpenLine.is_blank(self) -> Bool { @knots.is_empty() }
pub fn OpenLine.dot(self) -> Vector? { @knots.first() }
pub fn OpenLine.tip(self) -> Vector? { @knots.last() }

// The crystal that it would make if it were closed now.
pub fn OpenLine.crystal(self, folds: Folds) -> Crystal? {
  if folds > 1 { return Crystal.through(@knots, folds: folds) }
  Crystal.through(joined(@knots) else @knots)
}

// A line that's too short to lose that much goes altogether, dot and all.
pub fn OpenLine.backed_up(self) -> OpenLine {
  var gone = 0.0
  for left in reverse 1..@knots.size {
    gone += distance(@knots[left - 1], @knots[left])
    if gone >= least_backed_up { return OpenLine { knots: @knots[..left] } }
  }

  OpenLine {}
}
