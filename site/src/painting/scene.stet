// Everything that the canvas shows, and the order in which it's painted.
import browser
import ../light { white }
import ../rules/puzzle { Puzzle, Verdict }
import ../shapes/crystal { Crystal }
import ../shapes/gems { Gem }
import ../shapes/plane { Vector }
import ../shapes/symmetry { Folds }
import ../sketch { Line }
import ./brushes { Pen, stroke, trace_circle, trace_closed }
import ./jewel
import ./line
import ./ring
import ./samples

// The distance from the middle of the canvas to each side, in the slide's units.
pub const reach = 5700.0

pub data Scene {
  puzzle: Puzzle,
  line: Line,
  // This is where the keyboard's pen is, while it's in use.
  cursor: Vector?,
  // A snip's first place, and the stretch that would go if the second were picked now.
  snip_mark: Vector?,
  doomed: List<Vector>,
  folds: Folds,
  is_joining: Bool,
  gems: Frozen<List<Gem>>,
  verdict: Verdict,
  filter: F64,
  is_finished: Bool,
  // These are the knots of the answer, if the player has asked to see it.
  answer: List<Vector>,
}

pub fn Scene.paint(self, pen: Pen) {
  claim before jewel.paint_gem(_, gem, layers) { layers == @puzzle.base + gem.region.turns }
  claim before jewel.paint_thickness(_, _, base) { base == @puzzle.base }

  jewel.paint_slide(pen, @puzzle.base, @filter)
  jewel.paint_gems(pen, @gems, @puzzle.base, @filter)
  @paint_thicknesses(pen)
  line.paint_answer(pen, @answer)
  match @line {
    :open(open) => {
      line.paint_open(pen, open.spots(), @folds)
      line.paint_ends(pen, open.spots(), @is_joining)
      if open.is_snipped() and open.tip() is some(tip) { line.paint_loose_end(pen, tip) }
    }
    :closed(crystal) => @paint_closed(pen, crystal)
  }

  if @snip_mark is some(mark) { line.paint_snip(pen, mark, @doomed) }
  for i, sample in @puzzle.samples { samples.paint(pen, sample, @verdict.readings[i], @filter) }
  if @cursor is some(spot) { line.paint_cursor(pen, spot) }
  ring.paint(pen, @filter)
}

// The numbers and arrows fade from a finished jewel as it lights up.
fn Scene.guide_opacity(self) -> F64 {
  if @is_finished { 1.0 - light.glow(@filter) } else { 1.0 }
}

// A number is left out where it would collide with a sample or its tag.
fn Scene.paint_thicknesses(self, pen: Pen) {
  for gem in @gems {
    if @puzzle.samples.any(sample => plane.distance(plane.of_point(sample.at), gem.heart) < 800.0) {
      continue
    }

    jewel.paint_thickness(pen, gem, @puzzle.base, @guide_opacity())
  }
}

fn Scene.paint_closed(self, pen: Pen, crystal: Crystal) {
  trace_closed(pen, crystal.spots())
  jewel.paint_wire(pen)
  line.paint_arrows(pen, crystal.spots(), @guide_opacity())

  // A crossing that was made by accident can be too small to see, so each one is ringed.
  if @verdict.crossings <= @puzzle.crossing_limit { return }
  for spot in crystal.crossing_spots {
    trace_circle(pen, spot, 170.0)
    stroke(pen, samples.alarm, 50.0)
  }
}
