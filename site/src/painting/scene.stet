// Everything that the canvas shows, and the order in which it's painted.
import browser
import ../shapes/gems { Gem }
import ../sketch { Line }
import ./jewel
import ./line
import ./ring
import ./brushes { Pen, trace_closed }

// The distance from the middle of the canvas to each side, in the slide's units.
pub const reach = 5700.0

pub data Scene { line: Line, gems: Frozen<List<Gem>>, base: Int, filter: F64 }

pub fn Scene.paint(self, pen: Pen) {
  jewel.paint_slide(pen, @base, @filter)
  jewel.paint_gems(pen, @gems, @base, @filter)
  jewel.paint_thicknesses(pen, @gems, @base, 1.0)
  match @line {
    :open(knots) => line.paint_open(pen, knots)
    :closed(crystal) => {
      trace_closed(pen, crystal.spots())
      jewel.paint_wire(pen)
      line.paint_arrows(pen, crystal.spots(), 1.0)
    }
  }

  ring.paint(pen, @filter)
}
