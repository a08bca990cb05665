// Makes lines and draws on a sketch, with no page.
import ../shapes/crystal { Crystal }
import ../shapes/open_line { OpenLine }
import ../shapes/plane { Vector }
import ../sketch { Line, Sketch }

pub fn crystal_through(knots: [Vector]) -> Frozen<Crystal> {
  Frozen.of(Crystal.through(knots) else panic("the knots make no loop"))
}

pub fn open_through(take knots: List<Vector>) -> Line { :open(OpenLine { knots }) }

// Presses at the first spot, moves through them all, and lets go.
pub fn stroke(edit sketch: Sketch, spots: [Vector]) {
  sketch.press(spots[0])
  for spot in spots { sketch.move(spot) }
  sketch.release()
}

pub fn tap_each(edit sketch: Sketch, spots: [Vector]) {
  for spot in spots { stroke(edit sketch, [spot]) }
}

pub fn loop_of(line: Line) -> Frozen<Crystal> {
  if line is :closed(crystal) { crystal } else { panic("it's open") }
}

pub fn corners_of(line: Line) -> List<Vector> { loop_of(line).spots() }
