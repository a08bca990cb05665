// Makes lines and draws on a sketch, with no page.
import ../shapes/crystal { Crystal }
import ../shapes/open_line { OpenLine }
import ../shapes/plane { Vector, polar }
import ../sketch { Line, Sketch }
import ./paths { arc }

pub fn crystal_through(knots: [Vector]) -> Frozen<Crystal> {
  Frozen.of(Crystal.through(knots) else panic("the knots make no loop"))
}

pub fn open_through(take knots: List<Vector>) -> Line { :open(OpenLine { knots }) }

// Presses at the first spot, moves through them all, and lets go.
pub fn stroke(edit sketch: Sketch, spots: [Vector]) {
  sketch.press(spots[0])
  for spot in spots { sketch.move(spot) }
  sketch.release()
}

pub fn tap_each(edit sketch: Sketch, spots: [Vector]) {
  for spot in spots { stroke(edit sketch, [spot]) }
}

pub fn loop_of(line: Line) -> Frozen<Crystal> {
  if line is :closed(crystal) { crystal } else { panic("it's open") }
}

pub fn corners_of(line: Line) -> List<Vector> { loop_of(line).spots() }

// A clockwise circle of radius 20 has been drawn around the middle.
pub fn circled() -> Sketch {
  var sketch = Sketch()
  stroke(edit sketch, arc(0, 355))
  sketch
}

pub fn rosette() -> Sketch {
  var sketch = Sketch(folds: 5)
  stroke(edit sketch, [
    polar(1500.0, 0.0), polar(3500.0, 40.0), polar(3500.0, 80.0), polar(1500.0, 120.0),
  ])
  sketch
}
