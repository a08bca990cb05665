// Reshaping a closed loop, many times over.
import ./hands { gap_from, in_small_steps, stroke }
import ./notebook { Notebook }
import ./puzzles/figures { by_hand }
import ./shapes/plane { Vector, distance }
import ./shapes/symmetry { Folds }
import ./sketch { Sketch }

fn loop_of(sketch: Sketch) -> List<Vector> {
  if sketch.line is :closed(crystal) { crystal.spots() } else { panic("it's open") }
}

// The most that any of the spots misses the loop by.
fn worst_miss(spots: [Vector], corners: [Vector]) -> F64 {
  around = corners + corners[..1]
  spots.map(spot => gap_from(around, spot)).max() else panic("there are no spots")
}

// How far the loop is from itself, when it's turned by one fold.
pub fn lopsidedness(corners: [Vector], folds: Folds) -> F64 {
  worst_miss(corners.map(spot => plane.turned(spot, 360.0 / F64(folds))), corners)
}

fn reloaded(sketch: Sketch) -> Sketch {
  var drafts = Notebook {}
  drafts.write("The Studio", sketch.line)
  Sketch(line: drafts.read("The Studio") else panic("it was saved"), folds: sketch.folds)
}

fn star() -> Sketch {
  var sketch = Sketch(folds: 5)
  stroke(edit sketch, in_small_steps(by_hand([(0, -15), (15, -40)])))
  sketch
}

// The way that a hand goes on each of many tugs, which is there and back in turn.
pub fn to_and_fro(there: [(Int, Int)], tug: Int) -> List<Vector> {
  by_hand(if tug % 2 == 1 { there.list() } else { there.reversed() })
}

test "a star tugs in all five folds 100 times, with or without a Reverse and a reload" {
  set_time_limit(240s)
  var sketch = star()
  is_interrupted = each(false, true)
  for tug in 1..=100 {
    path = to_and_fro([(15, -39), (15, -29)], tug)
    stroke(edit sketch, path)
    expect lopsidedness(loop_of(sketch), 5) <= 50.0 and gap_from(loop_of(sketch), path[1]) < 400.0
    if is_interrupted and tug == 10 { sketch.reverse() }
    if is_interrupted and tug == 17 { sketch = reloaded(sketch) }
  }
}
