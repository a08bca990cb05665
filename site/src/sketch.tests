// Drawing a line, closing it, and Undo. Curls, taps, tugs and snips have files of their own.
import ./helpers/paths { arc }
import ./helpers/rulers { looks_repeated, turns_and_crossings }
import ./helpers/sketches { circled, corners_of, open_through, rosette, stroke }
import ./puzzles/levels { levels }
import ./shapes/plane { at, polar }

test "a stroke that comes back to its start closes" {
  expect turns_and_crossings(circled().line) == (1, 0)
}

test "overshooting the start, on either side, costs no crossing" {
  var sketch = Sketch()
  stroke(edit sketch, arc(0, each(360, 375, 400), drift: each(-0.9, 0.0, 0.9)))
  expect turns_and_crossings(sketch.line) == (1, 0)
}

test "a tight circle that stops a little short of its start still solves the first puzzle" {
  var sketch = Sketch()
  stroke(edit sketch, List.filled_by(64, i => polar(450.0, 5.0 * F64(i))))
  expect sketch.line is :closed(crystal) and levels[0].puzzle.judge(crystal.line).grade == :flawless
}

test "a line can be drawn in several strokes" {
  var sketch = Sketch()
  stroke(edit sketch, arc(0, 180))
  expect turns_and_crossings(sketch.line) is none
  stroke(edit sketch, arc(185, 355))
  expect turns_and_crossings(sketch.line) == (1, 0)
}

test "Close needs three knots, and is one step to undo" {
  var sketch = Sketch()
  for degrees in [0.0, 120.0] { stroke(edit sketch, [polar(2000.0, degrees)]) }
  sketch.close()
  expect turns_and_crossings(sketch.line) is none
  stroke(edit sketch, [polar(2000.0, 240.0)])
  sketch.close()
  sketch.close()
  expect turns_and_crossings(sketch.line) == (1, 0)
  sketch.undo()
  expect sketch.line is :open(open) and open.knots.size == 3
}

test "a tap leaves a loop alone, and a stroke begins another that Undo takes back" {
  var sketch = circled()
  stroke(edit sketch, [at(0.0, 0.0), at(50.0, 0.0)])
  expect sketch.line == circled().line
  stroke(edit sketch, [at(0.0, 0.0), at(900.0, 0.0)])
  expect sketch.line == open_through([at(0.0, 0.0), at(900.0, 0.0)])
  sketch.undo()
  expect sketch.line == circled().line
}

test "a line that has run out can still be closed" {
  var sketch = Sketch()
  stroke(edit sketch, List.filled_by(400, i => polar(4900.0, 131.0 * F64(i))))
  sketch.close()
  expect turns_and_crossings(sketch.line) is not none
}

test "with five folds, one stroke makes a closed line that repeats five times" {
  expect looks_repeated(corners_of(rosette().line), 5)
  expect turns_and_crossings(rosette().line).map(it => it.1 > 0 and it.1 % 5 == 0) == true
}

type Near = Int where -5 <= it <= 5

type Step =
  | press(Near, Near)
  | move(Near, Near)
  | release
  | cancel
  | close
  | clear
  | snip
  | tap(Near, Near)
  | back_up
  | reverse
  | fold(Folds)
  | undo
  | redo

fn Sketch.take_step(edit self, step: Step) {
  match step {
    :press(x, y) => @press(at(F64(x), F64(y)) * 700.0)
    :move(x, y) => @move(at(F64(x), F64(y)) * 700.0)
    :release => @release()
    :cancel => @cancel()
    :close => @close()
    :clear => @replace(Line.blank())
    :snip => @toggle_snip()
    :tap(x, y) => stroke(edit self, [at(F64(x), F64(y)) * 700.0])
    :back_up => @back_up()
    :reverse => @reverse()
    :fold(folds) => @set_folds(folds)
    :undo => @undo()
    :redo => @redo()
  }
}

test "whatever is done, Undo leads back to a blank slide, and Redo back from there" (
  steps: List<Step>,
) {
  var sketch = Sketch()
  for step in steps { sketch.take_step(step) }
  sketch.release()
  latest = copy sketch.line
  var undone = 0
  while sketch.can_undo() {
    sketch.undo()
    undone += 1
  }

  // The history only holds 200 steps.
  expect sketch.is_blank() or undone == 200
  for _ in 0..undone { sketch.redo() }
  expect sketch.line == latest
}
