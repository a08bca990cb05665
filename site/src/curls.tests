// Closing a drag that began in a curl, or that ends in one.
import ./hands { in_small_steps, stroke }
import ./puzzles/figures { by_hand }
import ./puzzles/levels { levels }
import ./sketch { Sketch }

const around_inner_fire: List<(Int, Int)> = [
  (0, 3), (5, 8), (0, 14), (-22, 24), (-36, 0), (-20, -30), (20, -30), (36, 0), (22, 24), (0, 14),
  (-5, 8),
]

test "Inner Fire's curl is kept, wherever in the glow the drag ends" {
  (puzzle, last) = (levels[3].puzzle, each((-3, 6), (-4, 5), (-2, 5), (0, 3)))
  var sketch = Sketch(samples: puzzle.samples.map(sample => sample.at))
  stroke(edit sketch, in_small_steps(by_hand(around_inner_fire + [last])))
  :closed(crystal) = sketch.line else panic("it's open")
  verdict = puzzle.judge(crystal.line)
  expect verdict.grade == :flawless and verdict.crossings == 1 and verdict.readings[0] == :layers(3)
}
