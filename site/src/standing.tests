import ./helpers/sketches { open_through }
import ./puzzles/levels { levels }
import ./rules/puzzle { Sample }
import ./shapes/plane { Vector, at }

fn loop_through(knots: [Vector]) -> Line? { :closed(Frozen.of(try Crystal.through(knots))) }

test "each answer is backward once it's reversed, but not while it's open" {
  level = levels[each(0..levels.size)]
  line = loop_through(level.answer) else panic("it's no loop")
  other = line.reversed() else panic("it can't be reversed")
  expect not Standing.of(line, level.puzzle, none).is_backward
  expect Standing.of(other, level.puzzle, none).is_backward
  open = open_through(level.answer.reversed())
  expect not Standing.of(open, level.puzzle, open.crystal(1)).is_backward
}

type Near = Int where -2 <= it <= 2
type Knots = List<(Near, Near)> where 3 <= it.size <= 5
type Wanted = List<(Near, Near, Near)> where it.size <= 2

test "a loop is backward just when it loses and its reverse wins" (
  knots: Knots,
  wanted: Wanted,
  limit: Near,
) {
  line = loop_through(knots.map(((x, y)) => at(F64(x), F64(y)) * 1500.0)) else return
  samples = wanted.map(((x, y, more)) => Sample {
    at: plane.nearest_point(at(F64(x), F64(y)) * 500.0),
    wanted: 2 + more.clamp(-1, 1),
  })

  puzzle = Puzzle { base: 2, samples, crossing_limit: limit.abs() }
  now = Standing.of(line, puzzle, none)
  after = Standing.of(line.reversed() else panic("it can't be reversed"), puzzle, none)
  expect now.is_backward == (not now.is_won and after.is_won)
}
