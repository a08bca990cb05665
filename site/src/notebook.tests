import ./puzzles/figures { arm, spirograph }
import ./shapes/plane { Vector, at }

fn crystal_through(knots: [Vector]) -> Frozen<Crystal> {
  Frozen.of(Crystal.through(knots) else panic("no crystal"))
}

test "a line reads back exactly as it was written" {
  line: Line = each(Line.closed(crystal_through(levels[7].answer)), Line.open([at(-5.0, 4000.0)]))
  var notebook = Notebook {}
  notebook.write("Daisy", line)
  expect json.decode<Notebook>(json.encode(notebook)).read("Daisy") == line
  expect notebook.read("Twins") is none
}

test "a saved line that retraces itself, or that solves nothing, is no jewel" {
  square: List<(Coordinate, Coordinate)> = [(-900, -900), (900, -900), (900, 900), (-900, 900)]
  puzzle = levels[0].puzzle
  expect SavedLine { is_closed: true, spots: square }.jewel(puzzle) is not none
  expect SavedLine { is_closed: true, spots: square + square }.jewel(puzzle) is none
  expect SavedLine { is_closed: true, spots: square.reversed() }.jewel(puzzle) is none
  expect SavedLine { is_closed: false, spots: square }.jewel(puzzle) is none
}

test "a solution with more crossings never replaces one with fewer" {
  puzzle = Puzzle { ..levels[0].puzzle, crossing_limit: 9 }
  plain = crystal_through(levels[0].answer)
  curly = crystal_through(spirograph([arm(2700.0, 1), arm(1500.0, 4)]))
  var notebook = Notebook {}
  notebook.keep_best("it", puzzle, curly)
  expect notebook.read("it") == Line.closed(curly)
  notebook.keep_best("it", puzzle, plain)
  notebook.keep_best("it", puzzle, curly)
  expect notebook.read("it") == Line.closed(plain)
}
