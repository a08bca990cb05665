import ./helpers/paths { longest_spiral }
import ./helpers/sketches { crystal_through, open_through }
import ./puzzles/figures { arm, spirograph }
import ./shapes/curve
import ./shapes/plane { Vector, at }

test "a line reads back exactly as it was written" {
  line: Line =
    each(Line.closed(crystal_through(levels[7].answer)), open_through([at(-5.0, 4000.0)]))
  var notebook = Notebook {}
  notebook.write("Daisy", line)
  expect json.decode<Notebook>(json.encode(notebook)).read("Daisy") == line
  expect notebook.read("Twins") is none
}

test "a snipped line reads back with what it kept, however many corners that is" {
  kept = List.filled_by(each(2, too_many_spots - 1), i => Point { x: i, y: i % 2 })
  line = Line.open(OpenLine { kept, knots: [at(-5.0, 4000.0), at(300.0, 4000.0)] })
  var notebook = Notebook {}
  notebook.write("Daisy", line)
  expect json.decode<Notebook>(json.encode(notebook)).read("Daisy") == line
  expect SavedLine { is_closed: false, spots: [(1, 1)], kept: 2 }.line() is none
}

test "lines and jewels that were saved before there was Snip still open" {
  notebook = json.decode<Notebook>(
    `{"lines": {"open": {"is_closed": false, "spots": [[0, 100], [900, 0]]}, `
      + `"closed": {"is_closed": true, "spots": [[-900, -900], [900, -900], [0, 900]]}}}`
  )
  expect notebook.read("open") == open_through([at(0.0, 100.0), at(900.0, 0.0)])
  expect notebook.jewel("closed", levels[0].puzzle) is not none
}

test "a saved line that retraces itself, or that solves nothing, is no jewel" {
  square: List<(Coordinate, Coordinate)> = [(-900, -900), (900, -900), (900, 900), (-900, 900)]
  puzzle = levels[0].puzzle
  expect SavedLine { is_closed: true, spots: square }.jewel(puzzle) is not none
  expect SavedLine { is_closed: true, spots: square + square }.jewel(puzzle) is none
  expect SavedLine { is_closed: true, spots: square.reversed() }.jewel(puzzle) is none
  expect SavedLine { is_closed: false, spots: square }.jewel(puzzle) is none
}

test "a solution with more crossings never replaces one with fewer" {
  puzzle = Puzzle { ..levels[0].puzzle, crossing_limit: 9 }
  plain = crystal_through(levels[0].answer)
  curly = crystal_through(spirograph([arm(2700.0, 1), arm(1500.0, 4)]))
  var notebook = Notebook {}
  notebook.keep_best("it", puzzle, :closed(curly))
  expect notebook.read("it") == Line.closed(curly)
  notebook.keep_best("it", puzzle, :closed(plain))
  notebook.keep_best("it", puzzle, :closed(curly))
  expect notebook.read("it") == Line.closed(plain)
}

test "an open line, a wrong loop and one with too many crossings are never kept" {
  curly = crystal_through(spirograph([arm(2700.0, 1), arm(1500.0, 4)]))
  backward = crystal_through(levels[0].answer.reversed())
  var notebook = Notebook {}
  notebook.keep_best(
    "it",
    levels[0].puzzle,
    each(open_through(levels[0].answer), Line.closed(backward), Line.closed(curly)),
  )
  expect notebook.lines.is_empty()
}

test "a saved line that's no jewel gives way to one that is, however few its crossings" {
  puzzle = Puzzle { ..levels[0].puzzle, crossing_limit: 9 }
  curly = crystal_through(spirograph([arm(2700.0, 1), arm(1500.0, 4)]))
  var notebook = Notebook {}
  notebook.write("it", :closed(crystal_through(levels[0].answer.reversed())))
  notebook.keep_best("it", puzzle, :closed(curly))
  expect notebook.jewel("it", puzzle) == curly
}

test "the longest line that can be drawn still reads back as a jewel" {
  puzzle = Puzzle { base: 0, samples: [], crossing_limit: 1000 }
  spiral = crystal_through(longest_spiral())
  expect curve.length(spiral.spots()) > 0.98 * crystal.longest_line
  var notebook = Notebook {}
  notebook.keep_best("it", puzzle, :closed(spiral))
  expect json.decode<Notebook>(json.encode(notebook)).jewel("it", puzzle) == spiral
}

// A jewel is filed under its puzzle's name, and is judged afresh. So renaming a puzzle, moving a
// sample or lowering a limit would lose jewels that people have already made.
test "the puzzles are still those that jewels were saved for" {
  expect levels.map(it => (it.name, it.puzzle.base, it.puzzle.crossing_limit, checksum(it.puzzle)))
    == [
      ("First Light", 2, 0, 4), ("Backspin", 5, 0, 107621), ("Twins", 4, 1, 24010),
      ("Inner Fire", 1, 1, 48613), ("Trefoil", 3, 3, 217295), ("Ribbon", 1, 3, 17608),
      ("Deep Well", 6, 3, 145928), ("Daisy", 2, 5, 168806), ("Four Pearls", 4, 4, 576030),
      ("Harlequin", 4, 4, 326062), ("Three Tears", 2, 6, 301596), ("Galaxy", 3, 3, 184832),
    ]
}

fn checksum(puzzle: Puzzle) -> Int {
  puzzle.samples.sum(it => {
    (x, y) = (it.at.x, it.at.y)
    (it.wanted + 1) * (x.abs() + 3 * y.abs() + 1) + x + 2 * y
  })
}
