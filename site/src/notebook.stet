// What's kept in the browser between visits. Only lines are kept, and never a verdict, so a jewel
// is judged afresh each time that it's shown.
import json { Json }
import ./puzzles/levels { levels }
import ./rules/geometry { Coordinate, Point }
import ./rules/puzzle { Puzzle }
import ./shapes/crystal { Crystal }
import ./shapes/plane
import ./sketch { Line }

pub type LevelNumber = Int where 1 <= it <= 12

pub type WildNumber = Int where 1 <= it <= 999_999

// What's on the slide.
pub type Place = welcome | level(LevelNumber) | wild(WildNumber) | studio
Place is Json

// The spots are an open line's knots, or a closed one's exact corners.
pub data SavedLine { is_closed: Bool, spots: List<(Coordinate, Coordinate)> }
SavedLine is Json

// Lines, by the name of their puzzle.
pub data Notebook { lines: Map<Text, SavedLine> = Map() }
Notebook is Json

// No line that can be drawn has as many spots as this, and judging one that did could hang the
// page.
const too_many_spots = 2500

pub fn Notebook.write(edit self, name: Str, line: Line) {
  points = match line {
    :open(knots) => knots.map(plane.nearest_point)
    :closed(crystal) => crystal.line.corners()
  }

  @lines[name] = SavedLine { is_closed: line is :closed(_), spots: points.map(it => (it.x, it.y)) }
}

pub fn Notebook.erase(edit self, name: Str) { _ = @lines.swap_remove(name) }

pub fn Notebook.read(self, name: Str) -> Line? { (try @lines.get(name)).line() }

pub fn SavedLine.line(self) -> Line? {
  if @spots.size >= too_many_spots { return none }
  points = @spots.map(((x, y)) => Point { x, y })
  if not @is_closed { return :open(points.map(plane.of_point)) }
  :closed(Frozen.of(try Crystal.with_corners(points)))
}

// A saved line is a jewel only if it solves the puzzle.
pub fn SavedLine.jewel(self, puzzle: Puzzle) -> Frozen<Crystal>? {
  some(:closed(crystal)) = @line() else return none
  if puzzle.judge(crystal.line).grade == :unsolved { none } else { crystal }
}

// Keeps a solution, unless the one that's kept already has fewer crossings.
pub fn Notebook.keep_best(edit self, name: Str, puzzle: Puzzle, crystal: Frozen<Crystal>) {
  if @lines.get(name)?.jewel(puzzle) is some(kept)
      and kept.crossing_spots.size < crystal.crossing_spots.size {
    return
  }

  @write(name, :closed(crystal))
}

expect levels.size == 12
