// What's kept in the browser between visits. Only lines are kept, and never a verdict, so a jewel
// is judged afresh each time that it's shown.
import json { Json }
import ./puzzles/levels { levels }
import ./rules/geometry { Coordinate, Point }
import ./rules/loops { crossings_among }
import ./rules/puzzle { Puzzle }
import ./shapes/crystal { Crystal, too_many_spots }
import ./shapes/open_line { OpenLine }
import ./shapes/plane
import ./sketch { Line }
import ./standing { wins }

pub type LevelNumber = Int where 1 <= it <= 12

pub type WildNumber = Int where 1 <= it <= 999_999

// What's on the slide.
pub type Place = welcome | level(LevelNumber) | wild(WildNumber) | studio
Place is Json

// The spots are a closed line's exact corners. An open line's are the corners that a snip kept, of
// which there are `kept`, and then its knots.
pub data SavedLine { is_closed: Bool, spots: List<(Coordinate, Coordinate)>, kept: Size = 0 }
SavedLine is Json

// Lines, by the name of their puzzle.
pub data Notebook { lines: Map<Text, SavedLine> = Map() }
Notebook is Json

fn SavedLine.of(line: Line) -> SavedLine {
  (points, kept) = match line {
    :open(open) => (open.kept + open.knots.map(plane.nearest_point), open.kept.size)
    :closed(crystal) => (crystal.line.corners(), 0)
  }

  SavedLine { is_closed: line is :closed(_), spots: points.map(it => (it.x, it.y)), kept }
}

pub fn Notebook.write(edit self, name: Str, line: Line) { @lines[name] = SavedLine.of(line) }

pub fn Notebook.erase(edit self, name: Str) { _ = @lines.swap_remove(name) }

pub fn Notebook.read(self, name: Str) -> Line? { (try @lines.get(name)).line() }

pub fn Notebook.has(self, name: Str, line: Line) -> Bool { @lines.get(name) == SavedLine.of(line) }

pub fn SavedLine.line(self) -> Line? {
  if @kept > @spots.size or max(@kept, @spots.size - @kept) >= too_many_spots { return none }
  points = @spots.map(((x, y)) => Point { x, y })
  if @is_closed { return :closed(Frozen.of(try Crystal.with_corners(points))) }
  :open(OpenLine { kept: points[..@kept], knots: points[@kept..].map(plane.of_point) })
}

// A saved line is a jewel only if it solves the puzzle.
pub fn SavedLine.jewel(self, puzzle: Puzzle) -> Frozen<Crystal>? {
  claim if result is some(crystal) { @is_closed and puzzle.is_solved_by(crystal.line) }

  some(:closed(crystal)) = @line() else return none
  if puzzle.judge(crystal.line).grade == :unsolved { none } else { crystal }
}

pub fn Notebook.jewel(self, name: Str, puzzle: Puzzle) -> Frozen<Crystal>? {
  (try @lines.get(name)).jewel(puzzle)
}

// There's a jewel by that name, and it has no more crossings than this one.
spec fn Notebook.matches_or_beats(self, name: Str, puzzle: Puzzle, rival: Crystal) -> Bool {
  @jewel(name, puzzle) is some(kept)
    and crossings_among(kept.line.edges) <= crossings_among(rival.line.edges)
}

// Keeps a solution, unless the one that's kept already has fewer crossings.
pub fn Notebook.keep_best(edit self, name: Str, puzzle: Puzzle, line: Line) {
  // Only a win changes anything, and all that it can change is its own puzzle's jewel.
  claim identical(self, old self) or (wins(line, puzzle) and @lines.get(name) == SavedLine.of(line))
  claim every other: Text {
    other == name or @lines.get(other) == (old @lines).get(other)
  }

  // A jewel is never lost or made worse.
  claim if (old self).jewel(name, puzzle) is some(was) { @matches_or_beats(name, puzzle, was) }

  // A win is never wasted.
  claim if line is :closed(crystal) and wins(line, puzzle) {
    @matches_or_beats(name, puzzle, crystal)
  }

  // What's compared is the line as it will be read back.
  saved = SavedLine.of(line)
  proof reads_back(line)
  offered = saved.jewel(puzzle) else return
  if @jewel(name, puzzle) is some(kept) and kept.crossing_spots.size < offered.crossing_spots.size {
    return
  }

  @lines[name] = saved
}

// A closed line that has been saved is read back as the same loop.
proof fn reads_back(line: Line) {
  claim if line is :closed(crystal) {
    if SavedLine.of(line).line() returns read {
      read is some(:closed(again)) and again.line == crystal.line
    }
  }

  if line is :closed(crystal) {
    prove SavedLine.of(line).spots.map(((x, y)) => Point { x, y }) == crystal.line.corners()

    // Those corners make the same crystal again.
    crystal.is_made_by_its_corners()
  }
}

// What a snip kept is read back exactly, and still as kept.
pub proof fn kept_reads_back(open: OpenLine) {
  claim if SavedLine.of(:open(open)).line() is some(read) {
    read is :open(again) and again.kept == open.kept and again.knots.size == open.knots.size
  }
}

expect levels.size == 12
