import ../rules/geometry { Point }
import ../rules/puzzle { Sample }
import ./levels { levels }

test "a flawless stroke is found for each of the twelve puzzles" {
  set_time_limit(120s)
  puzzle = levels[each(0..levels.size)].puzzle
  line = drawn_by(stroke_for(puzzle) else []) else panic("none was found")
  expect puzzle.judge(line).grade == :flawless
}

test "none is found for samples that are too close for the line to pass between" {
  set_time_limit(120s)
  samples: List<Sample> = [
    Sample { at: Point { x: -250, y: 0 }, wanted: 3 },
    Sample { at: Point { x: 250, y: 0 }, wanted: 2 },
  ]
  expect stroke_for(Puzzle { base: 2, samples, crossing_limit: 9 }) is none
}
