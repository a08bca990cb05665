import ./loops { loop_through }

fn sample(x: Int, y: Int, wanted: Layers) -> Sample { Sample { at: Point { x, y }, wanted } }

fn square(reach: Int) -> Loop {
  loop_through([(-reach, -reach), (reach, -reach), (reach, reach), (-reach, reach)])
}

fn pentagram() -> Loop {
  loop_through([(0, -4000), (2360, 3240), (-3800, -1240), (3800, -1240), (-2360, 3240)])
}

test "a solution gives every sample its thickness, even one that has to be left outside" {
  puzzle = Puzzle { base: 2, samples: [sample(0, 0, 3), sample(2000, 0, 2)], crossing_limit: 0 }
  expect puzzle.judge(square(1000)).grade == :flawless
  expect puzzle.judge(square(3000))
    == Verdict { readings: [:layers(3), :layers(3)], crossings: 0, grade: :unsolved }
}

test "the crossing limit may be reached, but not passed" {
  samples: List<Sample> = [sample(0, 0, 3)]
  expect Puzzle { base: 1, samples, crossing_limit: 5 }.judge(pentagram()).grade == :solved
  expect Puzzle { base: 1, samples, crossing_limit: 4 }.judge(pentagram()).grade == :unsolved
}

test "the line has to clear a sample by its whole radius" {
  puzzle = Puzzle { base: 2, samples: [sample(0, 0, 3)], crossing_limit: 0 }
  expect puzzle.judge(square(270)).readings == [:layers(3)]
  expect puzzle.judge(square(269)).readings == [:under_the_line]
  expect puzzle.judge(square(269)).grade == :unsolved
}

test "beyond an edge's end, the distance that counts is to its corner" {
  samples: List<Sample> = [sample(1190, 1190, 2), sample(1191, 1191, 2), sample(3000, 1000, 2)]
  puzzle = Puzzle { base: 2, samples, crossing_limit: 0 }
  expect puzzle.judge(square(1000)).readings == [:under_the_line, :layers(2), :layers(2)]
}

test "a thickness goes below zero, and doesn't stop there" {
  backward = Loop.through(pentagram().corners().reversed()) else panic("it's a loop either way")
  expect layers_at(Point { x: 0, y: 0 }, 1, backward) == -1
}

fn fewest(base: Layers, wanted: [Layers]) -> Int {
  Puzzle { base, samples: wanted.map(it => sample(0, 0, it)), crossing_limit: 9 }.fewest_crossings()
}

test "the fewest crossings are one less than the spread of thicknesses, counting the base" {
  expect fewest(2, []) == 0
  expect fewest(2, [3, 3, 2]) == 0
  expect fewest(2, [3, 1]) == 1
  expect fewest(2, [5, 4]) == 2
  expect fewest(6, [1]) == 4
}
