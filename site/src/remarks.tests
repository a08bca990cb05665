import ./puzzles/levels { levels }

// Three Tears has thicknesses from 2 to 5, and Deep Well from 2 to 6.
test "a solution that isn't flawless is told the fewest crossings, and not the limit or its own" {
  solved = Verdict { readings: [], crossings: 5, grade: :solved }
  expect on_verdict(levels[10].puzzle, solved)
    == "Solved! For a flawless jewel, do it with only 2 crossings."
  expect on_verdict(Puzzle { ..levels[6].puzzle, crossing_limit: 9 }, solved)
    == "Solved! For a flawless jewel, do it with only 3 crossings."
}
