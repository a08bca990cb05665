// How a line is doing at a puzzle, whether it's open or closed.
import ./rules/puzzle { Puzzle, Verdict }
import ./shapes/crystal { Crystal }
import ./sketch { Line }

// A backward loop loses, but would win if it were reversed.
pub data Standing { verdict: Verdict, is_won: Bool, is_backward: Bool = false }

pub spec fn wins(line: Line, puzzle: Puzzle) -> Bool {
  line is :closed(crystal) and puzzle.is_solved_by(crystal.line)
}

// While the line is open, the verdict is on `preview`, which is what closing it now would give.
pub fn Standing.of(line: Line, puzzle: Puzzle, preview: Frozen<Crystal>?) -> Standing {
  claim result.is_won == wins(line, puzzle)
  claim if line is :closed(crystal) { result.verdict == puzzle.judge(crystal.line) }
  claim result.is_backward
    == (not wins(line, puzzle) and line.reversed() is some(other) and wins(other, puzzle))

  :closed(crystal) = line else return Standing {
    verdict: preview.map(it => puzzle.judge(it.line)) else puzzle.untouched(),
    is_won: false,
  }

  verdict = puzzle.judge(crystal.line)
  is_won = verdict.grade != :unsolved

  // This runs at each step of a tug, so the reversed loop is only made if it would win.
  proof puzzle.mirroring_is_reversing(crystal.line)
  is_backward = not is_won and puzzle.is_mirrored_by(verdict) and line.reversed() is not none
  Standing { verdict, is_won, is_backward }
}
