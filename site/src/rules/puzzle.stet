// What a puzzle asks for, and whether a loop gives it. The filter's angle appears nowhere in this
// folder, so it can't affect a verdict.
import ./disks { enters_disk, runs_over }
import ./geometry { Point }
import ./loops { Loop }

// A thickness that a puzzle can start from or ask for.
pub type Layers = Int where 0 <= it <= 9

pub data Sample { at: Point, wanted: Layers }

pub data Puzzle { base: Layers, samples: List<Sample>, crossing_limit: Size }

// The thickness at a point. It isn't capped, and goes below zero if the line takes that many away.
pub fn layers_at(point: Point, base: Layers, line: Loop) -> Int { base + line.turns_around(point) }

// A sample that the line runs over is in more than one region, so it has no one thickness.
pub type Reading = layers(Int) | under_the_line

// A flawless loop is a solution with the fewest crossings that any solution could have.
pub type Grade = unsolved | solved | flawless

pub data Verdict { readings: List<Reading>, crossings: Size, grade: Grade }

// What it is to solve a puzzle. This is the yardstick for `judge`, so it uses none of its helpers.
pub spec fn Puzzle.is_solved_by(self, line: Loop) -> Bool {
  line.crossings().size <= @crossing_limit and every sample in @samples {
    not enters_disk(line, sample.at) and @base + line.turns_around(sample.at) == sample.wanted
  }
}

pub fn Puzzle.judge(self, line: Loop) -> Verdict {
  claim (result.grade != :unsolved) == @is_solved_by(line)
  claim (result.grade == :flawless)
    == (@is_solved_by(line) and result.crossings <= @fewest_crossings())
  claim result.crossings == line.crossings().size
  claim result.readings.size == @samples.size
  claim every i, sample in @samples {
    match result.readings[i] {
      :layers(count) =>
        count == @base + line.turns_around(sample.at) and not enters_disk(line, sample.at)
      :under_the_line => enters_disk(line, sample.at)
    }
  }

  // Nobody wins while a sample is shown with a thickness that it didn't ask for.
  claim result.grade == :unsolved
    or every i, sample in @samples { result.readings[i] == :layers(sample.wanted) }

  readings = @samples.map(sample => @read(sample, line))
  crossings = line.crossings().size
  are_all_met = @samples.all(sample => @read(sample, line) == :layers(sample.wanted))
  grade: Grade = if not are_all_met or crossings > @crossing_limit {
    :unsolved
  } else if crossings > @fewest_crossings() {
    :solved
  } else {
    :flawless
  }

  Verdict { readings, crossings, grade }
}

// Before there's a loop, every sample has the base thickness.
pub fn Puzzle.untouched(self) -> Verdict {
  Verdict { readings: @samples.map(_ => :layers(@base)), crossings: 0, grade: :unsolved }
}

fn Puzzle.read(self, sample: Sample, line: Loop) -> Reading {
  if runs_over(line, sample.at) {
    :under_the_line
  } else {
    :layers(layers_at(sample.at, @base, line))
  }
}

// Each step between the thinnest region and the thickest needs a ring of its own, and it takes a
// crossing to join each ring to the next.
pub fn Puzzle.fewest_crossings(self) -> Size {
  wanted = @samples.map(sample => sample.wanted) + [@base]
  rings = (wanted.max() else @base) - (wanted.min() else @base)
  max(rings - 1, 0)
}
