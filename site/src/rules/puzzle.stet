// What a puzzle asks for, and whether a loop gives it. The filter's angle appears nowhere in this
// folder, so it can't affect a verdict.
import ./disks { enters_disk, runs_over }
import ./geometry { Point }
import ./loops { Loop, crossings_among }
import ./mirror
import ./spread { depth_costs_crossings }

// A thickness that a puzzle can start from or ask for.
pub type Layers = Int where 0 <= it <= 9

pub data Sample { at: Point, wanted: Layers }

pub data Puzzle { base: Layers, samples: List<Sample>, crossing_limit: Size }

// The thickness at a point. It isn't capped, and goes below zero if the line takes that many away.
pub fn layers_at(point: Point, base: Layers, line: Loop) -> Int { base + line.turns_around(point) }

// A sample that the line runs over is in more than one region, so it has no one thickness.
pub type Reading = layers(Int) | under_the_line

// A flawless loop is a solution with the fewest crossings that any solution could have.
pub type Grade = unsolved | solved | flawless

pub data Verdict { readings: List<Reading>, crossings: Size, grade: Grade }

// What it is to solve a puzzle. This is the yardstick for `judge`, so it uses none of its helpers.
pub spec fn Puzzle.is_solved_by(self, line: Loop) -> Bool {
  crossings_among(line.edges) <= @crossing_limit and every sample in @samples {
    not enters_disk(line, sample.at) and @base + line.turns_around(sample.at) == sample.wanted
  }
}

pub fn Puzzle.judge(self, line: Loop) -> Verdict {
  claim (result.grade != :unsolved) == @is_solved_by(line)
  claim (result.grade == :flawless) == (@is_solved_by(line) and @calls_for(result.crossings))
  claim result.crossings == crossings_among(line.edges)
  claim result.readings.size == @samples.size
  claim every i, sample in @samples {
    match result.readings[i] {
      :layers(count) =>
        count == @base + line.turns_around(sample.at) and not enters_disk(line, sample.at)
      :under_the_line => enters_disk(line, sample.at)
    }
  }

  // Nobody wins while a sample is shown with a thickness that it didn't ask for.
  claim result.grade == :unsolved
    or every i, sample in @samples { result.readings[i] == :layers(sample.wanted) }

  // The page tells the player that no loop could do it with fewer crossings.
  claim if result.grade == :flawless {
    every other: Loop {
      if @is_solved_by(other) { result.crossings <= crossings_among(other.edges) }
    }
  }

  readings = @samples.map(sample => @read(sample, line))
  crossings = line.crossings().size
  are_all_met = @samples.all(sample => @read(sample, line) == :layers(sample.wanted))
  grade: Grade = if not are_all_met or crossings > @crossing_limit {
    :unsolved
  } else if crossings > @fewest_crossings() {
    :solved
  } else {
    :flawless
  }

  Verdict { readings, crossings, grade }
}

// Whether the loop that got this verdict would be a solution if it ran the other way. Each sample
// would then be as far below the base as it's now above.
pub fn Puzzle.is_mirrored_by(self, verdict: Verdict) -> Bool {
  verdict.crossings <= @crossing_limit
    and verdict.readings == @samples.map(sample => Reading.layers(2 * Int(@base) - sample.wanted))
}

pub proof fn Puzzle.mirroring_is_reversing(self, line: Loop) {
  claim @is_mirrored_by(@judge(line)) == @is_solved_by(line.reversed())

  mirror.crossings_stay(line)
  prove every sample in @samples {
    line.reversed().turns_around(sample.at) == -line.turns_around(sample.at)
      and enters_disk(line.reversed(), sample.at) == enters_disk(line, sample.at)
  } by {
    mirror.turns_are_negated(line, sample.at)
    disks.either_way(line, sample.at)
  }
}

// Before there's a loop, every sample has the base thickness.
pub fn Puzzle.untouched(self) -> Verdict {
  Verdict { readings: @samples.map(_ => :layers(@base)), crossings: 0, grade: :unsolved }
}

fn Puzzle.read(self, sample: Sample, line: Loop) -> Reading {
  if runs_over(line, sample.at) {
    :under_the_line
  } else {
    :layers(layers_at(sample.at, @base, line))
  }
}

// Each step between the thinnest region and the thickest needs a ring of its own, and it takes a
// crossing to join each ring to the next.
pub fn Puzzle.fewest_crossings(self) -> Size {
  claim every crossings: Size { (crossings <= result) == @calls_for(crossings) }
  claim every line: Loop {
    if @is_solved_by(line) { result <= crossings_among(line.edges) }
  }

  var thinnest = @base, thickest = @base
  for done, sample in @samples {
    invariant @has_thickness(thinnest), @has_thickness(thickest), thinnest <= @base <= thickest
    invariant every earlier in @samples[..done] { thinnest <= earlier.wanted <= thickest }

    thinnest = min(thinnest, sample.wanted)
    thickest = max(thickest, sample.wanted)
  }

  prove every line: Loop {
    if @is_solved_by(line) { thickest - thinnest <= crossings_among(line.edges) + 1 }
  } by {
    solution_has_the_depth(self, line, thinnest, thickest)
  }

  max(thickest - thinnest - 1, 0)
}

// A solution has this thickness somewhere, at a sample or else outside the loop.
spec fn Puzzle.has_thickness(self, layers: Int) -> Bool {
  layers == @base or any sample in @samples { sample.wanted == layers }
}

// There are no crossings, or two of the puzzle's thicknesses differ by more than their number.
pub spec fn Puzzle.calls_for(self, crossings: Int) -> Bool {
  crossings == 0 or any thin: Layers {
    any thick: Layers {
      @has_thickness(thin) and @has_thickness(thick) and thick - thin > crossings
    }
  }
}

proof fn solution_has_the_depth(puzzle: Puzzle, line: Loop, thin: Layers, thick: Layers) {
  require puzzle.is_solved_by(line), puzzle.has_thickness(thin), puzzle.has_thickness(thick)
  claim thick - thin <= crossings_among(line.edges) + 1

  // The base is at no sample, and any point will do in its place.
  anywhere = Point { x: 0, y: 0 }
  high = puzzle.samples.first_where(sample => sample.wanted == thick)?.at else anywhere
  low = puzzle.samples.first_where(sample => sample.wanted == thin)?.at else anywhere
  depth_costs_crossings(line, high, low)
  depth_costs_crossings(line, low, high)
}
