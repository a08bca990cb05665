// What a puzzle asks for, and whether a loop gives it. The filter's angle appears nowhere in this
// folder, so it can't affect a verdict.
import ./geometry { Edge, Point }
import ./loops { Loop }

// A sample is a small disk, and the line has to keep off it.
pub const sample_radius = 270

// A thickness that a puzzle can start from or ask for.
pub type Layers = Int where 0 <= it <= 9

pub data Sample { at: Point, wanted: Layers }

pub data Puzzle { base: Layers, samples: List<Sample>, crossing_limit: Size }

// The thickness at a point. It isn't capped, and goes below zero if the line takes that many away.
pub fn layers_at(point: Point, base: Layers, line: Loop) -> Int { base + line.turns_around(point) }

// A sample that the line runs over is in more than one region, so it has no one thickness.
pub type Reading = layers(Int) | under_the_line

// A flawless loop is a solution with the fewest crossings that any solution could have.
pub type Grade = unsolved | solved | flawless

pub data Verdict { readings: List<Reading>, crossings: Size, grade: Grade }

pub fn Puzzle.judge(self, line: Loop) -> Verdict {
  spec is_solution = line.crossings().size <= @crossing_limit and every sample in @samples {
    not runs_over(line, sample) and @base + line.turns_around(sample.at) == sample.wanted
  }

  claim (result.grade != :unsolved) == is_solution
  claim (result.grade == :flawless) == (is_solution and result.crossings <= @fewest_crossings())
  claim result.crossings == line.crossings().size
  claim result.readings.size == @samples.size
  claim every i, sample in @samples {
    match result.readings[i] {
      :layers(count) =>
        count == @base + line.turns_around(sample.at) and not runs_over(line, sample)
      :under_the_line => runs_over(line, sample)
    }
  }

  // Nobody wins while a sample is shown with a thickness that it didn't ask for.
  claim result.grade == :unsolved
    or every i, sample in @samples { result.readings[i] == :layers(sample.wanted) }

  readings = @samples.map(sample => @read(sample, line))
  crossings = line.crossings().size
  are_all_met = @samples.all(sample => @read(sample, line) == :layers(sample.wanted))
  grade: Grade = if not are_all_met or crossings > @crossing_limit {
    :unsolved
  } else if crossings > @fewest_crossings() {
    :solved
  } else {
    :flawless
  }

  Verdict { readings, crossings, grade }
}

// Before there's a loop, every sample has the base thickness.
pub fn Puzzle.untouched(self) -> Verdict {
  Verdict { readings: @samples.map(_ => :layers(@base)), crossings: 0, grade: :unsolved }
}

fn Puzzle.read(self, sample: Sample, line: Loop) -> Reading {
  if runs_over(line, sample) { :under_the_line } else { :layers(layers_at(sample.at, @base, line)) }
}

// Each step between the thinnest region and the thickest needs a ring of its own, and it takes a
// crossing to join each ring to the next.
pub fn Puzzle.fewest_crossings(self) -> Size {
  wanted = @samples.map(sample => sample.wanted) + [@base]
  rings = (wanted.max() else @base) - (wanted.min() else @base)
  max(rings - 1, 0)
}

fn runs_over(line: Loop, sample: Sample) -> Bool {
  line.edges.any(edge => comes_near(edge, sample.at))
}

// Whether some part of the edge is less than a sample's radius from the point.
fn comes_near(edge: Edge, point: Point) -> Bool {
  // A sample that lies right on the line is never given a thickness.
  claim if edge.covers(point) { result }

  reach = sample_radius * sample_radius
  if progress_along(edge, point) <= 0 { return distance_squared(edge.from, point) < reach }
  length_squared = distance_squared(edge.from, edge.to)
  if progress_along(edge, point) >= length_squared {
    return distance_squared(edge.to, point) < reach
  }

  edge.side_of(point) * edge.side_of(point) < reach * length_squared
}

// How far along the edge the point is, times the edge's length.
fn progress_along(edge: Edge, point: Point) -> Int {
  (edge.to.x - edge.from.x) * (point.x - edge.from.x)
    + (edge.to.y - edge.from.y) * (point.y - edge.from.y)
}

fn distance_squared(a: Point, b: Point) -> Int {
  (a.x - b.x) * (a.x - b.x) + (a.y - b.y) * (a.y - b.y)
}
