// A line that's still being drawn, from its starting dot to its tip.
import ../rules/disks { is_grazing }
import ../rules/geometry { Point }
import ../rules/loops { crossings_among }
import ./crystal { Crystal, longest_line }
import ./curve
import ./easing { eased }
import ./joining { joined, shortest_joined }
import ./measures { is_in_glow, knot_gap }
import ./mending { bridge }
import ./plane { Vector, corner_at, distance, on_slide }
import ./symmetry { Folds, repeated }

// A line takes no more knots at this share of the longest loop's length. That's measured straight
// from knot to knot, so the rest is left for the curve through them, which is longer.
const share_to_stop_at = 0.75

// The page warns a little sooner, while there's still about one slide's width of line to draw.
const share_to_warn_at = 0.68
expect share_to_warn_at < share_to_stop_at

// Backing up takes off at least this much line.
const least_backed_up = 800.0

// It runs along any corners that a snip kept, and then through the knots that have been drawn.
pub data OpenLine { kept: List<Point> = [], knots: List<Vector> = [] }

pub fn OpenLine.spots(self) -> List<Vector> { @kept.map(plane.of_point) + @knots }
pub fn OpenLine.is_blank(self) -> Bool { @kept.is_empty() and @knots.is_empty() }
pub fn OpenLine.dot(self) -> Vector? { @spots().first() }
pub fn OpenLine.tip(self) -> Vector? { @spots().last() }

// If Back up has left just one corner, that's a starting dot like any other.
pub fn OpenLine.is_snipped(self) -> Bool { @kept.size >= 2 }

// The line drawn on to the pointer, unless that's beside its tip or the line has run out. A pointer
// that strays off the slide draws along its rim.
pub fn OpenLine.with_knot(take self, pointer: Vector, folds: Folds) -> OpenLine {
  spot = on_slide(pointer)
  if @tip() is some(tip) and distance(tip, spot) < knot_gap { return self }
  @knots.push(spot)
  if @share_of_line(folds) > share_to_stop_at { _ = @knots.pop() }
  self
}

pub fn OpenLine.is_running_out(self, folds: Folds) -> Bool {
  @share_of_line(folds) > share_to_warn_at
}

fn OpenLine.share_of_line(self, folds: Folds) -> F64 {
  curve.length(repeated(@spots(), folds)) / longest_line
}

// The crystal that it would make if it were closed now, among samples with these middles.
pub fn OpenLine.crystal(self, folds: Folds, samples: [Point] = []) -> Crystal? {
  // Easing never decides whether it closes, and it changes nothing unless there's a graze.
  claim (result is none) == (@uneased(folds) is none)
  claim if @uneased(folds) is some(drawn) and result is some(closed) {
    identical(closed, drawn) or any sample in samples { is_grazing(drawn.line, sample) }
  }

  // Nor does it change the crossings, or the turns around any sample's middle.
  claim if @uneased(folds) is some(drawn) and result is some(closed) {
    crossings_among(closed.line.edges) == crossings_among(drawn.line.edges)
      and every sample in samples {
        closed.line.turns_around(sample) == drawn.line.turns_around(sample)
      }
  }

  // What a snip kept is exactly where it was, unless the line touches itself and has to be nudged.
  claim if folds == 1 and @is_snipped() and result is some(closed) and not @needs_a_nudge() {
    closed.line.corners()[..@kept.size] == @kept
  }

  kept = if folds == 1 and @is_snipped() { @kept.size } else { 0 }
  eased(try @uneased(folds), samples, kept: kept)
}

fn OpenLine.uneased(self, folds: Folds) -> Crystal? {
  spots = @spots()
  if folds > 1 { return Crystal.through(spots, folds: folds) }
  if not @is_snipped() { return Crystal.through(joined(spots) else spots) }
  Crystal.along(@new_stretch(), kept: @kept)
}

fn OpenLine.new_stretch(self) -> List<Vector> { bridge(@kept.map(plane.of_point), @knots) }

spec fn OpenLine.needs_a_nudge(self) -> Bool {
  Crystal.with_corners(@kept + @new_stretch().map(corner_at)) is none
}

// Whether coming back to the dot is enough to close it.
pub fn OpenLine.can_join(self) -> Bool {
  if not @is_snipped() { return joined(@spots()) is not none }
  curve.open_length(@spots()) >= shortest_joined
}

// Whether what's being drawn began in the dot's glow, and has yet to leave it. A loose end can be
// in the glow too, and a line that makes for the dot from there is already coming back.
pub fn OpenLine.is_setting_out(self) -> Bool {
  dot = @dot() else return true
  drawn = @spots()[max(@kept.size - 1, 0)..]
  drawn.all(spot => is_in_glow(dot, spot) and distance(dot, spot) >= distance(dot, drawn[0]) / 2.0)
}

// A line that's too short to lose that much goes altogether, dot and all.
pub fn OpenLine.backed_up(self) -> OpenLine {
  // It only takes points off the tip, and what's left of a snip's corners is still kept.
  claim result.kept == @kept[..result.kept.size]
    and identical(result.knots, @knots[..result.knots.size])
  claim result.knots.is_empty() or result.kept == @kept
  claim @is_blank() or result.kept.size + result.knots.size < @kept.size + @knots.size

  spots = @spots()
  var gone = 0.0
  for left in reverse 1..spots.size {
    gone += distance(spots[left - 1], spots[left])
    if gone < least_backed_up { continue }
    if left <= @kept.size { return OpenLine { kept: @kept[..left] } }
    return OpenLine { kept: @kept, knots: @knots[..left - @kept.size] }
  }

  OpenLine {}
}
