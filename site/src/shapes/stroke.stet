// One press on an open line, from when it lands until it's let go.
import ./measures { is_in_glow, longest_overshoot, tap_reach }
import ./open_line { OpenLine }
import ./plane { Vector, distance, on_slide }
import ./symmetry { Folds }
import ./trail { Trail }

// A tap adds one knot, where it began, to the line that was there before it.
data Tap { start: Vector, before: OpenLine }

// A drag adds knots to `line` as it goes. Closing goes by knots alone, and the tip can lag outside
// the glow while the pointer is in it. So `closing` is the same line, but is sure to have a knot
// from the pointer's latest time in the glow.
data Drag { line: OpenLine, closing: OpenLine, trail: Trail }

// A tap is followed as a drag too, since it may turn out to have been the start of one.
pub type Stroke { tap: Tap?, drag: Drag, pub readonly is_back: Bool }

// This is the rule for coming back to the dot. A press is back if its pointer is in the glow, or
// has gone no more than an overshoot since. A tap that was back stays back, wherever it slips.
fn has_come_back(trail: Trail, is_a_tap_that_was_back: Bool = false) -> Bool {
  is_a_tap_that_was_back or (trail.since_the_glow() is some(length) and length <= longest_overshoot)
}

pub fn Stroke.new(before: OpenLine, start: Vector, folds: Folds) -> Stroke {
  trail = Trail(before.dot() else on_slide(start), on_slide(start))
  drag = Drag(before.with_knot(start, folds), trail)
  Stroke { tap: Tap { start, before }, drag, is_back: has_come_back(trail) }
}

// A press that's already a drag, and begins a new line.
pub fn Stroke.dragging(start: Vector, pointer: Vector) -> Stroke {
  spot = on_slide(pointer)
  trail = Trail(start, spot)
  drag = Drag(OpenLine { knots: [start, spot] }, trail)
  Stroke { tap: none, drag, is_back: has_come_back(trail) }
}

pub fn Stroke.move_to(edit self, pointer: Vector, folds: Folds) {
  // A slip of less than 3 leaves a tap as it was, though it may bring it back to the dot.
  claim if old @tap is some(tap) and distance(tap.start, pointer) < tap_reach {
    identical(@tap, old @tap) and (@is_back or not old @is_back)
  }

  @drag.move_to(pointer, folds)
  if @tap is some(tap) and distance(tap.start, pointer) >= tap_reach { @tap = none }
  @is_back = has_come_back(@drag.trail, is_a_tap_that_was_back: @tap is not none and @is_back)
}

// The line that letting go now would close, or else leave open.
pub fn Stroke.line(self, folds: Folds) -> OpenLine {
  if folds == 1 and @is_back {
    closing = if @tap is some(tap) { tap.closing() } else { @drag.closing }
    if closing.can_join() { return closing }
  }

  if @tap is some(tap) { tap.before.with_knot(tap.start, folds) } else { @drag.line }
}

// Where a tap right on the dot would close the line, one anywhere in the glow closes the same line.
pub proof fn closing_taps_are_alike(before: OpenLine, spot: Vector) {
  claim if before.dot() is some(dot) and is_in_glow(dot, on_slide(spot)) {
    if Stroke(before, spot, 1) returns tap {
      tap.is_back
        and if before.with_knot(dot, 1).can_join() {
          if tap.line(1) returns line { identical(line, before.with_knot(dot, 1)) }
        }
    }
  }
}

// A tap that closes the line is put right on the dot. The first tap of all is the dot.
fn Tap.closing(self) -> OpenLine { @before.with_knot(@before.dot() else @start, 1) }

fn Drag.new(take line: OpenLine, trail: Trail) -> Drag { Drag { closing: line, line, trail } }

fn Drag.move_to(edit self, pointer: Vector, folds: Folds) {
  (dot, spot) = (@trail.dot, on_slide(pointer))

  // Setting out from the dot isn't coming back to it, so the trail only begins after that.
  if @line.is_setting_out() { @trail = Trail(dot, spot) } else { @trail.follow(spot) }

  drawn = @line.knots.size
  @line = @line.with_knot(pointer, folds)
  if is_in_glow(dot, spot) {
    @closing = @line
    if @line.tip() is some(tip) and not is_in_glow(dot, tip) { @closing.knots.push(spot) }
  } else {
    @closing.knots.extend(@line.knots[drawn..])
  }
}
