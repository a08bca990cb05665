// One press on an open line, from when it lands until it's let go.
import ./crystal { on_slide }
import ./curve { knot_gap }
import ./open_line { OpenLine }
import ./plane { Vector, distance }
import ./symmetry { Folds }
import ./trail { Trail, is_in_glow }

// A press is a tap until it has been this far from where it began.
pub const tap_reach = 2.0 * knot_gap

// A tap is back once it has been in the dot's glow, wherever it slips after that.
data Tap { start: Vector, before: OpenLine, is_back: Bool }

// A tap is followed as a drag too, since it may turn out to have been the start of one.
pub type Stroke { tap: Tap?, dragged: OpenLine, trail: Trail }

pub fn Stroke.new(before: OpenLine, start: Vector, folds: Folds) -> Stroke {
  trail = Trail(before.dot() else on_slide(start), on_slide(start))
  Stroke {
    tap: Tap { start, before, is_back: trail.is_back() },
    dragged: before.with_knot(start, folds),
    trail,
  }
}

// A press that's already a drag, and begins a new line.
pub fn Stroke.dragging(start: Vector, pointer: Vector) -> Stroke {
  spot = on_slide(pointer)
  Stroke { tap: none, dragged: OpenLine { knots: [start, spot] }, trail: Trail(start, spot) }
}

pub fn Stroke.moved_to(take self, pointer: Vector, folds: Folds) -> Stroke {
  @follow(on_slide(pointer))
  @dragged = @dragged.with_knot(pointer, folds)
  if @tap is some(tap) and distance(tap.start, pointer) >= tap_reach { @tap = none }
  if edit @tap is some(tap) and @trail.is_back() { tap.is_back = true }
  self
}

// Whether it has come back to the line's starting dot.
pub fn Stroke.is_back(self) -> Bool { @tap?.is_back else @trail.is_back() }

// The line that letting go now would leave, or close.
pub fn Stroke.line(self, folds: Folds) -> OpenLine {
  tap = @tap else return @dragged
  if folds == 1
      and tap.is_back
      and tap.before.dot() is some(dot)
      and not is_in_glow(dot, on_slide(tap.start)) {
    on_the_dot = tap.before.with_knot(dot, folds)
    if on_the_dot.can_join() { return on_the_dot }
  }

  tap.before.with_knot(tap.start, folds)
}

// Setting out from the dot isn't coming back to it, so a trail only begins once the line has left
// the glow.
fn Stroke.follow(edit self, spot: Vector) {
  dot = @dragged.dot() else return
  if @dragged.is_setting_out() { @trail = Trail(dot, spot) } else { @trail.follow(spot) }
}
