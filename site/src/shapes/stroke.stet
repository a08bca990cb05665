// One press on an open line, from when it lands until it's let go.
import ./crystal { on_slide }
import ./measures { is_in_glow, tap_reach }
import ./open_line { OpenLine }
import ./plane { Vector, distance }
import ./symmetry { Folds }
import ./trail { Trail }

// A tap is back once it has been in the dot's glow, wherever it slips after that.
data Tap { start: Vector, before: OpenLine, is_back: Bool }

// A place in the glow that a drag has been to, and how many knots the line had then.
data Visit { spot: Vector, knots: Size }

// A tap is followed as a drag too, since it may turn out to have been the start of one.
pub type Stroke {
  tap: Tap?,
  dragged: OpenLine,
  trail: Trail,
  // The latest time that the pointer was in the glow, if the line's tip lagged outside it.
  unmarked: Visit? = none,
}

pub fn Stroke.new(before: OpenLine, start: Vector, folds: Folds) -> Stroke {
  trail = Trail(before.dot() else on_slide(start), on_slide(start))
  Stroke {
    tap: Tap { start, before, is_back: trail.is_back() },
    dragged: before.with_knot(start, folds),
    trail,
  }
}

// A press that's already a drag, and begins a new line.
pub fn Stroke.dragging(start: Vector, pointer: Vector) -> Stroke {
  spot = on_slide(pointer)
  Stroke { tap: none, dragged: OpenLine { knots: [start, spot] }, trail: Trail(start, spot) }
}

pub fn Stroke.moved_to(take self, pointer: Vector, folds: Folds) -> Stroke {
  // A slip of less than 3 leaves a tap as it was, unless it takes it into the glow.
  claim if old @tap is some(tap) and distance(tap.start, pointer) < tap_reach {
    result.tap is not none and (result.is_back() or identical(result.tap, old @tap))
  }

  @follow(on_slide(pointer))
  @dragged = @dragged.with_knot(pointer, folds)
  @note_any_visit(on_slide(pointer))
  if @tap is some(tap) and distance(tap.start, pointer) >= tap_reach { @tap = none }
  if edit @tap is some(tap) and @trail.is_back() { tap.is_back = true }
  self
}

// Whether it has come back to the line's starting dot.
pub fn Stroke.is_back(self) -> Bool { @tap?.is_back else @trail.is_back() }

// The line that letting go now would leave, or close.
pub fn Stroke.line(self, folds: Folds) -> OpenLine {
  if folds == 1 and @is_back() and @brought_back() is some(line) and line.can_join() { return line }
  if @tap is some(tap) { tap.before.with_knot(tap.start, folds) } else { @dragged }
}

// Where a tap right on the dot would close the line, one anywhere in the glow closes the same line.
pub proof fn closing_taps_are_alike(before: OpenLine, spot: Vector) {
  claim if before.dot() is some(dot) and is_in_glow(dot, on_slide(spot)) {
    if Stroke(before, spot, 1) returns tap {
      tap.is_back()
        and if before.with_knot(dot, 1).can_join() {
          if tap.line(1) returns line { identical(line, before.with_knot(dot, 1)) }
        }
    }
  }
}

// Closing goes by the knots alone, so they have to show that the pointer came back. A tap is put
// right on the dot. For a drag, this is none if it left a knot in the glow.
fn Stroke.brought_back(self) -> OpenLine? {
  if @tap is some(tap) { return tap.before.with_knot(try tap.before.dot(), 1) }
  visit = try @unmarked
  var line = copy @dragged
  line.knots.insert(visit.knots, visit.spot)
  line
}

fn Stroke.note_any_visit(edit self, spot: Vector) {
  (some(dot), some(tip)) = (@dragged.dot(), @dragged.tip()) else return
  if not is_in_glow(dot, spot) { return }
  @unmarked = if is_in_glow(dot, tip) { none } else { Visit { spot, knots: @dragged.knots.size } }
}

// Setting out from the dot isn't coming back to it, so a trail only begins once the line has left
// the glow.
fn Stroke.follow(edit self, spot: Vector) {
  dot = @dragged.dot() else return
  if @dragged.is_setting_out() { @trail = Trail(dot, spot) } else { @trail.follow(spot) }
}
