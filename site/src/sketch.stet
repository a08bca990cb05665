// What the player has drawn, and what pressing, moving and letting go do to it.
import extra/undo
import ./rules/geometry { Point }
import ./shapes/crystal { Crystal }
import ./shapes/cutting { Cut, Mark }
import ./shapes/measures { glow_reach, tap_reach }
import ./shapes/open_line { OpenLine }
import ./shapes/plane { Vector, distance, on_slide }
import ./shapes/stroke { Stroke }
import ./shapes/symmetry { Folds }
import ./shapes/tugging

// A press this close to a closed line takes hold of it.
const holding_reach = 400.0

// A shorter pull than this, of about a pixel, is the tremble of a click on the line. It changes
// nothing, and so is no step for Undo.
const least_tug = 20.0

// An open line has no verdict.
pub type Line = open(OpenLine) | closed(Frozen<Crystal>)

pub fn Line.blank() -> Line { :open(OpenLine {}) }

// While snipping, a press is picking. It has no tap once it has become a drag.
type Gesture =
  | resting
  | pressing(Vector)
  | stroking(Stroke)
  | tugging(held: Size, start: Vector)
  | picking(tap: Vector?)

pub type Snip = off | begun | marked(Mark)

pub type Sketch {
  pub readonly line: Line,
  // With more than one fold, whatever is drawn is repeated around the slide, to make one line.
  pub readonly folds: Folds,
  // The middles of the puzzle's samples, which a line is eased off as it closes.
  pub readonly samples: List<Point>,
  pub readonly snip: Snip = :off,
  // The line as it was when the gesture began.
  before: Line,
  gesture: Gesture = :resting,
  history: undo.History<Line> = undo.History<Line>.new(max_steps: 200),
}
  // A snip needs a closed loop in one fold, and meanwhile nothing tugs it or draws another.
  claim @snip is :off
    or (@line is :closed(_) and @folds == 1 and @gesture is :resting | :picking(_))
  claim if @gesture is :picking(_) { @line is :closed(_) and identical(@before, @line) }

pub fn Sketch.new(
  line: Line = :open(OpenLine {}),
  folds: Folds = 1,
  samples: [Point] = [],
) -> Sketch {
  Sketch { line, folds, samples, before: line }
}

pub fn Sketch.is_busy(self) -> Bool { @gesture is not :resting }
pub fn Sketch.is_blank(self) -> Bool { @line is :open(open) and open.is_blank() }
pub fn Sketch.can_undo(self) -> Bool { @history.can_undo() }
pub fn Sketch.can_redo(self) -> Bool { @history.can_redo() }
pub fn Sketch.is_snipping(self) -> Bool { @snip is not :off }
pub fn Sketch.can_snip(self) -> Bool { not @is_busy() and @line is :closed(_) and @folds == 1 }
pub fn Sketch.can_back_up(self) -> Bool { not @is_busy() and @line is :open(_) and not @is_blank() }
pub fn Sketch.can_reverse(self) -> Bool { not @is_busy() and @line is :closed(_) }

// The crystal that the line makes, or would make if it were closed now. Only closing eases it.
pub fn Line.crystal(self, folds: Folds, samples: [Point] = []) -> Frozen<Crystal>? {
  match self {
    :closed(crystal) => crystal
    :open(open) => Frozen.of(try open.crystal(folds, samples: samples))
  }
}

// The same loop, running the other way. An open line has none.
pub fn Line.reversed(self) -> Line? {
  :closed(crystal) = self else return none
  :closed(Frozen.of(try crystal.reversed()))
}

// Whether letting go now would close the line. With one fold, it has to be back at its dot. With
// several, any stroke that's more than a tap does, since its copies carry it the rest of the way.
pub fn Sketch.is_joining(self) -> Bool {
  :open(open) = @line else return false
  :stroking(stroke) = @gesture else return false
  if @folds == 1 { return stroke.is_back and open.can_join() }
  open.knots.size >= 3 + if @before is :open(earlier) { earlier.knots.size } else { 0 }
}

// The corner of a closed line that a press here would take hold of.
pub fn Line.corner_near(self, spot: Vector) -> Size? {
  :closed(crystal) = self else return none
  spots = crystal.spots()
  nearest = try List.filled_by(spots.size, i => Size(i)).min_by(i => distance(spots[i], spot))
  if distance(spots[nearest], spot) <= holding_reach { nearest } else { none }
}

// The stretch that a tap here would cut out, which is empty unless it would finish a snip.
pub fn Sketch.doomed_by(self, tap: Vector) -> List<Vector> {
  :closed(crystal) = @line else return []
  cut = @cut_by(crystal, tap) else return []
  cut.removed(crystal.line).map(plane.of_point)
}

fn Sketch.cut_by(self, crystal: Crystal, tap: Vector) -> Cut? {
  :marked(first) = @snip else return none
  Cut.between(crystal.line, first, try Mark.near(crystal.line, tap))
}

pub fn Sketch.press(edit self, spot: Vector) {
  // A tap can only close the line if it lands in the starting dot's glow.
  claim if @folds == 1 and @is_joining() {
    @line is :open(open) and open.dot() is some(dot) and distance(dot, on_slide(spot)) <= glow_reach
  }

  @cancel()
  @before = @line
  if @line is :open(open) {
    @draw(Stroke(open, spot, @folds))
  } else if @is_snipping() {
    @gesture = :picking(spot)
  } else if @line.corner_near(spot) is some(held) {
    @gesture = :tugging(held, spot)
  } else {
    @gesture = :pressing(spot)
  }
}

pub fn Sketch.move(edit self, spot: Vector) {
  match edit @gesture {
    :resting => {}
    :stroking(stroke) => {
      stroke.move_to(spot, @folds)
      @line = :open(stroke.line(@folds))
    }
    :picking(tap) => if tap is some(start) and distance(start, spot) >= tap_reach {
      @gesture = :picking(none)
    }
    :tugging(held, start) => @tug(held, spot - start)
    // A stray tap leaves a finished loop alone, but a real stroke begins a new line.
    :pressing(start) => if distance(start, spot) >= tap_reach {
      @draw(Stroke.dragging(start, spot))
    }
  }
}

pub fn Sketch.release(edit self) {
  // Letting go closes the line into the loop that it showed. Otherwise it leaves all of it as it
  // is, unless it finishes a snip.
  claim if (old self).is_joining()
      and (old @line).crystal(@folds, samples: @samples) is some(crystal) {
    identical(@line, :closed(crystal))
  } else if (old self).kept_by_letting_go() is some(kept) {
    identical(@line, :open(OpenLine { kept }))
  } else {
    identical(@line, old @line)
  }

  if not @is_busy() { return }
  if @is_joining() and @line.crystal(@folds, samples: @samples) is some(crystal) {
    @line = :closed(crystal)
  }

  if replace(edit @gesture, :resting) is :picking(some(tap)) { @pick(tap) }
  if @line != @before { @history.record(@before) }
}

spec fn Sketch.kept_by_letting_go(self) -> List<Point>? {
  :picking(some(tap)) = @gesture else return none
  :closed(crystal) = @line else return none
  (try @cut_by(crystal, tap)).kept(crystal.line)
}

// Puts the line back as it was before the gesture that's under way, if there is one.
pub fn Sketch.cancel(edit self) {
  if @is_busy() { @line = @before }
  @gesture = :resting
}

pub fn Sketch.close(edit self) {
  // A loop that's already closed is left alone, so a tug's graze is never eased.
  claim if old @line is :closed(_) { identical(@line, old @line) }

  if not @is_busy() and @line.crystal(@folds, samples: @samples) is some(crystal) {
    @replace(:closed(crystal))
  }
}

pub fn Sketch.toggle_snip(edit self) {
  if @can_snip() {
    @snip = if @is_snipping() { :off } else { :begun }
  }
}

pub fn Sketch.call_off_snip(edit self) { @snip = :off }

pub fn Sketch.set_folds(edit self, folds: Folds) {
  if folds > 1 { @call_off_snip() }
  @folds = folds
}

pub fn Sketch.back_up(edit self) {
  claim (@line is :open(_)) == (old @line is :open(_))

  if @can_back_up() and @line is :open(open) { @replace(:open(open.backed_up())) }
}

pub fn Sketch.reverse(edit self) {
  claim if (old self).can_reverse() and (old @line).reversed() is some(other) {
    identical(@line, other) or @line == other
  } else {
    identical(@line, old @line)
  }

  if @can_reverse() and @line.reversed() is some(line) { @replace(line) }
}

pub fn Sketch.replace(edit self, line: Line) {
  @cancel()
  if line == @line { return }
  @call_off_snip()
  @history.record(replace(edit @line, line))
}

// In the middle of a gesture, this takes back just the gesture.
pub fn Sketch.undo(edit self) {
  if @is_busy() { return @cancel() }
  if not @can_undo() { return }
  @call_off_snip()
  @history.undo(edit @line)
}

pub fn Sketch.redo(edit self) {
  if @is_busy() or not @can_redo() { return }
  @call_off_snip()
  @history.redo(edit @line)
}

fn Sketch.pick(edit self, tap: Vector) {
  proved require not @is_busy()

  :closed(crystal) = @line else return
  if @snip is :begun {
    @snip = :marked(Mark.near(crystal.line, tap) else return)
  } else if @cut_by(crystal, tap) is some(cut) {
    @line = :open(OpenLine { kept: cut.kept(crystal.line) })
    @snip = :off
  }
}

// If the line can't stretch that far, it stays where it last was.
fn Sketch.tug(edit self, held: Size, offset: Vector) {
  proved require @gesture is :tugging(_, _)

  :closed(crystal) = @before else return
  if offset.length() < least_tug {
    @line = @before
  } else if tugging.tugged(crystal, held, offset, @folds) is some(tugged) {
    @line = :closed(Frozen.of(tugged))
  }
}

fn Sketch.draw(edit self, take stroke: Stroke) {
  proved require @snip is :off

  @line = :open(stroke.line(@folds))
  @gesture = :stroking(stroke)
}

pub fn Sketch.is_running_out(self) -> Bool { @line is :open(open) and open.is_running_out(@folds) }
