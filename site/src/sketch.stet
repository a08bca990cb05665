// What the player has drawn, and what pressing, moving and letting go do to it.
import extra/undo
import ./shapes/crystal { Crystal, longest_line, on_slide }
import ./shapes/curve
import ./shapes/plane { Vector, distance }

// A stroke leaves a knot each time that it has gone this far, and anything shorter is a tap.
const knot_gap = 150.0

// The ends of a line join if they come this close.
pub const joining_reach = 480.0

// A press this close to a closed line takes hold of it.
const holding_reach = 400.0

// An open line has no verdict. It's blank if it has no knots.
pub type Line = open(knots: List<Vector>) | closed(Frozen<Crystal>)

type Gesture = resting | pressing(Vector) | stroking | tugging(held: Size, start: Vector)

pub type Sketch {
  pub readonly line: Line,
  // The line as it was when the gesture began.
  before: Line,
  gesture: Gesture = :resting,
  history: undo.History<Line> = undo.History<Line>.new(max_steps: 200),
}

pub fn Sketch.new(line: Line = :open([])) -> Sketch { Sketch { line, before: line } }

pub fn Sketch.is_busy(self) -> Bool { @gesture is not :resting }
pub fn Sketch.is_blank(self) -> Bool { @line is :open(knots) and knots.is_empty() }
pub fn Sketch.can_undo(self) -> Bool { @history.can_undo() }
pub fn Sketch.can_redo(self) -> Bool { @history.can_redo() }

// The crystal that the line makes, or would make if it were closed now.
pub fn Line.crystal(self) -> Frozen<Crystal>? {
  match self {
    :closed(crystal) => crystal
    :open(knots) => Frozen.of(try Crystal.through(joined(knots) else knots))
  }
}

// Whether letting go now would close the line.
pub fn Line.is_joining(self) -> Bool { self is :open(knots) and joined(knots) is not none }

// The corner of a closed line that a press here would take hold of.
pub fn Line.corner_near(self, spot: Vector) -> Size? {
  :closed(crystal) = self else return none
  spots = crystal.spots()
  nearest = try List.filled_by(spots.size, i => Size(i)).min_by(i => distance(spots[i], spot))
  if distance(spots[nearest], spot) <= holding_reach { nearest } else { none }
}

pub fn Sketch.press(edit self, spot: Vector) {
  @cancel()
  @before = @line
  if @line is :open(_) {
    @gesture = :stroking
    @add_knot(spot)
  } else if @line.corner_near(spot) is some(held) {
    @gesture = :tugging(held, spot)
  } else {
    @gesture = :pressing(spot)
  }
}

pub fn Sketch.move(edit self, spot: Vector) {
  match @gesture {
    :resting => {}
    :stroking => @add_knot(spot)
    :tugging(held, start) => @tug(held, spot - start)
    // A stray tap leaves a finished loop alone, but a real stroke begins a new line.
    :pressing(start) => if distance(start, spot) >= 2.0 * knot_gap {
      @line = :open([start, on_slide(spot)])
      @gesture = :stroking
    }
  }
}

pub fn Sketch.release(edit self) {
  if not @is_busy() { return }
  if @line.is_joining() and @line.crystal() is some(crystal) { @line = :closed(crystal) }
  @gesture = :resting
  if @line != @before { @history.record(@before) }
}

// Puts the line back as it was before the gesture that's under way, if there is one.
pub fn Sketch.cancel(edit self) {
  if @is_busy() { @line = @before }
  @gesture = :resting
}

pub fn Sketch.close(edit self) {
  if not @is_busy() and @line.crystal() is some(crystal) { @replace(:closed(crystal)) }
}

pub fn Sketch.replace(edit self, line: Line) {
  @cancel()
  if line != @line { @history.record(replace(edit @line, line)) }
}

// In the middle of a gesture, this takes back just the gesture.
pub fn Sketch.undo(edit self) {
  if @is_busy() { @cancel() } else { @history.undo(edit @line) }
}

pub fn Sketch.redo(edit self) {
  if not @is_busy() { @history.redo(edit @line) }
}

// If the line can't stretch that far, it stays where it last was.
fn Sketch.tug(edit self, held: Size, offset: Vector) {
  :closed(crystal) = @before else return
  if offset.length() < 20.0 {
    @line = @before
  } else if Crystal.along(curve.tugged(crystal.spots(), held, offset)) is some(tugged) {
    @line = :closed(Frozen.of(tugged))
  }
}

// A pointer that strays off the slide draws along its rim.
fn Sketch.add_knot(edit self, pointer: Vector) {
  spot = on_slide(pointer)
  if edit @line is :open(knots) {
    is_new = knots.last().map(tip => distance(tip, spot) >= knot_gap) else true
    if is_new and not is_out_of_line(knots) { knots.push(spot) }
  }
}

// Some line is kept back for the last knot and the way home, so that the loop can still be closed.
pub fn is_out_of_line(knots: [Vector]) -> Bool { curve.open_length(knots) > 0.6 * longest_line }

// If the line's two ends meet, this is the line between the places where they do. A hand usually
// overshoots its start, and the tails that are cut off here would cost it a crossing.
fn joined(knots: [Vector]) -> List<Vector>? {
  total = curve.open_length(knots)
  if total < 4.0 * joining_reach { return none }
  slack = min(total / 5.0, 1500.0)
  var nearest = joining_reach, ends: (Size, Size)? = none
  for first in 0..count_within(knots, slack) {
    for last in knots.size - count_within(knots.reversed(), slack)..knots.size {
      gap = distance(knots[first], knots[last])
      if gap < nearest { (nearest, ends) = (gap, (first, last)) }
    }
  }

  (first, last) = try ends
  var kept: List<Vector> = knots[first..last]

  // With some room before the join, the curve eases into it and doesn't kink.
  while kept.size > 8 and distance(kept[kept.size - 1], kept[0]) < 2.5 * nearest { _ = kept.pop() }
  if kept.size < 3 { none } else { kept }
}

// How many of the knots are within this length of line from the first.
fn count_within(knots: [Vector], length: F64) -> Size {
  var walked = 0.0
  for i in 1..knots.size {
    walked += distance(knots[i - 1], knots[i])
    if walked > length { return i }
  }

  knots.size
}
