// The state of play: the line on the slide, and the only functions that change it.
import ./shapes/plane { Vector }
import ./sketch { Sketch }

pub var sketch = Sketch()
pub live line = @sketch.line
pub live crystal = @line.crystal()
pub live can_close = @line is :open(_) and @crystal is not none

pub fn press(spot: Vector) { @sketch.press(spot) }
pub fn move(spot: Vector) { @sketch.move(spot) }
pub fn release() { @sketch.release() }
pub fn cancel() { @sketch.cancel() }
pub fn close() { @sketch.close() }
pub fn clear() { @sketch.replace(:open([])) }
pub fn undo() { @sketch.undo() }
pub fn redo() { @sketch.redo() }
