// The state of play: the puzzle, the line on the slide, and the only functions that change them.
import ./puzzles/levels { levels }
import ./shapes/plane { Vector }
import ./sketch { Sketch }

pub var number: Size = 0
pub live level = levels[@number]
pub live puzzle = @level.puzzle

pub var sketch = Sketch()
pub live line = @sketch.line
pub live crystal = @line.crystal()
pub live can_close = @line is :open(_) and @crystal is not none

// While the line is open, this says what closing it now would give.
pub live verdict = @crystal.map(it => @puzzle.judge(it.line)) else @puzzle.untouched()
pub live is_won = @line is :closed(_) and @verdict.grade != :unsolved

pub fn go_on() {
  @number = (@number + 1) % levels.size
  @sketch = Sketch()
}

pub fn press(spot: Vector) { @sketch.press(spot) }
pub fn move(spot: Vector) { @sketch.move(spot) }
pub fn release() { @sketch.release() }
pub fn cancel() { @sketch.cancel() }
pub fn close() { @sketch.close() }
pub fn clear() { @sketch.replace(:open([])) }
pub fn undo() { @sketch.undo() }
pub fn redo() { @sketch.redo() }
