// The state of play: the puzzle, the line on the slide, and the only functions that change them.
// Nothing here can see the filter.
import storage
import ./jewels
import ./notebook { LevelNumber, Notebook, Place, WildNumber }
import ./puzzles/levels { Level, levels, showpiece, studio, welcome }
import ./puzzles/wild
import ./shapes/crystal { Crystal }
import ./shapes/plane { Vector }
import ./shapes/symmetry { Folds }
import ./sketch { Line, Sketch }
import ./standing { Standing }

const usual_folds = 5

live last_place = storage.slot("place", Place.welcome)
live last_wild = storage.slot("wild", WildNumber(1))
live drafts = storage.slot("drafts", Notebook {}, on.outside_change: catch_up())
live studio_folds = storage.slot("folds", Folds(usual_folds), on.outside_change: catch_up())

// Each tab has a place of its own, which only starts from what was saved.
pub var place = @last_place.value
pub live level = level_at(@place)
pub live puzzle = @level.puzzle
pub live is_puzzle = @place is :level(_) | :wild(_)
pub var shows_answer = false

pub var sketch = saved_sketch()
pub live line = @sketch.line
pub live folds = @sketch.folds
live samples = @sketch.samples
pub live crystal = @line.crystal(@folds, samples: @samples)
pub live can_close = @line is :open(_) and @crystal is not none

pub live judged = Standing.of(@line, @puzzle, @crystal)

// While the line is open, this says what closing it now would give.
pub live verdict = @judged.verdict
pub live is_won = @is_puzzle and @judged.is_won

pub live best = jewels.best.jewel(@level.name, @puzzle)

fn level_at(somewhere: Place) -> Level {
  match somewhere {
    :level(number) => levels[number - 1]
    :wild(number) => wild.level(number)
    :studio => studio
    :welcome => welcome
  }
}

fn saved_sketch() -> Sketch {
  Sketch(
    line: @drafts.value.read(@level.name) else first_line(),
    folds: saved_folds(),
    samples: @puzzle.samples.map(sample => sample.at),
  )
}

fn saved_folds() -> Folds {
  match @place {
    :level(_) | :wild(_) => 1
    :studio => @studio_folds.value
    :welcome => usual_folds
  }
}

fn first_line() -> Line {
  if @place is not :welcome { return Line.blank() }
  :closed(
    Frozen.of(Crystal.through(showpiece, folds: usual_folds) else panic("the showpiece is a loop"))
  )
}

// Another tab's line for this puzzle goes on the slide, so that it's never saved over unseen. The
// history starts again, or Undo would erase that tab's work.
fn catch_up() {
  if @sketch.is_busy() { return }
  @sketch.set_folds(saved_folds())
  if @drafts.value.has(@level.name, @line) { return }
  @sketch =
    Sketch(line: @drafts.value.read(@level.name) else return, folds: @folds, samples: @samples)
}

pub fn go_to(destination: Place) {
  if destination == @place { return }

  // A line can win in the middle of a drag, which hasn't been saved yet.
  keep_any_jewel()
  @place = destination
  @sketch = saved_sketch()
  @shows_answer = false
  @last_place.set(destination)
  if destination is :wild(number) { @last_wild.set(number) }
}

pub fn go_wild() { go_to(:wild(@last_wild.value)) }

pub fn go_on() {
  match @place {
    :level(number) => if LevelNumber.of(number + 1) is some(next) {
      go_to(:level(next))
    } else {
      go_wild()
    }
    :wild(number) => {
      // There's no way back to a wild puzzle, so its line needn't take up storage.
      name = @level.name
      @drafts.change(it => it.erase(name))

      // Another tab may have gone further.
      go_to(:wild(WildNumber.of(max(number + 1, @last_wild.value)) else 1))
    }
    :studio | :welcome => {}
  }
}

pub fn toggle_answer() { @shows_answer = not @shows_answer }

pub fn set_folds(count: Folds) {
  @sketch.set_folds(count)
  @studio_folds.set(count)
}

pub fn press(spot: Vector) { @sketch.press(spot) }
pub fn move(spot: Vector) { @sketch.move(spot) }
pub fn cancel() { @sketch.cancel() }
pub fn release() { change_and_save(it => it.release()) }
pub fn close() { change_and_save(it => it.close()) }
pub fn clear() { change_and_save(it => it.replace(Line.blank())) }
pub fn toggle_snip() { @sketch.toggle_snip() }
pub fn call_off_snip() { @sketch.call_off_snip() }
pub fn back_up() { change_and_save(it => it.back_up()) }
pub fn reverse() { change_and_save(it => it.reverse()) }
pub fn undo() { change_and_save(it => it.undo()) }
pub fn redo() { change_and_save(it => it.redo()) }

pub fn bring_back_best() {
  jewel = @best else return
  change_and_save(it => it.replace(:closed(jewel)))
}

fn change_and_save(change: fn(edit Sketch)) {
  change(edit @sketch)
  if @sketch.is_busy() { return }
  (name, drawn) = (@level.name, @line)
  @drafts.change(it => it.write(name, drawn))
  if @is_won { @shows_answer = false }
  keep_any_jewel()
}

fn keep_any_jewel() {
  if @is_won and @place is :level(number) { jewels.offer(number, @line) }
}
