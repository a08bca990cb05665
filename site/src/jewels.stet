// The best solution to each of the twelve puzzles. Only this file can change what's saved of them.
import storage
import ./notebook { LevelNumber, Notebook }
import ./puzzles/levels { levels }
import ./sketch { Line }

live saved = storage.slot("jewels", Notebook {})

pub live best = @saved.value

// This works on the newest notebook that any tab has saved, and `keep_best` loses nothing from it.
pub fn offer(number: LevelNumber, line: Line) {
  level = levels[number - 1]
  @saved.change(it => it.keep_best(level.name, level.puzzle, line))
}
