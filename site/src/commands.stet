// The keyboard shortcuts that work anywhere on the page.
import widgets/shortcuts { Command }
import ./filter
import ./game

pub type LineChange = undo | redo | close | clear | snip | call_off_snip | back_up | reverse
pub type Action = line(LineChange) | filter_back | filter_forward | help

// As a constant, this would have to be proved to hold shortcuts, which fails for a key's name.
pub live all: List<Command<Action>> = [
  Command { id: :line(:undo), label: "Undo", keys: "mod+z" },
  Command { id: :line(:redo), label: "Redo", keys: "mod+shift+z" },
  Command { id: :line(:close), label: "Close the loop", keys: "c" },
  Command { id: :line(:clear), label: "Clear the slide", keys: "x" },
  Command { id: :line(:snip), label: "Snip a stretch out of the loop", keys: "s" },
  Command { id: :line(:call_off_snip), label: "Call off a snip", keys: "escape" },
  Command { id: :line(:back_up), label: "Back up the line's tip", keys: "backspace" },
  Command { id: :line(:reverse), label: "Reverse the loop", keys: "r" },
  Command { id: :filter_back, label: "Turn the filter back", keys: "[" },
  Command { id: :filter_forward, label: "Turn the filter forward", keys: "]" },
  Command { id: :help, label: "How to play", keys: "?" },
]

pub var shows_help = false

var listener = shortcuts.Listener()

pub fn set_help(is_open: Bool) { @shows_help = is_open }

pub fn hear(key: KeyEvent) {
  claim never uses game.change_and_save except [change_line]

  chosen = @listener.press(key, @all) else return

  // These two undo themselves, so a key that's held down counts once.
  if key.repeat and chosen is :line(:snip | :reverse) { return }
  match chosen {
    :line(change) => change_line(change)
    :filter_back => filter.turn_by(-10.0)
    :filter_forward => filter.turn_by(10.0)
    :help => @shows_help = true
  }
}

fn change_line(change: LineChange) {
  match change {
    :undo => game.undo()
    :redo => game.redo()
    :close => game.close()
    :clear => game.clear()
    :snip => game.toggle_snip()
    :call_off_snip => game.call_off_snip()
    :back_up => game.back_up()
    :reverse => game.reverse()
  }
}
