// Reads the lines that the page has saved, and plants others for it to find.
import json
import test_tabs { BrowserTab }
import ../notebook { Notebook }
import ../shapes/crystal { Crystal }
import ../shapes/open_line { OpenLine }
import ../sketch { Line }
import ./sketches { loop_of }

pub fn saved_line(tab: BrowserTab, puzzle: Str = "First Light", slot: Str = "drafts") -> Line {
  notebook = json.try_decode<Notebook>(tab.stored(:local, slot) else "")
  notebook?.read(puzzle) else panic("no line was saved")
}

pub fn saved_loop(tab: BrowserTab, puzzle: Str = "First Light") -> Frozen<Crystal> {
  loop_of(saved_line(tab, puzzle: puzzle))
}

pub fn saved_open_line(tab: BrowserTab, puzzle: Str = "First Light") -> OpenLine {
  if saved_line(tab, puzzle: puzzle) is :open(open) { open } else { panic("it's closed") }
}

// The page takes it for a line that another tab has drawn.
pub fn plant_line(tab: BrowserTab, line: Line, puzzle: Str = "First Light") {
  var drafts = Notebook {}
  drafts.write(puzzle, line)
  tab.store(:local, "drafts", json.encode(drafts))
}
