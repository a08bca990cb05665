// Snip, Back up and Reverse, as the page shows them. Places are given in hundreds.
import json
import test_tabs { BrowserTab, open_tab }
import ./hands { color_at, draw, hold_along, in_small_steps, open_first_puzzle, samples, status }
import ./notebook { Notebook }
import ./puzzles/figures { by_hand }
import ./shapes/crystal { Crystal }
import ./shapes/gems
import ./shapes/open_line { OpenLine }
import ./shapes/plane { Vector, distance, polar }
import ./sketch { Line }

with test_tabs

const flawless = "Flawless! No loop could do it with fewer crossings."
const wrong_way = "The shape is right, but it runs the wrong way. Choose Reverse."

fn drag(tab: BrowserTab, places: [(Int, Int)]) { draw(tab, in_small_steps(by_hand(places))) }

fn saved_line(tab: BrowserTab, puzzle: Str) -> Line {
  drafts = json.try_decode<Notebook>(tab.stored(:local, "drafts") else "")
  drafts?.read(puzzle) else panic("no line was saved")
}

fn saved_loop(tab: BrowserTab, puzzle: Str) -> Frozen<Crystal> {
  if saved_line(tab, puzzle) is :closed(crystal) { crystal } else { panic("it's open") }
}

fn tap(tab: BrowserTab, places: [(Int, Int)]) {
  for spot in by_hand(places) { draw(tab, [spot]) }
}

fn is_near(spot: Vector?, x: Int, y: Int, reach: F64 = 100.0) -> Bool {
  spot is some(found) and distance(found, by_hand([(x, y)])[0]) <= reach
}

fn saved_open_line(tab: BrowserTab, puzzle: Str) -> OpenLine {
  if saved_line(tab, puzzle) is :open(open) { open } else { panic("it's closed") }
}

const backward_diamond: List<(Int, Int)> = [(0, -20), (-20, 0), (0, 20), (20, 0), (0, -20)]

test "Reverse turns a backward loop into a win, whose jewel outlasts Undo" {
  set_time_limit(240s)
  tab = open_first_puzzle()
  drag(tab, backward_diamond)
  expect samples(tab) == ["At 0, 0: wants 3, and has 1"] and status(tab) == wrong_way
  expect tab.is_disabled("Back up")
  tab.click("Reverse")
  expect samples(tab) == ["At 0, 0: wants 3, and has 3"] and status(tab) == flawless
  expect tab.is_visible("1. First Light, flawless")
  tab.click("Undo")
  expect samples(tab) == ["At 0, 0: wants 3, and has 1"]
  expect tab.is_visible("1. First Light, flawless")
  tab.click("Redo")
  tab.reload()
  expect status(tab) == flawless
}

test "a loop that loses both ways gets no word of Reverse" {
  set_time_limit(240s)
  tab = open_first_puzzle()
  tab.click("4. Inner Fire, unsolved")
  drag(tab, backward_diamond)
  expect status(tab)
    == "4 samples have the wrong thickness. Drag the line to reshape it, or draw a new one."
}

test "Reverse is only for a closed loop that isn't being held, and twice over changes nothing" {
  tab = open_first_puzzle()
  expect tab.is_disabled("Reverse")
  draw(tab, by_hand(backward_diamond[..4]))
  open = saved_line(tab, "First Light")
  tab.press("r")
  expect tab.is_disabled("Reverse") and saved_line(tab, "First Light") == open
  tab.click("Close loop")
  closed = saved_line(tab, "First Light")
  hold_along(tab, by_hand([(0, -20)]))
  expect tab.is_disabled("Reverse")
  tab.press("r")
  tab.pointer_up()
  expect saved_line(tab, "First Light") == closed
  tab.press("r")
  expect status(tab) == flawless
  tab.press("r")
  expect saved_line(tab, "First Light") == closed
}

fn is_striped(tab: BrowserTab, spot: Vector) -> Bool {
  across = List.filled_by(8, i => {
    color = color_at(tab, spot.x + 25.0 * F64(i), spot.y)
    max(color.r, max(color.g, color.b))
  })

  (across.max() else 0) - (across.min() else 0) > 60
}

// The studio's base is 2, and this rosette's petals lie up to three deep.
test "a reversed rosette is as far below the base as it was above, and tugs in all its folds" {
  set_time_limit(120s)
  tab = open_tab("/")
  tab.set_reduced_motion(true)
  tab.click("Free drawing")
  draw(tab, [polar(1000.0, 0.0), polar(3300.0, 40.0), polar(4000.0, 108.0), polar(3300.0, 176.0)])
  (before, summary) = (saved_loop(tab, "The Studio"), status(tab))
  deepest = gems.cut(before.regions.first_where(it => it.turns == 3) else panic("none has 5")).heart
  expect not is_striped(tab, deepest)
  tab.click("Reverse")
  after = saved_loop(tab, "The Studio")
  expect status(tab) == summary and is_striped(tab, deepest)
  layers = Set.of(before.regions.map(it => (2 + it.turns, 2 + after.line.turns_around(it.inside))))
  expect layers == Set.of([(3, 1), (4, 0), (5, -1)])
  draw(tab, [polar(4000.0, 108.0), polar(4700.0, 108.0)])
  for fold in 0..5 {
    tip = polar(4700.0, 108.0 + 72.0 * F64(fold))
    expect saved_loop(tab, "The Studio").spots().any(spot => distance(spot, tip) < 150.0)
  }
}

test "Back up takes a long tapped stretch whole, and the line goes on from there" {
  tab = open_first_puzzle()
  tap(tab, [(0, -20), (20, 0), (0, 20), (40, 20)])
  tab.click("Back up")
  expect is_near(saved_open_line(tab, "First Light").tip(), 0, 20, reach: 20.0)
  tap(tab, [(-20, 0), (0, -20)])
  expect status(tab) == flawless
}

test "Back up takes about 8 off a drag, and Undo puts it back" {
  set_time_limit(240s)
  tab = open_first_puzzle()
  drag(tab, [(0, -20), (20, 0), (0, 20), (-40, 20)])
  drawn = saved_line(tab, "First Light")
  tab.click("Back up")
  expect is_near(saved_open_line(tab, "First Light").tip(), -30, 20, reach: 200.0)
  tab.click("Undo")
  expect saved_line(tab, "First Light") == drawn
}

test "Backspace leaves the slide blank if there's less than 8, and does nothing in a stroke" {
  tab = open_first_puzzle()
  expect tab.is_disabled("Back up")
  tap(tab, [(0, -20)])
  hold_along(tab, by_hand([(6, -20)]))
  expect tab.is_disabled("Back up")
  tab.press("backspace")
  tab.pointer_up()
  expect saved_open_line(tab, "First Light").knots.size == 2
  tab.press("backspace")
  expect status(tab).starts_with("Drag on the slide") and tab.is_disabled("Back up")
}

test "backing up into the dot's glow doesn't close the line" {
  tab = open_first_puzzle()
  draw(tab, by_hand([(0, -20), (20, 0), (0, 20), (-20, 0), (0, -20), (25, -35)]))
  tab.click("Back up")
  expect is_near(saved_open_line(tab, "First Light").tip(), 0, -20) and not tab.is_visible("Next")
}
