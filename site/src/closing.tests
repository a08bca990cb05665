// When a line closes by itself, as the page shows it. Places are given in hundreds.
import test_tabs { BrowserTab }
import ./helpers/drafts { saved_line, saved_loop, saved_open_line }
import ./helpers/eyes { color_at, samples, status, tally }
import ./helpers/hands { drag, draw, hold_along, hold_through, open_first_puzzle, slide, tap }
import ./helpers/paths { around_inner_fire, diamond, in_small_steps }
import ./helpers/words
import ./puzzles/figures { by_hand }
import ./shapes/crystal { Crystal }
import ./shapes/plane { Vector, at }

with test_tabs

// The page's words and its count of crossings.
fn outcome(tab: BrowserTab) -> (Text, Text) { (status(tab), tally(tab)[2].cut(' ').0) }

fn tap_and_stay_open(tab: BrowserTab, places: [(Int, Int)]) {
  for place in places {
    hold_along(tab, by_hand([place]))
    expect status(tab) == words.come_back
    tab.pointer_up()
    expect status(tab) == words.come_back
  }
}

fn tap_and_close(tab: BrowserTab, place: (Int, Int)) {
  hold_along(tab, by_hand([place]))
  expect status(tab) == words.let_go
  tab.pointer_up()
}

fn is_lit(tab: BrowserTab, x: F64, y: F64) -> Bool {
  color = color_at(tab, 100.0 * x, 100.0 * y)
  min(color.r, min(color.g, color.b)) > 200
}

test "a figure of eight stays open when a tap lands on its crossing" {
  tab = open_first_puzzle()
  tab.click("3. Twins, unsolved")
  tap_and_stay_open(tab, [
    (-10, -9), (0, 0), (10, 9), (27, 17), (41, 0), (27, -17), (10, -9), (0, 0),
  ])
  tap_and_stay_open(tab, [(-10, 9), (-27, 17), (-41, 0), (-27, -17)])
  tap_and_close(tab, (-10, -9))
  expect outcome(tab) == (words.flawless, "1")
}

test "taps that begin in a curl stay open until they're back at the dot" {
  tab = open_first_puzzle()
  tab.click("4. Inner Fire, unsolved")
  tap_and_stay_open(tab, [
    (9, 8), (0, 20), (-22, 24), (-36, 0), (-20, -30), (20, -30), (36, 0), (22, 24), (0, 20),
    (-9, 8), (0, -1),
  ])
  tap_and_close(tab, (9, 8))
  expect outcome(tab) == (words.flawless, "1")
}

test "a drag that begins in a curl and stops short stays open, with its dot unlit" {
  set_time_limit(240s)
  tab = open_first_puzzle()
  tab.click("4. Inner Fire, unsolved")
  hold_through(tab, around_inner_fire)
  expect status(tab) == words.come_back and not is_lit(tab, 0.0, 3.0)
  tab.pointer_up()
  expect status(tab) == words.come_back
  hold_through(tab, [(-5, 8), (0, 3)])
  expect status(tab) == words.let_go and is_lit(tab, 0.0, 3.0)
  tab.pointer_up()
  expect outcome(tab) == (words.flawless, "1")
}

test "a drag that begins in a curl and ends at the edge of the glow keeps the curl" {
  set_time_limit(240s)
  tab = open_first_puzzle()
  tab.click("4. Inner Fire, unsolved")
  hold_through(tab, around_inner_fire + [(-3, 6)])
  expect status(tab) == words.let_go
  tab.pointer_up()
  expect outcome(tab) == (words.flawless, "1") and samples(tab)[0] == "At 0, 8: wants 3, and has 3"
}

const nearly_around: List<(Int, Int)> = [(0, -20), (12, -16), (20, 0), (0, 20), (-20, 0)]

test "a tap in the glow closes the line" {
  tab = open_first_puzzle()
  tap_and_stay_open(tab, nearly_around)
  tap_and_close(tab, (-4, -20))
  expect status(tab) == words.flawless
}

test "taps on either side of the glow leave the line for Close loop" {
  tab = open_first_puzzle()
  tap_and_stay_open(tab, nearly_around + [(-10, -17), (12, -17)])
  tab.click("Close loop")
  expect status(tab) == words.flawless
}

test "a drag that overshoots the dot closes, and loses its tail" {
  set_time_limit(240s)
  tab = open_first_puzzle()
  hold_through(tab, diamond + [(8, -12)])
  expect status(tab) == words.let_go
  tab.pointer_up()
  expect outcome(tab) == (words.flawless, "0")
}

test "a drag that only comes back to its first stretch is left for Close loop, which trims that" {
  set_time_limit(240s)
  tab = open_first_puzzle()
  hold_through(tab, [(-12, -26)] + diamond)
  tab.pointer_up()
  expect status(tab) == words.come_back
  tab.click("Close loop")
  expect outcome(tab) == (words.flawless, "0")
}

test "a short press of Space is a tap, which has to land in the glow" {
  tab = open_first_puzzle()
  tap_and_stay_open(tab, [(-8, 0), (0, 0), (20, 10), (0, 30), (-20, 20)])
  tab.focus(slide())
  tab.press("space")
  expect status(tab) == words.come_back
  tab.press("left")
  tab.press("space")
  expect tab.is_disabled("Close loop")
}

// One of the diamond's taps slips this far to the right.
fn tap_out_diamond(tab: BrowserTab, slipping: Size, slip: F64) {
  for i, spot in by_hand(diamond) {
    draw(tab, in_small_steps([
      spot,
      spot + at(if i == slipping { 100.0 * slip } else { 0.0 }, 0.0),
    ]))
  }
}

test "a tap that slips by less than 3 makes the same loop as one that doesn't" {
  (slipping, slip) = each((2, 1.7), (2, 2.8), (0, -1.7))
  tab = open_first_puzzle()
  tap_out_diamond(tab, slipping, 0.0)
  steady = saved_loop(tab)
  tab.click("Clear")
  tap_out_diamond(tab, slipping, slip)
  expect outcome(tab) == (words.flawless, "0") and saved_loop(tab) == steady
}

test "a press that gets further is a drag, even among taps" {
  tab = open_first_puzzle()
  tap_out_diamond(tab, 2, 6.0)
  expect outcome(tab) == (words.one_crossing_too_many, "1")
}

test "a tap that slips into the glow closes the line" {
  tab = open_first_puzzle()
  tap_and_stay_open(tab, diamond[..4])
  hold_through(tab, [(-6, -20), (-4, -20)])
  expect status(tab) == words.let_go
  tab.pointer_up()
  expect outcome(tab) == (words.flawless, "0")
}

// The loops that the taps make with a last tap on the dot, and then with one at `last`.
fn closed_both_ways(taps: [Vector], last: Vector) -> List<Frozen<Crystal>> {
  tab = open_first_puzzle()
  var loops = List<Frozen<Crystal>>()
  for closing in [taps[0], last] {
    for tap in taps { draw(tab, [tap]) }
    expect status(tab) == words.come_back
    draw(tab, [closing])
    expect status(tab) == words.flawless
    loops.push(saved_loop(tab))
    tab.click("Clear")
  }

  loops
}

test "a closing tap at the edge of the glow keeps the tap before it" {
  set_time_limit(120s)
  taps = by_hand([
    (5, -5), (15, -15), (30, -15), (38, 0), (30, 20), (10, 32), (-8, 30), (-12, 14), (-4, -4),
  ])
  loops = closed_both_ways(taps, by_hand([each((2, -8), (9, -5), (5, -9), (8, -2))])[0])
  expect loops[1] == loops[0]
}

test "a tap in the glow closes the line, even if it's just beside a tap that missed" {
  loops = closed_both_ways(by_hand(diamond[..4]) + [at(-550.0, -2000.0)], at(-430.0, -2000.0))
  expect loops[1] == loops[0]
}

test "a line warns that it's running out, then takes no more taps, and can still be closed" {
  set_time_limit(120s)
  tab = open_first_puzzle()
  zigzag = List.filled_by(15, i => (if i % 2 == 0 { -40 } else { 40 }, 2 * i - 14))
  tap(tab, zigzag[..13])
  expect status(tab) == words.come_back
  tap(tab, zigzag[13..14])
  expect status(tab) == words.running_out
  tap(tab, zigzag[14..])
  expect saved_open_line(tab).knots == by_hand(zigzag[..14])
  tab.click("Close loop")
  expect saved_line(tab) is :closed(_)
}

test "a very short line stays open when it's back at its dot, and Close loop closes it" {
  set_time_limit(120s)
  tab = open_first_puzzle()
  draw(tab, in_small_steps([
    at(0.0, -300.0), at(210.0, -210.0), at(300.0, 0.0), at(210.0, 210.0), at(0.0, 300.0),
    at(-210.0, 210.0), at(-300.0, 0.0), at(-210.0, -210.0), at(0.0, -300.0),
  ]))
  expect status(tab) == words.come_back
  tab.click("Close loop")
  expect status(tab) == words.flawless
}

test "Close loop trims a curl from outside the glow, as the tally showed, and Undo brings it back" {
  set_time_limit(480s)
  tab = open_first_puzzle()
  tab.click("4. Inner Fire, unsolved")
  drag(tab, around_inner_fire)
  drawn = saved_line(tab, puzzle: "Inner Fire")
  expect drawn is :open(_) and tally(tab) == ["1 layer", "3 of 4", "0 limit 1"]
  tab.click("Close loop")
  expect saved_loop(tab, puzzle: "Inner Fire")
    .spots()
    .all(spot => spot.x.abs() > 1000.0 or spot.y.abs() > 1200.0)
  expect tally(tab) == ["1 layer", "3 of 4", "0 limit 1"]
  tab.click("Undo")
  expect saved_line(tab, puzzle: "Inner Fire") == drawn
}
