// Snip, Back up and Reverse, as the page shows them. Places are given in hundreds.
import test_tabs { BrowserTab, css, open_tab }
import ./helpers/drafts { plant_line, saved_line, saved_loop, saved_open_line }
import ./helpers/eyes { color_at, is_striped, samples, status, tally }
import ./helpers/hands {
  drag, draw, hold_along, move_along, open_first_puzzle, pixel_of, slide, tap,
}
import ./helpers/paths { circle, diamond, in_small_steps, longest_spiral }
import ./helpers/rulers { looks_repeated }
import ./helpers/sketches { crystal_through, stroke }
import ./helpers/words
import ./puzzles/figures { by_hand }
import ./shapes/gems
import ./shapes/plane { Vector, distance, polar }
import ./sketch { Line, Sketch }

with test_tabs

fn is_near(spot: Vector?, x: Int, y: Int, reach: F64 = 100.0) -> Bool {
  spot is some(found) and distance(found, by_hand([(x, y)])[0]) <= reach
}

const backward_diamond: List<(Int, Int)> = diamond.reversed()

test "Reverse turns a backward loop into a win, whose jewel outlasts Undo" {
  set_time_limit(240s)
  tab = open_first_puzzle()
  drag(tab, backward_diamond)
  expect samples(tab) == ["At 0, 0: wants 3, and has 1"] and status(tab) == words.wrong_way
  expect tab.is_disabled("Back up")
  tab.click("Reverse")
  expect samples(tab) == ["At 0, 0: wants 3, and has 3"] and status(tab) == words.flawless
  expect tab.is_visible("1. First Light, flawless")
  tab.click("Undo")
  expect samples(tab) == ["At 0, 0: wants 3, and has 1"]
  expect tab.is_visible("1. First Light, flawless")
  tab.click("Redo")
  tab.reload()
  expect status(tab) == words.flawless
}

test "a loop that loses both ways gets no word of Reverse" {
  set_time_limit(240s)
  tab = open_first_puzzle()
  tab.click("4. Inner Fire, unsolved")
  drag(tab, backward_diamond)
  expect status(tab)
    == "4 samples have the wrong thickness. Drag the line to reshape it, or draw a new one."
}

test "Reverse is only for a closed loop that isn't being held, and twice over changes nothing" {
  tab = open_first_puzzle()
  expect tab.is_disabled("Reverse")
  draw(tab, by_hand(backward_diamond[..4]))
  open = saved_line(tab)
  tab.press("r")
  expect tab.is_disabled("Reverse") and saved_line(tab) == open
  tab.click("Close loop")
  closed = saved_line(tab)
  hold_along(tab, by_hand([(0, -20)]))
  expect tab.is_disabled("Reverse")
  tab.press("r")
  tab.pointer_up()
  expect saved_line(tab) == closed
  tab.press("r")
  expect status(tab) == words.flawless
  tab.press("r")
  expect saved_line(tab) == closed
}

// The studio's base is 2, and this rosette's petals lie up to three deep.
test "a reversed rosette is as far below the base as it was above, and tugs in all its folds" {
  set_time_limit(120s)
  tab = open_tab("/")
  tab.set_reduced_motion(true)
  tab.click("Free drawing")
  draw(tab, [polar(1000.0, 0.0), polar(3300.0, 40.0), polar(4000.0, 108.0), polar(3300.0, 176.0)])
  (before, summary) = (saved_loop(tab, puzzle: "The Studio"), status(tab))
  deepest = gems.cut(before.regions.first_where(it => it.turns == 3) else panic("none has 5")).heart
  expect not is_striped(tab, deepest)
  expect tab.is_disabled("Snip")
  tab.press("s")
  tab.click("Reverse")
  after = saved_loop(tab, puzzle: "The Studio")
  expect status(tab) == summary and is_striped(tab, deepest)
  layers = Set.of(before.regions.map(it => (2 + it.turns, 2 + after.line.turns_around(it.inside))))
  expect layers == Set.of([(3, 1), (4, 0), (5, -1)])
  draw(tab, [polar(4000.0, 108.0), polar(4700.0, 108.0)])
  for fold in 0..5 {
    tip = polar(4700.0, 108.0 + 72.0 * F64(fold))
    expect saved_loop(tab, puzzle: "The Studio").spots().any(spot => distance(spot, tip) < 150.0)
  }
}

test "Back up takes a long tapped stretch whole, and the line goes on from there" {
  tab = open_first_puzzle()
  tap(tab, [(0, -20), (20, 0), (0, 20), (40, 20)])
  tab.click("Back up")
  expect is_near(saved_open_line(tab).tip(), 0, 20, reach: 20.0)
  tap(tab, [(-20, 0), (0, -20)])
  expect status(tab) == words.flawless
}

test "Back up takes about 8 off a drag, and Undo puts it back" {
  set_time_limit(240s)
  tab = open_first_puzzle()
  drag(tab, [(0, -20), (20, 0), (0, 20), (-40, 20)])
  drawn = saved_line(tab)
  tab.click("Back up")
  expect is_near(saved_open_line(tab).tip(), -30, 20, reach: 200.0)
  tab.click("Undo")
  expect saved_line(tab) == drawn
}

test "Backspace leaves the slide blank if there's less than 8, and does nothing in a stroke" {
  tab = open_first_puzzle()
  expect tab.is_disabled("Back up")
  tap(tab, [(0, -20)])
  hold_along(tab, by_hand([(6, -20)]))
  expect tab.is_disabled("Back up")
  tab.press("backspace")
  tab.pointer_up()
  expect saved_open_line(tab).knots.size == 2
  tab.press("backspace")
  expect status(tab).starts_with("Drag on the slide") and tab.is_disabled("Back up")
}

test "backing up into the dot's glow doesn't close the line" {
  tab = open_first_puzzle()
  draw(tab, by_hand([(0, -20), (20, 0), (0, 20), (-20, 0), (0, -20), (25, -35)]))
  tab.click("Back up")
  expect is_near(saved_open_line(tab).tip(), 0, -20) and not tab.is_visible("Next")
}

const shield: List<(Int, Int)> = [
  (0, -25), (-35, -25), (-35, 20), (0, 35), (35, 20), (35, -25), (0, -25),
]

const fish: List<(Int, Int)> = [
  (0, 30), (-30, 10), (10, -30), (0, -40), (-10, -30), (30, 10), (0, 30),
]

// A long drag in small steps takes a browser most of a minute. So this makes it in a sketch, and
// gives the page the line as a saved one.
fn open_with(puzzle: Str, button: Str, places: [(Int, Int)]) -> BrowserTab {
  var sketch = Sketch()
  stroke(edit sketch, in_small_steps(by_hand(places)))
  tab = open_first_puzzle()
  plant_line(tab, sketch.line, puzzle: puzzle)
  tab.click(button)
  tab
}

fn draw_shield() -> BrowserTab {
  tab = open_first_puzzle()
  tab.click("2. Backspin, unsolved")
  drag(tab, shield)
  tab
}

fn open_shield() -> BrowserTab { open_with("Backspin", "2. Backspin, unsolved", shield) }
fn open_fish() -> BrowserTab { open_with("First Light", "1. First Light, unsolved", fish) }

fn snip(tab: BrowserTab, ends: [(Int, Int)]) {
  tab.click("Snip")
  expect status(tab) == words.pick_ends
  tap(tab, ends)
}

test "the shield is snipped and redrawn, and Undo goes back a step at a time" {
  set_time_limit(480s)
  tab = draw_shield()
  expect tally(tab)[1] == "3 of 4"
  drawn = saved_line(tab, puzzle: "Backspin")
  snip(tab, [(-10, -25), (10, -25)])
  snipped = saved_line(tab, puzzle: "Backspin")
  drag(tab, [(10, -25), (10, 0), (-10, 0), (-10, -25)])
  expect status(tab) == words.flawless and tally(tab)[2] == "0 limit 0"
  expect tab.is_visible("2. Backspin, flawless")
  tab.click("Undo")
  expect saved_line(tab, puzzle: "Backspin") == snipped and status(tab) == words.draw_on
  tab.click("Undo")
  expect saved_line(tab, puzzle: "Backspin") == drawn and tally(tab)[1] == "3 of 4"
}

test "a snip leaves a loose end where the gap begins, and a dot where it ends" {
  tab = open_shield()
  snip(tab, each([(-10, -25), (10, -25)], [(10, -25), (-10, -25)]))
  open = saved_open_line(tab, puzzle: "Backspin")
  expect is_near(open.tip(), 10, -25) and is_near(open.dot(), -10, -25)
  expect status(tab) == words.draw_on and tab.is_disabled("Snip") and tab.is_disabled("Reverse")
  expect tab.is_enabled("Back up")
}

test "a snipped line is the same after a reload, or in a second tab" {
  set_time_limit(120s)
  first = open_shield()
  drawn = saved_loop(first, puzzle: "Backspin").spots()
  is_reloaded = each(true, false)
  tab = if is_reloaded { first } else { open_tab("/") }
  snip(first, [(-10, -25), (10, -25)])
  if is_reloaded { tab.reload() }
  tap(tab, [(10, 0), (-10, 0)])
  expect status(tab) == words.draw_on
  tap(tab, [(-10, -25)])
  expect status(tab) == words.flawless
  kept = drawn.filter(spot => spot.y > -2000.0 or spot.x.abs() > 1020.0)
  expect saved_loop(tab, puzzle: "Backspin").spots().filter(spot => kept.has(spot)) == kept
}

test "snipping out a curl wins only once the line is closed" {
  tab = open_fish()
  expect status(tab) == words.one_crossing_too_many
  snip(tab, [(-10, -10), (10, -10)])
  expect samples(tab) == ["At 0, 0: wants 3, and has 3"] and tally(tab)[2] == "0 limit 0"
  expect not tab.is_visible("Next") and tab.stored(:local, "jewels") is none
  tab.click("Close loop")
  expect status(tab) == words.flawless and tab.is_visible("Next")
  expect tab.is_visible("1. First Light, flawless")
}

test "kept ends that cross aren't trimmed as tails" {
  tab = open_fish()
  snip(tab, [(8, -28), (-8, -28)])
  tab.click("Close loop")
  expect status(tab) == words.one_crossing_too_many
  crystal = saved_loop(tab)
  expect is_near(crystal.crossing_spots.first(), 0, -20)
  expect crystal.spots().all(spot => spot.y > -3400.0)
}

// A snip's mark, and the stretch that would go, are red.
fn is_red(tab: BrowserTab, x: F64, y: F64) -> Bool {
  color = color_at(tab, 100.0 * x, 100.0 * y)
  color.r > 230 and color.g < 140 and color.b < 140
}

test "misses and drags leave a snip waiting, the filter turns, and Escape calls it off" {
  set_time_limit(480s)
  tab = draw_shield()
  drawn = saved_line(tab, puzzle: "Backspin")
  snip(tab, [(0, 0)])
  drag(tab, [(0, 0), (15, 5)])
  expect saved_line(tab, puzzle: "Backspin") == drawn and status(tab) == words.pick_ends
  expect not is_red(tab, 10.0, -25.0)
  tap(tab, [(10, -25), (9, -25)])
  expect is_red(tab, 10.0, -25.0) and status(tab) == words.pick_ends
  draw(tab, [polar(5300.0, 0.0), polar(5300.0, 40.0)])
  expect tab.value("Filter") == "40" and is_red(tab, 10.0, -25.0)
  tab.press("escape")
  expect not is_red(tab, 10.0, -25.0) and status(tab).starts_with("1 sample has the wrong")
  expect saved_line(tab, puzzle: "Backspin") == drawn
  tab.click("Undo")
  expect tab.is_disabled("Clear") and tab.is_disabled("Undo")
}

test "the stretch that would go is shown while the mouse is near the line" {
  tab = open_shield()
  snip(tab, [(10, -25)])
  move_along(tab, by_hand([(-20, -22)]))
  expect is_red(tab, -15.0, -25.0)
    and not is_red(tab, -25.0, -25.0)
    and not is_red(tab, 15.0, -25.0)
  move_along(tab, by_hand([(35, 0)]))
  expect is_red(tab, 15.0, -25.0) and not is_red(tab, -15.0, -25.0)
  move_along(tab, by_hand([(30, 0)]))
  expect not is_red(tab, 15.0, -25.0)
  move_along(tab, by_hand([(35, 0)]))
  tab.hover("Undo")
  expect not is_red(tab, 15.0, -25.0) and is_red(tab, 10.0, -25.0)
}

test "a snip can be made with the keyboard alone, whose pen shows what would go" {
  tab = open_shield()
  tab.focus(slide())
  tab.press("s")
  for key in ["up", "up", "up", "up", "up", "up", "space", "left", "left", "left"] {
    tab.press(key)
  }

  expect is_red(tab, -6.0, -25.0) and not is_red(tab, 6.0, -25.0)
  tab.press("space")
  open = saved_open_line(tab, puzzle: "Backspin")
  expect is_near(open.tip(), 0, -25) and is_near(open.dot(), -12, -25)
}

test "a finger picks the two ends, and the loose end is marked" {
  tab = open_shield()
  tab.click("Snip")
  for spot in by_hand([(-10, -24), (10, -26)]) {
    expect color_at(tab, 1000.0, -2730.0).r < 100
    pixel = pixel_of(tab, spot)
    tab.finger_down(slide(), pixel.x, pixel.y)
    tab.finger_move(slide(), pixel.x + 3.0, pixel.y)
    tab.finger_up()
  }

  expect status(tab) == words.draw_on and color_at(tab, 1000.0, -2730.0).r > 180
}

test "Snip again, leaving the puzzle, or a change from either tab calls a snip off" {
  set_time_limit(120s)
  tab = open_shield()
  other = open_tab("/")
  for way in 0..4 {
    snip(tab, [(10, -25)])
    expect tab.attribute("Snip", "aria-pressed") == "true"
    match way {
      0 => tab.press("s")
      1 => for place in ["3. Twins, unsolved", "2. Backspin, unsolved"] { tab.click(place) }
      2 => tab.press("r")
      else => other.click("Reverse")
    }

    tap(tab, [(-10, -25)])
    expect status(tab).contains("the wrong thickness")
    expect tab.attribute("Snip", "aria-pressed") == "false"
  }
}

test "holding R or S down doesn't go back and forth" {
  tab = open_first_puzzle()
  draw(tab, by_hand(backward_diamond))
  for (key, remark) in [("r", words.flawless), ("s", words.pick_ends)] {
    tab.key_down(key)
    tab.key_repeat(key)
    tab.key_up(key)
    expect status(tab) == remark
  }
}

test "the longest loop can be reversed, snipped and closed" {
  set_time_limit(120s)
  knots = longest_spiral()
  tab = open_first_puzzle()
  plant_line(tab, :closed(crystal_through(knots)))
  tab.click("Reverse")
  tab.click("Snip")
  for knot in [knots[2], knots[4]] { draw(tab, [knot]) }
  expect status(tab) == words.running_out
  kept = saved_open_line(tab).kept
  tab.click("Close loop")
  expect kept.size > 1500 and saved_loop(tab).line.corners()[..kept.size] == kept
}

test "a snip doesn't hide that Reverse would win" {
  tab = open_first_puzzle()
  draw(tab, by_hand(backward_diamond))
  tab.click("Snip")
  expect status(tab) == "{words.pick_ends} {words.wrong_way}"
  tab.click("Reverse")
  expect status(tab) == words.flawless
}

test "the studio snips in one fold, and more folds call that off or repeat what was kept" {
  set_time_limit(120s)
  tab = open_tab("/")
  tab.click("Free drawing")
  tab.click("1 fold")
  draw(tab, circle(2500.0, 0.0, 1000.0))
  snip(tab, [(15, 0)])
  tab.click("3 folds")
  expect status(tab).starts_with("1 region") and tab.is_disabled("Snip")
  tab.click("1 fold")
  snip(tab, [(15, 0), (25, 10)])
  expect status(tab) == words.draw_on
  tab.click("3 folds")
  expect status(tab) == words.add_or_close
  tab.click("Close loop")
  expect looks_repeated(saved_loop(tab, puzzle: "The Studio").spots(), 3)
}

test "How to play lists the three tools' keys" {
  tab = open_first_puzzle()
  tab.click("How to play")
  listed = tab.texts(css(".help dt, .help dd")).join(" ")
  for line in ["out of the loop S", "the line's tip Backspace", "Reverse the loop R"] {
    expect listed.contains(line)
  }
}
