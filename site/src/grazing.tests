// Forgiving a graze, as the page shows it. Titles and places are in hundreds.
import test_tabs { BrowserTab, css, open_tab }
import ./helpers/drafts { plant_line, saved_line, saved_loop }
import ./helpers/eyes { color_at, read_figures, samples, status, tally }
import ./helpers/hands { drag, draw, hold_along, open_first_puzzle }
import ./helpers/paths { box, in_small_steps, to_and_fro }
import ./helpers/rulers { least_gap, left_side, passes }
import ./helpers/sketches { open_through }
import ./helpers/words
import ./puzzles/figures { by_hand }
import ./puzzles/levels { levels }
import ./rules/geometry { Point }
import ./shapes/crystal { Crystal }
import ./shapes/curve
import ./shapes/plane { Vector, at, polar }
import ./sketch { Line }

with test_tabs

const middle = Point { x: 0, y: 0 }

// Whether the line passes between 2.7 and 3.5 from the sample, this many times.
fn is_eased(crystal: Crystal, sample: Point, times: Int = 1) -> Bool {
  passes(crystal, sample).map(gap => 270.0 <= gap <= 350.0) == List.filled(times, true)
}

fn beside_the_middle(crystal: Crystal) -> List<Vector> {
  crystal.spots().filter(spot => spot.length() < 1000.0)
}

fn shows_wire(tab: BrowserTab, x: F64, y: F64) -> Bool {
  color = color_at(tab, 100.0 * x, 100.0 * y)
  color.r > 200 and color.g > 170
}

test "the box at -2 is eased to the left and wins, in one step, and is saved as it's eased" {
  set_time_limit(480s)
  tab = open_first_puzzle()
  draw(tab, in_small_steps(box(-200.0)))
  expect status(tab) == words.flawless and samples(tab) == ["At 0, 0: wants 3, and has 3"]
  closed = saved_loop(tab)
  expect is_eased(closed, middle) and beside_the_middle(closed).all(spot => spot.x < 0.0)
  expect [-1200, 1200].all(y => least_gap(closed, Point { x: -200, y }) < 5.0)
  tab.click("Undo")
  expect tab.is_disabled("Clear") and tab.is_disabled("Undo")
  tab.click("Redo")
  tab.reload()
  expect status(tab) == words.flawless and saved_loop(tab) == closed
  expect tab.is_visible("1. First Light, flawless")
  expect saved_line(tab, slot: "jewels") == :closed(closed)
}

test "the box at 2 is eased to the right, though that doesn't win" {
  set_time_limit(480s)
  tab = open_first_puzzle()
  draw(tab, in_small_steps(box(200.0)))
  expect samples(tab) == ["At 0, 0: wants 3, and has 2"]
  expect status(tab).starts_with("1 sample has the wrong thickness.")
  expect is_eased(saved_loop(tab), middle)
  expect beside_the_middle(saved_loop(tab)).all(spot => spot.x > 0.0)

  // Unbent, the line would be at 2 here.
  expect shows_wire(tab, 2.4, 2.3) and shows_wire(tab, 2.0, 12.0) and not shows_wire(tab, 2.7, 12.0)
}

test "the boxes at -1 and -3 aren't moved" {
  set_time_limit(480s)
  (x, remark) = each((-100.0, words.over_a_sample), (-300.0, words.flawless))
  tab = open_first_puzzle()
  draw(tab, in_small_steps(box(x)))
  expect status(tab) == remark
  expect beside_the_middle(saved_loop(tab)).all(spot => spot.x == x)
}

test "an open line shows what easing would give, but only wins by Close loop" {
  set_time_limit(480s)
  tab = open_first_puzzle()
  draw(tab, in_small_steps(box(-200.0)[..5]))
  drawn = saved_line(tab)
  expect drawn is :open(open) and open.knots.all(knot => knot.x >= -200.0)
  expect samples(tab) == ["At 0, 0: wants 3, and has 3"] and tally(tab)[1] == "1 of 1"
  expect not tab.is_visible("Next") and tab.stored(:local, "jewels") is none
  tab.click("Close loop")
  expect status(tab) == words.flawless and tab.is_visible("Next")
  tab.click("Undo")
  expect saved_line(tab) == drawn
}

test "a sample's tag allows for easing in the middle of a stroke" {
  (x, tag) = each((2, "+1"), (1, "!"))
  tab = open_first_puzzle()
  hold_along(tab, by_hand([(20, -20), (20, 20), (x, 20), (x, 10), (x, 0), (x, -10), (x, -20)]))
  expect read_figures(tab, at(400.0, -330.0), 420.0, 220.0) == tag
}

test "the box at -2 is eased when it's drawn backward too, and Reverse then wins" {
  set_time_limit(480s)
  tab = open_first_puzzle()
  draw(tab, in_small_steps(box(-200.0).reversed()))
  expect samples(tab) == ["At 0, 0: wants 3, and has 1"]
    and status(tab).ends_with("Choose Reverse.")
  tab.click("Reverse")
  expect status(tab) == words.flawless
}

test "both sides of a waist are eased outward" {
  set_time_limit(480s)
  tab = open_first_puzzle()
  drag(tab, [
    (0, -30), (20, -30), (2, -12), (2, 12), (20, 30), (-20, 30), (-2, 12), (-2, -12), (-20, -30),
    (0, -30),
  ])
  expect status(tab) == words.flawless and tally(tab)[2] == "0 limit 0"
  expect is_eased(saved_loop(tab), middle, times: 2)
}

test "a line is eased off both of the twins" {
  set_time_limit(480s)
  tab = open_first_puzzle()
  tab.click("3. Twins, unsolved")
  drag(tab, [(-13, -10), (26, 20), (26, -20), (-26, 20), (-26, -20), (-13, -10)])
  expect samples(tab) == ["At -24, 0: wants 5, and has 5", "At 24, 0: wants 3, and has 3"]
  expect status(tab) == words.flawless and tally(tab)[2] == "1 limit 1"
  expect [-2400, 2400].all(x => is_eased(saved_loop(tab, puzzle: "Twins"), Point { x, y: 0 }))
}

test "a tug isn't eased, by letting go, by Close loop's key, by Reverse or by a reload" {
  set_time_limit(480s)
  tab = open_first_puzzle()
  draw(tab, in_small_steps(box(-600.0)))
  drag(tab, [(-6, 0), (-2, 0)])
  tugged = saved_loop(tab)
  expect status(tab) == words.over_a_sample and 150.0 < least_gap(tugged, middle) < 270.0
  for key in ["c", "r", "r"] {
    tab.press(key)
    expect status(tab) == words.over_a_sample
  }

  tab.reload()
  expect status(tab) == words.over_a_sample and saved_loop(tab) == tugged
}

test "tugs on the far side of a loop don't bring back a graze" {
  set_time_limit(480s)
  tab = open_first_puzzle()
  draw(tab, in_small_steps(box(-160.0)))
  at_first = left_side(saved_loop(tab).spots())
  for tug in 1..=30 {
    draw(tab, to_and_fro([(20, 0), (23, 0)], tug))
    expect status(tab) == words.flawless
  }

  expect left_side(saved_loop(tab).spots()) == at_first
}

test "a line that was tapped out in another tab is eased as it closes in this one" {
  tab = open_first_puzzle()
  other = open_tab("/")
  for tap in by_hand([(20, 0), (-2, 20), (-2, 10), (-2, 0), (-2, -10), (-2, -20)]) {
    draw(other, [tap])
  }

  expect samples(tab) == ["At 0, 0: wants 3, and has 3"]
  draw(tab, by_hand([(20, 0)]))
  expect status(tab) == words.flawless
    and status(other) == words.flawless
    and is_eased(saved_loop(tab), middle)
}

// Three of its laps pass 2 from the three rings of samples in Four Pearls.
fn longest_line() -> Line {
  open_through([4850.0, 4500.0, 3900.0, 3500.0, 2850.0, 2400.0, 1100.0].flat_map(radius => {
    List.filled_by(35, i => polar(radius, 25.0 + 10.0 * F64(i)))
  }))
}

test "the longest line is eased off twelve samples at once" {
  set_time_limit(120s)
  tab = open_first_puzzle()
  plant_line(tab, longest_line(), puzzle: "Four Pearls")
  tab.click("9. Four Pearls, unsolved")
  shown = (samples(tab), tally(tab))
  tab.click("Close loop")
  closed = saved_loop(tab, puzzle: "Four Pearls")
  expect curve.length(closed.spots()) > 145_000.0 and (samples(tab), tally(tab)) == shown
  expect levels[8].puzzle.samples[1..].all(sample => is_eased(closed, sample.at))
}

// This is one of README.md's limits. Two strands cross beside the sample, and a bend that keeps
// their crossing exists, but isn't among those that are tried.
test "a rare graze is left, and the page says to drag it clear" {
  set_time_limit(480s)
  tab = open_first_puzzle()
  tab.click("6. Ribbon, unsolved")
  drag(tab, [
    (-1, -16), (-7, 30), (13, 36), (-14, 1), (-15, -4), (-33, 17), (-17, -12), (-23, 30), (-1, -16),
  ])
  expect status(tab) == words.over_a_sample and tally(tab)[2] == "3 limit 3"
  expect 150.0 < least_gap(saved_loop(tab, puzzle: "Ribbon"), Point { x: -1100, y: 0 }) < 270.0
}

test "How to play says that a slight graze is forgiven" {
  tab = open_first_puzzle()
  tab.click("How to play")
  expect tab.has_text(css(".help"), "a slight graze is forgiven")
}
