import test_tabs { BrowserTab, css, open_blank_tab, open_tab }
import ../helpers/drafts { saved_loop }
import ../helpers/eyes { status, tally }
import ../helpers/hands { draw, hold_along, open_first_puzzle, tap }
import ../helpers/paths { circle }
import ../helpers/rulers { sides }
import ../helpers/words
import ../puzzles/levels { flawless_answer }
import ../shapes/plane { at }

with test_tabs

test "a solved puzzle's jewel goes in the case, and is still there after a reload" {
  set_time_limit(120s)
  tab = open_first_puzzle()
  expect tab.count(css(".case canvas")) == 0
  draw(tab, circle(0.0, 0.0, 3000.0))
  tab.click("5. Trefoil, unsolved")
  draw(tab, levels[4].answer[..].chunks(4).map(knots => knots[0]) + [levels[4].answer[0]])
  expect status(tab) == words.solved
  tab.reload()
  expect tab.texts(css("h2")) == ["Trefoil"] and tally(tab) == ["3 layers", "7 of 7", "3 limit 3"]
  expect tab.is_visible("1. First Light, flawless") and tab.is_visible("5. Trefoil, solved")
  expect tab.count(css(".case canvas")) == 2

  // Three layers are ruby red between crossed filters.
  color = tab.color_at(css(".flawless canvas"), 27.0, 27.0)
  expect color.r > 200 and color.g < 110 and color.b < 150
}

test "an unfinished line waits while another puzzle is visited" {
  tab = open_first_puzzle()
  draw(tab, circle(0.0, 0.0, 2000.0)[..10])
  tab.click("3. Twins, unsolved")
  expect tab.is_disabled("Clear") and tab.is_disabled("Undo")
  tab.click("1. First Light, unsolved")
  tab.click("Close loop")
  expect tab.is_visible("1. First Light, flawless")
}

test "clearing the slide keeps the jewel, and My best brings it back" {
  tab = open_first_puzzle()
  expect not tab.is_visible("My best")
  draw(tab, circle(0.0, 0.0, 2000.0))
  tab.click("Clear")
  tab.reload()
  expect tab.is_visible("1. First Light, flawless") and not tab.is_visible("Next")
  tab.click("My best")
  expect tab.is_visible("Next")
}

test "two tabs each keep their own slide, and both their jewels are saved" {
  set_time_limit(120s)
  (first, second) = (open_first_puzzle(), open_first_puzzle())
  second.click("2. Backspin, unsolved")
  draw(second, levels[1].answer + [levels[1].answer[0]])
  draw(first, circle(0.0, 0.0, 2000.0))
  expect first.texts(css("h2")) == ["First Light"] and second.texts(css("h2")) == ["Backspin"]
  expect first.count(css(".flawless")) == 2 and second.count(css(".flawless")) == 2
}

test "the game can be played when what was saved is nonsense" {
  tab = open_blank_tab()
  tab.store(:local, "place", `{"level": 99}`)
  tab.store(:local, "drafts", `{"lines": {"First Light": {"is_closed": true, "spots": [[1, 1]]}}}`)
  tab.store(:local, "jewels", "[")
  tab.visit("/")
  tab.click("Play the first puzzle")
  draw(tab, circle(0.0, 0.0, 2000.0))
  expect tab.is_visible("1. First Light, flawless")
}

test "an open line and a wrong loop put nothing in the case" {
  tab = open_first_puzzle()
  draw(tab, circle(0.0, 0.0, 2000.0)[..10])
  expect tally(tab) == ["2 layers", "1 of 1", "0 limit 0"] and not tab.is_visible("Next")
  tab.reload()
  expect not tab.is_visible("Next")
  tab.click("Clear")
  draw(tab, circle(0.0, 0.0, 2000.0).reversed())
  expect tab.stored(:local, "jewels") is none and tab.is_visible("1. First Light, unsolved")
}

fn solve_trefoil(tab: BrowserTab) {
  draw(tab, levels[4].answer[..].chunks(4).map(knots => knots[0]) + [levels[4].answer[0]])
  expect status(tab).starts_with("Solved!")
}

fn solve_trefoil_flawlessly(tab: BrowserTab) {
  knots = flawless_answer(levels[4])
  draw(tab, knots + [knots[0]])
  expect status(tab).starts_with("Flawless!")
}

test "a better jewel replaces a worse one, and nothing that's done afterward spoils it" {
  set_time_limit(120s)
  tab = open_first_puzzle()
  tab.click("5. Trefoil, unsolved")
  solve_trefoil(tab)
  tab.click("Clear")
  solve_trefoil_flawlessly(tab)
  best = tab.stored(:local, "jewels")
  for button in ["Undo", "Undo", "Clear", "My best", "Undo"] {
    tab.click(button)
    expect tab.stored(:local, "jewels") == best
  }

  solve_trefoil(tab)
  for button in ["Next", "Endless puzzles", "Skip", "Free drawing"] { tab.click(button) }
  tab.reload()
  expect tab.stored(:local, "jewels") == best and tab.is_visible("5. Trefoil, flawless")
}

test "a tab that hasn't heard of a better jewel doesn't save its own over it" {
  set_time_limit(120s)
  elsewhere = open_first_puzzle(browser: "elsewhere")
  elsewhere.click("5. Trefoil, unsolved")
  solve_trefoil_flawlessly(elsewhere)
  best = elsewhere.stored(:local, "jewels")
  tab = open_first_puzzle()
  tab.click("5. Trefoil, unsolved")
  tab.store(:local, "jewels", best, is_heard: false)
  solve_trefoil(tab)
  expect tab.stored(:local, "jewels") == best
}

test "a full storage loses no jewel that was saved" {
  tab = open_first_puzzle()
  draw(tab, circle(0.0, 0.0, 2000.0))
  tab.click("Next")
  tab.set_storage_full(true)
  draw(tab, levels[1].answer + [levels[1].answer[0]])
  expect status(tab).starts_with("Flawless!")
  tab.reload()
  expect tab.is_visible("1. First Light, flawless")
}

test "a win is kept if Next is chosen while the line is still being dragged" {
  tab = open_first_puzzle()
  draw(tab, circle(1300.0, 0.0, 1500.0))
  hold_along(tab, [at(-200.0, 0.0), at(-1400.0, 0.0)])
  tab.press_in("Next", "enter")
  tab.pointer_up()
  expect tab.is_visible("1. First Light, flawless")
}

// The last of these is what happens if two tabs win within a few milliseconds.
type Win = let_go | still_dragging | overwritten

test "a puzzle that's left while the page calls it solved has its jewel in the case" {
  set_time_limit(240s)
  tab = open_first_puzzle()
  draw(tab, circle(1300.0, 0.0, 1500.0))
  hold_along(tab, [at(-200.0, 0.0), at(-1400.0, 0.0)])
  win = each(Win.all)
  if win != :still_dragging { tab.pointer_up() }
  if win == :overwritten { tab.store(:local, "jewels", `{"lines": {}}`) }
  expect status(tab).starts_with("Flawless!")
  tab.press_in(each("Next", "3. Twins, unsolved", "Endless puzzles", "Free drawing"), "enter")
  expect tab.is_visible("1. First Light, flawless")
}

test "of two solutions that tie, My best brings back the later" {
  tab = open_first_puzzle()
  for size in [20, 30] {
    tap(tab, [(0, -size), (size, 0), (0, size), (-size, 0), (0, -size)])
    expect status(tab) == words.flawless
    tab.click("Clear")
  }

  tab.click("My best")
  (_, right) = sides(saved_loop(tab).spots())
  expect right.is_near(3000.0, 10.0)
}
