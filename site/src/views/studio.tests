import test_tabs { BrowserTab, TestColor, css, open_tab }
import ../helpers/drafts { saved_loop }
import ../helpers/eyes { color_at, status }
import ../helpers/hands { drag, draw }
import ../helpers/paths { circle, in_small_steps, to_and_fro }
import ../helpers/rulers { lopsidedness, sides }
import ../helpers/words
import ../puzzles/figures { by_hand }
import ../shapes/plane { polar }

with test_tabs

test "in five folds, one stroke makes a star of five points, which is there after a reload" {
  tab = open_tab("/")
  tab.click("Free drawing")
  draw(tab, [polar(1500.0, -40.0), polar(4000.0, 0.0), polar(1500.0, 40.0)])
  expect status(tab).starts_with("6 regions and 5 crossings.")
  tab.reload()
  expect status(tab).starts_with("6 regions and 5 crossings.")
}

test "a star still tugs in all its folds after many tugs, a Reverse and a reload" {
  set_time_limit(240s)
  tab = open_tab("/")
  tab.set_reduced_motion(true)
  tab.click("Free drawing")
  draw(tab, in_small_steps(by_hand([(0, -15), (15, -40)])))
  for tug in 1..=24 {
    before = saved_loop(tab, puzzle: "The Studio")
    draw(tab, to_and_fro([(15, -39), (15, -29)], tug))
    after = saved_loop(tab, puzzle: "The Studio")
    expect after != before and lopsidedness(after.spots(), 5) <= 50.0
    if tug == 10 { tab.click("Reverse") }
    if tug == 17 { tab.reload() }
  }
}

test "with one fold a loop is drawn as in a puzzle, and wins nothing" {
  tab = open_tab("/")
  tab.click("Free drawing")
  tab.click("1 fold")
  draw(tab, circle(1000.0, 0.0, 2000.0))
  expect status(tab).starts_with("1 region and 0 crossings.")
  expect not tab.is_visible("Next") and tab.count(css(".case canvas")) == 0
}

test "the studio's folds don't carry over to a puzzle" {
  tab = open_tab("/")
  tab.click("Free drawing")
  tab.click("1. First Light, unsolved")
  draw(tab, circle(0.0, 0.0, 2000.0)[..4])
  expect status(tab) == words.come_back
}

test "a long line in one fold can still be closed after a reload" {
  tab = open_tab("/")
  tab.click("Free drawing")
  tab.click("1 fold")
  draw(tab, List.filled_by(24, i => polar(4500.0 - 100.0 * F64(i), 30.0 * F64(i))))
  tab.reload()
  expect tab.is_enabled("Close loop")
}

// What the studio says and shows, apart from what there is to undo.
fn appearance(tab: BrowserTab) -> (List<Text>, List<TestColor>) {
  spots = List.filled_by(24, i => polar(1000.0 + 100.0 * F64(i), 47.0 * F64(i)))
  (
    tab.texts(css(".outcome, .folds [aria-pressed=true]")),
    spots.map(spot => color_at(tab, spot.x, spot.y)),
  )
}

test "the studio is as it was left, however it's come back to" {
  set_time_limit(120s)
  (tab, other) = (open_tab("/"), open_tab("/"))
  for it in [tab, other] {
    it.set_reduced_motion(true)
    it.click("Free drawing")
    it.type("Filter", "90")
  }

  tab.click(each("1 fold", "3 folds"))

  // Knots are saved as whole numbers, and these are whole already, so no facet's shade will differ.
  draw(tab, by_hand([(-9, -12), (0, -39), (24, -9)]))
  if each(true, false) { tab.click("8 folds") }
  left = appearance(tab)
  tab.click("1. First Light, unsolved")
  tab.click("Free drawing")
  expect appearance(tab) == left
  tab.reload()
  expect appearance(tab) == left
  expect appearance(other) == left
}

test "a line that's too long to close in its folds says so, until there are fewer" {
  tab = open_tab("/")
  tab.click("Free drawing")
  tab.click("1 fold")
  draw(tab, circle(0.0, 0.0, 4500.0)[..11])
  tab.click("8 folds")
  expect tab.is_disabled("Close loop")
  expect status(tab) == "This line is too long or too tangled to close. Undo, or clear the slide."
  tab.click("2 folds")
  expect tab.is_enabled("Close loop") and status(tab) == words.add_or_close
}

test "a lopsided picture tugs in one place alone, whatever the folds" {
  set_time_limit(480s)
  tab = open_tab("/")
  tab.set_reduced_motion(true)
  tab.click("Free drawing")
  tab.click("1 fold")
  drag(tab, [(10, -20), (30, -20), (30, 20), (-10, 20), (-10, -20), (10, -20)])
  before = saved_loop(tab, puzzle: "The Studio").spots()
  tab.click("5 folds")
  drag(tab, [(30, 0), (40, 0)])
  after = saved_loop(tab, puzzle: "The Studio").spots()
  (left, right) = sides(after)
  expect left.is_near(-1000.0, 20.0) and right.is_near(4000.0, 20.0)
  expect before.all(spot => spot.x > 0.0 or after.has(spot))
  expect status(tab).starts_with("1 region and 0 crossings.")
}
