import test_tabs { BrowserTab, css }
import ./helpers/eyes { status }
import ./helpers/hands { hold_along, open_first_puzzle, pixel_of, slide }
import ./helpers/paths { circle }
import ./helpers/words

with test_tabs

fn step(tab: BrowserTab, key: Str, times: Int) {
  for _ in 0..times { tab.press(key) }
}

test "a puzzle can be solved with the keyboard alone" {
  tab = open_first_puzzle()
  tab.focus(slide())
  step(tab, "up", 3)
  expect tab.texts(css(".pen")) == ["Pen at 0, -12"]
  for (first, second) in [("right", "down"), ("down", "left"), ("left", "up"), ("up", "right")] {
    tab.press("space")
    step(tab, first, 3)
    step(tab, second, 3)
  }

  expect not tab.is_visible("Next")
  tab.press("space")
  expect tab.is_visible("Next")
}

test "holding Space draws, and the stroke is dropped if the focus leaves" {
  tab = open_first_puzzle()
  tab.focus(slide())
  tab.key_down("space")
  step(tab, "right", 3)
  step(tab, "down", 3)
  expect tab.is_enabled("Close loop")
  tab.focus("Filter")
  tab.key_up("space")
  expect tab.is_disabled("Clear")
}

test "a second finger neither draws nor turns the filter" {
  tab = open_first_puzzle()
  spots = [at(0.0, -2000.0), at(2000.0, 1500.0), at(-2000.0, 1500.0)].map(it => pixel_of(tab, it))
  (ring_top, ring_side) = (pixel_of(tab, at(0.0, -5300.0)), pixel_of(tab, at(5300.0, 0.0)))
  tab.finger_down(slide(), spots[0].x, spots[0].y)
  tab.finger_down(slide(), ring_top.x, ring_top.y, finger: 2)
  tab.finger_move(slide(), ring_side.x, ring_side.y, finger: 2)
  tab.finger_up(finger: 2)
  expect tab.value("Filter") == "0" and tab.is_disabled("Close loop")
  for spot in [spots[1], spots[2], spots[0]] { tab.finger_move(slide(), spot.x, spot.y) }
  tab.finger_up()
  expect tab.is_visible("Next")
}

test "Undo in the middle of a stroke drops the stroke" {
  tab = open_first_puzzle()
  hold_along(tab, circle(0.0, 0.0, 2000.0))
  expect status(tab) == words.let_go
  tab.press("ctrl+z")
  tab.pointer_up()
  expect tab.is_disabled("Clear") and not tab.is_visible("Next")
}
