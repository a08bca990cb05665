import test_tabs { css, open_tab, role, wait }
import ../helpers/eyes { brightness, color_at, samples, status, tally }
import ../helpers/hands { draw, open_first_puzzle, tap }
import ../helpers/paths { circle }
import ../helpers/words

with test_tabs

test "a newcomer sees a jewel light up, and doesn't see the welcome again after starting" {
  tab = open_tab("/")
  tab.set_frame_rate(5)
  wait(3s)
  middle = color_at(tab, 0.0, 0.0)
  expect tab.value("Filter") == "90" and brightness(middle) > 180
  tab.click("Play the first puzzle")
  tab.reload()
  expect tab.texts(css("h2")) == ["First Light"] and tab.is_disabled("Clear")
}

test "README.md's example wins First Light" {
  tab = open_tab("/")
  tab.set_reduced_motion(true)
  tab.click("Play the first puzzle")
  expect tally(tab)[0] == "2 layers" and samples(tab) == ["At 0, 0: wants 3, and has 2"]
  tap(tab, [(0, -25), (25, 0), (0, 25), (-25, 0), (0, -25)])
  expect status(tab) == words.flawless
}

test "the help opens by its button or its key, and keeps the keys from the slide" {
  tab = open_first_puzzle()
  draw(tab, circle(0.0, 0.0, 2000.0))
  tab.click("How to play")
  tab.press("x")
  tab.click("Got it")
  expect not tab.is_visible(role(:dialog)) and tab.is_visible("Next")
  tab.press("?")
  expect tab.is_visible(role(:dialog))
}

test "each shortcut does what the help says" {
  tab = open_first_puzzle()
  tab.press("]")
  tab.press("]")
  tab.press("[")
  expect tab.value("Filter") == "10"
  draw(tab, circle(0.0, 0.0, 2000.0)[..10])
  tab.press("c")
  expect tab.is_visible("Next")
  tab.press("x")
  expect tab.is_disabled("Clear")
  tab.press("ctrl+z")
  expect tab.is_visible("Next")
  tab.press("ctrl+shift+z")
  expect tab.is_disabled("Clear")
}

test "on a phone, the help opens at its top" {
  tab = open_first_puzzle()
  tab.resize(390, 600)
  tab.click("How to play")
  expect tab.bounding_box(css(".help h2")).y > 0.0
}
