import test_tabs { css, open_tab, wait }
import ./hands { circle, color_at, draw, hold_along, open_first_puzzle }
import ./shapes/plane { at, polar }

with test_tabs

test "the slider turns the filter, which changes the crystal's color" {
  tab = open_first_puzzle()
  draw(tab, circle(0.0, 0.0, 2500.0))
  tab.type("Filter", "90")
  before = color_at(tab, 0.0, 900.0)
  tab.type("Filter", "130")
  expect tab.texts(css(".degrees")) == ["130°"]
  expect color_at(tab, 0.0, 900.0) != before
}

test "dragging the ring turns the filter, and draws nothing even if it strays onto the slide" {
  tab = open_first_puzzle()
  draw(tab, [polar(5300.0, 160.0), polar(3000.0, 175.0), polar(5300.0, 200.0)])
  expect tab.texts(css(".degrees")) == ["40°"]
  expect tab.is_disabled("Clear")
  draw(tab, [polar(5300.0, 90.0), polar(5300.0, 40.0)])
  expect tab.texts(css(".degrees")) == ["170°"]
}

test "a line that strays onto the ring doesn't turn it" {
  tab = open_first_puzzle()
  draw(tab, [at(0.0, 0.0), polar(5300.0, 10.0), polar(5300.0, 60.0)])
  expect tab.texts(css(".degrees")) == ["0°"] and tab.is_enabled("Clear")
}

test "Spin keeps the filter turning until it's turned by hand" {
  tab = open_first_puzzle()
  tab.click("Spin")
  wait(1s)
  expect 16 <= (tab.value("Filter").to_int() else 0) <= 19
  tab.type("Filter", "60")
  wait(1s)
  expect tab.value("Filter") == "60" and tab.attribute("Spin", "aria-pressed") == "false"
}
