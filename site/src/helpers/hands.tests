// Draws on the page. A place is in hundreds, and a spot is in the code's units.
import test_tabs { BrowserTab, css, open_tab }
import ../puzzles/figures { by_hand }
import ../shapes/plane { Vector }
import ./paths { in_small_steps }

pub fn open_first_puzzle(browser: Str = "tab") -> BrowserTab {
  tab = open_tab("/", browser: browser)
  tab.set_reduced_motion(true)
  tab.click("1. First Light, unsolved")
  tab
}

pub fn slide() -> Text { css("#slide") }

// The pixel of the canvas that shows this spot. The canvas is 11,400 of the slide's units wide.
pub fn pixel_of(tab: BrowserTab, spot: Vector) -> Vector {
  (spot + plane.at(5700.0, 5700.0)) * (tab.bounding_box(slide()).width / 11_400.0)
}

// Presses at the first spot and moves through the rest, without letting go.
pub fn hold_along(tab: BrowserTab, spots: [Vector]) {
  move_along(tab, spots[..1])
  tab.pointer_down()
  move_along(tab, spots[1..])
}

pub fn move_along(tab: BrowserTab, spots: [Vector]) {
  scale = tab.bounding_box(slide()).width / 11_400.0
  for spot in spots {
    tab.point_at(slide(), (spot.x + 5700.0) * scale, (spot.y + 5700.0) * scale)
  }
}

pub fn draw(tab: BrowserTab, spots: [Vector]) {
  hold_along(tab, spots)
  tab.pointer_up()
}

pub fn hold_through(tab: BrowserTab, places: [(Int, Int)]) {
  hold_along(tab, in_small_steps(by_hand(places)))
}

pub fn drag(tab: BrowserTab, places: [(Int, Int)]) { draw(tab, in_small_steps(by_hand(places))) }

pub fn tap(tab: BrowserTab, places: [(Int, Int)]) {
  for spot in by_hand(places) { draw(tab, [spot]) }
}
