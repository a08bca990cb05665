// What the tests share: drawing on the slide, and looking at it.
import json
import test_tabs { BrowserTab, TestColor, css, open_tab }
import ./notebook { Notebook }
import ./shapes/crystal { Crystal }
import ./shapes/plane { Vector, polar }
import ./sketch { Line, Sketch }

pub fn open_first_puzzle(browser: Str = "tab") -> BrowserTab {
  tab = open_tab("/", browser: browser)
  tab.set_reduced_motion(true)
  tab.click("1. First Light, unsolved")
  tab
}

pub fn slide() -> Text { css("#slide") }

// The pixel of the canvas that shows this spot. The canvas is 11,400 of the slide's units wide.
pub fn pixel_of(tab: BrowserTab, spot: Vector) -> Vector {
  (spot + plane.at(5700.0, 5700.0)) * (tab.bounding_box(slide()).width / 11_400.0)
}

// Presses at the first spot and moves through the rest, without letting go.
pub fn hold_along(tab: BrowserTab, spots: [Vector]) {
  move_along(tab, spots[..1])
  tab.pointer_down()
  move_along(tab, spots[1..])
}

pub fn move_along(tab: BrowserTab, spots: [Vector]) {
  scale = tab.bounding_box(slide()).width / 11_400.0
  for spot in spots {
    tab.point_at(slide(), (spot.x + 5700.0) * scale, (spot.y + 5700.0) * scale)
  }
}

pub fn draw(tab: BrowserTab, spots: [Vector]) {
  hold_along(tab, spots)
  tab.pointer_up()
}

// The same gesture, with no page.
pub fn stroke(edit sketch: Sketch, spots: [Vector]) {
  sketch.press(spots[0])
  for spot in spots { sketch.move(spot) }
  sketch.release()
}

// A clockwise circle, which ends where it began.
pub fn circle(x: F64, y: F64, radius: F64) -> List<Vector> {
  List.filled_by(13, i => plane.at(x, y) + polar(radius, 30.0 * F64(i)))
}

pub fn status(tab: BrowserTab) -> Text { tab.texts(css(".outcome p")).join("") }

// The base, the samples that are right, and the crossings.
pub fn tally(tab: BrowserTab) -> List<Text> { tab.texts(css(".tally dd")) }

pub fn samples(tab: BrowserTab) -> List<Text> { tab.texts(css("[aria-label=Samples] li")) }

pub fn saved_line(tab: BrowserTab, puzzle: Str) -> Line {
  drafts = json.try_decode<Notebook>(tab.stored(:local, "drafts") else "")
  drafts?.read(puzzle) else panic("no line was saved")
}

pub fn saved_loop(tab: BrowserTab, puzzle: Str) -> Frozen<Crystal> {
  if saved_line(tab, puzzle) is :closed(crystal) { crystal } else { panic("it's open") }
}

pub fn color_at(tab: BrowserTab, x: F64, y: F64) -> TestColor {
  pixel = pixel_of(tab, plane.at(x, y))
  tab.color_at(slide(), pixel.x, pixel.y)
}

// Straight from each place to the next, in the small steps of a real drag.
pub fn in_small_steps(places: [Vector]) -> List<Vector> {
  var spots: List<Vector> = places[..1]
  for i in 1..places.size {
    steps = (plane.distance(places[i - 1], places[i]) / 50.0).ceil().to_int_clamped()
    for step in 1..=steps {
      spots.push(places[i - 1].mix(places[i], F64(step) / F64(steps)))
    }
  }

  spots
}

// How near a path comes to a spot.
pub fn gap_from(path: [Vector], spot: Vector) -> F64 {
  steps = List.filled_by(path.size, i => plane.nearest_between(path[max(i - 1, 0)], path[i], spot))
  steps.map(it => plane.distance(it, spot)).min() else panic("a path has spots")
}
