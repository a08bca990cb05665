import test_tabs { BrowserTab, css, open_blank_tab, open_tab, wait }
import ./helpers/eyes { color_at, status }
import ./helpers/hands { draw, open_first_puzzle, pixel_of, slide }
import ./helpers/paths { circle }
import ./helpers/words
import ./puzzles/levels { levels }
import ./puzzles/wild
import ./shapes/plane { at }

with test_tabs

test "a loop tints what it circles, and Undo, Redo and Clear do as they say" {
  tab = open_first_puzzle()
  bare = color_at(tab, 0.0, 900.0)
  expect tab.is_disabled("Undo") and tab.is_disabled("Clear")
  draw(tab, circle(0.0, 0.0, 2500.0).reversed())
  tinted = color_at(tab, 0.0, 900.0)
  expect tinted != bare
  tab.click("Undo")
  expect color_at(tab, 0.0, 900.0) == bare
  tab.click("Redo")
  expect color_at(tab, 0.0, 900.0) == tinted
  tab.click("Clear")
  expect color_at(tab, 0.0, 900.0) == bare
}

test "a line that's left open can be closed with a button" {
  tab = open_first_puzzle()
  expect tab.is_disabled("Close loop")
  draw(tab, circle(0.0, 0.0, 2500.0)[..9])
  tab.click("Close loop")
  expect tab.is_disabled("Close loop") and tab.is_enabled("Clear")
}

test "a touch that's interrupted leaves nothing behind, and the next one draws" {
  tab = open_first_puzzle()
  (from, to) = (pixel_of(tab, at(-2000.0, 0.0)), pixel_of(tab, at(2000.0, 1000.0)))
  tab.finger_down(slide(), from.x, from.y)
  tab.finger_move(slide(), to.x, to.y)
  expect tab.is_enabled("Clear")
  tab.cancel_touch()
  expect tab.is_disabled("Clear") and tab.is_disabled("Undo")
  draw(tab, circle(0.0, 0.0, 2500.0))
  expect tab.is_enabled("Undo")
}

test "the page fits a phone, and choosing a puzzle brings the slide back into view" {
  tab = open_first_puzzle()
  tab.resize(340, 600)
  for place in ["Free drawing", "12. Galaxy, unsolved"] {
    tab.click(place)
    expect not tab.overflows_horizontally(css("html"))
    expect tab.bounding_box(slide()).y >= 0.0
  }
}

test "the page survives being used at random" {
  set_time_limit(120s)
  tab = open_first_puzzle()
  tab.set_frame_rate(2)
  draw(tab, circle(0.0, 0.0, 2500.0))
  tab.run_random_steps(60)
}

test "the whole slide shows on a phone that's on its side" {
  tab = open_first_puzzle()
  tab.resize(740, 360)
  box = tab.bounding_box(slide())
  expect box.y >= 0.0 and box.y + box.height <= 360.0
}

test "in a window of any shape, the whole slide shows, and takes a fair share of it" {
  set_time_limit(120s)
  tab = open_first_puzzle()
  for width in [320, 480, 568, 640, 700, 832, 833, 1100, 1900] {
    for height in [300, 375, 480, 600, 700, 1200] {
      tab.resize(width, height)
      box = tab.bounding_box(slide())
      expect box.x >= 0.0 and box.x + box.width <= F64(width)
      expect box.y >= 0.0 and box.y + box.height <= F64(height)
      expect box.width >= 0.5 * F64(min(width, height))
      expect not tab.overflows_horizontally(css("html"))
    }
  }
}

const crossings = ".tally > div:last-child"

fn is_in_sight(tab: BrowserTab, target: Str, width: Int, height: Int) -> Bool {
  box = tab.bounding_box(target)
  0.0 <= box.x < box.x + box.width <= F64(width)
    and 0.0 <= box.y < box.y + box.height <= F64(height)
}

// The canvas has the filter's ring on it too, so this is only the part that's drawn on.
fn width_of_slide(tab: BrowserTab) -> F64 {
  pixel_of(tab, at(5000.0, 0.0)).x - pixel_of(tab, at(-5000.0, 0.0)).x
}

test "a phone that's on its side shows the slide, the crossings, the verdict and Next together" {
  set_time_limit(120s)
  (width, height) = each((640, 360), (667, 375), (740, 360), (844, 390))
  tab = open_tab("/")
  tab.resize(width, height)
  tab.click("1. First Light, unsolved")
  draw(tab, circle(0.0, 0.0, 2000.0))
  expect status(tab) == words.flawless
  for target in [slide(), css(crossings), css(".outcome p"), "Next"] {
    expect is_in_sight(tab, target, width, height)
  }

  expect width_of_slide(tab) >= 280.0
}

fn check_each_wide_window(tab: BrowserTab, button: Str) {
  for height in [360, 390, 427, 448, 449, 554, 555, 720] {
    for width in [640, 3 * height / 2 + 1, 740, 832, 833, 932, 1900] {
      if width < 640 or 2 * width < 3 * height { continue }
      tab.resize(width, height)
      for target in [slide(), css(crossings), css(".outcome p"), button] {
        expect is_in_sight(tab, target, width, height)
      }

      expect width_of_slide(tab) >= 280.0 and not tab.overflows_horizontally(css("html"))
      expect not tab.bounding_box(slide()).overlaps(tab.bounding_box(css(".panel")))
    }
  }
}

// These puzzles have the longest advice and the longest verdicts, and a touch screen has the
// largest buttons.
test "any wide window shows the slide, the crossings and the verdict together, right or wrong" {
  set_time_limit(240s)
  (place, answer, button) = each(
    ("7. Deep Well, unsolved", levels[6].answer, "My best"),
    ("Endless puzzles", wild.level(1).answer, "Skip"),
  )
  tab = open_blank_tab()
  tab.add_touch_screen()
  tab.visit("/")
  tab.set_reduced_motion(true)
  tab.click(place)
  draw(tab, answer.chunks(3).map(knots => knots[0]) + [answer[0]])
  check_each_wide_window(tab, "Next")
  tab.press("x")
  draw(tab, circle(0.0, 0.0, 4800.0))
  expect status(tab).contains("samples have the wrong thickness")
  check_each_wide_window(tab, button)
}

fn check_each_sideways_phone(tab: BrowserTab) {
  for (width, height) in [(640, 360), (667, 375), (740, 360), (844, 390), (932, 430)] {
    tab.resize(width, height)
    for tool in ["Undo", "Snip", "Back up", "Reverse"] {
      expect is_in_sight(tab, tool, width, height)
    }
  }
}

// The longest words are those of a snip of a backward loop, beside My best.
test "a phone that's on its side shows Snip, Back up and Reverse on every screen" {
  set_time_limit(240s)
  tab = open_blank_tab()
  tab.add_touch_screen()
  tab.visit("/")
  tab.set_reduced_motion(true)
  check_each_sideways_phone(tab)
  tab.click("Free drawing")
  check_each_sideways_phone(tab)
  tab.click("1. First Light, unsolved")
  draw(tab, circle(0.0, 0.0, 2000.0))
  check_each_sideways_phone(tab)
  tab.press("r")
  tab.press("s")
  expect status(tab).ends_with("Choose Reverse.") and tab.is_visible("My best")
  check_each_sideways_phone(tab)
}
