import test_tabs { BrowserTab, css, open_tab, wait }
import ./helpers/eyes { color_at, status }
import ./helpers/hands { draw, hold_along, move_along, open_first_puzzle, slide }
import ./helpers/paths { circle, eight }
import ./puzzles/figures { by_hand }
import ./shapes/plane { Vector, at, polar }

with test_tabs

test "the slider turns the filter, which changes the crystal's color" {
  tab = open_first_puzzle()
  draw(tab, circle(0.0, 0.0, 2500.0))
  tab.type("Filter", "90")
  before = color_at(tab, 0.0, 900.0)
  tab.type("Filter", "130")
  expect tab.texts(css(".degrees")) == ["130°"]
  expect color_at(tab, 0.0, 900.0) != before
}

test "dragging the ring turns the filter, and draws nothing even if it strays onto the slide" {
  tab = open_first_puzzle()
  draw(tab, [polar(5300.0, 160.0), polar(3000.0, 175.0), polar(5300.0, 200.0)])
  expect tab.texts(css(".degrees")) == ["40°"]
  expect tab.is_disabled("Clear")
  draw(tab, [polar(5300.0, 90.0), polar(5300.0, 40.0)])
  expect tab.texts(css(".degrees")) == ["170°"]
}

test "a line that strays onto the ring doesn't turn it" {
  tab = open_first_puzzle()
  draw(tab, [at(0.0, 0.0), polar(5300.0, 10.0), polar(5300.0, 60.0)])
  expect tab.texts(css(".degrees")) == ["0°"] and tab.is_enabled("Clear")
}

test "Spin keeps the filter turning until it's turned by hand" {
  tab = open_first_puzzle()
  tab.click("Spin")
  wait(1s)
  expect 16 <= (tab.value("Filter").to_int() else 0) <= 19
  tab.type("Filter", "60")
  wait(1s)
  expect tab.value("Filter") == "60" and tab.attribute("Spin", "aria-pressed") == "false"
}

// All that the page says of the verdict, and all that it has saved.
fn state_of_play(tab: BrowserTab) -> List<Text> {
  tab.texts(css("h2, .outcome, .tally dd, [aria-label=Samples] li, .tools :enabled"))
    + [".won", ".setting.solved", ".setting.flawless"].map(it => "{tab.count(css(it))} {it}")
    + ["drafts", "jewels", "place"].map(key => tab.stored(:local, key) else "no {key}")
}

// Each of these ends with the filter somewhere new.
type Turn = slider | ring | ring_across_the_line | spin | key_forward | key_back

fn turn(tab: BrowserTab, way: Turn) {
  match way {
    :slider => tab.type("Filter", "180")
    :ring => draw(tab, [polar(5300.0, 0.0), polar(5300.0, 70.0), polar(5300.0, 130.0)])
    :ring_across_the_line =>
      draw(tab, [polar(5300.0, 270.0), at(-4000.0, 0.0), at(0.0, 1700.0), at(2000.0, 900.0)])
    :spin => {
      tab.click("Spin")
      wait(1s)
      tab.click("Spin")
    }
    :key_forward => tab.press_in(slide(), "]")
    :key_back => tab.press_in("Filter", "[")
  }
}

type Attempt = solution | wrong_way | over_a_sample | left_open

table attempt(kind: Attempt) -> (List<Vector>, Str) {
  :solution      => (eight, "Flawless!")
  :wrong_way     => (eight.reversed(), "The shape is right, but it runs the wrong way.")
  :over_a_sample => (circle(0.0, 0.0, 2400.0), "The line runs over a sample.")
  :left_open     => (eight[..9], "Bring the line back")
}

// There's a jewel in the case, and Twins is on the slide.
fn open_twins(browser: Str = "tab") -> BrowserTab {
  tab = open_first_puzzle(browser: browser)
  tab.set_frame_rate(4)
  draw(tab, by_hand([(0, -20), (20, 15), (-20, 15), (0, -20)]))
  tab.click("3. Twins, unsolved")
  expect tab.is_visible("1. First Light, flawless")
  tab
}

test "no way of turning the filter changes the verdict, the line or the jewels" {
  set_time_limit(120s)
  tab = open_twins()
  (spots, remark) = attempt(each(Attempt.all))
  draw(tab, spots)
  expect status(tab).starts_with(remark)
  at_first = state_of_play(tab)
  for way in Turn.all {
    before = tab.value("Filter")
    turn(tab, way)
    expect tab.value("Filter") != before
    expect state_of_play(tab) == at_first
  }

  // The line is still the only step to undo, and saving it again saves the same.
  tab.click("Undo")
  expect tab.is_disabled("Undo") and tab.is_disabled("Clear")
  tab.click("Redo")
  expect state_of_play(tab) == at_first
}

test "the verdict, the line and the jewels stay as they are all through the glide after a win" {
  set_time_limit(120s)
  tab = open_twins()
  tab.set_reduced_motion(false)
  draw(tab, eight)
  expect status(tab).starts_with("Flawless!")
  at_first = state_of_play(tab)
  var angles = Set<Text>()
  for _ in 0..10 {
    angles.add(tab.value("Filter"))
    wait(250ms)
    expect state_of_play(tab) == at_first
  }

  expect angles.size > 4 and tab.value("Filter") == "90"
  tab.click("Undo")
  tab.click("Redo")
  expect state_of_play(tab) == at_first
}

test "a stroke makes the same line and wins the same jewel while the filter turns under it" {
  set_time_limit(120s)
  (still, turning) = (open_twins(), open_twins(browser: "another"))
  draw(still, eight)
  turning.click("Spin")
  hold_along(turning, eight[..5])
  wait(1s)
  turning.press("]")
  move_along(turning, eight[5..])
  expect 10 < (turning.value("Filter").to_int() else 0) < 30
  turning.pointer_up()
  expect state_of_play(turning) == state_of_play(still)
}
