import test_tabs { BrowserTab, css, open_blank_tab, open_tab, wait }
import ./helpers/eyes { color_at, samples, status, tally }
import ./helpers/hands { draw, open_first_puzzle }
import ./helpers/paths { circle }
import ./helpers/words
import ./puzzles/figures { by_hand }
import ./puzzles/flawless

with test_tabs

test "the first puzzle is solved clockwise, and not the other way" {
  tab = open_first_puzzle()
  expect tally(tab) == ["2 layers", "0 of 1", "0 limit 0"]
  draw(tab, circle(0.0, 0.0, 2000.0).reversed())
  expect samples(tab) == ["At 0, 0: wants 3, and has 1"]
  expect status(tab) == words.wrong_way and not tab.is_visible("Next")
  tab.click("Clear")
  draw(tab, circle(2500.0, 0.0, 1500.0))
  expect status(tab)
    == "1 sample has the wrong thickness. Drag the line to reshape it, or draw a new one."
  tab.click("Clear")
  draw(tab, circle(0.0, 0.0, 2000.0))
  expect tally(tab) == ["2 layers", "1 of 1", "0 limit 0"] and tab.count(css(".bad")) == 0
  expect status(tab) == words.flawless
  tab.click("Next")
  expect tab.texts(css("h2")) == ["Backspin"] and tally(tab) == ["5 layers", "1 of 4", "0 limit 0"]
  expect tab.is_disabled("Undo") and tab.is_disabled("Clear")
}

test "a line that's still open doesn't win" {
  tab = open_first_puzzle()
  draw(tab, circle(0.0, 0.0, 2000.0)[..10])
  expect status(tab) == words.come_back
  expect not tab.is_visible("Next")
  tab.click("Close loop")
  expect tab.is_visible("Next")
}

test "a line that runs over a sample doesn't win until it's dragged clear" {
  tab = open_first_puzzle()
  draw(tab, circle(1400.0, 0.0, 1500.0))
  expect samples(tab) == ["At 0, 0: wants 3, and is under the line"]
  expect status(tab) == words.over_a_sample
  draw(tab, by_hand([(-1, 0), (-8, 0), (-14, 0)]))
  expect samples(tab) == ["At 0, 0: wants 3, and has 3"] and tab.is_visible("Next")
}

test "a line with a crossing too many doesn't win" {
  tab = open_first_puzzle()
  draw(tab, by_hand([
    (-15, 0), (0, -15), (15, -5), (30, 10), (40, 0), (30, -10), (15, 5), (0, 15), (-15, 0),
  ]))
  expect tally(tab) == ["2 layers", "1 of 1", "1 limit 0"]
    and tab.texts(css(".bad dt")) == ["Crossings"]
  expect status(tab) == words.one_crossing_too_many
}

test "solving turns the filter, and the next puzzle begins dim" {
  tab = open_first_puzzle()
  tab.set_reduced_motion(false)
  tab.set_frame_rate(10)
  draw(tab, circle(0.0, 0.0, 2000.0))
  wait(2s)
  expect tab.value("Filter") == "90"
  tab.click("Next")
  wait(1s)
  expect tab.value("Filter") == "0"
}

test "turning the filter never changes the verdict" {
  tab = open_first_puzzle()
  right_way = circle(0.0, 0.0, 2000.0)
  draw(tab, if each(true, false) { right_way } else { right_way.reversed() })
  at_first = (status(tab), tally(tab), samples(tab))
  for degrees in 0..=180 by 15 {
    tab.type("Filter", "{degrees}")
    expect (status(tab), tally(tab), samples(tab)) == at_first
  }
}

test "the answer shows as a track until it's put away, and solves nothing by itself" {
  tab = open_first_puzzle()
  bare = color_at(tab, 2400.0, 0.0)
  tab.click("Show an answer")
  expect color_at(tab, 2400.0, 0.0).r > bare.r + 30 and not tab.is_visible("Next")
  tab.click("Show an answer")
  expect color_at(tab, 2400.0, 0.0) == bare
  tab.click("Show an answer")
  tab.click("3. Twins, unsolved")
  expect tab.attribute("Show an answer", "aria-pressed") == "false"
}

test "the endless puzzles carry on from the last one that was reached" {
  tab = open_first_puzzle()
  tab.click("Endless puzzles")
  expect tab.texts(css("h2")) == ["Wild Crystal 1"]
  tab.click("Skip")
  second = samples(tab)
  tab.click("1. First Light, unsolved")
  tab.reload()
  tab.click("Endless puzzles")
  expect tab.texts(css("h2")) == ["Wild Crystal 2"] and samples(tab) == second
}

test "Skip goes from the last endless puzzle back to the first" {
  tab = open_blank_tab()
  tab.store(:local, "wild", "999999")
  tab.visit("/")
  tab.click("Endless puzzles")
  expect tab.texts(css("h2")) == ["Wild Crystal 999999"]
  tab.click("Skip")
  expect tab.texts(css("h2")) == ["Wild Crystal 1"]
}

test "the last puzzle leads to the endless ones, which can be won too" {
  set_time_limit(120s)
  tab = open_first_puzzle()
  tab.click("12. Galaxy, unsolved")
  draw(tab, levels[11].answer + [levels[11].answer[0]])
  tab.click("Next")
  expect tab.texts(css("h2")) == ["Wild Crystal 1"]
  answer = wild.level(1).answer
  draw(tab, answer.chunks(4).map(knots => knots[0]) + [answer[0]])
  tab.click("Next")
  expect tab.texts(css("h2")) == ["Wild Crystal 2"] and tab.is_disabled("Clear")
}

test "an endless puzzle can be done with the crossings that the page asks for" {
  set_time_limit(240s)
  tab = open_first_puzzle()
  tab.click("Endless puzzles")
  made = wild.level(1)
  draw(tab, made.answer.chunks(4).map(knots => knots[0]) + [made.answer[0]])
  expect status(tab) == words.solved
  tab.click("Clear")
  stroke = flawless.stroke_for(made.puzzle) else panic("none was found")
  draw(tab, stroke.chunks(3).map(spots => spots[0]) + [stroke[0]])
  expect tally(tab)[2] == "1 limit 4" and status(tab).starts_with("Flawless!")
}

test "a tab that was left open doesn't erase what has been drawn in another" {
  idle = open_tab("/")
  idle.click("Free drawing")
  busy = open_tab("/")
  draw(busy, by_hand([(-10, -11), (0, -40), (10, -11)]))
  busy.close()
  idle.press("ctrl+z")
  idle.reload()
  expect status(idle).starts_with("6 regions and 5 crossings.")
}

test "a tab that was left open doesn't take the endless puzzles back" {
  idle = open_first_puzzle()
  idle.click("Endless puzzles")
  busy = open_tab("/")
  for _ in 0..3 { busy.click("Skip") }
  busy.close()
  idle.click("Skip")
  idle.reload()
  expect idle.texts(css("h2")) == ["Wild Crystal 4"]
}

type Deed = tap | stroke | tug | undo | redo | close | clear | reverse

fn perform(tab: BrowserTab, deed: Deed) {
  match deed {
    :tap => draw(tab, by_hand([(-30, 30)]))
    :stroke => draw(tab, by_hand([(-30, 30), (0, 40), (30, 30)]))
    :tug => draw(tab, by_hand([(0, -20), (0, -30)]))
    :undo => tab.press("ctrl+z")
    :redo => tab.press("ctrl+shift+z")
    :close => tab.press("c")
    :clear => tab.press("x")
    :reverse => tab.press("r")
  }
}

test "whatever is done in one tab, the line that another saved is at most a step away" {
  set_time_limit(240s)
  (first, second) = (open_first_puzzle(), open_first_puzzle())
  for number, deed in Deed.all {
    draw(second, by_hand([(-20, 0), (0, -20), (20, 0), (number, 20), (-20, 0)]))
    saved = second.stored(:local, "drafts")
    perform(first, deed)
    if first.stored(:local, "drafts") != saved {
      first.click(if deed == :undo { "Redo" } else { "Undo" })
    }

    expect first.stored(:local, "drafts") == saved
    second.click("Clear")
  }
}
