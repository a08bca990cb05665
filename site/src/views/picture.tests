import test_tabs { BrowserTab, becomes_true }
import ../helpers/hands { draw, open_first_puzzle }
import ../helpers/paths { circle }

with test_tabs

test "a closed loop can be saved as a picture that's named for its puzzle" {
  tab = open_first_puzzle()
  expect tab.is_disabled("Save a picture")
  draw(tab, circle(0.0, 0.0, 2000.0))
  tab.click("Save a picture")
  expect becomes_true(20s, () => tab.downloads().size == 1)
  saved = tab.downloads()[0]
  expect saved.name == "First Light.png"
  expect saved.body[1..4] == "PNG".bytes and saved.body.be32(16) == 1600
}

fn picture_of(tab: BrowserTab, puzzle: Str) -> List<u8> {
  tab.click(puzzle)
  draw(tab, circle(0.0, 0.0, 2000.0))
  tab.type("Filter", "70")
  count = tab.downloads().size
  tab.click("Save a picture")
  expect becomes_true(20s, () => tab.downloads().size > count)
  tab.downloads()[count].body
}

// Daisy and Three Tears have the same base and different samples, and Twins has another base.
test "a picture depends on the base thickness, and leaves out the samples" {
  set_time_limit(120s)
  tab = open_first_puzzle()
  daisy = picture_of(tab, "8. Daisy, unsolved")
  expect picture_of(tab, "11. Three Tears, unsolved") == daisy
  expect picture_of(tab, "3. Twins, unsolved") != daisy
}
