import test_tabs { becomes_true }
import ../hands { circle, draw, open_first_puzzle }

with test_tabs

test "a closed loop can be saved as a picture that's named for its puzzle" {
  tab = open_first_puzzle()
  expect tab.is_disabled("Save a picture")
  draw(tab, circle(0.0, 0.0, 2000.0))
  tab.click("Save a picture")
  expect becomes_true(20s, () => tab.downloads().size == 1)
  saved = tab.downloads()[0]
  expect saved.name == "First Light.png"
  expect saved.body[1..4] == "PNG".bytes and saved.body.be32(16) == 1600
}
