// These read the canvas back, and compare it with colors and shapes that were worked out by hand.
import test_tabs { BrowserTab, TestColor, css }
import ../helpers/drafts { saved_line }
import ../helpers/eyes { brightness, color_at, is_striped, read_figures }
import ../helpers/hands { draw, open_first_puzzle }
import ../helpers/paths { circle, eight }
import ../puzzles/figures { by_hand }
import ../shapes/regions

with test_tabs

// Between crossed filters, these are the hues of 0 to 6 layers, in degrees around the color wheel.
const hues: List<F64> = [152.0, 48.0, 25.0, 342.0, 275.0, 224.0, 187.0]

// The thickness whose hue is nearest. Facets make a color lighter or darker, but barely change
// that.
fn layers_of(color: TestColor) -> Int {
  (r, g, b) = (F64(color.r), F64(color.g), F64(color.b))
  hue = (3.0.sqrt() * (g - b)).atan2(2.0 * r - g - b).to_degrees()
  List
      .filled_by(7, i => Int(i))
      .min_by(i => ((hues[i] - hue + 180.0).floor_mod(360.0) - 180.0).abs())
    else -1
}

// The spots are in hundreds.
fn layers_seen(tab: BrowserTab, spots: [(Int, Int)]) -> List<Int> {
  by_hand(spots).map(spot => layers_of(color_at(tab, spot.x, spot.y)))
}

// On the left is a clockwise lobe with a clockwise curl in it, and on the right is a lobe that runs
// the other way.
const curled_eight: List<(Int, Int)> = [
  (-8, 12), (-22, 30), (-40, 20), (-45, 0), (-38, -22), (-26, -30), (-16, -20), (-25, -9),
  (-34, -20), (-22, -34), (-8, -20), (8, 12), (24, 30), (42, 0), (24, -30), (8, -12), (-8, 12),
]

test "each region has the color of the base plus its turns, and the filter moves them all along" {
  tab = open_first_puzzle()
  tab.click("3. Twins, unsolved")
  draw(tab, by_hand(curled_eight))
  spots: List<(Int, Int)> = [(-26, 14), (-25, -19), (24, 14)]
  tab.type("Filter", "90")
  expect layers_seen(tab, spots) == [5, 6, 3]

  // Two sevenths of a half turn gives each thickness the color that two layers fewer had.
  tab.type("Filter", "141")
  expect layers_seen(tab, spots) == [3, 4, 1]
}

test "a sample is painted in the color that it wants, whatever it has" {
  tab = open_first_puzzle()
  tab.click("3. Twins, unsolved")
  tab.type("Filter", "90")
  expect [-2570.0, 2230.0].map(x => layers_of(color_at(tab, x, 0.0))) == [5, 3]
}

test "the key gives each thickness the color that the canvas does" {
  tab = open_first_puzzle()
  tab.type("Filter", "90")
  expect tab.texts(css(".swatch")) == ["0", "1", "2", "3", "4", "5", "6"]
  expect (tab.attribute(css(".swatch", text: "3"), "style") else "").contains("rgb(228, 24, 84)")
}

test "turning the filter lights a region, and leaves the outside dark" {
  tab = open_first_puzzle()
  draw(tab, circle(0.0, 0.0, 2500.0).reversed())
  expect brightness(color_at(tab, 0.0, 900.0)) < 110
  tab.type("Filter", "90")
  expect brightness(color_at(tab, 0.0, 900.0)) > 240 and brightness(color_at(tab, 0.0, 4000.0)) < 70
}

test "the crossings are ringed only when there are too many" {
  tab = open_first_puzzle()
  is_over = each(true, false)
  tab.click(if is_over { "2. Backspin, unsolved" } else { "3. Twins, unsolved" })
  draw(tab, eight)
  below = color_at(tab, 0.0, 170.0)
  expect (below.r > 200 and below.g < 140) == is_over
}

fn twice_backward() -> List<Vector> {
  figure = figures.spirograph([figures.arm(1200.0, -1), figures.arm(3200.0, -2)])
  figure.chunks(10).map(knots => knots[0]) + [figure[0]]
}

test "a region is striped only if it has fewer than no layers" {
  tab = open_first_puzzle()
  is_overdrawn = each(true, false)
  tab.click(if is_overdrawn { "6. Ribbon, unsolved" } else { "1. First Light, unsolved" })
  draw(tab, twice_backward())
  tab.type("Filter", "90")
  expect is_striped(tab, plane.at(0.0, 1100.0)) == is_overdrawn
}

// The numeral of the region that holds each spot. Only its place is taken from the program, and
// that has to be away from the samples.
fn numerals(tab: BrowserTab, puzzle: Str, spots: [(Int, Int)]) -> List<Text> {
  crystal = saved_line(tab, puzzle: puzzle).crystal(1) else panic("no loop was drawn")
  by_hand(spots).map(spot => {
    region =
      crystal.regions.first_where(it => regions.holds(it.outline, spot)) else panic("it's outside")
    read_figures(tab, gems.cut(region).heart, 400.0, 270.0)
  })
}

test "each region's numeral is the base plus its turns, wherever the filter is" {
  set_time_limit(120s)
  tab = open_first_puzzle()
  draw(tab, by_hand(curled_eight))
  tab.type("Filter", each("0", "170"))
  expect numerals(tab, "First Light", [(-26, 14), (-25, -19), (24, 14)]) == ["3", "4", "1"]
}

test "a numeral goes below zero" {
  set_time_limit(120s)
  tab = open_first_puzzle()
  tab.click("6. Ribbon, unsolved")
  draw(tab, twice_backward())
  expect numerals(tab, "Ribbon", [(0, 11), (0, -35)]) == ["-1", "0"]
}

// A sample's own numeral, and then its tag. The spot is in hundreds.
fn sample_seen(tab: BrowserTab, x: Int, y: Int) -> (Text, Text) {
  center = plane.at(F64(x), F64(y)) * 100.0
  (
    read_figures(tab, center, 270.0, 300.0),
    read_figures(tab, center + plane.at(400.0, -330.0), 420.0, 220.0),
  )
}

test "a sample shows what it wants, and its tag what it has to gain or lose" {
  set_time_limit(120s)
  tab = open_first_puzzle()
  tab.click("3. Twins, unsolved")
  expect (sample_seen(tab, -24, 0), sample_seen(tab, 24, 0)) == (("5", "+1"), ("3", "-1"))
  draw(tab, by_hand([(0, -20), (38, -20), (38, 20), (0, 20), (-24, 0), (0, -20)]))
  expect (sample_seen(tab, -24, 0), sample_seen(tab, 24, 0)) == (("5", "!"), ("3", "-2"))
}
