// Reads what the page shows: its words, and the colors and figures on its canvas.
import test_tabs { BrowserTab, TestColor, css }
import ../shapes/plane { Vector }
import ./hands { pixel_of, slide }

pub fn status(tab: BrowserTab) -> Text { tab.texts(css(".outcome p")).join("") }

// The base, the samples that are right, and the crossings.
pub fn tally(tab: BrowserTab) -> List<Text> { tab.texts(css(".tally dd")) }

pub fn samples(tab: BrowserTab) -> List<Text> { tab.texts(css("[aria-label=Samples] li")) }

pub fn color_at(tab: BrowserTab, x: F64, y: F64) -> TestColor {
  pixel = pixel_of(tab, plane.at(x, y))
  tab.color_at(slide(), pixel.x, pixel.y)
}

pub fn brightness(color: TestColor) -> Int { max(color.r, max(color.g, color.b)) }

pub fn is_striped(tab: BrowserTab, spot: Vector) -> Bool {
  across = List.filled_by(8, i => brightness(color_at(tab, spot.x + 25.0 * F64(i), spot.y)))
  (across.max() else 0) - (across.min() else 0) > 60
}

// Each figure's ink, in five rows. These are rough enough to suit any bold, plain font.
const shapes: List<(Text, Text)> = [
  ("0", "### #.# #.# #.# ###"),
  ("1", "##. .#. .#. .#. ###"),
  ("2", "### ..# .## ##. ###"),
  ("3", "### ..# .## ..# ###"),
  ("4", "...##. ..###. .#.##. ###### ...##."),
  ("5", "### #.. ### ..# ###"),
  ("6", "### #.. ### #.# ###"),
  ("7", "### ..# .#. .#. ##."),
  ("8", "### #.# ### #.# ###"),
  ("9", "### #.# ### ..# ###"),
  ("+", "..#.. ..#.. ##### ..#.. ..#.."),
]

// The figures in a box of this size, in the slide's units. Ink is whatever is far lighter or darker
// than the box's corner. Every dash is read as "-".
pub fn read_figures(tab: BrowserTab, center: Vector, width: F64, height: F64) -> Text {
  half = plane.at(width, height) / 2.0
  (first, last) = (pixel_of(tab, center - half), pixel_of(tab, center + half))
  paper = lightness(tab.color_at(slide(), first.x, first.y))
  var text = "", columns = List<List<Bool>>()
  for x in 0..=(last.x - first.x).to_int_clamped() {
    column = List.filled_by((last.y - first.y).to_int_clamped() + 1, y => {
      (lightness(tab.color_at(slide(), first.x + F64(x), first.y + F64(y))) - paper).abs() > 70
    })

    if column.has(true) {
      columns.push(column)
    } else {
      text.add(figure_in(columns))
      columns.clear()
    }
  }

  text + figure_in(columns)
}

fn lightness(color: TestColor) -> Int { (3 * color.r + 6 * color.g + color.b) / 10 }

fn figure_in(columns: [List<Bool>]) -> Text {
  top = columns.filter_map(column => column.find(true)).min() else return ""
  bottom = columns.filter_map(column => column.find_last_where(it => it)).max() else top
  height = bottom - top + 1
  if 3 * height < columns[0].size { return "-" }
  if 5 * columns.size < 2 * height { return "!" }
  nearest = shapes.min_by(((_, rows)) => {
    across = rows.size / 5
    var misses = 0
    for x in 0..30 {
      for y in 0..30 {
        is_inked = columns[x * columns.size / 30][top + y * height / 30]
        if is_inked != (rows[y / 6 * (across + 1) + x * across / 30] == '#') { misses += 1 }
      }
    }

    misses
  })

  nearest?.0 else "?"
}
