// The button that saves the jewel as a picture.
import browser
import icons { Icon }
import ../filter
import ../game
import ../light { night }
import ../painting/brushes { fill, stroke, trace_circle }
import ../painting/jewel { gold }
import ../rules/geometry { slide_radius }
import ../shapes/plane { Vector }

const pixels = 1600
const reach = 5300.0

pub view SavePicture() {
  action save() {
    skip if running

    :closed(crystal) = game.line else return
    canvas = document.element("canvas#picture")
    pen = brushes.fresh(canvas, pixels, reach) else return
    pen.rect(-reach, -reach, 2.0 * reach, 2.0 * reach)
    fill(pen, night)
    jewel.paint_whole(pen, crystal, game.puzzle.base, filter.angle)
    trace_circle(pen, Vector.zero(), F64(slide_radius))
    stroke(pen, gold, 26.0, opacity: 0.5)
    name = "{game.level.name}.png"

    // Only an offscreen canvas has a way to wait for its picture.
    snapshot = OffscreenCanvas(pixels, pixels)
    snapshot.get_context("2d")?.draw_image(canvas, 0, 0)
    Files.download(File([await snapshot.convert_to_blob()], name, type: "image/png"))
  }

  <button
    class="ghost icon"
    aria-label="Save a picture"
    data-tip="Save a picture"
    disabled={game.line is :open(_)}
    on.click={save()}
  >
    <Icon name={icons.image_down}/>
  </button>
  <canvas id="picture" hidden></canvas>
}
