// The canvas, which is painted again whenever the scene or its size changes.
import browser
import ../controls
import ../filter
import ../game
import ../painting/brushes
import ../painting/scene { Scene, reach }
import ../shapes/gems

live cut_gems = Frozen.of(game.crystal.map(crystal => crystal.regions.map(gems.cut)) else [])

live doomed = controls.pointing_at.map(tap => game.sketch.doomed_by(tap)) else []

live scene = Scene {
  puzzle: game.puzzle,
  line: game.line,
  cursor: controls.pen,
  snip_mark: if game.sketch.snip is :marked(mark) { mark.spot } else { none },
  doomed: @doomed,
  folds: game.folds,
  is_joining: game.sketch.is_joining(),
  gems: @cut_gems,
  verdict: game.verdict,
  filter: filter.angle,
  is_finished: game.is_won or not game.is_puzzle,
  answer: if game.shows_answer { game.level.answer } else { [] },
}

pub view Stage() {
  var pixels = 0

  fn watch_size(canvas: HTMLCanvasElement) {
    ResizeObserver(_ => {
      @pixels =
        (F64(canvas.client_width) * window.device_pixel_ratio).round().to_int_clamped(0, 2400)
    }).observe(canvas)
  }

  task repaint {
    restart on @scene, @pixels

    await next_draw()
    canvas = document.element("canvas#slide")
    @scene.paint(brushes.fresh(canvas, @pixels, reach) else return)
  }

  <canvas
    id="slide"
    class="aim-{controls.aim.name}"
    role="application"
    aria-label="The slide. The arrow keys move a pen, and Space presses it."
    tabindex="0"
    on.mount={watch_size(element)}
    on.pointerdown={controls.pointer_down(event)}
    on.pointermove={controls.pointer_move(event)}
    on.pointerup={controls.pointer_up(event)}
    on.pointerleave={controls.pointer_leave()}
    on.pointercancel={controls.pointer_cancel(event)}
    on.keydown={controls.key_down(event)}
    on.keyup={controls.key_up(event)}
    on.blur={controls.lose_focus()}
  ></canvas>
  <p class="sr-only pen" aria-live="polite">
    if controls.pen is some(spot) {
      "Pen at {(spot.x / 100.0).round()}, {(spot.y / 100.0).round()}"
    }
  </p>
}
