// The canvas, and what the pointer does on it.
import browser
import ../game
import ../painting/pen
import ../painting/scene { Scene, reach }
import ../shapes/plane { Vector }

// Only the first finger draws, so a palm or a second finger does no harm.
var held_pointer: Int? = none

live scene = Scene { line: game.line, crystal: game.crystal, base: 2, filter: 0.0 }

fn spot_of(event: PointerEvent) -> Vector {
  plane.at(event.x / event.width * 2.0 - 1.0, event.y / event.height * 2.0 - 1.0) * reach
}

fn press(event: PointerEvent) {
  if event.button != 0 or @held_pointer is not none { return }
  @held_pointer = event.id
  game.press(spot_of(event))
}

fn move(event: PointerEvent) {
  if @held_pointer == event.id { game.move(spot_of(event)) }
}

fn release(event: PointerEvent) {
  if @held_pointer != event.id { return }
  @held_pointer = none
  game.release()
}

fn cancel(event: PointerEvent) {
  if @held_pointer != event.id { return }
  @held_pointer = none
  game.cancel()
}

pub view Stage() {
  var pixels = 0

  fn watch_size(canvas: HTMLCanvasElement) {
    ResizeObserver(_ => {
      @pixels =
        (F64(canvas.client_width) * window.device_pixel_ratio).round().to_int_clamped(0, 2400)
    }).observe(canvas)
  }

  task repaint {
    restart on @scene, @pixels

    await next_draw()
    canvas = document.element("canvas#slide")
    @scene.paint(pen.fresh(canvas, @pixels, reach) else return)
  }

  <canvas
    id="slide"
    role="img"
    aria-label="The slide"
    on.mount={watch_size(element)}
    on.pointerdown={press(event)}
    on.pointermove={move(event)}
    on.pointerup={release(event)}
    on.pointercancel={cancel(event)}
  ></canvas>
}
