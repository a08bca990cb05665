// The canvas, and what the pointer does on it.
import browser
import ../filter
import ../game
import ../painting/brushes
import ../painting/scene { Scene, reach }
import ../rules/geometry { slide_radius }
import ../shapes/gems
import ../shapes/plane { Vector }

// A press holds either the line or the filter's ring until it ends, wherever it goes meanwhile.
type Held = line | ring(bearing: F64)

// Only the first finger counts, so a palm or a second finger does no harm.
data Grip { pointer: Int, held: Held }

var grip: Grip? = none

// What a press would take hold of, where the pointer is.
type Aim = slide | line | ring

var aim = Aim.slide

live cut_gems = Frozen.of(game.crystal.map(crystal => crystal.regions.map(gems.cut)) else [])

live scene = Scene {
  puzzle: game.puzzle,
  line: game.line,
  folds: game.folds,
  is_joining: game.sketch.is_joining(),
  gems: @cut_gems,
  verdict: game.verdict,
  filter: filter.angle,
  is_finished: game.is_won or not game.is_puzzle,
  answer: if game.shows_answer { game.level.answer } else { [] },
}

fn spot_of(event: PointerEvent) -> Vector {
  plane.at(event.x / event.width * 2.0 - 1.0, event.y / event.height * 2.0 - 1.0) * reach
}

fn aim_at(spot: Vector) -> Aim {
  if spot.length() > F64(slide_radius) { return :ring }
  if game.line.corner_near(spot) is none { :slide } else { :line }
}

fn held_by(event: PointerEvent) -> Held? {
  if @grip is some(grip) and grip.pointer == event.id { grip.held } else { none }
}

fn press(event: PointerEvent) {
  if event.button != 0 or @grip is not none { return }
  spot = spot_of(event)
  if aim_at(spot) == :ring {
    @grip = Grip { pointer: event.id, held: :ring(plane.bearing(spot)) }
  } else {
    @grip = Grip { pointer: event.id, held: :line }
    game.press(spot)
  }
}

fn move(event: PointerEvent) {
  spot = spot_of(event)
  match held_by(event) {
    none => if @grip is none { @aim = aim_at(spot) }
    some(:line) => game.move(spot)
    some(:ring(bearing)) => {
      filter.turn_by(plane.bearing(spot) - bearing)
      @grip = Grip { pointer: event.id, held: :ring(plane.bearing(spot)) }
    }
  }
}

fn let_go(event: PointerEvent, was_interrupted: Bool) {
  held = held_by(event) else return
  @grip = none
  if held is not :line { return }
  if was_interrupted { game.cancel() } else { game.release() }
}

pub view Stage() {
  var pixels = 0

  fn watch_size(canvas: HTMLCanvasElement) {
    ResizeObserver(_ => {
      @pixels =
        (F64(canvas.client_width) * window.device_pixel_ratio).round().to_int_clamped(0, 2400)
    }).observe(canvas)
  }

  task repaint {
    restart on @scene, @pixels

    await next_draw()
    canvas = document.element("canvas#slide")
    @scene.paint(brushes.fresh(canvas, @pixels, reach) else return)
  }

  <canvas
    id="slide"
    class="aim-{@aim.name}"
    role="img"
    aria-label="The slide"
    on.mount={watch_size(element)}
    on.pointerdown={press(event)}
    on.pointermove={move(event)}
    on.pointerup={let_go(event, false)}
    on.pointercancel={let_go(event, true)}
  ></canvas>
}
