// What the pointer and the keyboard do on the slide.
import ./filter
import ./game
import ./painting/scene { reach }
import ./rules/geometry { slide_radius }
import ./shapes/plane { Vector, at, on_slide }

type Hand = pointer(id: Int) | keyboard

// A press holds either the line or the filter's ring until it ends, wherever it goes meanwhile.
type Held = line | ring(bearing: F64)

// Only the first press counts, so a palm or a second finger does no harm.
data Grip { hand: Hand, held: Held }

var grip: Grip? = none

// What a press would take hold of, where the pointer is.
pub type Aim = slide | line | ring

pub var aim = Aim.slide

// The arrow keys move a pen, which is shown only while they're in use.
pub var pen: Vector? = none

// Where a mouse or a stylus is over the slide, unless the arrow keys have been used since.
var hovering: Vector? = none

// Where a tap would land now.
pub live pointing_at = if @hovering is none { @pen } else { @hovering }

pub fn pointer_down(event: PointerEvent) {
  // On a Mac, a click with Ctrl opens a menu, and its end is never heard.
  if event.button != 0 or event.ctrl or @grip is not none { return }
  @pen = none
  press(:pointer(event.id), spot_of(event))
}

pub fn pointer_move(event: PointerEvent) {
  if @grip is none { @aim = aim_at(spot_of(event)) }
  @hovering = if event.touch or @aim == :ring { none } else { spot_of(event) }
  move(:pointer(event.id), spot_of(event))
}

pub fn pointer_leave() { @hovering = none }
pub fn pointer_up(event: PointerEvent) { let_go(:pointer(event.id), game.release) }
pub fn pointer_cancel(event: PointerEvent) { let_go(:pointer(event.id), game.cancel) }

// Space is the pen's button, so a short press is a tap, and holding it down drags.
pub fn key_down(event: KeyEvent) {
  if event.ctrl or event.meta or event.alt { return }
  from = @pen else Vector.zero()
  if direction_of(event.key) is some(direction) {
    to = on_slide(from + direction * if event.shift { 100.0 } else { 400.0 })
    @pen = to
    move(:keyboard, to)
  } else if event.key == " " {
    @pen = from
    if not event.repeat { press(:keyboard, from) }
  } else {
    return
  }

  @hovering = none
  event.prevent_default()
}

pub fn key_up(event: KeyEvent) {
  if event.key == " " { let_go(:keyboard, game.release) }
}

// A key that's let go after the focus has left is never heard.
pub fn lose_focus() {
  let_go(:keyboard, game.cancel)
  @pen = none
}

table direction_of(key: Str) -> Vector? {
  "ArrowLeft"  => at(-1.0, 0.0)
  "ArrowRight" => at(1.0, 0.0)
  "ArrowUp"    => at(0.0, -1.0)
  "ArrowDown"  => at(0.0, 1.0)
  else         => none
}

fn spot_of(event: PointerEvent) -> Vector {
  at(event.x / event.width * 2.0 - 1.0, event.y / event.height * 2.0 - 1.0) * reach
}

fn aim_at(spot: Vector) -> Aim {
  if spot.length() > F64(slide_radius) { return :ring }
  if game.sketch.is_snipping() or game.line.corner_near(spot) is none { :slide } else { :line }
}

fn held_by(hand: Hand) -> Held? {
  if @grip is some(grip) and grip.hand == hand { grip.held } else { none }
}

fn press(hand: Hand, spot: Vector) {
  if @grip is not none { return }
  if aim_at(spot) == :ring {
    @grip = Grip { hand, held: :ring(plane.bearing(spot)) }
  } else {
    @grip = Grip { hand, held: :line }
    game.press(spot)
  }
}

fn move(hand: Hand, spot: Vector) {
  match held_by(hand) {
    none => {}
    some(:line) => game.move(spot)
    some(:ring(bearing)) => {
      filter.turn_by(plane.bearing(spot) - bearing)
      @grip = Grip { hand, held: :ring(plane.bearing(spot)) }
    }
  }
}

fn let_go(hand: Hand, finish_line: fn()) {
  held = held_by(hand) else return
  @grip = none
  if held is :line { finish_line() }
}
