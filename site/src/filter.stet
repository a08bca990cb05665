// The state of the filter. It knows nothing of the game, and the game reads nothing from it.
import ./light { crossed, half_turn }

const degrees_a_second = 18.0

pub var angle = 0.0
pub var is_spinning = false

pub live whole_degrees = @angle.round().to_int_clamped(0, 180)

// Turning it by hand takes over from any turning that it was doing by itself.
pub fn set(degrees: F64) {
  glide_to.stop()
  @is_spinning = false
  @angle = degrees
}

pub fn turn_by(degrees: F64) { set((@angle + degrees).floor_mod(half_turn)) }

pub fn toggle_spin() {
  glide_to.stop()
  @is_spinning = not @is_spinning
}

pub fn dim() {
  glide_to(if @angle > crossed { half_turn } else { 0.0 }, 500.0)
}

// A filter that the player has already turned, or set spinning, is left as it is.
pub fn light_up() {
  if glide_to.running or (light.glow(@angle) < 1.0 and not @is_spinning) {
    glide_to(crossed, 1600.0)
  }
}

action glide_to(degrees: F64, milliseconds: F64) {
  restart if running

  @is_spinning = false
  from = @angle
  if not Window.matches_media("(prefers-reduced-motion: reduce)") {
    start = await Window.next_frame()
    loop {
      progress = (await Window.next_frame() - start) / milliseconds
      if progress >= 1.0 { break }
      @angle = from + (degrees - from) * progress * progress * (3.0 - 2.0 * progress)
    }
  }

  @angle = degrees
}

task spin {
  run while @is_spinning

  var last_frame = await Window.next_frame()
  loop {
    now = await Window.next_frame()

    // A hidden tab gets no frames, so a long gap counts as a short one.
    @angle =
      (@angle + degrees_a_second * min(now - last_frame, 100.0) / 1000.0).floor_mod(half_turn)
    last_frame = now
  }
}
