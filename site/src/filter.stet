// The state of the filter. It knows nothing of the game, and the game reads nothing from it.
import ./light { half_turn }

const degrees_a_second = 18.0

pub var angle = 0.0
pub var is_spinning = false

pub live whole_degrees = @angle.round().to_int_clamped(0, 180)

// Turning it by hand takes over from any turning that it was doing by itself.
pub fn set(degrees: F64) {
  @is_spinning = false
  @angle = degrees
}

pub fn turn_by(degrees: F64) { set((@angle + degrees).floor_mod(half_turn)) }

pub fn toggle_spin() { @is_spinning = not @is_spinning }

task spin {
  run while @is_spinning

  var last_frame = await Window.next_frame()
  loop {
    now = await Window.next_frame()

    // A hidden tab gets no frames, so a long gap counts as a short one.
    @angle =
      (@angle + degrees_a_second * min(now - last_frame, 100.0) / 1000.0).floor_mod(half_turn)
    last_frame = now
  }
}
