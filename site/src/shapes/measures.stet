// The distances that drawing and closing a line go by. A hundred of these is one in README.md.
import ./plane { Vector, distance }

// A press leaves no knot that's nearer than this to the line's tip.
pub const knot_gap = 150.0

// A press is a tap until it has been this far from where it began.
pub const tap_reach = 2.0 * knot_gap

// The dot's glow reaches this far from it.
pub const glow_reach = 480.0

// A drag may go on for this much line after it has been through the glow.
pub const longest_overshoot = 1500.0

pub fn is_in_glow(dot: Vector, spot: Vector) -> Bool { distance(dot, spot) <= glow_reach }
