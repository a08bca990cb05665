// Paints the slide, and the crystal that a loop has grown on it.
import browser
import ../light { Color, night, white }
import ../rules/geometry { slide_radius }
import ../shapes/crystal { Crystal }
import ../shapes/plane { Vector }
import ./brushes { Pen, fill, halo, stroke, trace_circle, trace_closed }

pub const gold = Color { r: 244.0, g: 222.0, b: 170.0 }

// Everything outside the loop has the base thickness. It's kept dark so that the jewel stands out.
pub fn paint_slide(pen: Pen, base: Int, filter: F64) {
  tint = light.tint(base, filter)
  trace_circle(pen, Vector.zero(), F64(slide_radius))
  fill(pen, night.mix(tint, 0.06))
  halo(pen, Vector.zero(), F64(slide_radius), tint, 0.16)
}

pub fn paint_regions(pen: Pen, crystal: Crystal, base: Int, filter: F64) {
  for region in crystal.regions {
    trace_closed(pen, region.outline)
    fill(pen, night.mix(light.tint(base + region.turns, filter), 0.42 + 0.58 * light.glow(filter)))
  }
}

// Strokes the path that has just been traced, as a wire with a dark edge.
pub fn paint_wire(pen: Pen) {
  stroke(pen, night, 84.0, opacity: 0.7)
  stroke(pen, gold, 42.0)
}
