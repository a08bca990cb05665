// Small helpers over the canvas, which draw in the slide's own units.
import browser
import math { tau }
import ../light { Color }
import ../shapes/plane { Vector }

pub type Pen = CanvasRenderingContext2D

// Wipes a square canvas, and gives a pen whose origin is the middle, `reach` units from each side.
pub fn fresh(canvas: HTMLCanvasElement, pixels: Int, reach: F64) -> Pen? {
  if canvas.width != pixels {
    canvas.width = pixels
    canvas.height = pixels
  }

  pen = try canvas.get_context("2d")
  half = F64(pixels) / 2.0
  pen.reset_transform()
  pen.clear_rect(0, 0, pixels, pixels)
  pen.set_transform(half / reach, 0, 0, half / reach, half, half)
  pen.line_cap = :round
  pen.line_join = :round
  pen.text_align = :center
  pen
}

pub fn trace_open(pen: Pen, spots: [Vector]) {
  pen.begin_path()
  for spot in spots { pen.line_to(spot.x, spot.y) }
}

pub fn trace_closed(pen: Pen, spots: [Vector]) {
  trace_open(pen, spots)
  pen.close_path()
}

pub fn trace_circle(pen: Pen, center: Vector, radius: F64) {
  pen.begin_path()
  pen.arc(center.x, center.y, radius, 0, tau)
}

pub fn fill(pen: Pen, color: Color, opacity: F64 = 1.0) {
  pen.fill_style = color.css(opacity: opacity)
  pen.fill()
}

pub fn stroke(pen: Pen, color: Color, width: F64, opacity: F64 = 1.0) {
  pen.stroke_style = color.css(opacity: opacity)
  pen.line_width = width
  pen.stroke()
}

// A soft round light, which fades to nothing at its radius.
pub fn halo(pen: Pen, center: Vector, radius: F64, color: Color, opacity: F64) {
  fade = pen.create_radial_gradient(center.x, center.y, 0, center.x, center.y, radius)
  fade.add_color_stop(0, color.css(opacity: opacity))
  fade.add_color_stop(1, color.css(opacity: 0.0))
  pen.fill_style = fade
  trace_circle(pen, center, radius)
  pen.fill()
}

// Writes figures so that their middle is at the spot.
pub fn write(pen: Pen, figures: Str, center: Vector, size: F64, color: Color, opacity: F64 = 1.0) {
  pen.font = "700 {size}px system-ui, sans-serif"
  pen.fill_style = color.css(opacity: opacity)
  pen.fill_text(figures, center.x, center.y + size * 0.355)
}
