// Paints the ring around the slide, which turns with the filter.
import browser
import ../light { Color, half_turn, night }
import ../rules/geometry { slide_radius }
import ../shapes/plane { Vector, polar }
import ./jewel { gold }
import ./brushes { Pen, fill, stroke, trace_circle, trace_closed, trace_open }

const inner = F64(slide_radius)
const outer = 5640.0
const middle = (inner + outer) / 2.0

pub fn paint(pen: Pen, filter: F64) {
  paint_metal(pen)
  for degrees in 0..360 by 3 {
    is_major = degrees % 15 == 0
    bearing = F64(degrees) + filter
    trace_open(pen, [
      polar(outer - 70.0, bearing),
      polar(outer - if is_major { 300.0 } else { 180.0 }, bearing),
    ])
    stroke(pen, gold, 18.0, opacity: if is_major { 0.6 } else { 0.25 })
  }

  // The two handles show the filter's axis.
  paint_handle(pen, filter)
  paint_handle(pen, filter + half_turn)
}

fn paint_metal(pen: Pen) {
  sheen = pen.create_linear_gradient(-outer, -outer, outer, outer)
  sheen.add_color_stop(0.1, "#3b3748")
  sheen.add_color_stop(0.5, "#15141f")
  sheen.add_color_stop(0.9, "#2c2938")
  trace_circle(pen, Vector.zero(), middle)
  pen.stroke_style = sheen
  pen.line_width = outer - inner
  pen.stroke()
  for radius in [inner + 15.0, outer] {
    trace_circle(pen, Vector.zero(), radius)
    stroke(pen, gold, 26.0, opacity: 0.5)
  }
}

fn paint_handle(pen: Pen, bearing: F64) {
  trace_open(pen, List.filled_by(9, i => polar(middle, bearing + F64(i - 4))))
  stroke(pen, night, 500.0, opacity: 0.8)
  stroke(pen, gold, 420.0)
  for notch in [-2.0, 0.0, 2.0] {
    trace_open(pen, [
      polar(middle - 100.0, bearing + notch),
      polar(middle + 100.0, bearing + notch),
    ])
    stroke(pen, night, 40.0, opacity: 0.55)
  }
}
