// Paints the player's line, with the marks that help in drawing it.
import browser
import ../light { night, white }
import ../shapes/curve
import ../shapes/measures { glow_reach }
import ../shapes/plane { Vector }
import ../shapes/symmetry { Folds, repeated }
import ./brushes { Pen, fill, halo, stroke, trace_circle, trace_closed, trace_open }
import ./jewel { gold, paint_wire }
import ./samples { alarm }

// The knots so far are a solid line, and the way that it would close is dotted.
pub fn paint_open(pen: Pen, knots: [Vector], folds: Folds) {
  all = repeated(knots, folds)
  if knots.is_empty() { return }
  for fold in 0..folds {
    (first, last) = (fold * knots.size, (fold + 1) * knots.size - 1)
    if all.size >= 3 { paint_dotted(pen, curve.span(all, last)) }
    var drawn = List<Vector>()
    for i in first..last { drawn.append(curve.span(all, i)) }
    trace_open(pen, drawn + [all[last]])
    paint_wire(pen)
    paint_arrows(pen, drawn, 1.0)
  }
}

// The start lights up when letting go would close the line.
pub fn paint_ends(pen: Pen, knots: [Vector], is_joining: Bool) {
  start = knots.first() else return
  tip = knots.last() else return
  halo(pen, start, glow_reach, white, if is_joining { 0.9 } else { 0.25 })
  trace_circle(pen, start, 130.0)
  fill(pen, if is_joining { white } else { night })
  stroke(pen, white, 40.0)
  trace_circle(pen, tip, 70.0)
  fill(pen, gold)
}

// It's solid and gold, where the dot is hollow and white, so that the two aren't mixed up.
pub fn paint_loose_end(pen: Pen, tip: Vector) {
  trace_circle(pen, tip, 230.0)
  paint_wire(pen)
  trace_circle(pen, tip, 130.0)
  fill(pen, gold)
}

pub fn paint_snip(pen: Pen, mark: Vector, doomed: [Vector]) {
  trace_open(pen, doomed)
  stroke(pen, night, 170.0)
  stroke(pen, alarm, 100.0)
  trace_circle(pen, mark, 150.0)
  stroke(pen, night, 130.0)
  fill(pen, alarm)
  stroke(pen, white, 45.0)
}

// A wide, pale track for the player to trace.
pub fn paint_answer(pen: Pen, knots: [Vector]) {
  track = curve.through(knots)
  trace_closed(pen, track)
  stroke(pen, white, 170.0, opacity: 0.2)
  paint_arrows(pen, track, 0.7)
}

pub fn paint_cursor(pen: Pen, spot: Vector) {
  for bearing in [0.0, 90.0, 180.0, 270.0] {
    trace_open(pen, [spot + plane.polar(110.0, bearing), spot + plane.polar(330.0, bearing)])
    stroke(pen, night, 100.0)
    stroke(pen, white, 45.0)
  }
}

fn paint_dotted(pen: Pen, spots: [Vector]) {
  pen.set_line_dash([1, 130])
  trace_open(pen, spots)
  stroke(pen, white, 46.0, opacity: 0.7)
  pen.set_line_dash(List<Int>())
}

// Arrowheads along the line show which way it was drawn.
pub fn paint_arrows(pen: Pen, spots: [Vector], opacity: F64) {
  var until_next = 900.0
  for i in 1..spots.size {
    until_next -= plane.distance(spots[i - 1], spots[i])
    if until_next > 0.0 { continue }
    until_next = 2100.0
    trace_closed(pen, arrowhead(spots[i - 1], spots[i]))
    stroke(pen, night, 40.0, opacity: 0.6 * opacity)
    fill(pen, gold, opacity: opacity)
  }
}

// The corners of an arrowhead around `to`, beginning with its point.
fn arrowhead(from: Vector, to: Vector) -> List<Vector> {
  ahead = (to - from).normalize_or_zero() * 120.0
  aside = ahead.perpendicular() * 0.85
  [to + ahead, to - ahead + aside, to - ahead * 0.5, to - ahead - aside]
}

expect arrowhead(Vector.zero(), plane.at(1000.0, 0.0)).map(it => it.x)
  == [1120.0, 880.0, 940.0, 880.0]
