// Paints the pinned samples, each in the color that it wants to be.
import browser
import ../light { Color, night, white }
import ../rules/disks { sample_radius }
import ../rules/puzzle { Reading, Sample }
import ../shapes/plane { Vector, at, polar }
import ./brushes { Pen, fill, halo, stroke, trace_circle, trace_closed, trace_open, write }

pub const alarm = Color { r: 255.0, g: 104.0, b: 104.0 }

const radius = F64(sample_radius)

pub fn paint(pen: Pen, sample: Sample, reading: Reading, filter: F64) {
  center = plane.of_point(sample.at)
  tint = light.tint(sample.wanted, filter)
  edge = if reading == :under_the_line { alarm } else { white }
  if reading == :layers(sample.wanted) { paint_blaze(pen, center, tint, filter) }
  trace_circle(pen, center, radius - 18.0)
  stroke(pen, night, 80.0, opacity: 0.5)
  fill(pen, tint)
  stroke(pen, edge, 36.0)
  write(pen, "{sample.wanted}", center, 350.0, tint.ink())
  if tag_for(sample.wanted, reading) is some(tag) { paint_tag(pen, center, tag, edge) }
}

// The tag says how many layers the sample still has to gain or lose.
fn tag_for(wanted: Int, reading: Reading) -> Text? {
  claim (result is none) == (reading == :layers(wanted))

  match reading {
    :under_the_line => "!"
    :layers(layers) if layers < wanted => "+{wanted - layers}"
    :layers(layers) if layers > wanted => "−{layers - wanted}"
    :layers(_) => none
  }
}

expect tag_for(5, :layers(3)) == "+2"
expect tag_for(1, :layers(4)) == "−3"
expect tag_for(2, :layers(2)) is none

// A sample that has its thickness shines like a star.
fn paint_blaze(pen: Pen, center: Vector, tint: Color, filter: F64) {
  reach = radius * (2.0 + 0.9 * light.glow(filter))
  halo(pen, center, reach, tint.mix(white, 0.55), 0.9)
  for ray in 0..8 {
    bearing = 45.0 * F64(ray) + filter / 2.0
    length = if ray % 2 == 0 { reach } else { reach * 0.68 }
    trace_closed(pen, [
      center + polar(radius, bearing - 11.0),
      center + polar(length, bearing),
      center + polar(radius, bearing + 11.0),
    ])
    fill(pen, white, opacity: 0.9)
  }
}

fn paint_tag(pen: Pen, center: Vector, words: Str, color: Color) {
  tag = center + at(400.0, -330.0)
  trace_open(pen, [tag - at(90.0, 0.0), tag + at(90.0, 0.0)])
  stroke(pen, color, 380.0, opacity: 0.5)
  stroke(pen, night, 350.0)
  write(pen, words, tag, 270.0, color)
}
