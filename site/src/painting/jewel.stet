// Paints the slide, and the crystal that a loop has grown on it.
import browser
import ../light { Color, night, white }
import ../rules/geometry { slide_radius }
import ../shapes/crystal { Crystal }
import ../shapes/gems { Facet, FacetKind, Gem }
import ../shapes/plane { Vector, at }
import ./brushes { Pen, fill, halo, stroke, trace_circle, trace_closed, trace_open, write }

pub const gold = Color { r: 244.0, g: 222.0, b: 170.0 }

// The jewel by itself, with none of the marks that help in solving.
pub fn paint_whole(pen: Pen, crystal: Crystal, base: Int, filter: F64) {
  claim before paint_gem(_, gem, layers, _) {
    layers == base + crystal.line.turns_around(gem.region.inside)
  }

  paint_slide(pen, base, filter)
  paint_gems(pen, crystal.regions.map(gems.cut), base, filter)
  trace_closed(pen, crystal.spots())
  paint_wire(pen)
}

// Everything outside the loop has the base thickness. It's kept dark so that the jewel stands out.
pub fn paint_slide(pen: Pen, base: Int, filter: F64) {
  tint = light.tint(base, filter)
  trace_circle(pen, Vector.zero(), F64(slide_radius))
  fill(pen, night.mix(tint, 0.05))
  halo(pen, Vector.zero(), F64(slide_radius), tint, 0.14)
}

pub fn paint_gems(pen: Pen, stones: [Gem], base: Int, filter: F64) {
  claim before paint_gem(_, gem, layers, _) { layers == base + gem.region.turns }

  pen.save()
  trace_circle(pen, Vector.zero(), F64(slide_radius))
  pen.clip()
  for gem in stones {
    if gem.room < 200.0 { continue }
    tint = light.tint(gem.layers(base), filter)
    halo(pen, gem.heart, gem.room * 1.5 + 1200.0, tint, 0.35 * light.glow(filter))
  }

  pen.restore()
  for gem in stones { paint_gem(pen, gem, gem.layers(base), filter) }
}

fn paint_gem(pen: Pen, gem: Gem, layers: Int, filter: F64) {
  claim before light.tint(thickness, _) { thickness == layers }

  tint = light.tint(layers, filter)
  trace_closed(pen, gem.region.outline)
  fill(pen, lit(tint, filter))
  if gem.facets.is_empty() { return }
  pen.save()
  pen.clip()
  gleam = gem.heart + plane.polar(gem.room * 0.5, lamp_bearing(filter))
  halo(pen, gleam, gem.room, white, 0.3 * light.glow(filter))
  for i, facet in gem.facets { paint_facet(pen, facet, i, layers, filter) }
  paint_edge_light(pen, gem, tint, 1.0 - light.glow(filter))
  if layers < 0 { paint_hatching(pen) }
  pen.restore()
}

// Unlit crystal is nearly clear, and shows its color at its edges, as a sheet of glass does.
fn paint_edge_light(pen: Pen, gem: Gem, tint: Color, strength: F64) {
  if strength == 0.0 { return }
  trace_closed(pen, gem.region.outline)
  for (width, opacity) in [(620.0, 0.14), (400.0, 0.24), (220.0, 0.75)] {
    stroke(pen, tint, width, opacity: opacity * strength)
  }
}

// The lamp goes around as the filter turns, so that the facets flash one after another.
fn lamp_bearing(filter: F64) -> F64 { 2.0 * filter + 140.0 }

fn lit(color: Color, filter: F64) -> Color { night.mix(color, 0.3 + 0.7 * light.glow(filter)) }

// How sharply each kind of facet catches the light, and how much lighter it is than the table.
table sheen(kind: FacetKind) -> (F64, F64) {
  :girdle => (0.42, -0.16)
  :kite   => (0.34, 0.06)
  :star   => (0.16, -0.08)
}

fn paint_facet(pen: Pen, facet: Facet, number: Int, layers: Int, filter: F64) {
  (slope, lift) = sheen(facet.kind)
  to_lamp = (facet.facing - lamp_bearing(filter)).to_radians().cos()
  flicker = (F64(number) * 137.5 + 6.0 * filter).to_radians().sin()
  shine = (slope * to_lamp + lift + 0.12 * flicker) * (0.4 + 0.6 * light.glow(filter))
  tint = light.tint(layers, filter + 4.0 * flicker * light.glow(filter))
  trace_closed(pen, facet.corners)
  fill(pen, lit(if shine > 0.0 { tint.mix(white, shine) } else { tint.mix(night, -shine) }, filter))
  stroke(pen, white, 9.0, opacity: 0.08 + 0.17 * light.glow(filter))
}

// This marks a region from which the line has taken more layers than there were.
fn paint_hatching(pen: Pen) {
  reach = F64(slide_radius)
  pen.begin_path()
  for x in -2 * slide_radius..2 * slide_radius by 200 {
    pen.move_to(F64(x) - reach, reach)
    pen.line_to(F64(x) + reach, -reach)
  }

  stroke(pen, night, 60.0, opacity: 0.6)
}

// Strokes the path that has just been traced, as a wire with a dark edge.
pub fn paint_wire(pen: Pen) {
  stroke(pen, night, 84.0, opacity: 0.7)
  stroke(pen, gold, 42.0)
}

pub fn paint_thickness(pen: Pen, gem: Gem, base: Int, opacity: F64) {
  claim before write(_, figures, center) {
    figures == "{base + gem.region.turns}" and identical(center, gem.heart) and gem.room > 0.0
  }

  if gem.room >= 200.0 {
    write(pen, "{gem.layers(base)}", gem.heart, 300.0, white, opacity: 0.75 * opacity)
  }
}
