import ./crystal { Crystal }
import ./plane { polar }

fn round_region(radius: F64, spots: Size) -> Region {
  outline = List.filled_by(spots, i => polar(radius, 360.0 * F64(i) / F64(spots)))
  Region { outline, inside: plane.nearest_point(Vector.zero()), turns: 1 }
}

test "a round gem's heart is its middle" {
  gem = cut(round_region(1500.0, 100))
  expect gem.heart.length() < 1.0 and gem.room.is_near(1500.0, 1.0)
}

type Near = Int where -4 <= it <= 4

// A region's thickness is written at its heart, if there's room.
test "a roomy gem's heart is inside it" (knots: [(Near, Near); 6]) {
  crystal = Crystal.through(knots.map(((x, y)) => plane.at(F64(x), F64(y)) * 800.0)) else return
  for gem in crystal.regions.map(cut) {
    if gem.room < 150.0 { continue }
    expect crystal.line.turns_around(plane.nearest_point(gem.heart)) == gem.region.turns
  }
}

test "a sliver has no room" {
  knots = List.filled(3, Vector.zero()) + [plane.at(0.0, 800.0), Vector.zero(), Vector.zero()]
  crystal = Crystal.through(knots) else panic("no crystal")
  expect crystal.regions.all(region => cut(region).room < 150.0)
}

test "a gem that's too small for facets has none" {
  gem = cut(round_region(100.0, 8))
  expect gem.facets.is_empty()
}
