// Cuts a region as a jeweler cuts a brilliant: a band of facets all around, and a flat table in the
// middle. The facets are only for show, and the whole region has one thickness.
import ./plane { Vector }
import ./regions { Region }

// The width of a facet, in spots of the outline. A larger gem has larger facets.
const narrowest_facet = 7
const widest_facet = 16

// A gem with less room than this is left plain. Its facets couldn't be seen, and a scribble makes
// thousands of such gems.
const least_room = 110.0

pub type FacetKind = girdle | kite | star

// `facing` is the bearing toward which the facet slopes down.
pub data Facet { corners: List<Vector>, kind: FacetKind, facing: F64 }

// The heart is the roomiest place in the region, and `room` is its distance from the outline.
pub data Gem { region: Region, facets: List<Facet>, heart: Vector, room: F64 }

pub fn Gem.layers(self, base: Int) -> Int { base + @region.turns }

// A spot on the outline, and the radius of the largest circle in the region that touches it.
data Station { position: Size, spot: Vector, inward: Vector, room: F64 }

fn Station.inset(self, depth: F64) -> Vector { @spot + @inward * min(depth, @room) }

spec fn Station.has_its_circle_in(self, region: Region) -> Bool {
  if @room > 0.0 { regions.holds(region.outline, @spot + @inward * @room) }
}

pub fn cut(region: Region) -> Gem {
  claim identical(result.region, region)

  // The region's count is written at the heart.
  claim if result.room > 0.0 { regions.holds(region.outline, result.heart) }

  roomiest = stations_around(region, narrowest_facet).max_by(it => it.room)
    else panic("an outline has spots")
  (heart, room) = (roomiest.inset(roomiest.room), roomiest.room)
  if room < least_room { return Gem { region, facets: [], heart, room } }
  facet_width = (room / 140.0).to_int_clamped(narrowest_facet, widest_facet)
  stations = stations_around(region, facet_width)
  band = room * 0.6
  var facets = List<Facet>()
  for i in 0..stations.size by 2 { facets.append(facets_at(region.outline, stations, i, band)) }

  Gem { region, facets, heart, room }
}

// The facets meet the outline at the even stations, and each other inside the odd ones.
fn facets_at(outline: [Vector], stations: [Station], i: Size, band: F64) -> List<Facet> {
  (here, between) = (stations[i], stations[i + 1])
  behind = stations[(i + stations.size - 1) % stations.size]
  next = stations[(i + 2) % stations.size]
  peak = between.inset(band * 0.5)
  facing = plane.bearing(-between.inward)
  [
    Facet {
      corners: outline_between(outline, here.position, next.position) + [peak],
      kind: :girdle,
      facing,
    },
    Facet { corners: [peak, next.inset(band), here.inset(band)], kind: :star, facing },
    Facet {
      corners: [here.spot, peak, here.inset(band), behind.inset(band * 0.5)],
      kind: :kite,
      facing: plane.bearing(-here.inward),
    },
  ]
}

fn outline_between(outline: [Vector], from: Size, to: Size) -> List<Vector> {
  List.filled_by((to - from).floor_mod(outline.size) + 1, i => outline[(from + i) % outline.size])
}

fn stations_around(region: Region, facet_width: Int) -> List<Station> {
  claim every station in result { station.has_its_circle_in(region) }

  station_positions(region.outline, facet_width).map(position => station_at(region, position))
}

// An even number of positions, spread evenly from each sharp corner to the next.
fn station_positions(outline: [Vector], facet_width: Int) -> List<Size> {
  var corners = List.filled_by(outline.size, i => Size(i)).filter(i => is_sharp(outline, i))
  if corners.is_empty() { corners.push(0) }
  fewest_facets = 7.ceil_div(corners.size)
  var positions = List<Size>()
  for i, from in corners {
    length = (corners.get(i + 1) else corners[0] + outline.size) - from
    count = 2 * max(length / facet_width, fewest_facets)
    for step in 0..count {
      positions.push((from + length * step / count) % outline.size)
    }
  }

  positions
}

fn is_sharp(outline: [Vector], position: Size) -> Bool {
  (arriving, leaving) = headings_at(outline, position)
  arriving.dot(leaving) < 0.85
}

fn headings_at(outline: [Vector], position: Size) -> (Vector, Vector) {
  arriving = outline[position] - outline[(position + outline.size - 1) % outline.size]
  leaving = outline[(position + 1) % outline.size] - outline[position]
  (arriving.normalize_or_zero(), leaving.normalize_or_zero())
}

fn station_at(region: Region, position: Size) -> Station {
  claim result.has_its_circle_in(region)

  outline = region.outline
  spot = outline[position]
  (arriving, leaving) = headings_at(outline, position)
  inward = (arriving + leaving).normalize_or_zero().perpendicular()
  var room: F64? = none
  for other in outline {
    // This is the radius of the circle that touches the outline here and passes through `other`.
    depth = (other - spot).dot(inward)
    if depth < 1.0 { continue }
    radius = (other - spot).length_squared() / (2.0 * depth)
    room = min(room else radius, radius)
  }

  // Where the region is only a sliver, the circle can slip out between two spots on the far side.
  radius = room else 0.0
  Station {
    position,
    spot,
    inward,
    room: if regions.holds(outline, spot + inward * radius) { radius } else { 0.0 },
  }
}
