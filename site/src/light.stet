// The color that a thickness of crystal shows through the filter.
//
// Real quartz twists each color of light by a different angle, so its tint goes around a cycle as
// it gets thicker, and back around as the filter is turned. This keeps that behavior, with a cycle
// of tints that were picked by eye so that neighboring thicknesses are easy to tell apart.

// Each part runs from 0 to 255.
pub data Color { r: F64, g: F64, b: F64 }
pub Color is vector

fn rgb(r: F64, g: F64, b: F64) -> Color { Color { r, g, b } }

pub const white = rgb(255.0, 255.0, 255.0)
pub const night = rgb(9.0, 9.0, 20.0)

const tints: List<Color> = [
  rgb(10.0, 190.0, 105.0),  // emerald
  rgb(255.0, 212.0, 48.0),  // citrine
  rgb(255.0, 122.0, 24.0),  // fire opal
  rgb(228.0, 24.0, 84.0),   // ruby
  rgb(152.0, 48.0, 226.0),  // amethyst
  rgb(36.0, 92.0, 248.0),   // sapphire
  rgb(28.0, 208.0, 232.0),  // aquamarine
]

// A filter looks the same after half a turn. Its angle is in degrees, and at `crossed` it's at
// right angles to the fixed filter below the slide.
pub const half_turn = 180.0
pub const crossed = 90.0

pub fn tint(layers: Int, filter: F64) -> Color {
  place = F64(layers) + (crossed - filter) / half_turn * F64(tints.size)
  before = place.floor().to_int_clamped()
  pure = tints[before.floor_mod(tints.size)].mix(
    tints[(before + 1).floor_mod(tints.size)],
    place - place.floor(),
  )

  // Thick crystal is paler, which tells it from the thin crystal that's one cycle back.
  if layers < tints.size { pure } else { pure.mix(white, 0.38) }
}

// How brightly the crystal is lit, from 0 when the filters are in line to 1 when they're crossed.
pub fn glow(filter: F64) -> F64 { min(filter.to_radians().sin().abs() * 1.6, 1.0) }

pub fn Color.mix(self, other: Color, amount: F64) -> Color { self + (other - self) * amount }

pub fn Color.css(self, opacity: F64 = 1.0) -> Text {
  "rgb({@r.round()} {@g.round()} {@b.round()} / {opacity.to_fixed(3)})"
}

// The color for writing on this one.
pub fn Color.ink(self) -> Color {
  if 0.3 * @r + 0.59 * @g + 0.11 * @b > 122.0 { night } else { white }
}

fn difference(a: Color, b: Color) -> F64 {
  (a.r - b.r).abs() + (a.g - b.g).abs() + (a.b - b.b).abs()
}

test "at every angle, the thicknesses from 0 to 9 all look different" {
  for degrees in 0..180 {
    for thick in 0..=9 {
      for thin in 0..thick {
        expect difference(tint(thin, F64(degrees)), tint(thick, F64(degrees))) > 60.0
      }
    }
  }
}

test "turning the filter changes every color, and half a turn brings it back" {
  layers = each(-3..12)
  expect difference(tint(layers, 0.0), tint(layers, crossed)) > 60.0
  expect difference(tint(layers, 20.0), tint(layers, 20.0 + half_turn)) < 0.001
}
