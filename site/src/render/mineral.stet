// The color inside a stone. Nothing here has any say in how its surface reflects.
import shading { Rgb, abs, fract, smoothstep, srgb }
import ../rules/looks { Color }
import ./mesh { Vertex }

// `bands` is how many veins cross the stone's radius. `veined` and `flecked` say roughly how much
// of it is covered.
pub data Mineral { base: Rgb, vein: Rgb, fleck: Rgb, bands: F32, veined: F32, flecked: F32 }

pub Mineral is vector

pub table mineral(color: Color) -> Mineral {
  :cream    => patterned(0xdcd0ba, 0xd0bfa2, 0xbfae92, bands: 1.4, veined: 0.4, flecked: 0.1)
  :black    => patterned(0x1b1b1e, 0x26262a, 0x38383c, bands: 1.4, veined: 0.4, flecked: 0.1)
  :speckled => patterned(0xd8d0c4, 0xd0b3a2, 0x35312f, bands: 1.4, veined: 0.4, flecked: 0.36)
  :red      => patterned(0x8f2c1c, 0xb05a2c, 0x55190f, bands: 1.7, veined: 0.2, flecked: 0.14)
  :green    => patterned(0x0f4f38, 0x2f8a62, 0x0a3526, bands: 4.5, veined: 0.45, flecked: 0.08)
  :blue     => patterned(0x223a80, 0x7f92bd, 0x131f4a, bands: 1.6, veined: 0.06, flecked: 0.24)
  :honey    => patterned(0xa8661f, 0xd6ad72, 0x8a4f16, bands: 3.6, veined: 0.35, flecked: 0.05)
}

fn patterned(base: u32, vein: u32, fleck: u32, bands: F32, veined: F32, flecked: F32) -> Mineral {
  Mineral { base: srgb(base), vein: srgb(vein), fleck: srgb(fleck), bands, veined, flecked }
}

fn zigzag(x: F32) -> F32 { abs(2 * fract(x) - 1) }

pub fn Mineral.color_at(self, point: Vertex, grain: F32) -> Rgb {
  depth = (0.8 * point.in_stone.y + 0.4 * point.in_stone.x + 0.3 * point.swirl) * @bands
  layer = 0.7 * zigzag(depth) + 0.3 * zigzag(2.7 * depth) + 0.14 * (grain - 0.5)
  in_vein = smoothstep(@veined + 0.2, @veined - 0.08, layer)
  in_fleck = smoothstep(@flecked + 0.07, @flecked - 0.07, grain)
  @base.mix(@vein, in_vein).mix(@fleck, in_fleck) * (1.08 - 0.16 * layer)
}
