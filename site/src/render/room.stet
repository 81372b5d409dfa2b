// Works out the light that reaches a pebble from each direction, in a room with one window. The
// viewer looks straight down at the table, with x to the right, y down the screen and z up.
import shading { Rgb, Vec2, Vec3, cos, fract, rgb, saturate, sin, sqrt, vec2, vec3 }
import ../rules/looks { Light }

// Angles and sizes are in radians, as the pebble sees them. Even the counts of panes are floats, so
// that one window can turn smoothly into another.
pub data Daylight {
  bearing: F32,
  tilt: F32,
  half_width: F32,
  half_height: F32,
  columns: F32,
  rows: F32,
  high_sky: Rgb,
  low_sky: Rgb,
  trees: Rgb,
  walls: Rgb,
}

pub Daylight is vector

pub fn daylight(light: Light) -> Daylight {
  match light {
    :noon => Daylight {
      bearing: -0.65,
      tilt: 0.8,
      half_width: 0.34,
      half_height: 0.46,
      columns: 2,
      rows: 3,
      high_sky: rgb(4.6, 5.6, 7.2),
      low_sky: rgb(6.6, 6.5, 6.0),
      trees: rgb(1.9, 2.4, 1.5),
      walls: rgb(0.13, 0.125, 0.12),
    }
    :overcast => Daylight {
      bearing: -0.3,
      tilt: 0.8,
      half_width: 0.78,
      half_height: 0.5,
      columns: 3,
      rows: 2,
      high_sky: rgb(1.5, 1.6, 1.8),
      low_sky: rgb(1.3, 1.38, 1.5),
      trees: rgb(0.6, 0.7, 0.72),
      walls: rgb(0.27, 0.29, 0.32),
    }
    :sunset => Daylight {
      bearing: 1.0,
      tilt: 0.95,
      half_width: 0.4,
      half_height: 0.42,
      columns: 2,
      rows: 2,
      high_sky: rgb(6.0, 4.3, 4.2),
      low_sky: rgb(10, 6, 2.2),
      trees: rgb(1.2, 0.5, 0.4),
      walls: rgb(0.09, 0.075, 0.11),
    }
    :skylight => Daylight {
      bearing: 0.35,
      tilt: 0.45,
      half_width: 0.4,
      half_height: 0.26,
      columns: 3,
      rows: 1,
      high_sky: rgb(4.2, 5.6, 7.6),
      low_sky: rgb(5.6, 6.4, 7.2),
      trees: rgb(5.6, 6.4, 7.2),
      walls: rgb(0.08, 0.09, 0.11),
    }
  }
}

// `toward` points at the window's middle, and `glow` is all the light that comes through it.
pub type Room {
  pub readonly day: Daylight,
  pub readonly toward: Vec3,
  across: Vec3,
  up: Vec3,
  pub readonly glow: Rgb,
}

pub fn Room.new(day: Daylight) -> Room {
  outward = vec2(sin(day.bearing), -cos(day.bearing))
  Room {
    day,
    toward: Vec3.of(outward * sin(day.tilt), cos(day.tilt)),
    across: Vec3.of(outward.perpendicular(), 0),
    up: Vec3.of(outward * -cos(day.tilt), sin(day.tilt)),
    glow: day.high_sky.mix(day.low_sky, 0.5) * (day.half_width * day.half_height),
  }
}

const bar_half_width: F32 = 0.028

// A step from 0 to 1, as a rough mirror shows it. This curve is how the slopes of a surface's tiny
// facets are spread in the GGX model, so a blurred window needs no sampling.
fn blurred_edge(x: F32, blur: F32) -> F32 { 0.5 + 0.5 * x / sqrt(x * x + blur * blur) }

// How much glass there is at `x`, along a row of panes.
fn glass_along(x: F32, half_size: F32, panes: F32, blur: F32) -> F32 {
  var glass = blurred_edge(x + half_size, blur) - blurred_edge(x - half_size, blur)
  pane_size = 2 * half_size / panes
  var bar = pane_size - half_size
  while bar < half_size - bar_half_width {
    glass -= blurred_edge(x - bar + bar_half_width, blur)
      - blurred_edge(x - bar - bar_half_width, blur)
    bar += pane_size
  }

  glass
}

// This is 1 in the middle of a sharp pane, and 0 on the wall. `at` is from the window's middle.
pub fn Daylight.glass_at(self, at: Vec2, blur: F32) -> F32 {
  glass_along(at.x, @half_width, @columns, blur) * glass_along(at.y, @half_height, @rows, blur)
}

fn treetops(x: F32) -> F32 { 4 * fract(x) * (1 - fract(x)) }

pub fn Daylight.outdoors_at(self, at: Vec2, blur: F32) -> Rgb {
  detail = 1 / (1 + 400 * blur * blur)
  skyline =
    (0.04 * treetops(at.x * 4.3) + 0.02 * treetops(at.x * 11 + 0.4)) * detail - 0.62 * @half_height
  sky = @low_sky.mix(@high_sky, blurred_edge(at.y, 0.2 + blur))
  @trees.mix(sky, blurred_edge(at.y - skyline, blur))
}

// What a mirror with this much blur shows in one direction.
pub fn Room.reflection(self, direction: Vec3, blur: F32) -> Rgb {
  facing = direction.dot(@toward)
  at = vec2(direction.dot(@across), direction.dot(@up)) * (2 / max(1 + facing, 0.01))
  window = @day.outdoors_at(at, blur) * @day.glass_at(at, blur)

  // The walls end at the table, and the one across from the window is the brightest.
  wall = @day.walls * 0.55 + @glow * (0.24 * saturate(0.25 - facing))
  window + wall * (0.15 + 0.85 * blurred_edge(direction.z, blur))
}

// The light on a matte surface. A window is wide, so its light wraps a little way round the stone.
pub fn Room.diffuse(self, normal: Vec3) -> Rgb {
  lit = saturate((normal.dot(@toward) + 0.45) / 1.45)
  @glow * (lit * lit) + @day.walls * (0.6 + 0.4 * normal.z)
}
