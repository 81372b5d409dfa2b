// Carves each shape from a sphere. Every shape has the same grid of vertices, on the six faces of a
// cube, so one can melt into another.
import random
import shading { Vec3, cos, exp, ln, saturate, sin, sqrt, vec3 }
import ../rules/looks { Shape }
import ./noise { Waves }

// `in_stone` and `swirl` place the mineral's pattern. `exposure` is below 1 in a hollow.
pub data Vertex { position: Vec3, normal: Vec3, in_stone: Vec3, swirl: F32, exposure: F32 }

pub Vertex is vector

const cells = 48
pub const row_size = cells + 1

// The first corner of each four-sided cell. The others are 1, `row_size` and both further on.
pub fn cell_corners() -> List<Int> {
  var corners = List<Int>()
  for i in 0..6 * row_size * row_size {
    if i % row_size < cells and i / row_size % row_size < cells { corners.push(i) }
  }

  corners
}

fn direction_of(index: Int) -> Vec3 {
  u = F32(index % row_size) * 2 / cells - 1
  v = F32(index / row_size % row_size) * 2 / cells - 1
  on_cube = match index / (row_size * row_size) {
    0 => vec3(u, v, 1)
    1 => vec3(v, u, -1)
    2 => vec3(1, u, v)
    3 => vec3(-1, v, u)
    4 => vec3(v, 1, u)
    else => vec3(u, -1, v)
  }

  on_cube.normalize_or_zero()
}

pub fn carve(shape: Shape) -> List<Vertex> {
  carver = Carver {
    shape,
    lumps: Waves(4, 8, 3),
    wiggles: Waves(11, 14, 11),
    swirls: Waves(5, 12, 3.2),
    knobs: scattered_directions(110),
    facets: scattered_directions(30),
  }

  List.filled_by(6 * row_size * row_size, i => carver.vertex(direction_of(i)))
}

type Carver {
  shape: Shape,
  lumps: Waves,
  wiggles: Waves,
  knobs: List<Vec3>,
  swirls: Waves,
  facets: List<Vec3>,
}

const proportions = vec3(1, 0.8, 0.66)

// A spiral spreads these evenly, and then each is nudged so that the stone doesn't look man-made.
fn scattered_directions(count: Size) -> List<Vec3> {
  var rng = random.new(7)
  List.filled_by(count, i => {
    z = 1 - (2 * F32(i) + 1) / F32(count)
    (ring, angle) = (sqrt(1 - z * z), 2.4 * F32(i))
    (
      vec3(ring * cos(angle), ring * sin(angle), z)
        + noise.any_direction(edit rng) * (1.2 / sqrt(F32(count)))
    ).normalize_or_zero()
  })
}

// How far the shape's own features stand out from a plain pebble.
fn Carver.relief(self, direction: Vec3) -> F32 {
  match @shape {
    :smooth => 0
    :bumpy => 0.072 * (closeness(direction, @knobs, 80) - 0.9)
    :rippled => 0.013 * sin(22 * direction.dot(vec3(0.8, 0.5, 0.3)) + 2 * @swirls.at(direction))
    :faceted => 0.62 * (0.97 / @nearest_facet(direction) - 1)
  }
}

// Adds up a bell around each of `centers`. They're 1 high, and `sharpness` makes them narrower.
fn closeness(direction: Vec3, centers: [Vec3], sharpness: F32) -> F32 {
  var total: F32 = 0
  for center in centers {
    falloff = sharpness * (1 - center.dot(direction))
    if falloff < 24 { total += exp(-falloff) }
  }

  total
}

// The cosine of the angle to the nearest facet. It's a soft maximum, which rounds off the edges.
fn Carver.nearest_facet(self, direction: Vec3) -> F32 {
  1 + ln(closeness(direction, @facets, 70)) / 70
}

fn Carver.position(self, toward: Vec3) -> Vec3 {
  direction = toward.normalize_or_zero()
  direction * proportions * (1 + 0.085 * @lumps.at(direction) + @relief(direction))
}

fn Carver.vertex(self, direction: Vec3) -> Vertex {
  position = @position(direction)
  east = (direction.unit_perpendicular() else panic("a direction isn't zero")) * 0.002
  north = direction.cross(east)
  normal = (@position(direction + east) - position).cross(@position(direction + north) - position)
  Vertex {
    position,
    normal: normal.normalize_or_zero(),
    in_stone: direction * proportions,
    swirl: @swirls.at(direction) + 0.07 * @wiggles.at(direction),
    exposure: saturate(1 + 5 * @relief(direction)),
  }
}
