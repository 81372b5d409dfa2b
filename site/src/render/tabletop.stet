// Draws the table under a pebble, with the window's light on it and the pebble's shadow.
import shading { Vec2, rgb, smoothstep, sqrt, vec2 }
import ./mesh { Vertex }
import ./picture { Picture }
import ./room { Room }

// Everything on the table is soft, so a small picture can be stretched to fill the stage.
const width = 200
const height = 100
const pixels_per_unit: F32 = 40

const slate = rgb(0.092, 0.082, 0.07)

// A soft shadow needs no more than an ellipse. `xx`, `xy` and `yy` are its second moments.
data Shadow { center: Vec2, xx: F32, xy: F32, yy: F32 }

// `slant` is how far a point's shadow moves for each unit of its height above the table.
fn cast_shadow(vertices: [Vertex], slant: Vec2) -> Shadow {
  var shadow = Shadow { center: slant * 0.6, xx: 0, xy: 0, yy: 0 }

  // On a ball of radius 1, the average square of a coordinate is a third.
  weight = 3 / F32(vertices.size)
  for vertex in vertices {
    spot = vertex.position.xy() + slant * vertex.position.z
    shadow.xx += spot.x * spot.x * weight
    shadow.xy += spot.x * spot.y * weight
    shadow.yy += spot.y * spot.y * weight
  }

  shadow
}

// This is 0 in the shadow's middle, and 1 at its edge.
fn Shadow.distance(self, at: Vec2) -> F32 {
  Vec2 { x, y } = at - @center
  sqrt(max((@yy * x * x - 2 * @xy * x * y + @xx * y * y) / (@xx * @yy - @xy * @xy), 0))
}

pub fn draw(vertices: [Vertex], room: Room) -> Picture {
  outward = room.toward.xy().normalize_or_zero()
  from_window = cast_shadow(vertices, room.toward.xy() * -0.8)
  from_above = cast_shadow(vertices, Vec2.zero())
  var picture = Picture(width, height)
  for pixel in 0..width * height {
    at = vec2(F32(pixel % width - width / 2), F32(pixel / width - height / 2)) / pixels_per_unit
    in_window = vec2(at.dot(outward.perpendicular()), at.dot(outward)) * 0.22
    pool =
      0.16 + room.day.glass_at(in_window, 0.01 + 0.2 * room.day.half_width * room.day.half_width)
    direct = room.glow * (pool * smoothstep(0.72, 1.22, from_window.distance(at)))
    ambient = room.day.walls * (0.25 + 0.75 * smoothstep(0.8, 1.35, from_above.distance(at)))
    picture.expose(pixel, slate * (direct + ambient))
  }

  picture
}
