// Fills a mesh's triangles with pixels.
import shading { Rgb, Vec2, vec2 }
import ./mesh { Vertex, row_size }
import ./picture { Picture }

// A picture of a pebble shows this far from its middle, in each direction.
pub const reach: F32 = 1.2

pub fn draw(vertices: [Vertex], corners: [Int], size: Size, shade: fn(Vertex) -> Rgb) -> Picture {
  var picture = Picture(size, size)
  var heights = List.filled(size * size, -reach)
  for corner in corners {
    (near, far) = (vertices[corner], vertices[corner + row_size + 1])
    fill(edit picture, edit heights, near, vertices[corner + 1], far, shade)
    fill(edit picture, edit heights, near, far, vertices[corner + row_size], shade)
  }

  picture.soften_outline()
  picture
}

fn on_picture(vertex: Vertex, size: Size) -> Vec2 {
  (vertex.position.xy() + reach) * (F32(size) / (2 * reach)) - 0.5
}

// Triangles overlap by this much, or rounding would leave pinholes between them.
const overlap: F32 = 0.001

fn fill(
  edit picture: Picture,
  edit heights: List<F32>,
  a: Vertex,
  b: Vertex,
  c: Vertex,
  shade: fn(Vertex) -> Rgb,
) {
  size = picture.width
  (p, q, r) = (on_picture(a, size), on_picture(b, size), on_picture(c, size))
  area = (q - p).cross(r - p)
  if area <= 0 { return }  // It faces away.

  (low, high) = (p.min(q).min(r), p.max(q).max(r))
  for y in low.y.ceil().to_int_clamped(0, size)..high.y.ceil().to_int_clamped(0, size) {
    for x in low.x.ceil().to_int_clamped(0, size)..high.x.ceil().to_int_clamped(0, size) {
      offset = vec2(F32(x), F32(y)) - p
      (toward_b, toward_c) = (offset.cross(r - p) / area, (q - p).cross(offset) / area)
      if toward_b < -overlap or toward_c < -overlap or toward_b + toward_c > 1 + overlap {
        continue
      }

      point = a + (b - a) * toward_b + (c - a) * toward_c
      pixel = y * size + x
      if point.position.z <= heights[pixel] { continue }
      heights[pixel] = point.position.z
      picture.expose(pixel, shade(point))
    }
  }
}
