test "every shape is pebble-sized, and its normals agree with its surface" {
  vertices = carve(Shape.all[each(0..4)])
  for corner in cell_corners() {
    here = vertices[corner]
    (across, down) = (vertices[corner + 1].position, vertices[corner + row_size].position)
    outward = (across - here.position).cross(down - here.position).normalize_or_zero()
    expect here.normal.dot(outward) > 0.95 and outward.dot(here.position) > 0
    expect 0.5 < here.position.length() < 1.2
  }
}

test "the grid has every cell of all six faces" { expect cell_corners().size == 6 * 48 * 48 }
