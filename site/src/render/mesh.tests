import ../rules/rounds { Suspect, plain_look }

test "every shape is pebble-sized, and its normals agree with its surface" {
  vertices = carve(Shape.all[each(0..4)])
  for corner in cell_corners() {
    here = vertices[corner]
    (across, down) = (vertices[corner + 1].position, vertices[corner + row_size].position)
    outward = (across - here.position).cross(down - here.position).normalize_or_zero()
    expect here.normal.dot(outward) > 0.95 and outward.dot(here.position) > 0
    expect 0.5 < here.position.length() < 1.2
  }
}

test "the grid has every cell of all six faces" { expect cell_corners().size == 6 * 48 * 48 }

// How sharply the surface bends along each cell, which is 1 on a ball and negative in a hollow.
fn bends_of(shape: Shape) -> List<F32> {
  vertices = carve(shape)
  cell_corners().map(corner => {
    gap = vertices[corner + 1] - vertices[corner]
    gap.normal.dot(gap.position) / gap.position.dot(gap.position)
  })
}

test "bumps have hollows between them, facets are flat, and the plain pebble has neither" {
  for (look, has_hollows, has_flats) in [
    (plain_look, false, false),
    (Suspect.bumps.put_on(plain_look), true, false),
    (Suspect.facets.put_on(plain_look), false, true),
  ] {
    bends = bends_of(look.shape)
    expect (bends.count(bend => bend < -0.3) > bends.size / 4) == has_hollows
    expect (bends.count(bend => bend.abs() < 0.5) > bends.size / 4) == has_flats
  }
}
