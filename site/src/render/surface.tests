import ../rules/looks { Color, Light }
import ./mineral { mineral }
import ./room { daylight }

// A point that mirrors the window, `aside` from its middle.
fn facing_window(room: Room, aside: F32) -> Vertex {
  normal = (room.toward + vec3(aside, aside, 1)).normalize_or_zero()
  Vertex { position: normal, normal, in_stone: normal, swirl: 0, exposure: 1 }
}

test "polish adds the same reflection to a stone of any color" (step: Step, light: Light) {
  (polished, room) = (Surface(Finish.at(step)), Room(daylight(light)))
  matte = Surface { ..polished, luster: 0 }
  point = facing_window(room, each(F32(0), 0.1, 0.4))
  on_white = polished.shade(point, gray(1), 0.3, room).g - matte.shade(point, gray(1), 0.3, room).g
  expect on_white > 0.001
  for color in Color.all {
    body = mineral(color).base
    added = polished.shade(point, body, 0.3, room).g - matte.shade(point, body, 0.3, room).g
    expect (added - on_white).abs() < 0.00001
  }
}
