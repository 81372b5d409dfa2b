test "a sharp noon window has two columns and three rows of panes" {
  day = daylight(:noon)
  for x in [F32(-0.17), 0.17] {
    for y in [F32(-0.31), 0, 0.31] { expect day.glass_at(vec2(x, y), 0.001) > 0.99 }
  }

  for at in [vec2(0, 0), vec2(0.17, 0.153), vec2(0.17, -0.153), vec2(0.4, 0), vec2(0.17, 0.5)] {
    expect day.glass_at(at, 0.001) < 0.01
  }
}

test "blur spreads a window's light without adding any" {
  blur = each(F32(0.02), 0.1, 0.4)
  var total: F32 = 0
  for i in -2000..2000 { total += glass_along(F32(i) * 0.005, 0.5, 2, blur) * 0.005 }
  expect (total - (1 - 2 * bar_half_width)).abs() < 0.005
}

test "the side that faces the window is the bright one" (light: Light) {
  room = Room(daylight(light))
  away = vec3(-room.toward.x, -room.toward.y, 0).normalize_or_zero()
  expect room.diffuse(room.toward).g > 2 * room.diffuse(away).g
  expect room.reflection(room.toward, 0.1).g > 2 * room.reflection(away, 0.1).g
}
