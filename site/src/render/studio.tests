import ../rules/looks { Color }
import ../rules/rounds { plain_look }

fn pebble_in(edit studio: Studio, scene: Scene, size: Size) -> Picture {
  photograph(edit studio, scene, size).pebble
}

fn every_look() -> List<Look> {
  var looks = List<Look>()
  for shape in Shape.all {
    for color in Color.all {
      for light in Light.all { looks.push(Look { shape, color, light }) }
    }
  }

  looks
}

fn brightest_green(picture: Picture) -> u8 {
  var brightest: u8 = 0
  for pixel in 0..picture.width * picture.height {
    brightest = max(brightest, picture.bytes[4 * pixel + 1])
  }

  brightest
}

test "in every look, neighboring steps give different pictures" (look: Look, step: Step) {
  set_time_limit(120s)
  var studio = open()
  neighbor = if step == 1 { 2 } else { step - 1 }
  expect pebble_in(edit studio, still(look, step), 40)
    != pebble_in(edit studio, still(look, neighbor), 40)
}

test "in every look, the highlight gets brighter with polish" {
  set_time_limit(120s)
  var studio = open()
  for look in every_look() {
    peaks = [1, 5, 9, 13, 17, 20].map(
      step => brightest_green(pebble_in(edit studio, still(look, step), 80))
    )
    for i in 1..peaks.size { expect peaks[i] > peaks[i - 1] }
  }
}

test "a pebble has no pinholes, and doesn't touch the picture's edge" {
  var studio = open()
  for shape in Shape.all {
    picture = pebble_in(edit studio, still(Look { ..plain_look, shape }, 10), 200)
    for y in 70..130 {
      for x in 50..150 { expect picture.bytes[4 * (200 * y + x) + 3] == 255 }
    }

    for i in 0..200 { expect picture.is_clear(i) and picture.is_clear(200 * i) }
  }
}

test "a change of look leaves no trace when it's over" {
  var studio = open()
  changed = Scene {
    ..still(plain_look, 9),
    former: Look { shape: :bumpy, color: :red, light: :sunset },
  }

  expect pebble_in(edit studio, changed, 60) == pebble_in(edit studio, still(plain_look, 9), 60)
  expect pebble_in(edit studio, Scene { ..changed, lingering: 0.1 }, 60)
    != pebble_in(edit studio, changed, 60)
}

test "the shadow falls away from the window" {
  var studio = open()
  for (light, is_on_right) in [(Light.noon, true), (Light.sunset, false)] {
    top = photograph(edit studio, still(Look { ..plain_look, light }, 9), 10).tabletop
    (left, right) = (top.bytes[4 * (70 * top.width + 67)], top.bytes[4 * (70 * top.width + 133)])
    expect (right < left) == is_on_right
  }
}
