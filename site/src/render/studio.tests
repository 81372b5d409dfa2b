import ../rules/looks { Color, Factor }
import ../rules/rounds { Suspect, plain_look }

fn pebble_in(edit studio: Studio, scene: Scene, size: Size) -> Picture {
  photograph(edit studio, scene, size).pebble
}

fn every_look() -> List<Look> {
  var looks = List<Look>()
  for shape in Shape.all {
    for color in Color.all {
      for light in Light.all { looks.push(Look { shape, color, light }) }
    }
  }

  looks
}

fn brightest_green(picture: Picture) -> u8 {
  var brightest: u8 = 0
  for pixel in 0..picture.width * picture.height {
    brightest = max(brightest, picture.bytes[4 * pixel + 1])
  }

  brightest
}

test "in every look, neighboring steps give different pictures" (look: Look, step: Step) {
  set_time_limit(120s)
  var studio = open()
  neighbor = if step == 1 { 2 } else { step - 1 }
  expect pebble_in(edit studio, still(look, step), 40)
    != pebble_in(edit studio, still(look, neighbor), 40)
}

test "in every look, the highlight gets brighter with polish" {
  set_time_limit(120s)
  var studio = open()
  for look in every_look() {
    peaks = [1, 5, 9, 13, 17, 20].map(
      step => brightest_green(pebble_in(edit studio, still(look, step), 80))
    )
    for i in 1..peaks.size { expect peaks[i] > peaks[i - 1] }
  }
}

// The share of the pebble's pixels in which the two differ by enough to see.
fn percent_unlike(one: Picture, other: Picture) -> Int {
  var covered = 0, unlike = 0
  for pixel in 0..one.width * one.height {
    if one.is_clear(pixel) { continue }
    covered += 1
    gap = [0, 1, 2].sum(i => (Int(one.bytes[4 * pixel + i]) - other.bytes[4 * pixel + i]).abs())
    if gap >= 15 { unlike += 1 }
  }

  100 * unlike / covered
}

fn outline(picture: Picture) -> List<Bool> {
  List.filled_by(picture.width * picture.height, pixel => picture.is_clear(pixel))
}

test "a change of any one factor shows plainly, and touches only what that factor should" {
  set_time_limit(120s)
  var studio = open()
  all = every_look()
  frames = all.map(look => photograph(edit studio, still(look, 10), 48))
  for i, one in frames {
    for j, other in frames[..i] {
      [changed] = Factor.all.filter(factor => all[i].differs_in(all[j], factor)) else continue
      expect percent_unlike(one.pebble, other.pebble) >= 25
      expect (outline(one.pebble) != outline(other.pebble)) == (changed == :shape)
      expect (one.tabletop == other.tabletop) == (changed == :color)
    }
  }
}

// `warmth` is red less blue, and `mottling` is the difference between neighboring pixels.
data Impression { brightness: Int, warmth: Int, mottling: Int, highlight: Int }

fn impression_of(edit studio: Studio, look: Look) -> Impression {
  picture = pebble_in(edit studio, still(look, 10), 100)
  bytes = picture.bytes
  middle = List.filled_by(40 * 40, i => 4 * (100 * (30 + i / 40) + 30 + i % 40))
  Impression {
    brightness: middle.sum(at => Int(bytes[at + 1])) / middle.size,
    warmth: middle.sum(at => Int(bytes[at]) - bytes[at + 2]) / middle.size,
    mottling: middle.sum(at => (Int(bytes[at]) - bytes[at + 4]).abs()) / middle.size,
    highlight: brightest_green(picture),
  }
}

test "each suspect of color or light looks like its name" {
  var studio = open()
  plain = impression_of(edit studio, plain_look)
  dark = impression_of(edit studio, Suspect.darkness.put_on(plain_look))
  expect dark.brightness < plain.brightness - 60
  speckled = impression_of(edit studio, Suspect.speckles.put_on(plain_look))
  expect speckled.mottling > plain.mottling + 10
  cloudy = impression_of(edit studio, Suspect.cloud.put_on(plain_look))
  expect cloudy.highlight < plain.highlight - 20
  sunset = impression_of(edit studio, Suspect.sunset.put_on(plain_look))
  expect sunset.warmth > plain.warmth + 25
}

test "a pebble has no pinholes, and doesn't touch the picture's edge" {
  var studio = open()
  for shape in Shape.all {
    picture = pebble_in(edit studio, still(Look { ..plain_look, shape }, 10), 200)
    for y in 70..130 {
      for x in 50..150 { expect picture.bytes[4 * (200 * y + x) + 3] == 255 }
    }

    for i in 0..200 { expect picture.is_clear(i) and picture.is_clear(200 * i) }
  }
}

test "a change of look leaves no trace when it's over" {
  var studio = open()
  changed = Scene {
    ..still(plain_look, 9),
    former: Look { shape: :bumpy, color: :red, light: :sunset },
  }

  expect pebble_in(edit studio, changed, 60) == pebble_in(edit studio, still(plain_look, 9), 60)
  expect pebble_in(edit studio, Scene { ..changed, lingering: 0.1 }, 60)
    != pebble_in(edit studio, changed, 60)
}

test "the shadow falls away from the window" {
  var studio = open()
  for (light, is_on_right) in [(Light.noon, true), (Light.sunset, false)] {
    top = photograph(edit studio, still(Look { ..plain_look, light }, 9), 10).tabletop
    (left, right) = (top.bytes[4 * (70 * top.width + 67)], top.bytes[4 * (70 * top.width + 133)])
    expect (right < left) == is_on_right
  }
}
