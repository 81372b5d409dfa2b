// Turns amounts of light into pixels.
import shading { Rgb, exp, gray, sqrt }

// There are four bytes to a pixel, as a canvas has them: red, green, blue and opacity.
pub data Picture { width: Size, height: Size, bytes: List<u8> }

pub fn Picture.new(width: Size, height: Size) -> Picture {
  Picture { width, height, bytes: List.filled(4 * width * height, u8(0)) }
}

// Like film, this eases bright light toward white, so a highlight keeps its detail. It's looked up
// by the light's square root, which gives the shadows finer steps.
const film: List<u8> = List.filled_by(1024, i => {
  light = (F32(i) / 512) * (F32(i) / 512)
  u8((gray(1 - exp(-1.5 * light)).to_srgb().r * 255 + 0.5).to_int_clamped(0, 255))
})

fn develop(light: F32) -> u8 { film[(sqrt(light) * 512).to_int_clamped(0, 1023)] }

pub fn Picture.expose(edit self, pixel: Int, light: Rgb) {
  @bytes[4 * pixel] = develop(light.r)
  @bytes[4 * pixel + 1] = develop(light.g)
  @bytes[4 * pixel + 2] = develop(light.b)
  @bytes[4 * pixel + 3] = 255
}

pub fn Picture.is_clear(self, pixel: Int) -> Bool { @bytes[4 * pixel + 3] == 0 }

// Smooths a jagged outline, by fading each pixel that has empty ones beside it.
pub fn Picture.soften_outline(edit self) {
  for pixel in @width..@width * (@height - 1) {
    if @is_clear(pixel) { continue }
    neighbors = [pixel - 1, pixel + 1, pixel - @width, pixel + @width]
    @bytes[4 * pixel + 3] = match neighbors.count(other => @is_clear(other)) {
      0 => 255
      1 => 190
      else => 110
    }
  }
}
