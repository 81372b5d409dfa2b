// Two kinds of solid noise, which are the same on every visit.
import random { Rng }
import shading { Vec3, floor, mix, sin, sqrt, vec3 }

pub fn any_direction(edit rng: Rng) -> Vec3 {
  vec3(F32(rng.normal()), F32(rng.normal()), F32(rng.normal())).normalize_or_zero()
}

data Wave { heading: Vec3, phase: F32 }

// A sum of waves is slow to sample, but it has no creases for a reflection to catch on.
pub type Waves { waves: List<Wave> }

pub fn Waves.new(seed: Int, count: Size, frequency: F32) -> Waves {
  var rng = random.new(seed)
  waves = List.filled_by(count, _ => Wave {
    heading: any_direction(edit rng) * (frequency * F32(0.75 + 0.5 * rng.float())),
    phase: F32(6.28 * rng.float()),
  })

  Waves { waves }
}

// This is mostly between -1 and 1.
pub fn Waves.at(self, point: Vec3) -> F32 {
  var total: F32 = 0
  for wave in @waves { total += sin(point.dot(wave.heading) + wave.phase) }
  total / sqrt(F32(@waves.size))
}

// A repeating cube of random numbers, 32 on a side, which is quick enough to sample at every pixel.
pub type Grain { cells: List<F32> }

pub fn Grain.new() -> Grain {
  Grain { cells: List.filled_by(32 * 32 * 32, i => shading.random(i)) }
}

// This is between 0 and 1.
pub fn Grain.at(self, point: Vec3) -> F32 {
  corner = point.map(floor)
  within = point - corner
  first = (corner.x + 32 * corner.y + 1024 * corner.z).to_int_clamped(-1_000_000, 1_000_000)
  near = mix(@between(first, within.x), @between(first + 32, within.x), within.y)
  far = mix(@between(first + 1024, within.x), @between(first + 1024 + 32, within.x), within.y)
  mix(near, far, within.z)
}

fn Grain.between(self, cell: Int, share: F32) -> F32 {
  mix(@cells[cell & 0x7fff], @cells[(cell + 1) & 0x7fff], share)
}
