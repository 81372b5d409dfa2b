// Shades one point of a pebble. This is the only place where a finish is used.
import shading { Rgb, gray, saturate, vec3 }
import ../rules/polish { Finish, Step }
import ./mesh { Vertex }
import ./room { Room }

// A finish, in the units that shading needs.
pub type Surface { blur: F32, luster: F32, frost: F32 }

pub fn Surface.new(finish: Finish) -> Surface {
  Surface {
    blur: F32(finish.blur) / 1500,
    luster: F32(finish.luster) / 1000,
    frost: F32(finish.frost) / 1000,
  }
}

// The change of units keeps each step glossier than the one before, in all three ways.
pub proof fn surfaces_keep_their_order(earlier: Step, later: Step) {
  require earlier < later
  claim Surface(Finish.at(later)).blur < Surface(Finish.at(earlier)).blur
  claim Surface(Finish.at(later)).luster > Surface(Finish.at(earlier)).luster
  claim Surface(Finish.at(later)).frost < Surface(Finish.at(earlier)).frost
}

// How much a polished stone reflects when it's seen head on.
const reflectance: F32 = 0.17

// `body` is the mineral's color at this point, and `grain` says how pitted it is, from 0 to 1.
pub fn Surface.shade(self, point: Vertex, body: Rgb, grain: F32, room: Room) -> Rgb {
  // No stone or window makes a reflection any sharper or softer than the finish says.
  claim before Room.reflection(_, _, blur) { identical(blur, @blur) }

  normal = point.normal / point.normal.length()
  mirrored = normal * (2 * normal.z) - vec3(0, 0, 1)

  // Anything reflects more at a glancing angle. This is Schlick's formula for that.
  glance = 1 - saturate(normal.z)
  fresnel = reflectance + 0.6 * (glance * glance) * (glance * glance) * glance

  // Pits scatter white light, and break up the reflection.
  pitting = 1 + 0.5 * @frost * @frost * (grain - 0.5)
  matte = body.mix(gray(0.5), 0.03 * @frost) * room.diffuse(normal)
  gloss = room.reflection(mirrored, @blur) * (fresnel * @luster * pitting)
  (matte * 0.72 + gloss) * point.exposure
}
