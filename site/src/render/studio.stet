// Takes pictures of pebbles. This and the files that it uses run as Wasm, in workers.
import shading { gray, vec2 }
import extra/space { Mat3, Quat }
import ../rules/looks { Light, Look, Shape }
import ../rules/polish { Finish, Step }
import ./mesh { Vertex }
import ./mineral { Mineral, mineral }
import ./noise { Grain }
import ./picture { Picture }
import ./raster
import ./room { Room, daylight }
import ./surface { Surface }
import ./tabletop

pub type Pose = Quat<F32>

// While a pebble's look is changing, `lingering` is how much is left of `former`, from 1 down to 0.
pub data Scene { look: Look, former: Look, lingering: F32 = 0, step: Step, pose: Pose }

pub fn still(look: Look, step: Step) -> Scene {
  Scene { look, former: look, step, pose: Quat.identity() }
}

fn Scene.finish(self) -> Finish { Finish.at(@step) }

// No look, pose or change of look has any effect on the finish that's drawn.
pub proof fn only_the_step_sets_the_finish(a: Scene, b: Scene) {
  claim (a.finish() == b.finish()) == (a.step == b.step)
}

fn Scene.room(self) -> Room {
  now = daylight(@look.light)
  Room(now + (daylight(@former.light) - now) * @lingering)
}

fn Scene.mineral(self) -> Mineral {
  now = mineral(@look.color)
  now + (mineral(@former.color) - now) * @lingering
}

spec fn has_shape_of(vertices: [Vertex], scene: Scene) -> Bool {
  (now, former) = (mesh.carve(scene.look.shape), mesh.carve(scene.former.shape))
  turn = Mat3.from_quat(scene.pose)
  vertices.size == now.size and every i, vertex in vertices {
    blend = now[i] + (former[i] - now[i]) * scene.lingering
    identical(vertex.position, turn.apply(blend.position))
      and identical(vertex.normal, turn.apply(blend.normal))
  }
}

// This keeps what's slow to make and the same in every picture.
pub unique type Studio { meshes: Map<Shape, List<Vertex>>, corners: List<Int>, grain: Grain }
  // What's kept for a shape is that shape's own carving.
  claim every shape, kept in @meshes { identical(kept, mesh.carve(shape)) }

export fn open() -> Studio {
  Studio { meshes: Map(), corners: mesh.cell_corners(), grain: Grain() }
}

// The pebble's picture is square, and clear around the pebble, so it can be laid over the table's.
pub data Frame { pebble: Picture, tabletop: Picture }

export fn photograph(edit studio: Studio, scene: Scene, size: Size) -> Frame {
  // Every point of the pebble is shaded with its step's finish, whatever else is in the scene.
  claim before Surface.shade(used) { identical(used, Surface(Finish.at(scene.step))) }
  claim never uses Room.reflection except [Surface.shade]

  // What's drawn has the scene's own shape, and no color or light from outside the scene.
  claim before raster.draw(vertices) { has_shape_of(vertices, scene) }
  claim before mineral(color) { color == scene.look.color or color == scene.former.color }
  claim before daylight(light) { light == scene.look.light or light == scene.former.light }

  vertices = studio.posed(scene)
  (lighting, stone, finish) = (scene.room(), scene.mineral(), Surface(scene.finish()))
  pebble = raster.draw(vertices, studio.corners, size, point => {
    grain = studio.grain.at(point.in_stone * 34)
    finish.shade(point, stone.color_at(point, grain), grain, lighting)
  })

  Frame { pebble, tabletop: tabletop.draw(vertices, lighting) }
}

fn Studio.posed(edit self, scene: Scene) -> List<Vertex> {
  for needed in [scene.look.shape, scene.former.shape] {
    if not @meshes.has(needed) { @meshes[needed] = mesh.carve(needed) }
  }

  turn = Mat3.from_quat(scene.pose)
  shape = @meshes.get(scene.look.shape) else panic("it has just been carved")
  former = @meshes.get(scene.former.shape) else panic("it has just been carved")
  List.filled_by(shape.size, i => {
    vertex = shape[i] + (former[i] - shape[i]) * scene.lingering
    Vertex { ..vertex, position: turn.apply(vertex.position), normal: turn.apply(vertex.normal) }
  })
}

// The window itself, as a pebble sees it.
export fn photograph_window(light: Light, size: Size) -> Picture {
  day = daylight(light)
  scale = 2.5 * max(day.half_width, day.half_height) / F32(size)
  var picture = Picture(size, size)
  for pixel in 0..size * size {
    at = vec2(F32(pixel % size - size / 2), F32(size / 2 - pixel / size)) * scale
    picture.expose(
      pixel,
      gray(0.004) + day.outdoors_at(at, 0.002) * (0.14 * day.glass_at(at, 0.002)),
    )
  }

  picture
}
