// Takes a picture of a pebble. This and the files that it uses run as Wasm.
import extra/space { Mat3, Quat }
import ../rules/looks { Look, Shape }
import ../rules/polish { Finish, Step }
import ./mesh { Vertex }
import ./mineral { mineral }
import ./noise { Grain }
import ./picture { Picture }
import ./raster
import ./room { Room, daylight }
import ./surface

pub type Pose = Quat<F32>

// While a pebble's look is changing, `lingering` is how much is left of `former`, from 1 down to 0.
pub data Scene { look: Look, former: Look, lingering: F32 = 0, step: Step, pose: Pose }

// This keeps what's slow to make and the same in every picture.
pub unique type Studio { meshes: List<List<Vertex>>, corners: List<Int>, grain: Grain }

export fn open() -> Studio {
  Studio { meshes: Shape.all.map(mesh.carve), corners: mesh.cell_corners(), grain: Grain() }
}

// The picture is square, and clear where there's no pebble.
export fn photograph(studio: Studio, scene: Scene, size: Size) -> Picture {
  Scene { look, former, lingering, .. } = scene
  lighting =
    Room(daylight(look.light) + (daylight(former.light) - daylight(look.light)) * lingering)
  stone = mineral(look.color) + (mineral(former.color) - mineral(look.color)) * lingering
  finish = surface.Surface(Finish.at(scene.step))
  raster.draw(studio.posed(scene), studio.corners, size, point => {
    grain = studio.grain.at(point.in_stone * 34)
    finish.shade(point, stone.color_at(point, grain), grain, lighting)
  })
}

fn Studio.posed(self, scene: Scene) -> List<Vertex> {
  turn = Mat3.from_quat(scene.pose)
  shape = @meshes[Int(scene.look.shape)]
  former = @meshes[Int(scene.former.shape)]
  List.filled_by(shape.size, i => {
    vertex = shape[i] + (former[i] - shape[i]) * scene.lingering
    Vertex { ..vertex, position: turn.apply(vertex.position), normal: turn.apply(vertex.normal) }
  })
}
