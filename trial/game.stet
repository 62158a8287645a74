// Plays the part of a game that digs, and asks for each kind of list. test/add.sh releases it
// outside the package, with an edge for each way to flood a chunk.

import caveculler { Aim, Cells, Chunk, Culler, Region }
import vectors { vec3 }

const edge = 16

fn main() {
  // This world is solid rock below y = 0.
  var world = Map<Chunk, Cells<edge>>(), culler = Culler.new()
  for x in -4..=4 {
    for y in -4..0 {
      for z in -4..=4 {
        chunk = Chunk(i32(x), i32(y), i32(z))
        world[chunk] = Cells<edge>.solid()
        culler.load(chunk, world[chunk])
      }
    }
  }

  // The camera is in cell (8, 2, 8). It sees 4 chunks each way, in a world that's 8 high.
  camera = Chunk.containing(8, 2, 8, edge)
  view = Region.around(camera, 4).with_heights(-4, 3)
  culler.look(camera, view)
  Console.print("{culler.seen().size} of 648 chunks")  // 405: sky and topsoil

  // Dig a shaft through one chunk. Mark a chunk whenever its cells change.
  dug = Chunk(0, -1, 0)
  for y in 0..edge { world[dug].set_solid(8, y, 8, false) }
  culler.mark_edited(dug)

  // Each frame, refresh what was edited, look, and draw what's seen.
  culler.refresh(chunk => world.get(chunk))
  culler.look(camera, view)
  Console.print("{culler.seen().size} of 648 chunks")  // 406

  // Or, for an aimed frame, list only what the camera is pointed at, and draw that as it comes.
  var to_draw = List<Chunk>()
  (eye, direction, up) = (vec3(8.5, 2.6, 8.5), vec3(1.0, -0.2, 0.0), vec3(0.0, 1.0, 0.0))
  aim = Aim(eye, direction, up, degrees_across: 100.0, degrees_high: 70.0, reach: 60.0)
  culler.aimed_into(aim, view, edge, edit to_draw)
  Console.print("{to_draw.size} of 648 chunks")  // 67, with an edge of 16

  // Dig a closed cellar beside the shaft. Give the cells of the camera's chunk after the refresh,
  // and sight leaves that chunk only where the air around the eye does.
  for x in 2..6 { world[dug].set_solid(x, 3, 3, false) }
  culler.mark_edited(dug)
  culler.refresh(chunk => world.get(chunk))
  in_cellar = Aim(vec3(2.5, 3.5 - F64(edge), 3.5), direction, up, 100.0, 70.0)
  culler.aimed_with_cells_into(in_cellar, view, world[in_cellar.camera(edge)], edit to_draw)
  Console.print("{to_draw.size} of 648 chunks")  // 1
}
