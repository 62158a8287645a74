// Plays the part of an engine that may not panic by accident. slow/engine.sh releases it outside
// the package, where each guard has to be proved from just what a game can ask.
//
// Its arguments are an aim's eye, direction, up, angles and any reach. It prints the sizes of both
// aimed lists, in a world where nothing is loaded, or else why the aim was refused.

must only panic explicitly

import caveculler { Aim, Cells, Chunk, Culler, Face, Region }
import vectors { vec3 }

const edge = 16

fn main() {
  numbers = Env.args()
    .map(arg => arg.to_float() else arg.to_inf_or_nan() else panic("each argument is a number"))
  if numbers.size < 11 { panic("an aim has at least 11 numbers") }
  eye = vec3(numbers[0], numbers[1], numbers[2])
  direction = vec3(numbers[3], numbers[4], numbers[5])
  up = vec3(numbers[6], numbers[7], numbers[8])
  aim = Aim.checked(eye, direction, up, numbers[9], numbers[10], edge, numbers.get(11)) catch why {
    Console.print(why.name)
    return
  }

  (culler, view) = (Culler.new(), Region.around(Chunk(0, 0, 0), 2))
  with_cells = culler.aimed_with_cells(aim, view, Cells<edge>.air())
  Console.print("{culler.aimed(aim, view, edge).size} and {with_cells.size}")

  // There's an edge for each way to flood a chunk.
  (x, y, z) = (eye.x.to_int_clamped(), eye.y.to_int_clamped(), eye.z.to_int_clamped())
  call_the_rest<edge>(aim, x, y, z)
  call_the_rest<12>(aim, x, y, z)
  call_the_rest<32>(aim, x, y, z)
}

// Makes each other call that requires something, after just the tests that README.md asks for.
fn call_the_rest<n>(aim: Aim, x: Int, y: Int, z: Int) {
  var culler = Culler.new(), cells = Cells<n>.of((i, j, k) => i == x or j == y or k == z)
  if 0 <= x < n and 0 <= y < n and 0 <= z < n {
    cells.set_solid(x, y, z, not cells.is_solid(x, y, z))
  }

  (first, past) = (Int(i32.min_value()) * n, (Int(i32.max_value()) + 1) * n)
  if not (first <= x < past and first <= y < past and first <= z < past) { return }
  chunk = Chunk.containing(x, y, z, n)
  culler.load(chunk, cells)
  culler.load_all([chunk], _ => Cells<n>.of_rows((_, _) => 1))
  culler.mark_edited(chunk)
  culler.refresh(_ => some(Cells<n>.solid()))
  (a, b) = (Face.all[x.floor_mod(6)], Face.all[y.floor_mod(6)])
  if a != b and culler.links(chunk).connects(a, b) { culler.unload(chunk) }

  if chunk.x < 0 or chunk.y > chunk.z { return }
  view = Region.around(chunk, chunk.x).with_heights(chunk.y, chunk.z)
  culler.look(chunk, view)
  var listed = culler.visible(chunk, view)

  if not aim.is_in_world(n) { return }
  culler.load(aim.camera(n), cells)
  culler.aimed_into(aim, view, n, edit listed)
  culler.aimed_with_cells_into(aim, view, cells, edit listed)
}
