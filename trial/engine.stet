// Plays the part of an engine that may not panic by accident. test/engine.sh releases it outside
// the package, where each guard has to be proved from just what a game can ask.
//
// Its arguments are an aim's eye, direction, up, angles and any reach. It prints the sizes of both
// aimed lists, in a world where nothing is loaded.

must only panic explicitly

import caveculler { Aim, Cells, Chunk, Culler, Region }
import vectors { vec3 }

const edge = 16

fn main() {
  numbers = Env.args()
    .map(arg => arg.to_float() else arg.to_inf_or_nan() else panic("each argument is a number"))
  if numbers.size < 11 { panic("an aim has at least 11 numbers") }
  eye = vec3(numbers[0], numbers[1], numbers[2])
  direction = vec3(numbers[3], numbers[4], numbers[5])
  up = vec3(numbers[6], numbers[7], numbers[8])
  (across, high, reach) = (numbers[9], numbers[10], numbers.get(11))
  is_allowed = eye.is_finite()
    and direction.is_finite()
    and up.is_finite()
    and direction.cross(up) != vec3(0.0, 0.0, 0.0)
    and 0.0 < across < 180.0
    and 0.0 < high < 180.0
    and 0.0 <= (reach else 0.0) < F64.infinity()
  if not is_allowed {
    Console.print("refused")
    return
  }

  aim = Aim(eye, direction, up, across, high, reach)
  if not aim.is_in_world(edge) {
    Console.print("refused")
    return
  }

  (culler, view) = (Culler.new(), Region.around(Chunk(0, 0, 0), 2))
  with_cells = culler.aimed_with_cells(aim, view, Cells<edge>.air())
  Console.print("{culler.aimed(aim, view, edge).size} and {with_cells.size}")
}
