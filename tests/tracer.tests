// Traces straight lines through cells for sight.tests. They're worked out exactly, in eighths of a
// cell.

import caveculler { Chunk }
import random { Rng }
import vectors { vec3 }
import ../trial/aims { PlainAim, PlainField, Vector, any_aim }

pub type Cell = [Int; 3]

// The cell that a line starts in and the next `count` that it crosses, each with how far the line
// has gone when it gets there. `first_walls` says how many eighths it is to the first wall ahead
// along each axis. Where the line meets an edge or a corner, it passes on a random side.
fn trace(
  edit rng: Rng,
  from: Cell,
  first_walls: Cell,
  direction: Cell,
  count: Int,
) -> List<(Cell, F64)> {
  var axes = [0, 1, 2].filter(axis => direction[axis] != 0), cell = from, to_wall = first_walls
  length = vector_of(direction).length()

  // Each speed divides this, so the times at which the line meets a wall are exact.
  var duration = 1, line: List<(Cell, F64)> = [(cell, 0.0)]
  for axis in axes { duration *= direction[axis].abs() }
  for _ in 0..count {
    rng.shuffle(edit axes)
    axis = axes.min_by(each => to_wall[each] * duration / direction[each].abs()) else break
    cell[axis] += direction[axis].sign()
    line.push((cell, F64(to_wall[axis]) / 8.0 / F64(direction[axis].abs()) * length))
    to_wall[axis] += 8
  }

  line
}

// A line from an eye that's given in eighths of a cell.
pub fn line_from(edit rng: Rng, eye: Cell, direction: Cell, count: Int) -> List<(Cell, F64)> {
  var cell = [0; 3], to_wall = [0; 3]
  for axis in 0..3 {
    cell[axis] = eye[axis].floor_div(8)
    place = eye[axis].floor_mod(8)
    to_wall[axis] = if direction[axis] > 0 { 8 - place } else { place }
  }

  trace(edit rng, cell, to_wall, direction, count)
}

// The cells of a line that goes any way, from a random point in a cell or on its surface.
pub fn random_line(edit rng: Rng, from: Cell) -> List<Cell> {
  direction = [rng.between(-6, 6), rng.between(-6, 6), rng.between(-6, 6)]
  to_wall = [rng.between(0, 8), rng.between(0, 8), rng.between(0, 8)]
  trace(edit rng, from, to_wall, direction, 100).map(step => step.0)
}

// The cells of a line from a random point of one cell to a random point of another.
pub fn line_between(edit rng: Rng, from: Cell, to: Cell) -> List<Cell> {
  var direction = [0; 3], to_wall = [0; 3], count = 0
  for axis in 0..3 {
    steps = to[axis] - from[axis]
    to_wall[axis] = rng.between(0, 8)
    direction[axis] = steps.sign() * max(1, to_wall[axis] + 8 * (steps.abs() - 1) + rng.below(9))
    count += steps.abs()
  }

  trace(edit rng, from, to_wall, direction, count).map(step => step.0)
}

// Its parts are at most `fastest` in size, and aren't all 0.
pub fn any_direction(edit rng: Rng, fastest: Int) -> Cell {
  var direction = [0; 3]
  while direction == [0; 3] {
    for edit part in direction { part = rng.between(-fastest, fastest) }
  }

  direction
}

fn vector_of(cell: Cell) -> Vector { vec3(F64(cell[0]), F64(cell[1]), F64(cell[2])) }

// An aim whose pyramid has a line along one of its edges, so that it only just takes the line in.
// The eye is given in eighths of a cell.
pub fn aim_that_grazes(edit rng: Rng, eighths: Cell, direction: Cell) -> PlainAim {
  (eye, line) = (vector_of(eighths) / 8.0, vector_of(direction))
  aside = Vector.zero().map(_ => rng.float() - 0.5) * line.length()
  loose = PlainAim { ..any_aim(edit rng, Chunk(0, 0, 0), 1), eye, direction: line + aside }
  axes = PlainField(loose, 1)

  // A line that's in the middle would need an angle of 0, which is a caller's mistake.
  angles = [axes.sideways, axes.upward].map(axis => {
    max(2.0 * line.dot(axis).abs().atan2(line.dot(axes.ahead)).to_degrees(), 1e-300)
  })

  PlainAim { ..loose, degrees_across: angles[0], degrees_high: angles[1], reach: none }
}
