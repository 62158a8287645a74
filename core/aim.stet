// Where a camera is and what it's pointed at, as the planes that bound what it takes in.

import vectors { Vec3, vec3 }
import ./cells { max_edge }
import ./eye { Eye, Position }
import ./space { Chunk, is_in_world }

// The pyramid's four sides, and the plane that parts what's ahead of the eye from what's behind.
internal const plane_count = 5

pub type Aim {
  internal readonly eye: Vec3<F64>,
  // The cell that holds the eye.
  cell: [Int; 3],
  // Each plane goes through the eye. Its normal has length 1, and points into the pyramid.
  internal readonly normals: [Vec3<F64>; plane_count],
  internal readonly reach: F64?,
}

// The eye's position and the reach are in cells. `direction` and `up` may have any length, and only
// the part of `up` that's square to the direction counts. The angles are the full ones, from side
// to side and from bottom to top. A mistake panics, so use `Aim.checked` for numbers that may be
// bad.
pub fn Aim.new(
  eye: Vec3<F64>,
  direction: Vec3<F64>,
  up: Vec3<F64>,
  degrees_across: F64,
  degrees_high: F64,
  reach: F64? = none,
) -> Aim {
  require eye.is_finite(), direction.is_finite(), up.is_finite(), span_a_plane(direction, up)
  require 0.0 < degrees_across < 180.0, 0.0 < degrees_high < 180.0
  require 0.0 <= (reach else 0.0) < F64.infinity()

  ahead = unit(wide(direction.x), wide(direction.y), wide(direction.z))
  sideways = square_to_both(direction, up)
  (left, right) = sides(ahead, sideways, degrees_across)
  (bottom, top) = sides(ahead, sideways.cross(ahead), degrees_high)
  cell = [cell_of(eye.x), cell_of(eye.y), cell_of(eye.z)]
  Aim { eye, cell, normals: [left, right, bottom, top, ahead], reach }
}

// Why an aim was refused.
pub type AimMistake =
  // A part of the eye, the direction or up is infinite, or isn't a number.
  | not_finite
  | zero_direction
  | zero_up
  // Up is exactly along or against the direction, as when a player looks straight down.
  | up_along_direction
  | bad_angle
  | bad_reach
  | bad_edge
  | past_last_chunk

// Makes the same aim as `Aim(…)`, but fails where that would panic, or where asking for a list with
// this edge would. So either aimed list can be asked for with no further test.
pub fn Aim.checked(
  eye: Vec3<F64>,
  direction: Vec3<F64>,
  up: Vec3<F64>,
  degrees_across: F64,
  degrees_high: F64,
  edge: Int,
  reach: F64? = none,
) -> Aim fails AimMistake {
  claim if succeeds { 1 <= edge <= max_edge and result.is_in_world(edge) }
  claim if succeeds {
    identical(result, Aim(eye, direction, up, degrees_across, degrees_high, reach))
  }

  claim never panics

  if not (eye.is_finite() and direction.is_finite() and up.is_finite()) { fail :not_finite }
  if not span_a_plane(direction, up) {
    if direction == Vec3.zero() { fail :zero_direction }
    if up == Vec3.zero() { fail :zero_up }
    fail :up_along_direction
  }

  if not (0.0 < degrees_across < 180.0 and 0.0 < degrees_high < 180.0) { fail :bad_angle }
  if not (0.0 <= (reach else 0.0) < F64.infinity()) { fail :bad_reach }
  if not (1 <= edge <= max_edge) { fail :bad_edge }

  aim = Aim(eye, direction, up, degrees_across, degrees_high, reach)
  if not aim.is_in_world(edge) { fail :past_last_chunk }
  aim
}

// The chunk that holds the eye. On a wall between two, that's the higher one.
pub fn Aim.camera(self, edge: Int) -> Chunk {
  require 1 <= edge <= max_edge, @is_in_world(edge)

  Chunk.containing(@cell[0], @cell[1], @cell[2], edge)
}

// Whether the eye isn't past the last chunk.
pub fn Aim.is_in_world(self, edge: Int) -> Bool {
  require 1 <= edge <= max_edge

  is_in_world(@cell[0], edge) and is_in_world(@cell[1], edge) and is_in_world(@cell[2], edge)
}

// Where the eye is in the camera's chunk.
pub fn eye_in_chunk(aim: Aim, edge: Int) -> Eye {
  require 1 <= edge <= max_edge
  claim result.x.cell < edge and result.y.cell < edge and result.z.cell < edge

  Eye {
    x: Position { cell: aim.cell[0].floor_mod(edge), is_on_wall: aim.eye.x == aim.eye.x.floor() },
    y: Position { cell: aim.cell[1].floor_mod(edge), is_on_wall: aim.eye.y == aim.eye.y.floor() },
    z: Position { cell: aim.cell[2].floor_mod(edge), is_on_wall: aim.eye.z == aim.eye.z.floor() },
  }
}

// The ends of an Int are past the last chunk too, so a position that's beyond them is still
// refused.
fn cell_of(position: F64) -> Int { position.floor().to_int_clamped() }

// The normals of two opposite sides of the pyramid.
fn sides(ahead: Vec3<F64>, across: Vec3<F64>, degrees: F64) -> (Vec3<F64>, Vec3<F64>) {
  half = (degrees / 2.0).to_radians()
  (forward, inward) = (ahead * half.sin(), across * half.cos())
  (forward + inward, forward - inward)
}

// Whether neither has length 0, and they aren't exactly along or against each other.
fn span_a_plane(a: Vec3<F64>, b: Vec3<F64>) -> Bool { square_to_both(a, b) != Vec3.zero() }

// The cross product, with length 1 unless it's exactly 0. A plain one could be all rounding error
// for a camera that looks almost along its up, and could overflow or underflow.
fn square_to_both(a: Vec3<F64>, b: Vec3<F64>) -> Vec3<F64> {
  unit(
    difference_of_products(a.y, b.z, a.z, b.y),
    difference_of_products(a.z, b.x, a.x, b.z),
    difference_of_products(a.x, b.y, a.y, b.x),
  )
}

// `fraction * 2^exponent`, which has room for the product of any two floats.
data Wide { fraction: F64, exponent: i32 }

// Zero has an exponent far below any other, so that it never decides a scale.
const exponent_of_zero = -10_000

fn wide(number: F64) -> Wide {
  claim exponent_of_zero <= result.exponent <= -exponent_of_zero

  (fraction, exponent) = number.frexp()
  Wide { fraction, exponent: if number == 0.0 { exponent_of_zero } else { i32(exponent) } }
}

// The number, divided by 2^scale.
fn Wide.over(self, scale: i32) -> F64 { @fraction.ldexp(Int(@exponent) - scale) }

// a * b - c * d, by Kahan's method, which is right to two units in the last place however much
// cancels.
fn difference_of_products(a: F64, b: F64, c: F64, d: F64) -> Wide {
  (wide_a, wide_b, wide_c, wide_d) = (wide(a), wide(b), wide(c), wide(d))
  scale = max(wide_a.exponent + wide_b.exponent, wide_c.exponent + wide_d.exponent)
  (scaled_b, scaled_d) =
    (wide_b.over(scale - wide_a.exponent), wide_d.over(scale - wide_c.exponent))
  rounded = wide_c.fraction * scaled_d
  error = (-wide_c.fraction).mul_add(scaled_d, rounded)
  difference = wide(wide_a.fraction.mul_add(scaled_b, -rounded) + error)
  Wide { ..difference, exponent: difference.exponent + scale }
}

fn unit(x: Wide, y: Wide, z: Wide) -> Vec3<F64> {
  scale = max(x.exponent, max(y.exponent, z.exponent))
  vec3(x.over(scale), y.over(scale), z.over(scale)).normalize_or_zero()
}
