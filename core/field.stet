// Which chunks are in an aim's field. The field is convex, so those of a row along x are all next
// to each other, and only where they start and end has to be worked out.
//
// Lengths here are in chunks, and are measured from the low corner of the camera's chunk. So they
// round alike wherever in the world the camera is.

import vectors { Vec3, vec3 }
import ./aim { Aim, plane_count }
import ./bits { lanes_from }
import ./cells { max_edge }
import ./grid { is_in_same_panel, panel_width, place_in_panel, place_in_strip, strip_length }
import ./space { Chunk, Region }

// Each plane is moved out by this much, so that rounding never drops a chunk. It's at most a 64th
// of a cell, and over ten times what rounding can come to from one end of the world to the other.
const slack = 1.0 / 4096.0

// The reach grows by this share of itself plus a chunk, for the same reason. With more, a camera
// that's far from the view would take in a wide patch of it where it should just touch.
const reach_slack = 16.0 * F64.epsilon()

// A plane that lies along x is tilted this much, so that it crosses each row somewhere. The slack
// covers that too.
const least_tilt = 1e-18

// Where along x a plane crosses each row. It keeps the chunks from there up, or from there down.
data Bound { at_camera: F64, per_y: F64, per_z: F64, keeps_higher: Bool }

pub type Field {
  pub readonly camera: Chunk,
  // The box around the part of the view that's within reach, unless there's no such part.
  pub readonly in_reach: Region?,
  eye: Vec3<F64>,
  bounds: [Bound; plane_count],
  reach_squared: F64?,
}

pub fn Field.new(aim: Aim, view: Region, edge: Int) -> Field {
  require 1 <= edge <= max_edge, aim.is_in_world(edge)
  claim result.camera == aim.camera(edge)
  claim if result.in_reach is some(part) {
    is_nearest_part(part, view, result.camera)
  } else {
    not view.has(result.camera)
  }

  (camera, size) = (aim.camera(edge), F64(edge))
  eye = (aim.eye - vec3(F64(camera.x), F64(camera.y), F64(camera.z)) * size) / size
  var bounds = [Bound(aim.normals[0], eye); plane_count]
  for k in 1..plane_count { bounds[k] = Bound(aim.normals[k], eye) }
  reach_squared = aim.reach.map(cells => squared(cells / size + (cells / size + 1.0) * reach_slack))
  in_reach = if reach_squared is some(whole) { trimmed(view, camera, eye, whole) } else { view }
  Field { camera, in_reach, eye, bounds, reach_squared }
}

// Some of the reach is spent on getting to the view, so from far outside it only a patch is left.
fn trimmed(view: Region, camera: Chunk, eye: Vec3<F64>, reach_squared: F64) -> Region? {
  claim if result is some(part) { is_nearest_part(part, view, camera) }

  (low, high) = (view.low, view.high)
  x = squared(gap(eye.x, F64(camera.x.clamp(low.x, high.x)) - F64(camera.x)))
  y = squared(gap(eye.y, F64(camera.y.clamp(low.y, high.y)) - F64(camera.y)))
  z = squared(gap(eye.z, F64(camera.z.clamp(low.z, high.z)) - F64(camera.z)))
  xs = try trimmed_range(low.x, high.x, camera.x, within_reach(eye.x, reach_squared - y - z))
  ys = try trimmed_range(low.y, high.y, camera.y, within_reach(eye.y, reach_squared - x - z))
  zs = try trimmed_range(low.z, high.z, camera.z, within_reach(eye.z, reach_squared - x - y))
  Region { low: Chunk(xs.0, ys.0, zs.0), high: Chunk(xs.1, ys.1, zs.1) }
}

// Whether a box is in the view, and has the chunk of it that's nearest to the camera.
pub spec fn is_nearest_part(part: Region, view: Region, camera: Chunk) -> Bool {
  (low, high) = (view.low, view.high)
  low.x <= part.low.x <= max(low.x, min(camera.x, high.x)) <= part.high.x <= high.x
    and low.y <= part.low.y <= max(low.y, min(camera.y, high.y)) <= part.high.y <= high.y
    and low.z <= part.low.z <= max(low.z, min(camera.z, high.z)) <= part.high.z <= high.z
}

// The part of a range that's between two offsets from the camera. The camera's own coordinate
// always counts as between them.
fn trimmed_range(low: i32, high: i32, camera: i32, offsets: (F64, F64)) -> (i32, i32)? {
  claim if result is some((first, last)) {
    low <= first <= max(low, min(camera, high)) <= last <= high
  }

  first = max(camera + offsets.0.ceil().to_int_clamped(-(1 << 32), 0), low)
  last = min(camera + offsets.1.floor().to_int_clamped(0, 1 << 32), high)
  if first <= last { (i32(first), i32(last)) } else { none }
}

// A chunk is wholly beyond a plane just if its innermost corner is.
fn Bound.new(normal: Vec3<F64>, eye: Vec3<F64>) -> Bound {
  innermost = normal.map(part => if part > 0.0 { 1.0 } else { 0.0 })
  tilt = max(normal.x.abs(), least_tilt).copysign(normal.x)
  Bound {
    at_camera: -(normal.dot(innermost - eye) + slack) / tilt,
    per_y: -normal.y / tilt,
    per_z: -normal.z / tilt,
    keeps_higher: tilt > 0.0,
  }
}

// The proofs take the field to be whatever the box and the masks say. That they fit the aim is only
// tested.
pub spec fn Field.has(self, chunk: Chunk) -> Bool {
  opaque

  claim if result { @in_reach is some(part) and part.has(chunk) }

  @in_reach is some(part)
    and part.has(chunk)
    and has_bit(
      @rows_from(corner_of_panel(chunk))[place_in_panel(chunk.z)],
      place_in_strip(chunk.x),
    )
}

// For each strip of the panel that a chunk is in, a mask of the lanes that are in the field.
internal inline fn Field.panel(self, chunk: Chunk) -> [u64; panel_width] {
  claim every other: Chunk {
    if is_in_same_panel(other, chunk) and @in_reach is some(part) and part.has(other) {
      @has(other) == has_bit(result[place_in_panel(other.z)], place_in_strip(other.x))
    }
  }

  @rows_from(corner_of_panel(chunk))
}

fn corner_of_panel(chunk: Chunk) -> Chunk {
  Chunk(i32(chunk.x - place_in_strip(chunk.x)), chunk.y, i32(chunk.z - place_in_panel(chunk.z)))
}

simd fn Field.rows_from(self, corner: Chunk) -> [u64; panel_width] {
  (y, first_z) = (F64(corner.y) - F64(@camera.y), F64(corner.z) - F64(@camera.z))
  var zs = [0.0; panel_width]
  for k in 0..panel_width { zs[k] = first_z + F64(i32(k)) }

  var lows = [-F64.infinity(); panel_width], highs = [F64.infinity(); panel_width]
  if @reach_squared is some(whole) {
    in_layer = whole - squared(gap(@eye.y, y))
    for k in 0..panel_width {
      (lows[k], highs[k]) = within_reach(@eye.x, in_layer - squared(gap(@eye.z, zs[k])))
    }
  }

  for bound in @bounds {
    in_layer = bound.at_camera + bound.per_y * y
    if bound.keeps_higher {
      for k in 0..panel_width { lows[k] = larger(lows[k], in_layer + bound.per_z * zs[k]) }
    } else {
      for k in 0..panel_width { highs[k] = smaller(highs[k], in_layer + bound.per_z * zs[k]) }
    }
  }

  // The ends are made whole before they're moved to the strip, so that the sum is exact.
  camera_lane = F64(@camera.x) - F64(corner.x)
  var rows = [u64(0); panel_width]
  for k in 0..panel_width {
    first = (lows[k].ceil() + camera_lane).to_int_clamped(0, strip_length)
    past = (highs[k].floor() + (camera_lane + 1.0)).to_int_clamped(0, strip_length)
    rows[k] = lanes_from(first) & ~lanes_from(past)
  }

  rows
}

// How far a chunk is from the eye along one axis.
inline fn gap(eye: F64, chunk: F64) -> F64 { larger(larger(chunk - eye, eye - (chunk + 1.0)), 0.0) }

// The range of chunks along an axis whose gap squared is at most `room`. It may be empty.
inline fn within_reach(eye: F64, room: F64) -> (F64, F64) {
  widest_gap = if room >= 0.0 { room.sqrt() } else { -1.0 }
  (eye - 1.0 - widest_gap, eye + widest_gap)
}

inline fn squared(x: F64) -> F64 { x * x }

// Each of these is one instruction, where `max` and `min` would have to look out for a NaN.
inline fn larger(a: F64, b: F64) -> F64 {
  if a > b { a } else { b }
}

inline fn smaller(a: F64, b: F64) -> F64 {
  if a < b { a } else { b }
}
