// The two limits that an aim puts on sight, as masks of lanes. Sight doesn't enter a chunk that's
// outside the field, and doesn't go straight through one where no line from the eye could.

import hint
import ./bits { lanes_from }
import ./field { Field }
import ./grid { Strip, panel_width, place_in_panel, place_in_strip }
import ./links { pair_count, pair_of }
import ./space { Chunk }

// The lanes of a strip that are in the field, and those that sight can't go straight through along
// each axis.
internal data Limit { inside: u64, x: u64, y: u64, z: u64 }

internal const no_limit = Limit { inside: u64.max_value(), x: 0, y: 0, z: 0 }

// The same for each strip of a panel, from `first` on.
internal data Limits {
  first: Place,
  inside: [u64; panel_width],
  x: [u64; panel_width],
  y: [u64; panel_width],
  z: [u64; panel_width],
}

type Place = Int where 0 <= it < panel_width

const no_lanes = [u64(0); panel_width]

// This is only there to be passed where limits aren't read.
internal const unused_limits = Limits {
  first: 0,
  inside: no_lanes,
  x: no_lanes,
  y: no_lanes,
  z: no_lanes,
}

// The limits from a chunk's strip on, for the lanes on one side of the camera.
internal inline fn Limits.new(field: Field, corner: Chunk, is_rising: Bool) -> Limits {
  if is_rising { limits_on_side<1>(field, corner) } else { limits_on_side<0>(field, corner) }
}

// A line crosses a chunk from face to face along an axis only if it gains as much along that axis
// as along any other. So it can't if the chunk is two or more steps farther along another.
simd fn limits_on_side<rising>(field: Field, corner: Chunk) -> Limits {
  hint.no_inline()
  first = place_in_panel(corner.z)
  camera_lane = Int(field.camera.x) - corner.x + place_in_strip(corner.x)
  (dy, first_dz) = ((Int(corner.y) - field.camera.y).abs(), Int(corner.z) - first - field.camera.z)
  var x = no_lanes, y = no_lanes, z = no_lanes
  for k in 0..panel_width {
    dz = (first_dz + k).abs()
    x[k] = ~at_least<rising>(max(dy, dz) - 1, camera_lane)
    y[k] = if dz >= dy + 2 { u64.max_value() } else { at_least<rising>(dy + 2, camera_lane) }
    z[k] = if dy >= dz + 2 { u64.max_value() } else { at_least<rising>(dz + 2, camera_lane) }
  }

  Limits { first, inside: field.panel(corner), x, y, z }
}

type Steps = Int where -(1 << 34) <= it <= 1 << 34

// The lanes that are at least some steps up, or down, from the camera's.
inline fn at_least<rising>(steps: Steps, camera_lane: Steps) -> u64 {
  if rising == 1 { lanes_from(camera_lane + steps) } else { ~lanes_from(camera_lane - steps + 1) }
}

internal inline fn Limits.at(self, strip: Size) -> Limit {
  require @first + strip < panel_width

  place = @first + strip
  Limit { inside: @inside[place], x: @x[place], y: @y[place], z: @z[place] }
}

// A strip, without the links that sight may not use.
internal inline fn Limit.applied_to(self, strip: Strip) -> Strip {
  var blocked = strip.blocked
  for pair in 0..pair_count { blocked[pair] |= ~@inside }
  blocked[pair_of(:low_x, :high_x)] |= @x
  blocked[pair_of(:low_y, :high_y)] |= @y
  blocked[pair_of(:low_z, :high_z)] |= @z
  Strip { blocked }
}
