// The two limits that an aim puts on sight, as masks of lanes. Sight doesn't enter a chunk that's
// outside the field, and doesn't go straight through one where no line from the eye could.

import ./bits { lanes_from }
import ./grid { Strip, panel_width, place_in_panel, place_in_strip, strip_length }
import ./links { Face }
import ./space { Chunk }

// The lanes of a strip that are in the field, and those that sight can't go straight through along
// each axis.
internal data Limit { inside: u64, x: u64, y: u64, z: u64 }

const no_limit = Limit { inside: u64.max_value(), x: 0, y: 0, z: 0 }

// The same for each strip of a panel, from `first` on.
internal data Limits {
  first: StripIndex,
  inside: [u64; panel_width],
  x: [u64; panel_width],
  y: [u64; panel_width],
  z: [u64; panel_width],
}

// Which strip of a panel.
type StripIndex = Int where 0 <= it < panel_width

const no_lanes = [u64(0); panel_width]

// This is only there to be passed where limits aren't read.
internal const unused_limits = Limits {
  first: 0,
  inside: no_lanes,
  x: no_lanes,
  y: no_lanes,
  z: no_lanes,
}

// The limits from a chunk's strip on, for the lanes on one side of the camera. `inside` has the
// field's masks for that chunk's panel.
internal inline fn Limits.new(
  camera: Chunk,
  corner: Chunk,
  inside: [u64; panel_width],
  is_rising: Bool,
) -> Limits {
  claim result.first == place_in_panel(corner.z) and result.inside == inside
  claim every place in 0..panel_width { result.is_right_at(camera, corner, is_rising, place) }

  if is_rising {
    limits_on_side<1>(camera, corner, inside)
  } else {
    limits_on_side<0>(camera, corner, inside)
  }
}

// A line crosses a chunk from face to face along an axis only if it gains as much along that axis
// as along any other. So it can't if the chunk is two or more steps farther along another.
simd fn limits_on_side<rising>(camera: Chunk, corner: Chunk, inside: [u64; panel_width]) -> Limits {
  claim result.first == place_in_panel(corner.z) and result.inside == inside
  claim every place in 0..panel_width { result.is_right_at(camera, corner, rising == 1, place) }

  first = place_in_panel(corner.z)
  camera_lane = Int(camera.x) - corner.x + place_in_strip(corner.x)
  (dy, first_dz) = ((Int(corner.y) - camera.y).abs(), Int(corner.z) - first - camera.z)
  var x = no_lanes, y = no_lanes, z = no_lanes
  for k in 0..panel_width {
    dz = (first_dz + k).abs()
    x[k] = ~at_least<rising>(max(dy, dz) - 1, camera_lane)
    y[k] = if dz >= dy + 2 { u64.max_value() } else { at_least<rising>(dy + 2, camera_lane) }
    z[k] = if dy >= dz + 2 { u64.max_value() } else { at_least<rising>(dz + 2, camera_lane) }
  }

  Limits { first, inside, x, y, z }
}

// Whether one strip's masks bar just the chunks that are too far aside.
internal spec fn Limits.is_right_at(
  self,
  camera: Chunk,
  corner: Chunk,
  is_rising: Bool,
  place: StripIndex,
) -> Bool {
  dy = (Int(corner.y) - camera.y).abs()
  dz = (Int(corner.z) - place_in_panel(corner.z) + place - camera.z).abs()
  every lane in 0..strip_length {
    x = Int(corner.x) - place_in_strip(corner.x) + lane
    dx = if is_rising { x - camera.x } else { camera.x - x }
    has_bit(@x[place], lane) == (max(dy, dz) >= dx + 2)
      and has_bit(@y[place], lane) == (max(dx, dz) >= dy + 2)
      and has_bit(@z[place], lane) == (max(dx, dy) >= dz + 2)
  }
}

// A number of lanes along x, which may span the whole world.
type LaneOffset = Int where -(1 << 34) <= it <= 1 << 34

// The lanes that are at least some steps up, or down, from the camera's.
inline fn at_least<rising>(steps: LaneOffset, camera_lane: LaneOffset) -> u64 {
  claim every lane in 0..strip_length {
    has_bit(result, lane)
      == ((if rising == 1 { lane - camera_lane } else { camera_lane - lane }) >= steps)
  }

  if rising == 1 { lanes_from(camera_lane + steps) } else { ~lanes_from(camera_lane - steps + 1) }
}

internal inline fn Limits.at(self, strip: Size, is_aimed: Bool) -> Limit {
  require @first + strip < panel_width

  if not is_aimed { return no_limit }
  place = @first + strip
  Limit { inside: @inside[place], x: @x[place], y: @y[place], z: @z[place] }
}

// The lanes of a strip in which sight may go between two faces.
internal inline fn Limit.joining(self, strip: Strip, a: Face, b: Face) -> u64 {
  require a != b
  claim every lane in 0..strip_length { has_bit(result, lane) == @connects(strip, lane, a, b) }

  strip.joining(a, b) & @inside & ~@barring(a, b)
}

internal spec fn Limit.connects(self, strip: Strip, lane: Int, a: Face, b: Face) -> Bool {
  strip.connects(lane, a, b) and has_bit(@inside, lane) and not has_bit(@barring(a, b), lane)
}

inline fn Limit.barring(self, a: Face, b: Face) -> u64 {
  match (a, b) {
    (:low_x, :high_x) | (:high_x, :low_x) => @x
    (:low_y, :high_y) | (:high_y, :low_y) => @y
    (:low_z, :high_z) | (:high_z, :low_z) => @z
    else => 0
  }
}
