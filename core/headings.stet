// Which way sight goes along each axis, as it crosses one octant of a view. Axes 0, 1 and 2 are x,
// y and z.

import ./links { Face }
import ./points { opposite }

// Bit k is set if sight rises along axis k. It's a number so that it can be a generic argument, and
// only this module reads its bits.
internal type Heading = Int where 0 <= it < 8

internal spec fn rises(heading: Heading, axis: Int) -> Bool { has_bit(u64(heading), axis) }

internal spec fn way_of(heading: Heading, axis: Int) -> Face {
  if axis == 0 {
    if rises(heading, 0) { :high_x } else { :low_x }
  } else if axis == 1 {
    if rises(heading, 1) { :high_y } else { :low_y }
  } else {
    if rises(heading, 2) { :high_z } else { :low_z }
  }
}

internal inline fn heading_of(x_rises: Bool, y_rises: Bool, z_rises: Bool) -> Heading {
  claim rises(result, 0) == x_rises and rises(result, 1) == y_rises and rises(result, 2) == z_rises

  Int(x_rises) | (Int(y_rises) << 1) | (Int(z_rises) << 2)
}

internal inline fn rises_along_x(heading: Heading) -> Bool {
  claim result == rises(heading, 0)

  is_rising_along(heading, 0)
}

internal inline fn rises_along_z(heading: Heading) -> Bool {
  claim result == rises(heading, 2)

  is_rising_along(heading, 2)
}

// The face by which sight enters a chunk along an axis.
internal inline fn near_face(heading: Heading, axis: Int) -> Face {
  require 0 <= axis < 3
  claim result == opposite(way_of(heading, axis))

  face_across(axis, is_high: not is_rising_along(heading, axis))
}

// The face by which it leaves.
internal inline fn far_face(heading: Heading, axis: Int) -> Face {
  require 0 <= axis < 3
  claim result == way_of(heading, axis)

  face_across(axis, is_high: is_rising_along(heading, axis))
}

inline fn is_rising_along(heading: Heading, axis: Int) -> Bool {
  require 0 <= axis < 3

  ((heading >> axis) & 1) == 1
}

inline fn face_across(axis: Int, is_high: Bool) -> Face {
  match axis {
    0 => if is_high { :high_x } else { :low_x }
    1 => if is_high { :high_y } else { :low_y }
    else => if is_high { :high_z } else { :low_z }
  }
}
