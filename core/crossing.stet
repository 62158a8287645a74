// Carries sight through one panel, a strip of 64 chunks at a time.
//
// A chunk is left by every face that links to *any* face that it was entered by. A search that
// stopped at the first way into a chunk would lose sight lines that come in by another.

import ./bits { spread_down, spread_up }
import ./grid { Strip, strip_length }
import ./links { Face, pair_of }

// Which way sight goes along each axis. Bits 0, 1 and 2 are set if it rises along x, y and z.
internal type Heading = Int where 0 <= it < 8

// Each function here has a mask of lanes for each row, from near to far. `along_x` and `along_y`
// come in with the chunks that sight enters along those axes, and go out with those that it enters
// in the next strip and in the next layer. `seen` gets the chunks that it reaches. Along z, sight
// enters the first row, and what it enters after the last one is returned.

// Crosses some strips, which are in order of z. Only `lanes` are in the view.
internal fn cross_strips(
  strips: [Strip],
  heading: Heading,
  lanes: u64,
  edit along_x: [u64],
  edit along_y: [u64],
  along_z: u64,
  edit seen: [u64],
) -> u64 {
  require along_x.size == strips.size, along_y.size == strips.size, seen.size == strips.size

  // With a copy for each heading, the words that a strip is read at are constants.
  match heading {
    0 => cross<0>(strips, lanes, edit along_x, edit along_y, along_z, edit seen)
    1 => cross<1>(strips, lanes, edit along_x, edit along_y, along_z, edit seen)
    2 => cross<2>(strips, lanes, edit along_x, edit along_y, along_z, edit seen)
    3 => cross<3>(strips, lanes, edit along_x, edit along_y, along_z, edit seen)
    4 => cross<4>(strips, lanes, edit along_x, edit along_y, along_z, edit seen)
    5 => cross<5>(strips, lanes, edit along_x, edit along_y, along_z, edit seen)
    6 => cross<6>(strips, lanes, edit along_x, edit along_y, along_z, edit seen)
    else => cross<7>(strips, lanes, edit along_x, edit along_y, along_z, edit seen)
  }
}

// Crosses rows in which every chunk is open.
internal inline fn cross_open(
  is_rising: Bool,
  lanes: u64,
  edit along_x: [u64],
  edit along_y: [u64],
  along_z: u64,
  edit seen: [u64],
) -> u64 {
  require along_x.size == seen.size, along_y.size == seen.size

  var reached = along_z, row: Size = 0
  while row < seen.size and reached != lanes {
    entered = along_x[row] | along_y[row] | reached
    reached = lanes & spread_x(entered, u64.max_value(), is_rising)
    (along_x[row], along_y[row], seen[row]) =
      (into_next_strip(reached, is_rising), reached, reached)
    row += 1
  }

  // Once a whole row is reached, so is each one after it.
  along_x[row..].fill(into_next_strip(reached, is_rising))
  along_y[row..].fill(reached)
  seen[row..].fill(reached)
  reached
}

// Sight that leaves a strip's last lane enters the next strip's first.
internal inline fn into_next_strip(leaving: u64, is_rising: Bool) -> u64 {
  if is_rising { leaving >> (strip_length - 1) } else { leaving <<% (strip_length - 1) }
}

internal inline fn into_next_lane(leaving: u64, is_rising: Bool) -> u64 {
  if is_rising { leaving <<% 1 } else { leaving >> 1 }
}

inline fn spread_x(seeds: u64, open: u64, is_rising: Bool) -> u64 {
  if is_rising { spread_up(seeds, open) } else { spread_down(seeds, open) }
}

// For each axis, a mask of the chunks of a strip that sight enters along that axis.
data Flow { x: u64, y: u64, z: u64 }

simd fn cross<heading>(
  strips: [Strip],
  lanes: u64,
  edit along_x: [u64],
  edit along_y: [u64],
  along_z: u64,
  edit seen: [u64],
) -> u64 {
  require along_x.size == strips.size, along_y.size == strips.size, seen.size == strips.size

  is_rising = (heading & 1) != 0
  var z = along_z
  for row in 0..strips.size {
    strip = strips[if (heading & 4) != 0 { row } else { strips.size - 1 - row }]
    entering = Flow { x: along_x[row], y: along_y[row], z }

    if (entering.x | entering.y | z) == 0 {
      seen[row] = 0
      continue
    }

    // Sight that leaves a chunk along x goes on through each next one that's open from end to end.
    straight = ~strip.blocked[pair_of(:low_x, :high_x)]
    leaving_x = spread_x(passing<heading, 0>(strip, entering), straight, is_rising)
    entered = Flow { ..entering, x: entering.x | (into_next_lane(leaving_x, is_rising) & lanes) }

    seen[row] = entered.x | entered.y | entered.z
    along_x[row] = into_next_strip(leaving_x, is_rising)
    along_y[row] = passing<heading, 1>(strip, entered)
    z = passing<heading, 2>(strip, entered)
  }

  z
}

// The chunks in which a face that sight came in by links to the far face along an axis.
inline fn passing<heading, axis>(strip: Strip, entered: Flow) -> u64 {
  exit = far_face(heading, axis)
  (entered.x & ~strip.blocked[pair_of(far_face(~heading, 0), exit)])
    | (entered.y & ~strip.blocked[pair_of(far_face(~heading, 1), exit)])
    | (entered.z & ~strip.blocked[pair_of(far_face(~heading, 2), exit)])
}

// The face that sight leaves by along an axis. It enters by that of the opposite heading.
inline fn far_face(heading: Int, axis: Int) -> Face {
  is_rising = ((heading >> axis) & 1) == 1
  match axis {
    0 => if is_rising { :high_x } else { :low_x }
    1 => if is_rising { :high_y } else { :low_y }
    else => if is_rising { :high_z } else { :low_z }
  }
}
