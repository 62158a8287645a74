// Carries sight through one panel, a strip of 64 chunks at a time.
//
// A chunk is left by every face that links to *any* face that it was entered by. A search that
// stopped at the first way into a chunk would lose sight lines that come in by another.

part proofs/crossing

import ./bits { spread_down, spread_up }
import ./grid { Strip, panel_width, strip_length }
import ./headings { Heading, far_face, near_face, rises, rises_along_x, rises_along_z, way_of }
import ./limits { Limit, Limits }
import ./links { Face }
import ./points { opposite }
import ./slab { Run, Slab, exit_lane }

// Each function here has a mask of lanes for each row, from near to far. `along_x` and `along_y`
// come in with the chunks that sight enters along those axes, and go out with those that it enters
// in the next strip and in the next layer. `seen` gets the chunks that it reaches. Along z, sight
// enters the first row, and what it enters after the last one is returned.
// `run` says which rows these are, for the claims.

// Crosses some strips, which are in order of z. Only `lanes` are in the view. `limits` only count
// if `aimed` is 1, so that a walk for every direction pays nothing for them.
internal fn cross_strips<aimed>(
  strips: [Strip],
  limits: Limits,
  heading: Heading,
  lanes: u64,
  edit along_x: [u64],
  edit along_y: [u64],
  along_z: u64,
  edit seen: [u64],
  run: ProofOnly<Run>,
) -> u64 {
  require along_x.size == strips.size, along_y.size == strips.size, seen.size == strips.size
  require limits.first + strips.size <= panel_width
  proved require run.is_fed_with(along_x, along_y, along_z)
    and run.has_strips(strips, limits, aimed == 1)
  proved require heading == run.slab.heading and lanes == run.slab.lanes()
  claim run.is_crossed(along_x, along_y, result, seen)

  // With a copy for each heading, the words that a strip is read at are constants.
  match heading {
    0 => cross<0, aimed>(strips, limits, lanes, edit along_x, edit along_y, along_z, edit seen, run)
    1 => cross<1, aimed>(strips, limits, lanes, edit along_x, edit along_y, along_z, edit seen, run)
    2 => cross<2, aimed>(strips, limits, lanes, edit along_x, edit along_y, along_z, edit seen, run)
    3 => cross<3, aimed>(strips, limits, lanes, edit along_x, edit along_y, along_z, edit seen, run)
    4 => cross<4, aimed>(strips, limits, lanes, edit along_x, edit along_y, along_z, edit seen, run)
    5 => cross<5, aimed>(strips, limits, lanes, edit along_x, edit along_y, along_z, edit seen, run)
    6 => cross<6, aimed>(strips, limits, lanes, edit along_x, edit along_y, along_z, edit seen, run)
    else =>
      cross<7, aimed>(strips, limits, lanes, edit along_x, edit along_y, along_z, edit seen, run)
  }
}

// Crosses rows in which every chunk is open.
internal inline fn cross_open(
  is_rising: Bool,
  lanes: u64,
  edit along_x: [u64],
  edit along_y: [u64],
  along_z: u64,
  edit seen: [u64],
  run: ProofOnly<Run>,
) -> u64 {
  require along_x.size == seen.size, along_y.size == seen.size
  proved require run.is_fed_with(along_x, along_y, along_z) and run.is_open(seen.size)
  proved require is_rising == rises(run.slab.heading, 0) and lanes == run.slab.lanes()
  claim run.is_crossed(along_x, along_y, result, seen)

  var reached = along_z, row: Size = 0
  while row < seen.size and reached != lanes {
    invariant row <= seen.size and reached == run.along_z(row, seen.size)
    invariant every k in 0..row {
      run.slab.is_crossed(run.start + k, along_x[k], along_y[k], seen[k])
    }

    spread = spread_x(along_x[row] | along_y[row] | reached, u64.max_value(), is_rising)
    proof {
      open_spread_is_entered(run.slab, run.start + row, spread)
      open_row_is_crossed(run.slab, run.start + row)
      run.passes_on(row, seen.size)
    }

    reached = lanes & spread
    (along_x[row], along_y[row], seen[row]) =
      (into_next_strip(reached, is_rising), reached, reached)
    row += 1
  }

  // Once a whole row is reached, so is each one after it.
  prove every k in row..seen.size {
    run.slab.is_crossed(run.start + k, into_next_strip(reached, is_rising), reached, reached)
      and run.slab.mask(:passes(2), run.start + k) == reached
  } by {
    whole_rows_stay_whole(run, seen.size, row, k)
    open_row_is_crossed(run.slab, run.start + k)
  }

  along_x[row..].fill(into_next_strip(reached, is_rising))
  along_y[row..].fill(reached)
  seen[row..].fill(reached)
  reached
}

// Sight that leaves a strip's last lane enters the next strip's first.
internal inline fn into_next_strip(leaving: u64, is_rising: Bool) -> u64 {
  claim result
    == if has_bit(leaving, if is_rising { strip_length - 1 } else { 0 }) {
      if is_rising { 1 } else { u64(1) << (strip_length - 1) }
    } else {
      0
    }

  if is_rising { leaving >> (strip_length - 1) } else { leaving <<% (strip_length - 1) }
}

internal inline fn into_next_lane(leaving: u64, is_rising: Bool) -> u64 {
  claim every lane in 0..strip_length {
    has_bit(result, lane) == has_bit(leaving, if is_rising { lane - 1 } else { lane + 1 })
  }

  if is_rising { leaving <<% 1 } else { leaving >> 1 }
}

inline fn spread_x(seeds: u64, open: u64, is_rising: Bool) -> u64 {
  claim is_spread(seeds, open, is_rising, result)

  if is_rising { spread_up(seeds, open) } else { spread_down(seeds, open) }
}

// For each axis, a mask of the chunks of a strip that sight enters along that axis.
data Flow { x: u64, y: u64, z: u64 }

simd fn cross<heading, aimed>(
  strips: [Strip],
  limits: Limits,
  lanes: u64,
  edit along_x: [u64],
  edit along_y: [u64],
  along_z: u64,
  edit seen: [u64],
  run: ProofOnly<Run>,
) -> u64 {
  require along_x.size == strips.size, along_y.size == strips.size, seen.size == strips.size
  require limits.first + strips.size <= panel_width
  proved require run.is_fed_with(along_x, along_y, along_z)
    and run.has_strips(strips, limits, aimed == 1)
  proved require heading == run.slab.heading and lanes == run.slab.lanes()
  claim run.is_crossed(along_x, along_y, result, seen)

  var z = along_z
  for row in 0..strips.size {
    invariant z == run.along_z(row, strips.size)
    invariant every k in row..strips.size {
      run.slab.is_fed_with(run.start + k, along_x[k], along_y[k])
    }

    at = if rises_along_z(heading) { row } else { strips.size - 1 - row }
    entering = Flow { x: along_x[row], y: along_y[row], z }
    proof run.passes_on(row, strips.size)

    if (entering.x | entering.y | z) == 0 {
      proof run.slab.dark_row_stays_dark(run.start + row)
      seen[row] = 0
      continue
    }

    limit = limits.at(at, aimed == 1)
    (leaving, reached) = cross_strip<aimed>(
      strips[at],
      limit,
      heading,
      lanes,
      entering,
      proof_only(Run { ..run, start: run.start + row }),
    )
    seen[row] = reached
    (along_x[row], along_y[row], z) = (leaving.x, leaving.y, leaving.z)
  }

  z
}

// Returns what sight goes on to enter, and the chunks of this strip that it reaches.
inline fn cross_strip<aimed>(
  strip: Strip,
  limit: Limit,
  heading: Heading,
  lanes: u64,
  entering: Flow,
  run: ProofOnly<Run>,
) -> (Flow, u64) {
  spec slab = run.slab
  spec row = run.start
  proved require slab.is_valid() and row >= 0 and slab.has_strip(row, strip, limit)
  proved require heading == slab.heading
    and lanes == slab.lanes()
    and entering == fed_flow(slab, row)
  claim slab.is_crossed(row, result.0.x, result.0.y, result.1)
    and result.0.z == slab.mask(:passes(2), row)

  // Sight that leaves a chunk along x goes on through each next one that's open from end to end.
  is_rising = rises_along_x(heading)
  seeds = passing(strip, limit, heading, 0, entering)
  straight = limit.joining(strip, :low_x, :high_x)
    & if aimed == 1 { lanes } else { u64.max_value() }

  // Spreading downward is slow, and an aimed walk crosses much sky here in which nothing spreads.
  is_settled = aimed == 1 and not is_rising and ((seeds >> 1) & straight & ~seeds) == 0
  leaving_x = if is_settled { seeds } else { spread_x(seeds, straight, is_rising) }
  entered = Flow { ..entering, x: entering.x | (into_next_lane(leaving_x, is_rising) & lanes) }
  leaving = Flow {
    x: into_next_strip(leaving_x, is_rising),
    y: passing(strip, limit, heading, 1, entered),
    z: passing(strip, limit, heading, 2, entered),
  }

  proof {
    spread_is_leaving(slab, row, strip, limit, seeds, straight, leaving_x)
    leaving_enters(slab, row, leaving_x)
    passing_is_mask(slab, row, strip, limit, 1, leaving.y)
    passing_is_mask(slab, row, strip, limit, 2, leaving.z)
    entered_is_mask(slab, row, strip, limit)
  }

  (leaving, (entered.x | entered.y | entered.z) & limit.inside)
}

// The chunks in which a face that sight came in by links to the far face along an axis.
inline fn passing(strip: Strip, limit: Limit, heading: Heading, axis: Int, entered: Flow) -> u64 {
  require 0 <= axis < 3
  claim is_passing(strip, limit, heading, axis, entered, result)

  exit = far_face(heading, axis)

  (entered.x & limit.joining(strip, near_face(heading, 0), exit))
    | (entered.y & limit.joining(strip, near_face(heading, 1), exit))
    | (entered.z & limit.joining(strip, near_face(heading, 2), exit))
}
