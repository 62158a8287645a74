// Why crossing a row with masks gives what sight.stet says of each of its chunks.

part of crossing

// Each seed has gone on through the open lanes after it.
spec fn is_spread(seeds: u64, open: u64, is_rising: Bool, spread: u64) -> Bool {
  every lane in 0..strip_length {
    has_bit(spread, lane)
      == (has_bit(seeds, lane)
        or (has_bit(open, lane) and has_bit(spread, if is_rising { lane - 1 } else { lane + 1 })))
  }
}

spec fn lets_pass(
  strip: Strip,
  limit: Limit,
  heading: Heading,
  axis: Int,
  entered: Flow,
  lane: Int,
) -> Bool {
  way = way_of(heading, axis)
  (has_bit(entered.x, lane) and limit.connects(strip, lane, opposite(way_of(heading, 0)), way))
    or (has_bit(entered.y, lane) and limit.connects(strip, lane, opposite(way_of(heading, 1)), way))
    or (has_bit(entered.z, lane) and limit.connects(strip, lane, opposite(way_of(heading, 2)), way))
}

spec fn is_passing(
  strip: Strip,
  limit: Limit,
  heading: Heading,
  axis: Int,
  entered: Flow,
  passing: u64,
) -> Bool {
  every lane in 0..strip_length {
    has_bit(passing, lane) == lets_pass(strip, limit, heading, axis, entered, lane)
  }
}

// A mask has the slab's lanes that sight can go straight through along x. It may have any others.
spec fn is_straight(slab: Slab, strip: Strip, limit: Limit, straight: u64) -> Bool {
  every lane in slab.low_lane..slab.high_lane + 1 {
    has_bit(straight, lane) == limit.connects(strip, lane, :low_x, :high_x)
  }
}

spec fn fed_flow(slab: Slab, row: Int) -> Flow {
  Flow { x: slab.mask(:is_fed, row), y: slab.mask(:enters(1), row), z: slab.mask(:enters(2), row) }
}

spec fn entered_flow(slab: Slab, row: Int) -> Flow {
  Flow { ..fed_flow(slab, row), x: slab.mask(:enters(0), row) }
}

// A mask has the lanes that sight passes through along x. Past the slab's end it may have any.
spec fn is_leaving(slab: Slab, row: Int, leaving: u64) -> Bool {
  every lane: Int {
    slab.is_past(lane) or has_bit(leaving, lane) == slab.is_true(:passes(0), lane, row)
  }
}

proof fn spread_is_leaving(
  slab: Slab,
  row: Int,
  strip: Strip,
  limit: Limit,
  seeds: u64,
  straight: u64,
  leaving: u64,
) {
  require slab.is_valid(), row >= 0, slab.has_strip(row, strip, limit)
  require is_passing(strip, limit, slab.heading, 0, fed_flow(slab, row), seeds),
    is_straight(slab, strip, limit, straight)
  require is_spread(seeds, straight, rises(slab.heading, 0), leaving)
  claim is_leaving(slab, row, leaving)

  prove every lane: Int {
    slab.is_past(lane) or has_bit(leaving, lane) == slab.is_true(:passes(0), lane, row)
  } by {
    lane_is_leaving(slab, row, strip, limit, seeds, straight, leaving, lane)
  }
}

proof fn lane_is_leaving(
  slab: Slab,
  row: Int,
  strip: Strip,
  limit: Limit,
  seeds: u64,
  straight: u64,
  leaving: u64,
  lane: Int,
) {
  require slab.is_valid(), row >= 0, slab.has_strip(row, strip, limit), not slab.is_past(lane)
  require is_passing(strip, limit, slab.heading, 0, fed_flow(slab, row), seeds),
    is_straight(slab, strip, limit, straight)
  require is_spread(seeds, straight, rises(slab.heading, 0), leaving)
  decreases max(0, slab.lanes_before(lane) + 1)
  claim has_bit(leaving, lane) == slab.is_true(:passes(0), lane, row)

  if 0 <= lane < strip_length {
    lane_is_leaving(slab, row, strip, limit, seeds, straight, leaving, slab.lane_before(lane))
    slab.mask_has(:is_fed, row, lane)
    slab.mask_has(:enters(1), row, lane)
    slab.mask_has(:enters(2), row, lane)
    prove has_bit(seeds, lane)
      == lets_pass(strip, limit, slab.heading, 0, fed_flow(slab, row), lane)
    if slab.has(lane) { slab.enters_along_x(lane, row) }
  }
}

proof fn leaving_enters(slab: Slab, row: Int, leaving: u64) {
  is_rising = rises(slab.heading, 0)
  entered = slab.mask(:is_fed, row) | (into_next_lane(leaving, is_rising) & slab.lanes())

  require slab.is_valid(), row >= 0, is_leaving(slab, row, leaving)

  claim entered == slab.mask(:enters(0), row)
  claim slab.hands_on(
    into_next_strip(leaving, is_rising),
    slab.is_true(:passes(0), exit_lane(slab.heading), row),
  )

  prove every lane in 0..strip_length {
    has_bit(entered, lane) == slab.is_true(:enters(0), lane, row)
  } by {
    if slab.has(lane) { slab.enters_along_x(lane, row) }
  }

  slab.is_mask(entered, :enters(0), row)
}

proof fn passing_is_mask(
  slab: Slab,
  row: Int,
  strip: Strip,
  limit: Limit,
  axis: Int,
  passing: u64,
) {
  require slab.is_valid(),
    slab.has_strip(row, strip, limit),
    is_passing(strip, limit, slab.heading, axis, entered_flow(slab, row), passing)
  claim passing == slab.mask(:passes(axis), row)

  slab.is_mask(passing, :passes(axis), row)
}

proof fn entered_is_mask(slab: Slab, row: Int, strip: Strip, limit: Limit) {
  entered = (slab.mask(:enters(0), row) | slab.mask(:enters(1), row) | slab.mask(:enters(2), row))
    & limit.inside

  require slab.is_valid(), slab.has_strip(row, strip, limit)

  claim entered == slab.mask(:is_entered, row)

  slab.is_mask(entered, :is_entered, row)
}

// An open chunk passes on along each axis whatever enters it.
proof fn open_lane_passes(slab: Slab, row: Int, lane: Int, axis: Int) {
  require slab.is_open(row), 0 <= axis < 3
  claim slab.is_true(:passes(axis), lane, row) == slab.is_true(:is_entered, lane, row)
}

proof fn open_row_is_crossed(slab: Slab, row: Int) {
  reached = slab.mask(:is_entered, row)

  require slab.is_valid(), slab.is_open(row)

  claim slab.is_crossed(row, into_next_strip(reached, rises(slab.heading, 0)), reached, reached)
  claim reached == slab.mask(:passes(2), row)

  slab.is_mask(reached, :passes(1), row)
  open_lane_passes(slab, row, exit_lane(slab.heading), 0)
  slab.mask_has(:is_entered, row, exit_lane(slab.heading))
}

proof fn open_spread_is_entered(slab: Slab, row: Int, spread: u64) {
  fed = fed_flow(slab, row)

  require slab.is_valid(), row >= 0, slab.is_open(row)
  require is_spread(fed.x | fed.y | fed.z, u64.max_value(), rises(slab.heading, 0), spread)

  claim slab.lanes() & spread == slab.mask(:is_entered, row)

  prove every lane in 0..strip_length {
    has_bit(slab.lanes() & spread, lane) == slab.is_true(:is_entered, lane, row)
  } by {
    if slab.has(lane) { open_lane_is_entered(slab, row, spread, lane) }
  }

  slab.is_mask(slab.lanes() & spread, :is_entered, row)
}

proof fn open_lane_is_entered(slab: Slab, row: Int, spread: u64, lane: Int) {
  fed = fed_flow(slab, row)

  require slab.is_valid(), row >= 0, slab.is_open(row), not slab.is_past(lane)
  require is_spread(fed.x | fed.y | fed.z, u64.max_value(), rises(slab.heading, 0), spread)
  decreases max(0, slab.lanes_before(lane) + 1)

  claim has_bit(spread, lane) == slab.is_true(:is_entered, lane, row)

  if 0 <= lane < strip_length {
    open_lane_is_entered(slab, row, spread, slab.lane_before(lane))
    slab.mask_has(:enters(1), row, lane)
    slab.mask_has(:enters(2), row, lane)
    if slab.has(lane) { slab.enters_along_x(lane, row) }
  }
}

// Sight that enters the whole of an open row along z enters the whole of each one after it.
proof fn whole_rows_stay_whole(run: Run, size: Int, from: Int, row: Int) {
  slab = run.slab

  require run.is_valid(size), every each in 0..size { slab.is_open(run.start + each) }
  require 0 <= from <= row < size, slab.mask(:enters(2), run.start + from) == slab.lanes()
  decreases row

  claim slab.mask(:is_entered, run.start + row) == slab.lanes()

  if row > from {
    whole_rows_stay_whole(run, size, from, row - 1)
    open_row_is_crossed(slab, run.start + row - 1)
    slab.passes_to_next_row(run.start + row - 1)
  }

  prove every lane in 0..strip_length {
    has_bit(slab.lanes(), lane) == slab.is_true(:is_entered, lane, run.start + row)
  }

  slab.is_mask(slab.lanes(), :is_entered, run.start + row)
}
