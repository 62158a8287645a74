// Why a sweep finds just the chunks that sight.stet says are reached.

part of walk

// What the span before this one hands on along x.
spec fn handed(slab: Slab, row: Int) -> u64 {
  if slab.is_true(:enters(0), near_lane(slab), row) {
    u64(1) <<% max(0, min(near_lane(slab), 63))
  } else {
    0
  }
}

spec fn is_handed(slab: Slab, along_x: [u64]) -> Bool {
  every row in 0..along_x.size { along_x[row] == handed(slab, row) }
}

spec fn is_entering(slab: Slab, along_y: [u64]) -> Bool {
  every row in 0..along_y.size { along_y[row] == slab.mask(:enters(1), row) }
}

spec fn next_layer(slab: Slab) -> Slab {
  Slab { ..slab, origin: slab.origin.beyond(way_of(slab.heading, 1)) }
}

// The masks have what enters the next strip and the next layer, and what's reached in this row.
spec fn is_swept(slab: Slab, row: Int, along_x: u64, along_y: u64, seen: u64) -> Bool {
  opaque

  next = slab.at(exit_lane(slab.heading), row).beyond(way_of(slab.heading, 0))
  slab.hands_on(along_x, enters_along(slab.scene, slab.heading, next, 0))
    and along_y == next_layer(slab).mask(:enters(1), row)
    and seen == slab.mask(:is_reached, row)
}

spec fn has_exit_along(slab: Slab, axis: Int) -> Bool {
  slab.scene.has_exit(way_of(slab.heading, axis))
}

// Sight goes on from a chunk if it passes through, or if that's the camera's and has that exit.
proof fn lane_goes_on(slab: Slab, row: Int, lane: Int) {
  is_camera = slab.has(lane) and slab.at(lane, row) == slab.scene.camera

  require slab.is_valid(), row >= 0

  claim slab.is_true(:is_reached, lane, row) == (is_camera or slab.is_true(:is_entered, lane, row))
  claim next_layer(slab).is_true(:enters(1), lane, row)
    == ((is_camera and has_exit_along(slab, 1)) or slab.is_true(:passes(1), lane, row))
  claim slab.is_true(:enters(2), lane, row + 1)
    == ((is_camera and has_exit_along(slab, 2)) or slab.is_true(:passes(2), lane, row))
  claim if slab.has(lane) {
    enters_along(slab.scene, slab.heading, slab.at(lane, row).beyond(way_of(slab.heading, 0)), 0)
      == ((is_camera and has_exit_along(slab, 0)) or slab.is_true(:passes(0), lane, row))
  }

  claim is_camera == (row == 0 and lane == near_lane(slab) and slab.has_camera_in(0))

  at = slab.at(lane, row)
  if slab.has(lane) {
    octant_has_three_ways(slab.scene, slab.heading, at, 0)
    octant_has_three_ways(slab.scene, slab.heading, at, 1)
    octant_has_three_ways(slab.scene, slab.heading, at, 2)
  }
}

spec fn camera_lane(slab: Slab, row: Int) -> u64 {
  if row == 0 and slab.has_camera_in(0) { u64(1) <<% max(0, min(near_lane(slab), 63)) } else { 0 }
}

spec fn leaving_lane(slab: Slab, row: Int, axis: Int) -> u64 {
  if has_exit_along(slab, axis) { camera_lane(slab, row) } else { 0 }
}

proof fn crossed_row_is_swept(slab: Slab, row: Int, along_x: u64, along_y: u64, seen: u64) {
  camera = camera_lane(slab, row)
  (x, y, z) = (leaving_lane(slab, row, 0), leaving_lane(slab, row, 1), leaving_lane(slab, row, 2))

  require slab.is_valid(), row >= 0, slab.is_crossed(row, along_x, along_y, seen)

  claim is_swept(
    slab,
    row,
    along_x | into_next_strip(x, rises(slab.heading, 0)),
    along_y | y,
    seen | camera,
  )
  claim slab.mask(:passes(2), row) | z == slab.mask(:enters(2), row + 1)

  prove every lane in 0..strip_length {
    has_bit(seen | camera, lane) == slab.is_true(:is_reached, lane, row)
  } by {
    lane_goes_on(slab, row, lane)
  }

  prove every lane in 0..strip_length {
    has_bit(along_y | y, lane) == next_layer(slab).is_true(:enters(1), lane, row)
  } by {
    lane_goes_on(slab, row, lane)
  }

  prove every lane in 0..strip_length {
    has_bit(slab.mask(:passes(2), row) | z, lane) == slab.is_true(:enters(2), lane, row + 1)
  } by {
    lane_goes_on(slab, row, lane)
  }

  slab.is_mask(seen | camera, :is_reached, row)
  next_layer(slab).is_mask(along_y | y, :enters(1), row)
  slab.is_mask(slab.mask(:passes(2), row) | z, :enters(2), row + 1)
  lane_goes_on(slab, row, exit_lane(slab.heading))
  camera_is_handed_on(slab, along_x, slab.is_true(:passes(0), exit_lane(slab.heading), row), x)
}

proof fn camera_is_handed_on(slab: Slab, along_x: u64, passes: Bool, camera: u64) {
  require slab.hands_on(along_x, passes)
  claim slab.hands_on(
    along_x | into_next_strip(camera, rises(slab.heading, 0)),
    passes or has_bit(camera, exit_lane(slab.heading)),
  )
}

proof fn camera_row_is_swept(slab: Slab, along_x: u64, along_y: u64, seen: u64) {
  require slab.is_valid(), slab.is_crossed(0, along_x, along_y, seen)

  claim is_swept(
    slab,
    0,
    along_x | into_next_strip(leaving_lane(slab, 0, 0), rises(slab.heading, 0)),
    along_y | leaving_lane(slab, 0, 1),
    seen | camera_lane(slab, 0),
  )
  claim slab.mask(:passes(2), 0) | leaving_lane(slab, 0, 2) == slab.mask(:enters(2), 1)

  crossed_row_is_swept(slab, 0, along_x, along_y, seen)
}

proof fn other_row_is_swept(slab: Slab, row: Int, along_x: u64, along_y: u64, seen: u64) {
  require slab.is_valid(), row >= 0, slab.is_crossed(row, along_x, along_y, seen)
  require row > 0 or not slab.has_camera_in(0)

  claim is_swept(slab, row, along_x, along_y, seen)
  claim slab.mask(:passes(2), row) == slab.mask(:enters(2), row + 1)

  // A game's release proves this again without our saved proofs, and needs these steps to find it.
  (x, y, z) = (leaving_lane(slab, row, 0), leaving_lane(slab, row, 1), leaving_lane(slab, row, 2))
  prove camera_lane(slab, row) == 0 and x == 0 and y == 0 and z == 0
  prove along_x | into_next_strip(x, rises(slab.heading, 0)) == along_x
  prove along_y | y == along_y and seen | camera_lane(slab, row) == seen
  prove slab.mask(:passes(2), row) | z == slab.mask(:passes(2), row)

  crossed_row_is_swept(slab, row, along_x, along_y, seen)
}

proof fn run_is_swept(run: Run, along_x: [u64], along_y: [u64], along_z: u64, seen: [u64]) {
  require run.is_valid(seen.size),
    run.is_crossed(along_x, along_y, along_z, seen),
    run.start > 0 or not run.slab.has_camera_in(0)
  claim every row in 0..seen.size {
    is_swept(run.slab, run.start + row, along_x[row], along_y[row], seen[row])
  } by {
    other_row_is_swept(run.slab, run.start + row, along_x[row], along_y[row], seen[row])
  }

  claim along_z == run.slab.mask(:enters(2), run.start + seen.size)

  last = seen.size - 1
  other_row_is_swept(run.slab, run.start + last, along_x[last], along_y[last], seen[last])
}

// A row is fed by the span before it, or by the camera.
proof fn row_is_fed(slab: Slab, row: Int) {
  fed = if row == 0 and slab.has_camera_in(0) {
    into_next_lane(leaving_lane(slab, 0, 0), rises(slab.heading, 0)) & slab.lanes()
  } else {
    handed(slab, row)
  }

  require slab.is_valid(), row >= 0

  claim fed == slab.mask(:is_fed, row)

  prove every lane in 0..strip_length {
    has_bit(fed, lane) == slab.is_true(:is_fed, lane, row)
  } by {
    before = slab.lane_before(lane)
    lane_goes_on(slab, row, before)
    if row == 0 and slab.has_camera_in(0) {
      prove has_bit(leaving_lane(slab, 0, 0), before)
        == (before == near_lane(slab) and has_exit_along(slab, 0))
      prove has_bit(fed, lane)
        == (slab.has(lane) and before == near_lane(slab) and has_exit_along(slab, 0))
      if slab.has(lane) {
        octant_has_three_ways(slab.scene, slab.heading, slab.at(lane, row), 0)
      }
    } else {
      prove has_bit(fed, lane) == (lane == near_lane(slab) and slab.is_true(:enters(0), lane, row))
    }
  }

  slab.is_mask(fed, :is_fed, row)
}

proof fn span_starts(slab: Slab, octant: Octant, layer: Size, span: Span, along_x: [u64]) {
  has_camera = octant.has_camera_in(layer, span)

  require is_slab_of(slab, octant, layer, span), is_handed(slab, along_x)

  claim has_camera == slab.has_camera_in(0) and span.first_lane != 0
  claim if has_camera {
    span.first_lane == camera_lane(slab, 0)
      and slab.scene.has(slab.scene.camera)
      and into_next_lane(leaving_lane(slab, 0, 0), octant.x.step > 0) & span.lanes
        == slab.mask(:is_fed, 0)
  }

  claim every row in Int(has_camera)..along_x.size { along_x[row] == slab.mask(:is_fed, row) }
  claim slab.mask(:enters(2), 0) == if octant.z.start == :at_side { span.lanes } else { 0 }

  prove has_camera == slab.has_camera_in(0)
  row_is_fed(slab, 0)
  prove every row in Int(has_camera)..along_x.size { along_x[row] == slab.mask(:is_fed, row) } by {
    row_is_fed(slab, row)
  }

  side_of_slab_is_lit(slab, octant, layer, span, 2, 0)
}

proof fn side_of_slab_is_lit(
  slab: Slab,
  octant: Octant,
  layer: Int,
  span: Span,
  axis: Int,
  row: Int,
) {
  is_lit = (if axis == 1 { octant.y } else { octant.z }).start == :at_side

  require is_slab_of(slab, octant, layer, span),
    0 <= row < octant.z.count,
    (axis == 1 and layer == 0) or (axis == 2 and row == 0)

  claim slab.mask(:enters(axis), row) == if is_lit { span.lanes } else { 0 }

  lit: u64 = if is_lit { span.lanes } else { 0 }
  prove every lane in 0..strip_length {
    has_bit(lit, lane) == slab.is_true(:enters(axis), lane, row)
  } by {
    if slab.has(lane) { side_is_lit(slab.scene, octant, slab.at(lane, row), axis) }
  }

  slab.is_mask(lit, :enters(axis), row)
}

// Some rows are in the view, and in the panel of a chunk that's in the one with the lowest z.
spec fn is_in_one_panel(run: Run, size: Int, corner: Chunk) -> Bool {
  slab = run.slab
  (near, far) = (slab.at(slab.low_lane, run.start), slab.at(slab.high_lane, run.start + size - 1))
  size > 0
    and slab.is_valid()
    and slab.scene.has(near)
    and slab.scene.has(far)
    and slab.origin.x == Int(corner.x).floor_div(strip_length) * strip_length
    and corner.x == slab.origin.x + near_lane(slab)
    and slab.origin.y == corner.y
    and corner.z == min(near.z, far.z)
    and Int(corner.z).floor_mod(panel_width) + size <= panel_width
}

spec fn chunk_at(at: Point) -> Chunk {
  Chunk { x: i32.of(at.x) else 0, y: i32.of(at.y) else 0, z: i32.of(at.z) else 0 }
}

proof fn lane_is_in_panel(run: Run, size: Int, corner: Chunk, row: Int, lane: Int) {
  at = run.slab.at(lane, run.start + row)

  require is_in_one_panel(run, size, corner), 0 <= row < size, run.slab.has(lane)

  claim run.slab.scene.has(at)
    and point_of(chunk_at(at)) == at
    and is_in_same_panel(chunk_at(at), corner)
  claim place_in_strip(chunk_at(at).x) == lane
  claim place_in_panel(chunk_at(at).z)
    == place_in_panel(corner.z) + if rises(run.slab.heading, 2) { row } else { size - 1 - row }
}

proof fn panel_has_strips(run: Run, size: Int, corner: Chunk, panel: Panel) {
  first = place_in_panel(corner.z)

  require is_in_one_panel(run, size, corner), run.slab.scene.field is none
  require every other: Chunk {
    if is_in_same_panel(other, corner) { panel.has(other, run.slab.scene.grid.get(other)) }
  }

  claim run.has_strips(panel.strips[first..first + size], unused_limits, false)

  (slab, strips) = (run.slab, panel.strips[first..first + size])
  prove every row in 0..size {
    at = if rises(slab.heading, 2) { row } else { size - 1 - row }
    slab.has_strip(run.start + row, strips[at], unused_limits.at(at, false))
  } by {
    strip = strips[if rises(slab.heading, 2) { row } else { size - 1 - row }]
    prove every lane in slab.low_lane..slab.high_lane + 1 {
      every came: Face {
        every way: Face {
          slab.scene.lets_through(slab.at(lane, run.start + row), came, way)
            == strip.connects(lane, opposite(came), way)
        }
      }
    } by {
      lane_is_in_panel(run, size, corner, row, lane)
    }
  }
}

proof fn missing_panel_is_open(run: Run, size: Int, corner: Chunk) {
  require is_in_one_panel(run, size, corner), run.slab.scene.field is none
  require every other: Chunk {
    if is_in_same_panel(other, corner) { run.slab.scene.grid.get(other) == Links.open() }
  }

  claim run.is_open(size)

  slab = run.slab
  prove every row in 0..size { slab.is_open(run.start + row) } by {
    prove every lane in slab.low_lane..slab.high_lane + 1 {
      every came: Face {
        every way: Face {
          came == opposite(way)
            or slab.scene.lets_through(slab.at(lane, run.start + row), came, way)
        }
      }
    } by {
      lane_is_in_panel(run, size, corner, row, lane)
    }
  }
}

proof fn dark_run_stays_dark(run: Run, along_x: [u64], along_y: [u64], row: Int) {
  require run.is_fed_with(along_x, along_y, 0), 0 <= row < along_x.size
  require (every each in along_x { each == 0 }), (every each in along_y { each == 0 })
  decreases row
  claim run.slab.is_crossed(run.start + row, 0, 0, 0)
    and run.slab.mask(:passes(2), run.start + row) == 0

  if row > 0 {
    dark_run_stays_dark(run, along_x, along_y, row - 1)
    run.passes_on(row - 1, along_x.size)
  }

  run.slab.dark_row_stays_dark(run.start + row)
}

// One span's part of `along_y`.
spec fn part_of(along_y: [u64], depth: Int, index: Int) -> [u64] {
  opaque

  if 0 <= index * depth <= (index + 1) * depth <= along_y.size {
    along_y[index * depth..(index + 1) * depth]
  } else {
    []
  }
}

spec fn enters_span(scene: Scene, octant: Octant, layer: Int, index: Int, along_y: [u64]) -> Bool {
  is_entering(slab_of(scene, octant, layer, index), part_of(along_y, octant.z.count, index))
}

proof fn span_has_its_part(along_y: [u64], depth: Int, count: Int, index: Int) {
  require depth > 0, 0 <= index < count, along_y.size >= count * depth
  claim 0 <= index * depth
    and (index + 1) * depth == index * depth + depth
    and (index + 1) * depth <= count * depth
  claim part_of(along_y, depth, index) == along_y[index * depth..(index + 1) * depth]
}

proof fn first_layer_grows(
  scene: Scene,
  octant: Octant,
  index: Int,
  span: Span,
  before: [u64],
  along_y: [u64],
) {
  depth = Int(octant.z.count)

  require octant.is_of(scene), span.is_of(octant.x, index), index >= 0
  require before.size == index * depth,
    along_y.size == before.size + depth,
    along_y[..before.size] == before
  require every at in before.size..along_y.size {
    along_y[at] == if octant.y.start == :at_side { span.lanes } else { 0 }
  }

  require every done in 0..index { enters_span(scene, octant, 0, done, before) }

  claim every done in 0..index + 1 { enters_span(scene, octant, 0, done, along_y) }

  prove every done in 0..index {
    part_of(along_y, depth, done) == part_of(before, depth, done)
  }

  slab_is_of_span(scene, octant, 0, index, span)
  slab = slab_of(scene, octant, 0, index)
  prove every row in 0..depth {
    part_of(along_y, depth, index)[row] == slab.mask(:enters(1), row)
  } by {
    side_of_slab_is_lit(slab, octant, 0, span, 1, row)
  }
}

proof fn first_span_is_handed(
  scene: Scene,
  octant: Octant,
  layer: Int,
  span: Span,
  along_x: [u64],
) {
  slab = slab_of(scene, octant, layer, 0)

  require octant.is_of(scene),
    span.is_of(octant.x, 0),
    0 <= layer < octant.y.count,
    along_x.size == octant.z.count
  require every each in along_x {
    each == if octant.x.start == :at_side { span.first_lane } else { 0 }
  }

  claim is_handed(slab, along_x)

  slab_is_of_span(scene, octant, layer, 0, span)
  prove every row in 0..along_x.size { along_x[row] == handed(slab, row) } by {
    side_is_lit(scene, octant, slab.at(near_lane(slab), row), 0)
  }
}

// Sweeping a span readies the next one, and the same span of the next layer.
proof fn span_is_swept(
  scene: Scene,
  octant: Octant,
  layer: Int,
  index: Int,
  count: Int,
  before: [u64],
  along_x: [u64],
  along_y: [u64],
  seen: [u64],
) {
  (depth, slab) = (Int(octant.z.count), slab_of(scene, octant, layer, index))

  require 0 <= index < count,
    count == octant.x.span_count(),
    along_x.size == depth,
    seen.size == depth
  require before.size == count * depth,
    along_y.size == before.size,
    0 <= index * depth,
    index * depth + depth <= before.size
  require every at in 0..before.size {
    index * depth <= at < index * depth + depth or along_y[at] == before[at]
  }

  require every row in 0..depth {
    is_swept(slab, row, along_x[row], along_y[index * depth + row], seen[row])
  }

  claim index + 1 == count or is_handed(slab_of(scene, octant, layer, index + 1), along_x)
  claim enters_span(scene, octant, layer + 1, index, along_y)
  claim every other in 0..count {
    other == index or part_of(along_y, depth, other) == part_of(before, depth, other)
  }

  claim every row in 0..depth { seen[row] == slab.mask(:is_reached, row) }

  span_has_its_part(along_y, depth, count, index)
  prove identical(next_layer(slab), slab_of(scene, octant, layer + 1, index))
}

// Whether a chunk is in a slab and was seen, and is one that this octant reports.
spec fn is_reported(slab: Slab, octant: Octant, span: Span, seen: [u64], at: Point) -> Bool {
  (lane, row) = (at.x - slab.origin.x, octant.z.steps_to(at.z))
  at.y == slab.origin.y
    and octant.z.reports(at.z)
    and row < seen.size
    and has_bit(span.reported, lane)
    and has_bit(seen[row], lane)
}

proof fn reporting_is_right(
  scene: Scene,
  octant: Octant,
  layer: Int,
  index: Int,
  span: Span,
  seen: [u64],
) {
  slab = slab_of(scene, octant, layer, index)

  require octant.is_of(scene),
    span.is_of(octant.x, index),
    0 <= layer < octant.y.count,
    seen.size == octant.z.count
  require every row in 0..seen.size { seen[row] == slab.mask(:is_reached, row) }

  claim every at: Point {
    (layer >= octant.y.skipped() and is_reported(slab, octant, span, seen, at))
      == (octant.reports(scene, at)
        and octant.y.steps_to(at.y) == layer
        and octant.x.span_at(at.x) == index)
  } by {
    (lane, row) = (at.x - slab.origin.x, octant.z.steps_to(at.z))
    if 0 <= lane < strip_length and octant.z.has(at.z) and octant.y.steps_to(at.y) == layer {
      slab.mask_has(:is_reached, row, lane)
    }
  }
}

proof fn sheet_has_reported(
  slab: Slab,
  octant: Octant,
  layer: Int,
  span: Span,
  seen: [u64],
  rows: [u64],
  sheet: Sheet,
) {
  require is_slab_of(slab, octant, layer, span), seen.size == octant.z.count, rows.size == seen.size
  require every row in 0..seen.size { seen[row] == slab.mask(:is_reached, row) }
  require every row in 0..seen.size {
    rows[row]
      == if row < octant.z.skipped() {
        0
      } else if span.reported == span.lanes {
        seen[row]
      } else {
        seen[row] & span.reported
      }
  }

  require point_of(sheet.origin) == slab.origin,
    sheet.x_step == octant.x.step,
    sheet.z_step == octant.z.step
  require sheet.distance == span.steps + layer - along(octant.x.step, near_lane(slab))
  claim every at: Point {
    sheet.has(rows, at) == is_reported(slab, octant, span, seen, at)
  }

  claim sheet.is_valid(rows, slab.scene.view.low, center_of(slab.scene))

  prove every at: Point {
    sheet.has(rows, at) == is_reported(slab, octant, span, seen, at)
      and (if sheet.has(rows, at) { slab.has(at.x - slab.origin.x) })
  } by {
    slab.mask_has(:is_reached, sheet.row_of(at), at.x - slab.origin.x)
  }

  prove center_of(slab.scene) == Point { x: octant.x.first, y: octant.y.first, z: octant.z.first }
}

// If no sight enters a layer, and none comes from the sides, the rest of the octant is dark.
proof fn dark_layer_is_last(
  scene: Scene,
  octant: Octant,
  spans: [Span],
  layer: Int,
  along_y: [u64],
) {
  require octant.is_of(scene),
    are_spans(spans, octant.x),
    layer > 0,
    along_y.size == spans.size * octant.z.count
  require octant.x.start != :at_side,
    octant.z.start != :at_side,
    every lanes in along_y { lanes == 0 }
  require every index in 0..spans.size { enters_span(scene, octant, layer, index, along_y) }
  claim every at: Point {
    if octant.reports(scene, at) { octant.y.steps_to(at.y) < layer }
  }

  prove every at: Point {
    if octant.has(at) and octant.y.steps_to(at.y) == layer {
      not enters_along(scene, octant.heading(), at, 1)
    }
  } by {
    (index, row) = (octant.x.span_at(at.x), octant.z.steps_to(at.z))
    slab = slab_of(scene, octant, layer, index)
    span_has_its_part(along_y, octant.z.count, spans.size, index)
    prove part_of(along_y, octant.z.count, index)[row] == 0
    prove slab.mask(:enters(1), row) == 0
    prove slab.has(at.x - slab.origin.x) and slab.at(at.x - slab.origin.x, row) == at
  }

  prove every at: Point {
    if octant.has(at) and octant.y.steps_to(at.y) >= layer { not scene.reaches(at) }
  } by {
    stays_dark(scene, octant, layer, at)
  }
}

proof fn stays_dark(scene: Scene, octant: Octant, layer: Int, at: Point) {
  heading = octant.heading()

  require octant.is_of(scene), layer > 0, octant.x.start != :at_side, octant.z.start != :at_side
  require every each: Point {
    if octant.has(each) and octant.y.steps_to(each.y) == layer {
      not enters_along(scene, heading, each, 1)
    }
  }

  require octant.has(at), octant.y.steps_to(at.y) >= layer
  decreases octant.x.steps_to(at.x) + octant.y.steps_to(at.y) + octant.z.steps_to(at.z)

  claim not scene.reaches(at)

  octant_has_three_ways(scene, heading, at, 0)
  prove every axis in 0..3 { not enters_along(scene, heading, at, axis) } by {
    from = at.beyond(opposite(way_of(heading, axis)))
    if octant.has(from) and octant.y.steps_to(from.y) >= layer {
      stays_dark(scene, octant, layer, from)
    } else {
      if axis != 1 { side_is_lit(scene, octant, at, axis) }
    }
  }
}

// The order is the same from the camera as from the chunk of the view that's nearest to it.
proof fn sightings_are_the_list(scene: Scene, chunks: [Chunk]) {
  center = center_of(scene)

  require is_near_to_far(chunks, center),
    every at: Point { times_in(chunks, at) == Int(scene.shows(at)) }

  claim scene.is_listed_in(chunks)

  prove every chunk: Chunk { chunks.count_of(chunk) == Int(scene.shows(point_of(chunk))) }
}
