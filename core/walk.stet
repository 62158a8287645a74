// Walks outward from the camera to find the chunks that may be visible.
//
// A path that never doubles back moves away from the camera at each step, and so stays in one
// octant. There a chunk can be entered by just three faces, from three chunks that are nearer. So
// the walk needs no queue: it sweeps each octant from its corner, a strip of 64 chunks at a time.

part proofs/aimed, proofs/legs, proofs/walk

import ./crossing { cross_open, cross_strips, into_next_lane, into_next_strip }
import ./field { Field }
import ./grid {
  Grid, Panel, Strip, is_in_same_panel, open_panel, open_panel_is_open, panel_width, place_in_panel,
  place_in_strip, strip_length,
}
import ./headings { Heading, far_face, heading_of, rises, rises_along_x, way_of }
import ./limits { Limit, Limits, unused_limits }
import ./links { Face, Faces, Links, all_faces, has_face }
import ./listing { list_near_to_far, times_in }
import ./points { Point, opposite }
import ./sight { Scene, is_near_to_far, point_of }
import ./sightings { Sheet, Sightings, Step, along, is_one_run, range_is_one_run }
import ./slab {
  Run, Slab, enters_along, entry_lane, exit_lane, is_entered, is_in_octant, octant_has_three_ways,
  same_bits_are_equal,
}
import ./space { Chunk, Region }

// All that can stop sight. The defaults are those of a list for every direction.
pub data Obstacles {
  grid: read Grid,
  // With a field, the two limits of an aim apply too.
  field: Field? = none,
  // Sight leaves the camera's chunk only by these faces.
  exits: Faces = all_faces,
}

spec fn Obstacles.scene(self, camera: Chunk, view: Region) -> Scene {
  Scene { grid: @grid, camera: point_of(camera), view, field: @field, exits: @exits }
}

spec fn Obstacles.are_of(self, scene: Scene) -> Bool {
  identical(scene.grid, @grid)
    and identical(scene.field, @field)
    and scene.exits == @exits
    and scene.is_valid()
}

// Replaces what's in `chunks` with those of the view that can be reached, from near to far. The
// obstacles only count inside the view, and all that's outside it is open.
pub fn walk(obstacles: Obstacles, camera: Chunk, view: Region, edit chunks: List<Chunk>) {
  spec scene = obstacles.scene(camera, view)
  proved require scene.is_valid()
  claim scene.is_listed_in(chunks)

  list_near_to_far(find_sightings(obstacles, camera, view), edit chunks)
  proof sightings_are_the_list(scene, chunks)
}

// Finds each of those chunks once.
fn find_sightings(obstacles: Obstacles, camera: Chunk, view: Region) -> Sightings {
  spec scene = obstacles.scene(camera, view)
  proved require scene.is_valid()
  claim result.center == center_of(scene)
  claim every at: Point { result.times(at) == Int(scene.shows(at)) }

  xs = legs(camera.x, view.low.x, view.high.x)
  ys = legs(camera.y, view.low.y, view.high.y)
  zs = legs(camera.z, view.low.z, view.high.z)

  // An aimed list keeps the order of its ties wherever in the world it's moved. The list for every
  // direction doesn't promise that, and is quicker for it.
  has_steady_ties = obstacles.field is not none
  var found = Sightings.new(view.low, has_steady_ties, proof_only(center_of(scene)))
  var light = Light {}
  for i, x in xs {
    invariant has_octants_before(found, scene, xs, ys, zs, (i, 0, 0))

    spans = spans_of(x)
    for j, y in ys {
      for k, z in zs {
        invariant has_octants_before(found, scene, xs, ys, zs, (i, j, k))

        sweep(obstacles, Octant { x, y, z }, spans, edit light, edit found, proof_only(scene))
      }
    }
  }

  found
}

// The part of the view that's on one side of the camera along one axis, from near to far.
data Leg { first: i32, step: Step, count: Size, start: Start }
  where count > 0 and i32.min_value() <= first + step * (count - 1) <= i32.max_value()

type Start =
  // The leg's first chunk is level with the camera.
  | at_camera
  // So it is here, but the opposite leg has that chunk too, and is the one that reports it.
  | at_camera_again
  // The camera is outside the view, and sight falls on the whole of the side that faces it.
  | at_side

fn legs(camera: i32, low: i32, high: i32) -> List<Leg> {
  require low <= high
  claim are_legs(result, camera, low, high)

  first = camera.clamp(low, high)
  rising = Leg {
    first,
    step: 1,
    count: Int(high) - first + 1,
    start: if camera < low { :at_side } else { :at_camera },
  }

  falling = Leg {
    first,
    step: -1,
    count: Int(first) - low + 1,
    start: if camera > high { :at_side } else { :at_camera_again },
  }

  if camera <= low { [rising] } else if camera > high { [falling] } else { [rising, falling] }
}

// The coordinate that's some steps along the leg.
inline fn Leg.at(self, steps: Size) -> i32 {
  require steps < @count
  claim result == @coordinate(steps)

  i32(if @step > 0 { @first + steps } else { @first - steps })
}

// How many steps it takes to get to the first chunk that this leg reports.
fn Leg.skipped(self) -> Size { Int(@start == :at_camera_again) }

// How many of the leg's chunks, from some steps along it, are in the same strip or panel.
inline fn Leg.run_length(self, steps: Size, block_size: Int) -> Size {
  require steps < @count, block_size > 0

  place = Int(@at(steps)).floor_mod(block_size)
  min(@count - steps, if @step > 0 { block_size - place } else { place + 1 })
}

data Octant { x: Leg, y: Leg, z: Leg }

fn Octant.heading(self) -> Heading {
  claim rises(result, 0) == (@x.step > 0)
    and rises(result, 1) == (@y.step > 0)
    and rises(result, 2) == (@z.step > 0)

  heading_of(@x.step > 0, @y.step > 0, @z.step > 0)
}

// Whether the first row of a span, in some layer, starts at the camera's chunk.
inline fn Octant.has_camera_in(self, layer: Size, span: Span) -> Bool {
  layer == 0
    and span.steps == 0
    and @x.start != :at_side
    and @y.start != :at_side
    and @z.start != :at_side
}

// The part of the x leg that's in one strip, as masks of its lanes.
data Span { steps: Size, first_lane: u64, lanes: u64, reported: u64 }

fn spans_of(leg: Leg) -> List<Span> {
  claim are_spans(result, leg)

  var spans = List<Span>(), steps: Size = 0
  while steps < leg.count {
    invariant steps == min(leg.steps_to_span(spans.size), leg.count)
      and spans.size <= leg.span_count()

    length = leg.run_length(steps, strip_length)
    near = place_in_strip(leg.at(steps))
    far = place_in_strip(leg.at(steps + length - 1))
    first_lane = u64(1) << near
    lanes = lanes_between(min(near, far), max(near, far))
    reported = if steps < leg.skipped() { lanes & ~first_lane } else { lanes }
    span = Span { steps, first_lane, lanes, reported }
    proof span_is_of_leg(span, leg, spans.size, length)
    spans.push(span)
    steps += length
  }

  spans
}

fn lanes_between(low: Int, high: Int) -> u64 {
  require 0 <= low <= high < strip_length
  claim every lane in 0..strip_length { has_bit(result, lane) == (low <= lane <= high) }

  (u64.max_value() <<% low) & (u64.max_value() >> (strip_length - 1 - high))
}

// Masks of lanes, for each row of the z leg. The octants share these only to save allocating them.
data Light {
  // Where sight enters the span that's being swept, from the last one.
  along_x: List<u64> = [],
  // Where it enters each span of this layer, from the last one.
  along_y: List<u64> = [],
  // What it has reached in the span.
  seen: List<u64> = [],
}

// Sweeps one octant, a layer of y at a time. `scene` is only for the claims.
simd fn sweep(
  obstacles: Obstacles,
  octant: Octant,
  spans: [Span],
  edit light: Light,
  edit found: Sightings,
  scene: ProofOnly<Scene>,
) {
  proved require obstacles.are_of(scene)
    and octant.is_of(scene)
    and are_spans(spans, octant.x)
    and is_for(found, scene)
  claim is_for(found, scene)
  claim every at: Point {
    found.times(at) == (old found).times(at) + Int(octant.reports(scene, at))
  }

  depth = octant.z.count
  light.along_x.grow_to(depth, 0)
  light.seen.grow_to(depth, 0)
  light.along_y.clear()
  for index, span in spans {
    invariant light.along_y.size == index * depth

    spec before = light.along_y
    light.along_y.grow_by(depth, if octant.y.start == :at_side { span.lanes } else { 0 })
    proof first_layer_grows(scene, octant, index, span, before, light.along_y)
  }

  edit along_x = light.along_x[..depth]
  edit seen = light.seen[..depth]
  is_lit_from_side = octant.x.start == :at_side or octant.z.start == :at_side
  for layer in 0..octant.y.count {
    // `along_y` has what enters this layer, and the earlier ones have been reported.
    invariant every index in 0..spans.size {
      enters_span(scene, octant, layer, index, light.along_y)
    }

    invariant every at: Point {
      found.times(at)
        == (old found).times(at)
          + Int(octant.reports(scene, at) and octant.y.steps_to(at.y) < layer)
    }

    sweep_layer(
      obstacles,
      octant,
      spans,
      layer,
      edit along_x,
      edit light.along_y,
      edit seen,
      edit found,
      scene,
    )
    if not is_lit_from_side and light.along_y.all(lanes => lanes == 0) {
      proof dark_layer_is_last(scene, octant, spans, layer + 1, light.along_y)
      return
    }
  }
}

// Sweeps one layer, a span at a time.
inline fn sweep_layer(
  obstacles: Obstacles,
  octant: Octant,
  spans: [Span],
  layer: Size,
  edit along_x: [u64],
  edit along_y: [u64],
  edit seen: [u64],
  edit found: Sightings,
  scene: ProofOnly<Scene>,
) {
  require layer < octant.y.count, seen.size == octant.z.count, along_x.size == seen.size
  proved require obstacles.are_of(scene)
    and octant.is_of(scene)
    and are_spans(spans, octant.x)
    and is_for(found, scene)
  proved require along_y.size == spans.size * octant.z.count
  proved require every index in 0..spans.size { enters_span(scene, octant, layer, index, along_y) }
  claim is_for(found, scene)
  claim every index in 0..spans.size { enters_span(scene, octant, layer + 1, index, along_y) }
  claim every at: Point {
    found.times(at)
      == (old found).times(at) + Int(octant.reports(scene, at) and octant.y.steps_to(at.y) == layer)
  }

  depth = octant.z.count
  along_x.fill(if octant.x.start == :at_side { spans[0].first_lane } else { 0 })
  proof first_span_is_handed(scene, octant, layer, spans[0], along_x)
  for index, span in spans {
    invariant is_for(found, scene)
    invariant index == spans.size or is_handed(slab_of(scene, octant, layer, index), along_x)
    invariant every each in 0..spans.size {
      enters_span(scene, octant, if each < index { layer + 1 } else { layer }, each, along_y)
    }

    invariant every at: Point {
      found.times(at)
        == (old found).times(at) + Int(
          octant.reports(scene, at)
            and octant.y.steps_to(at.y) == layer
            and octant.x.span_at(at.x) < index
        )
    }

    spec slab = slab_of(scene, octant, layer, index)
    spec before = along_y
    proof {
      span_has_its_part(along_y, depth, spans.size, index)
      slab_is_of_span(scene, octant, layer, index, span)
    }

    edit part = along_y[index * depth..(index + 1) * depth]
    sweep_span(obstacles, octant, layer, span, edit along_x, edit part, edit seen, proof_only(slab))
    proof {
      span_is_swept(scene, octant, layer, index, spans.size, before, along_x, along_y, seen)
      reporting_is_right(scene, octant, layer, index, span, seen)
    }

    if layer >= octant.y.skipped() {
      report(octant, layer, span, edit seen, edit found, proof_only(slab))
    }
  }
}

// Sweeps along z through one span of one layer.
inline fn sweep_span(
  obstacles: Obstacles,
  octant: Octant,
  layer: Size,
  span: Span,
  edit along_x: [u64],
  edit along_y: [u64],
  edit seen: [u64],
  slab: ProofOnly<Slab>,
) {
  require seen.size == octant.z.count, along_x.size == seen.size, along_y.size == seen.size
  require layer < octant.y.count
  proved require obstacles.are_of(slab.scene) and is_slab_of(slab, octant, layer, span)
  proved require is_handed(slab, along_x) and is_entering(slab, along_y)
  claim every row in 0..seen.size { is_swept(slab, row, along_x[row], along_y[row], seen[row]) }

  var along_z = if octant.z.start == :at_side { span.lanes } else { 0 }
  var start: Size = 0
  proof span_starts(slab, octant, layer, span, along_x)
  if octant.has_camera_in(layer, span) {
    along_z = sweep_camera_row(
      obstacles,
      octant,
      span,
      edit along_x[..1],
      edit along_y[..1],
      edit seen[..1],
      slab,
    )
    start = 1
  }

  (x, y) = (octant.x.at(span.steps), octant.y.at(layer))
  while start < seen.size {
    invariant start <= seen.size and along_z == slab.mask(:enters(2), start)

    // The camera's row has been swept, so the rest need no special case.
    invariant start > 0 or not slab.has_camera_in(0)

    // The rows before `start` hold what goes out of them, and the rest what comes in.
    invariant every row in 0..start { is_swept(slab, row, along_x[row], along_y[row], seen[row]) }
    invariant every row in start..seen.size { slab.is_fed_with(row, along_x[row], along_y[row]) }

    end = start + octant.z.run_length(start, panel_width)
    edit xs = along_x[start..end]
    edit ys = along_y[start..end]
    edit reached = seen[start..end]
    spec run = Run { slab, start }
    corner = Chunk(x, y, min(octant.z.at(start), octant.z.at(end - 1)))
    prove is_in_one_panel(run, end - start, corner)
    along_z = cross_run(
      obstacles,
      corner,
      octant.heading(),
      span.lanes,
      edit xs,
      edit ys,
      along_z,
      edit reached,
      proof_only(run),
    )
    proof run_is_swept(run, xs, ys, along_z, reached)
    start = end
  }
}

// Sweeps the row that starts at the camera's chunk, and returns what enters the next row. Sight
// starts in that chunk, so it leaves by the exits, whatever the chunk's links are.
inline fn sweep_camera_row(
  obstacles: Obstacles,
  octant: Octant,
  span: Span,
  edit along_x: [u64],
  edit along_y: [u64],
  edit seen: [u64],
  slab: ProofOnly<Slab>,
) -> u64 {
  require along_x.size == 1, along_y.size == 1, seen.size == 1
  proved require obstacles.are_of(slab.scene) and is_slab_of(slab, octant, 0, span)
  proved require octant.has_camera_in(0, span) and is_handed(slab, along_x)
  proved require along_y[0] == slab.mask(:enters(1), 0)
  claim is_swept(slab, 0, along_x[0], along_y[0], seen[0]) and result == slab.mask(:enters(2), 1)

  (camera, heading) = (Chunk(octant.x.first, octant.y.first, octant.z.first), octant.heading())
  out_x = leaving(span.first_lane, obstacles.exits, heading, 0)
  out_y = leaving(span.first_lane, obstacles.exits, heading, 1)
  out_z = leaving(span.first_lane, obstacles.exits, heading, 2)

  // What leaves along x goes on through the rest of the row, like any other sight.
  proof span_starts(slab, octant, 0, span, along_x)
  along_x[0] = into_next_lane(out_x, rises_along_x(heading)) & span.lanes
  spec run = Run { slab, start: 0 }
  prove is_in_one_panel(run, 1, camera)
  along_z = cross_run(
    obstacles,
    camera,
    heading,
    span.lanes,
    edit along_x,
    edit along_y,
    0,
    edit seen,
    proof_only(run),
  )

  proof camera_row_is_swept(slab, along_x[0], along_y[0], seen[0])
  along_x[0] |= into_next_strip(out_x, rises_along_x(heading))
  along_y[0] |= out_y
  seen[0] |= span.first_lane
  along_z | out_z
}

// The camera's lane, if sight leaves its chunk along an axis.
inline fn leaving(camera: u64, exits: Faces, heading: Heading, axis: Int) -> u64 {
  require 0 <= axis < 3
  claim result == if has_face(exits, way_of(heading, axis)) { camera } else { 0 }

  if has_face(exits, far_face(heading, axis)) { camera } else { 0 }
}

// Crosses some rows that are in one panel, as crossing.stet describes. `corner` is a chunk of the
// one that has the lowest z.
inline fn cross_run(
  obstacles: Obstacles,
  corner: Chunk,
  heading: Heading,
  lanes: u64,
  edit along_x: [u64],
  edit along_y: [u64],
  along_z: u64,
  edit seen: [u64],
  run: ProofOnly<Run>,
) -> u64 {
  require along_x.size == seen.size, along_y.size == seen.size
  proved require obstacles.are_of(run.slab.scene) and is_in_one_panel(run, seen.size, corner)
  proved require run.is_fed_with(along_x, along_y, along_z)
    and heading == run.slab.heading
    and lanes == run.slab.lanes()
  claim run.is_crossed(along_x, along_y, result, seen)

  if along_z == 0 and along_y.all(row => row == 0) and along_x.all(row => row == 0) {
    prove every row in 0..seen.size {
      run.slab.is_crossed(run.start + row, 0, 0, 0)
        and run.slab.mask(:passes(2), run.start + row) == 0
    } by {
      dark_run_stays_dark(run, along_x, along_y, row)
    }

    seen.fill(0)
    0
  } else if obstacles.field is some(field) {
    cross_aimed(
      obstacles.grid,
      field,
      corner,
      heading,
      lanes,
      edit along_x,
      edit along_y,
      along_z,
      edit seen,
      run,
    )
  } else if obstacles.grid.find_panel(corner) is some(panel) {
    first = place_in_panel(corner.z)
    proof panel_has_strips(run, seen.size, corner, panel)
    strips = panel.strips[first..first + seen.size]
    cross_strips<0>(
      strips,
      unused_limits,
      heading,
      lanes,
      edit along_x,
      edit along_y,
      along_z,
      edit seen,
      run,
    )
  } else {
    proof missing_panel_is_open(run, seen.size, corner)
    cross_open(rises_along_x(heading), lanes, edit along_x, edit along_y, along_z, edit seen, run)
  }
}

// The same, for rows that some sight enters, within the limits of an aim.
inline fn cross_aimed(
  grid: Grid,
  field: Field,
  corner: Chunk,
  heading: Heading,
  lanes: u64,
  edit along_x: [u64],
  edit along_y: [u64],
  along_z: u64,
  edit seen: [u64],
  run: ProofOnly<Run>,
) -> u64 {
  require along_x.size == seen.size, along_y.size == seen.size
  proved require identical(run.slab.scene.grid, grid) and is_aimed_by(run.slab.scene, field)
  proved require is_in_one_panel(run, seen.size, corner)
  proved require run.is_fed_with(along_x, along_y, along_z)
    and heading == run.slab.heading
    and lanes == run.slab.lanes()
  claim run.is_crossed(along_x, along_y, result, seen)

  (inside, first, is_rising) =
    (field.panel(corner), place_in_panel(corner.z), rises_along_x(heading))
  panel = grid.find_panel(corner)

  // Much of the sky is open, in the field, and entered along y. If its first row is also entered
  // along z, or starts in line with the camera, then sight leaves every chunk along every axis.
  is_in_line = corner.x == field.camera.x and 0 <= Int(field.camera.z) - corner.z < seen.size
  if panel is none
      and (along_z == lanes or is_in_line)
      and along_y.all(row => row == lanes)
      and inside[first..first + seen.size].all(row => (row & lanes) == lanes) {
    proof lit_sky_stays_lit(run, seen.size, corner, field, inside)
    along_x.fill(into_next_strip(lanes, is_rising))
    seen.fill(lanes)
    return lanes
  }

  strips = (panel else open_panel).strips[first..first + seen.size]
  limits = Limits(field.camera, corner, inside, is_rising)
  proof {
    open_panel_is_open()
    panel_has_limited_strips(run, seen.size, corner, panel else open_panel, field, limits)
  }

  cross_strips<1>(
    strips,
    limits,
    heading,
    lanes,
    edit along_x,
    edit along_y,
    along_z,
    edit seen,
    run,
  )
}

// Adds what was seen in a span, apart from the chunks that another octant reports.
inline fn report(
  octant: Octant,
  layer: Size,
  span: Span,
  edit seen: [u64],
  edit found: Sightings,
  slab: ProofOnly<Slab>,
) {
  require layer < octant.y.count, seen.size == octant.z.count
  proved require is_slab_of(slab, octant, layer, span) and is_for(found, slab.scene)
  proved require every row in 0..seen.size { seen[row] == slab.mask(:is_reached, row) }
  claim is_for(found, slab.scene)
  claim every at: Point {
    found.times(at) == (old found).times(at) + Int(is_reported(slab, octant, span, old seen, at))
  }

  seen[..octant.z.skipped()].fill(0)
  if span.reported != span.lanes {
    for edit row in seen { row &= span.reported }
  }

  x = octant.x.at(span.steps)
  near = place_in_strip(x)
  sheet = Sheet {
    origin: Chunk(i32(x - near), octant.y.at(layer), octant.z.first),
    x_step: octant.x.step,
    z_step: octant.z.step,
    distance: span.steps + layer + if octant.x.step > 0 { -near } else { near },
  }

  proof sheet_has_reported(slab, octant, layer, span, old seen, seen, sheet)
  found.add(sheet, seen, span.reported)
}
