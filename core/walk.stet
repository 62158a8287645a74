// Walks outward from the camera to find the chunks that may be visible.
//
// A path that never doubles back moves away from the camera at each step, and so stays in one
// octant. There a chunk can be entered by just three faces, from three chunks that are nearer. So
// the walk needs no queue: it sweeps each octant from its corner, a strip of 64 chunks at a time.

import ./crossing { Heading, cross_open, cross_strips, into_next_lane, into_next_strip }
import ./grid { Grid, panel_width, place_in_panel, place_in_strip, strip_length }
import ./listing { list_near_to_far }
import ./sightings { Sheet, Sightings, Step }
import ./space { Chunk, Region }

// Replaces what's in `chunks` with those of the view that can be reached, from near to far. All
// that's outside the view is open.
pub fn walk(grid: Grid, camera: Chunk, view: Region, edit chunks: List<Chunk>) {
  xs = legs(camera.x, view.low.x, view.high.x)
  ys = legs(camera.y, view.low.y, view.high.y)
  zs = legs(camera.z, view.low.z, view.high.z)

  var found = Sightings.new(view.low), light = Light {}
  for x in xs {
    spans = spans_of(x)
    for y in ys {
      for z in zs {
        sweep(grid, Octant { x, y, z }, spans, edit light, edit found)
      }
    }
  }

  list_near_to_far(found, edit chunks)
}

// The part of the view that's on one side of the camera along one axis, from near to far.
data Leg { first: i32, step: Step, count: Size, start: Start }

type Start =
  // The leg's first chunk is level with the camera.
  | at_camera
  // So it is here, but the opposite leg has that chunk too, and is the one that reports it.
  | at_camera_again
  // The camera is outside the view, and sight falls on the whole of the side that faces it.
  | at_side

fn legs(camera: i32, low: i32, high: i32) -> List<Leg> {
  require low <= high

  first = camera.clamp(low, high)
  rising = Leg {
    first,
    step: 1,
    count: Int(high) - first + 1,
    start: if camera < low { :at_side } else { :at_camera },
  }

  falling = Leg {
    first,
    step: -1,
    count: Int(first) - low + 1,
    start: if camera > high { :at_side } else { :at_camera_again },
  }

  if camera <= low { [rising] } else if camera > high { [falling] } else { [rising, falling] }
}

// The coordinate that's some steps along the leg.
fn Leg.at(self, steps: Size) -> i32 { i32(@first + @step * steps) }

// How many steps it takes to get to the first chunk that this leg reports.
fn Leg.skipped(self) -> Size { Int(@start == :at_camera_again) }

// How many of the leg's chunks, from some steps along it, are in the same strip or panel.
fn Leg.run_length(self, steps: Size, block_size: Int) -> Size {
  require block_size > 0

  place = Int(@at(steps)).floor_mod(block_size)
  min(@count - steps, if @step > 0 { block_size - place } else { place + 1 })
}

data Octant { x: Leg, y: Leg, z: Leg }

fn Octant.heading(self) -> Heading {
  Int(@x.step > 0) | (Int(@y.step > 0) << 1) | (Int(@z.step > 0) << 2)
}

// The part of the x leg that's in one strip, as masks of its lanes.
data Span { steps: Size, first_lane: u64, lanes: u64, reported: u64 }

fn spans_of(leg: Leg) -> List<Span> {
  var spans = List<Span>(), steps: Size = 0
  while steps < leg.count {
    length = leg.run_length(steps, strip_length)
    near = place_in_strip(leg.at(steps))
    far = place_in_strip(leg.at(steps + length - 1))
    first_lane = u64(1) << near
    lanes = (u64.max_value() >> (strip_length - length)) << min(near, far)
    reported = if steps < leg.skipped() { lanes & ~first_lane } else { lanes }
    spans.push(Span { steps, first_lane, lanes, reported })
    steps += length
  }

  spans
}

// Masks of lanes, for each row of the z leg. The octants share these only to save allocating them.
data Light {
  // Where sight enters the span that's being swept, from the last one.
  along_x: List<u64> = [],
  // Where it enters each span of this layer, from the last one.
  along_y: List<u64> = [],
  // What it has reached in the span.
  seen: List<u64> = [],
}

// Sweeps one octant, a layer of y at a time.
simd fn sweep(grid: Grid, octant: Octant, spans: [Span], edit light: Light, edit found: Sightings) {
  depth = octant.z.count
  light.along_x.grow_to(depth, 0)
  light.seen.grow_to(depth, 0)
  light.along_y.clear()
  for span in spans {
    light.along_y.grow_by(depth, if octant.y.start == :at_side { span.lanes } else { 0 })
  }

  edit along_x = light.along_x[..depth]
  edit seen = light.seen[..depth]
  is_lit_from_side = octant.x.start == :at_side or octant.z.start == :at_side
  for layer in 0..octant.y.count {
    along_x.fill(if octant.x.start == :at_side { spans[0].first_lane } else { 0 })
    for index, span in spans {
      edit along_y = light.along_y[index * depth..(index + 1) * depth]
      sweep_span(grid, octant, layer, span, edit along_x, edit along_y, edit seen)
      if layer >= octant.y.skipped() { report(octant, layer, span, edit seen, edit found) }
    }

    if not is_lit_from_side and light.along_y.all(lanes => lanes == 0) { return }
  }
}

// Sweeps along z through one span of one layer.
inline fn sweep_span(
  grid: Grid,
  octant: Octant,
  layer: Size,
  span: Span,
  edit along_x: [u64],
  edit along_y: [u64],
  edit seen: [u64],
) {
  require seen.size == octant.z.count, along_x.size == seen.size, along_y.size == seen.size

  (x, y) = (octant.x.at(span.steps), octant.y.at(layer))
  is_rising = octant.x.step > 0
  has_camera = layer == 0
    and span.steps == 0
    and [octant.x, octant.y, octant.z].all(leg => leg.start != :at_side)

  // Nothing says where in its chunk the camera is, so sight leaves that chunk by every face.
  var camera = if has_camera { span.first_lane } else { 0 }
  if has_camera { along_x[0] = into_next_lane(camera, is_rising) & span.lanes }

  var along_z = if octant.z.start == :at_side { span.lanes } else { 0 }
  var start: Size = 0
  while start < seen.size {
    end = start + if camera != 0 { 1 } else { octant.z.run_length(start, panel_width) }
    edit xs = along_x[start..end]
    edit ys = along_y[start..end]
    edit reached = seen[start..end]
    z = min(octant.z.at(start), octant.z.at(end - 1))
    if along_z == 0 and ys.all(lanes => lanes == 0) and xs.all(lanes => lanes == 0) {
      reached.fill(0)
    } else if grid.find_panel(Chunk(x, y, z)) is some(panel) {
      strips = panel.strips[place_in_panel(z)..place_in_panel(z) + end - start]
      along_z =
        cross_strips(strips, octant.heading(), span.lanes, edit xs, edit ys, along_z, edit reached)
    } else {
      along_z = cross_open(is_rising, span.lanes, edit xs, edit ys, along_z, edit reached)
    }

    if camera != 0 {
      xs[0] |= into_next_strip(camera, is_rising)
      ys[0] |= camera
      reached[0] |= camera
      along_z |= replace(edit camera, 0)
    }

    start = end
  }
}

// Adds what was seen in a span, apart from the chunks that another octant reports.
inline fn report(octant: Octant, layer: Size, span: Span, edit seen: [u64], edit found: Sightings) {
  seen[..octant.z.skipped()].fill(0)
  if span.reported != span.lanes {
    for edit row in seen { row &= span.reported }
  }

  x = octant.x.at(span.steps)
  near = place_in_strip(x)
  sheet = Sheet {
    origin: Chunk(i32(x - near), octant.y.at(layer), octant.z.first),
    x_step: octant.x.step,
    z_step: octant.z.step,
    distance: span.steps + layer - octant.x.step * near,
  }

  found.add(sheet, seen, span.reported)
}
