// Walks outward from the camera to find the chunks that may be visible.
//
// A path that never doubles back moves away from the camera at each step, and so stays in one
// octant. There a chunk can be entered by just three faces, from three chunks that are nearer. So
// the walk needs no queue: it sweeps each octant from its corner, a strip of 64 chunks at a time.
//
// A chunk is left by every face that links to *any* face that it was entered by. A search that
// stopped at the first way into a chunk would lose sight lines that come in by another.

import ./bits { spread_down, spread_up }
import ./grid { Grid, Strip, panel_width, place_in_panel, place_in_strip, strip_length }
import ./links { Face, Pair, pair_of }
import ./listing { list_near_to_far }
import ./sightings { Sheet, Sightings, Step }
import ./space { Chunk, Region }

// Replaces what's in `chunks` with those of the view that can be reached, from near to far. All
// that's outside the view is open.
pub fn walk(grid: Grid, camera: Chunk, view: Region, edit chunks: List<Chunk>) {
  xs = legs(camera.x, view.low.x, view.high.x, :low_x, :high_x)
  ys = legs(camera.y, view.low.y, view.high.y, :low_y, :high_y)
  zs = legs(camera.z, view.low.z, view.high.z, :low_z, :high_z)

  var found = Sightings.new(view.low)
  for x in xs {
    for y in ys {
      for z in zs { sweep(grid, Octant.new(x, y, z), edit found) }
    }
  }

  list_near_to_far(found, edit chunks)
}

// The part of the view that's on one side of the camera along one axis, from near to far.
data Leg { first: i32, step: Step, count: Size, start: Start, enters: Face, leaves: Face }

type Start =
  // The leg's first chunk is level with the camera.
  | at_camera
  // So it is here, but the opposite leg has that chunk too, and is the one that reports it.
  | at_camera_again
  // The camera is outside the view, and sight falls on the whole of the side that faces it.
  | at_side

fn legs(camera: i32, low: i32, high: i32, low_face: Face, high_face: Face) -> List<Leg> {
  require low <= high

  first = camera.clamp(low, high)
  rising = Leg {
    first,
    step: 1,
    count: Int(high) - first + 1,
    start: if camera < low { :at_side } else { :at_camera },
    enters: low_face,
    leaves: high_face,
  }

  falling = Leg {
    first,
    step: -1,
    count: Int(first) - low + 1,
    start: if camera > high { :at_side } else { :at_camera_again },
    enters: high_face,
    leaves: low_face,
  }

  if camera <= low { [rising] } else if camera > high { [falling] } else { [rising, falling] }
}

// The coordinate that's some steps along the leg.
fn Leg.at(self, steps: Size) -> i32 { i32(@first + @step * steps) }

// How many steps it takes to get to the first chunk that this leg reports.
fn Leg.skipped(self) -> Size { Int(@start == :at_camera_again) }

// How many of the leg's chunks, from some steps along it, are in the same strip or panel.
fn Leg.run_length(self, steps: Size, block_size: Int) -> Size {
  require block_size > 0

  place = Int(@at(steps)).floor_mod(block_size)
  min(@count - steps, if @step > 0 { block_size - place } else { place + 1 })
}

// The pairs that lead out of a chunk along one axis, from the face that each axis enters it by.
data Exit { from_x: Pair, from_y: Pair, from_z: Pair }

data Octant { x: Leg, y: Leg, z: Leg, to_x: Exit, to_y: Exit, to_z: Exit }

fn Octant.new(x: Leg, y: Leg, z: Leg) -> Octant {
  Octant {
    x,
    y,
    z,
    to_x: exit_by(x.leaves, x, y, z),
    to_y: exit_by(y.leaves, x, y, z),
    to_z: exit_by(z.leaves, x, y, z),
  }
}

fn exit_by(face: Face, x: Leg, y: Leg, z: Leg) -> Exit {
  Exit {
    from_x: pair_of(x.enters, face),
    from_y: pair_of(y.enters, face),
    from_z: pair_of(z.enters, face),
  }
}

// The part of the x leg that's in one strip, as masks of its lanes.
data Span { steps: Size, first_lane: u64, lanes: u64, reported: u64 }

fn spans_of(leg: Leg) -> List<Span> {
  var spans = List<Span>(), steps: Size = 0
  while steps < leg.count {
    length = leg.run_length(steps, strip_length)
    near = place_in_strip(leg.at(steps))
    far = place_in_strip(leg.at(steps + length - 1))
    first_lane = u64(1) << near
    lanes = (u64.max_value() >> (strip_length - length)) << min(near, far)
    reported = if steps < leg.skipped() { lanes & ~first_lane } else { lanes }
    spans.push(Span { steps, first_lane, lanes, reported })
    steps += length
  }

  spans
}

// For each axis, a mask of the chunks of a strip that sight crosses a face of along that axis.
data Flow { x: u64, y: u64, z: u64 }

// Sweeps one octant, a layer of y at a time.
fn sweep(grid: Grid, octant: Octant, edit found: Sightings) {
  spans = spans_of(octant.x)
  depth = octant.z.count

  // What the last layer passed on to each strip of this one, and the last span to each of this one.
  var from_y = List<u64>(), from_x = List.filled(depth, false)
  for span in spans {
    from_y.grow_by(depth, if octant.y.start == :at_side { span.lanes } else { 0 })
  }

  is_lit_from_side = octant.x.start == :at_side or octant.z.start == :at_side
  for layer in 0..octant.y.count {
    from_x.fill(octant.x.start == :at_side)
    for index, span in spans {
      sweep_span(
        grid,
        octant,
        layer,
        span,
        edit from_x,
        edit from_y[index * depth..(index + 1) * depth],
        edit found,
      )
    }

    if not is_lit_from_side and from_y.all(lanes => lanes == 0) { return }
  }
}

// Sweeps along z through one span of one layer.
fn sweep_span(
  grid: Grid,
  octant: Octant,
  layer: Size,
  span: Span,
  edit from_x: [Bool],
  edit from_y: [u64],
  edit found: Sightings,
) {
  require from_x.size == octant.z.count, from_y.size == octant.z.count

  (x, y) = (octant.x.at(span.steps), octant.y.at(layer))
  is_rising = octant.x.step > 0
  last_lane = if is_rising { u64(1) << (strip_length - 1) } else { 1 }
  reported = if layer < octant.y.skipped() { 0 } else { span.reported }
  has_camera = layer == 0
    and span.steps == 0
    and [octant.x, octant.y, octant.z].all(leg => leg.start != :at_side)

  var camera = if has_camera { span.first_lane } else { 0 }
  var from_z = if octant.z.start == :at_side { span.lanes } else { 0 }
  var seen_rows = List.filled(octant.z.count, u64(0)), start: Size = 0
  while start < octant.z.count {
    end = start + octant.z.run_length(start, panel_width)
    panel = grid.panel_at(Chunk(x, y, octant.z.at(start)))
    for row in start..end {
      entering = Flow {
        x: if from_x[row] { span.first_lane } else { 0 },
        y: from_y[row],
        z: from_z,
      }

      if (entering.x | entering.y | entering.z | camera) == 0 { continue }

      z = octant.z.at(row)
      (seen, leaving) = cross(panel.strips[place_in_panel(z)], octant, span, entering, camera)
      from_x[row] = (leaving.x & last_lane) != 0
      from_y[row] = leaving.y
      from_z = leaving.z
      camera = 0
      if row >= octant.z.skipped() { seen_rows[row] = seen & reported }
    }

    start = end
  }

  near = place_in_strip(x)
  sheet = Sheet {
    origin: Chunk(i32(x - near), y, octant.z.first),
    x_step: octant.x.step,
    z_step: octant.z.step,
    distance: span.steps + layer - octant.x.step * near,
  }

  found.add(sheet, seen_rows, reported)
}

// Carries sight through one strip. Returns the chunks that it reaches, and where it leaves them.
// Nothing says where in its chunk the camera is, so sight leaves that chunk by every face.
inline fn cross(
  strip: Strip,
  octant: Octant,
  span: Span,
  entering: Flow,
  camera: u64,
) -> (u64, Flow) {
  // Sight that leaves a chunk along x goes on through each next one that's open from end to end.
  turning = camera | passing(strip, octant.to_x, entering)
  straight = ~strip.blocked[octant.to_x.from_x]
  along = if octant.x.step > 0 {
    spread_up(turning, straight)
  } else {
    spread_down(turning, straight)
  }

  next = if octant.x.step > 0 { along <<% 1 } else { along >> 1 }
  entered = Flow { ..entering, x: entering.x | (next & span.lanes) }
  leaving = Flow {
    x: along,
    y: camera | passing(strip, octant.to_y, entered),
    z: camera | passing(strip, octant.to_z, entered),
  }

  (camera | entered.x | entered.y | entered.z, leaving)
}

// The chunks in which a face that sight came in by links to the exit.
inline fn passing(strip: Strip, exit: Exit, entered: Flow) -> u64 {
  (entered.x & ~strip.blocked[exit.from_x])
    | (entered.y & ~strip.blocked[exit.from_y])
    | (entered.z & ~strip.blocked[exit.from_z])
}
