// How legs, octants and spans divide up a view.

part of walk

spec fn Leg.coordinate(self, steps: Int) -> Int { @first + along(@step, steps) }
spec fn Leg.steps_to(self, at: Int) -> Int { along(@step, at - @first) }
spec fn Leg.has(self, at: Int) -> Bool { 0 <= @steps_to(at) < @count }

spec fn Leg.reports(self, at: Int) -> Bool {
  Int(@start == :at_camera_again) <= @steps_to(at) < @count
}

// It goes away from the camera, from the nearest chunk of the view to one of its ends.
spec fn Leg.is_of(self, camera: Int, low: Int, high: Int) -> Bool {
  low <= high
    and @first == max(low, min(camera, high))
    and @coordinate(@count - 1) == (if @step > 0 { high } else { low })
    and @steps_to(camera) <= 0
    and (@start == :at_side) == (camera != @first)
}

// Which of some legs reports a coordinate.
spec fn leg_at(legs: [Leg], at: Int) -> Int {
  if legs.size == 2 and legs[1].reports(at) { 1 } else { 0 }
}

spec fn are_legs(legs: [Leg], camera: Int, low: Int, high: Int) -> Bool {
  1 <= legs.size <= 2 and every k, leg in legs {
    leg.is_of(camera, low, high) and every at: Int {
      leg.reports(at) == (low <= at <= high and leg_at(legs, at) == k)
    }
  }
}

spec fn Octant.is_of(self, scene: Scene) -> Bool {
  (low, high) = (scene.view.low, scene.view.high)
  @x.is_of(scene.camera.x, low.x, high.x)
    and @y.is_of(scene.camera.y, low.y, high.y)
    and @z.is_of(scene.camera.z, low.z, high.z)
}

spec fn Octant.has(self, at: Point) -> Bool { @x.has(at.x) and @y.has(at.y) and @z.has(at.z) }

spec fn Octant.reports(self, scene: Scene, at: Point) -> Bool {
  @x.reports(at.x) and @y.reports(at.y) and @z.reports(at.z) and scene.reaches(at)
}

// The chunk of the view that's nearest to the camera, where every octant starts.
spec fn center_of(scene: Scene) -> Point {
  (low, high) = (point_of(scene.view.low), point_of(scene.view.high))
  Point {
    x: max(low.x, min(scene.camera.x, high.x)),
    y: max(low.y, min(scene.camera.y, high.y)),
    z: max(low.z, min(scene.camera.z, high.z)),
  }
}

spec fn is_for(found: Sightings, scene: Scene) -> Bool {
  found.low == scene.view.low and found.center == center_of(scene)
}

spec fn has_octants_before(
  found: Sightings,
  scene: Scene,
  xs: [Leg],
  ys: [Leg],
  zs: [Leg],
  next: (Int, Int, Int),
) -> Bool {
  is_for(found, scene) and every at: Point {
    (i, j, k) = (leg_at(xs, at.x), leg_at(ys, at.y), leg_at(zs, at.z))
    is_before = i < next.0 or (i == next.0 and (j < next.1 or (j == next.1 and k < next.2)))
    found.times(at) == Int(scene.shows(at) and is_before)
  }
}

// The x of lane 0, in the strip of one of a leg's spans.
spec fn Leg.span_origin(self, index: Int) -> Int {
  (Int(@first).floor_div(strip_length) + along(@step, index)) * strip_length
}

// Which span an x is in.
spec fn Leg.span_at(self, x: Int) -> Int {
  along(@step, x.floor_div(strip_length) - Int(@first).floor_div(strip_length))
}

spec fn Leg.span_count(self) -> Int { @span_at(@coordinate(@count - 1)) + 1 }

spec fn Leg.steps_to_span(self, index: Int) -> Int {
  max(0, @steps_to(@span_origin(index) + if @step > 0 { 0 } else { strip_length - 1 }))
}

spec fn Span.is_of(self, leg: Leg, index: Int) -> Bool {
  opaque

  origin = leg.span_origin(index)
  0 <= index < leg.span_count()
    and @steps == leg.steps_to_span(index)
    and every lane in 0..strip_length {
      has_bit(@first_lane, lane) == (leg.steps_to(origin + lane) == @steps)
        and has_bit(@lanes, lane) == leg.has(origin + lane)
        and has_bit(@reported, lane) == leg.reports(origin + lane)
    }
}

spec fn are_spans(spans: [Span], leg: Leg) -> Bool {
  spans.size > 0
    and spans.size == leg.span_count()
    and every index, span in spans { span.is_of(leg, index) }
}

proof fn span_is_of_leg(span: Span, leg: Leg, index: Int, length: Int) {
  (near, far) = (
    leg.coordinate(span.steps).floor_mod(64),
    leg.coordinate(span.steps + length - 1).floor_mod(64),
  )

  require index >= 0, span.steps == leg.steps_to_span(index), span.steps < leg.count
  require length == min(leg.count - span.steps, if leg.step > 0 { 64 - near } else { near + 1 })
  require span.first_lane == u64(1) << near
  require every lane in 0..strip_length {
    has_bit(span.lanes, lane) == (min(near, far) <= lane <= max(near, far))
  }

  require span.reported
    == if span.steps < leg.skipped() { span.lanes & ~span.first_lane } else { span.lanes }

  claim span.is_of(leg, index) and index < leg.span_count()
  claim span.steps + length == min(leg.steps_to_span(index + 1), leg.count)

  prove far == near + along(leg.step, length - 1)
}

// The rows of one span in one layer.
spec fn slab_of(scene: Scene, octant: Octant, layer: Int, index: Int) -> Slab {
  x = octant.x.span_origin(index)
  last = octant.x.coordinate(octant.x.count - 1)
  Slab {
    scene,
    heading: octant.heading(),
    origin: Point { x, y: octant.y.coordinate(layer), z: octant.z.first },
    low_lane: max(0, min(Int(octant.x.first), last) - x),
    high_lane: min(strip_length - 1, max(Int(octant.x.first), last) - x),
  }
}

spec fn near_lane(slab: Slab) -> Int {
  if rises(slab.heading, 0) { slab.low_lane } else { slab.high_lane }
}

// What the sweep of a span needs to know of its slab.
spec fn is_slab_of(slab: Slab, octant: Octant, layer: Int, span: Span) -> Bool {
  octant.is_of(slab.scene)
    and slab.is_valid()
    and slab.heading == octant.heading()
    and 0 <= layer < octant.y.count
    and span.steps < octant.x.count
    and slab.origin.x.floor_mod(strip_length) == 0
    and slab.at(near_lane(slab), 0) == Point {
      x: octant.x.coordinate(span.steps),
      y: octant.y.coordinate(layer),
      z: octant.z.first,
    }
    and octant.x.has(slab.origin.x + slab.low_lane)
    and octant.x.has(slab.origin.x + slab.high_lane)
    and span.lanes == slab.lanes()
    and span.first_lane == u64(1) <<% near_lane(slab)
    and is_one_run(span.reported)
    and (span.reported & ~span.lanes) == 0
}

proof fn slab_is_of_span(scene: Scene, octant: Octant, layer: Int, index: Int, span: Span) {
  slab = slab_of(scene, octant, layer, index)

  require octant.is_of(scene), span.is_of(octant.x, index), 0 <= layer < octant.y.count

  claim is_slab_of(slab, octant, layer, span)

  (leg, origin) = (octant.x, slab.origin.x)
  prove 0 <= index < leg.span_count() and span.steps == leg.steps_to_span(index)
  prove 0 <= slab.low_lane <= slab.high_lane < strip_length
  prove origin + near_lane(slab) == leg.coordinate(span.steps)
  prove every lane in 0..strip_length { slab.has(lane) == leg.has(origin + lane) }
  slab.is_mask(span.lanes, :is_lane, 0)
  prove every lane in 0..strip_length {
    has_bit(span.first_lane, lane) == has_bit(u64(1) <<% near_lane(slab), lane)
  }

  same_bits_are_equal(span.first_lane, u64(1) <<% near_lane(slab))
  (from, to) = (
    leg.coordinate(Int(leg.start == :at_camera_again)) - origin,
    leg.coordinate(leg.count - 1) - origin,
  )
  if leg.step > 0 {
    range_is_one_run(span.reported, from, to)
  } else {
    range_is_one_run(span.reported, to, from)
  }
}

// Sight enters the first chunks along a leg just if the camera is outside that side of the view.
proof fn side_is_lit(scene: Scene, octant: Octant, at: Point, axis: Int) {
  leg = if axis == 0 { octant.x } else if axis == 1 { octant.y } else { octant.z }

  require octant.is_of(scene), octant.has(at), 0 <= axis < 3
  require leg.first == if axis == 0 { at.x } else if axis == 1 { at.y } else { at.z }

  claim enters_along(scene, octant.heading(), at, axis) == (leg.start == :at_side)

  way = way_of(octant.heading(), axis)
  from = at.beyond(opposite(way))
  scene.entering_is_outward(at, way)
  if leg.start == :at_side { scene.sees_through_open(from, way) }
}
