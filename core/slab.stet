// Says which chunks sight reaches in terms of masks, for the rows that the walk crosses together.
// None of it runs.

import ./grid { Strip, panel_width, strip_length }
import ./headings { Heading, rises, way_of }
import ./limits { Limit, Limits }
import ./links { Face }
import ./points { Point, opposite }
import ./sight { Scene }

// Whether all three of a heading's ways lead from a chunk away from the camera.
internal spec fn is_in_octant(scene: Scene, heading: Heading, at: Point) -> Bool {
  (if rises(heading, 0) { at.x >= scene.camera.x } else { at.x <= scene.camera.x })
    and (if rises(heading, 1) { at.y >= scene.camera.y } else { at.y <= scene.camera.y })
    and (if rises(heading, 2) { at.z >= scene.camera.z } else { at.z <= scene.camera.z })
}

internal spec fn enters_along(scene: Scene, heading: Heading, at: Point, axis: Int) -> Bool {
  scene.enters(at, way_of(heading, axis))
}

internal spec fn is_entered(scene: Scene, heading: Heading, at: Point) -> Bool {
  enters_along(scene, heading, at, 0)
    or enters_along(scene, heading, at, 1)
    or enters_along(scene, heading, at, 2)
}

// Whether sight that comes into a chunk goes on out of it along an axis.
internal spec fn passes(scene: Scene, heading: Heading, at: Point, axis: Int) -> Bool {
  way = way_of(heading, axis)
  (enters_along(scene, heading, at, 0) and scene.lets_through(at, way_of(heading, 0), way))
    or (enters_along(scene, heading, at, 1) and scene.lets_through(at, way_of(heading, 1), way))
    or (enters_along(scene, heading, at, 2) and scene.lets_through(at, way_of(heading, 2), way))
}

// In an octant, a chunk can only be entered in three ways.
internal proof fn octant_has_three_ways(scene: Scene, heading: Heading, at: Point, axis: Int) {
  require is_in_octant(scene, heading, at), 0 <= axis < 3
  claim scene.reaches(at)
    == (at == scene.camera or (is_entered(scene, heading, at) and not scene.is_outside_field(at)))
  claim enters_along(scene, heading, at.beyond(way_of(heading, axis)), axis)
    == ((at == scene.camera and scene.has_exit(way_of(heading, axis)))
      or passes(scene, heading, at, axis))
  claim at != scene.camera or not is_entered(scene, heading, at)

  prove every came: Face {
    if scene.enters(at, came) {
      at != scene.camera
        and (came == way_of(heading, 0) or came == way_of(heading, 1) or came == way_of(heading, 2))
    }
  }

  way = way_of(heading, axis)
  scene.leaves_if_let_through(at, way)
}

// Some lanes of the rows that are side by side along z, in one strip and one layer. Row 0 is the
// nearest, and the origin is its lane 0.
internal spec data Slab {
  scene: Scene,
  heading: Heading,
  origin: Point,
  low_lane: Int,
  high_lane: Int,
}

internal spec fn Slab.has(self, lane: Int) -> Bool { @low_lane <= lane <= @high_lane }

internal spec fn Slab.at(self, lane: Int, row: Int) -> Point {
  Point {
    x: @origin.x + lane,
    y: @origin.y,
    z: if rises(@heading, 2) { @origin.z + row } else { @origin.z - row },
  }
}

internal spec fn Slab.is_valid(self) -> Bool {
  0 <= @low_lane <= @high_lane < strip_length
    and is_in_octant(@scene, @heading, @at(@low_lane, 0))
    and is_in_octant(@scene, @heading, @at(@high_lane, 0))
}

internal spec fn Slab.lane_before(self, lane: Int) -> Int {
  if rises(@heading, 0) { lane - 1 } else { lane + 1 }
}

internal spec fn Slab.has_camera_in(self, row: Int) -> Bool {
  lane = @scene.camera.x - @origin.x
  @has(lane) and @at(lane, row) == @scene.camera
}

// What a mask can say of each chunk. One that's fed is entered along x, and not by sight that has
// passed through the lane before it in this slab.
internal spec type Fact = is_lane | enters(Int) | passes(Int) | is_entered | is_reached | is_fed

internal spec fn Slab.is_true(self, fact: Fact, lane: Int, row: Int) -> Bool {
  (at, before) = (@at(lane, row), @lane_before(lane))
  @has(lane) and match fact {
    :is_lane => true
    :enters(axis) => enters_along(@scene, @heading, at, axis)
    :passes(axis) => passes(@scene, @heading, at, axis)
    :is_entered => is_entered(@scene, @heading, at) and not @scene.is_outside_field(at)
    :is_reached => @scene.reaches(at)
    :is_fed => enters_along(@scene, @heading, at, 0)
      and (not @has(before) or @at(before, row) == @scene.camera)
  }
}

internal spec fn Slab.mask(self, fact: Fact, row: Int) -> u64 {
  opaque

  claim every lane in 0..strip_length { has_bit(result, lane) == @is_true(fact, lane, row) }

  @first_lanes(fact, row, strip_length)
}

spec fn Slab.first_lanes(self, fact: Fact, row: Int, count: Int) -> u64 {
  opaque

  require 0 <= count <= strip_length
  decreases count
  claim every lane in 0..strip_length {
    has_bit(result, lane) == (lane < count and @is_true(fact, lane, row))
  }

  if count == 0 { return 0 }
  @first_lanes(fact, row, count - 1)
    | if @is_true(fact, count - 1, row) { u64(1) <<% (count - 1) } else { 0 }
}

internal spec fn Slab.lanes(self) -> u64 { @mask(:is_lane, 0) }

internal proof fn Slab.mask_has(self, fact: Fact, row: Int, lane: Int) {
  require @is_valid()
  claim has_bit(@mask(fact, row), lane) == @is_true(fact, lane, row)
}

internal proof fn Slab.is_mask(self, word: u64, fact: Fact, row: Int) {
  require every lane in 0..strip_length { has_bit(word, lane) == @is_true(fact, lane, row) }
  claim word == @mask(fact, row)

  same_bits_are_equal(word, @mask(fact, row))
}

internal proof fn same_bits_are_equal(a: u64, b: u64) {
  claim (a == b) == every k in 0..64 { has_bit(a, k) == has_bit(b, k) } by bits
}

// The lanes at which sight comes into a strip, and goes out of it.
internal spec fn entry_lane(heading: Heading) -> Int {
  if rises(heading, 0) { 0 } else { strip_length - 1 }
}

internal spec fn exit_lane(heading: Heading) -> Int { strip_length - 1 - entry_lane(heading) }

// Whether a mask has the next strip's first lane just if sight goes on into it. A slab that stops
// short of that is the last, so then it doesn't matter.
internal spec fn Slab.hands_on(self, mask: u64, does_go_on: Bool) -> Bool {
  if @has(exit_lane(@heading)) {
    mask == if does_go_on { u64(1) <<% entry_lane(@heading) } else { 0 }
  }
}

// The masks that a row is crossed with, and those that come out.
internal spec fn Slab.is_fed_with(self, row: Int, along_x: u64, along_y: u64) -> Bool {
  along_x == @mask(:is_fed, row) and along_y == @mask(:enters(1), row)
}

internal spec fn Slab.is_crossed(self, row: Int, along_x: u64, along_y: u64, seen: u64) -> Bool {
  @hands_on(along_x, @is_true(:passes(0), exit_lane(@heading), row))
    and along_y == @mask(:passes(1), row)
    and seen == @mask(:is_entered, row)
}

// Whether a strip has the links of a row's chunks, and a limit has what an aim takes from them.
internal spec fn Slab.has_strip(self, row: Int, strip: Strip, limit: Limit) -> Bool {
  opaque

  every lane in @low_lane..@high_lane + 1 {
    has_bit(limit.inside, lane) != @scene.is_outside_field(@at(lane, row)) and every came: Face {
      every way: Face {
        @scene.lets_through(@at(lane, row), came, way)
          == limit.connects(strip, lane, opposite(came), way)
      }
    }
  }
}

internal spec fn Slab.is_open(self, row: Int) -> Bool {
  opaque

  every lane in @low_lane..@high_lane + 1 {
    not @scene.is_outside_field(@at(lane, row)) and every came: Face {
      every way: Face {
        came == opposite(way) or @scene.lets_through(@at(lane, row), came, way)
      }
    }
  }
}

// What passes through one row along z enters the next.
internal proof fn Slab.passes_to_next_row(self, row: Int) {
  require @is_valid(), row >= 0, not @has_camera_in(row)
  claim @mask(:passes(2), row) == @mask(:enters(2), row + 1)

  prove every lane in 0..strip_length {
    has_bit(@mask(:passes(2), row), lane) == @is_true(:enters(2), lane, row + 1)
  } by {
    if @has(lane) { octant_has_three_ways(@scene, @heading, @at(lane, row), 2) }
  }

  @is_mask(@mask(:passes(2), row), :enters(2), row + 1)
}

// A chunk is entered along x if it's fed, or if sight passes through the one before it.
internal proof fn Slab.enters_along_x(self, lane: Int, row: Int) {
  require @is_valid(), row >= 0, @has(lane)
  claim @is_true(:enters(0), lane, row)
    == (@is_true(:is_fed, lane, row) or @is_true(:passes(0), @lane_before(lane), row))
}

// How many lanes come before one, in the way that sight goes.
internal spec fn Slab.lanes_before(self, lane: Int) -> Int {
  if rises(@heading, 0) { lane } else { strip_length - 1 - lane }
}

internal spec fn Slab.is_past(self, lane: Int) -> Bool {
  if rises(@heading, 0) { lane > @high_lane } else { lane < @low_lane }
}

// Nothing comes out of a row that nothing goes into.
internal proof fn Slab.dark_row_stays_dark(self, row: Int) {
  require @is_valid(), row >= 0, @is_fed_with(row, 0, 0), @mask(:enters(2), row) == 0
  claim @is_crossed(row, 0, 0, 0) and @mask(:passes(2), row) == 0

  prove every lane in 0..strip_length {
    not (@has(lane) and is_entered(@scene, @heading, @at(lane, row)))
  } by {
    @dark_lane(lane, row)
  }

  @is_mask(0, :is_entered, row)
  @is_mask(0, :passes(1), row)
  @is_mask(0, :passes(2), row)
}

proof fn Slab.dark_lane(self, lane: Int, row: Int) {
  require @is_valid(), row >= 0, @is_fed_with(row, 0, 0), @mask(:enters(2), row) == 0
  decreases max(0, @lanes_before(lane) + 1)
  claim not (@has(lane) and is_entered(@scene, @heading, @at(lane, row)))

  if @has(lane) {
    @dark_lane(@lane_before(lane), row)
    @enters_along_x(lane, row)
  }
}

// Some rows of a slab, from `start` on, that are crossed by one call.
internal spec data Run { slab: Slab, start: Int }

// Sight that leaves the camera's chunk is added afterward, so its row has to be the last.
internal spec fn Run.is_valid(self, size: Int) -> Bool {
  @slab.is_valid()
    and @start >= 0
    and size > 0
    and (size == 1 or not @slab.has_camera_in(0) or @start > 0)
}

internal spec fn Run.is_fed_with(self, along_x: [u64], along_y: [u64], along_z: u64) -> Bool {
  @is_valid(along_x.size)
    and along_y.size == along_x.size
    and along_z == @slab.mask(:enters(2), @start)
    and every row in 0..along_x.size { @slab.is_fed_with(@start + row, along_x[row], along_y[row]) }
}

internal spec fn Run.is_crossed(
  self,
  along_x: [u64],
  along_y: [u64],
  along_z: u64,
  seen: [u64],
) -> Bool {
  along_x.size == seen.size
    and along_y.size == seen.size
    and along_z == @slab.mask(:passes(2), @start + seen.size - 1)
    and every row in 0..seen.size {
      @slab.is_crossed(@start + row, along_x[row], along_y[row], seen[row])
    }
}

// What enters a row along z, or after the last row, what has passed through that one.
internal spec fn Run.along_z(self, row: Int, size: Int) -> u64 {
  if row < size {
    @slab.mask(:enters(2), @start + row)
  } else {
    @slab.mask(:passes(2), @start + size - 1)
  }
}

internal proof fn Run.passes_on(self, row: Int, size: Int) {
  require @is_valid(size), 0 <= row < size
  claim @slab.mask(:passes(2), @start + row) == @along_z(row + 1, size)

  if row + 1 < size { @slab.passes_to_next_row(@start + row) }
}

// The strips are in order of z, whichever way sight goes.
internal spec fn Run.has_strips(self, strips: [Strip], limits: Limits, is_aimed: Bool) -> Bool {
  limits.first + strips.size <= panel_width and every row in 0..strips.size {
    at = if rises(@slab.heading, 2) { row } else { strips.size - 1 - row }
    @slab.has_strip(@start + row, strips[at], limits.at(at, is_aimed))
  }
}

internal spec fn Run.is_open(self, size: Int) -> Bool {
  every row in 0..size { @slab.is_open(@start + row) }
}
