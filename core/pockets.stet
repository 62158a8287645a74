// Says which faces of a chunk connect through air, a cell at a time. It's what the floods are
// proved against, and none of it runs.

import ./eye { Eye }
import ./links { Face, Faces, Links, has_face }
import ./points { Point, opposite }

// A chunk's cells, stored as they are in `Cells`.
pub spec data Cube { edge: Int, pieces: List<u16> }

// There's no air outside the cube.
pub spec fn Cube.is_air(self, cell: Point) -> Bool {
  opaque

  claim if result { @has(cell) }

  at = (cell.z * @edge + cell.y) * ((@edge + 15) / 16) + cell.x / 16
  @has(cell) and 0 <= at < @pieces.size and has_bit(@pieces[at], cell.x % 16)
}

pub spec fn Cube.has(self, cell: Point) -> Bool {
  0 <= cell.x < @edge and 0 <= cell.y < @edge and 0 <= cell.z < @edge
}

pub spec fn Cube.is_all_air(self) -> Bool {
  opaque

  every cell: Point { @is_air(cell) == @has(cell) }
}

// Whether a cell is air, and is on a face of the cube.
pub spec fn Cube.opens_at(self, cell: Point, face: Face) -> Bool {
  @is_air(cell) and not @has(cell.beyond(face))
}

// Whether air leads from a cell to a face, in at most some steps from one cell to the next.
pub spec fn Cube.leads(self, cell: Point, face: Face, steps: Int) -> Bool {
  decreases max(steps, 0)

  @opens_at(cell, face)
    or (@is_air(cell) and steps > 0 and any way: Face { @leads(cell.beyond(way), face, steps - 1) })
}

pub spec data Steps { count: Int }

// Whether a cell is in a pocket of air that touches a face.
pub spec fn Cube.touches(self, cell: Point, face: Face) -> Bool {
  opaque

  claim if result { @is_air(cell) }

  any steps: Steps { @leads(cell, face, steps.count) }
}

// Whether a set has just the faces that a cell's pocket touches. A solid cell is in no pocket.
pub spec fn Cube.touches_just(self, cell: Point, faces: Faces) -> Bool {
  every face: Face { has_face(faces, face) == @touches(cell, face) }
}

// Whether the eye's air touches a face. That's each pocket that has a cell which the eye touches.
pub spec fn Cube.touches_from(self, eye: Eye, face: Face) -> Bool {
  any cell: Point { eye.touches(cell) and @touches(cell, face) }
}

// Whether a set has just the exits, which are the faces that the eye's air touches and those that
// the eye is on.
pub spec fn Cube.lets_out(self, eye: Eye, faces: Faces) -> Bool {
  every face: Face {
    has_face(faces, face) == (@touches_from(eye, face) or eye.is_on(face))
  }
}

// Whether a pocket of air touches both faces.
pub spec fn Cube.joins(self, a: Face, b: Face) -> Bool {
  any cell: Point { @touches(cell, a) and @touches(cell, b) }
}

// Whether a record has just the pairs of faces that air joins.
pub spec fn Cube.has_links(self, links: Links) -> Bool {
  opaque

  every a: Face {
    every b: Face { a == b or links.connects(a, b) == @joins(a, b) }
  }
}

pub proof fn Cube.leading_touches(self, cell: Point, face: Face, steps: Steps) {
  require @leads(cell, face, steps.count)
  claim @touches(cell, face)
}

pub proof fn Cube.opening_touches(self, cell: Point, face: Face) {
  require @opens_at(cell, face)
  claim @touches(cell, face)
}

// Air touches whatever the air beside it does.
pub proof fn Cube.neighbors_touch_alike(self, cell: Point, way: Face, face: Face) {
  require @is_air(cell), @is_air(cell.beyond(way))
  claim @touches(cell, face) == @touches(cell.beyond(way), face)

  @touch_spreads(cell.beyond(way), opposite(way), face)
}

proof fn Cube.touch_spreads(self, cell: Point, way: Face, face: Face) {
  require @is_air(cell)
  claim if @touches(cell.beyond(way), face) { @touches(cell, face) }

  prove every steps: Steps {
    if @leads(cell.beyond(way), face, steps.count) { @touches(cell, face) }
  } by {
    if steps.count >= 0 {
      @leading_touches(cell, face, Steps { count: steps.count + 1 })
    } else {
      @leading_touches(cell, face, Steps { count: 1 })
    }
  }
}

// How many cells are past one, toward a face.
spec fn cells_past(cube: Cube, cell: Point, face: Face) -> Int {
  match face {
    :low_x => cell.x
    :high_x => cube.edge - 1 - cell.x
    :low_y => cell.y
    :high_y => cube.edge - 1 - cell.y
    :low_z => cell.z
    :high_z => cube.edge - 1 - cell.z
  }
}

// Whether a cell is on the straight line from another toward a face.
spec fn is_on_line(other: Point, cell: Point, face: Face) -> Bool {
  match face {
    :low_x => other.x <= cell.x and other.y == cell.y and other.z == cell.z
    :high_x => other.x >= cell.x and other.y == cell.y and other.z == cell.z
    :low_y => other.x == cell.x and other.y <= cell.y and other.z == cell.z
    :high_y => other.x == cell.x and other.y >= cell.y and other.z == cell.z
    :low_z => other.x == cell.x and other.y == cell.y and other.z <= cell.z
    :high_z => other.x == cell.x and other.y == cell.y and other.z >= cell.z
  }
}

pub proof fn straight_line_touches(cube: Cube, cell: Point, face: Face) {
  require cube.has(cell)
  require every other: Point {
    if cube.has(other) and is_on_line(other, cell, face) { cube.is_air(other) }
  }

  decreases cells_past(cube, cell, face)
  claim cube.touches(cell, face)

  if cube.has(cell.beyond(face)) {
    straight_line_touches(cube, cell.beyond(face), face)
    cube.neighbors_touch_alike(cell, face, face)
  }
}

pub proof fn sky_touches_every_face(cube: Cube, cell: Point) {
  require cube.is_all_air(), cube.has(cell)
  claim every face: Face { cube.touches(cell, face) } by { straight_line_touches(cube, cell, face) }
}

// Whether some cells have all of the air that's beside their own.
pub spec fn Cube.is_closed(self, has: fn(Point) -> Bool) -> Bool {
  every cell: Point {
    every way: Face {
      if has(cell) and @is_air(cell) and @is_air(cell.beyond(way)) { has(cell.beyond(way)) }
    }
  }
}

// Such cells are whole pockets, so they're on each face that one of them touches.
pub proof fn Cube.closed_cells_reach(self, has: fn(Point) -> Bool, cell: Point, face: Face) {
  require @is_closed(has), has(cell), @touches(cell, face)
  claim any end: Point { has(end) and @opens_at(end, face) }

  prove every steps: Steps {
    if @leads(cell, face, steps.count) {
      any end: Point { has(end) and @opens_at(end, face) }
    }
  } by {
    @follow(has, cell, face, steps.count)
  }
}

proof fn Cube.follow(self, has: fn(Point) -> Bool, cell: Point, face: Face, steps: Int) {
  require @is_closed(has), has(cell), @leads(cell, face, steps)
  decreases max(steps, 0)
  claim any end: Point { has(end) and @opens_at(end, face) }

  if not @opens_at(cell, face) {
    prove every way: Face {
      if @leads(cell.beyond(way), face, steps - 1) {
        any end: Point { has(end) and @opens_at(end, face) }
      }
    } by {
      @follow(has, cell.beyond(way), face, steps - 1)
    }
  }
}

// Whether a cube is another with some of its blocks removed, or none.
pub spec fn Cube.has_all_air_of(self, other: Cube) -> Bool {
  @edge == other.edge and every cell: Point {
    if other.is_air(cell) { @is_air(cell) }
  }
}

// Removing blocks from a chunk parts no two faces.
pub proof fn more_air_joins_more(before: Cube, after: Cube, a: Face, b: Face) {
  require after.has_all_air_of(before)
  claim if before.joins(a, b) { after.joins(a, b) }

  more_air_touches_more(before, after)
}

// Nor does it part a cell from a face.
pub proof fn more_air_touches_more(before: Cube, after: Cube) {
  require after.has_all_air_of(before)
  claim every cell: Point {
    every face: Face {
      if before.touches(cell, face) { after.touches(cell, face) }
    }
  }

  prove every cell: Point {
    every face: Face {
      if before.touches(cell, face) { after.touches(cell, face) }
    }
  } by {
    prove every steps: Steps {
      if before.leads(cell, face, steps.count) { after.touches(cell, face) }
    } by {
      more_air_leads_further(before, after, cell, face, steps.count)
    }
  }
}

proof fn more_air_leads_further(before: Cube, after: Cube, cell: Point, face: Face, steps: Int) {
  require after.has_all_air_of(before), before.leads(cell, face, steps)
  decreases max(steps, 0)
  claim after.touches(cell, face)

  if not before.opens_at(cell, face) {
    prove every way: Face {
      if before.leads(cell.beyond(way), face, steps - 1) { after.touches(cell, face) }
    } by {
      more_air_leads_further(before, after, cell.beyond(way), face, steps - 1)
      after.neighbors_touch_alike(cell, way, face)
    }
  }
}
