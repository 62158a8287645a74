// Why the vector flood finds just the pairs of faces that air joins. This ties the maze to the
// chunk's cells.

part of vector_flood

spec fn cube_of(rows: [u16]) -> Cube { Cube { edge, pieces: rows } }

// The row of the maze that a cell is in.
spec fn row_of(cell: Point) -> Int { cell.z / 2 * edge + cell.y }

// One of the two cells that a bit of the maze stands for.
spec fn cell_at(at: Int, x: Int, parity: Int) -> Point {
  Point { x, y: at % edge, z: at / edge * 2 + parity }
}

// Whether a set has a cell of air.
spec fn holds(cube: Cube, set: Volume, cell: Point) -> Bool {
  cube.is_air(cell) and has_bit(row_in(set, row_of(cell)), cell.x)
}

// Each of the maze's ways joins two cells of air, and there's one wherever two such cells meet.
spec fn Maze.is_of(self, cube: Cube) -> Bool {
  opaque

  cube.edge == edge and @is_well_formed() and every at in 0..row_count {
    every x in 0..edge { @is_right_at(cube, at, x) }
  }
}

spec fn Maze.is_right_at(self, cube: Cube, at: Int, x: Int) -> Bool {
  (near, far) = (cell_at(at, x, 0), cell_at(at, x, 1))
  has_bit(row_in(@open_x, at), x) == (is_way(cube, near, :high_x) or is_way(cube, far, :high_x))
    and has_bit(row_in(@open_y, at), x)
      == (is_way(cube, near, :high_y) or is_way(cube, far, :high_y))
    and has_bit(row_in(@open_z, at), x) == is_way(cube, far, :high_z)
    and has_bit(@on(:low_z, at), x) == cube.opens_at(near, :low_z)
    and has_bit(@on(:high_z, at), x) == cube.opens_at(far, :high_z)
}

spec fn is_way(cube: Cube, cell: Point, way: Face) -> Bool {
  cube.is_air(cell) and cube.is_air(cell.beyond(way))
}

proof fn Maze.right_at(self, cube: Cube, at: Int, x: Int) {
  require @is_of(cube), 0 <= at < row_count, 0 <= x < edge
  claim cube.edge == edge and @is_well_formed() and @is_right_at(cube, at, x)
}

spec fn are_halves(rows: [u16], near: Volume, far: Volume) -> Bool {
  rows.size == edge * edge and every at in 0..row_count {
    row_in(near, at) == row_of_pair(rows, at, 0) and row_in(far, at) == row_of_pair(rows, at, 1)
  }
}

proof fn halves_have_the_air(rows: [u16], near: Volume, far: Volume, at: Int, x: Int) {
  require are_halves(rows, near, far), 0 <= at < row_count, 0 <= x
  claim cube_of(rows).is_air(cell_at(at, x, 0)) == has_bit(row_in(near, at), x)
  claim cube_of(rows).is_air(cell_at(at, x, 1)) == has_bit(row_in(far, at), x)
}

proof fn Maze.is_of_its_rows(self, rows: [u16], near: Volume, far: Volume) {
  require are_halves(rows, near, far), @is_made_of(near, far)
  claim @is_well_formed() and @is_of(cube_of(rows))

  prove @is_well_formed()
  prove every at in 0..row_count {
    every x in 0..edge { @is_right_at(cube_of(rows), at, x) }
  } by {
    @is_of_its_rows_at(rows, near, far, at, x)
  }
}

proof fn Maze.is_of_its_rows_at(self, rows: [u16], near: Volume, far: Volume, at: Int, x: Int) {
  require are_halves(rows, near, far), @is_made_of(near, far), 0 <= at < row_count, 0 <= x < edge
  claim @is_right_at(cube_of(rows), at, x)

  cube = cube_of(rows)
  (a, b) = (cell_at(at, x, 0), cell_at(at, x, 1))
  halves_have_the_air(rows, near, far, at, x)
  prove has_bit(row_in(@open_x, at), x)
      == (is_way(cube, a, :high_x) or is_way(cube, b, :high_x)) by {
    halves_have_the_air(rows, near, far, at, x + 1)
  }

  prove has_bit(row_in(@open_y, at), x)
      == (is_way(cube, a, :high_y) or is_way(cube, b, :high_y)) by {
    if is_inside(at, y_step) {
      halves_have_the_air(rows, near, far, at + y_step, x)
      prove a.beyond(:high_y) == cell_at(at + y_step, x, 0)
        and b.beyond(:high_y) == cell_at(at + y_step, x, 1)
    }
  }

  prove has_bit(row_in(@open_z, at), x) == is_way(cube, b, :high_z) by {
    if is_inside(at, z_step) {
      halves_have_the_air(rows, near, far, at + z_step, x)
      prove b.beyond(:high_z) == cell_at(at + z_step, x, 0)
    }
  }
}

// What it means for a set to be enclosed, a bit at a time.
spec fn Maze.encloses_at(self, set: Volume, at: Int, x: Int) -> Bool {
  is_in = has_bit(row_in(set, at), x)
  (if has_bit(row_in(@open_x, at), x) { is_in == has_bit(row_in(set, at), x + 1) })
    and (if has_bit(row_in(@open_y, at), x) { is_in == has_bit(row_beside(set, at, y_step), x) })
    and (if has_bit(row_in(@open_z, at), x) { is_in == has_bit(row_beside(set, at, z_step), x) })
}

proof fn Maze.enclosed_bit(self, set: Volume, at: Int, x: Int) {
  require @encloses(set), 0 <= at < row_count, 0 <= x < edge
  claim @encloses_at(set, at, x)

  prove respects_row(row_in(set, at), row_in(@open_x, at))
  prove ((row_in(set, at) ^ row_beside(set, at, z_step)) & row_in(@open_z, at)) == 0
}

proof fn Maze.enclosed_by_bits(self, set: Volume) {
  require every at in 0..row_count {
    every x in 0..edge { @encloses_at(set, at, x) }
  }

  claim @encloses(set)

  prove every at in 0..row_count { respects_row(row_in(set, at), row_in(@open_x, at)) }

  prove every at in 0..row_count {
    ((row_in(set, at) ^ row_beside(set, at, y_step)) & row_in(@open_y, at)) == 0
  }

  prove every at in 0..row_count {
    ((row_in(set, at) ^ row_beside(set, at, z_step)) & row_in(@open_z, at)) == 0
  }
}

proof fn Maze.enclosed_is_closed(self, cube: Cube, set: Volume, cell: Point, way: Face) {
  require @is_of(cube), @encloses(set), is_way(cube, cell, way)
  claim holds(cube, set, cell) == holds(cube, set, cell.beyond(way))

  if way == :low_x or way == :low_y or way == :low_z {
    @enclosed_going_up(cube, set, cell.beyond(way), opposite(way))
  }
}

proof fn Maze.enclosed_going_up(self, cube: Cube, set: Volume, cell: Point, way: Face) {
  require @is_of(cube),
    @encloses(set),
    is_way(cube, cell, way),
    way == :high_x or way == :high_y or way == :high_z
  claim holds(cube, set, cell) == holds(cube, set, cell.beyond(way))

  cell_is_at_its_row(cell)
  @enclosed_bit(set, row_of(cell), cell.x)
}

proof fn cell_is_at_its_row(cell: Point) {
  require 0 <= cell.y < edge, 0 <= cell.z < edge
  claim 0 <= row_of(cell) < row_count and cell_at(row_of(cell), cell.x, cell.z % 2) == cell
  claim row_of(cell) % edge == cell.y and row_of(cell) / edge == cell.z / 2
}

// An enclosed set is on each face that one of its cells touches.
proof fn Maze.meets_what_it_touches(self, cube: Cube, set: Volume, cell: Point, face: Face) {
  require @is_of(cube), @encloses(set), holds(cube, set, cell), cube.touches(cell, face)
  claim @meets(set, face)

  prove every each: Point {
    every way: Face {
      if is_way(cube, each, way) { holds(cube, set, each) == holds(cube, set, each.beyond(way)) }
    }
  } by {
    @enclosed_is_closed(cube, set, each, way)
  }

  cube.closed_cells_reach(each => holds(cube, set, each), cell, face)
  prove every end: Point {
    if holds(cube, set, end) and cube.opens_at(end, face) { @meets(set, face) }
  } by {
    @opening_is_on(cube, end, face)
  }
}

proof fn Maze.opening_is_on(self, cube: Cube, cell: Point, face: Face) {
  require @is_of(cube), cube.opens_at(cell, face)
  claim has_bit(@on(face, row_of(cell)), cell.x)

  cell_is_at_its_row(cell)
  @right_at(cube, row_of(cell), cell.x)
}

// One of the two cells of a bit, which is air if either is.
spec fn air_at(cube: Cube, at: Int, x: Int) -> Point {
  cell_at(at, x, if cube.is_air(cell_at(at, x, 0)) { 0 } else { 1 })
}

// So that cell speaks for both.
proof fn air_at_speaks_for(cube: Cube, at: Int, x: Int, parity: Int, face: Face) {
  require 0 <= parity < 2, cube.is_air(cell_at(at, x, parity))
  claim cube.is_air(air_at(cube, at, x))
    and cube.touches(air_at(cube, at, x), face) == cube.touches(cell_at(at, x, parity), face)

  if parity == 1 and cube.is_air(cell_at(at, x, 0)) {
    cube.neighbors_touch_alike(cell_at(at, x, 0), :high_z, face)
  }
}

// Whether a bit stands for air that touches a face, or else for air that doesn't.
spec fn is_in_class(cube: Cube, face: Face, is_touching: Bool, at: Int, x: Int) -> Bool {
  cube.is_air(air_at(cube, at, x)) and cube.touches(air_at(cube, at, x), face) == is_touching
}

spec fn class_row(cube: Cube, face: Face, is_touching: Bool, at: Int, count: Int) -> u16 {
  opaque

  require 0 <= count <= edge
  decreases count
  claim every x in 0..edge {
    has_bit(result, x) == (x < count and is_in_class(cube, face, is_touching, at, x))
  }

  if count == 0 { return 0 }
  bit = if is_in_class(cube, face, is_touching, at, count - 1) { u16(1) <<% (count - 1) } else { 0 }
  class_row(cube, face, is_touching, at, count - 1) | bit
}

spec fn class(cube: Cube, face: Face, is_touching: Bool) -> Volume {
  opaque

  claim every at in 0..row_count {
    row_in(result, at) == class_row(cube, face, is_touching, at, edge)
  }

  var set = [[u16(0); lanes]; 4]
  for done in 0..row_count {
    invariant every at in 0..done {
      row_in(set, at) == class_row(cube, face, is_touching, at, edge)
    }

    set[done / lanes][done % lanes] = class_row(cube, face, is_touching, done, edge)
  }

  set
}

proof fn class_is_kept(cube: Cube, face: Face, is_touching: Bool, cell: Point, way: Face) {
  require cube.edge == edge, is_way(cube, cell, way)
  claim has_bit(row_in(class(cube, face, is_touching), row_of(cell)), cell.x)
    == has_bit(row_in(class(cube, face, is_touching), row_of(cell.beyond(way))), cell.beyond(way).x)

  class_holds(cube, face, is_touching, cell)
  class_holds(cube, face, is_touching, cell.beyond(way))
  cube.neighbors_touch_alike(cell, way, face)
}

proof fn class_holds(cube: Cube, face: Face, is_touching: Bool, cell: Point) {
  require cube.edge == edge, cube.is_air(cell)
  claim holds(cube, class(cube, face, is_touching), cell)
    == (cube.touches(cell, face) == is_touching)

  air_at_speaks_for(cube, row_of(cell), cell.x, cell.z % 2, face)
}

proof fn Maze.encloses_class(self, cube: Cube, face: Face, is_touching: Bool) {
  require @is_of(cube)
  claim @encloses(class(cube, face, is_touching))

  set = class(cube, face, is_touching)
  prove every at in 0..row_count {
    every x in 0..edge { @encloses_at(set, at, x) }
  } by {
    prove every cell: Point {
      every way: Face {
        if is_way(cube, cell, way) { holds(cube, set, cell) == holds(cube, set, cell.beyond(way)) }
      }
    } by {
      class_is_kept(cube, face, is_touching, cell, way)
    }

    @closed_is_enclosed_at(cube, set, at, x)
  }

  @enclosed_by_bits(set)
}

spec fn keeps(cube: Cube, set: Volume, cell: Point, way: Face) -> Bool {
  if is_way(cube, cell, way) { holds(cube, set, cell) == holds(cube, set, cell.beyond(way)) }
}

proof fn Maze.closed_is_enclosed_at(self, cube: Cube, set: Volume, at: Int, x: Int) {
  require @is_of(cube), 0 <= at < row_count, 0 <= x < edge
  require every cell: Point {
    every way: Face { keeps(cube, set, cell, way) }
  }

  claim @encloses_at(set, at, x)

  @right_at(cube, at, x)
  (near, far) = (cell_at(at, x, 0), cell_at(at, x, 1))
  prove keeps(cube, set, near, :high_x) and keeps(cube, set, far, :high_x)
  prove keeps(cube, set, near, :high_y) and keeps(cube, set, far, :high_y)
  prove keeps(cube, set, far, :high_z)
}

// Every bit of a set stands for air.
spec fn is_air_in(cube: Cube, set: Volume) -> Bool {
  opaque

  every at in 0..row_count {
    every x in 0..edge {
      if has_bit(row_in(set, at), x) { cube.is_air(air_at(cube, at, x)) }
    }
  }
}

// Every bit of a set stands for air that touches a face, or else every one for air that doesn't.
spec fn all_touch(cube: Cube, set: Volume, face: Face, is_touching: Bool) -> Bool {
  opaque

  every at in 0..row_count {
    every x in 0..edge {
      if has_bit(row_in(set, at), x) { is_in_class(cube, face, is_touching, at, x) }
    }
  }
}

proof fn within_by_bits(part: Volume, whole: Volume) {
  claim is_within(part, whole) == every at in 0..row_count {
    every x in 0..edge {
      if has_bit(row_in(part, at), x) { has_bit(row_in(whole, at), x) }
    }
  }
}

// Water touches a face if all of its seeds do, and doesn't if none does.
proof fn Maze.water_touches_as_seeds(
  self,
  cube: Cube,
  seeds: Volume,
  wet: Volume,
  face: Face,
  is_touching: Bool,
) {
  require @is_of(cube), @leads_to(seeds, wet), all_touch(cube, seeds, face, is_touching)
  claim all_touch(cube, wet, face, is_touching)

  set = class(cube, face, is_touching)
  @encloses_class(cube, face, is_touching)
  prove every at in 0..row_count {
    every x in 0..edge {
      has_bit(row_in(set, at), x) == is_in_class(cube, face, is_touching, at, x)
    }
  }

  within_by_bits(seeds, set)
  prove is_within(wet, set)
}

// Air that's on a face touches it.
proof fn Maze.on_touches(self, cube: Cube, face: Face, at: Int, x: Int) {
  require @is_of(cube),
    0 <= at < row_count,
    0 <= x < edge,
    cube.is_air(air_at(cube, at, x)),
    has_bit(@on(face, at), x)
  claim cube.touches(air_at(cube, at, x), face)

  if face == :high_z {
    cube.opening_touches(cell_at(at, x, 1), face)
    air_at_speaks_for(cube, at, x, 1, face)
  }
}

// Water that meets a face has a cell that touches it, and that's like the rest.
proof fn Maze.meeting_touches(
  self,
  cube: Cube,
  wet: Volume,
  met: Face,
  face: Face,
  is_touching: Bool,
) {
  require @is_of(cube), @meets(wet, met), all_touch(cube, wet, face, is_touching)
  claim any cell: Point {
    cube.touches(cell, met) and cube.touches(cell, face) == is_touching
  }

  prove every at in 0..row_count {
    if (row_in(wet, at) & @on(met, at)) != 0 {
      any cell: Point {
        cube.touches(cell, met) and cube.touches(cell, face) == is_touching
      }
    }
  } by {
    x = (row_in(wet, at) & @on(met, at)).trailing_zeros()

    @on_touches(cube, met, at, x)
  }
}

spec fn Maze.are_cells_on(self, seeds: Volume, face: Face, cells: Volume) -> Bool {
  every at in 0..row_count { row_in(seeds, at) == row_in(cells, at) & @on(face, at) }
}

// Water from a whole face only meets the faces that are joined to that one.
proof fn Maze.face_flood_is_sound(
  self,
  cube: Cube,
  dry: Volume,
  face: Face,
  seeds: Volume,
  wet: Volume,
  met: Face,
) {
  require @is_of(cube),
    is_air_in(cube, dry),
    @are_cells_on(seeds, face, dry),
    @leads_to(seeds, wet),
    @meets(wet, met)
  claim cube.joins(face, met) and cube.joins(met, face)

  prove every at in 0..row_count {
    every x in 0..edge {
      if has_bit(row_in(seeds, at), x) { is_in_class(cube, face, true, at, x) }
    }
  } by {
    @on_touches(cube, face, at, x)
  }

  @water_touches_as_seeds(cube, seeds, wet, face, true)
  @meeting_touches(cube, wet, met, face, true)
}

// Water from one cell only meets faces that are joined to each other.
proof fn Maze.pocket_flood_is_sound(self, cube: Cube, seed: Volume, wet: Volume, a: Face, b: Face) {
  require @is_of(cube),
    is_air_in(cube, seed),
    has_at_most_one_cell(seed),
    @leads_to(seed, wet),
    @meets(wet, a),
    @meets(wet, b)
  claim cube.joins(a, b)

  @some_seed_touches(cube, seed, wet, a)
  @some_seed_touches(cube, seed, wet, b)
  prove every at in 0..row_count {
    every x in 0..edge {
      every other in 0..row_count {
        every y in 0..edge {
          if has_bit(row_in(seed, at), x) and has_bit(row_in(seed, other), y) {
            at == other and x == y
          }
        }
      }
    }
  } by {
    only_bit(row_in(seed, at), x, y)
  }
}

proof fn only_bit(row: u16, x: Int, y: Int) {
  require (row & (row -% 1)) == 0, 0 <= x < 16, 0 <= y < 16, has_bit(row, x), has_bit(row, y)
  claim x == y by bits
}

proof fn Maze.some_seed_touches(self, cube: Cube, seeds: Volume, wet: Volume, face: Face) {
  require @is_of(cube), is_air_in(cube, seeds), @leads_to(seeds, wet), @meets(wet, face)
  claim any at in 0..row_count {
    any x in 0..edge {
      has_bit(row_in(seeds, at), x) and cube.touches(air_at(cube, at, x), face)
    }
  }

  if all_touch(cube, seeds, face, false) {
    @water_touches_as_seeds(cube, seeds, wet, face, false)
    @meeting_touches(cube, wet, face, face, false)
  }
}

proof fn Maze.encloses_difference(self, a: Volume, b: Volume, rest: Volume) {
  require @encloses(a), @encloses(b), is_difference(rest, a, b)
  claim @encloses(rest)

  prove every at in 0..row_count {
    every x in 0..edge { @encloses_at(rest, at, x) }
  } by {
    @enclosed_bit(a, at, x)
    @enclosed_bit(b, at, x)
  }
}

proof fn difference_has(rest: Volume, a: Volume, b: Volume, at: Int, x: Int) {
  require is_difference(rest, a, b)
  claim has_bit(row_in(rest, at), x)
    == (has_bit(row_in(a, at), x) and not has_bit(row_in(b, at), x))
}

// Water from a whole face fills each pocket that touches it.
proof fn Maze.face_flood_is_complete(
  self,
  cube: Cube,
  dry: Volume,
  face: Face,
  seeds: Volume,
  wet: Volume,
  cell: Point,
) {
  require @is_of(cube),
    @encloses(dry),
    @are_cells_on(seeds, face, dry),
    is_within(seeds, wet),
    @encloses(wet)
  require holds(cube, dry, cell), cube.touches(cell, face)
  claim holds(cube, wet, cell)

  rest = without(dry, wet)
  @encloses_difference(dry, wet, rest)
  difference_has(rest, dry, wet, row_of(cell), cell.x)

  if holds(cube, rest, cell) { @meets_what_it_touches(cube, rest, cell, face) }
}

// Each of some pairs is joined.
spec fn joins_all(cube: Cube, pairs: u16) -> Bool {
  opaque

  every a: Face {
    every b: Face {
      if has_pair(pairs, a, b) { cube.joins(a, b) }
    }
  }
}

// Each pair that isn't linked yet is of unsettled faces, and only dry pockets join it.
spec fn is_still_to_find(cube: Cube, linked: u16, dry: Volume, unsettled: Faces) -> Bool {
  opaque

  every cell: Point {
    every a: Face {
      every b: Face {
        if a != b
            and cube.touches(cell, a)
            and cube.touches(cell, b)
            and not has_pair(linked, a, b) {
          holds(cube, dry, cell) and has_face(unsettled, a) and has_face(unsettled, b)
        }
      }
    }
  }
}

spec fn Maze.is_on_track(self, cube: Cube, linked: u16, dry: Volume, unsettled: Faces) -> Bool {
  @encloses(dry)
    and is_air_in(cube, dry)
    and joins_all(cube, linked)
    and is_still_to_find(cube, linked, dry, unsettled)
}

proof fn Maze.starts_on_track(self, rows: [u16], near: Volume, far: Volume, dry: Volume) {
  require @is_of(cube_of(rows)), are_halves(rows, near, far)
  require every at in 0..row_count { row_in(dry, at) == row_in(near, at) | row_in(far, at) }
  claim @is_on_track(cube_of(rows), 0, dry, all_faces)

  cube = cube_of(rows)
  prove every at in 0..row_count {
    every x in 0..edge {
      has_bit(row_in(dry, at), x) == cube.is_air(air_at(cube, at, x))
    }
  }

  prove every cell: Point {
    if cube.is_air(cell) { holds(cube, dry, cell) }
  }

  prove every at in 0..row_count {
    every x in 0..edge { @encloses_at(dry, at, x) }
  } by {
    @closed_is_enclosed_at(cube, dry, at, x)
  }

  @enclosed_by_bits(dry)
}

// The pairs that the search goes on to look for.
spec fn Maze.are_possible(self, pairs: u16, linked: u16, dry: Volume, unsettled: Faces) -> Bool {
  every a: Face {
    every b: Face {
      has_pair(pairs, a, b)
        == (a != b
          and not has_pair(linked, a, b)
          and @meets(dry, a)
          and @meets(dry, b)
          and has_face(unsettled, a)
          and has_face(unsettled, b))
    }
  }
}

// Every pair that air joins is among these.
spec fn joins_only(cube: Cube, pairs: u16) -> Bool {
  opaque

  every a: Face {
    every b: Face {
      if a != b and cube.joins(a, b) { has_pair(pairs, a, b) }
    }
  }
}

proof fn Maze.rest_are_possible(
  self,
  cube: Cube,
  linked: u16,
  dry: Volume,
  unsettled: Faces,
  possible: u16,
) {
  require @is_of(cube),
    @is_on_track(cube, linked, dry, unsettled),
    @are_possible(possible, linked, dry, unsettled)
  claim joins_only(cube, linked | possible)

  prove every a: Face {
    every b: Face {
      every cell: Point {
        if a != b and cube.touches(cell, a) and cube.touches(cell, b) {
          has_pair(linked | possible, a, b)
        }
      }
    }
  } by {
    if not has_pair(linked, a, b) { @meets_what_it_touches(cube, dry, cell, a) }
  }
}

proof fn pairs_combine(p: u16, q: u16, a: Face, b: Face) {
  claim has_pair(p | q, a, b) == (has_pair(p, a, b) or has_pair(q, a, b))
  claim has_pair(p & q, a, b) == (has_pair(p, a, b) and has_pair(q, a, b))
  claim has_pair(p & ~q, a, b) == (has_pair(p, a, b) and not has_pair(q, a, b))
}

// Those of the wanted pairs that water meets both faces of.
spec fn Maze.are_met(self, found: u16, wanted: u16, wet: Volume) -> Bool {
  every a: Face {
    every b: Face {
      has_pair(found, a, b) == (has_pair(wanted, a, b) and @meets(wet, a) and @meets(wet, b))
    }
  }
}

proof fn exact_pairs_are_links(cube: Cube, links: Links) {
  require joins_all(cube, links.bits), joins_only(cube, links.bits)
  claim cube.has_links(links)
}

// Flooding from a whole face settles that face.
proof fn Maze.face_stays_on_track(
  self,
  cube: Cube,
  linked: u16,
  dry: Volume,
  unsettled: Faces,
  possible: u16,
  face: Face,
  seeds: Volume,
  wet: Volume,
  found: u16,
) {
  wanted = possible & pairs_with(face)

  require @is_of(cube),
    @is_on_track(cube, linked, dry, unsettled),
    @are_possible(possible, linked, dry, unsettled)
  require @are_cells_on(seeds, face, dry), is_within(seeds, wet), @leads_to(seeds, wet)
  require @are_met(found, wanted, wet), found == wanted or @encloses(wet)

  claim @is_on_track(cube, linked | found, dry, unsettled & ~(1 << Int(face)))

  prove every a: Face {
    every b: Face {
      if has_pair(found, a, b) { cube.joins(a, b) }
    }
  } by {
    @face_flood_is_sound(cube, dry, face, seeds, wet, a)
    @face_flood_is_sound(cube, dry, face, seeds, wet, b)
  }

  prove every cell: Point {
    every a: Face {
      every b: Face {
        if a != b
            and cube.touches(cell, a)
            and cube.touches(cell, b)
            and not has_pair(linked | found, a, b) {
          holds(cube, dry, cell)
            and has_face(unsettled & ~(1 << Int(face)), a)
            and has_face(unsettled & ~(1 << Int(face)), b)
        }
      }
    }
  } by {
    pairs_combine(linked, found, a, b)
    pairs_combine(possible, pairs_with(face), a, b)
    prove holds(cube, dry, cell) and has_face(unsettled, a) and has_face(unsettled, b)
    @meets_what_it_touches(cube, dry, cell, a)
    @meets_what_it_touches(cube, dry, cell, b)
    if a == face or b == face { @face_flood_is_complete(cube, dry, face, seeds, wet, cell) }

    settling(unsettled, face, a)
    settling(unsettled, face, b)
  }
}

proof fn settling(faces: Faces, settled: Face, face: Face) {
  claim has_face(faces & ~(1 << Int(settled)), face) == (has_face(faces, face) and face != settled)
  claim (faces & ~(1 << Int(settled))).count_ones()
    == faces.count_ones() - Int(has_face(faces, settled))
}

// Flooding from one cell finds every possible pair, or else all that its pocket joins.
proof fn Maze.pocket_stays_on_track(
  self,
  cube: Cube,
  linked: u16,
  dry: Volume,
  unsettled: Faces,
  possible: u16,
  seed: Volume,
  wet: Volume,
  found: u16,
) {
  require @is_of(cube),
    @is_on_track(cube, linked, dry, unsettled),
    @are_possible(possible, linked, dry, unsettled)
  require is_within(seed, dry), has_at_most_one_cell(seed), @leads_to(seed, wet)
  require @are_met(found, possible, wet), found == possible or @encloses(wet)
  claim joins_all(cube, linked | found)
  claim found == possible or @is_on_track(cube, linked | found, without(dry, wet), unsettled)

  prove every a: Face {
    every b: Face {
      if has_pair(found, a, b) { cube.joins(a, b) }
    }
  } by {
    @pocket_flood_is_sound(cube, seed, wet, a, b)
  }

  if found != possible {
    rest = without(dry, wet)
    @encloses_difference(dry, wet, rest)
    prove every at in 0..row_count {
      every x in 0..edge {
        if has_bit(row_in(rest, at), x) { cube.is_air(air_at(cube, at, x)) }
      }
    }

    prove every cell: Point {
      every a: Face {
        every b: Face {
          if a != b
              and cube.touches(cell, a)
              and cube.touches(cell, b)
              and not has_pair(linked | found, a, b) {
            holds(cube, rest, cell) and has_face(unsettled, a) and has_face(unsettled, b)
          }
        }
      }
    } by {
      pairs_combine(linked, found, a, b)
      prove holds(cube, dry, cell) and has_face(unsettled, a) and has_face(unsettled, b)
      @meets_what_it_touches(cube, dry, cell, a)
      @meets_what_it_touches(cube, dry, cell, b)
      if holds(cube, wet, cell) {
        @meets_what_it_touches(cube, wet, cell, a)
        @meets_what_it_touches(cube, wet, cell, b)
      }
    }
  }
}

proof fn possible_are_linked(cube: Cube, before: u16, possible: u16, found: u16) {
  require joins_only(cube, before | possible)
  claim if (possible & ~(before | found)) == 0 { joins_only(cube, before | found) }
}

spec fn is_air_at_eye(near: Volume, far: Volume, eye: Eye, set: Volume) -> Bool {
  every at in 0..row_count {
    every x in 0..edge {
      has_bit(row_in(set, at), x)
        == ((eye.touches(cell_at(at, x, 0)) and has_bit(row_in(near, at), x))
          or (eye.touches(cell_at(at, x, 1)) and has_bit(row_in(far, at), x)))
    }
  }
}

spec fn is_eyes_air(cube: Cube, eye: Eye, cell: Point) -> Bool {
  eye.touches(cell) and cube.is_air(cell)
}

// A set has just the bits that stand for a cell of air which the eye touches.
spec fn are_seeds_of(cube: Cube, eye: Eye, seeds: Volume) -> Bool {
  every at in 0..row_count {
    every x in 0..edge {
      has_bit(row_in(seeds, at), x)
        == (is_eyes_air(cube, eye, cell_at(at, x, 0)) or is_eyes_air(cube, eye, cell_at(at, x, 1)))
    }
  }
}

proof fn seeds_are_the_eyes(rows: [u16], near: Volume, far: Volume, eye: Eye, seeds: Volume) {
  require are_halves(rows, near, far), is_air_at_eye(near, far, eye, seeds)
  claim are_seeds_of(cube_of(rows), eye, seeds)
}

// Water from the eye meets just the faces that the eye's air touches, once it has stopped or has
// met all six.
proof fn Maze.water_is_the_eyes_air(self, cube: Cube, eye: Eye, seeds: Volume, wet: Volume) {
  require @is_of(cube), are_seeds_of(cube, eye, seeds), is_within(seeds, wet), @leads_to(seeds, wet)
  require @encloses(wet) or @are_met(all_pairs, all_pairs, wet)
  claim every face: Face { @meets(wet, face) == cube.touches_from(eye, face) } by {
    if not cube.touches_from(eye, face) {
      no_seed_touches(cube, eye, seeds, face)
      @water_touches_as_seeds(cube, seeds, wet, face, false)
      if @meets(wet, face) { @meeting_touches(cube, wet, face, face, false) }
    } else if @encloses(wet) {
      prove every cell: Point {
        if eye.touches(cell) and cube.touches(cell, face) { @meets(wet, face) }
      } by {
        prove has_bit(row_in(seeds, row_of(cell)), cell.x)
        @meets_what_it_touches(cube, wet, cell, face)
      }
    } else {
      prove has_pair(all_pairs, face, opposite(face))
    }
  }
}

proof fn no_seed_touches(cube: Cube, eye: Eye, seeds: Volume, face: Face) {
  require are_seeds_of(cube, eye, seeds), not cube.touches_from(eye, face)
  claim all_touch(cube, seeds, face, false)

  prove every at in 0..row_count {
    every x in 0..edge {
      if has_bit(row_in(seeds, at), x) { is_in_class(cube, face, false, at, x) }
    }
  } by {
    air_at_speaks_for(
      cube,
      at,
      x,
      if is_eyes_air(cube, eye, cell_at(at, x, 0)) { 0 } else { 1 },
      face,
    )
  }
}
