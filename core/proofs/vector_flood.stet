// Why the vector flood's water fills just the pockets of the maze that it starts in, and stops.

part of vector_flood

// One half of the pairs of cells in a row of the maze.
spec fn row_of_pair(rows: [u16], at: Int, parity: Int) -> u16 {
  rows.get((at / edge * 2 + parity) * edge + at % edge) else 0
}

spec fn Maze.is_made_of(self, near: Volume, far: Volume) -> Bool {
  (every at in 0..row_count {
    (a, b) = (row_in(near, at), row_in(far, at))
    row_in(@open_x, at) == (a & (a >> 1)) | (b & (b >> 1))
      and row_in(@open_y, at)
        == (a & row_beside(near, at, y_step)) | (b & row_beside(far, at, y_step))
      and row_in(@open_z, at) == b & row_beside(near, at, z_step)
  })
    and every k in 0..lanes {
      @on_low_z[k] == (if k < edge { row_in(near, k) } else { 0 })
        and @on_high_z[k] == (if k < edge { 0 } else { row_in(far, row_count - lanes + k) })
    }
}

// No way leads out of the chunk.
spec fn Maze.is_well_formed(self) -> Bool {
  (every at in 0..row_count { row_in(@open_x, at) < 0x8000 })
    and stays_inside(@open_y, y_step)
    and stays_inside(@open_z, z_step)
    and every k in edge..lanes { @on_low_z[k] == 0 }
}

spec fn stays_inside(open: Volume, rows: Int) -> Bool {
  every at in 0..row_count { is_inside(at, rows) or row_in(open, at) == 0 }
}

// The cells of a row that are on a face.
spec fn Maze.on(self, face: Face, at: Int) -> u16 {
  match face {
    :low_x => 1
    :high_x => 0x8000
    :low_y => if at % edge == 0 { 0xffff } else { 0 }
    :high_y => if at % edge == edge - 1 { 0xffff } else { 0 }
    :low_z => if 0 <= at < lanes { @on_low_z[at] } else { 0 }
    :high_z => if row_count - lanes <= at < row_count {
      @on_high_z[at - (row_count - lanes)]
    } else {
      0
    }
  }
}

spec fn Maze.meets(self, cells: Volume, face: Face) -> Bool {
  opaque

  any at in 0..row_count { (row_in(cells, at) & @on(face, at)) != 0 }
}

proof fn Maze.meets_at(self, cells: Volume, face: Face, at: Int) {
  claim if (row_in(cells, at) & @on(face, at)) != 0 { @meets(cells, face) }
}

spec fn is_union(all: Vector, cells: Volume) -> Bool {
  every k in 0..lanes {
    all[k]
      == row_in(cells, k)
        | row_in(cells, lanes + k)
        | row_in(cells, 2 * lanes + k)
        | row_in(cells, 3 * lanes + k)
  }
}

// A face that has the same cells in each vector can be looked for in their union.
proof fn Maze.meets_in_union(self, cells: Volume, all: Vector, face: Face) {
  require is_union(all, cells), face != :low_z, face != :high_z
  claim every k in 0..lanes {
    if (all[k] & @on(face, k)) != 0 { @meets(cells, face) }
  } by {
    @meets_at(cells, face, k)
    @meets_at(cells, face, lanes + k)
    @meets_at(cells, face, 2 * lanes + k)
    @meets_at(cells, face, 3 * lanes + k)
  }

  claim if @meets(cells, face) {
    any k in 0..lanes { (all[k] & @on(face, k)) != 0 }
  }

  prove every at in 0..row_count {
    if (row_in(cells, at) & @on(face, at)) != 0 { (all[at % lanes] & @on(face, at % lanes)) != 0 }
  } by {
    prove (row_in(cells, at) & ~all[at % lanes]) == 0
  }
}

proof fn Maze.meets_x(self, cells: Volume, all: Vector, face: Face) {
  require is_union(all, cells), face == :low_x or face == :high_x
  claim @meets(cells, face) == any k in 0..lanes {
    (all[k] & if face == :low_x { 1 } else { 0x8000 }) != 0
  }
}

proof fn Maze.meets_y(self, cells: Volume, all: Vector) {
  require is_union(all, cells)
  claim @meets(cells, :low_y) == (all[0] != 0 or all[16] != 0)
  claim @meets(cells, :high_y) == (all[15] != 0 or all[31] != 0)

  @meets_in_union(cells, all, :low_y)
  @meets_in_union(cells, all, :high_y)
}

proof fn Maze.meets_z(self, cells: Volume) {
  claim @meets(cells, :low_z) == any k in 0..lanes { (cells[0][k] & @on_low_z[k]) != 0 }
  claim @meets(cells, :high_z) == any k in 0..lanes { (cells[3][k] & @on_high_z[k]) != 0 }
}

// A set respects some ways if each has both of its ends in the set, or neither.
spec fn respects_row(set: u16, open: u16) -> Bool { ((set ^ (set >> 1)) & open) == 0 }

// The ways are between cells that are some rows apart, or along x if that's 0.
spec fn respects(set: Volume, open: Volume, rows: Int) -> Bool {
  opaque

  every at in 0..row_count {
    if rows == 0 {
      respects_row(row_in(set, at), row_in(open, at))
    } else {
      ((row_in(set, at) ^ row_beside(set, at, rows)) & row_in(open, at)) == 0
    }
  }
}

// No way leads into the set or out of it, so it's made of whole pockets.
spec fn Maze.encloses(self, set: Volume) -> Bool {
  respects(set, @open_x, 0) and respects(set, @open_y, y_step) and respects(set, @open_z, z_step)
}

// The water is only in the pockets that the seeds are in.
spec fn Maze.leads_to(self, seeds: Volume, wet: Volume) -> Bool {
  opaque

  every set: Volume {
    if @encloses(set) and is_within(seeds, set) { is_within(wet, set) }
  }
}

// Water has spread only by some ways, and has gone somewhere new if they let it.
spec fn is_spread(before: Volume, open: Volume, rows: Int, after: Volume) -> Bool {
  is_within(before, after)
    and (if after == before { respects(after, open, rows) })
    and every set: Volume {
      if respects(set, open, rows) and is_within(before, set) { is_within(after, set) }
    }
}

// The ways that go twice as far lead nowhere that the others don't.
spec fn are_shortcuts(open: Volume, rows: Int, further: Volume) -> Bool {
  every set: Volume {
    if respects(set, open, rows) { respects(set, further, 2 * rows) }
  }
}

proof fn spreads_add_up(a: Volume, b: Volume, c: Volume, open: Volume, further: Volume, rows: Int) {
  require is_spread(a, open, rows, b),
    is_spread(b, further, 2 * rows, c),
    are_shortcuts(open, rows, further)
  claim is_spread(a, open, rows, c)

  within_is_transitive(a, b, c)
}

proof fn Maze.spreads_on_each_axis(self, a: Volume, b: Volume, c: Volume, d: Volume) {
  require is_spread(a, @open_x, 0, b),
    is_spread(b, @open_y, y_step, c),
    is_spread(c, @open_z, z_step, d)
  claim is_within(a, d) and @leads_to(a, d)
  claim if d == a { @encloses(d) }

  within_is_transitive(a, b, c)
  within_is_transitive(a, c, d)
}

// A row that's some rows on from another has that one as many rows back.
proof fn inside_both_ways(at: Int, rows: Int) {
  require 0 <= at < row_count, is_inside(at, rows)
  claim 0 <= at + rows < row_count and is_inside(at + rows, -rows)
}

proof fn leap_spreads(before: Volume, open: Volume, rows: Int, after: Volume) {
  require rows > 0, stays_inside(open, rows)
  require every at in 0..row_count {
    row_in(after, at)
      == row_in(before, at)
        | (row_beside(before, at, -rows) & row_beside(open, at, -rows))
        | (row_beside(before, at, rows) & row_in(open, at))
  }

  claim is_spread(before, open, rows, after)

  prove is_within(before, after)

  if after == before {
    prove every at in 0..row_count {
      ((row_in(after, at) ^ row_beside(after, at, rows)) & row_in(open, at)) == 0
    } by {
      if is_inside(at, rows) {
        inside_both_ways(at, rows)
        prove (row_in(before, at) & row_in(open, at) & ~row_in(after, at + rows)) == 0
        prove (row_in(before, at + rows) & row_in(open, at) & ~row_in(after, at)) == 0
      }
    }
  }

  prove every set: Volume {
    if respects(set, open, rows) and is_within(before, set) { is_within(after, set) }
  } by {
    prove every at in 0..row_count { (row_in(after, at) & ~row_in(set, at)) == 0 } by {
      prove (row_in(before, at) & ~row_in(set, at)) == 0
      prove (row_beside(before, at, rows) & row_in(open, at) & ~row_in(set, at)) == 0 by {
        if is_inside(at, rows) {
          inside_both_ways(at, rows)
          respects_at(set, open, rows, at)
          within_at(before, set, at + rows)
        }
      }

      prove (row_beside(before, at, -rows) & row_beside(open, at, -rows) & ~row_in(set, at))
          == 0 by {
        if is_inside(at, -rows) {
          respects_at(set, open, rows, at - rows)
          within_at(before, set, at - rows)
        }
      }
    }
  }
}

proof fn leaps_add_up(open: Volume, rows: Int, further: Volume) {
  require rows > 0, rows < 8 or rows >= z_step, stays_inside(open, rows)
  require every at in 0..row_count {
    row_in(further, at) == row_in(open, at) & row_beside(open, at, rows)
  }

  claim stays_inside(further, 2 * rows)
  claim are_shortcuts(open, rows, further)

  prove every set: Volume {
    if respects(set, open, rows) { respects(set, further, 2 * rows) }
  } by {
    prove every at in 0..row_count {
      ((row_in(set, at) ^ row_beside(set, at, 2 * rows)) & row_in(further, at)) == 0
    } by {
      if row_in(further, at) != 0 {
        inside_both_ways(at, rows)
        prove is_inside(at + rows, rows) and is_inside(at, 2 * rows)
        respects_at(set, open, rows, at)
        prove row_beside(set, at, 2 * rows) == row_in(set, at + rows + rows)
        prove row_in(further, at) == row_in(open, at) & row_in(open, at + rows)
      }
    }
  }
}

// This falls whenever water spreads.
spec fn dryness(wet: Volume) -> Int {
  opaque

  claim result >= 0

  range_list(0, row_count).sum(at => 0xffff - Int(row_in(wet, at)))
}

proof fn grown_is_less_dry(before: Volume, after: Volume) {
  require is_within(before, after)
  claim after == before or dryness(after) < dryness(before)

  within_is_transitive(before, after, before)
  prove is_within(after, before) or dryness(after) < dryness(before)
}

proof fn respects_at(set: Volume, open: Volume, rows: Int, at: Int) {
  require respects(set, open, rows), rows != 0, 0 <= at < row_count, is_inside(at, rows)
  claim ((row_in(set, at) ^ row_in(set, at + rows)) & row_in(open, at)) == 0
}

proof fn within_at(part: Volume, whole: Volume, at: Int) {
  require is_within(part, whole)
  claim (row_in(part, at) & ~row_in(whole, at)) == 0
}
