// Why the row flood finds just the pairs of faces that air joins.

part of row_flood

// The row at some y and z, or an empty one if that's outside the chunk.
spec fn mask_at(n: Int, rows: [u64], y: Int, z: Int) -> u64 {
  opaque

  if 0 <= y < n and 0 <= z < n { rows.get(z * n + y) else 0 } else { 0 }
}

spec fn has(cube: Cube, rows: [u64], cell: Point) -> Bool {
  has_bit(mask_at(cube.edge, rows, cell.y, cell.z), cell.x)
}

proof fn mask_is_row(n: Int, rows: [u64], y: Int, z: Int) {
  require rows.size == n * n
  claim if 0 <= y < n and 0 <= z < n {
    0 <= z * n + y < rows.size and mask_at(n, rows, y, z) == rows[z * n + y]
  } else {
    mask_at(n, rows, y, z) == 0
  }
}

proof fn rows_differ(n: Int, y: Int, z: Int, j: Int, k: Int) {
  claim if 0 <= y < n and 0 <= j < n and z * n + y == k * n + j { y == j and z == k }
}

spec fn is_narrow(row: u64, n: Int) -> Bool { n >= 64 or (n >= 0 and (row >> n) == 0) }

// The wet cells of a row are the seeds, and the dry cells that a run of dry ones joins to a seed.
spec fn is_row_spread(seeds: u64, dry: u64, wet: u64) -> Bool {
  opaque

  (every x: Int {
    if has_bit(seeds, x) { has_bit(wet, x) }
  })
    and (every x: Int {
      if has_bit(wet, x) {
        is_by_a_seed(seeds, dry, x, 1) or is_by_a_seed(seeds, dry, x, -1)
      }
    })
    and every x: Int {
      if has_bit(dry, x) and (has_bit(wet, x - 1) or has_bit(wet, x + 1)) { has_bit(wet, x) }
    }
}

spec fn is_by_a_seed(seeds: u64, dry: u64, x: Int, step: Int) -> Bool {
  require step == 1 or step == -1
  decreases max(0, if step == 1 { 64 - x } else { x + 1 })

  has_bit(seeds, x) or (has_bit(dry, x) and is_by_a_seed(seeds, dry, x + step, step))
}

proof fn both_ways_are_a_spread(seeds: u64, dry: u64, up: u64, down: u64) {
  require up == seeds | (dry & (up <<% 1)), down == seeds | (dry & (down >> 1))
  claim is_row_spread(seeds, dry, up | down)

  prove every x in 0..64 {
    if has_bit(up, x) { is_by_a_seed(seeds, dry, x, -1) }
  }

  prove every k in 0..64 {
    if has_bit(down, 63 - k) { is_by_a_seed(seeds, dry, 63 - k, 1) }
  }
}

// Some rows have been sown with the cells that are wet in another.
spec fn is_sown(
  old_dry: [u64],
  old_seeds: [u64],
  row: Int,
  sown: [Int],
  wet: u64,
  dry: [u64],
  seeds: [u64],
) -> Bool {
  old_seeds.size == old_dry.size
    and dry.size == old_dry.size
    and seeds.size == dry.size
    and 0 <= row < dry.size
    and seeds[row] == 0
    and (dry[row] & wet) == 0
    and every at in 0..dry.size {
      if sown.has(at) {
        dry[at] == old_dry[at] & ~wet and seeds[at] == old_seeds[at] | (old_dry[at] & wet)
      } else {
        dry[at] == old_dry[at] and seeds[at] == old_seeds[at]
      }
    }
}

proof fn sowing_goes_on(
  old_dry: [u64],
  old_seeds: [u64],
  row: Int,
  sown: [Int],
  wet: u64,
  dry: [u64],
  seeds: [u64],
  next: Int,
) {
  (more_dry, more_seeds) = (
    dry.with_item_at(next, dry[next] & ~wet),
    seeds.with_item_at(next, seeds[next] | (dry[next] & wet)),
  )

  require is_sown(old_dry, old_seeds, row, sown, wet, dry, seeds), 0 <= next < dry.size

  claim seeds.has(0) and is_sown(old_dry, old_seeds, row, sown + [next], wet, more_dry, more_seeds)

  sowing_twice(old_dry[next], old_seeds[next], wet)
}

proof fn sowing_twice(dry: u64, seeds: u64, wet: u64) {
  claim (dry & ~wet) & ~wet == dry & ~wet and (dry & ~wet) & wet == 0
}

// What spreading from one row does to the row at some y and z, which is so many rows from it.
spec fn is_step_at(
  n: Int,
  old_dry: [u64],
  old_seeds: [u64],
  apart: Int,
  wet: u64,
  dry: [u64],
  seeds: [u64],
  y: Int,
  z: Int,
) -> Bool {
  (was_dry, were_seeds) = (mask_at(n, old_dry, y, z), mask_at(n, old_seeds, y, z))
  mask_at(n, dry, y, z) == (if apart <= 1 { was_dry & ~wet } else { was_dry })
    and mask_at(n, seeds, y, z)
      == if apart == 0 { 0 } else if apart == 1 { were_seeds | (was_dry & wet) } else { were_seeds }
}

spec fn is_step(
  n: Int,
  old_dry: [u64],
  old_seeds: [u64],
  y: Int,
  z: Int,
  wet: u64,
  dry: [u64],
  seeds: [u64],
) -> Bool {
  opaque

  (if is_narrow(mask_at(n, old_seeds, y, z), n) {
    is_row_spread(mask_at(n, old_seeds, y, z), mask_at(n, old_dry, y, z), wet)
  })
    and every cell: Point {
      is_step_at(
        n,
        old_dry,
        old_seeds,
        (cell.y - y).abs() + (cell.z - z).abs(),
        wet,
        dry,
        seeds,
        cell.y,
        cell.z,
      )
    }
}

proof fn sowing_is_a_step(
  n: Int,
  old_dry: [u64],
  old_seeds: [u64],
  y: Int,
  z: Int,
  wet: u64,
  sown: [Int],
  dry: [u64],
  seeds: [u64],
) {
  row = z * n + y

  require 0 <= y < n, 0 <= z < n, old_dry.size == n * n, old_seeds.size == n * n, 0 <= row < n * n
  require if is_narrow(old_seeds[row], n) { is_row_spread(old_seeds[row], old_dry[row], wet) }
  require sown == [
    if y > 0 { row - 1 } else { row },
    if y < n - 1 { row + 1 } else { row },
    if z > 0 { row - n } else { row },
    if z < n - 1 { row + n } else { row },
  ]
  require is_sown(
    old_dry.with_item_at(row, old_dry[row] & ~wet),
    old_seeds.with_item_at(row, 0),
    row,
    sown,
    wet,
    dry,
    seeds,
  )

  claim is_step(n, old_dry, old_seeds, y, z, wet, dry, seeds)

  mask_is_row(n, old_dry, y, z)
  prove every cell: Point {
    is_step_at(
      n,
      old_dry,
      old_seeds,
      (cell.y - y).abs() + (cell.z - z).abs(),
      wet,
      dry,
      seeds,
      cell.y,
      cell.z,
    )
  } by {
    mask_is_row(n, old_dry, cell.y, cell.z)
    mask_is_row(n, old_seeds, cell.y, cell.z)
    mask_is_row(n, dry, cell.y, cell.z)
    mask_is_row(n, seeds, cell.y, cell.z)
    if 0 <= cell.y < n and 0 <= cell.z < n { rows_beside(n, y, z, cell.y, cell.z, sown) }
  }
}

proof fn rows_beside(n: Int, y: Int, z: Int, j: Int, k: Int, sown: [Int]) {
  (row, apart) = (z * n + y, (j - y).abs() + (k - z).abs())

  require 0 <= y < n, 0 <= z < n, 0 <= j < n, 0 <= k < n
  require sown == [
    if y > 0 { row - 1 } else { row },
    if y < n - 1 { row + 1 } else { row },
    if z > 0 { row - n } else { row },
    if z < n - 1 { row + n } else { row },
  ]

  claim (k * n + j == row) == (apart == 0)
  claim apart == 0 or sown.has(k * n + j) == (apart == 1)
}

spec fn are_whole_pockets(cube: Cube, dry: [u64]) -> Bool {
  opaque

  1 <= cube.edge <= max_edge
    and (every cell: Point {
      if has(cube, dry, cell) { cube.is_air(cell) }
    })
    and cube.is_closed(cell => has(cube, dry, cell))
}

spec fn touch_alike(cube: Cube, a: Point, b: Point) -> Bool {
  opaque

  cube.is_air(a) and every face: Face { cube.touches(a, face) == cube.touches(b, face) }
}

proof fn neighbor_is_alike(cube: Cube, cell: Point, way: Face, start: Point) {
  require touch_alike(cube, cell, start), cube.is_air(cell.beyond(way))
  claim touch_alike(cube, cell.beyond(way), start)

  prove every face: Face {
    cube.touches(cell.beyond(way), face) == cube.touches(start, face)
  } by {
    cube.neighbors_touch_alike(cell, way, face)
  }
}

// The cells that have stopped being dry are all in the pocket of the first. Each is a seed, or has
// no dry neighbor.
spec fn is_filling(cube: Cube, start: Point, first_dry: [u64], dry: [u64], seeds: [u64]) -> Bool {
  opaque

  are_whole_pockets(cube, first_dry)
    and has(cube, first_dry, start)
    and not has(cube, dry, start)
    and every cell: Point { is_filling_at(cube, start, first_dry, dry, seeds, cell) }
}

spec fn is_filling_at(
  cube: Cube,
  start: Point,
  first_dry: [u64],
  dry: [u64],
  seeds: [u64],
  cell: Point,
) -> Bool {
  if has(cube, first_dry, cell) and not has(cube, dry, cell) {
    touch_alike(cube, cell, start)
      and (has(cube, seeds, cell) or every way: Face { not has(cube, dry, cell.beyond(way)) })
  } else {
    has(cube, dry, cell) == has(cube, first_dry, cell) and not has(cube, seeds, cell)
  }
}

proof fn filling_at(
  cube: Cube,
  start: Point,
  first_dry: [u64],
  dry: [u64],
  seeds: [u64],
  cell: Point,
) {
  require is_filling(cube, start, first_dry, dry, seeds)
  claim is_filling_at(cube, start, first_dry, dry, seeds, cell)
  claim 1 <= cube.edge <= max_edge
  claim if has(cube, first_dry, cell) { cube.is_air(cell) }
}

spec fn is_marked(cube: Cube, xs: u64, ys: u64, zs: u64, face: Face) -> Bool {
  last = cube.edge - 1
  match face {
    :low_x => has_bit(xs, 0)
    :high_x => has_bit(xs, last)
    :low_y => has_bit(ys, 0)
    :high_y => has_bit(ys, last)
    :low_z => has_bit(zs, 0)
    :high_z => has_bit(zs, last)
  }
}

// The masks have each cell that has been spread from, and only faces that the pocket touches.
spec fn are_marked(
  cube: Cube,
  start: Point,
  first_dry: [u64],
  dry: [u64],
  seeds: [u64],
  xs: u64,
  ys: u64,
  zs: u64,
) -> Bool {
  opaque

  (every face: Face {
    if is_marked(cube, xs, ys, zs, face) { cube.touches(start, face) }
  })
    and every cell: Point {
      if has(cube, first_dry, cell) and not has(cube, dry, cell) and not has(cube, seeds, cell) {
        has_bit(xs, cell.x) and has_bit(ys, cell.y) and has_bit(zs, cell.z)
      }
    }
}

spec fn is_one_cell_of(cell: u64, row: u64) -> Bool {
  cell != 0
    and (row & cell) == cell
    and every x: Int { has_bit(cell, x) == (x == cell.trailing_zeros()) }
}

proof fn filling_starts(
  cube: Cube,
  first_dry: [u64],
  no_seeds: [u64],
  row: Int,
  cell: u64,
  dry: [u64],
  seeds: [u64],
  start: Point,
) {
  n = cube.edge

  require n > 0, first_dry.size == n * n, no_seeds.size == n * n, 0 <= row < n * n
  require are_whole_pockets(cube, first_dry),
    are_empty(no_seeds),
    is_one_cell_of(cell, first_dry[row])
  require dry == first_dry.with_item_at(row, first_dry[row] & ~cell),
    seeds == no_seeds.with_item_at(row, cell)
  require start == Point { x: cell.trailing_zeros(), y: row % n, z: row / n }

  claim is_filling(cube, start, first_dry, dry, seeds)
    and are_marked(cube, start, first_dry, dry, seeds, 0, 0, 0)

  prove every each: Point {
    has(cube, dry, each) == (has(cube, first_dry, each) and each != start)
      and has(cube, seeds, each) == (each == start)
  } by {
    rows_differ(n, start.y, start.z, each.y, each.z)
  }
}

// What a step does to one cell.
proof fn step_at(
  cube: Cube,
  old_dry: [u64],
  old_seeds: [u64],
  y: Int,
  z: Int,
  wet: u64,
  dry: [u64],
  seeds: [u64],
  cell: Point,
) {
  apart = (cell.y - y).abs() + (cell.z - z).abs()
  is_wet = apart <= 1 and has_bit(wet, cell.x)

  require is_step(cube.edge, old_dry, old_seeds, y, z, wet, dry, seeds)

  claim has(cube, dry, cell) == (has(cube, old_dry, cell) and not is_wet)
  claim has(cube, seeds, cell)
    == (apart > 0 and (has(cube, old_seeds, cell) or (is_wet and has(cube, old_dry, cell))))

  prove is_step_at(cube.edge, old_dry, old_seeds, apart, wet, dry, seeds, cell.y, cell.z)
}

// The cells that a step wets in its own row are all in the pocket.
proof fn wet_is_in_pocket(
  cube: Cube,
  start: Point,
  first_dry: [u64],
  old_dry: [u64],
  old_seeds: [u64],
  y: Int,
  z: Int,
  wet: u64,
  dry: [u64],
  seeds: [u64],
) {
  n = cube.edge
  (row_seeds, row_dry) = (mask_at(n, old_seeds, y, z), mask_at(n, old_dry, y, z))

  require is_filling(cube, start, first_dry, old_dry, old_seeds),
    is_step(n, old_dry, old_seeds, y, z, wet, dry, seeds)

  claim is_row_spread(row_seeds, row_dry, wet)
  claim every x: Int {
    if has_bit(wet, x) { touch_alike(cube, Point { x, y, z }, start) }
  }

  prove every x in n..64 { not has_bit(row_seeds, x) } by {
    filling_at(cube, start, first_dry, old_dry, old_seeds, Point { x, y, z })
  }

  narrow_by_bits(row_seeds, n)
  prove every x: Int {
    if has_bit(wet, x) { touch_alike(cube, Point { x, y, z }, start) }
  } by {
    if is_by_a_seed(row_seeds, row_dry, x, 1) {
      run_is_in_pocket(cube, start, first_dry, old_dry, old_seeds, Point { x, y, z }, 1)
    } else {
      run_is_in_pocket(cube, start, first_dry, old_dry, old_seeds, Point { x, y, z }, -1)
    }
  }
}

proof fn narrow_by_bits(row: u64, n: Int) {
  require 1 <= n <= 64, every x in n..64 { not has_bit(row, x) }
  claim is_narrow(row, n)

  if n < 64 and (row >> n) != 0 {
    x = (row >> n).trailing_zeros()
    prove has_bit(row >> n, x)
    prove has_bit(row, x + n)
  }
}

proof fn run_is_in_pocket(
  cube: Cube,
  start: Point,
  first_dry: [u64],
  dry: [u64],
  seeds: [u64],
  cell: Point,
  step: Int,
) {
  require is_filling(cube, start, first_dry, dry, seeds), step == 1 or step == -1
  require is_by_a_seed(
    mask_at(cube.edge, seeds, cell.y, cell.z),
    mask_at(cube.edge, dry, cell.y, cell.z),
    cell.x,
    step,
  )
  decreases max(0, if step == 1 { 64 - cell.x } else { cell.x + 1 })
  claim touch_alike(cube, cell, start)

  filling_at(cube, start, first_dry, dry, seeds, cell)
  if not has(cube, seeds, cell) {
    next = Point { ..cell, x: cell.x + step }
    run_is_in_pocket(cube, start, first_dry, dry, seeds, next, step)
    neighbor_is_alike(cube, next, if step == 1 { :low_x } else { :high_x }, start)
  }
}

proof fn filling_goes_on(
  cube: Cube,
  start: Point,
  first_dry: [u64],
  old_dry: [u64],
  old_seeds: [u64],
  y: Int,
  z: Int,
  wet: u64,
  dry: [u64],
  seeds: [u64],
) {
  require is_filling(cube, start, first_dry, old_dry, old_seeds),
    is_step(cube.edge, old_dry, old_seeds, y, z, wet, dry, seeds)
  claim is_filling(cube, start, first_dry, dry, seeds)

  wet_is_in_pocket(cube, start, first_dry, old_dry, old_seeds, y, z, wet, dry, seeds)
  step_at(cube, old_dry, old_seeds, y, z, wet, dry, seeds, start)
  prove every cell: Point { is_filling_at(cube, start, first_dry, dry, seeds, cell) } by {
    step_at(cube, old_dry, old_seeds, y, z, wet, dry, seeds, cell)
    if has(cube, first_dry, cell) and not has(cube, dry, cell) {
      if has(cube, old_dry, cell) {
        source = Point { x: cell.x, y, z }
        if cell != source {
          way: Face = if cell.y < y {
            :low_y
          } else if cell.y > y {
            :high_y
          } else if cell.z < z {
            :low_z
          } else {
            :high_z
          }

          neighbor_is_alike(cube, source, way, start)
        }
      }

      if not has(cube, seeds, cell) {
        prove every side: Face { not has(cube, dry, cell.beyond(side)) } by {
          step_at(cube, old_dry, old_seeds, y, z, wet, dry, seeds, cell.beyond(side))
        }
      }
    }
  }
}

proof fn marking_goes_on(
  cube: Cube,
  start: Point,
  first_dry: [u64],
  old_dry: [u64],
  old_seeds: [u64],
  y: Int,
  z: Int,
  wet: u64,
  dry: [u64],
  seeds: [u64],
  xs: u64,
  ys: u64,
  zs: u64,
) {
  require is_filling(cube, start, first_dry, old_dry, old_seeds),
    is_step(cube.edge, old_dry, old_seeds, y, z, wet, dry, seeds)
  require are_marked(cube, start, first_dry, old_dry, old_seeds, xs, ys, zs)
  require 0 <= y < 64, 0 <= z < 64, mask_at(cube.edge, old_seeds, y, z) != 0
  claim are_marked(
    cube,
    start,
    first_dry,
    dry,
    seeds,
    xs | wet,
    ys | (u64(1) << y),
    zs | (u64(1) << z),
  )

  (more_xs, more_ys, more_zs) = (xs | wet, ys | (u64(1) << y), zs | (u64(1) << z))
  (row_seeds, row_dry) = (mask_at(cube.edge, old_seeds, y, z), mask_at(cube.edge, old_dry, y, z))
  wet_is_in_pocket(cube, start, first_dry, old_dry, old_seeds, y, z, wet, dry, seeds)
  prove every k: Int { has_bit(more_xs, k) == (has_bit(xs, k) or has_bit(wet, k)) }
  prove every face: Face {
    if is_marked(cube, more_xs, more_ys, more_zs, face) { cube.touches(start, face) }
  } by {
    if not is_marked(cube, xs, ys, zs, face) {
      x = if face == :low_x {
        0
      } else if face == :high_x {
        cube.edge - 1
      } else {
        row_seeds.trailing_zeros()
      }

      cube.opening_touches(Point { x, y, z }, face)
    }
  }

  prove every cell: Point {
    if has(cube, first_dry, cell) and not has(cube, dry, cell) and not has(cube, seeds, cell) {
      has_bit(more_xs, cell.x) and has_bit(more_ys, cell.y) and has_bit(more_zs, cell.z)
    }
  }
}

// One pocket, which touches just these faces, has stopped being dry.
spec fn is_filled(cube: Cube, before: [u64], dry: [u64], faces: Faces) -> Bool {
  opaque

  are_whole_pockets(cube, dry)
    and (any cell: Point { has(cube, before, cell) and not has(cube, dry, cell) })
    and (every cell: Point {
      if has(cube, dry, cell) { has(cube, before, cell) }
    })
    and every cell: Point {
      every face: Face {
        if has(cube, before, cell) and not has(cube, dry, cell) {
          cube.touches(cell, face) == has_face(faces, face)
        }
      }
    }
}

proof fn filling_ends(
  cube: Cube,
  start: Point,
  first_dry: [u64],
  dry: [u64],
  seeds: [u64],
  xs: u64,
  ys: u64,
  zs: u64,
  faces: Faces,
) {
  require is_filling(cube, start, first_dry, dry, seeds),
    are_marked(cube, start, first_dry, dry, seeds, xs, ys, zs),
    are_empty(seeds)
  require every face: Face { has_face(faces, face) == is_marked(cube, xs, ys, zs, face) }
  claim is_filled(cube, first_dry, dry, faces) and cube.touches_just(start, faces)
  claim not has(cube, dry, start)

  prove every cell: Point { not has(cube, seeds, cell) }

  prove are_whole_pockets(cube, first_dry)
    and has(cube, first_dry, start)
    and not has(cube, dry, start)
  prove every cell: Point {
    every way: Face {
      if has(cube, first_dry, cell) and cube.is_air(cell.beyond(way)) {
        has(cube, first_dry, cell.beyond(way))
          and has(cube, dry, cell) == has(cube, dry, cell.beyond(way))
      }
    }
  } by {
    prove cell.beyond(way).beyond(opposite(way)) == cell
  }

  prove every cell: Point {
    if has(cube, dry, cell) { has(cube, first_dry, cell) and cube.is_air(cell) }
  }

  prove every face: Face { cube.touches(start, face) == has_face(faces, face) } by {
    if cube.touches(start, face) {
      cube.closed_cells_reach(
        cell => has(cube, first_dry, cell) and not has(cube, dry, cell),
        start,
        face,
      )
    }
  }
}

// The links are those of the pockets that aren't dry any more.
spec fn is_searching(cube: Cube, dry: [u64], links: Links) -> Bool {
  are_whole_pockets(cube, dry) and are_found(cube, dry, links)
}

spec fn are_found(cube: Cube, dry: [u64], links: Links) -> Bool {
  opaque

  (every a: Face {
    every b: Face {
      if a != b and links.connects(a, b) { cube.joins(a, b) }
    }
  })
    and every cell: Point {
      every a: Face {
        every b: Face {
          if a != b and cube.touches(cell, a) and cube.touches(cell, b) {
            has(cube, dry, cell) or links.connects(a, b)
          }
        }
      }
    }
}

// The rows before this one have no dry cell on a face, unless it's high_z.
spec fn is_searched(cube: Cube, dry: [u64], y: Int, z: Int) -> Bool {
  opaque

  every cell: Point {
    every face: Face {
      if has(cube, dry, cell) and cube.opens_at(cell, face) and face != :high_z {
        cell.z > z or (cell.z == z and cell.y >= y)
      }
    }
  }
}

proof fn search_starts(cube: Cube, dry: [u64]) {
  require 1 <= cube.edge <= max_edge, dry.size == cube.edge * cube.edge
  require every at in 0..dry.size { is_row_of(cube, at, dry[at]) }
  claim is_searching(cube, dry, Links.sealed()) and is_searched(cube, dry, 0, 0)

  prove every cell: Point { has(cube, dry, cell) == cube.is_air(cell) }
}

// The eye's air touches each of the faces, and no air that's wet touches any other. The cells at
// the eye's first few corners are wet or solid.
spec fn is_flooded_from(cube: Cube, eye: Eye, corners: Int, dry: [u64], faces: Faces) -> Bool {
  opaque

  (every face: Face { cube.touches_from(eye, face) or not has_face(faces, face) })
    and (every cell: Point {
      every face: Face {
        if cube.touches(cell, face) { has(cube, dry, cell) or has_face(faces, face) }
      }
    })
    and every number in 0..min(corners, corner_count) { not has(cube, dry, eye.point(number)) }
}

proof fn eye_starts(cube: Cube, eye: Eye, dry: [u64]) {
  require 1 <= cube.edge <= max_edge, dry.size == cube.edge * cube.edge
  require every at in 0..dry.size { is_row_of(cube, at, dry[at]) }
  claim are_whole_pockets(cube, dry) and is_flooded_from(cube, eye, 0, dry, 0)

  prove every cell: Point { has(cube, dry, cell) == cube.is_air(cell) }
}

// What it takes to fill the pocket of one cell, if it's dry.
proof fn one_cell_starts(cube: Cube, dry: [u64], x: Int, y: Int, z: Int) {
  (n, row) = (cube.edge, z * cube.edge + y)

  require 1 <= n <= max_edge, dry.size == n * n, cube.has(Point { x, y, z })

  claim 0 <= row < dry.size and row % n == y and row / n == z
  claim has(cube, dry, Point { x, y, z }) == ((dry[row] & (u64(1) << x)) != 0)
  claim (u64(1) << x).trailing_zeros() == x
  claim if has(cube, dry, Point { x, y, z }) { is_one_cell_of(u64(1) << x, dry[row]) }
}

proof fn corner_is_flooded(
  cube: Cube,
  eye: Eye,
  number: Int,
  before: [u64],
  dry: [u64],
  faces: Faces,
  touched: Faces,
) {
  require 0 <= number < corner_count, is_flooded_from(cube, eye, number, before, faces)
  require is_filled(cube, before, dry, touched), cube.touches_just(eye.point(number), touched)
  require not has(cube, dry, eye.point(number))
  claim are_whole_pockets(cube, dry)
    and is_flooded_from(cube, eye, number + 1, dry, faces | touched)
}

proof fn corner_is_skipped(cube: Cube, eye: Eye, number: Int, dry: [u64], faces: Faces) {
  require 0 <= number < corner_count, is_flooded_from(cube, eye, number, dry, faces)
  require not has(cube, dry, eye.point(number))
  claim is_flooded_from(cube, eye, number + 1, dry, faces)
}

proof fn eye_ends(cube: Cube, eye: Eye, dry: [u64], faces: Faces) {
  require is_flooded_from(cube, eye, corner_count, dry, faces)
  claim every face: Face { has_face(faces, face) == cube.touches_from(eye, face) }

  prove every cell: Point {
    if eye.touches(cell) and cube.has(cell) { not has(cube, dry, cell) }
  }
}

proof fn pocket_is_searched(
  cube: Cube,
  before: [u64],
  dry: [u64],
  links: Links,
  touched: Faces,
  y: Int,
  z: Int,
) {
  require are_found(cube, before, links),
    is_searched(cube, before, y, z),
    is_filled(cube, before, dry, touched)
  claim is_searching(cube, dry, links.with_pocket(touched)) and is_searched(cube, dry, y, z)

  more = links.with_pocket(touched)
  prove every a: Face {
    every b: Face {
      if a != b and more.connects(a, b) { cube.joins(a, b) }
    }
  }

  prove every cell: Point {
    every a: Face {
      every b: Face {
        if a != b and cube.touches(cell, a) and cube.touches(cell, b) {
          has(cube, dry, cell) or more.connects(a, b)
        }
      }
    }
  }
}

proof fn search_ends(cube: Cube, dry: [u64], links: Links) {
  require is_searching(cube, dry, links), is_searched(cube, dry, 0, cube.edge)
  claim cube.has_links(links)

  prove every cell: Point {
    every face: Face {
      if has(cube, dry, cell) and cube.touches(cell, face) { face == :high_z }
    }
  } by {
    cube.closed_cells_reach(each => has(cube, dry, each), cell, face)
  }
}
