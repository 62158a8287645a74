// Why stretching a chunk changes no link.

part of stretch

// The row of a small chunk that a row of the stretched one repeats.
spec fn source_row(n: Int, pieces: [u16], at: Int) -> u16 {
  opaque

  pieces.get(min(at / 16, n - 1) * n + min(at % 16, n - 1)) else 0
}

proof fn source_row_at(n: Int, pieces: [u16], y: Int, z: Int) {
  at = min(z, n - 1) * n + min(y, n - 1)

  require n >= 1, pieces.size == n * n, 0 <= y < 16, 0 <= z < 16

  claim 0 <= at < pieces.size and source_row(n, pieces, z * 16 + y) == pieces[at]
}

// The cell of a small chunk that a cell of the stretched one repeats.
spec fn source_of(cell: Point, small: Cube) -> Point {
  last = small.edge - 1
  Point { x: min(cell.x, last), y: min(cell.y, last), z: min(cell.z, last) }
}

spec fn is_stretched(big: Cube, small: Cube) -> Bool {
  1 <= small.edge <= big.edge and every cell: Point {
    if big.has(cell) { big.is_air(cell) == small.is_air(source_of(cell, small)) }
  }
}

proof fn stretching_keeps_links(n: Int, pieces: [u16], rows: [u16], links: Links) {
  (small, big) = (Cube { edge: n, pieces }, Cube { edge: 16, pieces: rows })

  require 1 <= n < 16, pieces.size == n * n, rows.size == 256, big.has_links(links)
  require every at in 0..pieces.size { (pieces[at] & ~whole_piece(n, at)) == 0 }
  require every at in 0..256 { rows[at] == stretch_row(source_row(n, pieces, at), n) }

  claim small.has_links(links)

  prove every cell: Point {
    if big.has(cell) { big.is_air(cell) == small.is_air(source_of(cell, small)) }
  } by {
    source_row_at(n, pieces, cell.y, cell.z)
    row = source_row(n, pieces, cell.z * 16 + cell.y)
    prove (row >> n) == 0
  }

  prove every cell: Point {
    every face: Face {
      if big.touches(cell, face) { small.touches(source_of(cell, small), face) }
    }
  } by {
    prove every steps: Steps {
      if big.leads(cell, face, steps.count) { small.touches(source_of(cell, small), face) }
    } by {
      source_leads(big, small, cell, face, steps.count)
    }
  }

  prove every cell: Point {
    every face: Face {
      if small.touches(cell, face) { big.touches(cell, face) }
    }
  } by {
    prove every steps: Steps {
      if small.leads(cell, face, steps.count) { big.touches(cell, face) }
    } by {
      stretched_leads(big, small, cell, face, steps.count)
    }
  }

  prove every a: Face {
    every b: Face { small.joins(a, b) == big.joins(a, b) }
  }
}

proof fn source_leads(big: Cube, small: Cube, cell: Point, face: Face, steps: Int) {
  require is_stretched(big, small), big.leads(cell, face, steps)
  decreases max(steps, 0)
  claim small.touches(source_of(cell, small), face)

  source = source_of(cell, small)
  if not big.opens_at(cell, face) {
    prove every way: Face {
      if big.leads(cell.beyond(way), face, steps - 1) { small.touches(source, face) }
    } by {
      source_leads(big, small, cell.beyond(way), face, steps - 1)
      if source_of(cell.beyond(way), small) != source {
        small.neighbors_touch_alike(source, way, face)
      }
    }
  }
}

proof fn stretched_leads(big: Cube, small: Cube, cell: Point, face: Face, steps: Int) {
  require is_stretched(big, small), small.leads(cell, face, steps)
  decreases max(steps, 0)
  claim big.touches(cell, face)

  if small.opens_at(cell, face) {
    straight_line_touches(big, cell, face)
  } else {
    prove every way: Face {
      if small.leads(cell.beyond(way), face, steps - 1) { big.touches(cell, face) }
    } by {
      stretched_leads(big, small, cell.beyond(way), face, steps - 1)
      big.neighbors_touch_alike(cell, way, face)
    }
  }
}
