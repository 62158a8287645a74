// Floods a chunk's air to learn which of its faces connect.

part proofs/flood

import ./bits { spread_down, spread_up }
import ./cells { Cells, max_edge, whole_piece, whole_row }
import ./links { Face, Faces, Links }
import ./pockets { Cube, Steps }
import ./points { Point }
import ./vector_flood { links_by_vectors }

// Below this edge, a chunk has so few rows that it's quicker to flood them one at a time.
const least_vector_edge = 5

// Finds which pairs of faces have a pocket of air that touches both.
pub simd fn links_of<n>(cells: Cells<n>) -> Links {
  require 1 <= n <= max_edge
  claim if least_vector_edge <= n <= vector_flood.edge { cells.cube().has_links(result) }
  claim never allocates

  // Many chunks of a world are all rock or all sky.
  if cells.is_all_solid() {
    proof rock_is_sealed(cells.cube())
    return Links.sealed()
  }

  if cells.is_all_air() {
    proof sky_is_open(cells.cube())
    return Links.open()
  }

  if n == vector_flood.edge {
    links_by_vectors(cells.pieces)
  } else if least_vector_edge <= n < vector_flood.edge {
    links_when_stretched(n, cells.pieces)
  } else {
    links_by_rows(cells)
  }
}

// Fills out a small chunk by repeating its last cell along each axis, which changes no link.
inline fn links_when_stretched(n: Int, pieces: [u16]) -> Links {
  require 1 <= n < vector_flood.edge, pieces.size == n * n
  proved require every at in 0..pieces.size { (pieces[at] & ~whole_piece(n, at)) == 0 }
  claim Cube { edge: n, pieces }.has_links(result)

  edge = vector_flood.edge
  var rows = [u16(0); vector_flood.edge * vector_flood.edge]
  for z in 0..edge {
    invariant every at in 0..z * edge { rows[at] == source_row(n, pieces, at) }

    for y in 0..edge {
      invariant every at in 0..z * edge + y { rows[at] == source_row(n, pieces, at) }

      proof source_row_at(n, pieces, y, z)
      rows[z * edge + y] = pieces[min(z, n - 1) * n + min(y, n - 1)]
    }
  }

  for done, edit row in rows {
    invariant every at in 0..rows.size {
      rows[at]
        == if at < done {
          stretch_row(source_row(n, pieces, at), n)
        } else {
          source_row(n, pieces, at)
        }
    }

    row = stretch_row(row, n)
  }

  links = links_by_vectors(rows)
  proof stretching_keeps_links(n, pieces, rows, links)
  links
}

inline fn stretch_row(row: u16, n: Int) -> u16 {
  require 1 <= n < vector_flood.edge
  claim if (row >> n) == 0 {
    every x in 0..16 { has_bit(result, x) == has_bit(row, min(x, n - 1)) }
  }

  row | (0 -% (row & (u16(1) << (n - 1))))
}

// Floods each pocket a row at a time.
fn links_by_rows<n>(cells: Cells<n>) -> Links {
  require 1 <= n <= max_edge

  var flood = Flood<n> { dry: [0; n * n], seeds: [0; n * n], queue: [0; n * n] }
  for at in 0..n * n { flood.dry[at] = cells.row(at) }

  var links = Links.sealed()
  for z in 0..n {
    for y in 0..n {
      // A pocket that links two faces touches one that isn't high_z, so only those are searched.
      row = z * n + y
      on_faces = if z == 0 or y == 0 or y == n - 1 { whole_row<n>() } else { 1 | (1 << (n - 1)) }
      while (flood.dry[row] & on_faces) != 0 {
        starts = flood.dry[row] & on_faces
        links = links.with_pocket(flood.fill_pocket(row, starts & (0 -% starts)))
        if links == Links.open() { return links }
      }
    }
  }

  links
}

type Flood<n> {
  // The air in each row that the flood hasn't reached.
  dry: [u64; n * n],
  // The cells in each row that it has reached, and has yet to spread from.
  seeds: [u64; n * n],
  // A ring of the rows that have seeds. None is there twice, and the row that's being spread from
  // isn't there at all, so the slot after the last is always free to write to.
  queue: [u16; n * n],
}

// Floods the pocket that one cell is in, and returns the faces that it touches.
inline fn Flood.fill_pocket<n>(edit self, first_row: Size, cell: u64) -> Faces {
  require 1 <= n <= max_edge, first_row < n * n

  // These have a bit for each x, y and z that the pocket has a cell at.
  var xs: u64 = 0, ys: u64 = 0, zs: u64 = 0
  var head: Size = 0, tail: Size = 0
  @sow(first_row, cell, edit tail)
  while head != tail {
    row = Int(@queue[head % (n * n)])
    head += 1

    seeds = replace(edit @seeds[row], 0)
    wet = spread_up(seeds, @dry[row]) | spread_down(seeds, @dry[row], n)
    @dry[row] &= ~wet

    (y, z) = (row % n, row / n)
    xs |= wet
    ys |= u64(1) << y
    zs |= u64(1) << z

    // At a face, the row stands in for its missing neighbor. Its wet cells aren't dry any more, so
    // that does nothing, and it saves a branch that's hard to predict.
    @sow(if y > 0 { row - 1 } else { row }, wet, edit tail)
    @sow(if y < n - 1 { row + 1 } else { row }, wet, edit tail)
    @sow(if z > 0 { row - n } else { row }, wet, edit tail)
    @sow(if z < n - 1 { row + n } else { row }, wet, edit tail)
  }

  ends<n>(xs) | (ends<n>(ys) << 2) | (ends<n>(zs) << 4)
}

// Turns those of the cells that are dry air into seeds, and queues their row if it isn't queued.
inline fn Flood.sow<n>(edit self, row: Size, cells: u64, edit tail: Size) {
  require 1 <= n <= max_edge, row < n * n

  reached = @dry[row] & cells
  @dry[row] ^= reached
  @queue[tail % (n * n)] = u16(row)
  tail += Int((reached != 0) & (@seeds[row] == 0))
  @seeds[row] |= reached
}

// Bit 0 says whether the first position along an axis is set, and bit 1 whether the last is.
inline fn ends<n>(positions: u64) -> Int {
  require 1 <= n <= max_edge

  Int(positions & 1) | (Int((positions >> (n - 1)) & 1) << 1)
}
