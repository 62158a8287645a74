// Stretches a chunk whose edge is under 16, so that the vector flood can find its links.

part proofs/stretch

import ./cells { whole_piece }
import ./links { Face, Links }
import ./pockets { Cube, Steps, straight_line_touches }
import ./points { Point }
import ./vector_flood { links_by_vectors }

// Fills out a small chunk by repeating its last cell along each axis, which changes no link.
internal inline fn links_when_stretched(n: Int, pieces: [u16]) -> Links {
  require 1 <= n < vector_flood.edge, pieces.size == n * n
  proved require every at in 0..pieces.size { (pieces[at] & ~whole_piece(n, at)) == 0 }
  claim Cube { edge: n, pieces }.has_links(result)

  edge = vector_flood.edge
  var rows = [u16(0); vector_flood.edge * vector_flood.edge]
  for z in 0..edge {
    invariant every at in 0..z * edge { rows[at] == source_row(n, pieces, at) }

    for y in 0..edge {
      rows[z * edge + y] = pieces[min(z, n - 1) * n + min(y, n - 1)]
    }
  }

  for edit row in rows { row = stretch_row(row, n) }

  links = links_by_vectors(rows)
  proof stretching_keeps_links(n, pieces, rows, links)
  links
}

inline fn stretch_row(row: u16, n: Int) -> u16 {
  require 1 <= n < vector_flood.edge
  claim if (row >> n) == 0 {
    every x in 0..16 { has_bit(result, x) == has_bit(row, min(x, n - 1)) }
  }

  row | (0 -% (row & (u16(1) << (n - 1))))
}
