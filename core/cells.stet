// Which cells of one chunk are air, as a bitmask for each row along x.

import ./pockets { Cube }
import ./points { Point }

// A row has to fit in one word.
pub const max_edge = 64

// A row is stored in pieces of this many bits, so that a small chunk's rows fill a vector.
internal const piece_width = 16

// The cells of a chunk that's n cells along each edge. Anything that can be seen through, such as
// glass or water, counts as air.
pub type Cells<n> {
  // The rows come in order of `z * n + y`, each with its low piece first. Bit x of a row is set if
  // that cell is air.
  internal readonly pieces: [u16; n * n * ((n + piece_width - 1) / piece_width)],
}
  // A row's bits from n up are clear.
  claim every at in 0..@pieces.size { (@pieces[at] & ~whole_piece(n, at)) == 0 }

// Since those bits are clear, two chunks with the same cells have the same pieces.
Cells is Equal

// Makes a chunk from a bitmask for each row, in which bit x is set if the cell at (x, y, z) is air.
// Bits from n up aren't read, so a game that keeps masks of its solid cells can pass `~mask`.
pub fn Cells.of_rows<n>(air_in_row: fn(Int, Int) -> u64) -> Cells<n> {
  require 1 <= n <= max_edge
  claim every z in 0..n {
    every y in 0..n {
      every x in 0..n { result.is_solid(x, y, z) != has_bit(air_in_row(y, z), x) }
    }
  }

  var cells = Cells<n>.solid()
  for z in 0..n {
    for y in 0..n {
      invariant every k in 0..n {
        every j in 0..n {
          if k < z or (k == z and j < y) {
            cells.row(k * n + j) == air_in_row(j, k) & whole_row<n>()
          }
        }
      }

      cells.set_row(z * n + y, air_in_row(y, z) & whole_row<n>())
    }
  }

  prove every z in 0..n {
    every y in 0..n {
      every x in 0..n {
        if air_in_row(y, z) returns air { cells.is_solid(x, y, z) != has_bit(air, x) }
      }
    }
  } by {
    if air_in_row(y, z) returns air {
      prove cells.row(z * n + y) == air & whole_row<n>()
      prove has_bit(cells.row(z * n + y), x) == has_bit(air, x)
    }
  }

  cells
}

// Makes a chunk by asking whether each (x, y, z) is solid, counting from the chunk's own corner.
pub fn Cells.of<n>(is_solid: fn(Int, Int, Int) -> Bool) -> Cells<n> {
  require 1 <= n <= max_edge
  claim every z in 0..n {
    every y in 0..n {
      every x in 0..n { result.is_solid(x, y, z) == is_solid(x, y, z) }
    }
  }

  Cells<n>.of_rows((y, z) => row_of<n>(y, z, is_solid))
}

inline fn row_of<n>(y: Int, z: Int, is_solid: fn(Int, Int, Int) -> Bool) -> u64 {
  require 1 <= n <= max_edge
  claim every x in 0..n { has_bit(result, x) != is_solid(x, y, z) }

  var row: u64 = 0
  for x in 0..n {
    row |= if is_solid(x, y, z) { 0 } else { u64(1) << x }
  }

  row
}

pub fn Cells.air<n>() -> Cells<n> {
  require 1 <= n <= max_edge
  claim every z in 0..n {
    every y in 0..n {
      every x in 0..n { not result.is_solid(x, y, z) }
    }
  }

  Cells<n>.of_rows((_, _) => whole_row<n>())
}

pub fn Cells.solid<n>() -> Cells<n> {
  require 1 <= n <= max_edge
  claim every z in 0..n {
    every y in 0..n {
      every x in 0..n { result.is_solid(x, y, z) }
    }
  }

  Cells { pieces: [0; n * n * ((n + piece_width - 1) / piece_width)] }
}

// The same cells, for claims about their pockets of air.
pub spec fn cube_of<n>(cells: Cells<n>) -> Cube { Cube { edge: n, pieces: cells.pieces } }

pub fn Cells.is_solid<n>(self, x: Int, y: Int, z: Int) -> Bool {
  require n <= max_edge, 0 <= x < n, 0 <= y < n, 0 <= z < n
  claim result != cube_of(self).is_air(Point { x, y, z })

  ((@pieces[(z * n + y) * pieces_in_row<n>() + x / piece_width] >> (x % piece_width)) & 1) == 0
}

pub fn Cells.set_solid<n>(edit self, x: Int, y: Int, z: Int, is_solid: Bool) {
  require n <= max_edge, 0 <= x < n, 0 <= y < n, 0 <= z < n
  claim every k in 0..n {
    every j in 0..n {
      every i in 0..n {
        @is_solid(i, j, k)
          == if (i, j, k) == (x, y, z) { is_solid } else { (old self).is_solid(i, j, k) }
      }
    }
  }

  at = (z * n + y) * pieces_in_row<n>() + x / piece_width
  bit = u16(1) << (x % piece_width)
  prove (bit & ~whole_piece(n, at)) == 0 by { cases x / piece_width }
  @pieces[at] = if is_solid { @pieces[at] & ~bit } else { @pieces[at] | bit }
}

internal inline fn Cells.is_all_solid<n>(self) -> Bool {
  claim if result {
    every piece in @pieces { piece == 0 }
  }

  var air: u16 = 0
  for piece in @pieces { air |= piece }

  air == 0
}

internal inline fn Cells.is_all_air<n>(self) -> Bool {
  require 1 <= n <= max_edge

  claim if result {
    every at in 0..@pieces.size { @pieces[at] == whole_piece(n, at) }
  }

  var solid: u16 = 0
  for at, piece in @pieces {
    is_whole = n % piece_width == 0 or at % pieces_in_row<n>() < n / piece_width
    solid |= piece ^ if is_whole { 0xffff } else { (u16(1) << (n % piece_width)) - 1 }
  }

  solid == 0
}

// The mask of the air in the row at `z * n + y`.
internal inline fn Cells.row<n>(self, at: Int) -> u64 {
  require n <= max_edge, 0 <= at < n * n
  claim is_row_of(cube_of(self), at, result)

  var row: u64 = 0
  for k in 0..pieces_in_row<n>() {
    row |= u64(@pieces[at * pieces_in_row<n>() + k]) << (k * piece_width)
  }

  row
}

inline fn Cells.set_row<n>(edit self, at: Int, row: u64) {
  require n <= max_edge, 0 <= at < n * n
  proved require (row & ~whole_row<n>()) == 0
  claim every other in 0..n * n {
    @row(other) == if other == at { row } else { (old self).row(other) }
  }

  for k in 0..pieces_in_row<n>() {
    @pieces[at * pieces_in_row<n>() + k] = u16.wrap(row >> (k * piece_width))
  }
}

inline fn pieces_in_row<n>() -> Int { (n + piece_width - 1) / piece_width }

// The mask of a row that's all air.
internal fn whole_row<n>() -> u64 {
  require 1 <= n <= max_edge

  u64.max_value() >> (max_edge - n)
}

// The mask of a piece that's all air.
internal spec fn whole_piece(n: Int, at: Int) -> u16 {
  if n <= 0 or n % piece_width == 0 { return 0xffff }

  is_last = at % (n / piece_width + 1) == n / piece_width
  if is_last { u16((1 << (n % piece_width)) - 1) } else { 0xffff }
}

// Whether a mask has the air of the row at `z * n + y`.
internal spec fn is_row_of(cube: Cube, at: Int, row: u64) -> Bool {
  every x in 0..64 {
    piece = cube.pieces.get(at * ((cube.edge + piece_width - 1) / piece_width) + x / piece_width)
    has_bit(row, x) == (x < cube.edge and has_bit(piece else 0, x % piece_width))
  }
}
