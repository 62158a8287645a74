// Which cells of one chunk are air, as a bitmask for each row along x.

// A row has to fit in one word.
pub const max_edge = 64

// The cells of a chunk that's n cells along each edge. Anything that can be seen through, such as
// glass or water, counts as air.
pub type Cells<n> {
  // Bit x of the row at `z * n + y` is set if that cell is air. Bits from n up are clear.
  internal rows: [u64; n * n],
}

// Makes a chunk from a bitmask for each row, in which bit x is set if the cell at (x, y, z) is air.
// Bits from n up aren't read, so a game that keeps masks of its solid cells can pass `~mask`.
pub fn Cells.of_rows<n>(air_in_row: fn(Int, Int) -> u64) -> Cells<n> {
  require 1 <= n <= max_edge

  var rows = [u64(0); n * n]
  for z in 0..n {
    for y in 0..n { rows[z * n + y] = air_in_row(y, z) & whole_row<n>() }
  }

  Cells { rows }
}

// Makes a chunk by asking whether each (x, y, z) is solid, counting from the chunk's own corner.
pub fn Cells.of<n>(is_solid: fn(Int, Int, Int) -> Bool) -> Cells<n> {
  require 1 <= n <= max_edge

  Cells<n>.of_rows((y, z) => {
    var row: u64 = 0
    for x in 0..n {
      row |= if is_solid(x, y, z) { 0 } else { u64(1) << x }
    }

    row
  })
}

pub fn Cells.air<n>() -> Cells<n> {
  require 1 <= n <= max_edge

  Cells { rows: [whole_row<n>(); n * n] }
}

pub fn Cells.solid<n>() -> Cells<n> {
  require 1 <= n <= max_edge

  Cells { rows: [0; n * n] }
}

pub fn Cells.is_solid<n>(self, x: Int, y: Int, z: Int) -> Bool {
  require n <= max_edge, 0 <= x < n, 0 <= y < n, 0 <= z < n

  ((@rows[z * n + y] >> x) & 1) == 0
}

pub fn Cells.set_solid<n>(edit self, x: Int, y: Int, z: Int, is_solid: Bool) {
  require n <= max_edge, 0 <= x < n, 0 <= y < n, 0 <= z < n

  edit row = @rows[z * n + y]
  row = if is_solid { row & ~(u64(1) << x) } else { row | (u64(1) << x) }
}

// The mask of a row that's all air.
internal fn whole_row<n>() -> u64 {
  require 1 <= n <= max_edge

  u64.max_value() >> (max_edge - n)
}
