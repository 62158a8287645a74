// Which cells of one chunk are air, as a bitmask for each row along x.

// A row has to fit in one word.
pub const max_edge = 64

// A row is stored in pieces of this many bits, so that a small chunk's rows fill a vector.
internal const piece_width = 16

// The cells of a chunk that's n cells along each edge. Anything that can be seen through, such as
// glass or water, counts as air.
pub type Cells<n> {
  // The rows come in order of `z * n + y`, each with its low piece first. Bit x of a row is set if
  // that cell is air. Bits from n up are clear.
  internal pieces: [u16; n * n * ((n + piece_width - 1) / piece_width)],
}

// Makes a chunk from a bitmask for each row, in which bit x is set if the cell at (x, y, z) is air.
// Bits from n up aren't read, so a game that keeps masks of its solid cells can pass `~mask`.
pub fn Cells.of_rows<n>(air_in_row: fn(Int, Int) -> u64) -> Cells<n> {
  require 1 <= n <= max_edge

  var cells = Cells<n>.solid()
  for z in 0..n {
    for y in 0..n { cells.set_row(z * n + y, air_in_row(y, z) & whole_row<n>()) }
  }

  cells
}

// Makes a chunk by asking whether each (x, y, z) is solid, counting from the chunk's own corner.
pub fn Cells.of<n>(is_solid: fn(Int, Int, Int) -> Bool) -> Cells<n> {
  require 1 <= n <= max_edge

  Cells<n>.of_rows((y, z) => {
    var row: u64 = 0
    for x in 0..n {
      row |= if is_solid(x, y, z) { 0 } else { u64(1) << x }
    }

    row
  })
}

pub fn Cells.air<n>() -> Cells<n> {
  require 1 <= n <= max_edge

  Cells<n>.of_rows((_, _) => whole_row<n>())
}

pub fn Cells.solid<n>() -> Cells<n> {
  require 1 <= n <= max_edge

  Cells { pieces: [0; n * n * ((n + piece_width - 1) / piece_width)] }
}

pub fn Cells.is_solid<n>(self, x: Int, y: Int, z: Int) -> Bool {
  require n <= max_edge, 0 <= x < n, 0 <= y < n, 0 <= z < n

  ((@row(z * n + y) >> x) & 1) == 0
}

pub fn Cells.set_solid<n>(edit self, x: Int, y: Int, z: Int, is_solid: Bool) {
  require n <= max_edge, 0 <= x < n, 0 <= y < n, 0 <= z < n

  edit piece = @pieces[(z * n + y) * pieces_in_row<n>() + x / piece_width]
  bit = u16(1) << (x % piece_width)
  piece = if is_solid { piece & ~bit } else { piece | bit }
}

internal inline fn Cells.is_all_solid<n>(self) -> Bool {
  var air: u16 = 0
  for piece in @pieces { air |= piece }
  air == 0
}

internal inline fn Cells.is_all_air<n>(self) -> Bool {
  require 1 <= n <= max_edge

  var solid: u16 = 0
  for at, piece in @pieces {
    is_whole = n % piece_width == 0 or at % pieces_in_row<n>() < n / piece_width
    solid |= piece ^ if is_whole { 0xffff } else { (u16(1) << (n % piece_width)) - 1 }
  }

  solid == 0
}

// The mask of the air in the row at `z * n + y`.
internal inline fn Cells.row<n>(self, at: Int) -> u64 {
  require n <= max_edge, 0 <= at < n * n

  var row: u64 = 0
  for k in 0..pieces_in_row<n>() {
    row |= u64(@pieces[at * pieces_in_row<n>() + k]) << (k * piece_width)
  }

  row
}

inline fn Cells.set_row<n>(edit self, at: Int, row: u64) {
  require n <= max_edge, 0 <= at < n * n

  for k in 0..pieces_in_row<n>() {
    @pieces[at * pieces_in_row<n>() + k] = u16.wrap(row >> (k * piece_width))
  }
}

inline fn pieces_in_row<n>() -> Int { (n + piece_width - 1) / piece_width }

// The mask of a row that's all air.
internal fn whole_row<n>() -> u64 {
  require 1 <= n <= max_edge

  u64.max_value() >> (max_edge - n)
}
