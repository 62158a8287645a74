// Positions of chunks, and boxes of them. No axis is special, except that `with_heights` takes y to
// be up.

// A chunk's position, counted in chunks. With an edge of 16, chunk -1 has cells -16 to -1.
pub data Chunk { x: i32, y: i32, z: i32 }

pub fn Chunk.new(x: i32, y: i32, z: i32) -> Chunk { Chunk { x, y, z } }

// The chunk that a cell of the world is in. For a camera, round its position down to get its cell.
pub fn Chunk.containing(x: Int, y: Int, z: Int, edge: Int) -> Chunk {
  require edge > 0, is_in_world(x, edge), is_in_world(y, edge), is_in_world(z, edge)
  claim result.x * edge <= x < (result.x + 1) * edge
  claim result.y * edge <= y < (result.y + 1) * edge
  claim result.z * edge <= z < (result.z + 1) * edge

  Chunk(i32(x.floor_div(edge)), i32(y.floor_div(edge)), i32(z.floor_div(edge)))
}

internal fn is_in_world(cell: Int, edge: Int) -> Bool {
  require edge > 0

  i32.of(cell.floor_div(edge)) is not none
}

// A box of chunks, which includes both of its corners.
pub data Region { low: Chunk, high: Chunk }
  where low.x <= high.x and low.y <= high.y and low.z <= high.z

// The box that has these chunks at opposite corners.
pub fn Region.between(a: Chunk, b: Chunk) -> Region {
  claim every chunk: Chunk {
    result.has(chunk)
      == (is_between(chunk.x, a.x, b.x)
        and is_between(chunk.y, a.y, b.y)
        and is_between(chunk.z, a.z, b.z))
  }

  Region {
    low: Chunk(min(a.x, b.x), min(a.y, b.y), min(a.z, b.z)),
    high: Chunk(max(a.x, b.x), max(a.y, b.y), max(a.z, b.z)),
  }
}

spec fn is_between(at: Int, a: Int, b: Int) -> Bool { a <= at <= b or b <= at <= a }

// The chunks that are at most `radius` from the center along each axis.
pub fn Region.around(center: Chunk, radius: i32) -> Region {
  require radius >= 0
  claim every chunk: Chunk {
    result.has(chunk)
      == (-radius <= chunk.x - center.x <= radius
        and -radius <= chunk.y - center.y <= radius
        and -radius <= chunk.z - center.z <= radius)
  }

  // There are no chunks past the ends of an i32, so the box stops there.
  (x, y, z) = (center.x, center.y, center.z)
  Region {
    low: Chunk(x.saturating_sub(radius), y.saturating_sub(radius), z.saturating_sub(radius)),
    high: Chunk(x.saturating_add(radius), y.saturating_add(radius), z.saturating_add(radius)),
  }
}

// The same box with another range of y, for a world that has a floor and a ceiling.
pub fn Region.with_heights(self, lowest: i32, highest: i32) -> Region {
  require lowest <= highest
  claim every chunk: Chunk {
    result.has(chunk) == (lowest <= chunk.y <= highest and @has(Chunk { ..chunk, y: @low.y }))
  }

  Region { low: Chunk { ..@low, y: lowest }, high: Chunk { ..@high, y: highest } }
}

pub fn Region.has(self, chunk: Chunk) -> Bool {
  @low.x <= chunk.x <= @high.x and @low.y <= chunk.y <= @high.y and @low.z <= chunk.z <= @high.z
}
