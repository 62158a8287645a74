// Where an eye is in its chunk, and so which cells and which of the chunk's faces it touches.

import ./links { Face, Faces, faces_of, has_face }
import ./points { Point }

// Along one axis, the cell that holds the eye, and whether the eye is on that cell's low wall.
pub data Position { cell: Size, is_on_wall: Bool }

// Its cells are counted from the low corner of its chunk.
pub data Eye { x: Position, y: Position, z: Position }

// The lowest cell of the chunk that the eye touches.
internal inline fn Position.first(self) -> Size {
  if @is_on_wall and @cell > 0 { @cell - 1 } else { @cell }
}

internal const corner_count = 8

// The cells of the chunk that the eye touches are the corners of a box, though some may be the
// same.
internal inline fn Eye.corner(self, number: Int) -> (Size, Size, Size) {
  (
    if (number & 1) == 0 { @x.cell } else { @x.first() },
    if (number & 2) == 0 { @y.cell } else { @y.first() },
    if (number & 4) == 0 { @z.cell } else { @z.first() },
  )
}

// The faces of the chunk that the eye is exactly on.
internal inline fn Eye.walls(self) -> Faces {
  claim every face: Face { has_face(result, face) == @is_on(face) }

  (x, y, z) = (@x.is_on_chunk_wall(), @y.is_on_chunk_wall(), @z.is_on_chunk_wall())
  faces_of(x, false, y, false, z, false)
}

inline fn Position.is_on_chunk_wall(self) -> Bool { @is_on_wall and @cell == 0 }

// Whether the eye is in a cell or on its surface. That cell may be in the next chunk.
pub spec fn Eye.touches(self, cell: Point) -> Bool {
  @x.touches(cell.x) and @y.touches(cell.y) and @z.touches(cell.z)
}

spec fn Position.touches(self, cell: Int) -> Bool {
  cell == @cell or (@is_on_wall and cell == @cell - 1)
}

internal spec fn Eye.point(self, number: Int) -> Point {
  require 0 <= number < corner_count
  claim @touches(result)

  (x, y, z) = @corner(number)
  Point { x, y, z }
}

// Whether the eye touches the chunk that's beyond a face. On a wall between two chunks it's in the
// higher one, so that's never a high face.
pub spec fn Eye.is_on(self, face: Face) -> Bool {
  match face {
    :low_x => @x.touches(-1)
    :low_y => @y.touches(-1)
    :low_z => @z.touches(-1)
    :high_x | :high_y | :high_z => false
  }
}
