// Words for claims about cells and chunks, which are both cubes that meet at their faces.

import ./links { Face }

pub spec data Point { x: Int, y: Int, z: Int }

// The cell or chunk that's on the other side of a face.
pub spec fn Point.beyond(self, face: Face) -> Point {
  match face {
    :low_x => Point { ..self, x: @x - 1 }
    :high_x => Point { ..self, x: @x + 1 }
    :low_y => Point { ..self, y: @y - 1 }
    :high_y => Point { ..self, y: @y + 1 }
    :low_z => Point { ..self, z: @z - 1 }
    :high_z => Point { ..self, z: @z + 1 }
  }
}

pub spec fn opposite(face: Face) -> Face {
  match face {
    :low_x => :high_x
    :high_x => :low_x
    :low_y => :high_y
    :high_y => :low_y
    :low_z => :high_z
    :high_z => :low_z
  }
}
