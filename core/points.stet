// Words for claims about cells and chunks, which are both cubes that meet at their faces.

import ./links { Face }

pub spec data Point { x: Int, y: Int, z: Int }

// The cell or chunk that's on the other side of a face.
pub spec fn Point.beyond(self, face: Face) -> Point {
  match face {
    :low_x => Point { ..self, x: @x - 1 }
    :high_x => Point { ..self, x: @x + 1 }
    :low_y => Point { ..self, y: @y - 1 }
    :high_y => Point { ..self, y: @y + 1 }
    :low_z => Point { ..self, z: @z - 1 }
    :high_z => Point { ..self, z: @z + 1 }
  }
}

pub spec fn opposite(face: Face) -> Face {
  match face {
    :low_x => :high_x
    :high_x => :low_x
    :low_y => :high_y
    :high_y => :low_y
    :low_z => :high_z
    :high_z => :low_z
  }
}

pub spec fn Point.steps_from(self, other: Point) -> Int {
  (@x - other.x).abs() + (@y - other.y).abs() + (@z - other.z).abs()
}

// Whether it's in the box that has two points at opposite corners.
pub spec fn Point.is_between(self, a: Point, b: Point) -> Bool {
  min(a.x, b.x) <= @x <= max(a.x, b.x)
    and min(a.y, b.y) <= @y <= max(a.y, b.y)
    and min(a.z, b.z) <= @z <= max(a.z, b.z)
}
