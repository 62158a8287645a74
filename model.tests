// Slow and obvious versions of what the package does, written from SPEC.md. They call none of its
// code, and use only its types.

import ./caveculler { Face }

pub type Point = (Int, Int, Int)

// Returns each ordered pair of different faces that air connects, by visiting one cell at a time.
pub fn plain_links(edge: Int, is_solid: fn(Int, Int, Int) -> Bool) -> Set<(Face, Face)> {
  var air = Set<Point>()
  for x in 0..edge {
    for y in 0..edge {
      for z in 0..edge {
        if not is_solid(x, y, z) { air.add((x, y, z)) }
      }
    }
  }

  var pairs = Set<(Face, Face)>()
  while not air.is_empty() {
    var to_visit: List<Point> = [air.key_at(0)], touched = Set<Face>()
    air.swap_remove(to_visit[0])
    while to_visit.pop() is some(cell) {
      for face in Face.all {
        next = beyond(cell, face)
        if [next.0, next.1, next.2].any(at => at < 0 or at >= edge) { touched.add(face) }
        if air.swap_remove(next) { to_visit.push(next) }
      }
    }

    for a in touched {
      for b in touched {
        if a != b { pairs.add((a, b)) }
      }
    }
  }

  pairs
}

// The cell or chunk that's on the other side of a face.
pub fn beyond(point: Point, face: Face) -> Point {
  (x, y, z) = point
  match face {
    :low_x => (x - 1, y, z)
    :high_x => (x + 1, y, z)
    :low_y => (x, y - 1, z)
    :high_y => (x, y + 1, z)
    :low_z => (x, y, z - 1)
    :high_z => (x, y, z + 1)
  }
}
