// Slow and obvious versions of what the package does, written from SPEC.md. They call none of its
// code, and use only its types.

import caveculler { Chunk, Face, Region }

pub type Point = (Int, Int, Int)

// Returns each ordered pair of different faces that air connects, by visiting one cell at a time.
pub fn plain_links(edge: Int, is_solid: fn(Int, Int, Int) -> Bool) -> Set<(Face, Face)> {
  var air = Set<Point>()
  for x in 0..edge {
    for y in 0..edge {
      for z in 0..edge {
        if not is_solid(x, y, z) { air.add((x, y, z)) }
      }
    }
  }

  var pairs = Set<(Face, Face)>()
  while not air.is_empty() {
    var to_visit: List<Point> = [air.key_at(0)], touched = Set<Face>()
    air.swap_remove(to_visit[0])
    while to_visit.pop() is some(cell) {
      for face in Face.all {
        next = beyond(cell, face)
        if [next.0, next.1, next.2].any(at => at < 0 or at >= edge) { touched.add(face) }
        if air.swap_remove(next) { to_visit.push(next) }
      }
    }

    for a in touched {
      for b in touched {
        if a != b { pairs.add((a, b)) }
      }
    }
  }

  pairs
}

// Returns the faces that the eye is on or that its air touches, by visiting one cell at a time. The
// eye is measured in cells, from the low corner of its chunk.
pub fn plain_exits(edge: Int, eye: [F64; 3], is_solid: fn(Int, Int, Int) -> Bool) -> Set<Face> {
  var touched = Set.of(Face.all.filter(face => eye[Int(face) / 2] == F64(Int(face) % 2 * edge)))
  var to_visit = List<Point>(), visited = Set<Point>()
  for x in cells_touching(eye[0], edge) {
    for y in cells_touching(eye[1], edge) {
      for z in cells_touching(eye[2], edge) { to_visit.push((x, y, z)) }
    }
  }

  while to_visit.pop() is some(cell) {
    if is_solid(cell.0, cell.1, cell.2) or not visited.add(cell) { continue }
    for face in Face.all {
      next = beyond(cell, face)
      if is_between(next, (0, 0, 0), (edge - 1, edge - 1, edge - 1)) {
        to_visit.push(next)
      } else {
        touched.add(face)
      }
    }
  }

  touched
}

fn cells_touching(position: F64, edge: Int) -> List<Int> {
  List.filled_by(edge, cell => cell).filter(cell => F64(cell) <= position <= F64(cell + 1))
}

// The cell or chunk that's on the other side of a face.
pub fn beyond(point: Point, face: Face) -> Point {
  (x, y, z) = point
  match face {
    :low_x => (x - 1, y, z)
    :high_x => (x + 1, y, z)
    :low_y => (x, y - 1, z)
    :high_y => (x, y + 1, z)
    :low_z => (x, y, z - 1)
    :high_z => (x, y, z + 1)
  }
}

table opposite(face: Face) -> Face {
  :low_x  => :high_x
  :high_x => :low_x
  :low_y  => :high_y
  :high_y => :low_y
  :low_z  => :high_z
  :high_z => :low_z
}

// Where a path has got to, the face that it came in by, and each way that it has ever gone.
type Path = (Point, Face?, [Bool; 6])

// Follows every path from the camera that never doubles back, and returns the chunks of the view
// that they reach. Chunks outside the view are open.
pub fn plain_visible(
  camera: Chunk,
  view: Region,
  connects: fn(Chunk, Face, Face) -> Bool,
) -> Set<Chunk> {
  follow_paths(camera, view, Set.of(Face.all), _ => true, connects)
}

// The same, with the two limits of an aimed list. If the camera's chunk is in the view, paths leave
// it only by `exits`.
pub fn plain_aimed(
  camera: Chunk,
  view: Region,
  exits: Set<Face>,
  is_in_field: fn(Chunk) -> Bool,
  connects: fn(Chunk, Face, Face) -> Bool,
) -> Set<Chunk> {
  follow_paths(camera, view, exits, is_in_field, (chunk, a, b) => {
    steps = [Int(chunk.x) - camera.x, Int(chunk.y) - camera.y, Int(chunk.z) - camera.z]
    is_too_far_aside = steps.any(other => other.abs() >= steps[Int(a) / 2].abs() + 2)
    connects(chunk, a, b) and not (b == opposite(a) and is_too_far_aside)
  })
}

fn follow_paths(
  camera: Chunk,
  view: Region,
  exits: Set<Face>,
  may_enter: fn(Chunk) -> Bool,
  connects: fn(Chunk, Face, Face) -> Bool,
) -> Set<Chunk> {
  start = point_of(camera)
  (low, high) = (point_of(view.low), point_of(view.high))

  // A path that goes past both the camera and the view could only come back by doubling back.
  outer_low = (min(low.0, start.0), min(low.1, start.1), min(low.2, start.2))
  outer_high = (max(high.0, start.0), max(high.1, start.1), max(high.2, start.2))

  var to_follow: List<Path> = [(start, none, [false; 6])]
  var followed = Set<Path>(), visible = Set<Chunk>()
  while to_follow.pop() is some((at, came_in_by, gone)) {
    chunk = Chunk { x: i32(at.0), y: i32(at.1), z: i32(at.2) }
    is_in_view = is_between(at, low, high)
    if is_in_view and not may_enter(chunk) { continue }
    if is_in_view { visible.add(chunk) }

    for face in Face.all {
      if gone[Int(opposite(face))] { continue }
      if is_in_view and came_in_by is none and not exits.has(face) { continue }
      if is_in_view and came_in_by is some(entry) and not connects(chunk, entry, face) { continue }

      var now_gone = gone
      now_gone[Int(face)] = true
      next: Path = (beyond(at, face), opposite(face), now_gone)
      if is_between(next.0, outer_low, outer_high) and followed.add(next) { to_follow.push(next) }
    }
  }

  visible
}

// Whether a list has just the expected chunks, each once, from near to far.
pub fn lists_in_order(listed: [Chunk], expected: Set<Chunk>, camera: Chunk) -> Bool {
  from = point_of(camera)
  distances =
    listed.map(at => (at.x - from.0).abs() + (at.y - from.1).abs() + (at.z - from.2).abs())
  listed.size == expected.size and Set.of(listed) == expected and distances.is_sorted()
}

fn point_of(chunk: Chunk) -> Point { (Int(chunk.x), Int(chunk.y), Int(chunk.z)) }

fn is_between(at: Point, low: Point, high: Point) -> Bool {
  low.0 <= at.0 <= high.0 and low.1 <= at.1 <= high.1 and low.2 <= at.2 <= high.2
}
