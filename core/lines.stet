// Says what a line of sight is, in a world of blocks, and proves that it stays among the chunks
// that sight.stet says are reached. None of it runs.
//
// A straight line goes from each cell to the next through a face, and never doubles back along an
// axis. Any path of cells that does so counts here, straight or not. For an aimed list, it also has
// to keep to the chunks that one straight line touches.

import ./eye { Eye }
import ./links { Face, Links }
import ./pockets { Cube }
import ./points { Point, opposite }
import ./rays { Ray, straight_line_may_cross }
import ./sight { Scene, point_of }
import ./space { Chunk }

// A cell of the world: its chunk, and where it is in that chunk.
pub spec data Spot { chunk: Point, cell: Point }

// The cells of each chunk. A chunk that isn't here could hold anything.
pub spec data World { edge: Int, chunks: SpecMap<Point, Cube> }

pub spec fn World.is_solid(self, spot: Spot) -> Bool {
  @chunks.get(spot.chunk) is some(cube) and not cube.is_air(spot.cell)
}

pub spec fn World.is_in_a_chunk(self, cell: Point) -> Bool {
  0 <= cell.x < @edge and 0 <= cell.y < @edge and 0 <= cell.z < @edge
}

// The cell that's on the other side of a face, which may be in the next chunk.
pub spec fn World.beyond(self, spot: Spot, way: Face) -> Spot {
  next = spot.cell.beyond(way)
  if @is_in_a_chunk(next) { return Spot { ..spot, cell: next } }

  last = @edge - 1
  wrapped = match way {
    :low_x => Point { ..next, x: last }
    :high_x => Point { ..next, x: 0 }
    :low_y => Point { ..next, y: last }
    :high_y => Point { ..next, y: 0 }
    :low_z => Point { ..next, z: last }
    :high_z => Point { ..next, z: 0 }
  }

  Spot { chunk: spot.chunk.beyond(way), cell: wrapped }
}

// Where some steps lead.
pub spec fn World.end_of(self, from: Spot, ways: [Face]) -> Spot {
  way = ways.last() else return from
  @beyond(@end_of(from, ways[..ways.size - 1]), way)
}

// Whether the steps start in a cell that the eye touches, never double back, and meet no solid cell
// before their last. The first may be solid too, if they leave it by a wall of the chunk that the
// eye is on.
pub spec fn World.is_line_of_sight(self, eye: Eye, from: Spot, ways: [Face]) -> Bool {
  @is_in_a_chunk(from.cell)
    and eye.touches(from.cell)
    and (every way in ways { not ways.has(opposite(way)) })
    and every count in 0..ways.size {
      not @is_solid(@end_of(from, ways[..count])) or (count == 0 and eye.is_on(ways[0]))
    }
}

// Whether a chunk's record is open, or else is right for its cells.
pub spec fn World.allows(self, chunk: Chunk, links: Links) -> Bool {
  links == Links.open()
    or (@chunks.get(point_of(chunk)) is some(cube) and cube.edge == @edge and cube.has_links(links))
}

// Whether sight may leave the camera's chunk by each face that the air around one of its cells
// touches. If that chunk's cells aren't known, that could be any.
pub spec fn World.allows_exits(self, scene: Scene, cell: Point) -> Bool {
  every way: Face {
    scene.has_exit(way)
      or (@chunks.get(scene.camera) is some(cube)
        and cube.edge == @edge
        and not cube.touches(cell, way))
  }
}

// What an aim asks of each chunk that a line of sight goes through.
pub spec fn suits_aim(scene: Scene, ray: Ray, chunk: Point) -> Bool {
  if scene.field is not none {
    ray.touches(scene.camera, chunk) and not scene.is_outside_field(chunk)
  }
}

// The ray only matters if the scene has a field.
pub proof fn line_of_sight_is_reached(
  world: World,
  scene: Scene,
  ray: Ray,
  eye: Eye,
  from: Spot,
  ways: [Face],
) {
  require every chunk: Chunk { world.allows(chunk, scene.grid.get(chunk)) }
  require from.chunk == scene.camera, world.is_line_of_sight(eye, from, ways)
  require world.allows_exits(scene, from.cell)
  require every way: Face { scene.has_exit(way) or not eye.is_on(way) }
  require every taken in 0..=ways.size {
    suits_aim(scene, ray, world.end_of(from, ways[..taken]).chunk)
  }

  claim scene.reaches(world.end_of(from, ways).chunk)

  line_stays_in_sight(world, scene, ray, eye, from, ways, ways.size)
}

// Whether sight came one way into a spot's chunk, through the pocket that the spot is in.
spec fn came_to(world: World, scene: Scene, ray: Ray, spot: Spot, came: Face) -> Bool {
  scene.enters(spot.chunk, came)
    and suits_aim(scene, ray, spot.chunk.beyond(opposite(came)))
    and if world.chunks.get(spot.chunk) is some(cube)
        and cube.edge == world.edge
        and cube.is_air(spot.cell) {
          cube.touches(spot.cell, opposite(came))
        }
}

spec fn is_in_sight(world: World, scene: Scene, ray: Ray, spot: Spot, ways: [Face]) -> Bool {
  world.is_in_a_chunk(spot.cell)
    and suits_aim(scene, ray, spot.chunk)
    and (every way: Face { ways.has(opposite(way)) or scene.is_outward(spot.chunk, way) })
    and ((spot.chunk == scene.camera and world.allows_exits(scene, spot.cell))
      or any came: Face { ways.has(came) and came_to(world, scene, ray, spot, came) })
}

proof fn line_stays_in_sight(
  world: World,
  scene: Scene,
  ray: Ray,
  eye: Eye,
  from: Spot,
  ways: [Face],
  count: Int,
) {
  require every chunk: Chunk { world.allows(chunk, scene.grid.get(chunk)) }
  require from.chunk == scene.camera,
    world.is_line_of_sight(eye, from, ways),
    0 <= count <= ways.size
  require world.allows_exits(scene, from.cell)
  require every way: Face { scene.has_exit(way) or not eye.is_on(way) }
  require every taken in 0..=ways.size {
    suits_aim(scene, ray, world.end_of(from, ways[..taken]).chunk)
  }

  decreases count
  claim is_in_sight(world, scene, ray, world.end_of(from, ways[..count]), ways)

  if count > 0 {
    line_stays_in_sight(world, scene, ray, eye, from, ways, count - 1)
    spot = world.end_of(from, ways[..count - 1])
    step_stays_in_sight(world, scene, ray, spot, ways, ways[count - 1])
  }
}

proof fn step_stays_in_sight(
  world: World,
  scene: Scene,
  ray: Ray,
  spot: Spot,
  ways: [Face],
  way: Face,
) {
  require every chunk: Chunk { world.allows(chunk, scene.grid.get(chunk)) }
  require is_in_sight(world, scene, ray, spot, ways),
    suits_aim(scene, ray, world.beyond(spot, way).chunk),
    ways.has(way),
    not ways.has(opposite(way))
  require not world.is_solid(spot)
    or (spot.chunk == scene.camera
      and scene.has_exit(way)
      and not world.is_in_a_chunk(spot.cell.beyond(way)))
  claim is_in_sight(world, scene, ray, world.beyond(spot, way), ways)

  next = world.beyond(spot, way)
  if world.is_in_a_chunk(spot.cell.beyond(way)) {
    prove every came: Face {
      if came_to(world, scene, ray, spot, came) { came_to(world, scene, ray, next, came) }
    } by {
      if world.chunks.get(spot.chunk) is some(cube) and cube.is_air(next.cell) {
        cube.neighbors_touch_alike(spot.cell, way, opposite(came))
      }
    }

    if world.chunks.get(spot.chunk) is some(cube) and cube.is_air(next.cell) {
      prove every face: Face {
        cube.touches(spot.cell, face) == cube.touches(next.cell, face)
      }
    }
  } else {
    if not world.is_solid(spot) {
      if world.chunks.get(spot.chunk) is some(cube) and cube.edge == world.edge {
        cube.opening_touches(spot.cell, way)
      }

      prove every came: Face {
        if ways.has(came) and came_to(world, scene, ray, spot, came) {
          scene.lets_through(spot.chunk, came, way)
        }
      } by {
        pocket_lets_through(world, scene, ray, spot, came, way)
      }
    }

    scene.leaves_if_let_through(spot.chunk, way)

    if world.chunks.get(next.chunk) is some(cube)
        and cube.edge == world.edge
        and cube.is_air(next.cell) {
      cube.opening_touches(next.cell, opposite(way))
    }
  }
}

proof fn pocket_lets_through(
  world: World,
  scene: Scene,
  ray: Ray,
  spot: Spot,
  came: Face,
  way: Face,
) {
  require every chunk: Chunk { world.allows(chunk, scene.grid.get(chunk)) }
  require came_to(world, scene, ray, spot, came),
    suits_aim(scene, ray, spot.chunk),
    suits_aim(scene, ray, spot.chunk.beyond(way)),
    came != opposite(way),
    not world.is_solid(spot),
    not world.is_in_a_chunk(spot.cell.beyond(way))
  claim scene.lets_through(spot.chunk, came, way)

  if scene.field is not none and came == way {
    straight_line_may_cross(scene, ray, spot.chunk, way)
  }

  if scene.has(spot.chunk) {
    chunk = Chunk { x: i32(spot.chunk.x), y: i32(spot.chunk.y), z: i32(spot.chunk.z) }
    prove world.allows(chunk, scene.grid.get(chunk)) and opposite(came) != way
    if world.chunks.get(spot.chunk) is some(cube) and cube.edge == world.edge {
      cube.opening_touches(spot.cell, way)
    }
  }
}
