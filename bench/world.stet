// A game's own world, for the session to be played in: hills over winding caves, as an array of
// blocks for each chunk. It repeats along x and z, so a camera can travel as far as it likes.

import caveculler { Cells, Chunk }
import random { Rng }

pub const edge = 16
pub const lowest = -12
pub const highest = 11

// The world repeats after this many chunks.
const period = 64
const height = highest - lowest + 1
const turn = 6.283185307179586

pub type Block = u8

pub const air: Block = 0
pub const rock: Block = 1

pub data Cell { x: Int, y: Int, z: Int }

pub fn Cell.chunk(self) -> Chunk { Chunk.containing(@x, @y, @z, edge) }

pub type World { chunks: List<[Block; edge * edge * edge]> }

pub fn World.new() -> World {
  var world = World { chunks: List.filled(period * period * height, [air; edge * edge * edge]) }
  for z in 0..period * edge {
    for x in 0..period * edge {
      for y in lowest * edge..surface_at(x, z) { world.put(Cell { x, y, z }, rock) }
    }
  }

  // Tunnels are kept with a chance that rises and falls across the world.
  var rng = random.new(1)
  for _ in 0..16_000 {
    (x, z) = (rng.below(period * edge), rng.below(period * edge))
    density = 0.5 + 0.5 * wave(x, 1) * wave(z, 2)
    if rng.chance(density * density) { world.dig_tunnel(edit rng, x, z) }
  }

  world
}

pub fn World.cells(self, chunk: Chunk) -> Cells<edge> {
  blocks = @chunks[index_of(chunk)]
  Cells<edge>.of((x, y, z) => blocks[(y * edge + z) * edge + x] != air)
}

// Replaces a block, and returns the one that was there.
pub fn World.put(edit self, cell: Cell, block: Block) -> ignorable Block {
  (x, y, z) = (cell.x.floor_mod(edge), cell.y.floor_mod(edge), cell.z.floor_mod(edge))
  replace(edit @chunks[index_of(cell.chunk())][(y * edge + z) * edge + x], block)
}

fn index_of(chunk: Chunk) -> Int {
  column = Int(chunk.z).floor_mod(period) * period + Int(chunk.x).floor_mod(period)
  column * height + chunk.y - lowest
}

// The y of the lowest cell of sky.
pub fn surface_at(x: Int, z: Int) -> Int {
  nearest(22.0 * wave(x, 4) * wave(z, 3) + 6.0 * wave(x + z, 9) + 2.0 * wave(x - 2 * z, 23))
}

fn wave(at: Int, count: Int) -> F64 { (turn * F64(at * count) / F64(period * edge)).sin() }

fn World.dig_tunnel(edit self, edit rng: Rng, from_x: Int, from_z: Int) {
  var x = F64(from_x), y = F64(rng.between(lowest * edge, 0)), z = F64(from_z)
  var heading = rng.float() * turn, slope = 0.0
  radius = rng.between(2, 3)
  for _ in 0..100 {
    @dig_ball(Cell { x: nearest(x), y: nearest(y), z: nearest(z) }, radius)
    heading += rng.float() * 0.6 - 0.3
    slope = slope * 0.9 + rng.float() * 0.4 - 0.2
    (x, y, z) = (x + 2.0 * heading.cos(), y + 2.0 * slope, z + 2.0 * heading.sin())
  }
}

fn World.dig_ball(edit self, center: Cell, radius: Int) {
  for dy in -radius..=radius {
    if not (lowest * edge <= center.y + dy < highest * edge) { continue }
    for dz in -radius..=radius {
      for dx in -radius..=radius {
        if dx * dx + dy * dy + dz * dz <= radius * radius + 2 {
          @put(Cell { x: center.x + dx, y: center.y + dy, z: center.z + dz }, air)
        }
      }
    }
  }
}

pub fn nearest(value: F64) -> Int { value.round().to_int() else panic("the terrain is finite") }
