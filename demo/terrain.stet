// A stand-in for a game's world: rolling hills, with tunnels that wind through the rock below.

import caveculler { Cells, Chunk, Region }
import random { Rng }

pub const edge = 16

// Only chunks that have ground in them are kept.
pub type Terrain { pub readonly chunks: Map<Chunk, Cells<edge>> }

// Fills a region, with the surface at about y = 0.
pub fn Terrain.new(region: Region, tunnel_count: Int) -> Terrain {
  var terrain = Terrain { chunks: Map() }, rng = random.new(1)
  for x in region.low.x..=region.high.x {
    for z in region.low.z..=region.high.z { terrain.raise_column(i32(x), i32(z), region) }
  }

  for _ in 0..tunnel_count { terrain.dig_tunnel(edit rng, region) }
  terrain
}

// The y of the lowest cell of sky.
pub fn surface_at(x: Int, z: Int) -> Int {
  hills = 14.0 * (F64(x) / 47.0).sin() * (F64(z) / 61.0).cos() + 5.0 * (F64(x + z) / 19.0).sin()
  nearest(hills)
}

// Removes a block, and returns the chunk that it was in.
pub fn Terrain.dig(edit self, x: Int, y: Int, z: Int) -> Chunk {
  chunk = Chunk.containing(x, y, z, edge)
  if edit @chunks.get(chunk) is some(cells) {
    cells.set_solid(x.floor_mod(edge), y.floor_mod(edge), z.floor_mod(edge), false)
  }

  chunk
}

fn Terrain.raise_column(edit self, x: i32, z: i32, region: Region) {
  heights =
    List.filled_by(edge * edge, at => surface_at(x * edge + at % edge, z * edge + at / edge))
  for y in region.low.y..=region.high.y {
    bottom = Int(y) * edge
    if heights.all(height => height <= bottom) { break }
    @chunks[Chunk(x, i32(y), z)] =
      Cells<edge>.of((cx, cy, cz) => bottom + cy < heights[cz * edge + cx])
  }
}

fn Terrain.dig_tunnel(edit self, edit rng: Rng, region: Region) {
  var x = F64(rng.between(region.low.x * edge, region.high.x * edge))
  var y = F64(rng.between(region.low.y * edge, -2 * edge))
  var z = F64(rng.between(region.low.z * edge, region.high.z * edge))
  var heading = rng.float() * 6.3, slope = 0.0
  for _ in 0..100 {
    @dig_ball(nearest(x), nearest(y), nearest(z))
    heading += rng.float() * 0.6 - 0.3
    slope = slope * 0.9 + rng.float() * 0.4 - 0.2
    (x, y, z) = (x + 2.0 * heading.cos(), y + 2.0 * slope, z + 2.0 * heading.sin())
  }
}

fn Terrain.dig_ball(edit self, x: Int, y: Int, z: Int) {
  for dx in -2..=2 {
    for dy in -2..=2 {
      for dz in -2..=2 {
        if dx * dx + dy * dy + dz * dz <= 6 { _ = @dig(x + dx, y + dy, z + dz) }
      }
    }
  }
}

fn nearest(value: F64) -> Int { value.round().to_int() else panic("the terrain is finite") }
