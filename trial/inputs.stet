// The chunks, views and cells that several tests and the trial draw. Aims are in aims.stet.

import caveculler { Cells, Chunk, Region }
import random { Rng }

pub const whole_world = Region.between(
  Chunk(i32.min_value(), i32.min_value(), i32.min_value()),
  Chunk(i32.max_value(), i32.max_value(), i32.max_value()),
)

// A chunk of a region, or one that's at most `margin` chunks outside it.
pub fn any_chunk(edit rng: Rng, region: Region, margin: Int = 0) -> Chunk {
  Chunk(
    i32(rng.between(region.low.x - margin, region.high.x + margin)),
    i32(rng.between(region.low.y - margin, region.high.y + margin)),
    i32(rng.between(region.low.z - margin, region.high.z + margin)),
  )
}

// A view that's near the origin, so it often lies across the seams between strips and panels. The
// two sizes are counts of chunks along each axis.
pub fn any_view(edit rng: Rng, largest: Chunk, smallest: Chunk = Chunk(1, 1, 1)) -> Region {
  low = any_chunk(edit rng, Region.between(Chunk(-70, -3, -20), Chunk(1, 1, 1)))
  size = any_chunk(edit rng, Region.between(smallest, largest))
  Region.between(low, Chunk(low.x + size.x - 1, low.y + size.y - 1, low.z + size.z - 1))
}

pub fn noise<n>(edit rng: Rng, air_percent: Int) -> Cells<n> {
  Cells<n>.of((_, _, _) => rng.below(100) >= air_percent)
}

// Digs thin passages that wander at random. In rock they make a few pockets, some of which nearly
// touch.
pub fn with_passages<n>(take cells: Cells<n>, count: Int, edit rng: Rng) -> Cells<n> {
  for _ in 0..count {
    var at = [rng.below(n), rng.below(n), rng.below(n)]
    for _ in 0..rng.between(1, 12) {
      (axis, step) = (rng.below(3), 2 * rng.below(2) - 1)
      for _ in 0..rng.below(n) {
        cells.set_solid(at[0], at[1], at[2], false)
        at[axis] = (at[axis] + step).clamp(0, n - 1)
      }
    }
  }

  cells
}
