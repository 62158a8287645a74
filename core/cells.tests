import random

type Offset = Int where 0 <= it < 3

test "setting a cell changes that cell alone" (edits: List<(Offset, Offset, Offset, Bool)>) {
  var cells = Cells<3>.air(), solids = Set<(Int, Int, Int)>()
  for (x, y, z, is_solid) in edits {
    cells.set_solid(x, y, z, is_solid)
    if is_solid { solids.add((x, y, z)) } else { solids.swap_remove((x, y, z)) }
  }

  expect cells == Cells<3>.of((x, y, z) => solids.has((x, y, z)))
  expect cells == Cells<3>.of((x, y, z) => cells.is_solid(x, y, z))
}

test "a row's bits run along x" {
  cells = Cells<16>.of_rows((y, z) => if y == 2 and z == 9 { 1 << 5 } else { 0 })
  expect cells == Cells<16>.of((x, y, z) => (x, y, z) != (5, 2, 9))
}

test "the smallest and largest chunks use just their own bits" {
  expect Cells<1>.air() == Cells<1>.of_rows((_, _) => 1)
  expect Cells<64>.air() == Cells<64>.of_rows((_, _) => u64.max_value())
  expect Cells<64>.solid() == Cells<64>.of((_, _, _) => true)
}

test "bits past the end of a row aren't cells" {
  expect Cells<16>.of_rows((_, _) => ~u64(1)) == Cells<16>.of((x, _, _) => x == 0)
}

// The claims of `of` and `of_rows` say nothing of a function that changes something, as these do.
fn reads_from_streams<n>(seed: Int) -> Bool {
  var rng = random.new(seed), blocks = List<Bool>(), rows = List<u64>()
  by_cell = Cells<n>.of((_, _, _) => {
    blocks.push(rng.chance(0.5))
    blocks[blocks.size - 1]
  })

  by_row = Cells<n>.of_rows((_, _) => {
    rows.push((u64(rng.below(1 << 32)) << 32) | u64(rng.below(1 << 32)))
    rows[rows.size - 1]
  })

  blocks.size == n * n * n
    and rows.size == n * n
    and by_cell == Cells<n>.of((x, y, z) => blocks[(z * n + y) * n + x])
    and by_row == Cells<n>.of_rows((y, z) => rows[z * n + y])
}

test "each cell or row is asked for once, with x changing fastest and z slowest" {
  seed = each(0..3)
  expect reads_from_streams<1>(seed)
  expect reads_from_streams<5>(seed)
  expect reads_from_streams<16>(seed)
  expect reads_from_streams<33>(seed)
}
