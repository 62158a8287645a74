type Offset = Int where 0 <= it < 3

test "setting a cell changes that cell alone" (edits: List<(Offset, Offset, Offset, Bool)>) {
  var cells = Cells<3>.air(), solids = Set<(Int, Int, Int)>()
  for (x, y, z, is_solid) in edits {
    cells.set_solid(x, y, z, is_solid)
    if is_solid { solids.add((x, y, z)) } else { solids.swap_remove((x, y, z)) }
  }

  expect cells == Cells<3>.of((x, y, z) => solids.has((x, y, z)))
  expect cells == Cells<3>.of((x, y, z) => cells.is_solid(x, y, z))
}

test "a row's bits run along x" {
  cells = Cells<16>.of_rows((y, z) => if y == 2 and z == 9 { 1 << 5 } else { 0 })
  expect cells == Cells<16>.of((x, y, z) => (x, y, z) != (5, 2, 9))
}

test "the smallest and largest chunks use just their own bits" {
  expect Cells<1>.air() == Cells<1>.of_rows((_, _) => 1)
  expect Cells<64>.air() == Cells<64>.of_rows((_, _) => u64.max_value())
  expect Cells<64>.solid() == Cells<64>.of((_, _, _) => true)
}

test "bits past the end of a row aren't cells" {
  expect Cells<16>.of_rows((_, _) => ~u64(1)) == Cells<16>.of((x, _, _) => x == 0)
}
