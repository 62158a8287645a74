import ./links { Face }

test "sight crosses a chunk from a face that's toward the camera to one that isn't" {
  camera = Chunk(5, 5, 5)
  expect usable_pairs(camera, camera) == 0
  expect usable_pairs(camera, Chunk(5, 9, 5)) == links.pairs_with(Face.low_y)
  expect usable_pairs(camera, Chunk(4, 5, 6)).count_ones() == 2 * 4
  expect usable_pairs(camera, Chunk(4, 7, 6)).count_ones() == 3 * 3
}

// The claims would let each update walk again. To see whether one does, this empties the list.
fn walks_again_after(changes: [(Chunk, Links)]) -> Bool {
  (camera, view) = (Chunk(0, 0, 0), Region.between(Chunk(0, 0, 0), Chunk(100, 0, 0)))
  var grid = Grid.new(), outlook = Outlook.new()
  outlook.update(grid, camera, view)
  outlook.chunks.clear()
  for (chunk, current) in changes { outlook.change(edit grid, chunk, current) }
  outlook.update(grid, camera, view)
  not outlook.chunks.is_empty()
}

test "the list is kept unless a link that matters has changed" {
  (wall, outside) = (Chunk(1, 0, 0), Chunk(1, 1, 0))
  expect not walks_again_after([])
  expect not walks_again_after([(outside, Links.sealed())])
  expect not walks_again_after([(wall, Links { bits: links.pairs_with(Face.low_x) })])
  expect not walks_again_after([(wall, Links.sealed()), (wall, Links.open())])
  expect walks_again_after([(wall, Links.sealed())])
}

test "it isn't kept after more chunks have changed than are kept track of" {
  changes = List.filled_by(most_changes + 1, x => (Chunk(i32(x), 0, 0), Links.open()))
  expect not walks_again_after(changes[..most_changes])
  expect walks_again_after(changes)
}
