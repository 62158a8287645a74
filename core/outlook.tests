import ./links { Face }

test "sight crosses a chunk from a face that's toward the camera to one that isn't" {
  camera = Chunk(5, 5, 5)
  expect usable_pairs(camera, camera) == 0
  expect usable_pairs(camera, Chunk(5, 9, 5)) == links.pairs_with(Face.low_y)
  expect usable_pairs(camera, Chunk(4, 5, 6)).count_ones() == 2 * 4
  expect usable_pairs(camera, Chunk(4, 7, 6)).count_ones() == 3 * 3
}
