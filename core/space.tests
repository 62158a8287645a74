expect Chunk.containing(15, 16, 0, 16) == Chunk(0, 1, 0)
expect Chunk.containing(-1, -16, -17, 16) == Chunk(-1, -1, -2)

test "a box can be given by any two opposite corners" {
  region = Region.between(Chunk(4, -2, 0), Chunk(1, 3, -5))
  expect region == Region { low: Chunk(1, -2, -5), high: Chunk(4, 3, 0) }
}

test "a view can have the world's heights in place of its own" {
  view = Region.around(Chunk(10, 90, -10), 2).with_heights(0, 23)
  expect view == Region { low: Chunk(8, 0, -12), high: Chunk(12, 23, -8) }
}

test "a view stops at the end of the world" {
  view = Region.around(Chunk(i32.max_value(), 0, i32.min_value()), 1)
  expect view.high.x == i32.max_value() and view.low.z == i32.min_value()
}
