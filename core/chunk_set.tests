// These are on both sides of the seams between strips and panels, and at the ends of the world.
const coordinates: [i32] = [-2_147_483_648, -1, 0, 15, 16, 63, 64, 2_147_483_647]

type Pick = Int where 0 <= it < 8

fn chunk_at(x: Pick, z: Pick) -> Chunk { Chunk(coordinates[x], 0, coordinates[z]) }

test "it behaves like a Set, and frees a panel that has no chunks" (
  steps: List<(Pick, Pick, Bool)>,
) {
  var set = ChunkSet.new(), model = Set<Chunk>()
  for (x, z, is_added) in steps {
    chunk = chunk_at(x, z)
    if is_added {
      set.add(chunk)
      model.add(chunk)
    } else {
      set.remove(chunk)
      model.swap_remove(chunk)
    }
  }

  for x in 0..8 {
    for z in 0..8 { expect set.has(chunk_at(x, z)) == model.has(chunk_at(x, z)) }
  }

  for chunk in model { set.remove(chunk) }
  expect set.panels.is_empty()
}
