// These are on both sides of the seams between strips and panels, and at the ends of the world.
const coordinates: [i32] = [-2_147_483_648, -65, -64, -1, 0, 15, 16, 63, 64, 2_147_483_647]

type Pick = Int where 0 <= it < 10
type Height = Int where 0 <= it < 2

fn chunk_at(x: Pick, y: Height, z: Pick) -> Chunk { Chunk(coordinates[x], i32(y), coordinates[z]) }

test "a grid behaves like a Map whose missing chunks are open" (
  steps: List<(Pick, Height, Pick, Links?)>,
) {
  var grid = Grid.new(), model = Map<Chunk, Links>()
  for (x, y, z, links) in steps {
    grid.set(chunk_at(x, y, z), links else Links.open())
    model[chunk_at(x, y, z)] = links else Links.open()
  }

  for x in 0..10 {
    for y in 0..2 {
      for z in 0..10 {
        expect grid.get(chunk_at(x, y, z)) == (model.get(chunk_at(x, y, z)) else Links.open())
      }
    }
  }

  for chunk, _ in model { grid.set(chunk, Links.open()) }
  expect grid.panels.is_empty()
}

test "a full panel has fifteen bits for each chunk" {
  var grid = Grid.new()
  for x in -64..0 {
    for z in 16..32 { grid.set(Chunk(i32(x), 0, i32(z)), Links.sealed()) }
  }

  expect grid.panels.size == 1
  strips = grid.panels.value_at(0).strips
  expect strips.sum(strip => strip.blocked.sum(word => word.count_ones())) == 64 * 16 * 15
}
