// Stands a player on a hill above some caves, and draws a slice of what has to be rendered. The
// player then digs straight down, and looks again from the bottom.

import caveculler { Cells, Chunk, Culler, Region }
import ./terrain { Terrain, edge, surface_at }

fn main() {
  view = Region.between(Chunk(-14, -8, -3), Chunk(14, 1, 3))
  var world = Terrain(view, 40), culler = Culler.new()

  // The sky isn't loaded, since an unloaded chunk is open anyway.
  for chunk, cells in world.chunks { culler.load(chunk, cells) }

  Console.print("@ camera   drawn: # rock, O cave or surface   culled: . rock, ~ cave or surface")
  ground = surface_at(8, 8)
  show("On the surface", world, culler, Chunk.containing(8, ground + 1, 8, edge), view)

  for y in -90..ground { culler.mark_edited(world.dig(8, y, 8)) }
  edited = culler.outdated_chunks().size
  culler.refresh(chunk => world.chunks.get(chunk))
  show(
    "Down a shaft, with {edited} chunks refreshed",
    world,
    culler,
    Chunk.containing(8, -89, 8, edge),
    view,
  )
}

fn show(title: Str, world: Terrain, culler: Culler, camera: Chunk, view: Region) {
  visible = Set.of(culler.visible(camera, view))
  drawn = visible.count(chunk => world.chunks.has(chunk))
  Console.print("\n{title}: {drawn} of {world.chunks.size} chunks of ground are drawn")
  for y in reverse Int(view.low.y)..view.high.y + 1 {
    var line = ""
    for x in view.low.x..=view.high.x {
      chunk = Chunk(i32(x), i32(y), camera.z)
      line.add(if chunk == camera { " @" } else { " {symbol(world, chunk, visible.has(chunk))}" })
    }

    Console.print(line.trim_end())
  }
}

fn symbol(world: Terrain, chunk: Chunk, is_visible: Bool) -> Char {
  cells = world.chunks.get(chunk) else return ' '
  is_rock = cells == Cells<edge>.solid()
  match (is_visible, is_rock) {
    (true, true) => '#'
    (true, false) => 'O'
    (false, true) => '.'
    (false, false) => '~'
  }
}
