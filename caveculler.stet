// Tells a block game which chunks can't be seen through solid ground.
//
// Give a Culler each chunk's cells as it loads, and tell it which chunks are edited. It keeps only
// which faces of each chunk connect through air. Each frame, ask it which chunks may be visible.

pub module

import parallel
import ./core/cells
import ./core/flood { links_of }
import ./core/grid { Grid }
import ./core/links
import ./core/outlook { Outlook }
import ./core/space
import ./core/walk { walk }
import ./core/pockets
import ./core/points

pub type Steps = pockets.Steps

pub type Point = points.Point

pub type Cube = pockets.Cube

pub type Cells<n> = cells.Cells<n>
pub type Chunk = space.Chunk
pub type Face = links.Face
pub type Links = links.Links
pub type Region = space.Region

// What's known of one world. A chunk that's unloaded or outdated is open in the grid, so the walk
// doesn't have to ask which it is.
pub type Culler { grid: Grid, outdated: Set<Chunk>, outlook: Outlook }
  claim every chunk in @outdated { @grid.get(chunk) == Links.open() }

// A world in which nothing is loaded, so nothing is hidden.
pub fn Culler.new() -> Culler {
  claim every chunk: Chunk { result.links(chunk) == Links.open() }

  Culler { grid: Grid.new(), outdated: Set(), outlook: Outlook.new() }
}

// Records a chunk's cells as they are now, whether it's new or outdated.
pub fn Culler.load<n>(edit self, chunk: Chunk, chunk_cells: Cells<n>) {
  require 1 <= n <= cells.max_edge
  claim @links(chunk) == links_of(chunk_cells) and not @outdated.has(chunk)
  claim differ_only_at(old self, self, chunk)

  @record(chunk, links_of(chunk_cells))
}

// Loads many chunks, such as those that have just come into view. It makes and floods their cells
// on all the cores that are idle, so `cells_of` may only read.
pub fn Culler.load_all<n>(edit self, chunks: [Chunk], cells_of: pure fn(Chunk) -> Cells<n>) {
  require 1 <= n <= cells.max_edge
  claim every chunk: Chunk {
    chunks.has(chunk) or @links(chunk) == (old self).links(chunk)
  }

  found = parallel.map(chunks, chunk => links_of(cells_of(chunk)).bits)
  for at, chunk in chunks { @record(chunk, Links { bits: found[at] }) }
}

// Forgets a chunk, which is then open.
pub fn Culler.unload(edit self, chunk: Chunk) {
  claim @links(chunk) == Links.open() and not @outdated.has(chunk)
  claim differ_only_at(old self, self, chunk)

  @record(chunk, Links.open())
}

// Stores a chunk's links as current.
fn Culler.record(edit self, chunk: Chunk, current: Links) {
  claim @links(chunk) == current and not @outdated.has(chunk)
  claim differ_only_at(old self, self, chunk)

  @outlook.note_change(@grid, chunk)
  @grid.set(chunk, current)
  @outdated.swap_remove(chunk)
}

// Notes that a chunk's cells have changed. It's open until it's refreshed or loaded again. Its
// neighbors needn't be marked, even for a block on its side.
pub fn Culler.mark_edited(edit self, chunk: Chunk) {
  claim @links(chunk) == Links.open() and @outdated.has(chunk)
  claim differ_only_at(old self, self, chunk)

  if @outdated.add(chunk) {
    @outlook.note_change(@grid, chunk)
    @grid.set(chunk, Links.open())
  }
}

// Asks once for the cells of each outdated chunk, and of no other. If there are none, the chunk is
// unloaded. If `cells_of` fails, that chunk and those not yet asked for stay outdated.
pub fn Culler.refresh<n, E>(edit self, cells_of: fn(Chunk) -> Cells<n>? fails E) fails E {
  require 1 <= n <= cells.max_edge
  claim if succeeds { @outdated.is_empty() }
  claim every chunk: Chunk {
    (old @outdated).has(chunk) or @links(chunk) == (old self).links(chunk)
  }

  due = @outdated_chunks()
  for at, chunk in due {
    invariant every each in @outdated { due[at..].has(each) }

    if cells_of(chunk) is some(current) { @load(chunk, current) } else { @unload(chunk) }
  }
}

// The chunks that are waiting for a refresh. To spread that over several frames, load a few in
// each.
pub fn Culler.outdated_chunks(self) -> List<Chunk> { @outdated.keys() }

// Which faces of a chunk are taken to connect.
pub fn Culler.links(self, chunk: Chunk) -> Links { @grid.get(chunk) }

// The chunks of the view that may be visible from anywhere in the camera's chunk, loaded or not.
// They're in order of |dx| + |dy| + |dz| from that chunk, so each comes before any that it could
// hide. The camera may be outside the view, and nothing outside the view hides anything.
pub fn Culler.visible(self, camera: Chunk, view: Region) -> List<Chunk> {
  var chunks = List<Chunk>()
  @visible_into(camera, view, edit chunks)
  chunks
}

// Like `visible`, but replaces what's in a list, so that each frame can reuse the last one's
// memory.
pub fn Culler.visible_into(self, camera: Chunk, view: Region, edit chunks: List<Chunk>) {
  walk(@grid, camera, view, edit chunks)
}

// Makes `seen()` the list that `visible` would return, which is the quickest way to get one each
// frame. It only walks again for another camera or view, or if a link that matters has changed.
// Only one list is kept, so use `visible_into` for a second camera.
pub fn Culler.look(edit self, camera: Chunk, view: Region) {
  claim every chunk: Chunk { @links(chunk) == (old self).links(chunk) }

  @outlook.update(@grid, camera, view)
}

// The chunks that were visible at the last `look`, which is an empty list before the first.
pub fn Culler.seen(self) -> [Chunk] { @outlook.chunks }

spec fn differ_only_at(before: Culler, after: Culler, chunk: Chunk) -> Bool {
  every other: Chunk {
    other == chunk
      or (after.links(other) == before.links(other)
        and after.outdated.has(other) == before.outdated.has(other))
  }
}
