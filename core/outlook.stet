// Keeps a visible list from one frame to the next. A camera stays in a chunk for many frames, and
// few edits change which of a chunk's faces connect, so most frames can reuse the last one's list.

import ./grid { Grid }
import ./links { Links, pairs_among }
import ./space { Chunk, Region }
import ./walk { walk }

// Past this many changed chunks, it's quicker to walk again than to keep track of them.
const most_changes = 64

data Viewpoint { camera: Chunk, view: Region }

pub type Outlook {
  pub readonly chunks: List<Chunk>,
  // What the list was made for, unless it's known to be stale.
  from: Viewpoint?,
  // The chunks of that view whose links may have changed since, with the links that they had.
  changed: Map<Chunk, Links>,
}

pub fn Outlook.new() -> Outlook { Outlook { chunks: [], from: none, changed: Map() } }

// This has to be called before each change to the grid.
pub fn Outlook.note_change(edit self, grid: Grid, chunk: Chunk) {
  from = @from else return
  if not from.view.has(chunk) { return }

  if @changed.size < most_changes {
    _ = @changed.get_or_insert_by(chunk, () => grid.get(chunk))
  } else {
    @from = none
  }
}

// Makes the list what a walk would give now.
pub fn Outlook.update(edit self, grid: Grid, camera: Chunk, view: Region) {
  from = Viewpoint { camera, view }
  is_current = @from == from and @changed.all((chunk, before) => {
    ((before.bits ^ grid.get(chunk).bits) & usable_pairs(camera, chunk)) == 0
  })

  if not is_current { walk(grid, camera, view, edit @chunks) }
  @from = from
  @changed.clear()
}

// The pairs of a chunk's faces that sight could cross it by. It comes in by a face that looks
// toward the camera, and goes out by one that doesn't.
fn usable_pairs(camera: Chunk, chunk: Chunk) -> u16 {
  toward =
    facing(camera.x, chunk.x) | (facing(camera.y, chunk.y) << 2) | (facing(camera.z, chunk.z) << 4)
  pairs_among(0b111111) & ~pairs_among(toward) & ~pairs_among(0b111111 ^ toward)
}

// Bit 0 says that the low face along an axis looks toward the camera, and bit 1 the high one.
fn facing(camera: i32, at: i32) -> Int { Int(camera < at) | (Int(camera > at) << 1) }
