// Keeps a visible list from one frame to the next. A camera stays in a chunk for many frames, and
// few edits change which of a chunk's faces connect, so most frames can reuse the last one's list.

import ./grid { Grid }
import ./links { Face, Links, all_faces, faces_of, has_pair, pairs_among }
import ./points { Point, opposite }
import ./sight { Scene, less_blocked_reaches_more, point_of }
import ./space { Chunk, Region }
import ./walk { Obstacles, walk }

// Past this many changed chunks, it's quicker to walk again than to keep track of them.
const most_changes = 64

data Viewpoint { camera: Chunk, view: Region }

pub type Outlook {
  pub readonly chunks: List<Chunk>,
  // What the list was made for, unless it's known to be stale.
  from: Viewpoint?,
  // The chunks of that view whose links may have changed since, with the links that they had.
  changed: Map<Chunk, Links>,
  // The grid as it was at the last update.
  last_grid: ProofOnly<Grid>,
}

// Unless the list is known to be stale, it was right for the last grid, and each change to the view
// since then has been noted.
pub spec fn Outlook.keeps_up_with(self, grid: Grid) -> Bool {
  opaque

  if @from is some(from) {
    from.scene(@last_grid).is_listed_in(@chunks) and every chunk: Chunk {
      if from.view.has(chunk) {
        @last_grid.get(chunk) == (@changed.get(chunk) else grid.get(chunk))
      }
    }
  }
}

spec fn Viewpoint.scene(self, grid: Grid) -> Scene {
  Scene { grid, camera: point_of(@camera), view: @view }
}

pub fn Outlook.new() -> Outlook {
  claim result.chunks.is_empty() and every grid: Grid { result.keeps_up_with(grid) }

  Outlook { chunks: [], from: none, changed: Map(), last_grid: proof_only(Grid.new()) }
}

// Sets a chunk's links in the grid, and notes that they may have changed.
pub inline fn Outlook.change(edit self, edit grid: Grid, chunk: Chunk, links: Links) {
  claim grid.get(chunk) == links
  claim every other: Chunk { other == chunk or grid.get(other) == (old grid).get(other) }
  claim if (old self).keeps_up_with(old grid) { @keeps_up_with(grid) }
  claim @chunks == old @chunks

  if @from is some(from) and from.view.has(chunk) {
    if @changed.size < most_changes {
      _ = @changed.get_or_insert_by(chunk, () => grid.get(chunk))
    } else {
      @from = none
    }
  }

  grid.set(chunk, links)
}

// Makes the list what a walk would give now.
pub fn Outlook.update(edit self, grid: Grid, camera: Chunk, view: Region) {
  proved require @keeps_up_with(grid)
  claim @keeps_up_with(grid)
  claim Scene { grid, camera: point_of(camera), view }.is_listed_in(@chunks)

  from = Viewpoint { camera, view }
  is_current = @from == from and @changed.all((chunk, before) => {
    ((before.bits ^ grid.get(chunk).bits) & usable_pairs(camera, chunk)) == 0
  })

  proof if is_current { unusable_pairs_hide_nothing(from, @last_grid, grid, @chunks) }
  if not is_current { walk(Obstacles { grid }, camera, view, edit @chunks) }
  @from = from
  @changed.clear()
  @last_grid = proof_only(grid)
}

// The pairs of a chunk's faces that sight could cross it by. It comes in by a face that looks
// toward the camera, and goes out by one that doesn't.
fn usable_pairs(camera: Chunk, chunk: Chunk) -> u16 {
  claim every a: Face {
    every b: Face {
      has_pair(result, a, b) == (looks_toward(camera, chunk, a) != looks_toward(camera, chunk, b))
    }
  }

  toward = faces_of(
    camera.x < chunk.x,
    camera.x > chunk.x,
    camera.y < chunk.y,
    camera.y > chunk.y,
    camera.z < chunk.z,
    camera.z > chunk.z,
  )
  pairs_among(all_faces) & ~pairs_among(toward) & ~pairs_among(all_faces ^ toward)
}

spec fn looks_toward(camera: Chunk, chunk: Chunk, face: Face) -> Bool {
  point_of(chunk).beyond(face).steps_from(point_of(camera))
    < point_of(chunk).steps_from(point_of(camera))
}

spec fn Viewpoint.sees_alike(self, a: Grid, b: Grid) -> Bool {
  every chunk: Chunk {
    if @view.has(chunk) {
      ((a.get(chunk).bits ^ b.get(chunk).bits) & usable_pairs(@camera, chunk)) == 0
    }
  }
}

proof fn unusable_pairs_hide_nothing(from: Viewpoint, before: Grid, after: Grid, chunks: [Chunk]) {
  require from.sees_alike(before, after), from.scene(before).is_listed_in(chunks)
  claim from.scene(after).is_listed_in(chunks)

  (was, now) = (from.scene(before), from.scene(after))
  prove every at: Point {
    every came: Face {
      every way: Face {
        if was.could_cross(at, came, way) {
          was.lets_through(at, came, way) == now.lets_through(at, came, way)
        }
      }
    }
  } by {
    unfold was.lets_through(at, came, way)
    unfold now.lets_through(at, came, way)
    if was.has(at) {
      chunk = Chunk { x: i32(at.x), y: i32(at.y), z: i32(at.z) }
      prove at.beyond(opposite(came)).beyond(came) == at and point_of(chunk) == at
      prove looks_toward(from.camera, chunk, opposite(came))
        and not looks_toward(from.camera, chunk, way)
      links_agree(
        before.get(chunk),
        after.get(chunk),
        usable_pairs(from.camera, chunk),
        opposite(came),
        way,
      )
    }
  }

  prove every at: Point { was.reaches(at) == now.reaches(at) } by {
    less_blocked_reaches_more(was, now, at)
    less_blocked_reaches_more(now, was, at)
  }
}

proof fn links_agree(one: Links, other: Links, pairs: u16, a: Face, b: Face) {
  require ((one.bits ^ other.bits) & pairs) == 0, has_pair(pairs, a, b)
  claim one.connects(a, b) == other.connects(a, b)
}
