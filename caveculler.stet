// Tells a block game which chunks can't be seen through solid ground.
//
// Give a Culler each chunk's cells as it loads, and tell it which chunks are edited. It doesn't
// keep the cells, but only a small record of each chunk, which is mainly which of its faces connect
// through air. Each frame, ask it which chunks may be visible, in every direction or within an aim.

pub module

must only panic explicitly
must terminate

import ./core/aim as aims { eye_in_chunk }
import ./core/cells { cube_of }
import ./core/chunk_set { ChunkSet }
import ./core/field { Field }
import ./core/flood { Survey, exits_of, survey_of }
import ./core/grid { Grid }
import ./core/links { Faces, all_faces }
import ./core/outlook { Outlook }
import ./core/pockets { Cube, sky_touches_every_face }
import ./core/points { Point }
import ./core/sight { Scene, point_of, rest_of_view_is_not_listed }
import ./core/space
import ./core/walk { Obstacles, walk }

pub type Aim = aims.Aim
pub type AimMistake = aims.AimMistake
pub type Cells<n> = cells.Cells<n>
pub type Chunk = space.Chunk
pub type Face = links.Face
pub type Links = links.Links
pub type Region = space.Region

// What's known of one world. Each chunk's record is spread over the first three fields.
pub type Culler {
  // Its links. A chunk that's unloaded or outdated is open here, so the walk doesn't have to ask
  // which it is.
  grid: Grid,
  // Whether it has been marked since it was last loaded or unloaded.
  outdated: Set<Chunk>,
  // Whether it has been porous at any time since it was last unloaded. A porous chunk has solid
  // blocks, yet is open in the grid, so only this says that it may hide things from an eye inside.
  once_porous: ChunkSet,
  // The list that `look` keeps.
  outlook: Outlook,
}
  claim every chunk in @outdated { @grid.get(chunk) == Links.open() }
  claim @outlook.keeps_up_with(@grid)

// The record of a chunk that's unloaded, which is also what a flood finds of one that's all air.
const blank = Survey { links: Links.open(), is_porous: false }

// A world in which nothing is loaded, so nothing is hidden.
pub fn Culler.new() -> Culler {
  claim every chunk: Chunk { result.hides_nothing(chunk) }

  Culler { grid: Grid.new(), outdated: Set(), once_porous: ChunkSet(), outlook: Outlook.new() }
}

// Records a chunk's cells as they are now, whether it's new or outdated.
pub fn Culler.load<n>(edit self, chunk: Chunk, chunk_cells: Cells<n>) {
  require 1 <= n <= cells.max_edge
  claim @has_record_of(chunk, cube_of(chunk_cells)) and not @outdated.has(chunk)
  claim differ_only_at(old self, self, chunk)

  @record(chunk, survey_of(chunk_cells))
}

// Loads many chunks, such as those that have just come into view. It makes and floods their cells
// on all the cores that are idle, so `cells_of` may only read.
pub fn Culler.load_all<n>(edit self, chunks: [Chunk], cells_of: pure fn(Chunk) -> Cells<n>) {
  require 1 <= n <= cells.max_edge
  claim every chunk in chunks {
    @has_record_of(chunk, cube_of(cells_of(chunk))) and not @outdated.has(chunk)
  }

  claim every chunk: Chunk { chunks.has(chunk) or agree_at(old self, self, chunk) }

  var found = List.filled(chunks.size, blank)
  found.parallel_each((at, edit each) => { each = survey_of(cells_of(chunks[at])) })
  prove every k in 0..chunks.size { found[k].is_of(cube_of(cells_of(chunks[k]))) }
  @record_all(chunks, found)
}

// If a chunk is there twice, the later survey is kept.
fn Culler.record_all(edit self, chunks: [Chunk], found: [Survey]) {
  require found.size == chunks.size
  claim every chunk in chunks {
    not @outdated.has(chunk)
      and any k in 0..chunks.size { chunks[k] == chunk and @has_recorded(chunk, found[k]) }
  }

  claim every chunk: Chunk { chunks.has(chunk) or agree_at(old self, self, chunk) }

  for at, chunk in chunks { @record(chunk, found[at]) }
}

// Forgets a chunk, which is then open.
pub fn Culler.unload(edit self, chunk: Chunk) {
  claim @hides_nothing(chunk) and not @outdated.has(chunk)
  claim differ_only_at(old self, self, chunk)

  @once_porous.remove(chunk)
  @record(chunk, blank)
}

// Stores what a flood found of a chunk, which is then up to date.
fn Culler.record(edit self, chunk: Chunk, current: Survey) {
  claim @has_recorded(chunk, current) and not @outdated.has(chunk)
  claim differ_only_at(old self, self, chunk)

  @outlook.change(edit @grid, chunk, current.links)
  @outdated.swap_remove(chunk)

  // A chunk that's no longer porous isn't removed, since every load would pay to look it up. That
  // changes no list: either its links aren't open, or it's all air and lets sight out by every
  // face.
  if current.is_porous { @once_porous.add(chunk) }
}

// Notes that a chunk's cells have changed. It's open until it's refreshed or loaded again. Its
// neighbors needn't be marked, even for a block on its side.
pub fn Culler.mark_edited(edit self, chunk: Chunk) {
  claim @hides_nothing(chunk) and @outdated.has(chunk)
  claim differ_only_at(old self, self, chunk)

  if @outdated.add(chunk) { @outlook.change(edit @grid, chunk, Links.open()) }
}

// Asks once for the cells of each outdated chunk, and of no other. If there are none, the chunk is
// unloaded. If `cells_of` fails, that chunk and those not yet asked for stay outdated.
pub fn Culler.refresh<n, E>(edit self, cells_of: fn(Chunk) -> Cells<n>? fails E) fails E {
  require 1 <= n <= cells.max_edge
  claim if succeeds { @outdated.is_empty() }
  claim every chunk: Chunk {
    (old @outdated).has(chunk) or agree_at(old self, self, chunk)
  }

  claim every chunk in old @outdated {
    @outdated.has(chunk) or (cells_of(chunk) returns given and @is_refreshed_with(chunk, given))
  }

  due = @outdated_chunks()
  for at, chunk in due {
    invariant every k in 0..at { not @outdated.has(due[k]) }
    invariant every each: Chunk { (old @outdated).has(each) or agree_at(old self, self, each) }
    invariant every each in old @outdated {
      @outdated.has(each) or (cells_of(each) returns given and @is_refreshed_with(each, given))
    }

    @reload(chunk, cells_of(chunk))
  }
}

fn Culler.reload<n>(edit self, chunk: Chunk, given: Cells<n>?) {
  require 1 <= n <= cells.max_edge
  claim @is_refreshed_with(chunk, given) and not @outdated.has(chunk)
  claim differ_only_at(old self, self, chunk)

  if given is some(current) { @load(chunk, current) } else { @unload(chunk) }
}

// The chunks that are waiting for a refresh. To spread that over several frames, load a few in
// each.
pub fn Culler.outdated_chunks(self) -> List<Chunk> { @outdated.keys() }

// Which faces of a chunk are taken to connect.
pub fn Culler.links(self, chunk: Chunk) -> Links { @grid.get(chunk) }

// The chunks of the view that may be visible from anywhere in the camera's chunk, loaded or not.
// They're in order of |dx| + |dy| + |dz| from that chunk, so each comes before any that it could
// hide. The camera may be outside the view, and nothing outside the view hides anything.
pub fn Culler.visible(self, camera: Chunk, view: Region) -> List<Chunk> {
  claim @scene(camera, view).is_listed_in(result)

  var chunks = List<Chunk>()
  @visible_into(camera, view, edit chunks)
  chunks
}

// Like `visible`, but replaces what's in a list, so that each frame can reuse the last one's
// memory.
pub fn Culler.visible_into(self, camera: Chunk, view: Region, edit chunks: List<Chunk>) {
  claim @scene(camera, view).is_listed_in(chunks)

  walk(Obstacles { grid: @grid }, camera, view, edit chunks)
}

// Makes `seen()` the list that `visible` would return, which is the quickest way to get one each
// frame. It only walks again for another camera or view, if a link that matters has changed, or
// after dozens of chunks were loaded, unloaded or marked. Only one list is kept, so use
// `visible_into` for a second camera.
pub fn Culler.look(edit self, camera: Chunk, view: Region) {
  claim @scene(camera, view).is_listed_in(@seen())
  claim every chunk: Chunk { agree_at(old self, self, chunk) }

  @outlook.update(@grid, camera, view)
}

// The chunks that were visible at the last `look`, which is an empty list before the first.
pub fn Culler.seen(self) -> [Chunk] { @outlook.chunks }

// The chunks of the view that may be visible to a camera that's pointed one way, in the same order
// of steps as `visible` gives. Sight keeps to the aim's field, and to ways that are nearer to
// straight lines. `edge` is how many cells a chunk has along an edge. If the aim has a reach, time
// and memory go by the part of the view that's within it.
pub fn Culler.aimed(self, aim: Aim, view: Region, edge: Int) -> List<Chunk> {
  require 1 <= edge <= cells.max_edge, aim.is_in_world(edge)
  claim @aimed_scene(aim.camera(edge), view, Field(aim, view, edge), all_faces).is_listed_in(result)

  var chunks = List<Chunk>()
  @aimed_into(aim, view, edge, edit chunks)
  chunks
}

// Like `aimed`, but replaces what's in a list, so that each frame can reuse the last one's memory.
pub fn Culler.aimed_into(self, aim: Aim, view: Region, edge: Int, edit chunks: List<Chunk>) {
  require 1 <= edge <= cells.max_edge, aim.is_in_world(edge)
  claim @aimed_scene(aim.camera(edge), view, Field(aim, view, edge), all_faces).is_listed_in(chunks)

  @walk_aimed(aim, view, edge, all_faces, edit chunks)
}

// Like `aimed`, but given the cells of the camera's chunk, whose edge is that of every chunk. Sight
// then leaves that chunk only by the faces that the eye is exactly on, or that its air touches. An
// eye on a wall between cells has the air of both. The cells aren't kept. They make no difference
// if that chunk is outside the view, or while it's unloaded or outdated, since then it hides
// nothing.
pub fn Culler.aimed_with_cells<n>(
  self,
  aim: Aim,
  view: Region,
  camera_cells: Cells<n>,
) -> List<Chunk> {
  require 1 <= n <= cells.max_edge, aim.is_in_world(n)
  claim @aimed_scene(aim.camera(n), view, Field(aim, view, n), @exits(aim, camera_cells))
    .is_listed_in(result)

  var chunks = List<Chunk>()
  @aimed_with_cells_into(aim, view, camera_cells, edit chunks)
  chunks
}

// The same, but replaces what's in a list.
pub fn Culler.aimed_with_cells_into<n>(
  self,
  aim: Aim,
  view: Region,
  camera_cells: Cells<n>,
  edit chunks: List<Chunk>,
) {
  require 1 <= n <= cells.max_edge, aim.is_in_world(n)
  claim @aimed_scene(aim.camera(n), view, Field(aim, view, n), @exits(aim, camera_cells))
    .is_listed_in(chunks)

  @walk_aimed(aim, view, n, @exits(aim, camera_cells), edit chunks)
}

// The faces by which sight leaves the camera's chunk, given its cells.
internal fn Culler.exits<n>(self, aim: Aim, camera_cells: Cells<n>) -> Faces {
  require 1 <= n <= cells.max_edge, aim.is_in_world(n)
  spec camera = aim.camera(n)
  spec cube = cube_of(camera_cells)
  spec eye = eye_in_chunk(aim, n)
  claim if @may_hide(camera) { cube.lets_out(eye, result) } else { result == all_faces }
  claim if @has_record_of(camera, cube) { cube.lets_out(eye, result) }
  claim if @hides_nothing(camera) or @outdated.has(camera) { result == all_faces }

  proof if cube.is_all_air() {
    sky_touches_every_face(cube, Point { x: eye.x.cell, y: eye.y.cell, z: eye.z.cell })
  }

  if @may_hide(aim.camera(n)) { exits_of(camera_cells, eye_in_chunk(aim, n)) } else { all_faces }
}

// Whether a chunk may hide things from an eye that's inside it, so that its cells have to be
// flooded. That's true of each chunk that's up to date and has a solid block, and never of one
// that's unloaded or outdated. For one that's all air, either answer gives the same exits.
fn Culler.may_hide(self, chunk: Chunk) -> Bool {
  @links(chunk) != Links.open() or (@once_porous.has(chunk) and not @outdated.has(chunk))
}

fn Culler.walk_aimed(
  self,
  aim: Aim,
  view: Region,
  edge: Int,
  exits: Faces,
  edit chunks: List<Chunk>,
) {
  require 1 <= edge <= cells.max_edge, aim.is_in_world(edge)
  claim @aimed_scene(aim.camera(edge), view, Field(aim, view, edge), exits).is_listed_in(chunks)

  field = Field(aim, view, edge)
  if field.in_reach is some(part) {
    walk(Obstacles { grid: @grid, field, exits }, field.camera, part, edit chunks)
    proof rest_of_view_is_not_listed(
      @aimed_scene(field.camera, view, field, exits),
      field,
      part,
      chunks,
    )
  } else {
    chunks.clear()
  }
}

// What a camera has to look at. core/sight.stet says which of its chunks belong in the list.
internal spec fn Culler.scene(self, camera: Chunk, view: Region) -> Scene {
  @aimed_scene(camera, view, none, all_faces)
}

// The same, within the field of an aim if there is one, and out by some faces of the camera's
// chunk.
internal spec fn Culler.aimed_scene(
  self,
  camera: Chunk,
  view: Region,
  field: Field?,
  exits: Faces,
) -> Scene {
  Scene { grid: @grid, camera: point_of(camera), view, field, exits }
}

// A chunk's record, as one value. It may still say that a chunk is porous which only was before.
spec fn Culler.survey(self, chunk: Chunk) -> Survey {
  opaque

  Survey { links: @links(chunk), is_porous: @once_porous.has(chunk) and not @outdated.has(chunk) }
}

// Whether a chunk is open, and hides nothing even from an eye that's inside it. That's so while
// it's unloaded or outdated, and can be so of one that's loaded and all air.
spec fn Culler.hides_nothing(self, chunk: Chunk) -> Bool { @survey(chunk) == blank }

// Whether a chunk's record has the links of some cells, and says that it may hide things unless
// they're all air.
spec fn Culler.has_record_of(self, chunk: Chunk, cube: Cube) -> Bool { @survey(chunk).is_of(cube) }

// Whether a chunk's record has all that a flood found. It may be porous where the survey isn't,
// since `record` leaves a chunk in `once_porous`.
spec fn Culler.has_recorded(self, chunk: Chunk, survey: Survey) -> Bool {
  @survey(chunk).links == survey.links and (@survey(chunk).is_porous or not survey.is_porous)
}

// Whether a chunk's record is that of the cells that a refresh was given, or blank if it got none.
spec fn Culler.is_refreshed_with<n>(self, chunk: Chunk, given: Cells<n>?) -> Bool {
  if given is some(current) {
    @has_record_of(chunk, cube_of(current))
  } else {
    @hides_nothing(chunk)
  }
}

spec fn agree_at(before: Culler, after: Culler, chunk: Chunk) -> Bool {
  after.survey(chunk) == before.survey(chunk)
    and after.outdated.has(chunk) == before.outdated.has(chunk)
}

spec fn differ_only_at(before: Culler, after: Culler, chunk: Chunk) -> Bool {
  every other: Chunk { other == chunk or agree_at(before, after, other) }
}
