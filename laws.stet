// The rules of NOTES.md, in a game's terms. This file is only here for its proofs, and the
// package's users can't import it.
//
// A law is about any list that `is_listed_in` accepts. `look`, and each form of `visible` and
// `aimed`, claim that of the list that they make. A law that takes a `Field?` is about both kinds
// of list, and one that takes `exits` holds with the camera's cells or without.

import ./caveculler { Aim, Cells, Chunk, Culler, Face, Links, Region }
import ./core/aim as aims { eye_in_chunk }
import ./core/cells { cube_of }
import ./core/eye { Eye }
import ./core/field { Field }
import ./core/lines { Spot, World, line_of_sight_is_reached }
import ./core/links { Faces, all_faces, has_face }
import ./core/pockets { Cube, more_air_joins_more, more_air_touches_more }
import ./core/points { Point, opposite }
import ./core/rays { Ray }
import ./core/sight { Scene, less_blocked_reaches_more, point_of }

// A chunk that a line of sight reaches is never left out, as long as each record is open or is that
// of its chunk's cells. Loading a chunk, and marking it whenever its cells change, keep it so.
pub proof fn line_of_sight_is_listed(
  culler: Culler,
  world: World,
  camera: Chunk,
  view: Region,
  listed: [Chunk],
  eye: Eye,
  start: Point,
  ways: [Face],
  seen: Chunk,
) {
  from = Spot { chunk: point_of(camera), cell: start }

  require culler.scene(camera, view).is_listed_in(listed)
  require every chunk: Chunk { world.allows(chunk, culler.links(chunk)) }
  require world.is_line_of_sight(eye, from, ways),
    world.end_of(from, ways).chunk == point_of(seen),
    view.has(seen)

  claim listed.has(seen)

  unused = Ray { scale: 1, eye: start, direction: start }
  line_of_sight_is_reached(world, culler.scene(camera, view), unused, eye, from, ways)
}

// Nor is it left out of an aimed list, if the line is straight and goes through no chunk of the
// view that's outside the field. An open chunk is like air to it, so that hides nothing here
// either. If the camera's cells are given, they have to be the world's. The line may start in any
// cell that the eye touches, or straight through a wall of the chunk that the eye is on.
pub proof fn straight_line_is_in_aimed_list(
  culler: Culler,
  world: World,
  camera: Chunk,
  view: Region,
  field: Field,
  exits: Faces,
  listed: [Chunk],
  ray: Ray,
  eye: Eye,
  start: Point,
  ways: [Face],
  seen: Chunk,
) {
  (scene, from) =
    (culler.aimed_scene(camera, view, field, exits), Spot { chunk: point_of(camera), cell: start })

  require scene.is_listed_in(listed)
  require exits == all_faces
    or (world.chunks.get(from.chunk) is some(cube)
      and cube.edge == world.edge
      and cube.lets_out(eye, exits))
  require every chunk: Chunk { world.allows(chunk, culler.links(chunk)) }
  require world.is_line_of_sight(eye, from, ways),
    world.end_of(from, ways).chunk == point_of(seen),
    view.has(seen)
  require every taken in 0..=ways.size {
    at = world.end_of(from, ways[..taken]).chunk
    ray.touches(point_of(camera), at) and not scene.is_outside_field(at)
  }

  claim listed.has(seen)

  line_of_sight_is_reached(world, scene, ray, eye, from, ways)
}

// An aimed list has no chunk that the list for every direction lacks, and none that's outside the
// field but the camera's own.
pub proof fn aiming_only_leaves_out(
  culler: Culler,
  camera: Chunk,
  view: Region,
  field: Field,
  exits: Faces,
  aimed: [Chunk],
  all_around: [Chunk],
) {
  (narrow, wide) = (culler.aimed_scene(camera, view, field, exits), culler.scene(camera, view))

  require narrow.is_listed_in(aimed), wide.is_listed_in(all_around)

  claim every chunk in aimed {
    all_around.has(chunk) and (chunk == camera or field.has(chunk))
  }

  prove every chunk in aimed {
    all_around.has(chunk) and (chunk == camera or field.has(chunk))
  } by {
    less_blocked_reaches_more(narrow, wide, point_of(chunk))
  }
}

// Open chunks, such as those that are unloaded or outdated, hide nothing that's behind them.
pub proof fn open_chunks_hide_nothing(
  culler: Culler,
  camera: Chunk,
  view: Region,
  listed: [Chunk],
  behind: Chunk,
) {
  require culler.scene(camera, view).is_listed_in(listed)
  require view.has(behind),
    every chunk: Chunk {
      if chunk != behind and point_of(chunk).is_between(point_of(camera), point_of(behind)) {
        culler.links(chunk) == Links.open()
      }
    }

  claim listed.has(behind)

  (scene, end) = (culler.scene(camera, view), point_of(behind))
  if behind != camera {
    way = scene.last_way_to(end)
    from = end.beyond(opposite(way))

    scene.sees_through_open(from, way)
  }
}

// Whether one record has each link that another has.
pub spec fn links_as_much(more: Links, less: Links) -> Bool {
  every a: Face {
    every b: Face {
      if a != b and less.connects(a, b) { more.connects(a, b) }
    }
  }
}

// Whether a scene differs from another only in having more links or more exits, if at all.
pub spec fn is_as_open_as(more: Scene, less: Scene) -> Bool {
  more.camera == less.camera
    and more.view == less.view
    and identical(more.field, less.field)
    and (every chunk: Chunk { links_as_much(more.grid.get(chunk), less.grid.get(chunk)) })
    and every face: Face { has_face(more.exits, face) or not has_face(less.exits, face) }
}

// Adding links or exits never shrinks the list. So nor does unloading a chunk, or marking it.
pub proof fn more_links_list_more(was: Scene, old_list: [Chunk], now: Scene, new_list: [Chunk]) {
  require was.is_listed_in(old_list), now.is_listed_in(new_list), is_as_open_as(now, was)
  claim every chunk in old_list { new_list.has(chunk) }

  prove every chunk in old_list { new_list.has(chunk) } by {
    less_blocked_reaches_more(was, now, point_of(chunk))
  }
}

// Removing blocks from a chunk, of any edge, takes no link from its record.
pub proof fn fewer_blocks_link_more(before: Cube, old_links: Links, after: Cube, links: Links) {
  require after.has_all_air_of(before), before.has_links(old_links), after.has_links(links)
  claim links_as_much(links, old_links)

  prove every a: Face {
    every b: Face {
      if a != b and old_links.connects(a, b) { links.connects(a, b) }
    }
  } by {
    more_air_joins_more(before, after, a, b)
  }
}

// Nor does it take an exit from an eye that's in that chunk.
pub proof fn fewer_blocks_let_out_more(
  before: Cube,
  old_exits: Faces,
  after: Cube,
  exits: Faces,
  eye: Eye,
) {
  require after.has_all_air_of(before), before.lets_out(eye, old_exits), after.lets_out(eye, exits)
  claim every face: Face { has_face(exits, face) or not has_face(old_exits, face) }

  more_air_touches_more(before, after)
}

// The three lists that a game can ask for.
pub type Request = visible(Chunk) | aimed(Aim) | aimed_with_cells(Aim)

// Together, those three laws say that removing a block never shrinks a list. This shows it for the
// calls that a game makes, and returns the lists from before, while the chunk is outdated, and
// after. If the request gives the camera's cells, the block has to be in the camera's own chunk.
pub fn remove_a_block(
  edit culler: Culler,
  edit cells: Cells<16>,
  chunk: Chunk,
  cell: (Int, Int, Int),
  request: Request,
  view: Region,
) -> (List<Chunk>, List<Chunk>, List<Chunk>) {
  require 0 <= cell.0 < 16, 0 <= cell.1 < 16, 0 <= cell.2 < 16, request.is_in_world()
  require request is not :aimed_with_cells(_) or chunk == request.camera()
  claim every listed in result.0 { result.1.has(listed) and result.2.has(listed) }
  claim if view.has(request.camera()) { result.0.has(request.camera()) }

  culler.load(chunk, cells)
  before = request.ask(culler, view, cells)
  spec (first, first_links) = (request.scene(culler, view, cells), culler.links(chunk))

  dig(edit cells, cell)
  culler.mark_edited(chunk)
  while_outdated = request.ask(culler, view, cells)
  proof more_links_list_more(first, before, request.scene(culler, view, cells), while_outdated)

  culler.load(chunk, cells)
  after = request.ask(culler, view, cells)
  proof {
    (undug, dug, last) = (cube_of(old cells), cube_of(cells), request.scene(culler, view, cells))
    fewer_blocks_link_more(undug, first_links, dug, culler.links(chunk))
    if request is :aimed_with_cells(aim) {
      fewer_blocks_let_out_more(undug, first.exits, dug, last.exits, eye_in_chunk(aim, 16))
    }

    more_links_list_more(first, before, last, after)
  }

  (before, while_outdated, after)
}

fn dig(edit cells: Cells<16>, cell: (Int, Int, Int)) {
  require 0 <= cell.0 < 16, 0 <= cell.1 < 16, 0 <= cell.2 < 16
  claim cube_of(cells).has_all_air_of(cube_of(old cells))

  cells.set_solid(cell.0, cell.1, cell.2, false)
}

fn Request.ask(self, culler: Culler, view: Region, cells: Cells<16>) -> List<Chunk> {
  require @is_in_world()
  claim @scene(culler, view, cells).is_listed_in(result)

  match self {
    :visible(camera) => culler.visible(camera, view)
    :aimed(aim) => culler.aimed(aim, view, 16)
    :aimed_with_cells(aim) => culler.aimed_with_cells(aim, view, cells)
  }
}

spec fn Request.scene(self, culler: Culler, view: Region, cells: Cells<16>) -> Scene {
  require @is_in_world()

  match self {
    :visible(camera) => culler.scene(camera, view)
    :aimed(aim) => culler.aimed_scene(@camera(), view, Field(aim, view, 16), all_faces)
    :aimed_with_cells(aim) =>
      culler.aimed_scene(@camera(), view, Field(aim, view, 16), culler.exits(aim, cells))
  }
}

fn Request.camera(self) -> Chunk {
  require @is_in_world()

  match self {
    :visible(camera) => camera
    :aimed(aim) | :aimed_with_cells(aim) => aim.camera(16)
  }
}

fn Request.is_in_world(self) -> Bool {
  match self {
    :visible(_) => true
    :aimed(aim) | :aimed_with_cells(aim) => aim.is_in_world(16)
  }
}

// Giving the cells never adds a chunk, whatever they are. They make no difference to a camera
// that's outside the view.
pub proof fn cells_only_leave_out(
  culler: Culler,
  camera: Chunk,
  view: Region,
  field: Field,
  exits: Faces,
  given: [Chunk],
  not_given: [Chunk],
) {
  (narrow, wide) = (
    culler.aimed_scene(camera, view, field, exits),
    culler.aimed_scene(camera, view, field, all_faces),
  )

  require narrow.is_listed_in(given), wide.is_listed_in(not_given)

  claim every chunk in given { not_given.has(chunk) }
  claim view.has(camera) or every chunk in not_given { given.has(chunk) }

  more_links_list_more(narrow, given, wide, not_given)
  if not view.has(camera) {
    prove every chunk in not_given { given.has(chunk) } by {
      less_blocked_reaches_more(wide, narrow, point_of(chunk))
    }
  }
}

// If the camera's chunk is in the view, it's listed, and a neighbor in the field is listed just if
// it's behind an exit.
pub proof fn neighbor_needs_an_exit(
  culler: Culler,
  camera: Chunk,
  view: Region,
  field: Field,
  exits: Faces,
  listed: [Chunk],
  face: Face,
  neighbor: Chunk,
) {
  scene = culler.aimed_scene(camera, view, field, exits)

  require scene.is_listed_in(listed), view.has(camera)
  require point_of(neighbor) == point_of(camera).beyond(face)

  claim listed.has(camera)
  claim listed.has(neighbor)
    == (has_face(exits, face) and view.has(neighbor) and field.has(neighbor))

  listed_if_shown(scene, listed, neighbor)
  prove every came: Face {
    scene.enters(point_of(neighbor), came) == (came == face and has_face(exits, face))
  } by {
    scene.entering_is_outward(point_of(neighbor), came)
  }
}

// No chunk is listed twice, none is outside the view, and they come from near to far.
pub proof fn list_is_in_order(
  culler: Culler,
  camera: Chunk,
  view: Region,
  field: Field?,
  exits: Faces,
  listed: [Chunk],
  i: Int,
  j: Int,
) {
  require culler.aimed_scene(camera, view, field, exits).is_listed_in(listed)
  require 0 <= i < j < listed.size

  claim listed[i] != listed[j] and view.has(listed[i]) and view.has(listed[j])
  claim point_of(listed[i]).steps_from(point_of(camera))
    <= point_of(listed[j]).steps_from(point_of(camera))
}

// A chunk is left out if each of its neighbors that's nearer to the camera is sealed, or is left
// out itself.
pub proof fn walled_off_chunk_is_left_out(
  culler: Culler,
  camera: Chunk,
  view: Region,
  field: Field?,
  exits: Faces,
  listed: [Chunk],
  hidden: Chunk,
) {
  (from, end) = (point_of(camera), point_of(hidden))

  require culler.aimed_scene(camera, view, field, exits).is_listed_in(listed)
  require view.has(camera),
    end.steps_from(from) > 1,
    every nearer: Chunk {
      if point_of(nearer).steps_from(end) == 1
          and point_of(nearer).steps_from(from) < end.steps_from(from) {
        culler.links(nearer) == Links.sealed() or not listed.has(nearer)
      }
    }

  claim not listed.has(hidden)

  scene = culler.aimed_scene(camera, view, field, exits)
  if view.has(hidden) {
    prove every way: Face { not scene.enters(end, way) } by {
      at = end.beyond(opposite(way))
      scene.entering_is_outward(end, way)
      prove scene.has(at) and at.steps_from(end) == 1 and at != from
      nearer = Chunk { x: i32(at.x), y: i32(at.y), z: i32(at.z) }
      scene.leaves_if_let_through(at, way)
      listed_if_shown(scene, listed, nearer)
    }
  }
}

proof fn listed_if_shown(scene: Scene, chunks: [Chunk], chunk: Chunk) {
  require scene.is_listed_in(chunks)
  claim chunks.has(chunk) == scene.shows(point_of(chunk))
}
