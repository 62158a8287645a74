// What an aimed list has when it's given the cells of the camera's chunk.

import caveculler { Aim, Cells, Chunk, Culler, Links, Region }
import vectors { Vec3, vec3 }
import ../trial/model { Point, lists_in_order }

const origin = Chunk(0, 0, 0)
const view = Region.around(origin, 2)
const middle = vec3(8.5, 8.5, 8.5)

const east = vec3(1.0, 0.0, 0.0)
const west = vec3(-1.0, 0.0, 0.0)
const up = vec3(0.0, 1.0, 0.0)

fn aim_from(eye: Vec3<F64>, direction: Vec3<F64> = east) -> Aim {
  Aim(eye, direction, up, 120.0, 120.0)
}

fn dug<n>(take cells: Cells<n>, low: Point, high: Point) -> Cells<n> {
  for x in low.0..=high.0 {
    for y in low.1..=high.1 {
      for z in low.2..=high.2 { cells.set_solid(x, y, z, false) }
    }
  }

  cells
}

// A closed room, under two layers of sky.
const cellar = dug(Cells<16>.of((_, y, _) => y < 14), (7, 7, 7), (9, 9, 9))
const with_corridor = dug(cellar, (10, 8, 8), (15, 8, 8))

// The well misses the room, and joins the sky to the floor. So all of the chunk's faces connect, as
// those of an unloaded one do.
const beside_a_well = dug(cellar, (2, 0, 2), (2, 13, 2))

fn loaded_with<n>(cells: Cells<n>) -> Culler {
  var culler = Culler.new()
  culler.load(origin, cells)
  culler
}

fn listed_from<n>(eye: Vec3<F64>, cells: Cells<n>, direction: Vec3<F64> = east) -> List<Chunk> {
  loaded_with(cells).aimed_with_cells(aim_from(eye, direction), view, cells)
}

// The same, with the chunk, the eye and the view moved to another chunk, and the list moved back.
fn listed_in(camera: Chunk, eye: Vec3<F64>, cells: Cells<16>, direction: Vec3<F64>) -> List<Chunk> {
  var culler = Culler.new()
  culler.load(camera, cells)
  aim = aim_from(eye + vec3(F64(camera.x), F64(camera.y), F64(camera.z)) * 16.0, direction)
  listed = culler.aimed_with_cells(aim, Region.around(camera, 2), cells)
  listed.map(at => Chunk(at.x - camera.x, at.y - camera.y, at.z - camera.z))
}

// Whether a list has the camera's chunk, and then all 50 with an x of 1 or 2.
fn is_all_ahead(listed: [Chunk]) -> Bool {
  var expected = Set.of([origin])
  for at in 0..50 {
    expected.add(Chunk(i32(1 + at / 25), i32(at / 5 % 5 - 2), i32(at % 5 - 2)))
  }

  listed.size == 51 and listed[0] == origin and lists_in_order(listed, expected, origin)
}

// The same, with an x of -1 or -2.
fn is_all_west(listed: [Chunk]) -> Bool { is_all_ahead(listed.map(at => Chunk(-at.x, at.y, at.z))) }

test "a closed cellar lists just its own chunk, and asking changes nothing" {
  var culler = loaded_with(cellar)
  culler.look(origin, view)
  aim = aim_from(middle)
  var listed = culler.aimed(aim, view, 16)
  expect listed.size == 59
  expect culler.aimed_with_cells(aim, view, cellar) == [origin]
  culler.aimed_with_cells_into(aim, view, cellar, edit listed)
  expect listed == [origin]
  expect culler.seen().size == 125 and culler.aimed(aim, view, 16).size == 59
}

test "a corridor lets sight out by its own face, wherever in the world it is" {
  moved_back = listed_in(each(origin, Chunk(-3, -1, -2_000_000_000)), middle, with_corridor, east)
  expect is_all_ahead(moved_back) and moved_back == listed_from(middle, with_corridor)
}

test "a corridor shows nothing if it's behind the eye, or meets the room only along an edge" {
  expect listed_from(middle, dug(cellar, (0, 8, 8), (6, 8, 8))) == [origin]
  expect listed_from(middle, dug(cellar, (10, 10, 8), (15, 10, 8))) == [origin]
}

test "a shaft to the sky lets sight out by every face but the floor" {
  var expected = Set.of(loaded_with(cellar).aimed(aim_from(middle), view, 16))
  expected.swap_remove(Chunk(0, -1, 0))
  listed = listed_from(middle, dug(cellar, (8, 10, 8), (8, 13, 8)))
  expect listed.size == 58 and lists_in_order(listed, expected, origin)
}

test "an eye in the rock has no air" {
  eye = vec3(8.5, 8.5, 5.5)
  expect listed_from(eye, with_corridor) == [origin]
  expect loaded_with(with_corridor).aimed(aim_from(eye), view, 16).size == 59
}

test "an eye on a wall between cells touches both, and one that's a hair away doesn't" {
  expect is_all_ahead(listed_from(vec3(7.0, 7.0, 7.0), with_corridor))
  expect is_all_ahead(listed_from(vec3(8.5, (10.0).nextafter(0.0), 8.5), with_corridor))
  expect is_all_ahead(listed_from(vec3(8.5, 10.0, 8.5), with_corridor))
  expect listed_from(vec3(8.5, (10.0).nextafter(11.0), 8.5), with_corridor) == [origin]
  expect listed_from(vec3(8.5, 8.5, (7.0).nextafter(0.0)), with_corridor) == [origin]
}

test "an eye with its back to a wall sees the meadow, wherever in the world it is" {
  walled = Cells<16>.of((x, y, _) => y < 4 or (x == 10 and y <= 9))
  camera = each(origin, Chunk(-3, -1, -2_000_000_000))
  listed = listed_in(camera, vec3(10.0, 5.5, 8.5), walled, west)
  expect listed.size == 58 and listed == listed_from(vec3(9.999, 5.5, 8.5), walled, west)
  expect listed_in(camera, vec3(10.001, 5.5, 8.5), walled, west) == [origin]
}

test "so does an eye that touches a roof" {
  roofed = Cells<16>.of((x, y, z) => y < 4 or (y == 6 and 6 <= x <= 10 and 6 <= z <= 10))
  lists = [6.0, 5.999].map(y => {
    aim = Aim(vec3(8.5, y, 8.5), vec3(1.0, -0.1, 0.0), up, 100.0, 70.0)
    loaded_with(roofed).aimed_with_cells(aim, view, roofed)
  })

  expect lists[0].size == 40 and lists[0] == lists[1]
}

test "an eye on the wall of a solid chunk sees out by that wall" {
  (rock, eye) = (Cells<16>.solid(), vec3(each(0.0, -0.0), 8.5, 8.5))
  listed = listed_from(eye, rock, west)
  expect listed.size == 51 and listed == loaded_with(rock).aimed(aim_from(eye, west), view, 16)
  expect listed_from(vec3(each(0.001, 5e-324), 8.5, 8.5), rock, west) == [origin]
}

test "an eye on an edge of its chunk sees past a neighbor there, with the cells as without" {
  (rock, beyond) = (Cells<16>.solid(), Chunk(-1, -1, 0))
  aim = aim_from(vec3(0.0, 0.0, 8.5), vec3(-1.0, -1.0, 0.0))
  var culler = loaded_with(rock)
  for neighbor in [Chunk(-1, 0, 0), Chunk(0, -1, 0)] {
    expect culler.aimed_with_cells(aim, view, rock).has(beyond)
    culler.load(neighbor, rock)
  }

  // Now the way is only a gap between two blocks that touch along an edge.
  expect not culler.aimed(aim, view, 16).has(beyond)
  expect not culler.aimed_with_cells(aim, view, rock).has(beyond)
}

test "among neighbors that are all rock, an eye has to be clear of the edge to see past them" {
  (rock, beyond) = (Cells<16>.solid(), Chunk(-1, -1, 0))
  var culler = Culler.new()
  for at in 0..125 {
    culler.load(Chunk(i32(at / 25 - 2), i32(at / 5 % 5 - 2), i32(at % 5 - 2)), rock)
  }

  culler.load(beyond, Cells<16>.air())
  on_edge = aim_from(vec3(0.0, 0.0, 8.5), vec3(-1.0, -1.0, 0.0))
  expected = Set.of([origin, Chunk(-1, 0, 0), Chunk(0, -1, 0)])
  expect lists_in_order(culler.aimed(on_edge, view, 16), expected, origin)
  expect lists_in_order(culler.aimed_with_cells(on_edge, view, rock), expected, origin)

  clear = aim_from(each(vec3(-0.25, 0.0, 8.5), vec3(0.0, -0.25, 8.5)), vec3(-1.0, -1.0, 0.0))
  (given, not_given) = (culler.aimed_with_cells(clear, view, rock), culler.aimed(clear, view, 16))
  expect given.size == 7 and given.has(beyond)
  expect not_given.size == 10 and not_given.has(beyond)
}

const with_west_corridor = dug(cellar, (0, 8, 8), (6, 8, 8))

test "an eye on a room's wall, on its edge or in its corner has the room's air" {
  eye = each(vec3(10.0, 8.5, 8.5), vec3(10.0, 10.0, 8.5), vec3(10.0, 10.0, 10.0))
  expect is_all_west(listed_from(eye, with_west_corridor, west))
  expect listed_from(eye, cellar, west) == [origin]
}

test "an eye on the edge where two pockets meet has the air of both" {
  (cells, eye) = (dug(with_west_corridor, (10, 10, 8), (15, 10, 8)), vec3(10.0, 10.0, 8.5))
  expect is_all_west(listed_from(eye, cells, west)) and is_all_ahead(listed_from(eye, cells, east))
  expect listed_from(vec3(9.999, 9.999, 8.5), cells, east) == [origin]
}

test "the cells make no difference to a camera that's outside the view" {
  (culler, ahead) = (loaded_with(cellar), Region.between(Chunk(1, -2, -2), Chunk(2, 2, 2)))
  listed = culler.aimed_with_cells(aim_from(middle), ahead, cellar)
  expect listed.size == 50 and listed == culler.aimed(aim_from(middle), ahead, 16)
}

test "a corridor in the largest chunk has to go all the way to the face" {
  eye = vec3(32.5, 32.5, 32.5)
  expect listed_from(eye, dug(Cells<64>.solid(), (32, 32, 32), (62, 32, 32))) == [origin]
  expect is_all_ahead(listed_from(eye, dug(Cells<64>.solid(), (32, 32, 32), (63, 32, 32))))
}

test "so does one in a chunk whose links are found by stretching it" {
  (eye, (end, count)) = (vec3(7.5, 7.5, 7.5), each((13, 1), (14, 51)))
  cells = dug(Cells<15>.solid(), (7, 7, 7), (end, 7, 7))
  listed = listed_from(eye, cells)
  expect listed.size == count and listed[0] == origin
  expect loaded_with(cells).aimed(aim_from(eye), view, 15).size == 59
}

// The lists for the corridor within some reach, with its cells and without.
fn lists_within(reach: F64) -> (List<Chunk>, List<Chunk>) {
  (culler, aim) = (loaded_with(with_corridor), Aim(middle, east, up, 120.0, 120.0, reach))
  (culler.aimed_with_cells(aim, view, with_corridor), culler.aimed(aim, view, 16))
}

test "a reach and the cells each leave out chunks of their own" {
  expect lists_within(7.0).0 == [origin] and lists_within(7.0).1 == [origin]

  (given, not_given) = lists_within(7.5)
  expect given == [origin, Chunk(1, 0, 0)]
  expect lists_in_order(not_given, Set.of(given + [Chunk(0, 1, 0), Chunk(0, 0, 1)]), origin)

  expect lists_within(20.0).0.size == 10 and lists_within(20.0).1.size == 18
}

test "the camera's chunk hides nothing while it's outdated or unloaded, even with its cells" {
  (aim, cells) = (aim_from(middle), each(cellar, beside_a_well))
  var culler = Culler.new()
  all = culler.aimed(aim, view, 16)
  expect culler.aimed_with_cells(aim, view, cells) == all
  culler.load(origin, cells)
  expect culler.aimed_with_cells(aim, view, cells) == [origin]
  culler.mark_edited(origin)
  expect culler.aimed_with_cells(aim, view, cells) == all
  culler.refresh(_ => some(cells))
  expect culler.aimed_with_cells(aim, view, cells) == [origin]
  culler.unload(origin)
  expect culler.aimed_with_cells(aim, view, cells) == all
}

test "a cellar is closed even if all of its chunk's faces connect" {
  var together = Culler.new()
  together.load_all([origin], _ => beside_a_well)
  for culler in [loaded_with(beside_a_well), together] {
    expect culler.links(origin) == Links.open()
    expect culler.aimed_with_cells(aim_from(middle), view, beside_a_well) == [origin]
  }
}

test "a chunk that's loaded again and again hides just what its current cells do" {
  var culler = Culler.new()
  for (cells, count) in [(beside_a_well, 1), (Cells<16>.air(), 59), (cellar, 1)] {
    culler.load(origin, cells)
    expect culler.aimed_with_cells(aim_from(middle), view, cells).size == count
  }
}

test "a chunk hides nothing once a refresh has got no cells for it" {
  var culler = loaded_with(beside_a_well)
  culler.mark_edited(origin)
  culler.refresh(chunk => Map<Chunk, Cells<16>>().get(chunk))
  expect culler.outdated_chunks().is_empty()
  expect culler.aimed_with_cells(aim_from(middle), view, beside_a_well).size == 59
}

test "two players in one chunk can ask at once, and each sees from their own air" {
  culler = loaded_with(cellar)
  aims = [aim_from(middle), aim_from(vec3(8.5, 14.5, 8.5))]
  var lists = [List<Chunk>(), List<Chunk>()]
  lists.parallel_each((at, edit list) => {
    culler.aimed_with_cells_into(aims[at], view, cellar, edit list)
  })

  expect lists[0] == [origin] and lists[1].has(Chunk(2, 0, 0)) and not lists[1].has(Chunk(0, -1, 0))
}
