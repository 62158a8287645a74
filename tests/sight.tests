// Tries the rules of NOTES.md on worlds of blocks, through just what a game can call.

import caveculler { Cells, Chunk, Culler, Region }
import random
import ../trial/aims { any_aim }
import ./harness { World, check_lines_from_walls, chunk_of, new_world }

// Seven chunks each way around the origin.
const small_view = Region.around(Chunk(0, 0, 0), 3)

fn solid_world() -> World<4> {
  var rng = random.new(0)
  new_world<4>(edit rng, small_view, 0, 0)
}

test "a chunk that a line of sight reaches is listed, before and after a refresh" (seed: Int) {
  var rng = random.new(seed)
  var world = new_world<4>(edit rng, small_view, rng.between(0, 30), rng.between(0, 10))
  world.check_lines_of_sight(edit rng)
}

// In solid rock, a tunnel is the only way to its chunks, so a link that's lost always shows.
test "a line of sight is followed through chunks that are flooded in vectors" (seed: Int) {
  var rng = random.new(seed)
  var whole = new_world<16>(edit rng, small_view, 0, 0)
  whole.check_lines_of_sight(edit rng)
  var stretched = new_world<9>(edit rng, small_view, 0, 0)
  stretched.check_lines_of_sight(edit rng)
  var speckled = new_world<16>(edit rng, Region.around(Chunk(0, 0, 0), 1), rng.between(5, 30), 0)
  speckled.check_lines_of_sight(edit rng)
}

test "a line of sight is followed across strips and panels" (seed: Int) {
  set_time_limit(120s)
  var rng = random.new(seed)
  view = Region.between(Chunk(-70, -1, -18), Chunk(70, 0, 2))
  var world = new_world<5>(edit rng, view, 0, 0)
  world.check_lines_of_sight(edit rng)
}

test "removing a block never shrinks the visible set" (seed: Int) {
  var rng = random.new(seed)
  var world = new_world<4>(edit rng, small_view, rng.between(15, 35), 2)
  (camera, cells) = (world.random_cell(edit rng), world.random_cells(edit rng, 100))
  world.check_removing(cells, now => now.visible(camera))
}

test "nor does removing one from a chunk that's flooded in vectors" (seed: Int) {
  set_time_limit(120s)
  var rng = random.new(seed)
  var world = new_world<6>(edit rng, Region.around(Chunk(0, 0, 0), 2), rng.between(15, 35), 2)
  (camera, cells) = (world.random_cell(edit rng), world.random_cells(edit rng, 100))
  world.check_removing(cells, now => now.visible(camera))
}

test "a buried camera sees its own chunk and the six around it" {
  expect solid_world().visible([1, 1, 1]).size == 7
}

test "a cave is hidden from the sky until a shaft breaks through to it" {
  var world = solid_world()
  (sky, cave) = ([1, 40, 1], Chunk(0, -2, 0))
  for y in -7..11 { world.set_solid([1, y, 1], false) }
  world.refresh()
  expect world.visible(sky).size == 49 and world.visible(sky).all(chunk => chunk.y == 3)

  world.set_solid([1, 11, 1], false)
  for y in 12..16 { world.set_solid([1, y, 1], false) }
  world.refresh()
  expect world.visible(sky).has(cave) and world.visible(sky).size == 49 + 5
}

test "a tunnel isn't followed where it doubles back" {
  var world = solid_world()

  // It goes two chunks along x, two along z, and back along x.
  for along in 1..=9 {
    for cell in [[along, 1, 1], [9, 1, along], [along, 1, 9]] { world.set_solid(cell, false) }
  }

  world.refresh()
  visible = world.visible([1, 1, 1])
  expect visible.has(Chunk(2, 0, 2)) and not visible.has(Chunk(1, 0, 2))
}

test "two tunnels that end on the same wall count as joined, even if they miss each other" {
  (end, count) = each((15, 4), (14, 3))
  row = List.filled_by(4, x => Chunk(i32(x), 0, 0))
  var culler = Culler.new()
  culler.load(row[1], Cells<16>.of((_, y, z) => (y, z) != (2, 2)))
  culler.load(row[2], Cells<16>.of((x, y, z) => (y, z) != (9, 9) or x > end))
  expect culler.visible(row[0], Region.between(row[0], row[3])) == row[..count]
}

test "an unloaded chunk is listed, and so is what's behind it" {
  var world = solid_world()
  expect not world.visible([1, 1, 1]).has(Chunk(2, 0, 0))
  world.culler.unload(Chunk(1, 0, 0))
  expect world.visible([1, 1, 1]).has_all(Set.of([Chunk(1, 0, 0), Chunk(2, 0, 0)]))
}

test "an aimed list has each chunk that a straight line reaches within its field" (seed: Int) {
  set_time_limit(120s)
  var rng = random.new(seed)
  var rock = new_world<5>(edit rng, Region.around(Chunk(0, 0, 0), 6), 0, 0)
  rock.check_aimed_lines(edit rng)
  var speckled = new_world<4>(edit rng, small_view, rng.between(0, 30), rng.between(0, 100))
  speckled.check_aimed_lines(edit rng)
}

test "removing a block never shrinks an aimed list" (seed: Int) {
  var rng = random.new(seed)
  var world = new_world<4>(edit rng, small_view, rng.between(15, 35), 2)
  aim = any_aim(edit rng, chunk_of(world.random_cell(edit rng), 4), 4)
  cells = world.random_cells(edit rng, 30)
  world.check_removing(cells, now => now.aimed(aim))
}

test "a straight line gets out of a camera's chunk that's flooded in vectors" (seed: Int) {
  var rng = random.new(seed)
  var rock = new_world<16>(edit rng, Region.around(Chunk(0, 0, 0), 1), 0, 0)
  rock.check_aimed_lines(edit rng)
}

test "what an eye can see is listed, whichever blocks and walls it touches" (seed: Int) {
  set_time_limit(120s)
  var rng = random.new(seed)
  check_lines_from_walls<1>(edit rng)
  check_lines_from_walls<5>(edit rng)
  check_lines_from_walls<16>(edit rng)
}

test "removing a block near the eye never shrinks a list that's given the cells" (seed: Int) {
  var rng = random.new(seed)
  var world = new_world<4>(edit rng, Region.around(Chunk(0, 0, 0), 2), rng.between(15, 35), 2)
  aim = any_aim(edit rng, Chunk(0, 0, 0), 4)
  cells = List.filled_by(30, _ => [rng.between(-1, 4), rng.between(-1, 4), rng.between(-1, 4)])
  world.check_removing(cells, now => now.aimed_with_cells(aim))
}
