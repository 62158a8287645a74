// Tries the rules of NOTES.md on worlds of blocks, through just what a game can call.

import caveculler { Cells, Chunk, Culler, Region }
import random { Rng }
import ../trial/aims { PlainAim, any_aim }
import ../trial/model { lists_in_order }
import ./tracer { Cell, aim_that_grazes, any_direction, line_between, line_from, random_line }

// A game's blocks, and the culler that it keeps informed. Chunks that it lacks are air.
type World<edge> { chunks: Map<Chunk, Cells<edge>>, culler: Culler, view: Region }

fn chunk_of(cell: Cell, edge: Int) -> Chunk {
  Chunk(i32(cell[0].floor_div(edge)), i32(cell[1].floor_div(edge)), i32(cell[2].floor_div(edge)))
}

fn World.is_solid<edge>(self, cell: Cell) -> Bool {
  cells = @chunks.get(chunk_of(cell, edge)) else return false
  cells.is_solid(cell[0].floor_mod(edge), cell[1].floor_mod(edge), cell[2].floor_mod(edge))
}

fn World.set_solid<edge>(edit self, cell: Cell, is_solid: Bool) {
  edit cells = @chunks.get(chunk_of(cell, edge)) else return
  cells.set_solid(
    cell[0].floor_mod(edge),
    cell[1].floor_mod(edge),
    cell[2].floor_mod(edge),
    is_solid,
  )
  @culler.mark_edited(chunk_of(cell, edge))
}

fn World.refresh<edge>(edit self) { @culler.refresh(chunk => @chunks.get(chunk)) }

fn World.visible<edge>(self, camera: Cell) -> Set<Chunk> {
  listed = @culler.visible(Chunk.containing(camera[0], camera[1], camera[2], edge), @view)
  distinct = Set.of(listed)
  expect distinct.size == listed.size
  distinct
}

// Seven chunks each way around the origin.
const small_view = Region.around(Chunk(0, 0, 0), 3)

// Fills a view. A few chunks aren't loaded, and the rest are speckled with air.
fn new_world<edge>(
  edit rng: Rng,
  view: Region,
  air_percent: Int,
  unloaded_percent: Int,
) -> World<edge> {
  var world = World<edge> { chunks: Map(), culler: Culler.new(), view }
  for x in view.low.x..=view.high.x {
    for y in view.low.y..=view.high.y {
      for z in view.low.z..=view.high.z {
        if rng.below(100) < unloaded_percent { continue }
        chunk = Chunk(i32(x), i32(y), i32(z))
        world.chunks[chunk] = if air_percent == 0 {
          Cells<edge>.solid()
        } else {
          Cells<edge>.of((_, _, _) => rng.below(100) >= air_percent)
        }

        world.culler.load(chunk, world.chunks[chunk])
      }
    }
  }

  world
}

// It may be a little outside the view.
fn World.random_cell<edge>(self, edit rng: Rng) -> Cell {
  (low, high) = (@view.low, @view.high)
  [
    rng.between(low.x * edge - 3, (high.x + 1) * edge + 2),
    rng.between(low.y * edge - 3, (high.y + 1) * edge + 2),
    rng.between(low.z * edge - 3, (high.z + 1) * edge + 2),
  ]
}

// Sight reaches each cell of a line up to the first solid one, and that one too.
fn World.lists_all_along<edge>(self, line: [Cell], visible: Set<Chunk>) -> Bool {
  for cell in line {
    chunk = chunk_of(cell, edge)
    if @view.has(chunk) and not visible.has(chunk) { return false }
    if @is_solid(cell) { break }
  }

  true
}

fn World.check_lines_of_sight<edge>(edit self, edit rng: Rng) {
  camera = @random_cell(edit rng)

  // Rock would stop every line at once, so each has a tunnel dug along some or all of it.
  var lines = List<List<Cell>>()
  for number in 0..6 {
    line = if number % 2 == 0 {
      random_line(edit rng, camera)
    } else {
      line_between(edit rng, camera, @random_cell(edit rng))
    }

    for cell in line.first_items(rng.between(10, 10 + 2 * line.size)) { @set_solid(cell, false) }
    lines.push(line)
    expect @lists_all_along(line, @visible(camera))
    if rng.chance(0.5) { @refresh() }
  }

  @refresh()
  for _ in 0..40 { lines.push(random_line(edit rng, camera)) }
  visible = @visible(camera)
  expect lines.all(line => @lists_all_along(line, visible))
}

test "a chunk that a line of sight reaches is listed, before and after a refresh" (seed: Int) {
  var rng = random.new(seed)
  var world = new_world<4>(edit rng, small_view, rng.between(0, 30), rng.between(0, 10))
  world.check_lines_of_sight(edit rng)
}

// In solid rock, a tunnel is the only way to its chunks, so a link that's lost always shows.
test "a line of sight is followed through chunks that are flooded in vectors" (seed: Int) {
  var rng = random.new(seed)
  var whole = new_world<16>(edit rng, small_view, 0, 0)
  whole.check_lines_of_sight(edit rng)
  var stretched = new_world<9>(edit rng, small_view, 0, 0)
  stretched.check_lines_of_sight(edit rng)
  var speckled = new_world<16>(edit rng, Region.around(Chunk(0, 0, 0), 1), rng.between(5, 30), 0)
  speckled.check_lines_of_sight(edit rng)
}

test "a line of sight is followed across strips and panels" (seed: Int) {
  set_time_limit(120s)
  var rng = random.new(seed)
  view = Region.between(Chunk(-70, -1, -18), Chunk(70, 0, 2))
  var world = new_world<5>(edit rng, view, 0, 0)
  world.check_lines_of_sight(edit rng)
}

fn World.check_removing_blocks<edge>(edit self, edit rng: Rng) {
  camera = @random_cell(edit rng)
  for _ in 0..100 {
    before = @visible(camera)
    @set_solid(@random_cell(edit rng), false)
    while_outdated = @visible(camera)
    @refresh()
    after = @visible(camera)
    expect after.has_all(before) and while_outdated.has_all(after)
  }
}

test "removing a block never shrinks the visible set" (seed: Int) {
  var rng = random.new(seed)
  var world = new_world<4>(edit rng, small_view, rng.between(15, 35), 2)
  world.check_removing_blocks(edit rng)
}

test "nor does removing one from a chunk that's flooded in vectors" (seed: Int) {
  set_time_limit(120s)
  var rng = random.new(seed)
  var world = new_world<6>(edit rng, Region.around(Chunk(0, 0, 0), 2), rng.between(15, 35), 2)
  world.check_removing_blocks(edit rng)
}

fn solid_world() -> World<4> {
  var rng = random.new(0)
  new_world<4>(edit rng, small_view, 0, 0)
}

test "a buried camera sees its own chunk and the six around it" {
  expect solid_world().visible([1, 1, 1]).size == 7
}

test "a cave is hidden from the sky until a shaft breaks through to it" {
  var world = solid_world()
  (sky, cave) = ([1, 40, 1], Chunk(0, -2, 0))
  for y in -7..11 { world.set_solid([1, y, 1], false) }
  world.refresh()
  expect world.visible(sky).size == 49 and world.visible(sky).all(chunk => chunk.y == 3)

  world.set_solid([1, 11, 1], false)
  for y in 12..16 { world.set_solid([1, y, 1], false) }
  world.refresh()
  expect world.visible(sky).has(cave) and world.visible(sky).size == 49 + 5
}

test "a tunnel isn't followed where it doubles back" {
  var world = solid_world()

  // It goes two chunks along x, two along z, and back along x.
  for along in 1..=9 {
    for cell in [[along, 1, 1], [9, 1, along], [along, 1, 9]] { world.set_solid(cell, false) }
  }

  world.refresh()
  visible = world.visible([1, 1, 1])
  expect visible.has(Chunk(2, 0, 2)) and not visible.has(Chunk(1, 0, 2))
}

test "two tunnels that end on the same wall count as joined, even if they miss each other" {
  (end, count) = each((15, 4), (14, 3))
  row = List.filled_by(4, x => Chunk(i32(x), 0, 0))
  var culler = Culler.new()
  culler.load(row[1], Cells<16>.of((_, y, z) => (y, z) != (2, 2)))
  culler.load(row[2], Cells<16>.of((x, y, z) => (y, z) != (9, 9) or x > end))
  expect culler.visible(row[0], Region.between(row[0], row[3])) == row[..count]
}

test "an unloaded chunk is listed, and so is what's behind it" {
  var world = solid_world()
  expect not world.visible([1, 1, 1]).has(Chunk(2, 0, 0))
  world.culler.unload(Chunk(1, 0, 0))
  expect world.visible([1, 1, 1]).has_all(Set.of([Chunk(1, 0, 0), Chunk(2, 0, 0)]))
}

// Any aimed list has each chunk once, from near to far, and none that the other list lacks.
fn World.aimed<edge>(self, plain: PlainAim) -> Set<Chunk> {
  (listed, camera) = (@culler.aimed(plain.aim(), @view, edge), plain.aim().camera(edge))
  distinct = Set.of(listed)
  expect lists_in_order(listed, distinct, camera)
  expect Set.of(@culler.visible(camera, @view)).has_all(distinct)
  distinct
}

// With the cells of the camera's chunk, it also has no chunk that it lacks without them.
fn World.aimed_with_cells<edge>(self, plain: PlainAim) -> Set<Chunk> {
  camera = plain.aim().camera(edge)
  listed = @culler.aimed_with_cells(plain.aim(), @view, @chunks.get(camera) else Cells<edge>.air())
  distinct = Set.of(listed)
  expect lists_in_order(listed, distinct, camera) and @aimed(plain).has_all(distinct)
  distinct
}

fn World.check_aimed_lines<edge>(edit self, edit rng: Rng) {
  for _ in 0..6 {
    // Many an eye is on a wall of its cell, or in a corner of its chunk.
    var eye = @random_cell(edit rng)
    for edit part in eye {
      part = 8 * part + rng.below(8)
      if rng.chance(0.4) { part -= part.floor_mod(8 * edge) + rng.below(2) }
    }

    fastest = [1, 3, 40][rng.below(3)]
    direction = any_direction(edit rng, fastest)
    line = line_from(edit rng, eye, direction, rng.below(30 * edge))
    cells = line.map(step => step.0)
    for cell in cells[..cells.size - 1] { @set_solid(cell, false) }
    aim = aim_that_grazes(edit rng, eye, direction)
    expect @lists_all_along(cells, @aimed(aim))
    expect @lists_all_along(cells, @aimed_with_cells(aim))
    @refresh()
    expect @lists_all_along(cells, @aimed(aim))
    expect @lists_all_along(cells, @aimed_with_cells(aim))
    expect @lists_all_along(cells, @aimed(PlainAim { ..aim, reach: line[line.size - 1].1 }))
  }
}

test "an aimed list has each chunk that a straight line reaches within its field" (seed: Int) {
  set_time_limit(120s)
  var rng = random.new(seed)
  var rock = new_world<5>(edit rng, Region.around(Chunk(0, 0, 0), 6), 0, 0)
  rock.check_aimed_lines(edit rng)
  var speckled = new_world<4>(edit rng, small_view, rng.between(0, 30), rng.between(0, 100))
  speckled.check_aimed_lines(edit rng)
}

test "removing a block never shrinks an aimed list" (seed: Int) {
  var rng = random.new(seed)
  var world = new_world<4>(edit rng, small_view, rng.between(15, 35), 2)
  aim = any_aim(edit rng, chunk_of(world.random_cell(edit rng), 4), 4)
  for _ in 0..30 {
    before = world.aimed(aim)
    world.set_solid(world.random_cell(edit rng), false)
    while_outdated = world.aimed(aim)
    world.refresh()
    after = world.aimed(aim)
    expect after.has_all(before) and while_outdated.has_all(after)
  }
}

test "a straight line gets out of a camera's chunk that's flooded in vectors" (seed: Int) {
  var rng = random.new(seed)
  var rock = new_world<16>(edit rng, Region.around(Chunk(0, 0, 0), 1), 0, 0)
  rock.check_aimed_lines(edit rng)
}

// Digs no more than a line needs. That leaves out the cells that it only touches at the eye, unless
// they're in a chunk that it has to get through, between the camera's and the one where it starts.
fn World.dig_just_along<edge>(edit self, line: [(Cell, F64)]) {
  start = line.find_last_where(step => step.1 == 0.0) else panic("a line starts at the eye")
  ends = [chunk_of(line[0].0, edge), chunk_of(line[start].0, edge)]
  for at, (cell, _) in line[..line.size - 1] {
    if at >= start or not ends.has(chunk_of(cell, edge)) { @set_solid(cell, false) }
  }

  @refresh()
}

fn check_lines_from_walls<edge>(edit rng: Rng) {
  rock = new_world<edge>(edit rng, Region.around(Chunk(0, 0, 0), 2), 0, 0)
  for _ in 0..8 {
    // Along each axis, the eye is on its chunk's wall, on a cell's wall or anywhere.
    var eye = [0; 3], world = copy rock
    for edit part in eye {
      part = [0, 8 * rng.below(edge), rng.below(8 * edge)][rng.below(3)]
    }

    direction = any_direction(edit rng, 5)
    line = line_from(edit rng, eye, direction, 4 * edge + 3)
    world.dig_just_along(line)
    aim = aim_that_grazes(edit rng, eye, direction)
    listed = world.aimed_with_cells(aim)
    for (cell, _) in line {
      chunk = chunk_of(cell, edge)
      expect listed.has(chunk) or not world.view.has(chunk)
    }
  }
}

test "what an eye can see is listed, whichever blocks and walls it touches" (seed: Int) {
  set_time_limit(120s)
  var rng = random.new(seed)
  check_lines_from_walls<1>(edit rng)
  check_lines_from_walls<5>(edit rng)
  check_lines_from_walls<16>(edit rng)
}

test "removing a block near the eye never shrinks a list that's given the cells" (seed: Int) {
  var rng = random.new(seed)
  var world = new_world<4>(edit rng, Region.around(Chunk(0, 0, 0), 2), rng.between(15, 35), 2)
  aim = any_aim(edit rng, Chunk(0, 0, 0), 4)
  for _ in 0..30 {
    before = world.aimed_with_cells(aim)
    world.set_solid([rng.between(-1, 4), rng.between(-1, 4), rng.between(-1, 4)], false)
    while_outdated = world.aimed_with_cells(aim)
    world.refresh()
    after = world.aimed_with_cells(aim)
    expect after.has_all(before) and while_outdated.has_all(after)
  }
}
