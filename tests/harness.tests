// A world of blocks for sight.tests, and the checks that it makes of one.

import caveculler { Cells, Chunk, Culler, Region }
import random { Rng }
import ../trial/aims { PlainAim }
import ../trial/inputs { noise }
import ../trial/model { lists_in_order }
import ./tracer { Cell, aim_that_grazes, any_direction, line_between, line_from, random_line }

// A game's blocks, and the culler that it keeps informed. Chunks that it lacks are air.
pub data World<edge> { chunks: Map<Chunk, Cells<edge>>, culler: Culler, view: Region }

pub fn chunk_of(cell: Cell, edge: Int) -> Chunk {
  Chunk(i32(cell[0].floor_div(edge)), i32(cell[1].floor_div(edge)), i32(cell[2].floor_div(edge)))
}

fn World.is_solid<edge>(self, cell: Cell) -> Bool {
  cells = @chunks.get(chunk_of(cell, edge)) else return false
  cells.is_solid(cell[0].floor_mod(edge), cell[1].floor_mod(edge), cell[2].floor_mod(edge))
}

pub fn World.set_solid<edge>(edit self, cell: Cell, is_solid: Bool) {
  edit cells = @chunks.get(chunk_of(cell, edge)) else return
  cells.set_solid(
    cell[0].floor_mod(edge),
    cell[1].floor_mod(edge),
    cell[2].floor_mod(edge),
    is_solid,
  )
  @culler.mark_edited(chunk_of(cell, edge))
}

pub fn World.refresh<edge>(edit self) { @culler.refresh(chunk => @chunks.get(chunk)) }

pub fn World.visible<edge>(self, camera: Cell) -> Set<Chunk> {
  listed = @culler.visible(Chunk.containing(camera[0], camera[1], camera[2], edge), @view)
  distinct = Set.of(listed)
  expect distinct.size == listed.size
  distinct
}

// Any aimed list has each chunk once, from near to far, and none that the other list lacks.
pub fn World.aimed<edge>(self, plain: PlainAim) -> Set<Chunk> {
  (listed, camera) = (@culler.aimed(plain.aim(), @view, edge), plain.aim().camera(edge))
  distinct = Set.of(listed)
  expect lists_in_order(listed, distinct, camera)
  expect Set.of(@culler.visible(camera, @view)).has_all(distinct)
  distinct
}

// With the cells of the camera's chunk, it also has no chunk that it lacks without them.
pub fn World.aimed_with_cells<edge>(self, plain: PlainAim) -> Set<Chunk> {
  camera = plain.aim().camera(edge)
  listed = @culler.aimed_with_cells(plain.aim(), @view, @chunks.get(camera) else Cells<edge>.air())
  distinct = Set.of(listed)
  expect lists_in_order(listed, distinct, camera) and @aimed(plain).has_all(distinct)
  distinct
}

// Fills a view. A few chunks aren't loaded, and the rest are speckled with air.
pub fn new_world<edge>(
  edit rng: Rng,
  view: Region,
  air_percent: Int,
  unloaded_percent: Int,
) -> World<edge> {
  var world = World<edge> { chunks: Map(), culler: Culler.new(), view }
  for x in view.low.x..=view.high.x {
    for y in view.low.y..=view.high.y {
      for z in view.low.z..=view.high.z {
        if rng.below(100) < unloaded_percent { continue }
        chunk = Chunk(i32(x), i32(y), i32(z))
        world.chunks[chunk] = if air_percent == 0 {
          Cells<edge>.solid()
        } else {
          noise<edge>(edit rng, air_percent)
        }

        world.culler.load(chunk, world.chunks[chunk])
      }
    }
  }

  world
}

// It may be a little outside the view.
pub fn World.random_cell<edge>(self, edit rng: Rng) -> Cell {
  (low, high) = (@view.low, @view.high)
  [
    rng.between(low.x * edge - 3, (high.x + 1) * edge + 2),
    rng.between(low.y * edge - 3, (high.y + 1) * edge + 2),
    rng.between(low.z * edge - 3, (high.z + 1) * edge + 2),
  ]
}

pub fn World.random_cells<edge>(self, edit rng: Rng, count: Size) -> List<Cell> {
  List.filled_by(count, _ => @random_cell(edit rng))
}

// Sight reaches each cell of a line up to the first solid one, and that one too.
fn World.lists_all_along<edge>(self, line: [Cell], visible: Set<Chunk>) -> Bool {
  for cell in line {
    chunk = chunk_of(cell, edge)
    if @view.has(chunk) and not visible.has(chunk) { return false }
    if @is_solid(cell) { break }
  }

  true
}

// Removes each block in turn. The list loses no chunk, either before the refresh or after it.
pub fn World.check_removing<edge>(
  edit self,
  cells: [Cell],
  list_of: fn(World<edge>) -> Set<Chunk>,
) {
  for cell in cells {
    before = list_of(self)
    @set_solid(cell, false)
    while_outdated = list_of(self)
    @refresh()
    after = list_of(self)
    expect after.has_all(before) and while_outdated.has_all(after)
  }
}

pub fn World.check_lines_of_sight<edge>(edit self, edit rng: Rng) {
  camera = @random_cell(edit rng)

  // Rock would stop every line at once, so each has a tunnel dug along some or all of it.
  var lines = List<List<Cell>>()
  for number in 0..6 {
    line = if number % 2 == 0 {
      random_line(edit rng, camera)
    } else {
      line_between(edit rng, camera, @random_cell(edit rng))
    }

    for cell in line.first_items(rng.between(10, 10 + 2 * line.size)) { @set_solid(cell, false) }
    lines.push(line)
    expect @lists_all_along(line, @visible(camera))
    if rng.chance(0.5) { @refresh() }
  }

  @refresh()
  for _ in 0..40 { lines.push(random_line(edit rng, camera)) }
  visible = @visible(camera)
  expect lines.all(line => @lists_all_along(line, visible))
}

pub fn World.check_aimed_lines<edge>(edit self, edit rng: Rng) {
  for _ in 0..6 {
    // Many an eye is on a wall of its cell, or in a corner of its chunk.
    var eye = @random_cell(edit rng)
    for edit part in eye {
      part = 8 * part + rng.below(8)
      if rng.chance(0.4) { part -= part.floor_mod(8 * edge) + rng.below(2) }
    }

    fastest = [1, 3, 40][rng.below(3)]
    direction = any_direction(edit rng, fastest)
    line = line_from(edit rng, eye, direction, rng.below(30 * edge))
    cells = line.map(step => step.0)
    for cell in cells[..cells.size - 1] { @set_solid(cell, false) }
    aim = aim_that_grazes(edit rng, eye, direction)
    expect @lists_all_along(cells, @aimed(aim))
    expect @lists_all_along(cells, @aimed_with_cells(aim))
    @refresh()
    expect @lists_all_along(cells, @aimed(aim))
    expect @lists_all_along(cells, @aimed_with_cells(aim))
    expect @lists_all_along(cells, @aimed(PlainAim { ..aim, reach: line[line.size - 1].1 }))
  }
}

// Digs no more than a line needs. That leaves out the cells that it only touches at the eye, unless
// they're in a chunk that it has to get through, between the camera's and the one where it starts.
fn World.dig_just_along<edge>(edit self, line: [(Cell, F64)]) {
  start = line.find_last_where(step => step.1 == 0.0) else panic("a line starts at the eye")
  ends = [chunk_of(line[0].0, edge), chunk_of(line[start].0, edge)]
  for at, (cell, _) in line[..line.size - 1] {
    if at >= start or not ends.has(chunk_of(cell, edge)) { @set_solid(cell, false) }
  }

  @refresh()
}

pub fn check_lines_from_walls<edge>(edit rng: Rng) {
  rock = new_world<edge>(edit rng, Region.around(Chunk(0, 0, 0), 2), 0, 0)
  for _ in 0..8 {
    // Along each axis, the eye is on its chunk's wall, on a cell's wall or anywhere.
    var eye = [0; 3], world = copy rock
    for edit part in eye {
      part = [0, 8 * rng.below(edge), rng.below(8 * edge)][rng.below(3)]
    }

    direction = any_direction(edit rng, 5)
    line = line_from(edit rng, eye, direction, 4 * edge + 3)
    world.dig_just_along(line)
    aim = aim_that_grazes(edit rng, eye, direction)
    listed = world.aimed_with_cells(aim)
    for (cell, _) in line {
      chunk = chunk_of(cell, edge)
      expect listed.has(chunk) or not world.view.has(chunk)
    }
  }
}
