// Tries the rules of NOTES.md on worlds of blocks, through just what a game can call.

import caveculler { Cells, Chunk, Culler, Region }
import random { Rng }

const edge = 4

// A game's blocks, and the culler that it keeps informed. Chunks that it lacks are air.
type World { chunks: Map<Chunk, Cells<edge>>, culler: Culler, view: Region }

type Cell = [Int; 3]

fn chunk_of(cell: Cell) -> Chunk {
  Chunk(i32(cell[0].floor_div(edge)), i32(cell[1].floor_div(edge)), i32(cell[2].floor_div(edge)))
}

fn World.is_solid(self, cell: Cell) -> Bool {
  cells = @chunks.get(chunk_of(cell)) else return false
  cells.is_solid(cell[0].floor_mod(edge), cell[1].floor_mod(edge), cell[2].floor_mod(edge))
}

fn World.set_solid(edit self, cell: Cell, is_solid: Bool) {
  edit cells = @chunks.get(chunk_of(cell)) else return
  cells.set_solid(
    cell[0].floor_mod(edge),
    cell[1].floor_mod(edge),
    cell[2].floor_mod(edge),
    is_solid,
  )
  @culler.mark_edited(chunk_of(cell))
}

fn World.refresh(edit self) { @culler.refresh(chunk => @chunks.get(chunk)) }

fn World.visible(self, camera: Cell) -> Set<Chunk> {
  listed = @culler.visible(Chunk.containing(camera[0], camera[1], camera[2], edge), @view)
  distinct = Set.of(listed)
  expect distinct.size == listed.size
  distinct
}

// Seven chunks each way around the origin. A few aren't loaded, and the rest are speckled with air.
fn new_world(edit rng: Rng, air_percent: Int, unloaded_percent: Int) -> World {
  var world = World { chunks: Map(), culler: Culler.new(), view: Region.around(Chunk(0, 0, 0), 3) }
  for x in -3..=3 {
    for y in -3..=3 {
      for z in -3..=3 {
        if rng.below(100) < unloaded_percent { continue }
        chunk = Chunk(i32(x), i32(y), i32(z))
        world.chunks[chunk] = Cells<edge>.of((_, _, _) => rng.below(100) >= air_percent)
        world.culler.load(chunk, world.chunks[chunk])
      }
    }
  }

  world
}

// It may be a little outside the view.
fn random_cell(edit rng: Rng) -> Cell {
  [rng.between(-15, 18), rng.between(-15, 18), rng.between(-15, 18)]
}

// The cells that a straight line crosses, from a random point in the first of them. It's worked out
// exactly, in eighths of a cell. Where it meets an edge or a corner, it passes on a random side.
fn random_line(edit rng: Rng, from: Cell) -> List<Cell> {
  direction = [rng.between(-6, 6), rng.between(-6, 6), rng.between(-6, 6)]
  var axes = [0, 1, 2].filter(axis => direction[axis] != 0)
  var to_wall = [rng.between(0, 8), rng.between(0, 8), rng.between(0, 8)]
  var cell = from, line: List<Cell> = [from]
  for _ in 0..100 {
    rng.shuffle(edit axes)

    // Every speed divides 60, so these times are exact.
    axis = axes.min_by(each => to_wall[each] * 60 / direction[each].abs()) else break
    cell[axis] += direction[axis].sign()
    to_wall[axis] += 8
    line.push(cell)
  }

  line
}

// Sight reaches each cell of a line up to the first solid one, and that one too.
fn World.lists_all_along(self, line: [Cell], visible: Set<Chunk>) -> Bool {
  for cell in line {
    if @view.has(chunk_of(cell)) and not visible.has(chunk_of(cell)) { return false }
    if @is_solid(cell) { break }
  }

  true
}

test "a chunk that a line of sight reaches is listed, before and after a refresh" (seed: Int) {
  var rng = random.new(seed)
  var world = new_world(edit rng, rng.between(0, 30), rng.between(0, 10))
  camera = random_cell(edit rng)

  // Speckled rock would stop every line at once, so each has a tunnel dug along some of it.
  var lines = List<List<Cell>>()
  for _ in 0..6 {
    line = random_line(edit rng, camera)
    for cell in line.first_items(rng.between(10, 100)) { world.set_solid(cell, false) }
    lines.push(line)
    expect world.lists_all_along(line, world.visible(camera))
    if rng.chance(0.5) { world.refresh() }
  }

  world.refresh()
  for _ in 0..40 { lines.push(random_line(edit rng, camera)) }
  visible = world.visible(camera)
  expect lines.all(line => world.lists_all_along(line, visible))
}

test "removing a block never shrinks the visible set" (seed: Int) {
  var rng = random.new(seed)
  var world = new_world(edit rng, rng.between(15, 35), 2)
  camera = random_cell(edit rng)
  for _ in 0..100 {
    before = world.visible(camera)
    world.set_solid(random_cell(edit rng), false)
    while_outdated = world.visible(camera)
    world.refresh()
    after = world.visible(camera)
    expect after.has_all(before) and while_outdated.has_all(after)
  }
}

fn solid_world() -> World {
  var rng = random.new(0)
  new_world(edit rng, 0, 0)
}

test "a buried camera sees its own chunk and the six around it" {
  expect solid_world().visible([1, 1, 1]).size == 7
}

test "a cave is hidden from the sky until a shaft breaks through to it" {
  var world = solid_world()
  (sky, cave) = ([1, 40, 1], Chunk(0, -2, 0))
  for y in -7..11 { world.set_solid([1, y, 1], false) }
  world.refresh()
  expect world.visible(sky).size == 49 and world.visible(sky).all(chunk => chunk.y == 3)

  world.set_solid([1, 11, 1], false)
  for y in 12..16 { world.set_solid([1, y, 1], false) }
  world.refresh()
  expect world.visible(sky).has(cave) and world.visible(sky).size == 49 + 5
}

test "a tunnel isn't followed where it doubles back" {
  var world = solid_world()

  // It goes two chunks along x, two along z, and back along x.
  for along in 1..=9 {
    for cell in [[along, 1, 1], [9, 1, along], [along, 1, 9]] { world.set_solid(cell, false) }
  }

  world.refresh()
  visible = world.visible([1, 1, 1])
  expect visible.has(Chunk(2, 0, 2)) and not visible.has(Chunk(1, 0, 2))
}

test "an unloaded chunk is listed, and so is what's behind it" {
  var world = solid_world()
  expect not world.visible([1, 1, 1]).has(Chunk(2, 0, 0))
  world.culler.unload(Chunk(1, 0, 0))
  expect world.visible([1, 1, 1]).has_all(Set.of([Chunk(1, 0, 0), Chunk(2, 0, 0)]))
}
