import random { Rng }
import ../trial/aims { PlainAim, any_aim }
import ../trial/inputs { any_chunk, any_view }
import ../trial/model { beyond, lists_in_order, plain_aimed, plain_visible }

fn walked(grid: Grid, camera: Chunk, view: Region) -> List<Chunk> {
  var chunks = List.filled(5, Chunk(7, 7, 7))  // This stands for the last frame's list.
  walk(Obstacles { grid }, camera, view, edit chunks)
  chunks
}

fn agrees_with_plain_walk(grid: Grid, camera: Chunk, view: Region) -> Bool {
  expected = plain_visible(camera, view, (chunk, a, b) => grid.get(chunk).connects(a, b))
  lists_in_order(walked(grid, camera, view), expected, camera)
}

// Fills the view, and a margin around it that mustn't matter.
fn random_grid(edit rng: Rng, view: Region, open_percent: Int) -> Grid {
  var grid = Grid.new()
  for x in view.low.x - 1..=view.high.x + 1 {
    for y in view.low.y - 1..=view.high.y + 1 {
      for z in view.low.z - 1..=view.high.z + 1 {
        var bits: u16 = 0
        for pair in 0..15 { bits |= u16(Int(rng.below(100) < open_percent)) << pair }
        grid.set(Chunk(i32(x), i32(y), i32(z)), Links { bits })
      }
    }
  }

  grid
}

// Tries cameras both inside and outside a view of at most the given size.
fn agrees_on_random_world(seed: Int, largest: Chunk, open_percents: [Int]) -> Bool {
  var rng = random.new(seed)
  view = any_view(edit rng, largest)
  grid = random_grid(edit rng, view, open_percents[rng.below(open_percents.size)])
  [0, 0, 2].all(margin => agrees_with_plain_walk(grid, any_chunk(edit rng, view, margin), view))
}

test "small views agree with a plain walk" (seed: Int) {
  expect agrees_on_random_world(seed, Chunk(8, 8, 8), [15, 35, 50, 80])
}

test "views that are several strips long agree with a plain walk" (seed: Int) {
  expect agrees_on_random_world(seed, Chunk(200, 3, 3), [60, 90, 98, 100])
}

test "views that are several panels deep agree with a plain walk" (seed: Int) {
  expect agrees_on_random_world(seed, Chunk(4, 3, 50), [60, 90, 98])
}

test "the camera can be on either side of a seam between strips" {
  camera = Chunk(each(-65, -64, -1, 0, 63, 64), 0, each(-1, 0))
  view = Region.between(Chunk(-128, 0, -1), Chunk(127, 1, 0))
  var rng = random.new(1)
  expect agrees_with_plain_walk(random_grid(edit rng, view, 97), camera, view)
}

test "a walk reaches the ends of the world" {
  ends = [i32.min_value(), i32.max_value()]
  camera = Chunk(each(ends), each(ends), each(ends))
  view = Region.around(camera, 2)
  expect agrees_with_plain_walk(Grid.new(), camera, view)
  expect walked(Grid.new(), camera, view).size == 27
}

test "views that are higher or deeper than a box of the listing agree with a plain walk" {
  set_time_limit(120s)
  (high, camera) = each(
    (Chunk(1, 8300, 0), Chunk(0, 8200, 0)),
    (Chunk(1, 0, 8300), Chunk(0, 0, 8200)),
    (Chunk(1, 0, 8300), Chunk(1, 0, 3)),
    (Chunk(0, 1, 8300), Chunk(-1, 0, 8191)),
  )

  var rng = random.new(3)
  view = Region.between(Chunk(0, 0, 0), high)
  var grid = Grid.new()
  for _ in 0..each(0, 2) { grid.set(any_chunk(edit rng, view), Links { bits: 0x5555 }) }

  expect walked(grid, camera, view).size > 8192
  expect agrees_with_plain_walk(grid, camera, view)
}

test "a camera that's very far from the view costs nothing more" {
  camera = Chunk(i32.min_value(), 0, 0)
  view = Region.around(Chunk(i32.max_value(), 0, 0), 1)
  expect lists_in_order(
    walked(Grid.new(), camera, view),
    Set.of(walked(Grid.new(), view.low, view)),
    camera,
  )
}

test "a view of a hundred thousand chunks agrees with a plain walk" {
  set_time_limit(120s)
  var rng = random.new(2)
  view = Region.around(Chunk(40, 0, -7), 32).with_heights(-12, 11)
  grid = random_grid(edit rng, view, 50)
  camera = Chunk(40, 1, -7)
  expect 10_000 < walked(grid, camera, view).size < 100_000
  expect agrees_with_plain_walk(grid, camera, view)
}

fn agrees_when_aimed(edit rng: Rng, grid: Grid, camera: Chunk, view: Region) -> Bool {
  aim = any_aim(edit rng, camera, 16)
  [all_faces, any_exits(edit rng)].all(exits => agrees_with_plain_aimed(grid, aim, view, exits))
}

fn any_exits(edit rng: Rng) -> Faces { rng.below(all_faces + 1) }

// field.tests checks the field itself, so this takes its word for which chunks are in it.
fn agrees_with_plain_aimed(grid: Grid, plain: PlainAim, view: Region, exits: Faces) -> Bool {
  field = Field(plain.aim(), view, 16)
  camera = field.camera
  var chunks = List<Chunk>()
  if field.in_reach is some(part) {
    walk(Obstacles { grid, field, exits }, camera, part, edit chunks)
  }

  expected = plain_aimed(
    camera,
    view,
    Set.of(Face.all.filter(face => has_face(exits, face))),
    chunk => ((field.panel(chunk)[place_in_panel(chunk.z)] >> place_in_strip(chunk.x)) & 1) == 1,
    (chunk, a, b) => grid.get(chunk).connects(a, b),
  )
  lists_in_order(chunks, expected, camera)
}

test "an aimed walk agrees with a plain one" (seed: Int) {
  set_time_limit(120s)
  var rng = random.new(seed)
  size = [Chunk(9, 9, 9), Chunk(150, 3, 3), Chunk(4, 3, 50), Chunk(12, 5, 36)][rng.below(4)]
  view = any_view(edit rng, largest: size, smallest: size)
  grid = random_grid(edit rng, view, [40, 70, 98, 100][rng.below(4)])
  for margin in [0, 0, 0, 3] {
    expect agrees_when_aimed(edit rng, grid, any_chunk(edit rng, view, margin), view)
  }
}

test "an aimed camera can be at a seam between strips, or at an end of the world" {
  (first, last) = (i32.min_value(), i32.max_value())
  camera = Chunk(each(first, -1, 0, last), each(first, last), each(first, -1, 0, last))
  var rng = random.new(1)
  for _ in 0..6 {
    expect agrees_when_aimed(edit rng, Grid.new(), camera, Region.around(camera, 3))
  }
}

// A few blocked chunks cast shadows through rows that are otherwise wholly lit.
test "a wide aim agrees with a plain walk through an almost empty sky" (seed: Int) {
  set_time_limit(120s)
  var rng = random.new(seed), grid = Grid.new()
  view = Region.between(Chunk(-6, -4, -20), Chunk(6, 4, 20))
  camera = any_chunk(edit rng, view, 1)
  for _ in 0..rng.below(6) {
    grid.set(any_chunk(edit rng, Region.around(camera, 2)), Links.sealed())
  }

  wide = PlainAim { ..any_aim(edit rng, camera, 16), degrees_across: 179.0, degrees_high: 179.0 }
  expect agrees_with_plain_aimed(grid, wide, view, all_faces)
  expect agrees_with_plain_aimed(grid, wide, view, any_exits(edit rng))
}

test "a neighbor is listed just if it's behind an exit, on either side of a seam" {
  (grid, camera) = (Grid.new(), each(Chunk(-1, 0, -1), Chunk(0, 0, 0), Chunk(5, 0, 5)))
  for exits in 0..=all_faces {
    var chunks = List<Chunk>()
    walk(Obstacles { grid, exits }, camera, Region.around(camera, 1), edit chunks)
    expect chunks[0] == camera
    for face in Face.all {
      (x, y, z) = beyond((Int(camera.x), Int(camera.y), Int(camera.z)), face)
      expect chunks.has(Chunk(i32(x), i32(y), i32(z))) == has_face(exits, face)
    }
  }
}
