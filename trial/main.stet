// Compares the package with the plain versions in model.stet, as a real build: with real vectors,
// and on several cores. It prints how many comparisons agreed, and fails at the first that doesn't.

import caveculler { Cells, Chunk, Culler, Face, Region }
import random
import vectors { vec3 }
import ./aims { PlainAim, PlainField, any_aim }
import ./inputs { any_chunk, any_view, noise, with_passages }
import ./model { Point, lists_in_order, plain_aimed, plain_exits, plain_links, plain_visible }

data Disagreement { what: Text, seed: Int }

Disagreement is Shown {
  fn text(self) -> Text { "{@what} differs from the plain version, with seed {@seed}" }
}

fn main() {
  // These are on both sides of each change of method, and of each further piece in a row.
  floods = check_floods<1>(20)
    + check_floods<4>(2000)
    + check_floods<5>(2000)
    + check_floods<8>(2000)
    + check_floods<15>(1000)
    + check_floods<16>(3000)
    + check_floods<17>(300)
    + check_floods<33>(40)
    + check_floods<64>(10)

  var lists = 0
  for seed in 0..40 {
    for largest in [Chunk(12, 12, 12), Chunk(200, 4, 4), Chunk(5, 3, 70), Chunk(80, 6, 30)] {
      lists += check_lists(seed, largest)
    }
  }

  Console.print("{floods} floods and {lists} lists agree")
}

// Floods some chunks on all cores, again one by one, and from an eye in each.
fn check_floods<n>(count: Size) -> Size {
  chunks = List.filled_by(count, seed => Chunk(i32(seed), 0, 0))
  world = Map.of(chunks, chunk => (chunk, any_cells<n>(chunk.x)))
  var together = Culler.new(), in_turn = Culler.new()
  together.load_all(chunks, chunk => world[chunk])
  for chunk, cells in world {
    in_turn.load(chunk, cells)
    expected = plain_links(n, (x, y, z) => cells.is_solid(x, y, z))
    links = together.links(chunk)
    is_right = Face.all.all(a => {
      Face.all.all(b => a == b or links.connects(a, b) == expected.has((a, b)))
    })

    if not is_right or in_turn.links(chunk) != links {
      fail Disagreement { what: "a flood of edge {n}", seed: chunk.x }
    }

    if not is_right_from_inside(together, chunk, cells) {
      fail Disagreement { what: "a list that's given cells of edge {n}", seed: chunk.x }
    }
  }

  count
}

// Looks one way from an eye, and then the other, so that each neighbor is in a field. The eye is
// moved a few times if it's in the rock, and then often onto a wall, an edge or a corner of its
// cell.
fn is_right_from_inside<n>(culler: Culler, camera: Chunk, cells: Cells<n>) -> Bool {
  var rng = random.new(~Int(camera.x)), aim = any_aim(edit rng, camera, n)
  for _ in 0..50 {
    (x, y, z) = cell_in_chunk(aim, n)
    if not cells.is_solid(x, y, z) { break }
    aim = any_aim(edit rng, camera, n)
  }

  corner = vec3(F64(camera.x), F64(camera.y), F64(camera.z)) * F64(n)
  eye = (aim.eye - corner).map(at => {
    [at, at, at.floor(), min(at.ceil(), F64(n - 1))][rng.below(4)]
  })

  aim.eye = corner + eye
  exits = plain_exits(n, [eye.x, eye.y, eye.z], (x, y, z) => cells.is_solid(x, y, z))
  view = Region.around(camera, 1)
  [aim.direction, -aim.direction].all(direction => {
    wide = PlainAim { ..aim, direction, degrees_across: 179.0, degrees_high: 179.0 }
    listed = culler.aimed_with_cells(wide.aim(), view, cells)
    is_aimed_right(listed, culler, PlainField(wide, n), camera, view, exits)
  })
}

fn cell_in_chunk(aim: PlainAim, edge: Int) -> Point {
  (place_of(aim.eye.x, edge), place_of(aim.eye.y, edge), place_of(aim.eye.z, edge))
}

fn place_of(position: F64, edge: Int) -> Int {
  (position.floor().to_int() else panic("an eye is in the world")).floor_mod(edge)
}

// Noise that's near the density at which air first crosses a chunk, with some thin passages in it
// or in solid rock.
fn any_cells<n>(seed: Int) -> Cells<n> {
  var rng = random.new(seed)
  air_percent = if rng.chance(0.5) { 0 } else { rng.between(10, 40) }
  cells = noise<n>(edit rng, air_percent)
  with_passages(cells, rng.below(12), edit rng)
}

// Fills a view of at most some size, and looks at it from a few places as its chunks are edited.
fn check_lists(seed: Int, largest: Chunk) -> Size {
  var rng = random.new(seed), culler = Culler.new()
  view = any_view(edit rng, largest)
  loaded_percent = [0, 2, 30, 100][rng.below(4)]
  for x in view.low.x..=view.high.x {
    for y in view.low.y..=view.high.y {
      for z in view.low.z..=view.high.z {
        if rng.below(100) >= loaded_percent { continue }
        culler.load(Chunk(i32(x), i32(y), i32(z)), any_cells<4>(rng.below(1000)))
      }
    }
  }

  margins = [0, 0, 3]
  for margin in margins {
    camera = any_chunk(edit rng, view, margin)
    culler.look(camera, view)
    culler.load(any_chunk(edit rng, view), any_cells<4>(rng.below(1000)))
    culler.look(camera, view)
    expected = plain_visible(camera, view, (chunk, a, b) => culler.links(chunk).connects(a, b))
    if not lists_in_order(culler.seen(), expected, camera)
        or culler.visible(camera, view) != culler.seen() {
      fail Disagreement { what: "a list for a view of up to {largest}", seed }
    }
  }

  for margin in margins {
    camera = any_chunk(edit rng, view, margin)
    aim = any_aim(edit rng, camera, 4)
    listed = culler.aimed(aim.aim(), view, 4)
    if not is_aimed_right(listed, culler, PlainField(aim, 4), camera, view, Set.of(Face.all)) {
      fail Disagreement { what: "an aimed list for a view of up to {largest}", seed }
    }
  }

  2 * margins.size
}

// Rounding may keep in a chunk that only just misses the field, so there's a least and a most.
fn is_aimed_right(
  listed: [Chunk],
  culler: Culler,
  field: PlainField,
  camera: Chunk,
  view: Region,
  exits: Set<Face>,
) -> Bool {
  [least, most] = [false, true].map(keeps_near_misses => {
    plain_aimed(
      camera,
      view,
      exits,
      chunk => field.has(chunk) else keeps_near_misses,
      (chunk, a, b) => culler.links(chunk).connects(a, b),
    )
  }) else return false

  distinct = Set.of(listed)
  distinct.has_all(least) and most.has_all(distinct) and lists_in_order(listed, distinct, camera)
}
