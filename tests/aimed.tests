// What an aimed list has in some worlds that can be worked out by hand.

import caveculler { Aim, Cells, Chunk, Culler, Region }
import vectors { vec3 }
import ../trial/aims { PlainAim }
import ../trial/inputs { whole_world }
import ../trial/model { lists_in_order }

const origin = Chunk(0, 0, 0)
const small_view = Region.around(origin, 2)

const along_x = PlainAim {
  eye: vec3(8.0, 8.0, 8.0),
  direction: vec3(1.0, 0.0, 0.0),
  up: vec3(0.0, 1.0, 0.0),
  degrees_across: 80.0,
  degrees_high: 80.0,
}

fn chunks_of(view: Region, is_wanted: fn(Chunk) -> Bool) -> Set<Chunk> {
  var chunks = Set<Chunk>()
  for x in view.low.x..=view.high.x {
    for y in view.low.y..=view.high.y {
      for z in view.low.z..=view.high.z {
        chunk = Chunk(i32(x), i32(y), i32(z))
        if is_wanted(chunk) { chunks.add(chunk) }
      }
    }
  }

  chunks
}

// Whether a chunk's y and z are from -1 to 1.
fn is_central(chunk: Chunk) -> Bool { -1 <= chunk.y <= 1 and -1 <= chunk.z <= 1 }

test "only what's ahead is listed, and the kept list stays kept" {
  var culler = Culler.new()
  culler.look(origin, small_view)
  listed = culler.aimed(along_x.aim(), small_view, 16)
  expected =
    chunks_of(small_view, at => at == origin or (at.x == 1 and is_central(at)) or at.x == 2)
  expect listed.size == 35 and listed[0] == origin and lists_in_order(listed, expected, origin)
  expect culler.seen().size == 125
}

test "a checked aim gives both lists, even if it looks straight down or all but" {
  (direction, up) = each(
    (along_x.direction, along_x.up),
    (vec3(1e-17, -1.0, 0.0), along_x.up),
    (vec3(0.0, -1.0, 0.0), vec3(1.0, 0.0, 0.0)),
  )

  (culler, aim) = (Culler.new(), Aim.checked(along_x.eye, direction, up, 80.0, 80.0, edge: 16))
  expect culler.aimed(aim, small_view, 16).size == 35
  expect culler.aimed_with_cells(aim, small_view, Cells<16>.air()).size == 35
}

test "chunks that just touch a side are listed, wherever in the world they are" {
  camera = each(origin, Chunk(2_000_000_000, 0, -2_000_000_000))
  eye = along_x.eye + vec3(F64(camera.x), 0.0, F64(camera.z)) * 16.0
  aim = PlainAim { ..along_x, eye, degrees_across: 90.0, degrees_high: 90.0 }.aim()
  listed = Culler.new().aimed(aim, Region.around(camera, 2), 16)
  moved_back = listed.map(at => Chunk(at.x - camera.x, at.y, at.z - camera.z))
  expected = chunks_of(small_view, at => (at.x == 0 and is_central(at)) or at.x > 0)
  expect listed.size == 59 and lists_in_order(moved_back, expected, origin)
}

test "a narrower aim may list a chunk that a wider one lacks" {
  (degrees, is_listed) = each((70.0, true), (100.0, false))
  aim = Aim(vec3(7.0, 3.0, 1.0), vec3(-1.0, 0.0, 1.0), along_x.up, degrees, degrees)
  expect Culler.new().aimed(aim, small_view, 16).has(Chunk(0, 0, -1)) == is_listed
}

test "up says which angle is which" {
  flat = PlainAim { ..along_x, degrees_high: 20.0 }
  expected = chunks_of(small_view, at => at.y == 0 and at.z.abs() <= at.x)
  expect expected.size == 9
  expect lists_in_order(Culler.new().aimed(flat.aim(), small_view, 16), expected, origin)

  on_its_side =
    Culler.new().aimed(PlainAim { ..flat, up: vec3(5.0, 0.0, 3.0) }.aim(), small_view, 16)
  expect lists_in_order(on_its_side.map(at => Chunk(at.x, at.z, at.y)), expected, origin)
}

test "sight doesn't go straight through a chunk that's far to one side, but may turn there" {
  view = Region.between(origin, Chunk(2, 3, 0))
  var culler = Culler.new()
  for chunk in chunks_of(view, _ => true) {
    is_air = chunk.x == 0 or chunk == Chunk(1, 3, 0)
    culler.load(chunk, if is_air { Cells<16>.air() } else { Cells<16>.solid() })
  }

  aim = Aim(along_x.eye, vec3(1.0, 1.0, 0.0), vec3(0.0, 0.0, 1.0), 120.0, 120.0)
  var expected = chunks_of(view, at => at.x <= 1)
  expect expected.size == 8 and lists_in_order(culler.aimed(aim, view, 16), expected, origin)

  expected.add(Chunk(2, 3, 0))
  expect lists_in_order(culler.visible(origin, view), expected, origin)

  culler.mark_edited(Chunk(1, 2, 0))
  expected.add(Chunk(2, 2, 0))
  expect lists_in_order(culler.aimed(aim, view, 16), expected, origin)
}

test "an eye above the view sees the ground below it, and nothing if it looks up" {
  view = small_view.with_heights(-2, 0)
  var culler = Culler.new(), listed = List<Chunk>()
  for chunk in chunks_of(view, _ => true) { culler.load(chunk, Cells<16>.solid()) }
  (eye, east, sky) = (vec3(8.0, 56.0, 8.0), vec3(1.0, 0.0, 0.0), vec3(0.0, 1.0, 0.0))
  (direction, up) = each((-sky, east), (vec3(0.00000000000000001, -1.0, 0.0), sky))

  culler.aimed_into(Aim(eye, direction, up, 40.0, 40.0), view, 16, edit listed)
  expected = chunks_of(view, at => at.y == 0 and at.x.abs() <= 1 and at.z.abs() <= 1)
  expect listed.size == 9 and lists_in_order(listed, expected, Chunk(0, 3, 0))

  culler.aimed_into(Aim(eye, sky, east, 40.0, 40.0), view, 16, edit listed)
  expect listed.is_empty()
}

test "an eye on a wall sees from the higher chunk, even if it looks the other way" {
  aim = PlainAim { ..along_x, eye: vec3(16.0, 8.0, 8.0), direction: vec3(-1.0, 0.0, 0.0) }.aim()
  listed = Culler.new().aimed(aim, small_view.with_heights(0, 0), 16)
  expect listed[..2] == [Chunk(1, 0, 0), origin] and listed.count(at => at.x > 0) == 1
}

test "an eye that's past the last chunk for one edge is in the world for a longer one" {
  far_out = PlainAim {
    ..along_x,
    eye: vec3(34_359_738_368.0, 8.0, 8.0),
    degrees_across: 120.0,
    degrees_high: 120.0,
  }

  expect far_out.checked(16) fails :past_last_chunk
  edge = each(17, 64)
  expect Culler.new().aimed(far_out.checked(edge), small_view, edge).is_empty()
}

test "with a reach, the view may be the whole world" {
  (reach, count) = each((24.0, 11), (23.0, 10), (0.0, 1))
  listed = Culler.new().aimed(PlainAim { ..along_x, reach }.aim(), whole_world, 16)
  expected = chunks_of(small_view, at => {
    at == origin
      or (reach > 0.0 and at.x == 1 and is_central(at))
      or (reach == 24.0 and at == Chunk(2, 0, 0))
  })

  expect listed.size == count and lists_in_order(listed, expected, origin)
}

test "a reach that only just gets to a huge view costs only the patch that it takes in" {
  ground = whole_world.with_heights(i32.min_value(), -1)
  height = 16_000_000.0
  from_above = PlainAim {
    ..along_x,
    eye: vec3(8.0, height, 8.0),
    direction: vec3(0.0, -1.0, 0.0),
    up: vec3(1.0, 0.0, 0.0),
  }

  // The last cell of reach takes in a circle whose radius is 5,657 cells.
  var listed = Culler.new().aimed(PlainAim { ..from_above, reach: height + 1.0 }.aim(), ground, 16)
  expect 390_000 < listed.size < 400_000 and listed.all(chunk => chunk.y == -1)

  Culler.new()
    .aimed_into(PlainAim { ..from_above, reach: height - 1.0 }.aim(), ground, 16, edit listed)
  expect listed.is_empty()
}

test "each player of a split screen can ask at once, with a list of their own" {
  var culler = Culler.new()
  culler.load(Chunk(1, 0, 0), Cells<16>.solid())
  culler.look(origin, small_view)
  kept = copy culler.seen()
  aims = [1.0, -1.0].map(x => PlainAim { ..along_x, direction: vec3(x, 0.0, 0.0) }.aim())
  var lists = [copy kept, copy kept]
  lists.parallel_each((at, edit list) => culler.aimed_into(aims[at], small_view, 16, edit list))
  expect lists[0] == [origin, Chunk(1, 0, 0)] and lists[1].size == 35
  expect culler.seen() == kept
}
