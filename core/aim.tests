import random
import sim
import tasks
import ../trial/aims { PlainAim, PlainField, Vector, any_aim }

const level = PlainAim {
  eye: vec3(8.0, 8.0, 8.0),
  direction: vec3(1.0, 0.0, 0.0),
  up: vec3(0.0, 1.0, 0.0),
  degrees_across: 80.0,
  degrees_high: 20.0,
}

// The plain version's sides may come in the other order.
fn has_the_plain_planes(plain: PlainAim) -> Bool {
  (aim, field) = (plain.aim(), PlainField(plain, 16))
  [vec3(1.0, 0.0, 0.0), vec3(0.0, 1.0, 0.0), vec3(0.0, 0.0, 1.0)].all(axis => {
    (actual, expected) =
      (aim.normals.map(normal => -normal.dot(axis)).sorted(), field.overshoots(axis).sorted())
    every k in 0..plane_count { actual[k].is_near(expected[k], 2e-15) }
  })
}

test "an aim has the planes of the plain version" (seed: Int) {
  var rng = random.new(seed)
  for _ in 0..10 {
    expect has_the_plain_planes(any_aim(edit rng, Chunk(0, 0, 0), 16))
  }
}

test "the part of up that's square to the direction counts, however small" {
  (most, least) = (F64.max_value(), 5e-324)
  (direction, up) = each(
    (vec3(1e-17, -1.0, 0.0), vec3(0.0, 1.0, 0.0)),
    (vec3(least, -most, 0.0), vec3(0.0, least, 0.0)),
    (vec3(0.0, most, 0.0), vec3(least, most, 2.0 * least)),
    (vec3(most, most, least), vec3(most, most, 0.0)),
    (vec3(least, 0.0, least), vec3(0.0, least, least)),
    (vec3(0.1, 0.2, 0.3), vec3(1.0, 2.0, 3.0)),
    // Each product of two parts rounds to the same float as the one that's taken from it.
    (vec3(134217729.0, 134217728.0, 0.0), vec3(134217728.0, 134217727.0, 0.0)),
  )

  expect has_the_plain_planes(PlainAim { ..level, direction, up })
}

fn camera_at(eye: Vector, edge: Int) -> Chunk { PlainAim { ..level, eye }.aim().camera(edge) }

test "an eye on a wall is in the higher chunk" {
  expect camera_at(vec3(16.0, -16.0, -0.0), 16) == Chunk(1, -1, 0)
  expect camera_at(vec3((15.0).nextafter(0.0), 15.0, -5e-324), 5) == Chunk(2, 3, -1)
}

const end_of_world = 2147483648.0 * 16.0

test "an eye may be anywhere in the first and last chunks" {
  eye = vec3(-end_of_world, end_of_world.nextafter(0.0), 0.0)
  expect camera_at(eye, 16) == Chunk(i32.min_value(), i32.max_value(), 0)
}

fn panics(plain: PlainAim, edge: Int) -> Bool {
  sim.allow_panics(1)
  _ = tasks.isolated(() => plain.aim().camera(edge)) catch _ { return true }
  false
}

test "a caller's mistakes panic" {
  (infinity, nan) = (F64.infinity(), F64.nan())
  expect panics(
    each(
      PlainAim { ..level, direction: vec3(0.0, 0.0, 0.0) },
      PlainAim { ..level, direction: vec3(0.0, -2.0, 0.0) },
      PlainAim { ..level, direction: vec3(3.0, 6.0, 9.0), up: vec3(5.0, 10.0, 15.0) },
      PlainAim { ..level, direction: vec3(1.0, 0.0, each(infinity, nan)) },
      PlainAim { ..level, up: vec3(0.0, each(0.0, infinity, nan), 0.0) },
      PlainAim { ..level, degrees_across: each(0.0, 180.0, -80.0, nan) },
      PlainAim { ..level, degrees_high: each(0.0, 180.0, infinity, nan) },
      PlainAim { ..level, reach: each(-1.0, infinity, nan) },
      PlainAim { ..level, eye: vec3(each(infinity, nan, end_of_world), 8.0, 8.0) },
      PlainAim { ..level, eye: vec3(8.0, -end_of_world - 0.001, 8.0) },
      PlainAim { ..level, eye: vec3(8.0, 8.0, each(1e300, -1e300)) },
    ),
    16,
  )
}

test "an edge that no chunk can have is a mistake too" {
  edge = each(-16, 0, 1, 64, 65)
  expect panics(level, edge) == (edge != 1 and edge != 64)
}
