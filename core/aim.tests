import random
import sim
import tasks
import ../trial/aims { PlainAim, PlainField, Vector, any_aim }

const level = PlainAim {
  eye: vec3(8.0, 8.0, 8.0),
  direction: vec3(1.0, 0.0, 0.0),
  up: vec3(0.0, 1.0, 0.0),
  degrees_across: 80.0,
  degrees_high: 20.0,
}

// The plain version's sides may come in the other order.
fn has_the_plain_planes(plain: PlainAim) -> Bool {
  (aim, field) = (plain.aim(), PlainField(plain, 16))
  [vec3(1.0, 0.0, 0.0), vec3(0.0, 1.0, 0.0), vec3(0.0, 0.0, 1.0)].all(axis => {
    (actual, expected) =
      (aim.normals.map(normal => -normal.dot(axis)).sorted(), field.overshoots(axis).sorted())
    every k in 0..plane_count { actual[k].is_near(expected[k], 2e-15) }
  })
}

test "an aim has the planes of the plain version" (seed: Int) {
  var rng = random.new(seed)
  for _ in 0..10 {
    expect has_the_plain_planes(any_aim(edit rng, Chunk(0, 0, 0), 16))
  }
}

test "the part of up that's square to the direction counts, however small" {
  (most, least) = (F64.max_value(), 5e-324)
  (direction, up) = each(
    (vec3(1e-17, -1.0, 0.0), vec3(0.0, 1.0, 0.0)),
    (vec3(least, -most, 0.0), vec3(0.0, least, 0.0)),
    (vec3(0.0, most, 0.0), vec3(least, most, 2.0 * least)),
    (vec3(most, most, least), vec3(most, most, 0.0)),
    (vec3(least, 0.0, least), vec3(0.0, least, least)),
    (vec3(0.1, 0.2, 0.3), vec3(1.0, 2.0, 3.0)),
    // Each product of two parts rounds to the same float as the one that's taken from it.
    (vec3(134217729.0, 134217728.0, 0.0), vec3(134217728.0, 134217727.0, 0.0)),
  )

  expect has_the_plain_planes(PlainAim { ..level, direction, up })
}

fn camera_at(eye: Vector, edge: Int) -> Chunk { PlainAim { ..level, eye }.aim().camera(edge) }

test "an eye on a wall is in the higher chunk" {
  expect camera_at(vec3(16.0, -16.0, -0.0), 16) == Chunk(1, -1, 0)
  expect camera_at(vec3((15.0).nextafter(0.0), 15.0, -5e-324), 5) == Chunk(2, 3, -1)
}

const end_of_world = 2147483648.0 * 16.0

test "an eye may be anywhere in the first and last chunks" {
  eye = vec3(-end_of_world, end_of_world.nextafter(0.0), 0.0)
  expect camera_at(eye, 16) == Chunk(i32.min_value(), i32.max_value(), 0)
}

fn panics(plain: PlainAim, edge: Int) -> Bool {
  sim.allow_panics(1)
  _ = tasks.isolated(() => plain.aim().camera(edge)) catch _ { return true }
  false
}

fn refusal(plain: PlainAim, edge: Int) -> AimMistake? {
  _ = plain.checked(edge) catch why { return why }
  none
}

test "a caller's mistakes panic, or are refused if the aim is checked" {
  (infinity, nan) = (F64.infinity(), F64.nan())
  (plain, why) = each<(PlainAim, AimMistake)>(
    (PlainAim { ..level, direction: vec3(0.0, 0.0, 0.0) }, :zero_direction),
    (PlainAim { ..level, direction: vec3(0.0, each(-2.0, -1.0, 1.0), 0.0) }, :up_along_direction),
    (
      PlainAim { ..level, direction: vec3(3.0, 6.0, 9.0), up: vec3(5.0, 10.0, 15.0) },
      :up_along_direction,
    ),
    (PlainAim { ..level, direction: vec3(1.0, 0.0, each(infinity, nan)) }, :not_finite),
    (PlainAim { ..level, up: vec3(0.0, 0.0, 0.0) }, :zero_up),
    (PlainAim { ..level, up: vec3(0.0, each(infinity, nan), 0.0) }, :not_finite),
    (PlainAim { ..level, degrees_across: each(0.0, 180.0, -80.0, nan) }, :bad_angle),
    (PlainAim { ..level, degrees_high: each(0.0, 180.0, infinity, nan) }, :bad_angle),
    (PlainAim { ..level, reach: each(-1.0, infinity, nan) }, :bad_reach),
    (PlainAim { ..level, eye: vec3(each(infinity, nan), 8.0, 8.0) }, :not_finite),
    (PlainAim { ..level, eye: vec3(each(end_of_world, 1e12), 8.0, 8.0) }, :past_last_chunk),
    (PlainAim { ..level, eye: vec3(8.0, -end_of_world - 0.001, 8.0) }, :past_last_chunk),
    (PlainAim { ..level, eye: vec3(8.0, 8.0, each(1e300, -1e300)) }, :past_last_chunk),
  )

  expect panics(plain, 16) and refusal(plain, 16) == why
}

test "an edge that no chunk can have is a mistake too" {
  edge = each(-16, 0, 1, 64, 65)
  expect panics(level, edge) == (edge != 1 and edge != 64)
  expect (refusal(level, edge) == :bad_edge) == panics(level, edge)
}

// Most are at the end of what some part of an aim allows, or just past it.
fn odd_number(edit rng: random.Rng) -> F64 {
  ends = [0.0, 5e-324, 1.0, 180.0, end_of_world, F64.max_value(), F64.infinity(), F64.nan()]
  number = ends[rng.below(ends.size)] * [1.0, 1.0, -1.0][rng.below(3)]
  if rng.chance(0.3) { number.nextafter(0.0) } else { number }
}

test "a checked aim is refused just if it would panic, and is otherwise the same aim" (seed: Int) {
  var rng = random.new(seed)
  for _ in 0..20 {
    var plain = if rng.chance(0.5) { level } else { any_aim(edit rng, Chunk(0, 0, 0), 16) }
    match rng.below(7) {
      0 => plain.eye.z = odd_number(edit rng)
      1 => plain.direction =
        plain.up.map(part => if rng.chance(0.3) { odd_number(edit rng) } else { part })
      2 => plain.up = plain.direction * odd_number(edit rng)
      3 => plain.degrees_across = odd_number(edit rng)
      4 => plain.degrees_high = odd_number(edit rng)
      5 => plain.reach = odd_number(edit rng)
      else => {}
    }

    edge = [1, 16, 64][rng.below(3)]
    if panics(plain, edge) {
      expect refusal(plain, edge) is not none
    } else {
      expect plain.checked(edge) == plain.aim()
    }
  }
}
