import random { Rng }
import ../trial/aims { PlainAim, PlainField, any_aim }
import ../trial/inputs { whole_world }

fn is_in(field: Field, chunk: Chunk) -> Bool {
  field.in_reach is some(part)
    and part.has(chunk)
    and ((field.panel(chunk)[place_in_panel(chunk.z)] >> place_in_strip(chunk.x)) & 1) == 1
}

// Tries the chunks that are around a point, in the whole world and in a view of just those.
fn agrees_around(plain: PlainField, center: Vec3<F64>, radius: Int) -> Bool {
  view = Region.around(chunk_at(center) else return true, i32(radius))
  fields = [whole_world, view].map(region => Field(plain.aim.aim(), region, plain.edge))
  for x in -radius..=radius {
    for y in -radius..=radius {
      for z in -radius..=radius {
        chunk = chunk_at(center + vec3(F64(x), F64(y), F64(z))) else continue
        expected = plain.has(chunk) else continue
        if fields.any(field => is_in(field, chunk) != expected) { return false }
      }
    }
  }

  true
}

fn chunk_at(at: Vec3<F64>) -> Chunk? {
  Chunk(try coordinate(at.x), try coordinate(at.y), try coordinate(at.z))
}

fn coordinate(at: F64) -> i32? { i32.of(try at.floor().to_int()) }

fn any_coordinate(edit rng: Rng) -> i32 {
  [i32.min_value(), i32.max_value(), i32(rng.between(-70, 70))][min(rng.below(4), 2)]
}

fn any_field(edit rng: Rng) -> PlainField {
  camera = Chunk(any_coordinate(edit rng), any_coordinate(edit rng), any_coordinate(edit rng))
  edge = [1, 5, 16, 64][rng.below(4)]
  PlainField(any_aim(edit rng, camera, edge), edge)
}

test "near the eye, a field has the chunks of the plain version" (seed: Int) {
  var rng = random.new(seed)
  plain = any_field(edit rng)
  expect agrees_around(plain, plain.aim.eye / F64(plain.edge), 4)
}

test "so it does along the pyramid's edges, and at any reach" (seed: Int) {
  var rng = random.new(seed)
  plain = any_field(edit rng)
  (across, high) = (plain.aim.degrees_across.to_radians(), plain.aim.degrees_high.to_radians())
  for side in [-1.0, 0.0, 1.0] {
    for level in [-1.0, 0.0, 1.0] {
      way = plain.ahead
        + plain.sideways * (side * (across / 2.0).tan())
        + plain.upward * (level * (high / 2.0).tan())
      distance = (rng.float() * 33.0).exp2()
      center = plain.aim.eye / F64(plain.edge) + way * (distance / way.length())
      for reach in [none, some(distance * F64(plain.edge)), F64.max_value()] {
        expect agrees_around(
          PlainField { ..plain, aim: PlainAim { ..plain.aim, reach } },
          center,
          1,
        )
      }
    }
  }
}

// These are exact, where the plain version rounds.
test "a chunk that just touches a side is in the field, from across the world" {
  (edge, low, high) = (each(1, 7, 64), i32.min_value(), i32.max_value())
  eye = vec3(F64(low), F64(low), F64(low)) * F64(edge)
  field = Field(Aim(eye, vec3(1.0, 0.0, 0.0), vec3(0.0, 1.0, 0.0), 90.0, 90.0), whole_world, edge)
  expect is_in(field, Chunk(high - 1, high, high))
  expect not is_in(field, Chunk(high - 1 - 20_000_000, high, high))

  // Two sides of this one lie along x.
  slanted =
    Field(Aim(eye, vec3(0.0, 1.0, 1.0), vec3(1.0, 0.0, 0.0), 90.0, 179.0), whole_world, edge)
  expect is_in(slanted, Chunk(low, high, low)) and is_in(slanted, Chunk(0, low, high))
}

test "a chunk that's exactly at the reach is in the field" (steps: u16) {
  // The gaps along the axes are as 1, 2 and 2, so the distance is as 3.
  (edge, third) = (each(1, 7, 64), Int(steps) * each(1, 9973))
  eye = vec3(0.5, 0.0, 0.0) * F64(edge)
  reach = F64((6 * third + 3) * edge) / 2.0
  field =
    Field(Aim(eye, vec3(1.0, 2.0, -2.0), vec3(0.0, 1.0, 0.0), 40.0, 40.0, reach), whole_world, edge)
  expect is_in(field, Chunk(i32(third + 1), i32(2 * third + 1), i32(-2 * third - 2)))
}
