// A slow and obvious version of an aim's field, written from the rules in NOTES.md, and aims to try
// it on. The package is only called to make its own Aim from the same numbers.

import big { Integer }
import caveculler { Aim, Chunk }
import random { Rng }
import vectors { Vec3, vec3 }

pub type Vector = Vec3<F64>

pub data PlainAim {
  eye: Vector,
  direction: Vector,
  up: Vector,
  degrees_across: F64,
  degrees_high: F64,
  reach: F64? = none,
}

pub fn PlainAim.aim(self) -> Aim {
  Aim(@eye, @direction, @up, @degrees_across, @degrees_high, @reach)
}

pub fn PlainAim.checked(self, edge: Int) -> Aim {
  Aim.checked(@eye, @direction, @up, @degrees_across, @degrees_high, edge, @reach)
}

// An aim, with three axes of length 1 that are square to each other.
pub data PlainField { aim: PlainAim, edge: Int, ahead: Vector, upward: Vector, sideways: Vector }

// The part of up that's square to the direction is worked out in whole numbers, with no rounding.
pub fn PlainField.new(aim: PlainAim, edge: Int) -> PlainField {
  (direction, up) = (whole_numbers(aim.direction), whole_numbers(aim.up))
  (length_squared, along) = (dot(direction, direction), dot(direction, up))
  square = List.filled_by(3, k => up[k].mul(length_squared).sub(direction[k].mul(along)))
  (ahead, upward) = (unit(direction), unit(square))
  PlainField { aim, edge, ahead, upward, sideways: ahead.cross(upward) }
}

// How far a point is beyond each side, and behind the eye. It's given from the eye.
pub fn PlainField.overshoots(self, point: Vector) -> [F64; 5] {
  (x, y, depth) = (point.dot(@sideways), point.dot(@upward), point.dot(@ahead))
  (across, high) = (@aim.degrees_across.to_radians() / 2.0, @aim.degrees_high.to_radians() / 2.0)
  [
    x * across.cos() - depth * across.sin(),
    -x * across.cos() - depth * across.sin(),
    y * high.cos() - depth * high.sin(),
    -y * high.cos() - depth * high.sin(),
    -depth,
  ]
}

// Whether a chunk is in the field, or none if it misses by so little that rounding may keep it in.
pub fn PlainField.has(self, chunk: Chunk) -> Bool? {
  size = F64(@edge)
  low = vec3(F64(chunk.x), F64(chunk.y), F64(chunk.z)) * size - @aim.eye
  high = low + vec3(size, size, size)
  var least = [F64.infinity(); 5]
  for x in [low.x, high.x] {
    for y in [low.y, high.y] {
      for z in [low.z, high.z] {
        for k, overshoot in @overshoots(vec3(x, y, z)) { least[k] = min(least[k], overshoot) }
      }
    }
  }

  distance = low.max(high.min(Vec3.zero())).length()
  var miss = distance - (@aim.reach else F64.infinity())
  for overshoot in least { miss = max(miss, overshoot) }

  // This version rounds too, so a chunk that touches may seem to miss by a hair.
  if miss <= 1e-15 * (distance + size) {
    true
  } else if miss >= 0.1 + distance / 1000.0 {
    false
  } else {
    none
  }
}

// Every float is a whole number of 2^-1200.
fn whole_numbers(vector: Vector) -> List<Integer> {
  [vector.x, vector.y, vector.z].map(part => {
    (fraction, exponent) = part.frexp()
    digits = Integer.from_float(fraction.ldexp(53)) else panic("an aim is finite")
    digits.shl(exponent + 1200 - 53)
  })
}

fn dot(a: [Integer], b: [Integer]) -> Integer {
  a[0].mul(b[0]).add(a[1].mul(b[1])).add(a[2].mul(b[2]))
}

fn unit(parts: [Integer]) -> Vector {
  total = parts[0].abs().add(parts[1].abs()).add(parts[2].abs())
  shares = parts.map(part => part.divide_to_float(total) else panic("an axis has a length"))
  vector = vec3(shares[0], shares[1], shares[2])
  vector / vector.length()
}

// An aim from somewhere in a chunk. Many are square to the axes or on walls, so that chunks just
// touch the field, and some have extreme lengths or angles, or look almost along their up.
pub fn any_aim(edit rng: Rng, camera: Chunk, edge: Int) -> PlainAim {
  is_round = rng.chance(0.4)
  corner = vec3(F64(camera.x), F64(camera.y), F64(camera.z))
  eye = corner.map(at => {
    (at + if is_round { F64(rng.below(2)) / 2.0 } else { F64(rng.below(1024)) / 1024.0 })
      * F64(edge)
  })

  var direction = Vec3<F64>.zero(), up = direction
  while direction.cross(up).length() < 0.01 {
    (direction, up) = (any_vector(edit rng, is_round), any_vector(edit rng, is_round))
  }

  if not is_round and rng.chance(0.2) {
    up = vec3(direction.x.nextafter(2.0), direction.y, direction.z) * [-1.0, 1.0][rng.below(2)]
  }

  PlainAim {
    eye,
    direction: direction * any_scale(edit rng),
    up: up * any_scale(edit rng),
    degrees_across: any_angle(edit rng, is_round),
    degrees_high: any_angle(edit rng, is_round),
    reach: if rng.chance(0.3) { F64(rng.below(2 << rng.below(8)) * edge) / 2.0 } else { none },
  }
}

fn any_vector(edit rng: Rng, is_round: Bool) -> Vector {
  Vec3<F64>.zero()
    .map(_ => if is_round { F64(rng.between(-1, 1)) } else { 2.0 * rng.float() - 1.0 })
}

fn any_scale(edit rng: Rng) -> F64 { (1.0).ldexp([0, 0, -900, 1020][rng.below(4)]) }

fn any_angle(edit rng: Rng, is_round: Bool) -> F64 {
  if rng.chance(0.1) {
    [5e-324, 0.001, 179.0, (180.0).nextafter(0.0)][rng.below(4)]
  } else if is_round {
    90.0
  } else {
    1.0 + 178.0 * rng.float()
  }
}
