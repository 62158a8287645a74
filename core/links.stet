// The record that's kept for each chunk: which pairs of its six faces connect through air.

// A face is named for the axis that it crosses, and for the end of that axis that it's at.
pub type Face = low_x | high_x | low_y | high_y | low_z | high_z

// A set of faces, in which bit `Int(face)` stands for a face.
pub type Faces = Int where 0 <= it < 64

pub const all_faces: Faces = 0b111111

internal inline fn faces_of(
  low_x: Bool,
  high_x: Bool,
  low_y: Bool,
  high_y: Bool,
  low_z: Bool,
  high_z: Bool,
) -> Faces {
  claim every face: Face {
    has_face(result, face) == [low_x, high_x, low_y, high_y, low_z, high_z][Int(face)]
  }

  Int(low_x)
    | (Int(high_x) << 1)
    | (Int(low_y) << 2)
    | (Int(high_y) << 3)
    | (Int(low_z) << 4)
    | (Int(high_z) << 5)
}

// Six faces make fifteen pairs.
internal const pair_count = 15

internal type Pair = Int where 0 <= it < pair_count

internal const all_pairs: u16 = (1 << pair_count) - 1

// Bit `pair_of(a, b)` is set if air leads from face a to face b.
pub data Links { bits: u16 } where bits <= all_pairs

// Numbers the pairs of different faces, in either order.
internal inline fn pair_of(a: Face, b: Face) -> Pair {
  require a != b

  later = max(Int(a), Int(b))
  later * (later - 1) / 2 + min(Int(a), Int(b))
}

// The links of a chunk that hides nothing.
pub fn Links.open() -> Links {
  claim every a: Face {
    every b: Face { a == b or result.connects(a, b) }
  }

  Links { bits: all_pairs }
}

// The links of a chunk that nothing can be seen through.
pub fn Links.sealed() -> Links {
  claim every a: Face {
    every b: Face { a == b or not result.connects(a, b) }
  }

  Links { bits: 0 }
}

// Whether air leads from one face to another.
pub fn Links.connects(self, a: Face, b: Face) -> Bool {
  require a != b

  ((@bits >> pair_of(a, b)) & 1) == 1
}

// Adds a pocket of air, which connects each face that it touches to each other one.
internal fn Links.with_pocket(self, touched: Faces) -> Links {
  claim every a: Face {
    every b: Face {
      a == b
        or result.connects(a, b)
          == (@connects(a, b) or (has_face(touched, a) and has_face(touched, b)))
    }
  }

  // A face's pairs with the faces before it are next to each other, and in the same order.
  var pairs = 0
  for later in 1..6 {
    earlier = touched & ((1 << later) - 1)
    pairs |= (earlier * ((touched >> later) & 1)) << (later * (later - 1) / 2)
  }

  Links { bits: @bits | u16(pairs) }
}

const pairs_by_faces: [u16; 64] = tabulate_pockets()

fn tabulate_pockets() -> [u16; 64] {
  var pairs = [u16(0); 64]
  for faces in 0..64 { pairs[faces] = Links.sealed().with_pocket(faces).bits }
  pairs
}

// The bits of the pairs that have both of their faces in a set.
internal inline fn pairs_among(faces: Faces) -> u16 {
  claim result <= all_pairs
  claim every a: Face {
    every b: Face {
      a == b or has_pair(result, a, b) == (has_face(faces, a) and has_face(faces, b))
    }
  }

  pairs_by_faces[faces]
}

// The bits of the five pairs that a face is in.
internal inline fn pairs_with(face: Face) -> u16 {
  claim every a: Face {
    every b: Face { a == b or has_pair(result, a, b) == (a == face or b == face) }
  }

  all_pairs ^ pairs_among(all_faces ^ (1 << Int(face)))
}

const earlier_faces: List<Face> = Face.all.flat_map(later => Face.all[..Int(later)].list())

// The first face of the first pair in a set of pairs. It's never high_z.
internal inline fn first_face_of(pairs: u16) -> Face {
  require 0 < pairs <= all_pairs
  claim any later: Face { Int(result) < Int(later) and has_pair(pairs, result, later) }

  earlier_faces[pairs.trailing_zeros()]
}

internal spec fn has_pair(pairs: u16, a: Face, b: Face) -> Bool {
  a != b and ((pairs >> pair_of(a, b)) & 1) == 1
}

pub inline fn has_face(faces: Faces, face: Face) -> Bool { ((faces >> Int(face)) & 1) == 1 }

// No two pairs share a bit, and a pair has the same bit from either end.
pub proof fn each_pair_has_its_own_bit(a: Face, b: Face, c: Face, d: Face) {
  require a != b, c != d
  claim (pair_of(a, b) == pair_of(c, d)) == ((a == c and b == d) or (a == d and b == c))
}
