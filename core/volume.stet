// A set of 16 by 16 by 8 cells, as a bitmask for each row along x. It's small enough to stay in
// vector registers, so an operation on all of its rows takes only a few instructions.

import masks

internal const lanes = 32
internal const vectors = 4

// How many rows further on the next cell along y, or along z, is.
internal const y_step = 1
internal const z_step = 16

internal type VectorLane = Int where 0 <= it < lanes
internal type VectorIndex = Int where 0 <= it < vectors

type Offset = Int where -row_count < it < row_count

internal type Vector = [u16; lanes]

// Lane k of vector v has the row at `v * lanes + k`.
internal type Volume = [Vector; vectors]

internal const row_count = vectors * lanes

// The row at `z * z_step + y`.
internal spec fn row_in(volume: Volume, at: Int) -> u16 {
  if 0 <= at < row_count { volume[at / lanes][at % lanes] } else { 0 }
}

// The row that's some rows further on along y or z, or an empty one if that's past a side.
internal spec fn row_beside(volume: Volume, at: Int, offset: Int) -> u16 {
  if is_inside(at, offset) { row_in(volume, at + offset) } else { 0 }
}

internal spec fn is_inside(at: Int, offset: Int) -> Bool {
  if -z_step < offset < z_step {
    0 <= at % z_step + offset < z_step
  } else {
    0 <= at + offset < row_count
  }
}

internal spec fn is_within(part: Volume, whole: Volume) -> Bool {
  opaque

  every at in 0..row_count { (row_in(part, at) & ~row_in(whole, at)) == 0 }
}

internal proof fn within_is_transitive(a: Volume, b: Volume, c: Volume) {
  claim if is_within(a, b) and is_within(b, c) { is_within(a, c) }
  claim if is_within(a, b) and is_within(b, a) { a == b }

  if is_within(a, b) and is_within(b, a) { same_rows_are_equal(a, b) }
}

internal proof fn same_rows_are_equal(a: Volume, b: Volume) {
  require every at in 0..row_count { row_in(a, at) == row_in(b, at) }
  claim a == b

  prove every v in 0..vectors { a[v] == b[v] } by {
    prove every k in 0..lanes { a[v][k] == b[v][k] } by {
      prove row_in(a, v * lanes + k) == row_in(b, v * lanes + k)
    }
  }
}

internal spec fn has_at_most_one_cell(volume: Volume) -> Bool {
  every at in 0..row_count {
    every other in 0..row_count {
      if row_in(volume, at) != 0 and row_in(volume, other) != 0 {
        at == other and (row_in(volume, at) & (row_in(volume, at) -% 1)) == 0
      }
    }
  }
}

internal inline fn vector_of(row_at: fn(Int) -> u16) -> Vector {
  claim every k in 0..lanes { result[k] == row_at(k) }

  var vector = [u16(0); lanes]
  for k in 0..lanes { vector[k] = row_at(k) }
  vector
}

internal inline fn volume_of(row_at: fn(VectorIndex, VectorLane) -> u16) -> Volume {
  claim every at in 0..row_count { row_in(result, at) == row_at(at / lanes, at % lanes) }

  var volume = [[u16(0); lanes]; vectors]
  for v in 0..vectors {
    invariant every i in 0..v {
      every j in 0..lanes { volume[i][j] == row_at(i, j) }
    }

    for k in 0..lanes {
      invariant every i in 0..v {
        every j in 0..lanes { volume[i][j] == row_at(i, j) }
      }

      invariant every j in 0..k { volume[v][j] == row_at(v, j) }

      volume[v][k] = row_at(v, k)
    }
  }

  volume
}

internal inline fn both(a: Volume, b: Volume) -> Volume {
  claim every at in 0..row_count { row_in(result, at) == row_in(a, at) & row_in(b, at) }

  volume_of((v, k) => a[v][k] & b[v][k])
}

internal inline fn without(a: Volume, b: Volume) -> Volume {
  claim is_difference(result, a, b)

  volume_of((v, k) => a[v][k] & ~b[v][k])
}

internal spec fn is_difference(rest: Volume, a: Volume, b: Volume) -> Bool {
  every at in 0..row_count { row_in(rest, at) == row_in(a, at) & ~row_in(b, at) }
}

// Has a bit for each row that isn't empty.
internal inline fn filled_rows(vector: Vector) -> u32 {
  claim every k in 0..64 { has_bit(result, k) == (k < lanes and vector[k] != 0) }

  masks.bitmask_x32(k => vector[k] != 0)
}

internal inline fn has_any(row_at: fn(Int) -> u16) -> Bool {
  claim result == any k in 0..lanes { row_at(k) != 0 }

  filled_rows(vector_of(row_at)) != 0
}

internal inline fn union_of_vectors(volume: Volume) -> Vector {
  claim every k in 0..lanes {
    result[k]
      == row_in(volume, k)
        | row_in(volume, lanes + k)
        | row_in(volume, 2 * lanes + k)
        | row_in(volume, 3 * lanes + k)
  }

  vector_of(k => volume[0][k] | volume[1][k] | volume[2][k] | volume[3][k])
}

internal inline fn are_equal(a: Volume, b: Volume) -> Bool {
  claim result == (a == b)

  differences = volume_of((v, k) => a[v][k] ^ b[v][k])
  changes = union_of_vectors(differences)
  is_equal = not has_any(k => changes[k])
  proof if is_equal {
    prove every at in 0..row_count { row_in(a, at) == row_in(b, at) } by {
      prove row_in(differences, at) == row_in(a, at) ^ row_in(b, at)
      prove row_in(differences, at) == 0
    }

    same_rows_are_equal(a, b)
  }

  is_equal
}

// Keeps only the first cell.
internal inline fn first_cell(volume: Volume) -> Volume {
  claim is_within(result, volume) and has_at_most_one_cell(result)

  low = u64(filled_rows(volume[0])) | (u64(filled_rows(volume[1])) << lanes)
  high = u64(filled_rows(volume[2])) | (u64(filled_rows(volume[3])) << lanes)
  first = u16(low.trailing_zeros() + Int(low == 0) * high.trailing_zeros())
  volume_of((v, k) => {
    row = volume[v][k]
    if u16(v * lanes + k) == first { row & (0 -% row) } else { 0 }
  })
}

// Gives each row the value of the one that's `ahead - behind` rows further on, which is a power of
// two. Where that's past a side of the volume it gets some other row, so callers mask those off.
internal inline fn shifted<ahead, behind>(volume: Volume) -> Volume {
  claim every at in 0..row_count {
    row_in(result, at) == row_in(volume, wrapped(at, ahead - behind))
  }

  offset: Offset = ahead - behind
  if -z_step < offset < z_step {
    volume_of((v, k) => volume[v][(k + offset) & (lanes - 1)])
  } else {
    // A vector has two slices of z, and they may come from different vectors.
    volume_of((v, k) => {
      (first, second) = (offset >> 5, (offset + z_step) >> 5)
      lane = (k + offset) & (lanes - 1)
      if k < z_step { volume[(v + first) & 3][lane] } else { volume[(v + second) & 3][lane] }
    })
  }
}

// Along y the rows wrap around within their vector, and along z around the whole volume.
spec fn wrapped(at: Int, offset: Int) -> Int {
  if -z_step < offset < z_step {
    at - at % lanes + (at + offset).floor_mod(lanes)
  } else {
    (at + offset).floor_mod(row_count)
  }
}
