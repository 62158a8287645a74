// A set of 16 by 16 by 8 cells, as a bitmask for each row along x. It's small enough to stay in
// vector registers, so an operation on all of its rows takes only a few instructions.

import masks

internal const lanes = 32
internal const vectors = 4

// How many rows further on the next cell along y, or along z, is.
internal const y_step = 1
internal const z_step = 16

internal type Vector = [u16; lanes]

// Lane k of vector v has the row at `v * lanes + k`.
internal type Volume = [Vector; vectors]

internal inline fn vector_of(row_at: fn(Int) -> u16) -> Vector {
  var vector = [u16(0); lanes]
  for k in 0..lanes { vector[k] = row_at(k) }
  vector
}

internal inline fn volume_of(row_at: fn(Int, Int) -> u16) -> Volume {
  var volume = [[u16(0); lanes]; vectors]
  for v in 0..vectors {
    for k in 0..lanes { volume[v][k] = row_at(v, k) }
  }

  volume
}

internal inline fn both(a: Volume, b: Volume) -> Volume { volume_of((v, k) => a[v][k] & b[v][k]) }

// Has a bit for each row that isn't empty.
internal inline fn filled_rows(vector: Vector) -> u32 { masks.bitmask_x32(k => vector[k] != 0) }

internal inline fn has_any(row_at: fn(Int) -> u16) -> Bool { filled_rows(vector_of(row_at)) != 0 }

internal inline fn union_of_vectors(volume: Volume) -> Vector {
  vector_of(k => volume[0][k] | volume[1][k] | volume[2][k] | volume[3][k])
}

// Keeps only the first cell.
internal inline fn first_cell(volume: Volume) -> Volume {
  low = u64(filled_rows(volume[0])) | (u64(filled_rows(volume[1])) << lanes)
  high = u64(filled_rows(volume[2])) | (u64(filled_rows(volume[3])) << lanes)
  first = u16(low.trailing_zeros() + Int(low == 0) * high.trailing_zeros())
  volume_of((v, k) => {
    row = volume[v][k]
    if u16(v * lanes + k) == first { row & (0 -% row) } else { 0 }
  })
}

// Gives each row the value of the one that's `ahead - behind` rows further on, which is a power of
// two. Where that's past a side of the volume it gets some other row, so callers mask those off.
internal inline fn shifted<ahead, behind>(volume: Volume) -> Volume {
  offset = ahead - behind
  if -z_step < offset < z_step {
    volume_of((v, k) => volume[v][(k + offset) & (lanes - 1)])
  } else {
    // A vector has two slices of z, and they may come from different vectors.
    volume_of((v, k) => {
      (first, second) = (offset >> 5, (offset + z_step) >> 5)
      lane = (k + offset) & (lanes - 1)
      if k < z_step { volume[(v + first) & 3][lane] } else { volume[(v + second) & 3][lane] }
    })
  }
}
