// Floods a chunk of 16 cells along an edge, all of its rows at once.
//
// Two cells that are next to each other along z are treated as one, which halves the work. That
// loses nothing, since if both are air they're connected anyway. But two such pairs can both have
// air and not be joined, so the flood follows masks of which ones are.

import ./links { Face, Faces, Links, first_face_of, pairs_among, pairs_with }
import ./volume {
  Vector, Volume, both, filled_rows, first_cell, has_any, lanes, shifted, union_of_vectors,
  vector_of, volume_of, y_step, z_step,
}

internal const edge = 16

// A cave has a few pockets, and they're flooded one by one. Noise has hundreds, so after this many
// the flood starts from a whole face at a time, which takes five more floods at most.
const most_single_pockets = 4

// Which cells are on each face. On low_z and high_z, that's true of just one half of each pair.
const on_face: [Volume; 6] = [
  volume_of((_, _) => 1),
  volume_of((_, _) => 1 << (edge - 1)),
  rows_where((y, _) => y == 0),
  rows_where((y, _) => y == edge - 1),
  rows_where((_, z) => z == 0),
  rows_where((_, z) => z == edge / 2 - 1),
]

fn rows_where(is_chosen: fn(Int, Int) -> Bool) -> Volume {
  volume_of((v, k) => if is_chosen(k % edge, (v * lanes + k) / edge) { 0xffff } else { 0 })
}

type Maze {
  // For each axis, a cell's bit is set if air leads from it to the next cell along that axis.
  open_x: Volume,
  open_y: Volume,
  open_z: Volume,
  // The cells of the first vector that have air on low_z, and those of the last on high_z.
  on_low_z: Vector,
  on_high_z: Vector,
}

// Finds which pairs of faces have a pocket of air that touches both. Bit x of the row at
// `z * edge + y` is set if that cell is air.
internal simd fn links_by_vectors(rows: [u16]) -> Links {
  require rows.size == edge * edge

  (near, far) = (half_of_pairs<0>(rows), half_of_pairs<1>(rows))
  maze = Maze.new(near, far)
  var dry = volume_of((v, k) => near[v][k] | far[v][k])
  var linked: u16 = 0, unsettled: Faces = 0b111111
  for flood in 0..most_single_pockets + 5 {
    // These pairs aren't linked yet, and the air that's left touches both of their faces.
    possible = pairs_among(maze.faces_touched(dry) & unsettled) & ~linked
    if possible == 0 { break }

    face = first_face_of(possible)
    var wet = maze.cells_on(face, dry)
    is_whole_face = flood >= most_single_pockets or (possible & ~pairs_with(face)) == 0
    if not is_whole_face { wet = first_cell(wet) }

    // A whole face may flood several pockets together, so it only shows what links to that face.
    linked |= maze.fill(
      edit wet,
      if is_whole_face { possible & pairs_with(face) } else { possible },
    )
    if (possible & ~linked) == 0 { break }

    if is_whole_face {
      unsettled &= ~(1 << Int(face))
    } else {
      dry = volume_of((v, k) => dry[v][k] & ~wet[v][k])
    }
  }

  Links { bits: linked }
}

// The slices that have an even z, or those that have an odd one.
inline fn half_of_pairs<parity>(rows: [u16]) -> Volume {
  require rows.size == edge * edge

  var half = volume_of((_, _) => 0)
  for v in 0..4 {
    first = vector_of(k => rows[2 * v * lanes + k])
    second = vector_of(k => rows[(2 * v + 1) * lanes + k])
    half[v] = vector_of(k => {
      lane = k % edge + parity * edge
      if k < edge { first[lane] } else { second[lane] }
    })
  }

  half
}

inline fn Maze.new(near: Volume, far: Volume) -> Maze {
  (above_near, above_far) = (shifted<y_step, 0>(near), shifted<y_step, 0>(far))
  next_near = shifted<z_step, 0>(near)
  Maze {
    open_x: volume_of((v, k) => (near[v][k] & (near[v][k] >> 1)) | (far[v][k] & (far[v][k] >> 1))),
    open_y: volume_of((v, k) => {
      open = (near[v][k] & above_near[v][k]) | (far[v][k] & above_far[v][k])
      open & ~on_face[Int(Face.high_y)][v][k]
    }),
    open_z: volume_of((v, k) => far[v][k] & next_near[v][k] & ~on_face[Int(Face.high_z)][v][k]),
    on_low_z: vector_of(k => near[0][k] & on_face[Int(Face.low_z)][0][k]),
    on_high_z: vector_of(k => far[3][k] & on_face[Int(Face.high_z)][3][k]),
  }
}

inline fn Maze.faces_touched(self, cells: Volume) -> Faces {
  all = union_of_vectors(cells)
  ys = filled_rows(all)
  Int(has_any(k => all[k] & 1))
    | (Int(has_any(k => all[k] & (1 << (edge - 1)))) << 1)
    | (Int((ys & 0x0001_0001) != 0) << 2)
    | (Int((ys & 0x8000_8000) != 0) << 3)
    | (Int(has_any(k => cells[0][k] & @on_low_z[k])) << 4)
    | (Int(has_any(k => cells[3][k] & @on_high_z[k])) << 5)
}

// Those of the cells that have air on a face. No flood starts from high_z, since every pair has an
// earlier face.
inline fn Maze.cells_on(self, face: Face, cells: Volume) -> Volume {
  var chosen = both(cells, on_face[Int(face)])
  for k in 0..lanes {
    chosen[0][k] &= if face == :low_z { @on_low_z[k] } else { 0xffff }
  }

  chosen
}

// Spreads water until it stops, or has touched both faces of all the wanted pairs. Returns those
// of the wanted pairs that it has.
inline fn Maze.fill(self, edit wet: Volume, wanted: u16) -> u16 {
  loop {
    before = wet
    wet = volume_of((v, k) => spread_along_row(before[v][k], @open_x[v][k]))

    // Each leap is twice as long as the last, so together they cross the chunk.
    open_2y = leap<y_step>(edit wet, @open_y)
    open_4y = leap<2 * y_step>(edit wet, open_2y)
    open_8y = leap<4 * y_step>(edit wet, open_4y)
    leap<8 * y_step>(edit wet, open_8y)

    open_2z = leap<z_step>(edit wet, @open_z)
    open_4z = leap<2 * z_step>(edit wet, open_2z)
    leap<4 * z_step>(edit wet, open_4z)

    found = pairs_among(@faces_touched(wet)) & wanted
    gained = union_of_vectors(volume_of((v, k) => wet[v][k] ^ before[v][k]))
    if (found == wanted) | (filled_rows(gained) == 0) { return found }
  }
}

// Spreads water both ways between cells that are some rows apart, where the way from the first to
// the second is open. Returns where it's open for twice that far.
inline fn leap<rows>(edit wet: Volume, open: Volume) -> ignorable Volume {
  forward = shifted<0, rows>(both(wet, open))
  backward = both(shifted<rows, 0>(wet), open)
  wet = volume_of((v, k) => wet[v][k] | forward[v][k] | backward[v][k])
  both(open, shifted<rows, 0>(open))
}

// Bit x of `open` says that cell x is joined to cell x + 1.
inline fn spread_along_row(seeds: u16, open: u16) -> u16 {
  open_2 = open & (open >> 1)
  open_4 = open_2 & (open_2 >> 2)
  open_8 = open_4 & (open_4 >> 4)

  // A carry takes each seed to the high end of its run, and shifts bring it back to the low end.
  var wet = seeds | ((open +% (seeds & open)) ^ open)
  wet |= open & (wet >> 1)
  wet |= open_2 & (wet >> 2)
  wet |= open_4 & (wet >> 4)
  wet | (open_8 & (wet >> 8))
}
