// Floods a chunk of 16 cells along an edge, all of its rows at once.
//
// Two cells that are next to each other along z are treated as one, which halves the work. That
// loses nothing, since if both are air they're connected anyway. But two such pairs can both have
// air and not be joined, so the flood follows masks of which ones are.

part proofs/vector_flood, proofs/vector_search

import ./eye { Eye, Position }
import ./links {
  Face, Faces, Links, all_faces, all_pairs, faces_of, first_face_of, has_face, has_pair,
  pairs_among, pairs_with,
}
import ./pockets { Cube }
import ./points { Point, opposite }
import ./volume {
  are_equal, has_at_most_one_cell, is_difference, is_inside, without, is_within, row_beside,
  row_count, row_in, same_rows_are_equal, within_is_transitive, Vector, Volume, both, filled_rows,
  first_cell, has_any, lanes, shifted, union_of_vectors, vector_of, volume_of, y_step, z_step,
}

internal const edge = 16

// A cave has a few pockets, and they're flooded one by one. Noise has hundreds, so after this many
// the flood starts from a whole face at a time, which takes five more floods at most.
const most_single_pockets = 4

// Which cells are on each face. On low_z and high_z, that's true of just one half of each pair.
const on_face: [Volume; 6] = [
  volume_of((_, _) => 1),
  volume_of((_, _) => 1 << (edge - 1)),
  rows_where((y, _) => y == 0),
  rows_where((y, _) => y == edge - 1),
  rows_where((_, z) => z == 0),
  rows_where((_, z) => z == edge / 2 - 1),
]

fn rows_where(is_chosen: fn(Int, Int) -> Bool) -> Volume {
  volume_of((v, k) => if is_chosen(k % edge, (v * lanes + k) / edge) { 0xffff } else { 0 })
}

type Maze {
  // For each axis, a cell's bit is set if air leads from it to the next cell along that axis.
  open_x: Volume,
  open_y: Volume,
  open_z: Volume,
  // The cells of the first vector that have air on low_z, and those of the last on high_z.
  on_low_z: Vector,
  on_high_z: Vector,
}

// Finds which pairs of faces have a pocket of air that touches both. Bit x of the row at
// `z * edge + y` is set if that cell is air.
internal simd fn links_by_vectors(rows: [u16]) -> Links {
  require rows.size == edge * edge
  claim Cube { edge, pieces: rows }.has_links(result)

  (near, far) = (half_of_pairs<0>(rows), half_of_pairs<1>(rows))
  maze = Maze.new(near, far)
  var dry = volume_of((v, k) => near[v][k] | far[v][k])
  spec cube = cube_of(rows)
  proof {
    maze.is_of_its_rows(rows, near, far)
    maze.starts_on_track(rows, near, far, dry)
  }

  var linked: u16 = 0, unsettled: Faces = all_faces
  for flood in 0..most_single_pockets + 5 {
    invariant linked <= all_pairs and maze.is_on_track(cube, linked, dry, unsettled)
    invariant unsettled.count_ones() <= most_single_pockets + 6 - flood

    possible = maze.possible_pairs(linked, dry, unsettled)
    proof maze.rest_are_possible(cube, linked, dry, unsettled, possible)
    if possible == 0 { break }

    face = first_face_of(possible)
    var wet = maze.cells_on(face, dry)
    is_whole_face = flood >= most_single_pockets or (possible & ~pairs_with(face)) == 0
    if not is_whole_face { wet = first_cell(wet) }

    // A whole face may flood several pockets together, so it only shows what links to that face.
    spec seeds = wet
    wanted = if is_whole_face { possible & pairs_with(face) } else { possible }
    found = maze.fill(edit wet, wanted)
    proof if is_whole_face {
      maze.face_stays_on_track(cube, linked, dry, unsettled, possible, face, seeds, wet, found)
    } else {
      maze.pocket_stays_on_track(cube, linked, dry, unsettled, possible, seeds, wet, found)
    }

    proof possible_are_linked(cube, linked, possible, found)
    linked |= found
    if (possible & ~linked) == 0 { break }

    if is_whole_face {
      proof settling(unsettled, face, face)
      unsettled &= ~(1 << Int(face))
    } else {
      dry = without(dry, wet)
    }
  }

  proof exact_pairs_are_links(cube, Links { bits: linked })

  Links { bits: linked }
}

// Finds the faces that the eye's air touches. However many pockets that is, they're flooded at
// once.
internal simd fn faces_from_eye_by_vectors(rows: [u16], eye: Eye) -> Faces {
  require rows.size == edge * edge, eye.x.cell < edge, eye.y.cell < edge, eye.z.cell < edge
  claim every face: Face {
    has_face(result, face) == cube_of(rows).touches_from(eye, face)
  }

  (near, far) = (half_of_pairs<0>(rows), half_of_pairs<1>(rows))
  maze = Maze.new(near, far)
  var wet = air_at_eye(near, far, eye)
  proof {
    maze.is_of_its_rows(rows, near, far)
    seeds_are_the_eyes(rows, near, far, eye, wet)
  }

  spec seeds = wet
  _ = maze.fill(edit wet, all_pairs)
  proof maze.water_is_the_eyes_air(cube_of(rows), eye, seeds, wet)
  maze.faces_touched(wet)
}

// The pairs that have a cell which is air, and which the eye touches.
inline fn air_at_eye(near: Volume, far: Volume, eye: Eye) -> Volume {
  require eye.x.cell < edge, eye.y.cell < edge, eye.z.cell < edge
  claim is_air_at_eye(near, far, eye, result)

  xs = (u16(1) << eye.x.cell) | (u16(1) << eye.x.first())
  in_slice = vector_of(k => xs & all_if_touched(eye.y, k % edge))
  volume_of((v, k) => {
    z = (v * lanes + k) / edge * 2
    in_slice[k]
      & ((near[v][k] & all_if_touched(eye.z, z)) | (far[v][k] & all_if_touched(eye.z, z + 1)))
  })
}

inline fn all_if_touched(position: Position, cell: Int) -> u16 {
  require position.cell < edge, 0 <= cell < edge

  if (u16(cell) == u16(position.cell)) | (u16(cell) == u16(position.first())) { 0xffff } else { 0 }
}

// These pairs aren't linked yet, and the air that's left touches both of their faces.
inline fn Maze.possible_pairs(self, linked: u16, dry: Volume, unsettled: Faces) -> u16 {
  claim result <= all_pairs and @are_possible(result, linked, dry, unsettled)

  pairs_among(@faces_touched(dry) & unsettled) & ~linked
}

// The slices that have an even z, or those that have an odd one.
inline fn half_of_pairs<parity>(rows: [u16]) -> Volume {
  require rows.size == edge * edge
  claim every at in 0..row_count { row_in(result, at) == row_of_pair(rows, at, parity) }

  var half = volume_of((_, _) => 0)
  for v in 0..4 {
    first = vector_of(k => rows[2 * v * lanes + k])
    second = vector_of(k => rows[(2 * v + 1) * lanes + k])
    half[v] = vector_of(k => {
      lane = k % edge + parity * edge
      if k < edge { first[lane] } else { second[lane] }
    })
  }

  half
}

inline fn Maze.new(near: Volume, far: Volume) -> Maze {
  claim result.is_made_of(near, far)

  (above_near, above_far) = (shifted<y_step, 0>(near), shifted<y_step, 0>(far))
  next_near = shifted<z_step, 0>(near)
  Maze {
    open_x: volume_of((v, k) => (near[v][k] & (near[v][k] >> 1)) | (far[v][k] & (far[v][k] >> 1))),
    open_y: volume_of((v, k) => {
      open = (near[v][k] & above_near[v][k]) | (far[v][k] & above_far[v][k])
      open & ~on_face[Int(Face.high_y)][v][k]
    }),
    open_z: volume_of((v, k) => far[v][k] & next_near[v][k] & ~on_face[Int(Face.high_z)][v][k]),
    on_low_z: vector_of(k => near[0][k] & on_face[Int(Face.low_z)][0][k]),
    on_high_z: vector_of(k => far[3][k] & on_face[Int(Face.high_z)][3][k]),
  }
}

inline fn Maze.faces_touched(self, cells: Volume) -> Faces {
  claim every face: Face { has_face(result, face) == @meets(cells, face) }

  all = union_of_vectors(cells)
  ys = filled_rows(all)
  low_x = has_any(k => all[k] & 1)
  high_x = has_any(k => all[k] & (1 << (edge - 1)))
  (low_y, high_y) = ((ys & 0x0001_0001) != 0, (ys & 0x8000_8000) != 0)
  low_z = has_any(k => cells[0][k] & @on_low_z[k])
  high_z = has_any(k => cells[3][k] & @on_high_z[k])
  proof {
    @meets_x(cells, all, :low_x)
    @meets_y(cells, all)
    @meets_z(cells)
  }

  prove low_y == (has_bit(ys, 0) or has_bit(ys, 16))
    and high_y == (has_bit(ys, 15) or has_bit(ys, 31)) by bits
  faces_of(low_x, high_x, low_y, high_y, low_z, high_z)
}

// Those of the cells that have air on a face. No flood starts from high_z, since every pair has an
// earlier face.
inline fn Maze.cells_on(self, face: Face, cells: Volume) -> Volume {
  proved require @is_well_formed() and face != :high_z
  claim every at in 0..row_count { row_in(result, at) == row_in(cells, at) & @on(face, at) }

  var chosen = both(cells, on_face[Int(face)])
  first = chosen[0]
  chosen[0] = vector_of(k => first[k] & if face == :low_z { @on_low_z[k] } else { 0xffff })
  prove every at in 0..row_count { row_in(chosen, at) == row_in(cells, at) & @on(face, at) } by {
    cases face
  }

  chosen
}

// Spreads water until it stops, or has touched both faces of all the wanted pairs. Returns those
// of the wanted pairs that it has.
inline fn Maze.fill(self, edit wet: Volume, wanted: u16) -> u16 {
  proved require @is_well_formed()
  claim is_within(old wet, wet) and @leads_to(old wet, wet)
  claim result == wanted or @encloses(wet)
  claim (result & ~wanted) == 0
  claim @are_met(result, wanted, wet)

  loop {
    invariant is_within(old wet, wet) and @leads_to(old wet, wet)
    decreases dryness(wet)

    before = wet
    @spread(edit wet)
    found = pairs_among(@faces_touched(wet)) & wanted
    proof grown_is_less_dry(before, wet)
    if (found == wanted) | are_equal(wet, before) { return found }
  }
}

// Spreads water as far as it goes along x, and then along y, and then along z.
inline fn Maze.spread(self, edit wet: Volume) {
  proved require @is_well_formed()
  claim is_within(old wet, wet) and @leads_to(old wet, wet)
  claim if wet == old wet { @encloses(wet) }

  spread_along_x(edit wet, @open_x)
  spec after_x = wet
  spread_along_y(edit wet, @open_y)
  spec after_y = wet
  spread_along_z(edit wet, @open_z)
  proof @spreads_on_each_axis(old wet, after_x, after_y, wet)
}

inline fn spread_along_x(edit wet: Volume, open: Volume) {
  proved require every at in 0..row_count { row_in(open, at) < 0x8000 }
  claim is_spread(old wet, open, 0, wet)

  before = wet
  wet = volume_of((v, k) => spread_along_row(before[v][k], open[v][k]))
}

// Each leap is twice as long as the last, so together they cross the chunk.
inline fn spread_along_y(edit wet: Volume, open: Volume) {
  proved require stays_inside(open, y_step)
  claim is_spread(old wet, open, y_step, wet)

  open_2 = leap<y_step>(edit wet, open)
  spec after_1 = wet
  open_4 = leap<2 * y_step>(edit wet, open_2)
  spec after_2 = wet
  open_8 = leap<4 * y_step>(edit wet, open_4)
  spec after_4 = wet
  leap<8 * y_step>(edit wet, open_8)
  proof {
    spreads_add_up(after_2, after_4, wet, open_4, open_8, 4 * y_step)
    spreads_add_up(after_1, after_2, wet, open_2, open_4, 2 * y_step)
    spreads_add_up(old wet, after_1, wet, open, open_2, y_step)
  }
}

inline fn spread_along_z(edit wet: Volume, open: Volume) {
  proved require stays_inside(open, z_step)
  claim is_spread(old wet, open, z_step, wet)

  open_2 = leap<z_step>(edit wet, open)
  spec after_1 = wet
  open_4 = leap<2 * z_step>(edit wet, open_2)
  spec after_2 = wet
  leap<4 * z_step>(edit wet, open_4)
  proof {
    spreads_add_up(after_1, after_2, wet, open_2, open_4, 2 * z_step)
    spreads_add_up(old wet, after_1, wet, open, open_2, z_step)
  }
}

// Spreads water both ways between cells that are some rows apart, where the way from the first to
// the second is open. Returns where it's open for twice that far.
inline fn leap<rows>(edit wet: Volume, open: Volume) -> ignorable Volume {
  proved require stays_inside(open, rows)
  claim is_spread(old wet, open, rows, wet)
  claim if rows != 8 * y_step {
    stays_inside(result, 2 * rows) and are_shortcuts(open, rows, result)
  }

  forward = shifted<0, rows>(both(wet, open))
  backward = both(shifted<rows, 0>(wet), open)
  wet = volume_of((v, k) => wet[v][k] | forward[v][k] | backward[v][k])
  prove every at in 0..row_count {
    row_in(wet, at)
      == row_in(old wet, at)
        | (row_beside(old wet, at, -rows) & row_beside(open, at, -rows))
        | (row_beside(old wet, at, rows) & row_in(open, at))
  }

  proof leap_spreads(old wet, open, rows, wet)
  further = both(open, shifted<rows, 0>(open))
  prove every at in 0..row_count {
    row_in(further, at) == row_in(open, at) & row_beside(open, at, rows)
  }

  proof if rows != 8 * y_step { leaps_add_up(open, rows, further) }
  further
}

// Bit x of `open` says that cell x is joined to cell x + 1.
inline fn spread_along_row(seeds: u16, open: u16) -> u16 {
  claim (seeds & ~result) == 0
  claim if open < 0x8000 and result == seeds { respects_row(seeds, open) }
  claim every run: u16 {
    if respects_row(run, open) and (seeds & ~run) == 0 { (result & ~run) == 0 }
  }

  open_2 = open & (open >> 1)
  open_4 = open_2 & (open_2 >> 2)
  open_8 = open_4 & (open_4 >> 4)

  // A carry takes each seed to the high end of its run, and shifts bring it back to the low end.
  var wet = seeds | ((open +% (seeds & open)) ^ open)
  wet |= open & (wet >> 1)
  wet |= open_2 & (wet >> 2)
  wet |= open_4 & (wet >> 4)
  wet | (open_8 & (wet >> 8))
}
