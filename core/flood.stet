// Floods a chunk's air to learn which of its faces connect, or by which ones sight leaves it from
// an eye. This module only chooses how: in vector_flood.stet, stretch.stet or row_flood.stet.

part proofs/flood

import ./cells { Cells, cube_of, max_edge, whole_piece }
import ./eye { Eye, corner_count }
import ./links { Face, Faces, Links }
import ./pockets { Cube, straight_line_touches }
import ./points { Point }
import ./row_flood { faces_from_eye_by_rows, links_by_rows }
import ./stretch { links_when_stretched }
import ./vector_flood { faces_from_eye_by_vectors, links_by_vectors }

// Below this edge, a chunk has so few rows that it's quicker to flood them one at a time.
const least_vector_edge = 5

// What a flood learns of a chunk. A porous one has a solid block, yet all its faces connect.
pub data Survey { links: Links, is_porous: Bool }

// Only a chunk that's all air is both open and not porous.
pub spec fn Survey.is_of(self, cube: Cube) -> Bool {
  cube.has_links(@links) and (@links != Links.open() or @is_porous or cube.is_all_air())
}

pub simd fn survey_of<n>(cells: Cells<n>) -> Survey {
  require 1 <= n <= max_edge
  claim result.is_of(cube_of(cells))

  links = links_of(cells)
  Survey { links, is_porous: links == Links.open() and not cells.is_all_air() }
}

// Finds which pairs of faces have a pocket of air that touches both.
pub simd fn links_of<n>(cells: Cells<n>) -> Links {
  require 1 <= n <= max_edge
  claim cube_of(cells).has_links(result)
  claim never allocates
  claim never panics
  claim terminates

  // Many chunks of a world are all rock or all sky.
  if cells.is_all_solid() { return Links.sealed() }

  if cells.is_all_air() {
    proof sky_is_open(cube_of(cells))
    return Links.open()
  }

  if n == vector_flood.edge {
    links_by_vectors(cells.pieces)
  } else if least_vector_edge <= n < vector_flood.edge {
    links_when_stretched(n, cells.pieces)
  } else {
    links_by_rows(cells)
  }
}

// Finds the exits, which are the faces by which sight leaves the camera's chunk: those that the eye
// is on, or that its air touches.
pub simd fn exits_of<n>(cells: Cells<n>, eye: Eye) -> Faces {
  require 1 <= n <= max_edge, eye.x.cell < n, eye.y.cell < n, eye.z.cell < n
  claim cube_of(cells).lets_out(eye, result)
  claim never panics
  claim terminates

  if is_in_rock(cells, eye) { return eye.walls() }
  if n == vector_flood.edge {
    return eye.walls() | faces_from_eye_by_vectors(cells.pieces, eye)
  }

  // Links are found for each of thousands of chunks, but the eye's air only once a frame. So rows
  // are quick enough for a small chunk here, and stretching is only proved to keep links.
  eye.walls() | faces_from_eye_by_rows(cells, eye)
}

inline fn is_in_rock<n>(cells: Cells<n>, eye: Eye) -> Bool {
  require 1 <= n <= max_edge, eye.x.cell < n, eye.y.cell < n, eye.z.cell < n
  claim if result {
    every cell: Point { not (eye.touches(cell) and cube_of(cells).is_air(cell)) }
  }

  every number in 0..corner_count {
    (x, y, z) = eye.corner(number)
    cells.is_solid(x, y, z)
  }
}
