// Why a chunk that's all air is open, with no need to flood it.

part of flood

proof fn sky_is_open(cube: Cube) {
  require 1 <= cube.edge <= max_edge,
    cube.pieces.size == cube.edge * cube.edge * ((cube.edge + 15) / 16)
  require every at in 0..cube.pieces.size { cube.pieces[at] == whole_piece(cube.edge, at) }
  claim cube.has_links(Links.open()) and cube.is_all_air()

  prove every cell: Point {
    if cube.has(cell) { cube.is_air(cell) }
  } by {
    whole_piece_is_air(cube.edge, cell.z * cube.edge + cell.y, cube.edge * cube.edge, cell.x)
  }

  corner = Point { x: 0, y: 0, z: 0 }
  prove every face: Face { cube.touches(corner, face) } by {
    straight_line_touches(cube, corner, face)
  }
}

proof fn whole_piece_is_air(edge: Int, row: Int, rows: Int, x: Int) {
  at = row * ((edge + 15) / 16) + x / 16

  require edge <= max_edge, 0 <= x < edge, 0 <= row < rows

  claim 0 <= at < rows * ((edge + 15) / 16) and has_bit(whole_piece(edge, at), x % 16)
}
