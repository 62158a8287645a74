// This file is only here for its proofs, and the package's users can't import it.
//
// A generic function is proved for the sizes and closures that something gives it. So these calls
// give each one every edge, and closures that look their answers up in tables. A proof covers
// whatever such a table holds, and so any function that only reads.

import ./caveculler { Cells, Chunk, Culler }

pub fn call_with_every_edge() { call_with_edges<1, 64>() }

// Splits a run of edges in half until there's only one.
fn call_with_edges<first, count>() {
  if count == 1 {
    make_cells<first>(Map(), Set(), (0, 0, 0), true)
    load_cells<first>(Culler.new(), [], Map(), Cells<first>.solid(), Set()) catch _ {}
  } else {
    call_with_edges<first, count / 2>()
    call_with_edges<first + count / 2, count / 2>()
  }
}

fn make_cells<n>(
  rows: Map<(Int, Int), u64>,
  solids: Set<(Int, Int, Int)>,
  cell: (Int, Int, Int),
  is_solid: Bool,
) {
  _ = Cells<n>.of_rows((y, z) => rows.get((y, z)) else 0)
  _ = Cells<n>.of((x, y, z) => solids.has((x, y, z)))
  var cells = Cells<n>.air()
  cells.set_solid(cell.0, cell.1, cell.2, is_solid)
}

data Unreadable {}

fn load_cells<n>(
  take culler: Culler,
  chunks: [Chunk],
  world: Map<Chunk, Cells<n>>,
  elsewhere: Cells<n>,
  unreadable: Set<Chunk>,
) {
  var edited = culler
  edited.load_all(chunks, chunk => world.get(chunk) else elsewhere)
  edited.refresh(chunk => if unreadable.has(chunk) { fail Unreadable {} } else { world.get(chunk) })
}
